// What one of the user's tasks is waiting on, and who is held up behind it.
import avatar { Avatar }
import calls
import icons { Icon }
import ../../src/held_up { HeldTask, HeldUp, Route }
import ../../src/morning { ShownWait }
import ../../src/my_waits
import ./parts { Age, TaskLine }
import ./wording { listed, people_are, whose }

pub view WaitingOn(waits: [ShownWait]) {
  <div class="side waiting-on">
    <h4><Icon name={icons.hourglass}/>"Waiting on"</h4>
    <ul>
      for wait in waits key wait.awaited.id { <WaitRow wait={wait}/> }
    </ul>
  </div>
}

view WaitRow(wait: ShownWait) {
  live decision = calls.deciding_on(wait.own)
  live verb = if wait.own.is_over { "Clear" } else { "Remove" }

  // Clear and Remove are one button, since a new one wouldn't be stopped when a wait counts again.
  // allow(unchecked-edit): Clear answers the change that ended the wait, and the server checks it.
  live seen = if wait.own.is_over { calls.Seen.of(wait.own) } else { @decision.seen }

  <li>
    <div class="heading">
      <TaskLine card={wait.awaited}>
        if not wait.own.is_over {
          " · " <Age since={wait.own.since}/>
        }
      </TaskLine>
      if wait.own.is_deleted {
        <span class="badge">"Deleted"</span>
      } else if wait.own.is_over {
        <span class="badge success">"Done"</span>
      }
      <button
        class="ghost small"
        aria-label="{@verb} the wait on {wait.awaited.title}"
        on.click={await Server.my_waits.remove(@seen)}
      >
        {@verb}
      </button>
    </div>
    if not wait.reason.is_blank() { <p class="detail reason">"“{wait.reason}”"</p> }
    if not wait.comes_down_to.is_empty() {
      causes = wait.comes_down_to.map(card => whose(card))
      <p class="detail cause">"Comes down to {listed(causes)}"</p>
    }
    if wait.leads_to_circle { <p class="detail cause stuck">"Stuck on a circle"</p> }
  </li>
}

pub view Behind(everyone: [HeldUp]) {
  <div class="side behind">
    <h4><Icon name={icons.users}/>"{people_are(everyone.size)} held up behind this"</h4>
    <ul>
      for held in everyone key held.person.id {
        <li class="held">
          <Avatar name={held.person.own_name}/>
          <div>
            <span class="name">{held.person.name}</span>
            for task in held.tasks key task.card.id { <HeldTaskLines held={task}/> }
          </div>
        </li>
      }
    </ul>
  </div>
}

view HeldTaskLines(held: HeldTask) {
  live is_direct = held.route.length == 0

  <p>
    <span class="route">"{held.card.title} · {describe(held.route)}"</span>
    " · "
    <Age since={held.since}/>
  </p>
  if @is_direct and not held.reason.is_blank() { <p class="reason">"“{held.reason}”"</p> }
}

fn describe(route: Route) -> Text {
  if route.length == 0 { return "directly" }
  var steps = route.first_owners.map(owner => owner.name)
  if route.length > steps.size { steps.push("{route.length - steps.size} more") }
  "through {listed(steps)}"
}
