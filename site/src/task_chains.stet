// What one of the user's tasks is waiting on.
import calls
import icons { Icon }
import widgets/relative_time { RelativeTime }
import ../../src/morning { ShownWait }
import ../../src/my_waits
import ./parts { TaskLine }

pub view WaitingOn(waits: [ShownWait]) {
  <div class="side waiting-on">
    <h4><Icon name={icons.hourglass}/>"Waiting on"</h4>
    <ul>
      for wait in waits key wait.awaited.id { <WaitRow wait={wait}/> }
    </ul>
  </div>
}

view WaitRow(wait: ShownWait) {
  live decision = calls.deciding_on(wait.own)
  live verb = if wait.own.is_over { "Clear" } else { "Remove" }

  <li>
    <div class="heading">
      <TaskLine card={wait.awaited}>
        if not wait.own.is_over {
          " · asked " <RelativeTime at={wait.own.since} is_past={true}/>
        }
      </TaskLine>
      if wait.own.is_over { <span class="badge success">"Done"</span> }
      <button
        class="ghost small"
        aria-label="{@verb} the wait on {wait.awaited.title}"
        on.click={await Server.my_waits.remove(@decision.seen)}
      >
        {@verb}
      </button>
    </div>
    if not wait.reason.is_blank() { <p class="detail reason">"“{wait.reason}”"</p> }
  </li>
}
