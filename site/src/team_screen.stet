// What everyone is working on, for going round the room.
import avatar { Avatar }
import icons { Icon }
import widgets/relative_time { RelativeTime }
import ../../src/account
import ../../src/team { Desk }
import ../../src/team_waits { TaskWaits }
import ./layout { Shell }
import ./parts { Age }
import ./wording { whose }

view TeamScreen() at "/team" in Shell {
  live desks = await Server.team.desks()
  live waits = await Server.team_waits.by_task()
  live me = await Server.account.me()

  <title>"Team"</title>
  <main class="flow">
    <hgroup>
      <h1>"Round the room"</h1>
      <p>"What everyone is working on, and the last few things that they've finished."</p>

      // This is there even if nothing is hidden, or it would tell them that something is.
      if not @me.is_lead {
        <p>
          "You only see the waits that lead to or from your own tasks, so other tasks may be stuck too."
        </p>
      }
    </hgroup>
    <div class="desks">
      for desk in @desks key desk.person.id { <DeskCard desk={desk} waits={@waits}/> }
    </div>
  </main>
}

view DeskCard(desk: Desk, waits: [TaskWaits]) {
  <article class="card desk">
    <div class="person"><Avatar name={desk.person.own_name}/><h2>{desk.person.name}</h2></div>
    <ul>
      for card in desk.current {
        <li class="current">
          <Icon name={icons.circle_dashed} class="mark"/>
          <div>
            {card.title} if not card.note.is_blank() { <p class="muted">{card.note}</p> }
            if waits.first_where(it => it.task_id == card.id) is some(own) {
              <WaitLines waits={own}/>
            }
          </div>
        </li>
      }
      if desk.current.is_empty() { <li class="muted">"No current tasks"</li> }
      for done in desk.finished {
        <li class="done muted">
          <Icon name={icons.circle_check} class="mark"/>
          <div>{done.title}<p>"Finished "<RelativeTime at={done.at} is_past={true}/></p></div>
        </li>
      }
    </ul>
  </article>
}

view WaitLines(waits: TaskWaits) {
  for line in waits.lines key line.awaited.id {
    <p class="wait">"Waiting on {whose(line.awaited)} · "<Age since={line.since}/></p>
  }
  if waits.more > 0 { <p class="wait muted">"and {waits.more} more"</p> }
}
