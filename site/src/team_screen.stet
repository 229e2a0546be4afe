// What everyone is working on, for going round the room.
import avatar { Avatar }
import icons { Icon }
import widgets/relative_time { RelativeTime }
import ../../src/team { Desk }
import ./layout { Shell }

view TeamScreen() at "/team" in Shell {
  live desks = await Server.team.desks()

  <title>"Team"</title>
  <main class="flow">
    <hgroup>
      <h1>"Round the room"</h1>
      <p>"What everyone is working on, and the last few things that they've finished."</p>
    </hgroup>
    <div class="desks">
      for desk in @desks key desk.person.id { <DeskCard desk={desk}/> }
    </div>
  </main>
}

view DeskCard(desk: Desk) {
  <article class="card desk">
    <div class="person"><Avatar name={desk.person.own_name}/><h2>{desk.person.name}</h2></div>
    <ul>
      for card in desk.current {
        <li class="current">
          <Icon name={icons.circle_dashed} class="mark"/>
          <div>
            {card.title} if not card.note.is_blank() { <p class="muted">{card.note}</p> }
          </div>
        </li>
      }
      if desk.current.is_empty() { <li class="muted">"No current tasks"</li> }
      for done in desk.finished {
        <li class="done muted">
          <Icon name={icons.circle_check} class="mark"/>
          <div>{done.title}<p>"Finished "<RelativeTime at={done.at} is_past={true}/></p></div>
        </li>
      }
    </ul>
  </article>
}
