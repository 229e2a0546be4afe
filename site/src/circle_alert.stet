// A circle, with every task in it.
import icons { Icon }
import ../../src/circles { Circle }
import ./parts { TaskLine }
import ./wording { count_people, listed, names }

pub view CircleAlerts(circles: [Circle]) {
  for circle in circles key circle.members[0].card.id { <CircleAlert circle={circle}/> }
}

view CircleAlert(circle: Circle) {
  <article class="circle">
    <hgroup>
      <h2>
        <Icon name={icons.refresh_cw}/>"{circle.members.size} tasks are waiting on each other"
      </h2>
      <p>
        "This circle holds up {count_people(circle.people.size)}: {names(circle.people)}. "
        "Agree who can go first, and have them remove their wait."
      </p>
    </hgroup>
    <ol>
      for member in circle.members key member.card.id {
        <li>
          <TaskLine card={member.card}/>
          <p class="next">
            <Icon name={icons.corner_down_right}/>
            "waits on {listed(member.awaited.map(card => "“{card.title}”"))}"
          </p>
        </li>
      }
    </ol>
  </article>
}
