// A circle, with every task in it.
import icons { Icon }
import ../../src/board { Teammate }
import ../../src/circles { Member }
import ./parts { TaskLine }
import ./wording { count_people, listed, names, whose }

// `people` is none for someone who is only told that it holds them up.
pub view CircleAlert(members: [Member], people: List<Teammate>?) {
  <article class="circle">
    <hgroup>
      <h2>
        <Icon name={icons.refresh_cw}/>"{members.size} tasks are waiting on each other"
      </h2>
      <p>
        if people is some(everyone) {
          "This circle holds up {count_people(everyone.size)}: {names(everyone)}. "
        } else {
          "This circle holds you up. "
        }
        if members.all(member => member.card.owner.id == members[0].card.owner.id) {
          "{members[0].card.owner.name} owns all of its tasks, and can break it by removing a wait."
        } else {
          "Agree who can go first, and have them remove their wait."
        }
      </p>
    </hgroup>
    <ol>
      for member in members key member.card.id {
        <li>
          <TaskLine card={member.card}/>
          <p class="next">
            <Icon name={icons.corner_down_right}/>
            "waits on {listed(member.awaited.map(card => whose(card)))}"
          </p>
        </li>
      }
    </ol>
  </article>
}
