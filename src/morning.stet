// Everyone's morning view: who is held up behind them, and what's holding them up.
import server/backend { Now, User }
import ./board { Board, Card, Teammate, owners }
import ./circles { Circle, Member }
import ./held_up { HeldUp }
import ./my_tasks { OwnTask }
import ./my_waits { OwnWait }
import ./ranking
import ./state { State }

pub type Finished = state.Finished

pub data Morning {
  // Those that the user is in, or is held up by.
  circles: List<ShownCircle>,

  // Everyone else who is behind any of the user's tasks.
  teammates_behind: List<Teammate>,

  // The user's unblocked task that has the most people behind it, if any has anyone.
  start_with: FirstTask?,
  tasks: List<MorningTask>,
  finished: List<Finished>,
}

// `people` are all whom it holds up, or none if the user owns no task in it. Others may then be
// behind it by waits that are outside the user's chains.
pub data ShownCircle { members: List<Member>, people: List<Teammate>? }

// This isn't a whole Ranked, since who could start at once depends on waits that the user can't
// see.
pub data FirstTask { card: Card, people: List<Teammate> }

// A task is `ready` if it had waits, and they're all over.
pub type Standing = under_way | ready | waiting | in_circle

pub data MorningTask {
  own: OwnTask,
  standing: Standing,
  waits: List<ShownWait>,
  behind: List<HeldUp>,
}

pub data ShownWait {
  own: OwnWait,
  awaited: Card,
  reason: Text,

  // If the awaited task is itself blocked, these are the unblocked tasks at the ends of its chains.
  comes_down_to: List<Card>,
  leads_to_circle: Bool,
}

export query mine(user: User, db: State, now: Now) -> Morning {
  around = db.board_around(user)
  own_circles = circles.find(around).filter(circle => circle.people.any(it => it.id == user.id))
  start_with = most_awaited(around, user)
  tasks = db.own_current_tasks(user).map((id, task) => {
    waits = shown_waits(db, user, around, own_circles, id)
    MorningTask {
      own: OwnTask(id, task),
      standing: standing(id, waits, own_circles),
      waits,
      behind: held_up.behind(around, id),
    }
  })

  behind_any = tasks.flat_map(task => around.tasks_behind(task.own.id))
  Morning {
    circles: shown_circles(own_circles, user.id),
    teammates_behind: owners(behind_any).filter(person => person.id != user.id),
    start_with,
    tasks: tasks.sorted_by(task => (start_with?.card.id != task.own.id, -task.behind.size)),
    finished: db.recently_finished(user.id, now),
  }
}

// Those in which the user owns a task come first, by most people, and then the rest by most tasks.
fn shown_circles(found: [Circle], user_id: Str) -> List<ShownCircle> {
  claim every shown in result {
    (shown.people is not none) == (any member in shown.members { member.card.owner.id == user_id })
  }

  found
    .map(circle => {
      is_owner = circle.members.any(member => member.card.owner.id == user_id)
      ShownCircle { members: circle.members, people: if is_owner { circle.people } else { none } }
    })
    .sorted_by(shown => {
      if shown.people is some(people) { (0, -people.size) } else { (1, -shown.members.size) }
    })
}

fn most_awaited(around: Board, user: User) -> FirstTask? {
  ranking.rank(around)
    .first_where(row => row.card.owner.id == user.id and not row.people.is_empty())
    .map(row => FirstTask { card: row.card, people: row.people })
}

fn shown_waits(
  db: State,
  user: User,
  around: Board,
  own_circles: [Circle],
  id: Text,
) -> List<ShownWait> {
  db.own_waits(user, id).map((awaited_id, wait) => ShownWait {
    own: OwnWait(db, id, awaited_id, wait),
    awaited: db.card(awaited_id),
    reason: wait.reason,
    comes_down_to: around.tasks_ahead(awaited_id).filter(card => not around.is_blocked(card.id)),
    leads_to_circle: own_circles.any(
      circle => circle.members.any(member => around.chains.leads(awaited_id, member.card.id))
    ),
  })
}

fn standing(id: Str, waits: [ShownWait], own_circles: [Circle]) -> Standing {
  if own_circles.any(circle => circle.has(id)) { return :in_circle }
  if waits.is_empty() { return :under_way }
  if waits.all(wait => wait.own.is_over) { :ready } else { :waiting }
}
