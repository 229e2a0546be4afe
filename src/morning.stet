// Everyone's morning view: who is held up behind them, and what's holding them up.
part morning_rules
part morning_lemmas

import server/backend { Now, User }
import ./board {
  Board, Card, Teammate, are_owners_of, chain_is_on_board, has_card, has_card_if_awaited,
  has_no_more_owners, have_same_owners, owners,
}
import ./chains { chains_join, has_chain, has_chain_within, has_link }
import ./circles {
  Circle, Member, are_apart, are_circles_of, are_held_up_by, has_member, is_in_a_circle, is_whole,
  names_its_waits, wait_on_each_other,
}
import ./held_up { HeldUp, are_behind }
import ./my_tasks { OwnTask }
import ./my_waits { OwnWait }
import ./own_chains { has_chains_of, has_same_chain, has_same_tasks_behind }
import ./ranking
import ./state { Handover, ReceivedOffer, State }

pub type Finished = state.Finished

pub data Morning {
  // Those that the user is in, or is held up by.
  circles: List<ShownCircle>,
  offers: List<ReceivedOffer>,

  // Everyone else who is behind any of the user's tasks.
  teammates_behind: List<Teammate>,

  // The user's unblocked task that has the most people behind it, if any has anyone.
  start_with: FirstTask?,
  tasks: List<MorningTask>,
  finished: List<Finished>,
}

// `people` are all whom it holds up, or none if the user owns no task in it. Others may then be
// behind it by waits that are outside the user's chains.
pub data ShownCircle { members: List<Member>, people: List<Teammate>? }

// This isn't a whole Ranked, since who could start at once depends on waits that the user can't
// see.
pub data FirstTask { card: Card, people: List<Teammate> }

// A task is `ready` if it had waits, and they're all over.
pub type Standing = under_way | ready | waiting | in_circle

pub data MorningTask {
  own: OwnTask,
  standing: Standing,
  waits: List<ShownWait>,
  behind: List<HeldUp>,
  handover: Handover,
}

pub data ShownWait {
  own: OwnWait,
  awaited: Card,
  reason: Text,

  // If the awaited task is itself blocked, these are the unblocked tasks at the ends of its chains.
  comes_down_to: List<Card>,
  leads_to_circle: Bool,
}

export query mine(user: User, db: State, now: Now) -> Morning {
  claim succeeds and result.has_own_tasks(db, user.id)
  claim succeeds and any whole: Board {
    db.is_whole_board(whole) and result.is_true_of(whole, user.id)
  }

  around = db.board_around(user)
  rows = own_rows(db, user)
  prove every card in around.cards { db.owns(user.id, card.id) == (card.owner.id == user.id) }
  today = Morning(around, user.id, db.offers_to(user), rows, db.recently_finished(user.id, now))
  prove today.has_own_tasks(db, user.id)
  prove every whole: Board {
    if db.is_whole_board(whole) and has_chains_of(around, whole, user.id) {
      today.is_true_of(whole, user.id)
    }
  } by {
    is_true_of_whole(today, around, whole, user.id)
  }

  today
}

// One of the user's current tasks, with all of its waits, even those that are over.
data OwnRow { own: OwnTask, waits: List<WaitRow>, handover: Handover }

data WaitRow { own: OwnWait, awaited: Card, reason: Text }

fn own_rows(db: State, user: User) -> List<OwnRow> {
  claim succeeds and result.all_distinct(row => row.own.id)
  claim succeeds and every id: Text {
    (any row in result { row.own.id == id }) == db.owns(user.id, id)
  }

  // These three let `has_same_rows` compare the rows of two States.
  claim succeeds and result.map(row => row.own) == own_tasks(db, user)
  claim succeeds and every row in result {
    wait_rows(db, user, row.own.id) returns _ and row.waits == wait_rows(db, user, row.own.id)
  }

  claim succeeds and every row in result {
    db.own_handover(user, row.own.id) returns _
      and row.handover == db.own_handover(user, row.own.id)
  }

  own_tasks(db, user).map(own => OwnRow {
    own,
    waits: wait_rows(db, user, own.id),
    handover: db.own_handover(user, own.id),
  })
}

fn own_tasks(db: State, user: User) -> List<OwnTask> {
  db.own_current_tasks(user).map((id, task) => OwnTask(id, task))
}

fn wait_rows(db: State, user: User, id: Text) -> List<WaitRow> {
  db.own_waits(user, id).map((awaited_id, wait) => WaitRow {
    own: OwnWait(db, id, awaited_id, wait),
    awaited: db.awaited_card(awaited_id),
    reason: wait.reason,
  })
}

// This is given only what the user may see, and not the State, so it has nothing to give away.
fn Morning.new(
  around: Board,
  user_id: Text,
  offers: [ReceivedOffer],
  rows: [OwnRow],
  finished: [Finished],
) -> Morning {
  proved require are_own_ids(around, user_id, rows.map(row => row.own.id))
  claim is_permutation(result.tasks.map(task => task.own), rows.map(row => row.own))
  claim result.is_true_of(around, user_id)

  own_circles = circles_holding_up(around, user_id)
  start_with = most_awaited(around, user_id)

  // These take a search of all the waits for each task, so they're only found once.
  unblocked = around.cards.filter(card => not around.is_blocked(card.id))
  tasks = rows.map(row => MorningTask {
    own: row.own,
    standing: standing(row, own_circles),
    waits: row.waits.map(wait => shown_wait(around, unblocked, own_circles, wait)),
    behind: held_up.behind(around, row.own.id),
    handover: row.handover,
  })

  prove every task in tasks {
    around.is_blocked(task.own.id) or task.behind.size <= (start_with?.people.size else 0)
  } by {
    if task.behind.size > 0 {
      has_card_if_awaited(around, task.own.id, task.behind.map(held => held.person))
    }
  }

  Morning {
    circles: own_circles,
    offers,
    teammates_behind: teammates_behind(around, user_id),
    start_with,
    tasks: tasks.sorted_by(task => (start_with?.card.id != task.own.id, -task.behind.size)),
    finished,
  }
}

fn teammates_behind(around: Board, user_id: Text) -> List<Teammate> {
  claim are_owners_of(teammates_tasks_behind(around, user_id), result)

  own_cards = around.cards.filter(card => card.owner.id == user_id)
  behind_any = own_cards.flat_map(own => around.tasks_behind(own.id))
  prove every card in behind_any {
    any own in own_cards { around.tasks_behind(own.id).has(card) }
  }

  prove every own in own_cards {
    every card in around.tasks_behind(own.id) { behind_any.has(card) }
  }

  prove every card in around.cards {
    if is_behind_user(around, card, user_id) {
      any own in own_cards { around.tasks_behind(own.id).has(card) }
    }
  }

  prove every card in teammates_tasks_behind(around, user_id) { behind_any.has(card) }
  owners(behind_any.filter(card => card.owner.id != user_id))
}

fn circles_holding_up(around: Board, user_id: Text) -> List<ShownCircle> {
  claim are_circles_holding_up(around, user_id, result)

  all = circles.find(around)
  prove every circle in all {
    every member in circle.members {
      circle.people.any(it => it.id == user_id) == holds_up(around, member.card.id, user_id)
    }
  } by {
    is_among_people(around, member.card.id, circle.people, user_id)
  }

  found = all.filter(circle => circle.people.any(it => it.id == user_id))
  prove every card in around.cards {
    (any circle in found { has_member(circle.members, card.id) })
      == (is_in_a_circle(around, card) and holds_up(around, card.id, user_id))
  }

  prove circles.has_each_once(found)
  prove every circle in found { as_shown_to(circle, user_id).is_true_of(around, user_id) }
  shown_circles(found, user_id)
}

fn shown_circles(found: [Circle], user_id: Text) -> List<ShownCircle> {
  claim is_permutation(result, found.map(circle => as_shown_to(circle, user_id)))
  claim every at, shown in result {
    every earlier in 0..at { result[earlier].may_come_before(shown) }
  }

  found
    .map(circle => {
      is_owner = circle.members.any(member => member.card.owner.id == user_id)
      ShownCircle { members: circle.members, people: if is_owner { circle.people } else { none } }
    })
    .sorted_by(shown => {
      if shown.people is some(people) { (0, -people.size) } else { (1, -shown.members.size) }
    })
}

fn most_awaited(around: Board, user_id: Text) -> FirstTask? {
  claim is_worth_starting(around, user_id, result)
  claim every card in around.cards {
    every people: List<Teammate> {
      if card.owner.id == user_id
          and not around.is_blocked(card.id)
          and around.are_people_behind(card.id, people) {
        people.size <= (result?.people.size else 0)
      }
    }
  }

  ranked = ranking.rank(around)
  prove every row in ranked { around.cards.has(row.card) }
  prove every row in ranked {
    every people: List<Teammate> {
      if around.are_people_behind(row.card.id, people) { people.size <= row.people.size }
    }
  } by {
    has_no_more_owners(
      around.cards.filter(card => around.is_behind(card, row.card.id)),
      people,
      row.people,
    )
  }

  ranked
    .first_where(row => row.card.owner.id == user_id and not row.people.is_empty())
    .map(row => FirstTask { card: row.card, people: row.people })
}

fn shown_wait(
  around: Board,
  unblocked: [Card],
  own_circles: [ShownCircle],
  wait: WaitRow,
) -> ShownWait {
  awaited_id = wait.own.awaited_id
  ShownWait {
    own: wait.own,
    awaited: wait.awaited,
    reason: wait.reason,
    comes_down_to: unblocked.filter(
      card => card.id != awaited_id and around.chains.leads(awaited_id, card.id)
    ),
    leads_to_circle: own_circles.any(
      circle => circle.members.any(member => around.chains.leads(awaited_id, member.card.id))
    ),
  }
}

fn standing(row: OwnRow, own_circles: [ShownCircle]) -> Standing {
  if own_circles.any(circle => circle.members.any(member => member.card.id == row.own.id)) {
    return :in_circle
  }

  if row.waits.is_empty() { return :under_way }
  if row.waits.all(wait => wait.own.is_over) { :ready } else { :waiting }
}
