// What everyone on the team may see of the others.
import text_search
import server/backend { Now, User }
import ./board { Card, Teammate, has_card }
import ./state { Finished, State }

pub data Desk { person: Teammate, current: List<Card>, finished: List<Finished> }

const most_finished = 3

// In order of name.
export query desks(_user: User, db: State, now: Now) -> List<Desk> {
  claim succeeds and are_desks_of(db, result)

  cards = db.current_cards()
  db.teammates().sorted_by(person => text_search.fold(person.name)).map(person => {
    var finished = db.recently_finished(person.id, now)
    finished.truncate(most_finished)
    Desk { person, current: cards.filter(card => card.owner.id == person.id), finished }
  })
}

// Everyone who is still on the team has one desk, with just their current tasks on it.
spec fn are_desks_of(db: State, shown: [Desk]) -> Bool {
  has_everyone = every id: Text {
    (any desk in shown { desk.person.id == id }) == (db.names.has(id) and not db.leavers.has(id))
  }

  has_everyone and shown.all_distinct(desk => desk.person.id) and every desk in shown {
    are_tasks_of(db, desk.current, owner_id => owner_id == desk.person.id)
  }
}

spec fn are_tasks_of(db: State, cards: [Card], is_wanted: fn(Text) -> Bool) -> Bool {
  (every card in cards { db.is_saved_task(card) }) and every id: Text {
    has_card(cards, id)
      == (db.is_worked_on(id) and db.tasks.row(id) is some(task) and is_wanted(task.owner_id))
  }
}

// The tasks that one of the user's could wait on.
export query teammates_tasks(user: User, db: State) -> List<Card> {
  claim succeeds and are_tasks_of(db, result, owner_id => owner_id != user.id)

  db.current_cards().filter(card => card.owner.id != user.id)
}
