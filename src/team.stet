// What everyone on the team may see of the others.
import text_search
import server/backend { Now, User }
import ./board { Card, Teammate }
import ./state { Finished, State }

pub data Desk { person: Teammate, current: List<Card>, finished: List<Finished> }

const most_finished = 3

// In order of name.
export query desks(_user: User, db: State, now: Now) -> List<Desk> {
  cards = db.current_cards()
  db.teammates().sorted_by(person => text_search.fold(person.name)).map(person => {
    var finished = db.recently_finished(person.id, now)
    finished.truncate(most_finished)
    Desk { person, current: cards.filter(card => card.owner.id == person.id), finished }
  })
}

// The tasks that one of the user's could wait on.
export query teammates_tasks(user: User, db: State) -> List<Card> {
  db.current_cards().filter(card => card.owner.id != user.id)
}
