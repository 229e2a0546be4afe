// What everyone on the team may see of the others.
import server/backend { User }
import ./board { Card }
import ./state { State }

// The tasks that one of the user's could wait on.
export query teammates_tasks(user: User, db: State) -> List<Card> {
  db.current_cards().filter(card => card.owner.id != user.id)
}
