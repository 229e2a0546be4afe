// Handing a task over to a teammate.
import calls { Seen }
import server/backend { Tx, User }
import ./state { State }

pub type Version = state.Version
pub type Handover = state.Handover
pub type ReceivedOffer = state.ReceivedOffer

export query for_leads(user: User, db: State) -> List<Handover> { db.team_handovers(user) }

// This replaces any offer that the task has.
export mutation make(
  user: User,
  edit db: State,
  edit tx: Tx,
  seen: Seen<Version>,
  recipient_id: Text,
) {
  db.make_offer(user, seen, recipient_id, tx.new_id())
}

export mutation withdraw(user: User, edit db: State, seen: Seen<Version>) {
  db.withdraw_offer(user, seen)
}

export mutation accept(user: User, edit db: State, seen: Seen<Version>) {
  db.accept_offer(user, seen)
}

export mutation decline(user: User, edit db: State, seen: Seen<Version>) {
  db.decline_offer(user, seen)
}
