// Which invitations go with their sender's access. This follows NOTES.md, and none of it runs. It
// calls nothing in people.stet or people_invitations.stet.
part of people

// `role` is none for someone who is disabled.
spec fn could_send(role: Role?, invited_rank: Int) -> Bool {
  role == Role.admin or (role == Role.lead and invited_rank < Role.lead.rank())
}

// They sent it last, it hasn't been accepted, and they couldn't send it now.
spec fn has_lapsed(
  db: State,
  accounts: members.Members,
  id: Text,
  sender_id: Text,
  role: Role?,
) -> Bool {
  db.senders.row(id) == sender_id
    and accounts.get(id) is some(member)
    and member.invited
    and not could_send(role, member.role)
}

// Nothing is left of each invitation that has lapsed. Every other account has the same name and
// sender as before, and nobody else but the sender has left or come back.
spec fn are_withdrawn(
  before: State,
  accounts: members.Members,
  after: State,
  sender_id: Text,
  role: Role?,
) -> Bool {
  every id: Text {
    if has_lapsed(before, accounts, id, sender_id, role) {
      after.names.row(id) is none
        and after.senders.row(id) is none
        and (id == sender_id or after.leavers.row(id) is none)
    } else {
      after.names.row(id) == before.names.row(id)
        and after.senders.row(id) == before.senders.row(id)
        and (id == sender_id or after.leavers.row(id) == before.leavers.row(id))
    }
  }
}

spec fn withdraws_none(before: State, after: State) -> Bool {
  identical(after.names, before.names) and identical(after.senders, before.senders)
}

// Just these people have been removed, and their offers have ended. The rules about offers need
// that.
spec fn has_removed(before: State, after: State, is_removed: fn(Text) -> Bool) -> Bool {
  after.offers_only_ended_since(before) and every id: Text {
    if is_removed(id) {
      after.names.row(id) is none
        and after.senders.row(id) is none
        and after.leavers.row(id) is none
        and after.has_ended_offers_of(id)
    } else {
      after.names.row(id) == before.names.row(id)
        and after.senders.row(id) == before.senders.row(id)
        and after.leavers.row(id) == before.leavers.row(id)
    }
  }
}
