// An invitation's life. It's sent, and is then accepted (reset.stet), withdrawn by a lead, or
// withdrawn because its sender has lost the right to send it.
part of people

// ## Sending

// An invitation is to an address that may not be listed, so the page passes this to say how much it
// had seen.
export query newest_revision(_: Staff, db: State) -> Int { db.newest_access_revision() }

// Adds a member, and mails them a link. Until they've used it, inviting them again sends a new one.
// Checking the mail settings needs a port, which a transaction can't use. So this returns `After`,
// and Invitation's `save` is the transaction.
export mutation invite(
  _: Staff,
  name: UserName,
  email: Text,
  role: Role,
  seen_revision: Int? = none,  // A script has no screen that could be out of date.
) -> After<Invitation, ()> {
  account_mail.check_can_send()
  After(Invitation { name, email, role, seen_revision })
}

data Invitation { name: UserName, email: Text, role: Role, seen_revision: Int? }

Invitation is backend.Change {
  fn save(self, staff: Staff, edit db: State, edit tx: Tx) {
    claim if succeeds { could_send(roles.with_rank(staff.role), @role.rank()) }
    claim after password_reset.invite(_, _, _, _) returned invited {
      fails or db.senders.row(invited.id) == old tx.user_id
    }

    roles.check_at_least(staff.role, @role.lowest_inviter())
    member = password_reset.invite(edit tx, @email, members.as_staff(staff), database)
    if @seen_revision is some(seen) and db.access_revision(member.name) > seen {
      fail calls.invalid(
        "That address's account has changed since you saw the list. Check it, and try again."
      )
    }

    db.revise_access([member.name])
    members.set_role(edit tx, member.id, @role.rank(), members.as_staff(staff), database)
    db.set_name(member.id, @name)
    db.senders.put(member.id, tx.user_id)
  }
}

// ## Withdrawing

// Removes someone who hasn't accepted, which ends their link and frees their address.
export mutation withdraw(staff: Staff, edit db: State, edit tx: Tx, seen: Seen<Access>) {
  claim before members.withdraw_invitation(_, member_id, _, _) {
    member_id == seen.value.id and address_if_as_seen(seen: seen) returned _
  }

  claim if succeeds {
    old tx.members.get(seen.value.id) is some(member)
      and seen.value.revision == old db.access_revision(member.name)
      and seen.value.revision < db.access_revision(member.name)
  }

  // The account and its place among the leavers go together.
  claim if succeeds { members.withdraw_invitation(id: seen.value.id) returned _ }
  claim if succeeds {
    not db.leavers.has(seen.value.id) and db.leavers.differs_only_at(old db.leavers, seen.value.id)
  }

  _ = address_if_as_seen(db, tx, seen)
  remove_invited(staff, edit db, edit tx, [seen.value.id])
}

// Withdraws the invitations that their sender could no longer send, since a link to an address of
// their own would let them back in. Someone who is disabled has no role left to invite with.
// Returns the invited people's names, in alphabetical order.
fn withdraw_lapsed(
  staff: Staff,
  edit db: State,
  edit tx: Tx,
  sender_id: Str,
  role_left: Role?,
) -> List<Text> {
  claim before members.withdraw_invitation(_, id, _, _) {
    has_lapsed(old db, old tx.members, id, sender_id, role_left)
  }

  claim every id: Text {
    if succeeds and has_lapsed(old db, old tx.members, id, sender_id, role_left) {
      members.withdraw_invitation(id: id) returned _
    }
  }

  claim if succeeds {
    has_removed(old db, db, id => has_lapsed(old db, old tx.members, id, sender_id, role_left))
  }

  lapsed = db.senders.all().keys().filter(id => {
    db.senders.get(id) == sender_id
      and tx.members.get(id) is some(member)
      and member.invited
      and not may_invite(role_left, roles.with_rank(member.role))
  })

  prove every id: Text {
    lapsed.has(id) == has_lapsed(old db, old tx.members, id, sender_id, role_left)
  }

  names = lapsed.map(id => account.name_of(db, id)).sorted_by(name => text_search.fold(name))
  remove_invited(staff, edit db, edit tx, lapsed)
  names
}

fn may_invite(sender: Role?, invited: Role) -> Bool {
  sender is some(role) and role.rank() >= invited.lowest_inviter().rank()
}

// Removes these people's accounts, and ends the offers to them. Each address gets a new revision,
// so that a late invitation can't bring it back.
fn remove_invited(staff: Staff, edit db: State, edit tx: Tx, ids: [Text]) {
  claim before members.withdraw_invitation(_, id, _, _) { ids.has(id) }
  claim every id in ids {
    if succeeds { members.withdraw_invitation(id: id) returned _ }
  }

  claim if succeeds { has_removed(old db, db, id => ids.has(id)) }
  claim if succeeds {
    every id in ids {
      old tx.members.get(id) is some(member)
        and db.access_revision(member.name) > old db.access_revision(member.name)
    }
  }

  db.revise_access(ids.map(id => tx.members.get(id)?.name else panic("each caller has found it")))
  for at, id in ids {
    invariant has_removed(old db, db, other => ids[..at].has(other))
    invariant every done in ids[..at] { members.withdraw_invitation(id: done) returned _ }

    spec before = db
    members.withdraw_invitation(edit tx, id, members.as_staff(staff), database)
    db.forget_and_end_offers(id)
    prove has_removed(before, db, other => other == id)
    prove every other: Text {
      ids[..at + 1].has(other) == (ids[..at].has(other) or other == id)
    }
  }
}
