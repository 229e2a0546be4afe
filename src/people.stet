// What leads and admins do to other people's accounts. Each can change those of a lower rank, and
// admins can also demote or disable each other. Nobody can change their own, so an admin is always
// left.
//
// Nothing here sets a password or an address, since whoever can do that can sign in as anyone, and
// read what's private to them. People choose their own passwords, by a link that's mailed to them.
part people_invitations
part invitation_rules

import calls { Seen }
import fields
import text_search
import server/backend { After, Staff, Tx }
import server/members
import server/password_reset
import ./account
import ./account { UserName }
import ./account_mail
import ./roles
import ./roles { Role }
import ./state { added_admins_name, database, State }

// If the role went to whoever joined first, a stranger could take over a new server. If no admin
// can sign in, a new ADMIN_EMAIL adds another, who can then disable the old ones.
pub fn add_first_admin() {
  members.add_admin_from_env_with(
    "ADMIN_EMAIL",
    "ADMIN_PASSWORD",
    database,
    Role.admin.rank(),
    (draft, admin) => { draft.state.names.insert(admin.id, added_admins_name) },
  )
}

// What someone could do when a lead saw them. To change that, the page passes this back in place of
// an id.
pub data Access { key id: Text, revision: Int, role: Role, is_disabled: Bool }

fn Access.new(db: State, member: members.Member) -> Access {
  Access {
    id: member.id,
    revision: db.access_revision(member.name),
    role: roles.with_rank(member.role),
    is_disabled: member.disabled,
  }
}

// Every change to an account begins with this, so that a late one can't undo a newer one.
fn address_if_as_seen(db: State, tx: Tx, seen: Seen<Access>) -> Text {
  member =
    tx.members.get(seen.value.id) else fail calls.not_found("That invitation has been withdrawn.")
  seen.check_unchanged(Access(db, member))
  member.name
}

fn check_and_revise(edit db: State, tx: Tx, seen: Seen<Access>) {
  claim if succeeds {
    tx.members.get(seen.value.id) is some(member)
      and seen.value.revision == old db.access_revision(member.name)
      and seen.value.revision < db.access_revision(member.name)
  }

  db.revise_access([address_if_as_seen(db, tx, seen)])
}

pub data Person {
  key id: Text,
  name: Text,
  email: Text,
  role: Role,
  is_invited: Bool,
  is_disabled: Bool,
  may_change: Bool,
  access: Access,
}

pub Person is fields.Fields

export query list(staff: Staff) -> List<Person> {
  database.members().list().items.map(member => Person {
    id: member.id,
    name: account.name_of(database.state(), member.id),
    email: member.name,
    role: roles.with_rank(member.role),
    is_invited: member.invited,
    is_disabled: member.disabled,
    may_change: member.role < staff.role
      or (member.role == staff.role and staff.role >= Role.admin.rank() and member.id != staff.id),
    access: Access(database.state(), member),
  })
}

// Returns the names of those whose invitations were withdrawn.
export mutation set_role(
  staff: Staff,
  edit db: State,
  edit tx: Tx,
  seen: Seen<Access>,
  role: Role,
) -> List<Text> {
  claim before members.set_role(_, member_id, _, _, _) {
    member_id == seen.value.id and check_and_revise(seen: seen) returned _
  }

  spec is_demoted = old tx.members.get(seen.value.id) is some(member)
    and role.rank() < roles.with_rank(member.role).rank()
  claim if succeeds {
    if is_demoted {
      are_withdrawn(old db, old tx.members, db, seen.value.id, role)
    } else {
      withdraws_none(old db, db) and identical(db.leavers, old db.leavers)
    }
  }

  id = seen.value.id
  roles.check_at_least(staff.role, :admin)
  check_and_revise(edit db, tx, seen)
  is_lowered = role.rank() < seen.value.role.rank()
  withdrawn = if is_lowered { withdraw_lapsed(staff, edit db, edit tx, id, role) } else { [] }
  members.set_role(edit tx, id, role.rank(), members.as_staff(staff), database)
  withdrawn
}

// For someone who has left. They're signed out and can't sign in, and their rows stay.
// Returns the names of those whose invitations were withdrawn.
export mutation set_disabled(
  staff: Staff,
  edit db: State,
  edit tx: Tx,
  seen: Seen<Access>,
  is_disabled: Bool,
) -> List<Text> {
  claim if succeeds { check_and_revise(seen: seen) returned _ }

  // The account and the leavers change together, in the same way. Nobody else's does, unless their
  // invitation is withdrawn.
  claim before members.disable(_, member_id, _, _) { is_disabled and member_id == seen.value.id }
  claim before members.enable(_, member_id, _, _) { not is_disabled and member_id == seen.value.id }
  claim if succeeds { members.disable returned _ or members.enable returned _ }
  claim if succeeds { db.leavers.has(seen.value.id) == is_disabled }
  claim if succeeds {
    if is_disabled {
      are_withdrawn(old db, old tx.members, db, seen.value.id, none)
    } else {
      withdraws_none(old db, db) and db.leavers.differs_only_at(old db.leavers, seen.value.id)
    }
  }

  id = seen.value.id
  check_and_revise(edit db, tx, seen)
  if is_disabled {
    withdrawn = withdraw_lapsed(staff, edit db, edit tx, id, role_left: none)
    members.disable(edit tx, id, members.as_staff(staff), database)
    db.leave_and_end_offers(id, tx.now)
    withdrawn
  } else {
    members.enable(edit tx, id, members.as_staff(staff), database)
    db.come_back_and_end_offers(id)
    []
  }
}
