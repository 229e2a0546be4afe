// These tests break each rule in `State.rules` on purpose. The mutations never do, so nothing else
// would notice if a rule were weakened or removed.

// Returns whether the rules let `user_id` make this edit, starting from a State in which Ann, Bo
// and Cy have a task each, and Ann's waits on Bo's.
fn is_allowed(user_id: Str, role: Int = 0, make_edit: fn(edit State)) -> Bool {
  var before = State {}
  for name in ["ann", "bo", "cy"] { before.tasks.insert(name.first_bytes(1), task_of(name)) }
  before.waits.insert(("a", "b"), a_wait())
  before.names.insert("cy", "Cy")
  before.senders.insert("cy", "ann")
  before.access_revisions.insert("ann", 2)
  var after = copy before, tx = saved_state.fake_tx(user_id, Moment.epoch(), role)
  make_edit(edit after)
  saved_state.run_rules(before, after, edit tx)
  tx.broken_rule is none  // It's an Error, whose text() is the rule's message, or else its name.
}

test "only a lead can set someone else's name" {
  expect is_allowed("ann", current => current.names.put("ann", "Ann"))
  expect not is_allowed("bo", current => current.names.put("ann", "Ann"))
  expect is_allowed("bo", Role.lead.rank(), current => current.names.put("ann", "Ann"))
}

test "a new name is nobody else's, and doesn't look like a leaver's" {
  expect is_allowed("cy", db => db.names.put("cy", "CY"))
  expect is_allowed("bo", db => db.names.put("bo", added_admins_name))
  expect not is_allowed("bo", db => db.names.put("bo", each("Cy", " cY ", "Bo (Has Left) ")))
}

test "new text has no line break or control character" {
  text = each("a\tb", "a\nb")
  is_fine = text == "a\tb"
  expect is_fine == is_allowed("ann", db => db.names.put("ann", text))
  expect is_fine
    == is_allowed("ann", db => db.tasks.put("a", Task { ..task_of("ann"), title: text }))
  expect is_fine
    == is_allowed("ann", db => db.tasks.put("a", Task { ..task_of("ann"), note: text }))
  expect is_fine
    == is_allowed("ann", db => db.waits.put(("a", "c"), Wait { ..a_wait(), reason: text }))
}

test "only a lead can say who has left" {
  expect not is_allowed("bo", db => db.leavers.put("ann", Moment.epoch()))
  expect is_allowed("bo", Role.lead.rank(), db => db.leavers.put("ann", Moment.epoch()))
}

// Returns whether the rules let a lead say that someone has left, or is back.
fn may_say(has_left: Bool, is_disabled: Bool, is_revised: Bool = true) -> Bool {
  var tx = saved_state.fake_tx("bo", Moment.epoch(), Role.lead.rank())
  id = members.add_account(edit tx, "ann", members.no_password(), database).id
  if is_disabled {
    members.disable(edit tx, id, members.allowed_by_app(), database)
  }

  var left = State {}
  left.leavers.put(id, Moment.epoch())
  before = if has_left { State {} } else { copy left }
  var after = if has_left { left } else { State {} }
  if is_revised { after.revise_access(["ann"]) }
  saved_state.run_rules(before, after, edit tx)
  tx.broken_rule is none
}

test "someone has left just while their account is disabled" {
  (has_left, is_disabled) = (each(true, false), each(true, false))
  expect may_say(has_left, is_disabled) == (has_left == is_disabled)
}

test "disabling or enabling an account needs a new revision" {
  has_left = each(true, false)
  expect not may_say(has_left, has_left, is_revised: false)
}

test "giving an account a role needs a new revision" {
  var after = State {}, tx = saved_state.fake_tx("bo", Moment.epoch(), Role.admin.rank())
  id = members.add_account(edit tx, "ann", members.no_password(), database).id
  members.set_role(edit tx, id, Role.lead.rank(), members.allowed_by_app(), database)
  is_revised = each(true, false)
  if is_revised { after.revise_access(["ann"]) }
  saved_state.run_rules(State {}, after, edit tx)
  expect (tx.broken_rule is none) == is_revised
}

test "a revision of someone's access never comes back" {
  expect is_allowed("bo", db => db.access_revisions.put("ann", 3))
  expect not is_allowed("bo", db => db.access_revisions.put("ann", 1))
  expect not is_allowed("bo", db => db.access_revisions.remove("ann"))
}

test "an invitation's sender is whoever sent it, and is kept while its account is" {
  rank = Role.lead.rank()
  expect is_allowed("bo", rank, db => db.senders.put("cy", "bo"))
  expect not is_allowed("bo", rank, db => db.senders.put("cy", "eli"))
  expect not is_allowed("bo", rank, db => db.senders.remove("cy"))
  expect is_allowed("bo", rank, db => {
    db.senders.remove("cy")
    db.names.remove("cy")
  })
}

fn task_of(owner_id: Str) -> Task { Task { owner_id, title: "A task" } }

fn finished_by(owner_id: Str) -> Task { Task { ..task_of(owner_id), finished_at: Moment.epoch() } }

test "only its owner can add, change or finish a task" {
  expect is_allowed("ann", db => db.tasks.put("new", task_of("ann")))
  expect is_allowed("ann", db => db.tasks.put("a", finished_by("ann")))

  rank = each(Role.all).rank()
  expect not is_allowed("bo", rank, db => db.tasks.put("new", task_of("ann")))
  expect not is_allowed("bo", rank, db => db.tasks.put("a", finished_by("ann")))
  expect not is_allowed("bo", rank, db => db.tasks.remove("c"))
}

test "a task doesn't change hands without an offer" {
  expect not is_allowed(each("ann", "bo"), db => db.tasks.put("a", task_of("bo")))
}

test "nobody has more than seven current tasks" {
  expect is_allowed("ann", db => {
    for n in 2..=7 { db.tasks.put("{n}", task_of("ann")) }
  })

  expect not is_allowed("ann", db => {
    for n in 2..=8 { db.tasks.put("{n}", task_of("ann")) }
  })
}

test "nobody reopens a task when they have seven others" {
  others = each(6, 7)
  var before = State {}
  for n in 0..others { before.tasks.insert("{n}", task_of("ann")) }
  before.tasks.insert("done", finished_by("ann"))
  var after = copy before, tx = saved_state.fake_tx("ann", Moment.epoch())
  after.tasks.put("done", task_of("ann"))
  saved_state.run_rules(before, after, edit tx)
  expect (tx.broken_rule is none) == (others == 6)
}

fn a_wait() -> Wait { Wait { reason: "", since: Moment.epoch() } }

test "only the waiting person can add or remove a wait" {
  expect is_allowed("ann", db => db.waits.put(("a", "c"), a_wait()))
  expect is_allowed("ann", db => db.waits.remove(("a", "b")))

  (other, rank) = (each("bo", "cy"), each(Role.all).rank())
  expect not is_allowed(other, rank, db => db.waits.put(("a", "c"), a_wait()))
  expect not is_allowed(other, rank, db => db.waits.remove(("a", "b")))
}

test "a wait begins between two people's current tasks" {
  expect not is_allowed("ann", db => db.waits.put(("a", each("a", "missing")), a_wait()))
  expect not is_allowed("ann", db => {
    db.tasks.put("a", finished_by("ann"))
    db.waits.put(("a", "c"), a_wait())
  })
}

test "a wait doesn't begin on a finished task" {
  var before = State {}
  before.tasks.insert("a", task_of("ann"))
  before.tasks.insert("b", finished_by("bo"))
  var after = copy before, tx = saved_state.fake_tx("ann", Moment.epoch())
  after.waits.put(("a", "b"), a_wait())
  saved_state.run_rules(before, after, edit tx)
  expect tx.broken_rule is not none
}

test "a task isn't deleted while it has a wait, or while one that counts is on it" {
  expect is_allowed("cy", db => db.tasks.remove("c"))
  expect not is_allowed("ann", db => db.tasks.remove("a"))
  expect not is_allowed("bo", db => db.tasks.remove("b"))
  expect not is_allowed("bo", db => {
    db.tasks.remove("b")
    db.deleted_tasks.put("b", DeletedTask { owner_id: "bo", title: "A task" })
  })
}

// Returns whether the rules let Bo make this edit, when a finished task of Ann's has waits on his
// current task, "b", and on one that he has deleted, "gone".
fn may_bo_edit(make_edit: fn(edit State)) -> Bool {
  var before = State {}
  before.tasks.insert("a", finished_by("ann"))
  before.tasks.insert("b", task_of("bo"))
  before.deleted_tasks.insert("gone", DeletedTask { owner_id: "bo", title: "A task" })
  for id in ["b", "gone"] { before.waits.insert(("a", id), a_wait()) }
  var after = copy before, tx = saved_state.fake_tx("bo", Moment.epoch())
  make_edit(edit after)
  saved_state.run_rules(before, after, edit tx)
  tx.broken_rule is none
}

test "a deleted task's last title and owner are kept while a wait is on it" {
  kept = DeletedTask { owner_id: each("bo", "cy"), title: each("A task", "Another") }
  is_right = kept.owner_id == "bo" and kept.title == "A task"
  expect is_right == may_bo_edit(db => {
    db.tasks.remove("b")
    db.deleted_tasks.put("b", kept)
  })

  expect is_right == may_bo_edit(db => db.deleted_tasks.put("gone", kept))
  expect not may_bo_edit(db => db.tasks.remove("b"))
  expect not may_bo_edit(db => db.deleted_tasks.remove("gone"))
}

// Returns whether the rules let `user_id` make this edit. Ann, Bo and Eli are on the team, and Cy
// has left. Ann's task, "a", is offered to Bo, and waits on Cy's, "c".
fn may_edit_offers(user_id: Str, role: Role = :engineer, make_edit: fn(edit State)) -> Bool {
  var before = State {}
  for name in ["ann", "bo", "cy", "eli"] { before.names.insert(name, name) }
  before.leavers.insert("cy", Moment.epoch())
  for name in ["ann", "cy"] { before.tasks.insert(name.first_bytes(1), task_of(name)) }
  before.tasks.insert("done", finished_by("ann"))
  before.waits.insert(("a", "c"), a_wait())
  before.offers.insert("a", offer_of("ann", "bo"))
  var after = copy before, tx = saved_state.fake_tx(user_id, Moment.epoch(), role.rank())
  make_edit(edit after)
  saved_state.run_rules(before, after, edit tx)
  tx.broken_rule is none
}

fn offer_of(offerer_id: Str, recipient_id: Str) -> Offer {
  Offer { id: "1", offerer_id, recipient_id }
}

test "a task is offered by its owner, or for a leaver by a lead" {
  (user_id, role) = (each("ann", "bo"), each(Role.all))
  offer = offer_of(user_id, "eli")
  expect may_edit_offers(user_id, role, db => db.offers.put("a", offer)) == (user_id == "ann")
  expect may_edit_offers(user_id, role, db => db.offers.put("c", offer)) == (role != :engineer)
}

test "an offer is of a current task, to someone else on the team, and says who made it" {
  expect not may_edit_offers(
    "ann",
    db => db.offers.put("a", offer_of("ann", each("ann", "cy", "?"))),
  )
  expect not may_edit_offers("ann", db => db.offers.put(each("done", "?"), offer_of("ann", "bo")))
  expect not may_edit_offers("ann", db => db.offers.put("a", offer_of("bo", "eli")))
}

test "an offer ends when its task is finished or deleted" {
  (is_deleted, is_ended) = (each(true, false), each(true, false))
  expect is_ended == may_edit_offers("ann", db => {
    if is_deleted {
      db.tasks.remove("a")
      db.waits.remove(("a", "c"))
    } else {
      db.tasks.put("a", Task { ..finished_by("ann"), revision: 2 })
    }

    if is_ended { db.offers.remove("a") }
  })
}

test "an offer ends when its owner's or recipient's account is disabled or withdrawn" {
  (id, is_withdrawn, is_ended) = (each("ann", "bo", "eli"), each(true, false), each(true, false))
  expect (is_ended or id == "eli") == may_edit_offers("dana", :lead, db => {
    if is_withdrawn { db.names.remove(id) } else { db.leavers.put(id, Moment.epoch()) }
    if is_ended { db.end_offer("a") }
  })
}

test "a leaver's offer ends when they're enabled" {
  expect not may_edit_offers("dana", :lead, db => {
    db.leavers.remove("cy")
    db.offers.put("c", offer_of("dana", "bo"))
  })
}

fn hand_over(edit db: State, task: Task) {
  db.tasks.put("a", task)
  db.offers.remove("a")
}

fn taken_by(owner_id: Str) -> Task { Task { ..task_of(owner_id), revision: 2 } }

test "only the recipient takes a task, and only for themselves" {
  (user_id, owner_id) = (each("ann", "bo", "eli"), each("bo", "eli"))
  expect may_edit_offers(user_id, each(Role.all), db => hand_over(edit db, taken_by(owner_id)))
    == (user_id == "bo" and owner_id == "bo")
}

test "a handover gives the task a new revision, changes nothing else in it, and ends the offer" {
  changed = each(task_of("bo"), Task { ..taken_by("bo"), title: "Another" })
  expect not may_edit_offers("bo", db => hand_over(edit db, changed))
  expect not may_edit_offers("bo", db => db.tasks.put("a", taken_by("bo")))
}

test "only a standing offer is accepted or declined, and only accepted by someone who has room" {
  (status, others, is_accepted) = (each(OfferStatus.all), each(6, 7), each(true, false))
  var before = State {}
  for n in 0..others { before.tasks.insert("{n}", task_of("bo")) }
  before.tasks.insert("a", task_of("ann"))
  before.offers.insert("a", Offer { ..offer_of("ann", "bo"), status })
  var after = copy before, tx = saved_state.fake_tx("bo", Moment.epoch())
  if is_accepted {
    hand_over(edit after, taken_by("bo"))
  } else if status is not :declined {
    after.offers.put("a", Offer { ..offer_of("ann", "bo"), status: :declined })
  }

  saved_state.run_rules(before, after, edit tx)
  is_fine = if is_accepted { status is :standing and others == 6 } else { status is not :ended }
  expect (tx.broken_rule is none) == is_fine
}

test "only its recipient can decline an offer" {
  (user_id, declined) =
    (each("ann", "bo", "eli"), Offer { ..offer_of("ann", "bo"), status: :declined })
  expect may_edit_offers(user_id, each(Role.all), db => db.offers.put("a", declined))
    == (user_id == "bo")
}

test "no offer adds, removes or alters a wait" {
  expect may_edit_offers("ann", db => db.waits.remove(("a", "c")))
  expect not may_edit_offers("ann", db => {
    db.waits.remove(("a", "c"))
    db.offers.put("a", offer_of("ann", "eli"))
  })
}

test "an offer is only forgotten when its task changes" {
  expect may_edit_offers("ann", db => db.end_offer("a"))
  expect not may_edit_offers("ann", db => db.offers.remove("a"))
}

// For other files' tests, which can't build a State themselves.
pub fn empty_state() -> State { State {} }
