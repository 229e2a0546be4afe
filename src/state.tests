// These tests break each rule in `State.rules` on purpose. The mutations never do, so nothing else
// would notice if a rule were weakened or removed.

// Returns whether the rules let `user_id` make this edit, starting from a State in which Ann has
// one task.
fn is_allowed(user_id: Str, role: Int = 0, make_edit: fn(edit State)) -> Bool {
  var before = State {}
  before.tasks.insert("a", task_of("ann"))
  var after = copy before, tx = saved_state.fake_tx(user_id, Moment.epoch(), role)
  make_edit(edit after)
  saved_state.run_rules(before, after, edit tx)
  tx.broken_rule is none  // It's an Error, whose text() is the rule's message, or else its name.
}

test "only a lead can set someone else's name" {
  expect is_allowed("ann", current => current.names.put("ann", "Ann"))
  expect not is_allowed("bo", current => current.names.put("ann", "Ann"))
  expect is_allowed("bo", Role.lead.rank(), current => current.names.put("ann", "Ann"))
}

fn task_of(owner_id: Str) -> Task { Task { owner_id, title: "A task" } }

fn finished_by(owner_id: Str) -> Task { Task { ..task_of(owner_id), finished_at: Moment.epoch() } }

test "only its owner can add, change or finish a task" {
  expect is_allowed("ann", db => db.tasks.put("new", task_of("ann")))
  expect is_allowed("ann", db => db.tasks.put("a", finished_by("ann")))

  rank = each(Role.all).rank()
  expect not is_allowed("bo", rank, db => db.tasks.put("new", task_of("ann")))
  expect not is_allowed("bo", rank, db => db.tasks.put("a", finished_by("ann")))
  expect not is_allowed("bo", rank, db => db.tasks.remove("a"))
}

test "a task never changes hands" {
  expect not is_allowed(each("ann", "bo"), db => db.tasks.put("a", task_of("bo")))
}

test "nobody has more than seven current tasks" {
  expect is_allowed("ann", db => {
    for n in 2..=7 { db.tasks.put("{n}", task_of("ann")) }
  })

  expect not is_allowed("ann", db => {
    for n in 2..=8 { db.tasks.put("{n}", task_of("ann")) }
  })
}
