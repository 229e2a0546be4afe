// What people do to their own tasks.
import calls { Edit, Seen }
import server/backend { Now, Tx, User }
import ../share/limits { recent }
import ./one_line { check_one_line }
import ./state { Finished, Note, State, Task, Title }

pub data Details { title: Title, note: Note }

// A task as its owner saw it. To finish or delete it, the page passes this back in place of an id.
pub data OwnTask { key id: Text, revision: Int, details: Details }

pub fn OwnTask.new(id: Str, task: Task) -> OwnTask {
  OwnTask { id, revision: task.revision, details: Details { title: task.title, note: task.note } }
}

// Returns the new task's id.
export mutation add(user: User, edit db: State, edit tx: Tx, title: Title) -> Text {
  check_one_line(title, "title")
  db.check_has_room(user)
  id = tx.new_id()
  db.tasks.insert(id, Task { owner_id: user.id, title })
  id
}

export mutation update(user: User, edit db: State, id: Text, change: Edit<Details>) -> Details {
  claim if succeeds {
    is_only_change(old db, db, id, task => Task { ..task, title: result.title, note: result.note })
  }

  task = db.own_task(user, id)
  task.check_is_current()
  details = change.over(OwnTask(id, task).details)
  if details.title != task.title { check_one_line(details.title, "title") }
  if details.note != task.note { check_one_line(details.note, "note") }
  save(edit db, id, Task { ..task, title: details.title, note: details.note })
  details
}

// The waits on the task are left alone, since only the people who are waiting may remove them.
// Returns what Undo needs to reopen it.
export mutation finish(user: User, edit db: State, now: Now, seen: Seen<OwnTask>) -> Finished {
  claim if succeeds {
    is_only_change(old db, db, seen.value.id, task => Task { ..task, finished_at: now })
  }

  id = seen.value.id
  task = db.own_task(user, id)
  task.check_is_current()
  seen.check_unchanged(OwnTask(id, task))
  save(edit db, id, Task { ..task, finished_at: now })
  db.forget_offer(id)
  Finished(id, db.own_task(user, id))
}

export mutation reopen(user: User, edit db: State, now: Now, seen: Seen<Finished>) {
  claim if succeeds and not old db.owns(user.id, seen.value.id) {
    is_only_change(old db, db, seen.value.id, task => Task { ..task, finished_at: none })
  }

  id = seen.value.id
  task = db.own_task(user, id)
  finished_at = task.finished_at else return
  seen.check_unchanged(Finished(id, task))
  if finished_at < now - recent {
    fail calls.invalid("That was finished over a week ago. Add a new task instead.")
  }

  db.check_has_room(user)
  save(edit db, id, Task { ..task, finished_at: none })
}

export mutation delete(user: User, edit db: State, seen: Seen<OwnTask>) {
  id = seen.value.id
  task = db.own_task(user, id)
  task.check_is_current()
  seen.check_unchanged(OwnTask(id, task))
  db.delete_task(user, id)
}

// This task has changed in just that way and has a new revision, and no other task has changed.
spec fn is_only_change(before: State, after: State, id: Text, changed: fn(Task) -> Task) -> Bool {
  before.tasks.row(id) is some(previous)
    and after.tasks.row(id) is some(task)
    and task == Task { ..changed(previous), revision: task.revision }
    and task.revision > previous.revision
    and after.tasks.differs_only_at(before.tasks, id)
}

fn save(edit db: State, id: Str, task: Task) {
  db.tasks.put(id, Task { ..task, revision: task.revision + 1 })
}
