// Saying that a task is waiting on a teammate's, and taking that back.
import calls { Seen }
import server/backend { Now, User }
import ./one_line { check_one_line }
import ./state { Note, State, Wait }

// A wait as the waiting person saw it. It's over once the task that it's on is finished or deleted.
// If that has been reopened since, they shouldn't clear the wait away without knowing.
pub data OwnWait {
  waiting_id: Text,
  awaited_id: Text,
  since: Moment,
  is_over: Bool,
  is_deleted: Bool,
}

pub fn OwnWait.new(db: State, waiting_id: Str, awaited_id: Str, wait: Wait) -> OwnWait {
  OwnWait {
    waiting_id,
    awaited_id,
    since: wait.since,
    is_over: not db.is_current(awaited_id),
    is_deleted: not db.tasks.has(awaited_id),
  }
}

// A wait that closes a circle is accepted, since the board is there to show such things.
export mutation add(
  user: User,
  edit db: State,
  now: Now,
  waiting_id: Text,
  awaited_id: Text,
  reason: Note,
) {
  check_one_line(reason, "reason")
  db.add_wait(user, waiting_id, awaited_id, Wait { reason, since: now })
}

export mutation remove(user: User, edit db: State, seen: Seen<OwnWait>) {
  OwnWait { waiting_id, awaited_id, .. } = seen.value
  waits = db.own_waits(user, waiting_id)
  wait = waits.get(awaited_id) else return
  seen.check_unchanged(OwnWait(db, waiting_id, awaited_id, wait))
  db.remove_wait(user, waiting_id, awaited_id)
}
