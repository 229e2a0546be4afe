// Who may see and do what. Queries and mutations get their rows from these functions, and don't
// test the user themselves.
part of state

// The user's current tasks by id, oldest first.
pub fn State.own_current_tasks(self, user: User) -> Map<Text, Task> {
  @tasks.all_with_key(it => it.current, user.id).to_map()
}

// Anyone can call a mutation with any id, whatever the page shows them.
pub fn State.own_task(self, user: User, id: Str) -> Task {
  claim succeeds == (@tasks.get(id)?.owner_id == user.id)

  task = @tasks.get(id) else fail calls.not_found("That task has been deleted.")
  if task.owner_id != user.id { fail calls.forbidden("Only a task's owner can do that.") }
  task
}

pub data Finished { key id: Text, title: Text, at: Moment }

// What someone has finished in the past week, newest first. The whole team may see that.
pub fn State.recently_finished(self, owner_id: Str, now: Moment) -> List<Finished> {
  rows = @tasks.all_by(it => it.finished).under(owner_id).from((owner_id, now - recent))
  rows.reversed().map(row => Finished {
    id: row.key(),
    title: row.value().title,
    at: row.value().finished_at else panic("the index has only finished tasks"),
  })
}
