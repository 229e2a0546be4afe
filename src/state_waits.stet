// Adding and removing saved waits, and finding those on a task. access.stet says who may see or
// change one.
part of state

pub fn State.add_wait(edit self, user: User, waiting_id: Str, awaited_id: Str, take wait: Wait) {
  spec key = (Text(waiting_id), Text(awaited_id))
  spec is_teammates = old @is_worked_on(awaited_id) and not old @owns(user.id, awaited_id)
  claim succeeds == (old @owns(user.id, waiting_id) and is_teammates and not old @waits.has(key))
  claim if succeeds {
    @waits.row(key) == old wait and @waits.differs_only_at(old @waits, key)
  }

  @check_may_change_waits(user, waiting_id)
  awaited = @existing_task(awaited_id)
  if awaited.owner_id == user.id {
    fail calls.invalid("Choose a teammate's task, and not one of your own.")
  }

  if awaited.finished_at is not none {
    fail calls.invalid("That task has been finished, so there's nothing to wait for.")
  }

  if @leavers.has(awaited.owner_id) { fail calls.invalid("That task's owner has left the team.") }

  if @waits.has((waiting_id, awaited_id)) {
    fail calls.invalid("You're already waiting on that task.")
  }

  @waits.insert((waiting_id, awaited_id), wait)
}

pub fn State.remove_wait(edit self, user: User, waiting_id: Str, awaited_id: Str) {
  spec key = (Text(waiting_id), Text(awaited_id))
  claim succeeds == old @owns(user.id, waiting_id)
  claim if succeeds {
    @waits.row(key) is none and @waits.differs_only_at(old @waits, key)
  }

  @check_may_change_waits(user, waiting_id)
  @waits.remove((waiting_id, awaited_id))
  @forget_unless_awaited(awaited_id)
}

fn State.has_wait_on(self, id: Str) -> Bool { @waits.count_by(it => it.awaited, id) > 0 }

// Whether someone who is on the team has a current task with a wait on this one.
fn State.has_active_waiter(self, id: Str, except: Text? = none) -> Bool {
  claim result == any waiting_id: Text {
    @waits.row((waiting_id, id)) is not none
      and @is_worked_on(waiting_id)
      and @tasks.row(waiting_id)?.owner_id != except
  }

  @waits.all_with_key(it => it.awaited, id).keys().any(((waiting_id, _)) => {
    @tasks.get(waiting_id) is some(task)
      and task.finished_at is none
      and not @leavers.has(task.owner_id)
      and except != task.owner_id
  })
}
