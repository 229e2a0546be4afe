// Finding, showing and deleting saved tasks. access.stet says who may change one.
part of state

// ## Checks before a change

fn State.existing_task(self, id: Str) -> Task {
  @tasks.get(id) else fail calls.not_found("That task has been deleted.")
}

pub fn Task.check_is_current(self) {
  if @finished_at is not none { fail calls.invalid("You've already finished that task.") }
}

pub fn State.check_has_room(self, user: User) {
  if @tasks.count_by(it => it.current, user.id) >= max_current_tasks {
    fail calls.invalid(
      "You already have {max_current_tasks} current tasks. Finish or delete one first."
    )
  }
}

// ## Showing tasks

pub fn State.is_current(self, id: Str) -> Bool {
  @tasks.get(id) is some(task) and task.finished_at is none
}

pub fn State.card(self, id: Str) -> Card {
  claim result.id == id and @is_saved_task(result)

  task = @tasks.get(id) else panic("a task that's shown exists")
  Card { id, owner: @teammate(task.owner_id), title: task.title, note: task.note }
}

// The task that a wait is on, even if it has been finished or deleted.
pub fn State.awaited_card(self, id: Str) -> Card {
  if @tasks.has(id) { return @card(id) }
  task = @deleted_tasks.get(id) else panic("a deleted task is kept while a wait is on it")
  Card { id, owner: @teammate(task.owner_id), title: task.title }
}

// The current tasks of those who are still on the team.
pub fn State.current_cards(self) -> List<Card> {
  claim every card in result { @is_saved_task(card) and @is_worked_on(card.id) }
  claim every id: Text {
    if @is_worked_on(id) { has_card(result, id) }
  }

  claim result.all_distinct(card => card.id)

  // The index has each task once, but a proof only knows that of a Set.
  ids = Set.of(@tasks.all_by(it => it.current).keys()).keys()
  ids.map(id => @card(id)).filter(card => not @leavers.has(card.owner.id))
}

// A finished task as it was seen. To reopen it, the page passes this back in place of an id.
pub data Finished { key id: Text, revision: Int, title: Text, at: Moment }

pub fn Finished.new(id: Str, task: Task) -> Finished {
  at = task.finished_at else panic("the task is finished")
  Finished { id, revision: task.revision, title: task.title, at }
}

// What someone has finished in the past week, newest first. The whole team may see that.
pub fn State.recently_finished(self, owner_id: Str, now: Moment) -> List<Finished> {
  rows = @tasks.all_by(it => it.finished).under(owner_id).from((owner_id, now - recent))
  rows.reversed().map(row => Finished(row.key(), row.value()))
}

// ## Deleting

// Only a wait that counts stops this, since the owner mustn't be able to tell that there's another.
pub fn State.delete_task(edit self, user: User, id: Str) {
  claim succeeds == (old @owns(user.id, id) and not old @is_awaited(id))
  claim if succeeds {
    @tasks.row(id) is none and @tasks.differs_only_at(old @tasks, id)
  }

  task = @own_task(user, id)
  task.check_is_current()
  if @has_active_waiter(id, except: user.id) {
    fail calls.invalid(
      "A teammate is waiting on this task, and only they can remove the wait. You can finish the task instead."
    )
  }

  if @has_active_waiter(id) {
    fail calls.invalid("Another of your tasks is waiting on this one. Remove that wait first.")
  }

  @remove_task(id, task)
}

// A task's own waits go with it, since its owner is the person who was waiting. Those on it stay.
fn State.remove_task(edit self, id: Str, task: Task) {
  for ((_, awaited_id), _) in @waits.remove_range(:under(id)) { @forget_unless_awaited(awaited_id) }
  @tasks.remove(id)
  @forget_offer(id)
  if @has_wait_on(id) {
    @deleted_tasks.put(id, DeletedTask { owner_id: task.owner_id, title: task.title })
  }
}

fn State.forget_unless_awaited(edit self, id: Str) {
  if not @has_wait_on(id) { @deleted_tasks.remove(id) }
}
