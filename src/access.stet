// Who may see and do what. Queries and mutations get their rows from these functions, and don't
// test the user themselves.
part of state

// ## Tasks
// The whole team may see a task, but only its owner may change it.

// The user's current tasks by id, oldest first.
pub fn State.own_current_tasks(self, user: User) -> Map<Text, Task> {
  claim every id: Text { result.has(id) == @owns(user.id, id) }

  @tasks.all_with_key(it => it.current, user.id).to_map()
}

// Anyone can call a mutation with any id, whatever the page shows them.
pub fn State.own_task(self, user: User, id: Str) -> Task {
  claim succeeds == (@tasks.get(id)?.owner_id == user.id)

  task = @tasks.get(id) else fail calls.not_found("That task has been deleted.")
  if task.owner_id != user.id { fail calls.forbidden("Only a task's owner can do that.") }
  task
}

pub fn State.check_has_room(self, user: User) {
  if @tasks.count_by(it => it.current, user.id) >= max_current_tasks {
    fail calls.invalid(
      "You already have {max_current_tasks} current tasks. Finish or delete one first."
    )
  }
}

// A finished task as it was seen. To reopen it, the page passes this back in place of an id.
pub data Finished { key id: Text, revision: Int, title: Text, at: Moment }

pub fn Finished.new(id: Str, task: Task) -> Finished {
  at = task.finished_at else panic("the task is finished")
  Finished { id, revision: task.revision, title: task.title, at }
}

// What someone has finished in the past week, newest first. The whole team may see that.
pub fn State.recently_finished(self, owner_id: Str, now: Moment) -> List<Finished> {
  rows = @tasks.all_by(it => it.finished).under(owner_id).from((owner_id, now - recent))
  rows.reversed().map(row => Finished(row.key(), row.value()))
}

pub fn State.is_current(self, id: Str) -> Bool {
  @tasks.get(id) is some(task) and task.finished_at is none
}

pub fn State.card(self, id: Str) -> Card {
  claim result.id == id and @is_saved_task(result)

  task = @tasks.get(id) else panic("a task that's shown exists")
  Card { id, owner: @teammate(task.owner_id), title: task.title, note: task.note }
}

// The task that a wait is on, even if it has been finished or deleted.
pub fn State.awaited_card(self, id: Str) -> Card {
  if @tasks.has(id) { return @card(id) }
  task = @deleted_tasks.get(id) else panic("a deleted task is kept while a wait is on it")
  Card { id, owner: @teammate(task.owner_id), title: task.title }
}

// The current tasks of those who are still on the team.
pub fn State.current_cards(self) -> List<Card> {
  claim every card in result { @is_saved_task(card) and @is_worked_on(card.id) }
  claim every id: Text {
    if @is_worked_on(id) { has_card(result, id) }
  }

  claim result.all_distinct(card => card.id)

  // The index has each task once, but a proof only knows that of a Set.
  ids = Set.of(@tasks.all_by(it => it.current).keys()).keys()
  ids.map(id => @card(id)).filter(card => not @leavers.has(card.owner.id))
}

// ## Offers

fn State.offer_to(self, user: User, id: Str) -> Offer? {
  offer = try @offers.get(id)
  if offer.status is :standing and offer.recipient_id == user.id and @is_current(id) {
    offer
  } else {
    none
  }
}

pub fn State.own_handover(self, user: User, id: Str) -> Handover {
  _ = @own_task(user, id)
  @handover(id)
}

// Each current task that has an offer, and each of a leaver's, even if nobody waits on it.
pub fn State.team_handovers(self, user: User) -> List<Handover> {
  claim succeeds == (user.role >= Role.lead.rank())
  claim if succeeds {
    every id: Text {
      (any shown in result { shown.card.id == id }) == (@is_left_behind(id) or @has_open_offer(id))
    }
  }

  if user.role < Role.lead.rank() {
    fail calls.forbidden("Only a team lead can see every offer.")
  }

  @tasks
    .all_by(it => it.current)
    .keys()
    .map(id => @handover(id))
    .filter(handover => handover.is_leavers or handover.offer is not none)
}

// Who is asking is tested first, so that nobody else can find out about an offer by guessing.
fn State.task_to_offer(self, user: User, seen: Seen<Version>) -> Task {
  id = seen.value.task_id
  task = @tasks.get(id) else fail calls.not_found("That task has been deleted.")
  may_offer = if @leavers.has(task.owner_id) {
    user.role >= Role.lead.rank()
  } else {
    task.owner_id == user.id
  }

  if not may_offer {
    fail calls.forbidden("Only a task's owner can hand it over, or a lead if they've left.")
  }

  if task.finished_at is not none { fail calls.invalid("That task has been finished.") }
  seen.check_unchanged(@version(id))
  task
}

// Anyone else gets the same refusal, whether or not the task has an offer.
fn State.check_may_answer(self, user: User, seen: Seen<Version>) {
  if @offer_to(user, seen.value.task_id) is none {
    fail calls.not_found("That task isn't on offer to you now.")
  }

  seen.check_unchanged(@version(seen.value.task_id))
}

// ## Seeing waits

pub fn State.whole_board(self, user: User) -> Board {
  claim succeeds == (user.role >= Role.lead.rank())
  claim if succeeds { @is_whole_board(result) }

  if user.role < Role.lead.rank() {
    fail calls.forbidden("Only a team lead can see the whole diagram.")
  }

  @current_board()
}

// All the waits that the user may see. For a lead, that's every one that counts.
pub fn State.visible_board(self, user: User) -> Board {
  claim @is_board_for(user, result)

  if user.role >= Role.lead.rank() { @current_board() } else { @board_around(user) }
}

// The team's tasks, but only the waits in the chains that lead to or from the user's own. So it has
// everyone who is behind a task of theirs, but may miss people who are behind anyone else's.
pub fn State.board_around(self, user: User) -> Board {
  claim every link: Link { result.chains.links.has(link) == @may_see(user.id, link) }
  claim are_in_order(@current_cards(), result.chains.links)
  claim identical(result, @board_with(result.chains.links))
  claim any whole: Board {
    @is_whole_board(whole) and has_chains_of(result, whole, user.id)
  }

  whole = @current_board()
  links = links_around(whole, user.id)
  proof @sees_links_around(whole, user.id, links)
  around = @board_with(links)
  proof @keeps_own_chains(around, whole, user.id)
  around
}

fn links_around(whole: Board, person_id: Text) -> List<Link> {
  claim are_links_around(whole, person_id, result)
  claim result.all_distinct(link => (link.waiting_id, link.awaited_id))

  own_ids = whole.cards.filter(card => card.owner.id == person_id).map(card => card.id)
  links = whole.chains.links.filter(link => {
    own_ids.any(
      id => whole.chains.leads(link.awaited_id, id) or whole.chains.leads(id, link.waiting_id)
    )
  })

  prove links == whole.chains.links.filter(
    link => is_in_chains_of(whole, person_id, link.waiting_id, link.awaited_id)
  )
  links.map(link => {
    is_party = own_ids.has(link.waiting_id) or own_ids.has(link.awaited_id)
    if is_party { link } else { Link { ..link, reason: "" } }
  })
}

// ## Changing waits

// The waits of one of the user's tasks, by the id of the task that each is on.
pub fn State.own_waits(self, user: User, waiting_id: Str) -> Map<Text, Wait> {
  claim succeeds == @owns(user.id, waiting_id)
  claim if succeeds {
    every awaited_id: Text {
      result.get(awaited_id) == @waits.row((waiting_id, awaited_id))
    }
  }

  claim if succeeds {
    result.entry_list().strictly_sorted((one, other) => one.key < other.key)
  }

  @check_may_change_waits(user, waiting_id)
  Map.of(@waits.all().under(waiting_id).to_list(), ((key, wait)) => (key.1, wait))
}

pub fn State.add_wait(edit self, user: User, waiting_id: Str, awaited_id: Str, take wait: Wait) {
  spec key = (Text(waiting_id), Text(awaited_id))
  spec is_teammates = old @is_worked_on(awaited_id) and not old @owns(user.id, awaited_id)
  claim succeeds == (old @owns(user.id, waiting_id) and is_teammates and not old @waits.has(key))
  claim if succeeds {
    @waits.row(key) == old wait and @waits.differs_only_at(old @waits, key)
  }

  @check_may_change_waits(user, waiting_id)
  awaited = @tasks.get(awaited_id) else fail calls.not_found("That task has been deleted.")
  if awaited.owner_id == user.id {
    fail calls.invalid("Choose a teammate's task, and not one of your own.")
  }

  if awaited.finished_at is not none {
    fail calls.invalid("That task has been finished, so there's nothing to wait for.")
  }

  if @leavers.has(awaited.owner_id) { fail calls.invalid("That task's owner has left the team.") }

  if @waits.has((waiting_id, awaited_id)) {
    fail calls.invalid("You're already waiting on that task.")
  }

  @waits.insert((waiting_id, awaited_id), wait)
}

pub fn State.remove_wait(edit self, user: User, waiting_id: Str, awaited_id: Str) {
  spec key = (Text(waiting_id), Text(awaited_id))
  claim succeeds == old @owns(user.id, waiting_id)
  claim if succeeds {
    @waits.row(key) is none and @waits.differs_only_at(old @waits, key)
  }

  @check_may_change_waits(user, waiting_id)
  @waits.remove((waiting_id, awaited_id))
  @forget_unless_awaited(awaited_id)
}

// Only a wait that counts stops this, since the owner mustn't be able to tell that there's another.
pub fn State.delete_task(edit self, user: User, id: Str) {
  claim succeeds == (old @owns(user.id, id) and not old @is_awaited(id))
  claim if succeeds {
    @tasks.row(id) is none and @tasks.differs_only_at(old @tasks, id)
  }

  task = @own_task(user, id)
  task.check_is_current()
  if @has_active_waiter(id, except: user.id) {
    fail calls.invalid(
      "A teammate is waiting on this task, and only they can remove the wait. You can finish the task instead."
    )
  }

  if @has_active_waiter(id) {
    fail calls.invalid("Another of your tasks is waiting on this one. Remove that wait first.")
  }

  @remove_task(id, task)
}

// A task's own waits go with it, since its owner is the person who was waiting. Those on it stay.
fn State.remove_task(edit self, id: Str, task: Task) {
  for ((_, awaited_id), _) in @waits.remove_range(:under(id)) { @forget_unless_awaited(awaited_id) }
  @tasks.remove(id)
  @forget_offer(id)
  if @has_wait_on(id) {
    @deleted_tasks.put(id, DeletedTask { owner_id: task.owner_id, title: task.title })
  }
}

fn State.has_wait_on(self, id: Str) -> Bool { @waits.count_by(it => it.awaited, id) > 0 }

// Whether someone who is on the team has a current task with a wait on this one.
fn State.has_active_waiter(self, id: Str, except: Text? = none) -> Bool {
  claim result == any waiting_id: Text {
    @waits.row((waiting_id, id)) is not none
      and @is_worked_on(waiting_id)
      and @tasks.row(waiting_id)?.owner_id != except
  }

  @waits.all_with_key(it => it.awaited, id).keys().any(((waiting_id, _)) => {
    @tasks.get(waiting_id) is some(task)
      and task.finished_at is none
      and not @leavers.has(task.owner_id)
      and except != task.owner_id
  })
}

fn State.forget_unless_awaited(edit self, id: Str) {
  if not @has_wait_on(id) { @deleted_tasks.remove(id) }
}

fn State.check_may_change_waits(self, user: User, waiting_id: Str) {
  task = @tasks.get(waiting_id) else fail calls.not_found("That task has been deleted.")
  if task.owner_id != user.id {
    fail calls.forbidden("Only the person who is waiting can add or remove a wait.")
  }

  task.check_is_current()
}

pub fn Task.check_is_current(self) {
  if @finished_at is not none { fail calls.invalid("You've already finished that task.") }
}
