// Who may see and do what. Queries and mutations get their rows from these functions, or from the
// state_ files that call them, and don't test the user themselves. Only the rights over accounts
// are elsewhere, in people.stet.
part of state

// ## Tasks
// The whole team may see a task, but only its owner may change it.

// The user's current tasks by id, oldest first.
pub fn State.own_current_tasks(self, user: User) -> Map<Text, Task> {
  claim every id: Text { result.has(id) == @owns(user.id, id) }

  @tasks.all_with_key(it => it.current, user.id).to_map()
}

// Anyone can call a mutation with any id, whatever the page shows them.
pub fn State.own_task(self, user: User, id: Str) -> Task {
  claim succeeds == (@tasks.get(id)?.owner_id == user.id)

  task = @existing_task(id)
  if task.owner_id != user.id { fail calls.forbidden("Only a task's owner can do that.") }
  task
}

// ## Waits
// Only the waiting person may change a wait. An engineer may only see those in their own chains.

fn State.check_may_change_waits(self, user: User, waiting_id: Str) {
  task = @existing_task(waiting_id)
  if task.owner_id != user.id {
    fail calls.forbidden("Only the person who is waiting can add or remove a wait.")
  }

  task.check_is_current()
}

// The waits of one of the user's tasks, by the id of the task that each is on.
pub fn State.own_waits(self, user: User, waiting_id: Str) -> Map<Text, Wait> {
  claim succeeds == @owns(user.id, waiting_id)
  claim if succeeds {
    every awaited_id: Text {
      result.get(awaited_id) == @waits.row((waiting_id, awaited_id))
    }
  }

  claim if succeeds {
    result.entry_list().strictly_sorted((one, other) => one.key < other.key)
  }

  @check_may_change_waits(user, waiting_id)
  Map.of(@waits.all().under(waiting_id).to_list(), ((key, wait)) => (key.1, wait))
}

pub fn State.whole_board(self, user: User) -> Board {
  claim succeeds == (user.role >= Role.lead.rank())
  claim if succeeds { @is_whole_board(result) }

  if user.role < Role.lead.rank() {
    fail calls.forbidden("Only a team lead can see the whole diagram.")
  }

  @current_board()
}

// All the waits that the user may see. For a lead, that's every one that counts.
pub fn State.visible_board(self, user: User) -> Board {
  claim @is_board_for(user, result)

  if user.role >= Role.lead.rank() { @current_board() } else { @board_around(user) }
}

// The team's tasks, but only the waits in the chains that lead to or from the user's own. So it has
// everyone who is behind a task of theirs, but may miss people who are behind anyone else's.
pub fn State.board_around(self, user: User) -> Board {
  claim every link: Link { result.chains.links.has(link) == @may_see(user.id, link) }
  claim are_in_order(@current_cards(), result.chains.links)
  claim identical(result, @board_with(result.chains.links))
  claim any whole: Board {
    @is_whole_board(whole) and has_chains_of(result, whole, user.id)
  }

  whole = @current_board()
  links = links_around(whole, user.id)
  proof @sees_links_around(whole, user.id, links)
  around = @board_with(links)
  proof @keeps_own_chains(around, whole, user.id)
  around
}

fn links_around(whole: Board, person_id: Text) -> List<Link> {
  claim are_links_around(whole, person_id, result)
  claim result.all_distinct(link => (link.waiting_id, link.awaited_id))

  own_ids = whole.cards.filter(card => card.owner.id == person_id).map(card => card.id)
  links = whole.chains.links.filter(link => {
    own_ids.any(
      id => whole.chains.leads(link.awaited_id, id) or whole.chains.leads(id, link.waiting_id)
    )
  })

  prove links == whole.chains.links.filter(
    link => is_in_chains_of(whole, person_id, link.waiting_id, link.awaited_id)
  )
  links.map(link => {
    is_party = own_ids.has(link.waiting_id) or own_ids.has(link.awaited_id)
    if is_party { link } else { Link { ..link, reason: "" } }
  })
}

// ## Offers
// An offer may be seen by the task's owner, by leads, and by its recipient while it stands.

// Who is asking is tested first, so that nobody else can find out about an offer by guessing.
fn State.task_to_offer(self, user: User, seen: Seen<Version>) -> Task {
  id = seen.value.task_id
  task = @existing_task(id)
  may_offer = if @leavers.has(task.owner_id) {
    user.role >= Role.lead.rank()
  } else {
    task.owner_id == user.id
  }

  if not may_offer {
    fail calls.forbidden("Only a task's owner can hand it over, or a lead if they've left.")
  }

  if task.finished_at is not none { fail calls.invalid("That task has been finished.") }
  seen.check_unchanged(@version(id))
  task
}

// Anyone else gets the same refusal, whether or not the task has an offer.
fn State.check_may_answer(self, user: User, seen: Seen<Version>) {
  if @offer_to(user, seen.value.task_id) is none {
    fail calls.not_found("That task isn't on offer to you now.")
  }

  seen.check_unchanged(@version(seen.value.task_id))
}

fn State.offer_to(self, user: User, id: Str) -> Offer? {
  offer = try @offers.get(id)
  if offer.status is :standing and offer.recipient_id == user.id and @is_current(id) {
    offer
  } else {
    none
  }
}

pub fn State.own_handover(self, user: User, id: Str) -> Handover {
  _ = @own_task(user, id)
  @handover(id)
}

// Each current task that has an offer, and each of a leaver's, even if nobody waits on it.
pub fn State.team_handovers(self, user: User) -> List<Handover> {
  claim succeeds == (user.role >= Role.lead.rank())
  claim if succeeds {
    every id: Text {
      (any shown in result { shown.card.id == id }) == (@is_left_behind(id) or @has_open_offer(id))
    }
  }

  if user.role < Role.lead.rank() {
    fail calls.forbidden("Only a team lead can see every offer.")
  }

  @tasks
    .all_by(it => it.current)
    .keys()
    .map(id => @handover(id))
    .filter(handover => handover.is_leavers or handover.offer is not none)
}
