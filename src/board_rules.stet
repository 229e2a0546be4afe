// Which saved tasks and waits belong on a board. This follows NOTES.md, and none of it runs. It
// calls nothing in access.stet or the state_ files, whose claims say that they agree with it.
part of state

// ## The whole team's board

// The board has just the waits that count, and just the tasks that are shown, as they're saved.
pub spec fn State.is_whole_board(self, board: Board) -> Bool {
  @are_counted_waits(board.chains.links) and @are_shown_tasks(board.cards, board.chains.links)
}

spec fn State.are_counted_waits(self, links: [Link]) -> Bool {
  adds_none = every link in links { @is_counted_wait(link) }
  adds_none and every waiting_id: Text {
    every awaited_id: Text {
      if @counts(waiting_id, awaited_id) { has_link(links, waiting_id, awaited_id) }
    }
  }
}

spec fn State.is_counted_wait(self, link: Link) -> Bool {
  @counts(link.waiting_id, link.awaited_id)
    and @waits.row((link.waiting_id, link.awaited_id)) is some(wait)
    and link.since == wait.since
    and link.reason == wait.reason
}

pub spec fn State.has_waited_since(
  self,
  waiting_id: Text,
  awaited_id: Text,
  since: Moment,
) -> Bool {
  @counts(waiting_id, awaited_id) and @waits.row((waiting_id, awaited_id))?.since == since
}

// A wait counts while both of its tasks are current, and the waiting person is on the team.
spec fn State.counts(self, waiting_id: Text, awaited_id: Text) -> Bool {
  @waits.row((waiting_id, awaited_id)) is not none
    and @is_worked_on(waiting_id)
    and @is_unfinished(awaited_id)
}

// A leaver's task is shown only while one of these links waits on it.
spec fn State.are_shown_tasks(self, cards: [Card], links: [Link]) -> Bool {
  adds_none = every card in cards {
    @is_saved_task(card)
      and @is_unfinished(card.id)
      and (@is_worked_on(card.id) or any link in links { link.awaited_id == card.id })
  }

  adds_none and every id: Text {
    if @is_worked_on(id) { has_card(cards, id) }
  }
}

pub spec fn State.is_saved_task(self, card: Card) -> Bool {
  @tasks.row(card.id) is some(task)
    and @names.row(task.owner_id) is some(name)
    and card.owner.id == task.owner_id
    and card.owner.name
      == (if @leavers.row(task.owner_id) is none { name } else { "{name} (has left)" })
    and card.owner.own_name == name
    and card.title == task.title
    and card.note == task.note
}

spec fn State.is_unfinished(self, id: Text) -> Bool {
  @tasks.row(id) is some(task) and task.finished_at is none
}

// The task is current, and its owner is still on the team.
pub spec fn State.is_worked_on(self, id: Text) -> Bool {
  @tasks.row(id) is some(task) and task.finished_at is none and @leavers.row(task.owner_id) is none
}

// ## An engineer's board

// They see a wait that counts and is in their own chains, and its reason if it's to or from them.
pub spec fn State.may_see(self, person_id: Text, link: Link) -> Bool {
  wait = @waits.row((link.waiting_id, link.awaited_id)) else return false
  is_party = @owns(person_id, link.waiting_id) or @owns(person_id, link.awaited_id)
  is_in_own_chain = any id: Text {
    @owns(person_id, id) and (@leads(link.awaited_id, id) or @leads(id, link.waiting_id))
  }

  @counts(link.waiting_id, link.awaited_id)
    and is_in_own_chain
    and link.since == wait.since
    and link.reason == (if is_party { wait.reason } else { "" })
}

// The board has just the waits that the user may see, which for a lead is all that count.
pub spec fn State.is_board_for(self, user: User, board: Board) -> Bool {
  if user.role >= Role.lead.rank() { return @is_whole_board(board) }
  @are_shown_tasks(board.cards, board.chains.links)
    and every link: Link { board.chains.links.has(link) == @may_see(user.id, link) }
}

// It's one of the person's current tasks.
pub spec fn State.owns(self, person_id: Text, id: Text) -> Bool {
  @tasks.row(id) is some(task) and task.finished_at is none and task.owner_id == person_id
}

// A chain of waits that count leads from one task to the other, or they're the same task.
spec fn State.leads(self, from: Text, to: Text) -> Bool {
  any length: Int { @leads_within(from, to, length) }
}

spec fn State.leads_within(self, from: Text, to: Text, length: Int) -> Bool {
  decreases max(length, 0)

  if from == to { return true }
  length > 0 and any next: Text { @counts(from, next) and @leads_within(next, to, length - 1) }
}

// The two differ only in offers, in waits that the person may not see, and in reasons that they may
// not read. They may see all the waits of their own current tasks, even those that are over, and
// the deleted tasks that those are on.
pub spec fn State.looks_the_same_as(self, other: State, person_id: Text) -> Bool {
  has_same_own_waits = every waiting_id: Text {
    every awaited_id: Text {
      if @owns(person_id, waiting_id) {
        wait = @waits.row((waiting_id, awaited_id))
        wait == other.waits.row((waiting_id, awaited_id))
          and (wait is none
            or @deleted_tasks.row(awaited_id) == other.deleted_tasks.row(awaited_id))
      }
    }
  }

  identical(@names, other.names)
    and identical(@leavers, other.leavers)
    and identical(@tasks, other.tasks)
    and has_same_own_waits
    and every link: Link { @may_see(person_id, link) == other.may_see(person_id, link) }
}

// A wait that counts is on the task.
spec fn State.is_awaited(self, id: Text) -> Bool {
  any waiting_id: Text { @counts(waiting_id, id) }
}
