// Which saved tasks and waits belong on a board. This follows NOTES.md, and none of it runs. It
// calls nothing in access.stet, whose claims say that the boards built there agree with it.
part of state

// ## The whole team's board

// The board has just the waits that count, and just the tasks that are shown, as they're saved.
pub spec fn State.is_whole_board(self, board: Board) -> Bool {
  @are_counted_waits(board.chains.links) and @are_shown_tasks(board.cards, board.chains.links)
}

spec fn State.are_counted_waits(self, links: [Link]) -> Bool {
  adds_none = every link in links { @is_counted_wait(link) }
  adds_none and every waiting_id: Text {
    every awaited_id: Text {
      if @counts(waiting_id, awaited_id) { has_link(links, waiting_id, awaited_id) }
    }
  }
}

spec fn State.is_counted_wait(self, link: Link) -> Bool {
  @counts(link.waiting_id, link.awaited_id)
    and @waits.row((link.waiting_id, link.awaited_id)) is some(wait)
    and link.since == wait.since
    and link.reason == wait.reason
}

// A wait counts while both of its tasks are current, and the waiting person is on the team.
spec fn State.counts(self, waiting_id: Text, awaited_id: Text) -> Bool {
  @waits.row((waiting_id, awaited_id)) is not none
    and @is_worked_on(waiting_id)
    and @is_unfinished(awaited_id)
}

// A leaver's task is shown only while one of these links waits on it.
spec fn State.are_shown_tasks(self, cards: [Card], links: [Link]) -> Bool {
  adds_none = every card in cards {
    @is_saved_task(card)
      and @is_unfinished(card.id)
      and (@is_worked_on(card.id) or any link in links { link.awaited_id == card.id })
  }

  adds_none and every id: Text {
    if @is_worked_on(id) { has_card(cards, id) }
  }
}

pub spec fn State.is_saved_task(self, card: Card) -> Bool {
  @tasks.row(card.id) is some(task)
    and @names.row(task.owner_id) is some(name)
    and card.owner.id == task.owner_id
    and card.owner.name
      == (if @leavers.row(task.owner_id) is none { name } else { "{name} (has left)" })
    and card.title == task.title
    and card.note == task.note
}

spec fn State.is_unfinished(self, id: Text) -> Bool {
  @tasks.row(id) is some(task) and task.finished_at is none
}

// The task is current, and its owner is still on the team.
pub spec fn State.is_worked_on(self, id: Text) -> Bool {
  @tasks.row(id) is some(task) and task.finished_at is none and @leavers.row(task.owner_id) is none
}
