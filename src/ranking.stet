// Which of the tasks that can be worked on now would free the most people.
import ./board { Board, Card, Teammate, owners }

pub data Ranked {
  card: Card,
  people: List<Teammate>,

  // Those of the people who have a task that's waiting on this one and on nothing else.
  ready_next: List<Teammate>,

  // When the oldest wait on the task began, if there's any.
  awaited_since: Moment?,
}

// A tie goes to the task that has been waited on for longer.
pub fn rank(board: Board) -> List<Ranked> {
  claim is_permutation(
    result.map(row => row.card),
    board.cards.filter(card => not board.is_blocked(card.id)),
  )
  claim every row in result { board.are_people_behind(row.card.id, row.people) }
  claim every at in 1..result.size { result[at - 1].people.size >= result[at].people.size }

  // The lead is never sent after a task that its owner can't work on.
  claim every row in result {
    every link in board.chains.links { link.waiting_id != row.card.id }
  }

  // Nor is a task left out unless it really is waiting.
  claim every card in board.cards {
    if board.chains.links.all(link => link.waiting_id != card.id) {
      any row in result { row.card.id == card.id }
    }
  }

  unblocked = board.cards.filter(card => not board.is_blocked(card.id))
  unblocked
    .map(card => weigh(board, card))
    .sorted_by(row => (-row.people.size, row.awaited_since?.ms() else 0))
}

fn weigh(board: Board, card: Card) -> Ranked {
  links = board.links_to(card.id)
  only_waits = links.filter(link => board.links_from(link.waiting_id).size == 1)
  Ranked {
    card,
    people: board.people_behind(card.id),
    ready_next: owners(only_waits.map(link => board.card(link.waiting_id))),
    awaited_since: links.map(link => link.since).min(),
  }
}
