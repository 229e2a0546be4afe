// Which of the tasks that can be worked on now would free the most people.
import ./board { Board, Card, Teammate, are_owners_of, owners }
import ./chains { Link, has_link }

pub data Ranked {
  card: Card,
  people: List<Teammate>,

  // Those of the people who have a task that's waiting on this one and on nothing else.
  ready_next: List<Teammate>,

  // When the oldest wait on the task began, if there's any.
  awaited_since: Moment?,
}

pub fn rank(board: Board) -> List<Ranked> {
  claim is_ranking_of(board, result)

  unblocked = board.cards.filter(card => not board.is_blocked(card.id))
  unblocked
    .map(card => weigh(board, card))
    .sorted_by(row => (-row.people.size, row.awaited_since?.ms() else 0))
}

pub spec fn is_ranking_of(board: Board, rows: [Ranked]) -> Bool {
  is_permutation(
    rows.map(row => row.card),
    board.cards.filter(card => not board.is_blocked(card.id)),
  )
    and (every row in rows { is_true_of(board, row) })
    and every at, row in rows {
      every earlier in 0..at { may_come_before(rows[earlier], row) }
    }
}

// The most people come first, and a tie goes to the task that has been waited on for longer.
spec fn may_come_before(first: Ranked, second: Ranked) -> Bool {
  if first.people.size != second.people.size { return first.people.size > second.people.size }
  if first.awaited_since is some(one) and second.awaited_since is some(other) {
    one.ms() <= other.ms()
  } else {
    true
  }
}

spec fn is_true_of(board: Board, row: Ranked) -> Bool {
  board.are_people_behind(row.card.id, row.people)
    and are_owners_of(freed_by(board, row.card.id), row.ready_next)
    and is_oldest_wait(board, row.card.id, row.awaited_since)
}

// The tasks that could start as soon as this one is finished.
spec fn freed_by(board: Board, id: Text) -> [Card] {
  board.cards.filter(card => waits_only_on(board, card.id, id))
}

spec fn waits_only_on(board: Board, waiting_id: Text, awaited_id: Text) -> Bool {
  has_link(board.chains.links, waiting_id, awaited_id) and every link in board.chains.links {
    if link.waiting_id == waiting_id { link.awaited_id == awaited_id }
  }
}

spec fn is_oldest_wait(board: Board, id: Text, since: Moment?) -> Bool {
  links = board.chains.links.filter(link => link.awaited_id == id)
  oldest = since else return links.is_empty()
  (any link in links { link.since == oldest }) and every link in links { oldest <= link.since }
}

fn weigh(board: Board, card: Card) -> Ranked {
  claim result.card == card and is_true_of(board, result)

  links = board.links_to(card.id)
  only_waits = links.filter(link => board.links_from(link.waiting_id).size == 1)
  prove every link in links {
    (board.links_from(link.waiting_id).size == 1) == waits_only_on(board, link.waiting_id, card.id)
  } by {
    is_only_wait(board, link)
  }

  freed = only_waits.map(link => board.card(link.waiting_id))
  prove every other in freed {
    board.cards.has(other) and waits_only_on(board, other.id, card.id)
  }

  prove every other in board.cards {
    if waits_only_on(board, other.id, card.id) {
      any link in only_waits { link.waiting_id == other.id }
    }
  }

  prove every other in freed_by(board, card.id) { freed.has(other) }
  Ranked {
    card,
    people: board.people_behind(card.id),
    ready_next: owners(freed),
    awaited_since: links.map(link => link.since).min(),
  }
}

// No wait is on a board twice, so a task that has two is waiting on two different tasks.
proof fn is_only_wait(board: Board, link: Link) {
  require board.chains.links.has(link)
  claim (board.links_from(link.waiting_id).size == 1)
    == waits_only_on(board, link.waiting_id, link.awaited_id)
}
