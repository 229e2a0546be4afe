// What it means to report a board's circles. This follows NOTES.md, and none of it runs.
part of circles

// Every circle is there once, and those that hold up the most people come first.
pub spec fn are_circles_of(board: Board, circles: [Circle]) -> Bool {
  misses_none = every card in board.cards {
    is_in_a_circle(board, card) == (any circle in circles { has_member(circle.members, card.id) })
  }

  is_in_order = every at in 1..circles.size {
    circles[at - 1].people.size >= circles[at].people.size
  }

  misses_none
    and has_each_once(circles)
    and is_in_order
    and every circle in circles { is_circle_of(board, circle) }
}

pub spec fn has_each_once(circles: [Circle]) -> Bool {
  every at, circle in circles {
    every earlier in 0..at { are_apart(circles[earlier].members, circle.members) }
  }
}

pub spec fn are_apart(one: [Member], other: [Member]) -> Bool {
  every member in one {
    every another in other { member.card.id != another.card.id }
  }
}

pub spec fn is_circle_of(board: Board, circle: Circle) -> Bool {
  is_whole(board, circle.members) and are_held_up_by(board, circle.members, circle.people)
}

pub spec fn wait_on_each_other(board: Board, one: Text, other: Text) -> Bool {
  has_chain(board.chains.links, one, other) and has_chain(board.chains.links, other, one)
}

pub spec fn is_in_a_circle(board: Board, card: Card) -> Bool {
  any other in board.cards {
    other.id != card.id and wait_on_each_other(board, card.id, other.id)
  }
}

pub spec fn has_member(members: [Member], id: Text) -> Bool {
  any member in members { member.card.id == id }
}

// Seen from any of its tasks, a circle has every task that's in it, once, and no other.
pub spec fn is_whole(board: Board, members: [Member]) -> Bool {
  members.size > 0 and members.all_distinct(member => member.card.id) and every member in members {
    board.cards.has(member.card)
      and is_in_a_circle(board, member.card)
      and names_its_waits(board, member)
      and every other in board.cards {
        has_member(members, other.id) == wait_on_each_other(board, member.card.id, other.id)
      }
  }
}

pub spec fn names_its_waits(board: Board, member: Member) -> Bool {
  every other: Card {
    member.awaited.has(other)
      == (board.cards.has(other)
        and wait_on_each_other(board, member.card.id, other.id)
        and has_link(board.chains.links, member.card.id, other.id))
  }
}

// A circle holds up whoever has a task in it or behind it, and each of them counts once.
pub spec fn are_held_up_by(board: Board, members: [Member], people: [Teammate]) -> Bool {
  every member in members { are_owners_of(board.leading_to(member.card.id), people) }
}
