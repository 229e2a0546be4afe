// Circles of tasks that wait on each other. None of their tasks can start until a wait is removed.
import graph
import ./board { Board, Card, Teammate, owners }
import ./chains { chains_join, has_chain }

// One of a circle's tasks, and the others in it that it waits on directly.
pub data Member { card: Card, awaited: List<Card> }

// `people` are all whom it holds up, from inside it or behind it.
pub data Circle { members: List<Member>, people: List<Teammate> }

pub fn Circle.has(self, id: Str) -> Bool { @members.any(member => member.card.id == id) }

// Those that hold up the most people come first.
pub fn find(board: Board) -> List<Circle> {
  claim every card in board.cards {
    is_in_a_circle(board, card) == (any circle in result { circle.has(card.id) })
  }

  claim every circle in result { is_whole(board, circle) }

  var found = List<Circle>()
  for at, card in board.cards {
    invariant every done in board.cards[..at] {
      if is_in_a_circle(board, done) {
        any circle in found { circle.has(done.id) }
      }
    }

    invariant every circle in found { is_whole(board, circle) }

    if found.any(circle => circle.has(card.id)) { continue }
    if circle_through(board, card) is some(circle) { found.push(circle) }
  }

  found.sort_by(circle => -circle.people.size)
  found
}

spec fn wait_on_each_other(board: Board, one: Text, other: Text) -> Bool {
  has_chain(board.chains.links, one, other) and has_chain(board.chains.links, other, one)
}

spec fn is_in_a_circle(board: Board, card: Card) -> Bool {
  any other in board.cards {
    other.id != card.id and wait_on_each_other(board, card.id, other.id)
  }
}

// Seen from any of its tasks, a circle has every task that's in it, and no other.
spec fn is_whole(board: Board, circle: Circle) -> Bool {
  every card in board.cards {
    if circle.has(card.id) {
      is_in_a_circle(board, card) and every other in board.cards {
        circle.has(other.id) == wait_on_each_other(board, card.id, other.id)
      }
    }
  }
}

fn circle_through(board: Board, card: Card) -> Circle? {
  proved require board.cards.has(card)
  claim if result is some(circle) {
    circle.has(card.id) and is_whole(board, circle)
  } else {
    not is_in_a_circle(board, card)
  }

  prove every one in board.cards {
    every other in board.cards {
      if wait_on_each_other(board, card.id, one.id) {
        wait_on_each_other(board, card.id, other.id) == wait_on_each_other(board, one.id, other.id)
      }
    }
  } by {
    same_from_any_task(board, card.id, one.id, other.id)
  }

  cards = board.cards.filter(other => {
    board.chains.leads(other.id, card.id) and board.chains.leads(card.id, other.id)
  })

  if cards.all(other => other.id == card.id) { return none }

  circle = describe(board, card.id, cards)
  prove every other in board.cards {
    circle.has(other.id) == wait_on_each_other(board, card.id, other.id)
  }

  prove is_in_a_circle(board, card)
  circle
}

fn describe(board: Board, first_id: Text, cards: [Card]) -> Circle {
  claim every card in cards { result.has(card.id) }
  claim every member in result.members {
    any card in cards { card.id == member.card.id }
  }

  order = walk_from(board, first_id)
  in_order = cards.sorted_by(card => order.find(card.id) else order.size)
  Circle {
    members: in_order.map(card => Member { card, awaited: awaited_among(board, card, cards) }),
    people: owners(cards + board.tasks_behind(first_id)),
  }
}

// Listing a circle in the order of its waits lets someone read their way round it.
fn walk_from(board: Board, id: Text) -> List<Text> {
  graph.reachable([id], from => board.links_from(from).map(link => link.awaited_id)).keys()
}

fn awaited_among(board: Board, card: Card, cards: [Card]) -> List<Card> {
  links = board.links_from(card.id)
  cards.filter(other => links.any(link => link.awaited_id == other.id))
}

// A circle is the same whichever of its tasks it's found from.
proof fn same_from_any_task(board: Board, first: Text, second: Text, other: Text) {
  require wait_on_each_other(board, first, second)
  claim wait_on_each_other(board, first, other) == wait_on_each_other(board, second, other)

  chains_join(board.chains, first, second, other)
  chains_join(board.chains, second, first, other)
  chains_join(board.chains, other, first, second)
  chains_join(board.chains, other, second, first)
}
