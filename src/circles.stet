// Circles of tasks that wait on each other. None of their tasks can start until a wait is removed.
part circles_rules

import graph
import ./board { Board, Card, Teammate, are_owners_of, owners }
import ./chains { chains_join, has_chain, has_chain_within, has_link }

// One of a circle's tasks, and the others in it that it waits on directly.
pub data Member { card: Card, awaited: List<Card> }

// `people` are all whom it holds up, from inside it or behind it.
pub data Circle { members: List<Member>, people: List<Teammate> }

pub fn Circle.has(self, id: Str) -> Bool { @members.any(member => member.card.id == id) }

// Those that hold up the most people come first.
pub fn find(board: Board) -> List<Circle> {
  claim are_circles_of(board, result)

  var found = List<Circle>()
  for at, card in board.cards {
    invariant every done in board.cards[..at] {
      if is_in_a_circle(board, done) {
        any circle in found { circle.has(done.id) }
      }
    }

    invariant every circle in found { is_circle_of(board, circle) }
    invariant has_each_once(found)

    if found.any(circle => circle.has(card.id)) { continue }
    if circle_through(board, card) is some(circle) {
      prove every earlier in found { are_apart(earlier.members, circle.members) }
      found.push(circle)
    }
  }

  found.sort_by(circle => -circle.people.size)
  found
}

fn circle_through(board: Board, card: Card) -> Circle? {
  proved require board.cards.has(card)
  claim if result is some(circle) {
    circle.has(card.id) and is_circle_of(board, circle)
  } else {
    not is_in_a_circle(board, card)
  }

  cards = board.cards.filter(other => {
    board.chains.leads(other.id, card.id) and board.chains.leads(card.id, other.id)
  })

  if cards.all(other => other.id == card.id) { return none }

  prove is_in_a_circle(board, card)
  prove has_chain_within(board.chains.links, card.id, card.id, 0)
  prove is_circle_around(board, card, cards)
  members = members_of(board, card, cards)
  held_up = cards + board.tasks_behind(card.id)
  prove every other in held_up {
    board.cards.has(other) and has_chain(board.chains.links, other.id, card.id)
  }

  prove every other in held_up { board.leading_to(card.id).has(other) }
  people = owners(held_up)
  prove are_owners_of(board.leading_to(card.id), people)
  prove every member in members {
    every other in board.cards {
      has_chain(board.chains.links, other.id, member.card.id)
        == has_chain(board.chains.links, other.id, card.id)
    }
  } by {
    same_from_any_task(board, card.id, member.card.id, other.id)
  }

  Circle { members, people }
}

// The cards are those of the circle that `first` is in, once each.
spec fn is_circle_around(board: Board, first: Card, cards: [Card]) -> Bool {
  is_in_a_circle(board, first)
    and cards.has(first)
    and cards.all_distinct(card => card.id)
    and every card: Card {
      cards.has(card) == (board.cards.has(card) and wait_on_each_other(board, first.id, card.id))
    }
}

fn members_of(board: Board, first: Card, cards: [Card]) -> List<Member> {
  proved require is_circle_around(board, first, cards)
  claim has_member(result, first.id) and is_whole(board, result)

  order = walk_from(board, first.id)
  in_order = cards.sorted_by(card => order.find(card.id) else order.size)
  members = in_order.map(card => Member { card, awaited: awaited_among(board, card, cards) })
  prove every member in members { cards.has(member.card) }
  prove every other in board.cards {
    has_member(members, other.id) == wait_on_each_other(board, first.id, other.id)
  }

  prove every member in members {
    every other in board.cards {
      wait_on_each_other(board, first.id, other.id)
        == wait_on_each_other(board, member.card.id, other.id)
    }
  } by {
    same_from_any_task(board, first.id, member.card.id, other.id)
  }

  prove every member in members { names_its_waits(board, member) }
  prove every member in members { is_in_a_circle(board, member.card) }
  members
}

// Listing a circle in the order of its waits lets someone read their way round it.
fn walk_from(board: Board, id: Text) -> List<Text> {
  graph.reachable([id], from => board.links_from(from).map(link => link.awaited_id)).keys()
}

fn awaited_among(board: Board, card: Card, cards: [Card]) -> List<Card> {
  claim every other: Card {
    result.has(other) == (cards.has(other) and has_link(board.chains.links, card.id, other.id))
  }

  links = board.links_from(card.id)
  cards.filter(other => links.any(link => link.awaited_id == other.id))
}

// A circle is the same whichever of its tasks it's found from.
proof fn same_from_any_task(board: Board, first: Text, second: Text, other: Text) {
  require wait_on_each_other(board, first, second)
  claim has_chain(board.chains.links, first, other) == has_chain(board.chains.links, second, other)
  claim has_chain(board.chains.links, other, first) == has_chain(board.chains.links, other, second)

  chains_join(board.chains, first, second, other)
  chains_join(board.chains, second, first, other)
  chains_join(board.chains, other, first, second)
  chains_join(board.chains, other, second, first)
}
