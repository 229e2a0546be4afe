// The current tasks and the waits between them, and who is behind each task. This is all plain
// values. access.stet decides what goes on the board that someone is shown.
import ./chains { Chains, Link, chain_begins_with_link, chain_ends_with_link, has_chain, has_link }

// `name` says so if they've left. `own_name` doesn't, so their avatar is drawn from that.
pub data Teammate { key id: Text, name: Text, own_name: Text }

// A task as the whole team sees it.
pub data Card { key id: Text, owner: Teammate, title: Text, note: Text = "" }

pub type Board { pub readonly cards: List<Card>, pub readonly chains: Chains }
  claim fit_together(@cards, @chains.links)

// No task or wait is there twice, and each wait is between two of the tasks.
pub spec fn fit_together(cards: [Card], links: [Link]) -> Bool {
  cards.all_distinct(card => card.id)
    and links.all_distinct(link => (link.waiting_id, link.awaited_id))
    and every link in links {
      has_card(cards, link.waiting_id) and has_card(cards, link.awaited_id)
    }
}

pub spec fn has_card(cards: [Card], id: Text) -> Bool {
  any card in cards { card.id == id }
}

pub fn Board.new(take cards: List<Card>, links: [Link]) -> Board {
  proved require fit_together(cards, links)
  claim result.cards == old cards and result.chains.links == links

  Board { cards, chains: Chains(links) }
}

pub fn Board.card(self, id: Str) -> Card {
  claim result.id == id and @cards.has(result)

  @cards.first_where(card => card.id == id) else panic("each link is between two cards")
}

pub fn Board.links_from(self, id: Text) -> List<Link> {
  @chains.links.filter(link => link.waiting_id == id)
}

pub fn Board.links_to(self, id: Text) -> List<Link> {
  @chains.links.filter(link => link.awaited_id == id)
}

pub fn Board.is_blocked(self, id: Text) -> Bool {
  claim result == any link in @chains.links { link.waiting_id == id }

  @chains.links.any(link => link.waiting_id == id)
}

// After a handover, a task may wait on another of its owner's.
pub fn Board.waits_on_teammate(self, card: Card) -> Bool {
  claim result == any other in @cards {
    other.owner.id != card.owner.id and has_link(@chains.links, card.id, other.id)
  }

  @chains.links.any(
    link => link.waiting_id == card.id and @card(link.awaited_id).owner.id != card.owner.id
  )
}

// The other tasks that wait on this one, directly or through others.
pub fn Board.tasks_behind(self, id: Text) -> List<Card> {
  claim every card: Card {
    result.has(card) == (@cards.has(card) and @is_behind(card, id))
  }

  @cards.filter(card => card.id != id and @chains.leads(card.id, id))
}

pub fn Board.people_behind(self, id: Text) -> List<Teammate> {
  claim @are_people_behind(id, result)

  owners(@tasks_behind(id))
}

// A person counts once behind a task, however many chains lead there.
pub spec fn Board.are_people_behind(self, id: Text, people: [Teammate]) -> Bool {
  are_owners_of(@cards.filter(card => @is_behind(card, id)), people)
}

pub spec fn Board.is_behind(self, card: Card, id: Text) -> Bool {
  card.id != id and has_chain(@chains.links, card.id, id)
}

// This task, and each one whose chain leads to it.
pub spec fn Board.leading_to(self, id: Text) -> [Card] {
  @cards.filter(card => has_chain(@chains.links, card.id, id))
}

// Whoever owns one of the cards is there once, and nobody else is.
pub spec fn are_owners_of(cards: [Card], people: [Teammate]) -> Bool {
  misses_nobody = every card in cards {
    any person in people { person.id == card.owner.id }
  }

  adds_nobody = every person in people {
    any card in cards { card.owner == person }
  }

  misses_nobody and adds_nobody and has_each_once(people)
}

pub spec fn has_each_once(people: [Teammate]) -> Bool {
  every at, person in people {
    every earlier in 0..at { people[earlier].id != person.id }
  }
}

pub fn owners(cards: [Card]) -> List<Teammate> {
  claim are_owners_of(cards, result)

  var people = List<Teammate>()
  for card in cards {
    if not people.any(person => person.id == card.owner.id) { people.push(card.owner) }
  }

  people
}

pub proof fn chain_is_on_board(board: Board, from: Text, to: Text) {
  claim if from != to and has_chain(board.chains.links, from, to) {
    has_card(board.cards, from) and has_card(board.cards, to)
  }

  chain_begins_with_link(board.chains.links, from, to)
  chain_ends_with_link(board.chains.links, from, to)
}

pub proof fn have_same_owners(cards: [Card], same_cards: [Card], people: [Teammate]) {
  require every card: Card { cards.has(card) == same_cards.has(card) }
  claim if are_owners_of(cards, people) { are_owners_of(same_cards, people) }
}

pub proof fn has_no_more_owners(cards: [Card], people: [Teammate], others: [Teammate]) {
  require are_owners_of(cards, people), are_owners_of(cards, others)
  claim people.size <= others.size

  pigeonhole(people, person => person.id, others.map(person => person.id))
}

pub proof fn has_card_if_awaited(board: Board, id: Text, people: [Teammate]) {
  require board.are_people_behind(id, people), people.size > 0
  claim has_card(board.cards, id)

  prove any card in board.cards { card.owner == people[0] and board.is_behind(card, id) }
  prove every card in board.cards {
    if board.is_behind(card, id) { has_card(board.cards, id) }
  } by {
    chain_is_on_board(board, card.id, id)
  }
}
