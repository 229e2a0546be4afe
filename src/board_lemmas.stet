// The longer steps in the proofs of the claims in access.stet and privacy.stet.
part of state

// What `links_around` gives, in terms of the whole board.
spec fn are_links_around(whole: Board, person_id: Text, seen: [Link]) -> Bool {
  seen
    == whole.chains.links
      .filter(link => is_in_chains_of(whole, person_id, link.waiting_id, link.awaited_id))
      .map(link => as_seen_by(whole, person_id, link))
}

spec fn as_seen_by(whole: Board, person_id: Text, link: Link) -> Link {
  is_party = any own in whole.cards {
    own.owner.id == person_id and (own.id == link.waiting_id or own.id == link.awaited_id)
  }

  if is_party { link } else { Link { ..link, reason: "" } }
}

proof fn State.sees_links_around(self, whole: Board, person_id: Text, seen: [Link]) {
  require @is_whole_board(whole), are_links_around(whole, person_id, seen)
  claim every link: Link { seen.has(link) == @may_see(person_id, link) }

  prove every link in whole.chains.links {
    @may_see(person_id, as_seen_by(whole, person_id, link))
      == is_in_chains_of(whole, person_id, link.waiting_id, link.awaited_id)
  } by {
    @sees_own_chain(whole, person_id, link)
  }

  prove every link in seen { @may_see(person_id, link) }
  prove every link: Link {
    if @may_see(person_id, link) {
      any saved in whole.chains.links { link == as_seen_by(whole, person_id, saved) }
    }
  } by {
    prove has_link(whole.chains.links, link.waiting_id, link.awaited_id)
  }
}

proof fn State.sees_own_chain(self, whole: Board, person_id: Text, link: Link) {
  require @is_whole_board(whole), whole.chains.links.has(link)
  claim @may_see(person_id, as_seen_by(whole, person_id, link))
    == is_in_chains_of(whole, person_id, link.waiting_id, link.awaited_id)

  links = whole.chains.links
  prove every from: Text {
    every to: Text { @leads(from, to) == has_chain(links, from, to) }
  } by {
    @has_same_chain(links, from, to)
  }

  prove every id: Text {
    if has_chain(links, link.awaited_id, id) or has_chain(links, id, link.waiting_id) {
      has_card(whole.cards, id)
    }
  } by {
    chain_is_on_board(whole, link.awaited_id, id)
    chain_is_on_board(whole, id, link.waiting_id)
  }

  prove every card in whole.cards { @owns(person_id, card.id) == (card.owner.id == person_id) }
}

proof fn State.keeps_own_chains(self, around: Board, whole: Board, person_id: Text) {
  require @is_whole_board(whole), are_links_around(whole, person_id, around.chains.links)
  require @are_shown_tasks(around.cards, around.chains.links)
  claim has_chains_of(around, whole, person_id)

  prove every link in around.chains.links {
    has_link(whole.chains.links, link.waiting_id, link.awaited_id)
  }

  prove every link in whole.chains.links {
    if is_in_chains_of(whole, person_id, link.waiting_id, link.awaited_id) {
      has_link(around.chains.links, link.waiting_id, link.awaited_id)
    }
  }

  prove every card in around.cards { has_card(whole.cards, card.id) }
  prove every card in whole.cards {
    if card.owner.id == person_id { has_card(around.cards, card.id) }
  } by {
    prove has_chain_within(whole.chains.links, card.id, card.id, 0)
  }
}

proof fn State.has_same_chain(self, links: [Link], from: Text, to: Text) {
  require @are_counted_waits(links)
  claim @leads(from, to) == has_chain(links, from, to)

  prove every length: Int {
    @leads_within(from, to, length) == has_chain_within(links, from, to, length)
  } by {
    @has_same_chain_within(links, from, to, length)
  }
}

proof fn State.has_same_chain_within(self, links: [Link], from: Text, to: Text, length: Int) {
  require @are_counted_waits(links)
  claim @leads_within(from, to, length) == has_chain_within(links, from, to, length)
  decreases max(length, 0)

  if length <= 0 { return }
  prove every next: Text {
    @leads_within(next, to, length - 1) == has_chain_within(links, next, to, length - 1)
  } by {
    @has_same_chain_within(links, next, to, length - 1)
  }
}

// ## Two States that look the same

// Links go by their waiting task's place among the cards, and then by id. So their order tells
// nothing of any others.
spec fn are_in_order(cards: [Card], links: [Link]) -> Bool {
  every at, link in links {
    every earlier in 0..at { comes_before(cards, links[earlier], link) }
  }
}

spec fn comes_before(cards: [Card], one: Link, other: Link) -> Bool {
  if one.waiting_id == other.waiting_id { return one.awaited_id < other.awaited_id }
  place_among(cards, one.waiting_id) < place_among(cards, other.waiting_id)
}

spec fn place_among(cards: [Card], id: Text) -> Int {
  cards.find_where(card => card.id == id) else 0
}

pub proof fn State.has_same_board_around(self, other: State, user: User) {
  require @looks_the_same_as(other, user.id)
  claim if @board_around(user) returns board and other.board_around(user) returns other_board {
    identical(board, other_board)
  }

  if @board_around(user) returns board and other.board_around(user) returns other_board {
    prove @current_cards() == other.current_cards()
    same_members_sorted(
      board.chains.links,
      other_board.chains.links,
      (one, another) => comes_before(@current_cards(), one, another),
    )
  }
}

// A wait that counts is never hidden from the owner of the task that it's on.
pub proof fn State.has_same_waits_on(self, other: State, person_id: Text, id: Text) {
  require @looks_the_same_as(other, person_id)
  claim if @owns(person_id, id) {
    every waiting_id: Text { @counts(waiting_id, id) == other.counts(waiting_id, id) }
  }

  if not @owns(person_id, id) { return }
  prove every waiting_id: Text { @counts(waiting_id, id) == other.counts(waiting_id, id) } by {
    @sees_wait_on(person_id, waiting_id, id)
    other.sees_wait_on(person_id, waiting_id, id)
  }
}

proof fn State.sees_wait_on(self, person_id: Text, waiting_id: Text, awaited_id: Text) {
  require @owns(person_id, awaited_id)
  claim if @counts(waiting_id, awaited_id) and @waits.row((waiting_id, awaited_id)) is some(wait) {
    @may_see(person_id, Link { waiting_id, awaited_id, since: wait.since, reason: wait.reason })
  }

  prove @leads_within(awaited_id, awaited_id, 0)
}

pub proof fn State.has_same_handover(self, other: State, user: User, id: Text) {
  require @looks_the_same_as(other, user.id), @shows_same_offers_as(other, user), @owns(user.id, id)
  require @own_handover(user, id) returns _, other.own_handover(user, id) returns _
  claim @own_handover(user, id) == other.own_handover(user, id)

  prove @offers.row(id) == other.offers.row(id)
}

pub proof fn State.has_same_offers_to(self, other: State, user: User) {
  require @looks_the_same_as(other, user.id), @shows_same_offers_as(other, user)
  claim if @offers_to(user) returns shown and other.offers_to(user) returns other_shown {
    shown == other_shown
  }

  (found, other_found) = (@standing_offers(user), other.standing_offers(user))
  prove every ids in found { other_found.has(ids) }
  prove every ids in other_found { found.has(ids) }
  same_members_sorted(found, other_found, (one, another) => one.1 < another.1)

  if @offers_to(user) returns shown and other.offers_to(user) returns other_shown {
    prove shown.map(it => it.card.id) == other_shown.map(it => it.card.id)
    prove every at, one in shown { one == other_shown[at] } by {
      prove one.card.id == other_shown[at].card.id and @is_offered_to(user.id, one.card.id)
    }
  }
}
