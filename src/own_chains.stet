// An engineer's board has only their own chains. None of this runs: it shows that such a board
// still agrees with the whole team's about everything that leads to or from their tasks.
import ./board { Board, Card, chain_is_on_board, has_card }
import ./chains { chain_is_kept, chains_join, has_chain, has_link, more_links_keep_chains }

// `around` is a part of `whole`, and has the person's tasks and every wait in their chains.
pub spec fn has_chains_of(around: Board, whole: Board, person_id: Text) -> Bool {
  adds_no_task = every card in around.cards { whole.cards.has(card) }
  adds_no_wait = every link in around.chains.links {
    has_link(whole.chains.links, link.waiting_id, link.awaited_id)
  }

  has_their_tasks = every card in whole.cards {
    if card.owner.id == person_id { around.cards.has(card) }
  }

  has_their_waits = every link in whole.chains.links {
    if is_in_chains_of(whole, person_id, link.waiting_id, link.awaited_id) {
      has_link(around.chains.links, link.waiting_id, link.awaited_id)
    }
  }

  adds_no_task and adds_no_wait and has_their_tasks and has_their_waits
}

// Whether a wait or a chain between these two tasks leads on to one of the person's, or from one.
pub spec fn is_in_chains_of(whole: Board, person_id: Text, from: Text, to: Text) -> Bool {
  links = whole.chains.links
  any own in whole.cards {
    own.owner.id == person_id and (has_chain(links, to, own.id) or has_chain(links, own.id, from))
  }
}

pub proof fn has_same_chain(around: Board, whole: Board, person_id: Text, from: Text, to: Text) {
  require has_chains_of(around, whole, person_id)
  claim if has_chain(around.chains.links, from, to) { has_chain(whole.chains.links, from, to) }
  claim if has_chain(whole.chains.links, from, to) and is_in_chains_of(whole, person_id, from, to) {
    has_chain(around.chains.links, from, to)
  }

  links = whole.chains.links
  more_links_keep_chains(around.chains.links, links, from, to)
  if not is_in_chains_of(whole, person_id, from, to) { return }
  prove every link in links {
    every own in whole.cards {
      (if has_chain(links, link.awaited_id, to) and has_chain(links, to, own.id) {
        has_chain(links, link.awaited_id, own.id)
      })
        and (if has_chain(links, own.id, from) and has_chain(links, from, link.waiting_id) {
          has_chain(links, own.id, link.waiting_id)
        })
    }
  } by {
    chains_join(whole.chains, link.awaited_id, to, own.id)
    chains_join(whole.chains, own.id, from, link.waiting_id)
  }

  chain_is_kept(whole.chains, around.chains.links, from, to)
}

pub proof fn has_same_tasks_behind(around: Board, whole: Board, person_id: Text, id: Text) {
  require has_chains_of(around, whole, person_id), has_card(around.cards, id)
  require any own in whole.cards {
    own.owner.id == person_id and has_chain(whole.chains.links, id, own.id)
  }

  claim every card: Card {
    around.leading_to(id).has(card) == whole.leading_to(id).has(card)
  }

  prove every card in whole.cards {
    (around.cards.has(card) and has_chain(around.chains.links, card.id, id))
      == has_chain(whole.chains.links, card.id, id)
  } by {
    has_same_chain(around, whole, person_id, card.id, id)
    chain_is_on_board(around, card.id, id)
  }
}
