// The lead's view of the whole team.
import server/backend { User }
import ./board { Board, Card, Teammate, are_owners_of, has_card, owners }
import ./chains { Link, has_chain, has_link }
import ./circles { Circle, are_circles_of }
import ./held_up { HeldUp, are_behind }
import ./ranking { Ranked, is_ranking_of }
import ./roles { Role }
import ./state { State }

pub data Overview {
  circles: List<Circle>,
  ranking: List<Ranked>,

  // Those who wait on a teammate's task, and not only on their own.
  people_waiting: List<Teammate>,
  cards: List<Card>,
  links: List<Link>,
}

export query whole(user: User, db: State) -> Overview {
  claim succeeds == (user.role >= Role.lead.rank())
  claim if succeeds {
    any board: Board { db.is_whole_board(board) and result.is_true_of(board) }
  }

  Overview(db.whole_board(user))
}

spec fn Overview.is_true_of(self, board: Board) -> Bool {
  waiting = board.cards.filter(card => any other in board.cards {
    other.owner.id != card.owner.id and has_link(board.chains.links, card.id, other.id)
  })

  are_circles_of(board, @circles)
    and is_ranking_of(board, @ranking)
    and are_owners_of(waiting, @people_waiting)
    and @cards == board.cards
    and @links == board.chains.links
}

fn Overview.new(board: Board) -> Overview {
  claim result.is_true_of(board)

  Overview {
    circles: circles.find(board),
    ranking: ranking.rank(board),
    people_waiting: owners(board.cards.filter(card => board.waits_on_teammate(card))),
    cards: board.cards,
    links: board.chains.links,
  }
}

// One task's chains. Both lists of ids include its own.
pub data Focus {
  card: Card,
  behind: List<HeldUp>,
  leading_here: List<Text>,
  leading_on: List<Text>,
}

// This is none if no task is chosen, or if it has been finished or deleted since.
export query focus(user: User, db: State, id: Text) -> Focus? {
  claim succeeds == (user.role >= Role.lead.rank())
  claim if succeeds {
    any board: Board { db.is_whole_board(board) and is_focus_on(board, id, result) }
  }

  focus_on(db.whole_board(user), id)
}

spec fn is_focus_on(board: Board, id: Text, found: Focus?) -> Bool {
  shown = found else return not has_card(board.cards, id)
  links = board.chains.links
  shown.card.id == id
    and board.cards.has(shown.card)
    and are_behind(board, id, shown.behind)
    and every other: Text {
      shown.leading_here.has(other)
          == (has_card(board.cards, other) and has_chain(links, other, id))
        and shown.leading_on.has(other)
          == (has_card(board.cards, other) and has_chain(links, id, other))
    }
}

fn focus_on(board: Board, id: Text) -> Focus? {
  claim is_focus_on(board, id, result)

  ids = board.cards.map(card => card.id)
  if not ids.has(id) { return none }
  Focus {
    card: board.card(id),
    behind: held_up.behind(board, id),
    leading_here: ids.filter(other => board.chains.leads(other, id)),
    leading_on: ids.filter(other => board.chains.leads(id, other)),
  }
}
