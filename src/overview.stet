// The lead's view of the whole team.
import server/backend { User }
import ./board { Board, Card, Teammate, owners }
import ./chains { Link }
import ./circles { Circle }
import ./held_up { HeldUp }
import ./ranking { Ranked }
import ./state { State }

pub data Overview {
  circles: List<Circle>,
  ranking: List<Ranked>,
  people_waiting: List<Teammate>,
  cards: List<Card>,
  links: List<Link>,
}

export query whole(user: User, db: State) -> Overview { Overview(db.whole_board(user)) }

fn Overview.new(board: Board) -> Overview {
  Overview {
    circles: circles.find(board),
    ranking: ranking.rank(board),
    people_waiting: owners(board.cards.filter(card => board.is_blocked(card.id))),
    cards: board.cards,
    links: board.chains.links,
  }
}

// One task's chains. Both lists of ids include its own.
pub data Focus {
  card: Card,
  behind: List<HeldUp>,
  leading_here: List<Text>,
  leading_on: List<Text>,
}

// This is none if no task is chosen, or if it has been finished or deleted since.
export query focus(user: User, db: State, id: Text) -> Focus? {
  board = db.whole_board(user)
  ids = board.cards.map(card => card.id)
  if not ids.has(id) { return none }
  Focus {
    card: board.card(id),
    behind: held_up.behind(board, id),
    leading_here: ids.filter(other => board.chains.leads(other, id)),
    leading_on: ids.filter(other => board.chains.leads(id, other)),
  }
}
