// The lead's view of the whole team.
import server/backend { User }
import ./board { Board, Card, Teammate, owners }
import ./chains { Link }
import ./circles { Circle }
import ./ranking { Ranked }
import ./state { State }

pub data Overview {
  circles: List<Circle>,
  ranking: List<Ranked>,
  people_waiting: List<Teammate>,
  cards: List<Card>,
  links: List<Link>,
}

export query whole(user: User, db: State) -> Overview { Overview(db.whole_board(user)) }

fn Overview.new(board: Board) -> Overview {
  Overview {
    circles: circles.find(board),
    ranking: ranking.rank(board),
    people_waiting: owners(board.cards.filter(card => board.is_blocked(card.id))),
    cards: board.cards,
    links: board.chains.links,
  }
}
