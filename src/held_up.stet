// Who is held up behind a task, and how the chain gets from each of them to it.
import ./board { Board, Card, Teammate }
import ./chains { chains_join, has_chain, link_is_chain }

// One person, with each task of theirs that's behind it.
pub data HeldUp { person: Teammate, tasks: List<HeldTask> }

// `since` and `reason` are those of the first wait in the task's shortest chain.
pub data HeldTask { card: Card, route: Route, since: Moment, reason: Text }

// How many people a chain passes through, which is 0 for a direct wait, and who the first few are.
// A run of one person's tasks counts once.
pub data Route { length: Int = 0, first_owners: List<Teammate> = [] }

const most_named = 3

fn Route.starting_with(self, owner: Teammate) -> Route {
  if @first_owners.first() == owner { return self }
  var first_owners: List<Teammate> = [owner] + @first_owners
  first_owners.truncate(most_named)
  Route { length: @length + 1, first_owners }
}

// The people who are nearest to the task come first.
pub fn behind(board: Board, id: Text) -> List<HeldUp> {
  claim are_behind(board, id, result)

  tasks = nearest_first(board, id)
  people = board.people_behind(id)
  everyone = people.map(person => HeldUp {
    person,
    tasks: tasks.filter(task => task.card.owner.id == person.id),
  })

  prove every held in everyone { has_their_tasks(board, id, held) }
  in_order = everyone.sorted_by(held => held.tasks[0].route.length)
  prove is_permutation(in_order.map(held => held.person), people)
  in_order
}

// Everyone who is behind the task is there once, however many chains or tasks of theirs lead to it.
pub spec fn are_behind(board: Board, id: Text, everyone: [HeldUp]) -> Bool {
  board.are_people_behind(id, everyone.map(held => held.person))
    and every held in everyone { has_their_tasks(board, id, held) }
}

// Each task of theirs that's behind it is there once, and no other.
pub spec fn has_their_tasks(board: Board, id: Text, held: HeldUp) -> Bool {
  held.tasks.all_distinct(task => task.card.id) and every card: Card {
    (any task in held.tasks { task.card == card })
      == (board.cards.has(card) and card.owner.id == held.person.id and board.is_behind(card, id))
  }
}

fn nearest_first(board: Board, id: Text) -> List<HeldTask> {
  claim result.all_distinct(task => task.card.id)
  claim every task in result {
    board.cards.has(task.card) and board.is_behind(task.card, id)
  }

  claim every card in board.cards {
    if board.is_behind(card, id) {
      any task in result { task.card == card }
    }
  }

  spec links = board.chains.links
  prove every link in links {
    if has_chain(links, link.awaited_id, id) { has_chain(links, link.waiting_id, id) }
  } by {
    link_is_chain(links, link)
    chains_join(board.chains, link.waiting_id, link.awaited_id, id)
  }

  var found = Map<Text, HeldTask>()
  order = board.chains.nearest_first(id)
  for at, nearer in order {
    invariant every key, task in found {
      task.card.id == key and board.cards.has(task.card) and board.is_behind(task.card, id)
    }

    invariant every link in links {
      if order[..at].has(link.awaited_id) { link.waiting_id == id or found.has(link.waiting_id) }
    }

    route = if found.get(nearer) is some(next) {
      next.route.starting_with(next.card.owner)
    } else {
      Route {}
    }

    for link in board.links_to(nearer) {
      if link.waiting_id == id or found.has(link.waiting_id) { continue }
      card = board.card(link.waiting_id)
      found[link.waiting_id] = HeldTask { card, route, since: link.since, reason: link.reason }
    }
  }

  found.values()
}
