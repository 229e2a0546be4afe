// Who is held up behind a task, and how the chain gets from each of them to it.
import graph
import ./board { Board, Card, Teammate }

// One person, with each task of theirs that's behind it.
pub data HeldUp { person: Teammate, tasks: List<HeldTask> }

// `since` and `reason` are those of the first wait in the task's shortest chain.
pub data HeldTask { card: Card, route: Route, since: Moment, reason: Text }

// How many tasks a chain passes through, which is 0 for a direct wait, and who owns the first few.
pub data Route { length: Int = 0, first_owners: List<Teammate> = [] }

const most_named = 3

fn Route.starting_with(self, owner: Teammate) -> Route {
  var first_owners: List<Teammate> = [owner] + @first_owners
  first_owners.truncate(most_named)
  Route { length: @length + 1, first_owners }
}

// The people who are nearest to the task come first.
pub fn behind(board: Board, id: Text) -> List<HeldUp> {
  tasks = nearest_first(board, id)
  board.people_behind(id)
    .map(person => HeldUp { person, tasks: tasks.filter(task => task.card.owner.id == person.id) })
    .sorted_by(held => held.tasks[0].route.length)
}

fn nearest_first(board: Board, id: Text) -> List<HeldTask> {
  var found = Map<Text, HeldTask>()
  for nearer in graph.reachable([id], to => board.links_to(to).map(link => link.waiting_id)) {
    route = if found.get(nearer) is some(next) {
      next.route.starting_with(next.card.owner)
    } else {
      Route {}
    }

    for link in board.links_to(nearer) {
      if link.waiting_id == id or found.has(link.waiting_id) { continue }
      card = board.card(link.waiting_id)
      found[link.waiting_id] = HeldTask { card, route, since: link.since, reason: link.reason }
    }
  }

  found.values()
}
