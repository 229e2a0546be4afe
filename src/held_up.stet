// Who is held up behind a task, and how the chain gets from each of them to it.
import graph
import ./board { Board, Card, Teammate }

// One person, with each task of theirs that's behind it.
pub data HeldUp { person: Teammate, tasks: List<HeldTask> }

// `through` has the owners along the shortest chain, and is empty for a direct wait. `since` and
// `reason` are those of the chain's first wait.
pub data HeldTask { card: Card, through: List<Teammate>, since: Moment, reason: Text }

// The people who are nearest to the task come first.
pub fn behind(board: Board, id: Text) -> List<HeldUp> {
  tasks = nearest_first(board, id)
  board.people_behind(id)
    .map(person => HeldUp { person, tasks: tasks.filter(task => task.card.owner.id == person.id) })
    .sorted_by(held => held.tasks[0].through.size)
}

fn nearest_first(board: Board, id: Text) -> List<HeldTask> {
  var found = Map<Text, HeldTask>()
  for nearer in graph.reachable([id], to => board.links_to(to).map(link => link.waiting_id)) {
    through: List<Teammate> = if found.get(nearer) is some(next) {
      [next.card.owner] + next.through
    } else {
      []
    }

    for link in board.links_to(nearer) {
      if link.waiting_id == id or found.has(link.waiting_id) { continue }
      card = board.card(link.waiting_id)
      found[link.waiting_id] = HeldTask { card, through, since: link.since, reason: link.reason }
    }
  }

  found.values()
}
