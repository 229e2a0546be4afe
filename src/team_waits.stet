// What Team says that each task is waiting on. This is a query of its own, since the list of desks
// is the same for everyone, and the handover dialog reads that too.
import text_search
import server/backend { User }
import ./board { Board, Card }
import ./state { State }

// `more` counts the waits that there was no room for.
pub data TaskWaits { key task_id: Text, lines: List<WaitLine>, more: Int }

// This isn't a whole Link, since Team shows no reasons.
pub data WaitLine { awaited: Card, since: Moment }

const most_lines = 3

// A task is left out if it has no wait that the user may see.
export query by_task(user: User, db: State) -> List<TaskWaits> {
  claim succeeds
    and any board: Board { db.is_board_for(user, board) and are_waits_on(board, result) }

  // Nobody is said to be held up by the wrong task or person, or by a wait that's over.
  claim succeeds and every task in result { task.has_only_saved_waits(db) }

  board = db.visible_board(user)
  shown = waits_on(board)
  prove every task in shown { task.has_only_saved_waits(db) } by {
    task.is_true_of_saved(db, user, board)
  }

  shown
}

// This is given only what the user may see, and not the State, so `more` gives nothing away.
fn waits_on(board: Board) -> List<TaskWaits> {
  claim are_waits_on(board, result)

  board.cards.filter(card => board.is_blocked(card.id)).map(card => TaskWaits(board, card.id))
}

fn TaskWaits.new(board: Board, task_id: Text) -> TaskWaits {
  claim result.task_id == task_id and result.is_true_of(board)

  all = board.links_from(task_id)
    .map(link => WaitLine { awaited: board.card(link.awaited_id), since: link.since })
    .sorted_by(line => (line.since, text_search.fold(line.awaited.title)))
  shown = min(all.size, most_lines)
  TaskWaits { task_id, lines: all[..shown], more: all.size - shown }
}

// Each task that waits is there once, and no other is.
spec fn are_waits_on(board: Board, shown: [TaskWaits]) -> Bool {
  has_blocked_tasks = every id: Text {
    (any task in shown { task.task_id == id })
      == (any link in board.chains.links { link.waiting_id == id })
  }

  has_blocked_tasks
    and shown.all_distinct(task => task.task_id)
    and every task in shown { task.is_true_of(board) }
}

// Each of the task's waits has one line, or else is one of the `more`. The oldest have the lines.
spec fn TaskWaits.is_true_of(self, board: Board) -> Bool {
  links = board.chains.links.filter(link => link.waiting_id == @task_id)
  are_its_waits = every line in @lines {
    board.cards.has(line.awaited) and any link in board.chains.links {
      link.waiting_id == @task_id
        and link.awaited_id == line.awaited.id
        and link.since == line.since
    }
  }

  counts_each_once = @lines.all_distinct(line => line.awaited.id)
    and @lines.size == min(links.size, 3)
    and @lines.size + @more == links.size

  are_in_order = every at, line in @lines {
    every earlier in 0..at { @lines[earlier].since <= line.since }
  }

  are_the_oldest = every link in links {
    (any line in @lines { line.awaited.id == link.awaited_id })
      or every line in @lines { line.since <= link.since }
  }

  are_its_waits and counts_each_once and are_in_order and are_the_oldest
}

spec fn TaskWaits.has_only_saved_waits(self, db: State) -> Bool {
  every line in @lines {
    db.has_waited_since(@task_id, line.awaited.id, line.since) and db.is_saved_task(line.awaited)
  }
}

proof fn TaskWaits.is_true_of_saved(self, db: State, user: User, board: Board) {
  require db.is_board_for(user, board), @is_true_of(board)
  claim @has_only_saved_waits(db)

  prove every link in board.chains.links {
    db.has_waited_since(link.waiting_id, link.awaited_id, link.since)
  }
}
