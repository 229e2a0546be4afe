// What Team says that each task is waiting on. This is a query of its own, since the list of desks
// is the same for everyone, and the handover dialog reads that too.
import text_search
import server/backend { User }
import ./board { Board, Card }
import ./state { State }

// `more` counts the waits that there was no room for.
pub data TaskWaits { key task_id: Text, lines: List<WaitLine>, more: Int }

// This isn't a whole Link, since Team shows no reasons.
pub data WaitLine { awaited: Card, since: Moment }

const most_lines = 3

// A task is left out if it has no wait that the user may see.
export query by_task(user: User, db: State) -> List<TaskWaits> { waits_on(db.visible_board(user)) }

// This is given only what the user may see, and not the State, so `more` gives nothing away.
fn waits_on(board: Board) -> List<TaskWaits> {
  board.cards.filter(card => board.is_blocked(card.id)).map(card => TaskWaits(board, card.id))
}

fn TaskWaits.new(board: Board, task_id: Text) -> TaskWaits {
  all = board.links_from(task_id)
    .map(link => WaitLine { awaited: board.card(link.awaited_id), since: link.since })
    .sorted_by(line => (line.since, text_search.fold(line.awaited.title)))
  shown = min(all.size, most_lines)
  TaskWaits { task_id, lines: all[..shown], more: all.size - shown }
}
