// Everyone's morning view.
import server/backend { Now, User }
import ./board { Card }
import ./my_tasks { OwnTask }
import ./my_waits { OwnWait }
import ./state { State }

pub type Finished = state.Finished

pub data Morning { tasks: List<MorningTask>, finished: List<Finished> }

pub data MorningTask { own: OwnTask, waits: List<ShownWait> }

pub data ShownWait { own: OwnWait, awaited: Card, reason: Text }

export query mine(user: User, db: State, now: Now) -> Morning {
  tasks = db.own_current_tasks(user)
    .map((id, task) => MorningTask { own: OwnTask(id, task), waits: shown_waits(db, user, id) })
  Morning { tasks, finished: db.recently_finished(user.id, now) }
}

fn shown_waits(db: State, user: User, id: Text) -> List<ShownWait> {
  db.own_waits(user, id).map((awaited_id, wait) => ShownWait {
    own: OwnWait(db, id, awaited_id, wait),
    awaited: db.card(awaited_id),
    reason: wait.reason,
  })
}
