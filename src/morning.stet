// Everyone's morning view.
import server/backend { Now, User }
import ./my_tasks { OwnTask }
import ./state { State }

pub type Finished = state.Finished

pub data Morning { tasks: List<OwnTask>, finished: List<Finished> }

export query mine(user: User, db: State, now: Now) -> Morning {
  Morning {
    tasks: db.own_current_tasks(user).map((id, task) => OwnTask(id, task)),
    finished: db.recently_finished(user.id, now),
  }
}
