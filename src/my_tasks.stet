// What people do to their own tasks.
import calls
import server/backend { Tx, User }
import ../share/limits { max_current_tasks }
import ./state { State, Task, Title }

export query titles(user: User, db: State) -> List<Text> {
  db.own_current_tasks(user).values().map(task => Text(task.title))
}

// Returns the new task's id.
export mutation add(user: User, edit db: State, edit tx: Tx, title: Title) -> Text {
  check_has_room(db, user)
  id = tx.new_id()
  db.tasks.insert(id, Task { owner_id: user.id, title })
  id
}

fn check_has_room(db: State, user: User) {
  if db.tasks.count_by(it => it.current, user.id) >= max_current_tasks {
    fail calls.invalid(
      "You already have {max_current_tasks} current tasks. Finish or delete one first."
    )
  }
}
