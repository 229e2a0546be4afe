// Who may see and do what. Queries and mutations get their rows from these functions, and don't
// test the user themselves.
part of state

// The user's current tasks by id, oldest first.
pub fn State.own_current_tasks(self, user: User) -> Map<Text, Task> {
  @tasks.all_with_key(it => it.current, user.id).to_map()
}
