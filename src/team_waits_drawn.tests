// Compares the waits on engineers' Team with the model in drawn_team.tests, and with the mornings.
import ./drawn_team { DrawnTeam, all_tasks, start_of, title_of }
import ./team_waits { TaskWaits }

// A task, the tasks on its lines, and how many more it waits on.
type Summary = (Text, List<Text>, Int)

fn summaries(shown: [TaskWaits]) -> List<Summary> {
  shown.map(task => (task.task_id, task.lines.map(line => line.awaited.id), task.more)).sorted()
}

fn modeled(team: DrawnTeam) -> List<Summary> {
  var expected = List<Summary>()
  for task in all_tasks() {
    var awaited = team.counted_waits().filter(((from, _)) => from == task).map(((_, to)) => to)
    if awaited.is_empty() { continue }
    awaited.sort_by(to => (start_of(task, to), title_of(to)))
    var more = 0
    while awaited.size > 3 {
      _ = awaited.pop()
      more += 1
    }

    expected.push(("{task}", awaited.map(to => "{to}"), more))
  }

  expected.sorted()
}

test "an engineer's Team has the waits that count in their own chains, and no others" (seed: u32) {
  set_time_limit(5m)
  team = DrawnTeam(seed)
  for reader in team.people() {
    expect summaries(team.team_waits_of(reader)) == modeled(team.within_chains_of(reader))
  }
}

test "every line on Team has the same task, owner and age as on the waiting person's morning" (
  seed: u32,
) {
  set_time_limit(5m)
  team = DrawnTeam(seed)
  tasks = team.people().flat_map(person => team.morning_of(person).tasks)
  for reader in team.people() {
    for shown in team.team_waits_of(reader) {
      own = tasks.first_where(task => task.own.id == shown.task_id) else panic("on no morning")
      counted = own.waits.filter(wait => not wait.own.is_over)
      for line in shown.lines {
        expect counted.any(wait => wait.awaited == line.awaited and wait.own.since == line.since)
      }
    }
  }
}
