import server/backend { fake_user }
import ./state { Task, Wait, empty_state }

// Ann's task waits on one of Bo's for each title, from that long after the epoch. This returns the
// id of the task on each line, which is its place in the list.
fn lines_for(waits: [(Str, Duration)]) -> List<Text> {
  var db = empty_state()
  for name in ["Ann", "Bo"] { db.names.put(name, name) }
  db.tasks.put("page", Task { owner_id: "Ann", title: "Page" })
  for at, (title, start) in waits {
    db.tasks.put("{at}", Task { owner_id: "Bo", title })
    db.add_wait(fake_user("Ann"), "page", "{at}", Wait {
      reason: "",
      since: Moment.epoch() + start,
    })
  }

  by_task(fake_user("Ann"), db).flat_map(task => task.lines.map(line => line.awaited.id))
}

test "on Team, the oldest wait comes first, even by a millisecond" {
  expect lines_for([("A", 3ms), ("B", 2ms), ("C", 1ms), ("D", 0ms)]) == ["3", "2", "1"]
}

test "waits that began at the same moment go by title, whatever its case or accents" {
  expect lines_for([("Zoo", 0s), ("Fonts", 0s), ("Écran", 0s), ("api", 0s)]) == ["3", "2", "1"]
}

test "two tasks with the same title have a line each on Team" {
  expect lines_for([("docs", 0s), ("Docs", 0s), ("Docs", 0s)]) == ["0", "1", "2"]
}
