import ./board { TaskNumber, generated, sketch }

fn ranked(words: Str) -> Text {
  rank(sketch(words)).map(row => "{row.card.id}={row.people.size}").join(" ")
}

test "unblocked tasks are ranked by people, and not by tasks or by direct waits" {
  expect ranked("b1>a1 b2>a1 b3>a1 c1>d1 d1>e1 f1") == "e1=2 a1=1 f1=0"
}

test "a tie in the ranking goes to the task whose oldest wait is older" {
  expect ranked("a1>c1 a2>b1 a3>c1") == "c1=1 b1=1"
}

test "no task in a circle is ranked, but one that a circle waits on has all of its people" {
  expect ranked(each("", "a1>b1 b1>a1")) == ""
  expect ranked("a1>b1 b1>a1 b1>c1") == "c1=2"
}

test "someone is ready next only if they're waiting on nothing else" {
  top = rank(sketch("b1>a1 b2>a1 c1>a1 c1>e1 d1>b1"))[0]
  expect top.people.map(it => it.name) == ["b", "c", "d"]
  expect top.ready_next.map(it => it.name) == ["b"]
}

test "each count in the ranking is what plainly spreading along the waits gives" (
  waits: List<(TaskNumber, TaskNumber)>,
) {
  sample = generated(waits)
  for row in rank(sample) {
    var held_up = Set<Text>()
    for _ in sample.cards {
      for link in sample.chains.links {
        if link.awaited_id == row.card.id or held_up.has(link.awaited_id) {
          held_up.add(link.waiting_id)
        }
      }
    }

    expect row.people.size == Set.of(held_up.keys().map(id => id[0])).size
  }
}
