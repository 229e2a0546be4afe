import ./board { TaskNumber, generated, sketch }

// Gives a text for each person, such as "c1(b) c2()" if c1 waits through b, and c2 directly.
fn routes(words: Str, id: Str) -> List<Text> {
  behind(sketch(words), id).map(held => {
    held.tasks
      .map(task => "{task.card.id}({task.route.first_owners.map(it => it.name).join(" ")})")
      .join(" ")
  })
}

test "each person is listed once, nearest first, with the shortest chain from each of their tasks" {
  expect routes("a1>b1 b1>c1 c1>z1 b2>c1 b2>z1", "z1") == ["b2() b1(c)", "c1()", "a1(b c)"]
}

test "a task in a circle isn't listed behind itself" {
  expect routes("a1>b1 b1>c1 c1>a1", "a1") == ["c1()", "b1(c)"]
}

// How many tasks lie between each task and this one on its shortest chain, found a step at a time.
fn tasks_between(sample: Board, id: Text) -> Map<Text, Int> {
  var between = Map<Text, Int>()
  between[id] = -1
  for count in 0..sample.cards.size {
    for link in sample.chains.links {
      if between.get(link.awaited_id) == Int(count) - 1 and not between.has(link.waiting_id) {
        between[link.waiting_id] = count
      }
    }
  }

  between
}

test "each route is a shortest one, with the age of its first wait, and the nearest come first" (
  waits: List<(TaskNumber, TaskNumber)>,
) {
  sample = generated(waits)
  for card in sample.cards {
    (everyone, between) = (behind(sample, card.id), tasks_between(sample, card.id))
    for task in everyone.flat_map(held => held.tasks) {
      expect task.route.length == between[task.card.id]
      expect sample.chains.links.any(link => {
        link.waiting_id == task.card.id
          and link.since == task.since
          and between.get(link.awaited_id) == task.route.length - 1
      })
    }

    nearest = everyone.filter_map(held => held.tasks.map(task => task.route.length).min())
    expect nearest == nearest.sorted()
  }
}
