import ./board { sketch }

// Gives a text for each person, such as "c1(b) c2()" if c1 waits through b, and c2 directly.
fn routes(words: Str, id: Str) -> List<Text> {
  behind(sketch(words), id).map(held => {
    held.tasks
      .map(task => "{task.card.id}({task.route.first_owners.map(it => it.name).join(" ")})")
      .join(" ")
  })
}

test "each person is listed once, nearest first, with the shortest chain from each of their tasks" {
  expect routes("a1>b1 b1>c1 c1>z1 b2>c1 b2>z1", "z1") == ["b2() b1(c)", "c1()", "a1(b c)"]
}

test "a task in a circle isn't listed behind itself" {
  expect routes("a1>b1 b1>c1 c1>a1", "a1") == ["c1()", "b1(c)"]
}
