import ./board { TaskNumber, generated, sketch }

fn ids_in(circle: Circle) -> List<Text> { circle.members.map(member => member.card.id) }

fn circles_in(words: Str) -> List<Text> {
  find(sketch(words)).map(circle => ids_in(circle).join(" "))
}

test "chains that part and meet again aren't a circle" {
  expect circles_in(each("", "a1", "a1>b1 a1>c1 b1>d1 c1>d1")).is_empty()
}

test "a circle is listed in the order of its waits, without the tasks on either side of it" {
  expect circles_in("a1>c1 c1>b1 b1>a1 d1>a1 b1>e1") == ["a1 c1 b1"]
}

test "circles that share a task are one, and each task says which of the others it waits on" {
  [circle] = find(sketch("a1>b1 b1>a1 b1>c1 c1>b1 b1>d1")) else panic("there should be one")
  awaited = circle.members.map(member => member.awaited.map(card => card.id).join(" "))
  expect ids_in(circle) == ["a1", "b1", "c1"] and awaited == ["b1", "a1 c1", "b1"]
}

test "a circle that waits on another is separate, and holds up fewer people" {
  words = "a1>b1 b1>a1 b1>c1 c1>d1 d1>c1 e1>a1 e2>d1"
  expect circles_in(words) == ["c1 d1", "a1 b1"]
  expect find(sketch(words)).map(circle => circle.people.size) == [5, 3]
}

test "the circles are those that the graph library finds, each once" (
  waits: List<(TaskNumber, TaskNumber)>,
) {
  sample = generated(waits)
  edges = sample.chains.links.map(link => (link.waiting_id, link.awaited_id))
  components = graph.strongly_connected_components(sample.cards.map(card => card.id), edges)
  expected = components.filter(ids => ids.size > 1).map(ids => ids.sorted())
  expect find(sample).map(circle => ids_in(circle).sorted()).sorted() == expected.sorted()
}
