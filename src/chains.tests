fn link(from: Str, to: Str) -> Link {
  Link { waiting_id: from, awaited_id: to, since: Moment.epoch() }
}

test "a chain leads through other tasks, and only one way" {
  found = Chains([link("b", "c"), link("a", "b"), link("x", "b")])
  expect found.leads("a", "b") and found.leads("a", "c") and found.leads("a", "a")
  expect not found.leads("c", "a") and not found.leads("a", "x")
}

test "in a circle, every task leads to every other" {
  found = Chains([link("a", "b"), link("b", "c"), link("c", "a")])
  expect found.leads(each("a", "b", "c"), each("a", "b", "c"))
}

test "a long chain is followed to its end" {
  expect Chains(List.filled_by(300, n => link("{n}", "{n + 1}"))).leads("0", "300")
}
