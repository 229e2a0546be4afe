// Makes a board from words such as "a1>b1", which says that task a1 waits on b1, or "c1" for a task
// by itself. A task's first letter is its owner, and each wait began an hour after the one before.
pub fn sketch(words: Str) -> Board {
  var ids = Set<Text>(), links = List<Link>()
  for word in words.split(' ') {
    if word.is_empty() { continue }
    (from, rest) = word.cut('>')
    ids.add(from)
    to = rest else continue
    ids.add(to)
    links.push(Link { waiting_id: from, awaited_id: to, since: Moment.epoch() + 1h * links.size })
  }

  Board(ids.keys().sorted().map(id => sketched_card(id)), links)
}

fn sketched_card(id: Str) -> Card {
  owner = id.first_bytes(1)
  Card { id, owner: Teammate { id: owner, name: owner, own_name: owner }, title: id }
}

pub type TaskNumber = Int where 0 <= it < 12

// Makes a board for a generated test, on which four people have up to three tasks each.
pub fn generated(waits: [(TaskNumber, TaskNumber)]) -> Board {
  allowed = Set.of(waits.filter(((from, to)) => from % 4 != to % 4)).keys()
  sketch(allowed.map(((from, to)) => "{numbered(from)}>{numbered(to)}").join(" "))
}

fn numbered(number: TaskNumber) -> Text { "{["a", "b", "c", "d"][number % 4]}{number / 4}" }

fn names_behind(words: Str, id: Str) -> Text {
  sketch(words).people_behind(id).map(person => person.name).join(" ")
}

test "people are behind a task directly or through others, but not if they're ahead of it" {
  expect names_behind("a1>b1 b1>c1 c1>d1 e1", "c1") == "a b"
  expect names_behind("a1>b1", "a1") == ""
}

test "a person counts once, however many chains or tasks of theirs lead there" {
  expect names_behind("a1>b1 a1>c1 b1>d1 c1>d1 a1>d1 a2>d1", "d1") == "a b c"
}

test "an owner is behind their own task only by another task of theirs" {
  expect names_behind("a2>b1 b1>a1", "a1") == "a b"
  expect names_behind("a1>b1 b1>a1", "a1") == "b"
}

test "two people who have the same name are two people" {
  cards = ["1", "2"].map(id => Card {
    id,
    owner: Teammate { id, name: "Sam", own_name: "Sam" },
    title: "A task",
  })

  expect owners(cards).size == 2
}
