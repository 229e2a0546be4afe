// Compares everyone's morning with the model in drawn_team.tests.
import ./board { Teammate }
import ./drawn_team { DrawnTeam, owner_of }

fn number(id: Str) -> Int { id.to_int() else panic("a drawn id is a number") }

fn numbers(people: [Teammate]) -> List<Int> { people.map(person => number(person.id)).sorted() }

fn owners_of(tasks: [Int]) -> List<Int> {
  Set.of(tasks.map(task => owner_of(task))).keys().sorted()
}

fn people_behind(team: DrawnTeam, id: Str) -> List<Int> {
  owners_of(team.leading_to(number(id)).filter(task => task != number(id)))
}

test "whom a morning says that a task holds up is true of the whole team's board" (seed: u32) {
  team = DrawnTeam(seed)
  for reader in team.people() {
    today = team.morning_of(reader)
    for task in today.tasks {
      expect numbers(task.behind.map(held => held.person)) == people_behind(team, task.own.id)
    }

    behind_any = Set.of(today.tasks.flat_map(task => people_behind(team, task.own.id))).keys()
    expect numbers(today.teammates_behind) == behind_any.filter(it => it != reader).sorted()
    if today.start_with is some(first) {
      expect numbers(first.people) == people_behind(team, first.card.id)
    }
  }
}

test "a morning has each circle that holds its reader up, with all of its people or else none" (
  seed: u32,
) {
  team = DrawnTeam(seed)
  for reader in team.people() {
    var shown = List<List<Int>>(), places = List<(Int, Int)>()
    for circle in team.morning_of(reader).circles {
      tasks = circle.members.map(member => number(member.card.id)).sorted()
      everyone = owners_of(team.leading_to(tasks[0]))
      if circle.people is some(people) { expect numbers(people) == everyone }

      is_own = owners_of(tasks).has(reader)
      expect (circle.people is not none) == is_own
      places.push(if is_own { (0, -everyone.size) } else { (1, -tasks.size) })
      shown.push(tasks)
    }

    holding_up = team.circles().filter(tasks => owners_of(team.leading_to(tasks[0])).has(reader))
    expect shown.sorted() == holding_up.sorted()
    expect places == places.sorted()
  }
}

test "a morning is the same without any of the waits outside its reader's chains" (seed: u32) {
  set_time_limit(5m)
  team = DrawnTeam(seed)
  for reader in team.people() {
    expect team.morning_of(reader) == team.within_chains_of(reader).morning_of(reader)
  }
}
