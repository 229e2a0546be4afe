// Compares everyone's morning with the model in drawn_team.tests.
import ./board { Teammate }
import ./drawn_team { DrawnTeam, all_tasks }
import ./morning { Standing }

fn number(id: Str) -> Int { id.to_int() else panic("a drawn id is a number") }

fn numbers(people: [Teammate]) -> List<Int> { people.map(person => number(person.id)).sorted() }

fn owners_of(team: DrawnTeam, tasks: [Int]) -> List<Int> {
  Set.of(tasks.map(task => team.owner_of(task))).keys().sorted()
}

fn people_behind(team: DrawnTeam, id: Str) -> List<Int> {
  owners_of(team, team.leading_to(number(id)).filter(task => task != number(id)))
}

test "whom a morning says that a task holds up is true of the whole team's board" (seed: u32) {
  team = DrawnTeam(seed)
  for reader in team.people() {
    today = team.morning_of(reader)
    for task in today.tasks {
      expect numbers(task.behind.map(held => held.person)) == people_behind(team, task.own.id)
    }

    behind_any = Set.of(today.tasks.flat_map(task => people_behind(team, task.own.id))).keys()
    expect numbers(today.teammates_behind) == behind_any.filter(it => it != reader).sorted()
    if today.start_with is some(first) {
      expect numbers(first.people) == people_behind(team, first.card.id)
    }
  }
}

test "a morning has each circle that holds its reader up, with all of its people or else none" (
  seed: u32,
) {
  team = DrawnTeam(seed)
  for reader in team.people() {
    var shown = List<List<Int>>(), places = List<(Int, Int)>()
    for circle in team.morning_of(reader).circles {
      tasks = circle.members.map(member => number(member.card.id)).sorted()
      everyone = owners_of(team, team.leading_to(tasks[0]))
      if circle.people is some(people) { expect numbers(people) == everyone }

      is_own = owners_of(team, tasks).has(reader)
      expect (circle.people is not none) == is_own
      places.push(if is_own { (0, -everyone.size) } else { (1, -tasks.size) })
      shown.push(tasks)
    }

    holding_up =
      team.circles().filter(tasks => owners_of(team, team.leading_to(tasks[0])).has(reader))
    expect shown.sorted() == holding_up.sorted()
    expect places == places.sorted()
  }
}

fn standing_of(team: DrawnTeam, task: Int) -> Standing {
  if team.leading_to(task).any(other => other != task and team.leading_to(other).has(task)) {
    return :in_circle
  }

  if team.is_blocked(task) { return :waiting }
  if team.waits.any(((from, _)) => from == task) { :ready } else { :under_way }
}

test "a task's standing, and what each of its waits comes down to, are those of the whole board" (
  seed: u32,
) {
  set_time_limit(5m)
  team = DrawnTeam(seed)
  in_circles = team.circles().flat_map(tasks => tasks)
  for task in team.people().flat_map(reader => team.morning_of(reader).tasks) {
    waiting = number(task.own.id)
    expect task.standing == standing_of(team, waiting)
    expect task.waits.map(wait => (waiting, number(wait.awaited.id))).sorted()
      == team.waits.filter(((from, _)) => from == waiting).sorted()

    for wait in task.waits {
      awaited = number(wait.awaited.id)
      ahead = all_tasks().filter(other => other != awaited and team.leading_to(other).has(awaited))
      expect wait.reason == "{waiting} needs {awaited}"
      expect wait.own.is_over == (team.finished == awaited or team.deleted == awaited)
      expect wait.own.is_deleted == (team.deleted == awaited)
      expect wait.comes_down_to.map(card => number(card.id)).sorted()
        == ahead.filter(other => not team.is_blocked(other))
      expect wait.leads_to_circle == ahead.any(other => in_circles.has(other))
    }
  }
}

test "a morning is the same without any of the waits outside its reader's chains" (seed: u32) {
  set_time_limit(5m)
  team = DrawnTeam(seed)
  for reader in team.people() {
    expect team.morning_of(reader) == team.within_chains_of(reader).morning_of(reader)
  }
}

test "a morning has the tasks that its reader owns now, and those that are on offer to them" (
  seed: u32,
) {
  team = DrawnTeam(seed)
  for reader in team.people() {
    today = team.morning_of(reader)
    expect today.tasks.map(task => number(task.own.id)).sorted()
      == all_tasks().filter(task => team.owner_of(task) == reader and team.is_current(task))
    expect today.offers.map(offer => number(offer.card.id)) == team.offered_to(reader)
  }
}
