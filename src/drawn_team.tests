// A generated team, in which six people begin with two tasks each, and a slow model of its board.
// The model follows NOTES.md, and shares no code with the server.
import calls { Seen }
import random
import server/backend { fake_user }
import ./morning { Morning }
import ./state { State, Task, Wait, empty_state }
import ./team_waits { TaskWaits }

const team_size = 6
const task_count = 2 * team_size

// The first task waits on the second. A task's id, and a person's, is its number as text.
pub type Pair = (Int, Int)

// An offer by whoever owns the task at the time. One to its owner isn't made.
pub data DrawnOffer { task: Int, recipient: Int, is_accepted: Bool }

// These happen in the order of the fields.
pub data DrawnTeam {
  waits: List<Pair>,
  offers: List<DrawnOffer>,
  finished: Int?,
  leaver: Int?,
  deleted: Int? = none,
}

// Generated lists are too short and too alike to put several people behind a circle, so this draws
// the waits itself. Some go both ways, and some tasks also wait on all of a leaver's.
pub fn DrawnTeam.new(seed: u32) -> DrawnTeam {
  var dice = random.new(seed), waits = List<Pair>()
  finished: Int? = if dice.below(2) == 0 { dice.below(task_count) } else { none }
  leaver: Int? = if dice.below(2) == 0 { dice.below(team_size) } else { none }
  for _ in 0..dice.below(20) {
    (from, to) = (dice.below(task_count), dice.below(task_count))
    waits.push((from, to))
    if dice.below(4) == 0 { waits.push((to, from)) }
    if leaver is some(person) and dice.below(6) == 0 {
      waits.extend([(from, person), (from, person + team_size)])
    }
  }

  waits.retain(((from, to)) => first_owner(from) != first_owner(to))

  // Often it's someone who was waiting on a task that's offered it.
  var offers = List<DrawnOffer>()
  for _ in 0..dice.below(6) {
    (from, to) = waits.get(dice.below(20)) else (dice.below(task_count), dice.below(task_count))
    offers.push(DrawnOffer {
      task: to,
      recipient: first_owner(from),
      is_accepted: dice.below(3) > 0,
    })
  }

  team = DrawnTeam { waits: Set.of(waits).keys(), offers, finished, leaver }

  // The waits that are on this task don't count, so its owner may delete it.
  deleted = team.waits.map(((_, to)) => to).first_where(task => team.may_delete(task))
  if dice.below(4) == 0 { team } else { DrawnTeam { ..team, deleted } }
}

// What the real query sends this person.
pub fn DrawnTeam.morning_of(self, person: Int) -> Morning {
  morning.mine(fake_user("{person}"), @saved(), Moment.epoch())
}

pub fn DrawnTeam.team_waits_of(self, person: Int) -> List<TaskWaits> {
  team_waits.by_task(fake_user("{person}"), @saved())
}

// Titles and ages go in other orders than the ids do, and some waits began at the same moment.
pub fn title_of(task: Int) -> Text { "Task {task * 5 % task_count}" }

pub fn start_of(from: Int, to: Int) -> Moment { Moment.epoch() + 1h * ((from + to) % 3) }

fn DrawnTeam.saved(self) -> State {
  var db = empty_state()
  for person in 0..team_size { db.names.put("{person}", "Person {person}") }
  for task in 0..task_count {
    db.tasks.put("{task}", Task { owner_id: "{first_owner(task)}", title: title_of(task) })
  }

  for (from, to) in @waits {
    wait = Wait { reason: "{from} needs {to}", since: start_of(from, to) }
    db.add_wait(fake_user("{first_owner(from)}"), "{from}", "{to}", wait)
  }

  for at, offer in @offers {
    id = "{offer.task}"
    owner = fake_user(db.card(id).owner.id)
    if owner.id == "{offer.recipient}" { continue }
    db.make_offer(owner, Seen.of(db.own_handover(owner, id).version), "{offer.recipient}", "{at}")
    if offer.is_accepted {
      db.accept_offer(fake_user("{offer.recipient}"), Seen.of(db.own_handover(owner, id).version))
    }
  }

  if @finished is some(task) {
    _ = db.tasks.update("{task}", row => { row.finished_at = Moment.epoch() })
    db.forget_offer("{task}")
  }

  if @leaver is some(person) { db.leave_and_end_offers("{person}", Moment.epoch()) }
  if @deleted is some(task) { db.delete_task(fake_user("{@owner_of(task)}"), "{task}") }
  db
}

// ## The model

fn first_owner(task: Int) -> Int { task % team_size }

pub fn DrawnTeam.owner_of(self, task: Int) -> Int {
  @offers.last_where(offer => offer.task == task and offer.is_accepted)?.recipient
    else first_owner(task)
}

// The tasks that are still on offer to this person, with the oldest offer first.
pub fn DrawnTeam.offered_to(self, person: Int) -> List<Int> {
  var owners = all_tasks().map(task => first_owner(task)), standing = List<DrawnOffer>()
  for offer in @offers {
    if owners[offer.task] == offer.recipient { continue }
    standing.retain(earlier => earlier.task != offer.task)
    if offer.is_accepted { owners[offer.task] = offer.recipient } else { standing.push(offer) }
  }

  standing
    .filter(
      offer => offer.recipient == person
        and @is_current(offer.task)
        and @leaver != owners[offer.task]
    )
    .map(offer => offer.task)
}

pub fn all_tasks() -> List<Int> { List.filled_by(task_count, task => Int(task)) }

pub fn DrawnTeam.people(self) -> List<Int> {
  List.filled_by(team_size, person => Int(person)).filter(person => @leaver != person)
}

pub fn DrawnTeam.counted_waits(self) -> List<Pair> {
  @waits.filter(
    ((from, to)) => @is_current(from) and @is_current(to) and @leaver != @owner_of(from)
  )
}

pub fn DrawnTeam.is_current(self, task: Int) -> Bool { @finished != task and @deleted != task }

fn DrawnTeam.may_delete(self, task: Int) -> Bool {
  @is_current(task) and @leaver != @owner_of(task) and @leading_to(task) == [task]
}

// This task, and each one whose chain leads to it.
pub fn DrawnTeam.leading_to(self, task: Int) -> List<Int> {
  waits = @counted_waits()
  var found: List<Int> = [task], at = 0
  while at < found.size {
    for (from, to) in waits {
      if to == found[at] and not found.has(from) { found.push(from) }
    }

    at += 1
  }

  found
}

pub fn DrawnTeam.is_blocked(self, task: Int) -> Bool {
  @counted_waits().any(((from, _)) => from == task)
}

// Each circle's tasks are sorted.
pub fn DrawnTeam.circles(self) -> List<List<Int>> {
  groups = all_tasks().map(task => {
    @leading_to(task).filter(other => @leading_to(other).has(task)).sorted()
  })

  Set.of(groups.filter(tasks => tasks.size > 1)).keys()
}

// The same team, with only the waits in the chains that lead to or from this person's tasks.
pub fn DrawnTeam.within_chains_of(self, person: Int) -> DrawnTeam {
  own = all_tasks().filter(task => @owner_of(task) == person)
  waits = @waits.filter(((from, to)) => {
    is_in_chain = own.any(task => @leading_to(task).has(to) or @leading_to(from).has(task))

    // Their own wait on a finished task no longer counts, but they still see it.
    own.has(from) or (is_in_chain and @counted_waits().has((from, to)))
  })

  DrawnTeam { ..self, waits }
}
