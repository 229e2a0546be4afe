// Phrases that several screens use.
import ../../src/board { Card, Teammate }

pub fn count_people(count: Int) -> Text { count.with_noun("person", "people") }

pub fn people_are(count: Int) -> Text { count.with_noun("person is", "people are") }

pub fn names(people: [Teammate]) -> Text { listed(people.map(person => person.name)) }

pub fn whose(card: Card) -> Text { "{card.owner.name}'s “{card.title}”" }

pub fn listed(items: [Text]) -> Text {
  if items.size < 2 { return items.join("") }
  "{items[..items.size - 1].join(", ")} and {items[items.size - 1]}"
}

expect listed([]) == "" and listed(["Ann"]) == "Ann"
expect listed(["Ann", "Bo", "Cy"]) == "Ann, Bo and Cy"

pub fn age(length: Duration) -> Text {
  hours = length.ms() / 1h.ms()
  if hours < 1 { return "under an hour" }
  if hours < 24 { hours.with_noun("hour", "hours") } else { (hours / 24).with_noun("day", "days") }
}

// A device's clock may be behind the server's.
expect age(-2h) == "under an hour" and age(59m) == "under an hour"

expect age(1h) == "1 hour"
  and age(23h) == "23 hours"
  and age(24h) == "1 day"
  and age(71h) == "2 days"
