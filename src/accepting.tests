// What accepting or declining an offer does. The board is at the top of schema_team.tests.
import calls { Edit, Seen }
import test_tabs { css }
import server/scenarios { becomes_true, kill, start }
import ./main { play }
import ./morning
import ./my_tasks { Details }
import ./my_waits
import ./offers
import ./scenes {
  add_task, add_wait, add_waiting, finish_task, first_wait, hand_over, offer, offered_titles,
  own_task, received, set_note, statuses, titles, user_id, version,
}
import ./schema_team { SchemaTeam }
import ./team

with scenarios, test_tabs

test "an accepted task is the recipient's on every screen, with its waits and their ages" {
  play(() => {
    SchemaTeam { bo, cy, dana, eli, schema, .. } = SchemaTeam()
    set_note(cy, schema, "Half done")
    offer(cy, schema, eli)
    kill()
    start([])

    tab = eli.open_tab("/")
    expect tab.texts(css("h1, .offer :is(h3, p)"))
      == ["Nobody is held up behind you", "Schema", "Half done", "Offered by Cy"]
    tab.click("Accept Schema")
    expect tab.count(css(".offer")) == 0 and statuses(tab).is_empty()
    expect tab.texts(css("h1, .task hgroup"))
      == ["2 teammates are held up behind you", "Schema Half done"]
    expect tab.texts(css(".behind :is(.name, .age, .reason)"))
      == ["Bo", "3 days", "“Need the columns”", "Ann", "under an hour"]
    expect bo.open_tab("/").texts(css(".waiting-on :is(.title, .owner)")) == ["Schema", "Eli"]
    expect dana.open_tab("/overview").texts(css(".ranking :is(.title, .owner, strong, .age)"))
      == ["Schema", "Eli", "2", "1", "3 days"]
    expect bo.send(Server.team.desks())
        .filter(desk => desk.current.any(it => it.id == schema))
        .map(desk => desk.person.name)
      == ["Eli"]

    tab.click("Finish Schema")
    expect tab.texts(css(".finished .title")) == ["Schema"]
  })
}

test "the old owner has no more rights or sight of a task than any teammate" {
  play(() => {
    SchemaTeam { cy, eli, gus, schema, .. } = SchemaTeam()
    hand_over(cy, schema, eli)
    expect cy.send(Server.morning.mine()) == gus.send(Server.morning.mine())
    expect not cy.post_call(Server.morning.mine()).contains("Need the columns")

    own = own_task(eli, schema)
    change = Edit.of(own.details, Details { title: "Mine", note: "" })
    expect cy.send(Server.my_tasks.update(schema, change)) fails e and e.kind is :forbidden
    expect cy.send(Server.my_tasks.finish(Seen.of(own))) fails e and e.kind is :forbidden
    expect cy.send(Server.my_tasks.delete(Seen.of(own))) fails e and e.kind is :forbidden
    expect cy.send(Server.offers.make(version(eli, schema), user_id(gus))) fails e
      and e.kind is :forbidden
  })
}

test "a circle goes with its task, and only the new owner can remove that task's wait" {
  play(() => {
    SchemaTeam { cy, dana, eli, schema, page, .. } = SchemaTeam()
    add_wait(cy, schema, page)
    hand_over(cy, schema, eli)
    overview = dana.open_tab("/overview")
    expect overview.texts(css(".circle .title")).sorted() == ["API", "Page", "Schema"]
    expect overview.has_text(css(".circle"), "holds up 3 people: Ann, Bo and Eli.")
    expect cy.send(Server.morning.mine()).circles.is_empty()

    removing = Server.my_waits.remove(Seen.of(first_wait(eli, schema)))
    for other in [cy, dana] { expect other.send(removing) fails e and e.kind is :forbidden }
    eli.open_tab("/").click("Remove the wait on Page")
    expect becomes_true(3s, () => overview.count(css(".circle")) == 0)
  })
}

test "a task keeps the waits that don't count, both to it and from it" {
  play(() => {
    SchemaTeam { bo, cy, eli, gus, schema, api, .. } = SchemaTeam()
    keys = add_task(gus, "Keys")
    add_wait(cy, schema, keys, "For signing")
    finish_task(gus, keys)
    finish_task(bo, api)
    hand_over(cy, schema, eli)
    expect eli.open_tab("/").texts(css(".side :is(.title, .name, .badge, .reason)"))
      == ["Keys", "Done", "“For signing”"]

    bo.open_tab("/").click("Reopen API")
    expect eli.open_tab("/").texts(css(".behind :is(.age.long, .reason)"))
      == ["3 days", "“Need the columns”"]
  })
}

test "only the recipient can answer an offer, and they need room to accept" {
  play(() => {
    SchemaTeam { cy, dana, eli, gus, schema, .. } = SchemaTeam()
    for number in 1..=7 { _ = add_task(eli, "Task {number}") }
    offer(cy, schema, eli)
    seen = received(eli, schema)
    for other in [cy, gus, dana] {
      for answer in [Server.offers.accept(seen), Server.offers.decline(seen)] {
        expect other.send(answer) fails e and e.message == "That task isn't on offer to you now."
      }
    }

    tab = eli.open_tab("/")
    tab.click("Accept Schema")
    expect tab.is_visible("You already have 7 current tasks. Finish or delete one first.")
    expect offered_titles(eli) == ["Schema"] and titles(cy) == ["Schema"]

    // The offer takes none of his places.
    tab.click("Finish Task 1")
    _ = add_task(eli, "Task 8")
  })
}

test "offers are listed between the circles and the tasks, oldest first" {
  play(() => {
    SchemaTeam { ann, bo, cy, eli, gus, schema, api, page, .. } = SchemaTeam()
    keys = add_task(eli, "Keys")
    add_wait(eli, keys, add_waiting(gus, "Login", keys))
    for (owner, id) in [(cy, schema), (ann, page), (bo, api)] { offer(owner, id, eli) }
    expect eli.open_tab("/").texts(css("h2, h3")) == [
      "2 tasks are waiting on each other",
      "Offered to you",
      "Schema",
      "Page",
      "API",
      "Your tasks",
      "Keys",
    ]
    offer(cy, schema, eli)
    expect offered_titles(eli) == ["Page", "API", "Schema"]
  })
}

test "a replaced offer goes from an open screen, and the next is declined by keyboard on a phone" {
  play(() => {
    SchemaTeam { cy, eli, gus, schema, .. } = SchemaTeam()
    offer(cy, schema, eli)
    first = eli.open_tab("/")
    expect first.is_visible("Accept Schema")
    offer(cy, schema, gus)
    expect becomes_true(3s, () => first.count(css(".offer")) == 0)

    (seen, phone) = (received(gus, schema), gus.open_tab("/"))
    phone.resize(390, 800)
    expect not phone.overflows_horizontally(css("html"))
    for _ in 0..10 {
      if not phone.is_focused("Decline Schema") { phone.press("tab") }
    }

    phone.press("enter")
    expect phone.count(css(".offer")) == 0 and phone.is_focused(css("main"))
    expect gus.send(Server.offers.accept(seen)) fails e and e.kind is :not_found

    owner = cy.open_tab("/")
    expect statuses(owner) == ["Gus declined"]
    owner.click("Withdraw the offer of Schema")
    expect statuses(owner).is_empty() and titles(cy) == ["Schema"]
  })
}
