// Which presses work the first time, on a screen that has changed while it was open. The board is
// at the top of schema_team.tests.
import random
import test_tabs { BrowserTab, css }
import server/scenarios { wait }
import ./main { play }
import ./scenes {
  add_task, add_wait, add_waiting, decline, disable, finish_task, first_wait, morning_task, offer,
  offer_as_lead, offered_titles, reopen_last, retitle, signed_in, statuses, user_id,
}
import ./schema_team { SchemaTeam }

with scenarios, test_tabs

test "Clear works on the first press, after the wait was marked as done on the open screen" {
  play(() => {
    SchemaTeam { ann, bo, api, page, .. } = SchemaTeam()
    tab = ann.open_tab("/")
    finish_task(bo, api)
    wait(1m)
    tab.click("Clear the wait on API")
    expect morning_task(ann, page).waits.is_empty() and tab.count(css(".waiting-on")) == 0
  })
}

test "Remove is stopped once, after a wait that was done has started to count again" {
  play(() => {
    SchemaTeam { ann, bo, api, page, .. } = SchemaTeam()
    tab = ann.open_tab("/")
    finish_task(bo, api)
    wait(1m)
    reopen_last(bo)
    wait(1m)
    tab.click("Remove the wait on API")
    expect tab.has_text(css("#notices"), "has changed since you opened it")
    expect morning_task(ann, page).waits.size == 1
    tab.click("Remove the wait on API")
    expect morning_task(ann, page).waits.is_empty()
  })
}

test "a Clear that arrives after the task was reopened is refused" {
  play(() => {
    SchemaTeam { ann, bo, api, page, .. } = SchemaTeam()
    tab = ann.open_tab("/")
    finish_task(bo, api)
    wait(1m)
    tab.set_network(:late_request(8s))
    tab.click("Clear the wait on API")
    reopen_last(bo)
    wait(40s)
    expect not first_wait(ann, page).is_over and tab.is_visible("Remove the wait on API")
  })
}

test "Withdraw works on the first press, after the offer was declined on the open screen" {
  play(() => {
    SchemaTeam { cy, eli, schema, .. } = SchemaTeam()
    offer(cy, schema, eli)
    tab = cy.open_tab("/")
    decline(eli, schema)
    wait(1m)
    expect statuses(tab) == ["Eli declined"]
    tab.click("Withdraw the offer of Schema")
    expect statuses(tab).is_empty()
  })
}

test "a Withdraw that was sent before a decline, and arrives after it, is refused" {
  play(() => {
    SchemaTeam { cy, eli, schema, .. } = SchemaTeam()
    offer(cy, schema, eli)
    tab = cy.open_tab("/")
    tab.set_network(:late_request(8s))
    tab.click("Withdraw the offer of Schema")
    decline(eli, schema)
    wait(40s)
    expect statuses(tab) == ["Eli declined"]
  })
}

// ## Every short history
// A press is stopped once if something has changed on the open screen, unless it answers the newest
// change.

// Returns how many presses it takes for the button to go.
fn presses_needed(tab: BrowserTab, button: Str) -> Int {
  var count = 0
  while tab.is_visible(button) and count < 3 {
    tab.click(button)
    count += 1
  }

  count
}

test "a wait takes a second press just when it has started to count again on the open screen" {
  set_time_limit(5m)
  play(() => {
    SchemaTeam { ann, bo, api, page, .. } = SchemaTeam()
    var is_done = each(false, true)
    if is_done { finish_task(bo, api) }
    (tab, changes) = (ann.open_tab("/"), each(0..4))
    for _ in 0..changes {
      is_done = not is_done
      if is_done { finish_task(bo, api) } else { reopen_last(bo) }
      wait(1m)
    }

    button = if is_done { "Clear the wait on API" } else { "Remove the wait on API" }
    expect presses_needed(tab, button) == (if is_done or changes == 0 { 1 } else { 2 })
    expect morning_task(ann, page).waits.is_empty()
  })
}

type OfferChange = offered | declined | renamed

// Cy offers his own task, or if he has left, the admin does.
fn change_offer(team: SchemaTeam, change: OfferChange, is_leavers: Bool) {
  SchemaTeam { cy, eli, schema, .. } = team
  match change {
    :offered if is_leavers => offer_as_lead(signed_in("admin"), schema, eli)
    :offered => offer(cy, schema, eli)
    :declined => decline(eli, schema)
    :renamed => retitle(cy, schema, "Tables")
  }
}

// The screen is opened at some point in the history, after the first offer.
fn expect_withdraw_answers_a_decline(address: Str, history: [OfferChange]) {
  play(() => {
    (team, is_leavers) = (SchemaTeam(), address != "/")
    if is_leavers { disable(team.dana, user_id(team.cy)) }
    change_offer(team, :offered, is_leavers)
    opened_at = each(0..history.size)
    for change in history[..opened_at] { change_offer(team, change, is_leavers) }
    tab = (if is_leavers { team.dana } else { team.cy }).open_tab(address)
    for change in history[opened_at..] {
      change_offer(team, change, is_leavers)
      wait(1m)
    }

    title = if history.has(:renamed) { "Tables" } else { "Schema" }
    expect presses_needed(tab, "Withdraw the offer of {title}")
      == (if history.last() == :declined { 1 } else { 2 })
  })
}

test "Withdraw takes a second press just when the newest change on the screen isn't a decline" {
  set_time_limit(5m)
  history: List<OfferChange> =
    each([:declined], [:offered], [:declined, :offered], [:declined, :offered, :declined])
  expect_withdraw_answers_a_decline(each("/", "/people", "/overview"), history)
}

test "after a rename in another tab, Withdraw takes a second press unless a decline came last" {
  set_time_limit(5m)
  history: List<OfferChange> = each([:renamed], [:renamed, :declined], [:declined, :renamed])
  expect_withdraw_answers_a_decline("/", history)
}

test "Withdraw works on the first press, after the first offer was made on the open screen" {
  play(() => {
    (team, address) = (SchemaTeam(), each("/", "/people", "/overview"))
    is_leavers = address != "/"
    if is_leavers { disable(team.dana, user_id(team.cy)) }
    tab = (if is_leavers { team.dana } else { team.cy }).open_tab(address)
    change_offer(team, :offered, is_leavers)
    wait(1m)
    expect presses_needed(tab, "Withdraw the offer of Schema") == 1
  })
}

// ## Rows that move

test "on Overview, Withdraw is stopped just by a change to its own offer, however tasks move" (
  seed: u32,
) {
  set_time_limit(5m)
  play(() => {
    SchemaTeam { ann, bo, cy, dana, eli, gus, .. } = SchemaTeam()
    admin = signed_in("admin")
    titles: List<Text> = ["Auth", "Keys", "Logs"]
    ids = titles.map(title => add_task(eli, title))

    // A new wait can't be on a leaver's task, so these are on Ann's, each of which waits on one.
    anns = ids.map(id => add_waiting(ann, "Review", id))
    var unmade = [bo, cy, gus]
      .map(person => (person, add_task(person, "Docs")))
      .flat_map(((person, waiting_id)) => anns.map(id => (person, waiting_id, id)))
    disable(dana, user_id(eli))
    for id in ids { offer_as_lead(dana, id, cy) }

    var dice = random.new(seed), chosen = 0
    var changed_in_ranking = Set<Int>(), is_changed_in_panel = false
    tab = dana.open_tab("/overview?chosen={ids[chosen]}")
    for _ in 0..6 {
      at = dice.below(ids.size)
      match dice.below(6) {
        0..=2 => {
          (person, waiting_id, id) = unmade.swap_remove(dice.below(unmade.size))
          add_wait(person, waiting_id, id)
        }
        3 => {
          offer_as_lead(admin, ids[at], cy)
          changed_in_ranking.add(at)
          if at == chosen { is_changed_in_panel = true }
        }
        else => if at != chosen {
          tab.click(css("#node-{ids[at]}"))
          (chosen, is_changed_in_panel) = (at, false)
        }
      }

      wait(10s)
    }

    (at, part, is_changed) = if each(true, false) {
      (chosen, ".focus", is_changed_in_panel)
    } else {
      row = dice.below(ids.size)
      (row, ".ranking", changed_in_ranking.has(row))
    }

    button = css("{part} [aria-label='Withdraw the offer of {titles[at]}']")
    expect presses_needed(tab, button) == (if is_changed { 2 } else { 1 })
    expect offered_titles(cy).sorted() == titles.filter(title => title != titles[at])
  })
}
