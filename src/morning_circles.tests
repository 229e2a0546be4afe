// The answers here are worked out by hand from the top of login_team.tests.
import random
import test_tabs { BrowserTab, css }
import server/scenarios { wait }
import ./login_team { LoginTeam }
import ./main { play }
import ./morning
import ./scenes { add_task, add_wait, add_waiting, joined, signed_in }

with scenarios

const advice = "Agree who can go first, and have them remove their wait."
const holds_you_up = "This circle holds you up. {advice}"

fn holds_up(people: Str) -> Text { "This circle holds up {people}. {advice}" }

fn sentences(tab: BrowserTab) -> List<Text> { tab.texts(css(".circle hgroup p")) }

fn titles_in_circles(tab: BrowserTab) -> List<Text> { tab.texts(css(".circle .title")) }

test "a circle's owners and the overview name all whom it holds up, and others get no number"
    with test_tabs {
  play(() => {
    team = LoginTeam()
    for tab in [team.ann.open_tab("/"), team.bo.open_tab("/"), team.dana.open_tab("/overview")] {
      expect sentences(tab) == [holds_up("4 people: Ann, Bo, Cy and Eli")]
    }

    for tab in [team.cy.open_tab("/"), team.eli.open_tab("/")] {
      expect titles_in_circles(tab) == ["Login", "Tokens"]
      expect sentences(tab) == [holds_you_up]
    }
  })
}

test "removing a wait on a circle changes its owners' number, and nothing for others behind it"
    with test_tabs {
  play(() => {
    team = LoginTeam()
    (ann, cy, eli) = (team.ann.open_tab("/"), team.cy.open_tab("/"), team.eli.open_tab("/"))
    sent_to_cy = team.cy.send(Server.morning.mine())
    expect sent_to_cy.circles[0].people is none
    wait(1s)
    received = cy.received_text()
    eli.click("Remove the wait on Tokens")
    wait(3s)
    expect team.cy.send(Server.morning.mine()) == sent_to_cy
    expect cy.received_text() == received
    expect sentences(ann) == [holds_up("3 people: Ann, Bo and Cy")]
    expect sentences(eli).is_empty()
  })
}

test "a lead who is behind a circle gets its number only on the overview" with test_tabs {
  play(() => {
    team = LoginTeam()
    _ = add_waiting(team.dana, "Audit", team.login)
    expect sentences(team.dana.open_tab("/overview"))
      == [holds_up("5 people: Ann, Bo, Cy, Eli and Dana")]
    expect sentences(team.dana.open_tab("/")) == [holds_you_up]
  })
}

test "someone whose task joins a circle gets its number" with test_tabs {
  play(() => {
    team = LoginTeam()
    add_wait(team.bo, team.tokens, team.docs)
    expect sentences(team.cy.open_tab("/")) == [holds_up("4 people: Ann, Bo, Cy and Eli")]
    eli = team.eli.open_tab("/")
    expect titles_in_circles(eli) == ["Login", "Tokens", "Docs"]
    expect sentences(eli) == [holds_you_up]
  })
}

test "someone's own circle comes before one that holds up more people" with test_tabs {
  play(() => {
    team = LoginTeam()
    charts = add_task(team.cy, "Charts")
    add_wait(team.cy, charts, add_waiting(joined("Fay"), "Export", charts))
    expect titles_in_circles(team.dana.open_tab("/overview"))
      == ["Login", "Tokens", "Charts", "Export"]
    cy = team.cy.open_tab("/")
    expect titles_in_circles(cy) == ["Charts", "Export", "Login", "Tokens"]
    expect sentences(cy) == [holds_up("2 people: Cy and Fay"), holds_you_up]
  })
}

test "other people's circles go by most tasks, where the overview goes by most people"
    with test_tabs {
  play(() => {
    (team, fay, gus, hal) = (LoginTeam(), joined("Fay"), joined("Gus"), joined("Hal"))
    export_id = add_task(fay, "Export")
    add_wait(fay, export_id, add_waiting(gus, "Queue", add_waiting(hal, "Cache", export_id)))
    add_wait(team.cy, team.docs, export_id)
    _ = add_waiting(team.dana, "Audit", team.tokens)

    overview = team.dana.open_tab("/overview")
    expect titles_in_circles(overview) == ["Login", "Tokens", "Export", "Queue", "Cache"]
    expect sentences(overview) == [
      holds_up("5 people: Ann, Bo, Cy, Eli and Dana"),
      holds_up("4 people: Fay, Gus, Hal and Cy"),
    ]

    cy = team.cy.open_tab("/")
    expect titles_in_circles(cy) == ["Export", "Queue", "Cache", "Login", "Tokens"]
    expect sentences(cy) == [holds_you_up, holds_you_up]
  })
}

// Each task in a circle, and what it's said to wait on.
fn members(tab: BrowserTab) -> List<Text> { tab.texts(css(".circle :is(.title, .owner, .next)")) }

test "a circle says whose task each wait is on, where two have the same title" with test_tabs {
  play(() => {
    (ann, bo, cy, eli) = (joined("Ann"), joined("Bo"), joined("Cy"), joined("Eli"))
    anns_tests = add_task(ann, "Tests")
    api = add_waiting(bo, "API", anns_tests)
    add_wait(ann, anns_tests, api)
    add_wait(bo, api, add_waiting(cy, "Tests", add_waiting(eli, "Review", anns_tests)))
    for tab in [ann.open_tab("/"), joined("Dana", :lead).open_tab("/overview")] {
      expect members(tab) == [
        "Tests",
        "Ann",
        "waits on Bo's “API”",
        "API",
        "Bo",
        "waits on Ann's “Tests” and Cy's “Tests”",
        "Tests",
        "Cy",
        "waits on Eli's “Review”",
        "Review",
        "Eli",
        "waits on Ann's “Tests”",
      ]
    }
  })
}

// The titles are all alike here, so only the owners can tell a reader who waits on whom.
test "every wait in a drawn circle can be read back from the screen" (seed: u32) with test_tabs {
  set_time_limit(5m)
  play(() => {
    names = ["Ann", "Bo", "Cy", "Eli"]
    people = names.map(name => joined(name))
    ids = people.map(person => add_task(person, "Tests"))
    var dice = random.new(seed), waits = List<(Text, Text)>()
    for from, name in names {
      for to, awaited in names {
        is_next = to == (from + 1) % names.size
        if is_next or (to != from and dice.below(2) == 0) {
          add_wait(people[from], ids[from], ids[to])
          waits.push((name, "{awaited}'s “Tests”"))
        }
      }
    }

    for tab in [people[0].open_tab("/"), signed_in("admin").open_tab("/overview")] {
      var shown = List<(Text, Text)>()
      owners = tab.texts(css(".circle .owner"))
      for at, line in tab.texts(css(".circle .next")) {
        for awaited in line.replace("waits on ", "").replace(" and ", ", ").split_text(", ") {
          shown.push((owners[at], awaited))
        }
      }

      expect shown.sorted() == waits
    }
  })
}
