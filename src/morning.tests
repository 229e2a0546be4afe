// The answers here are worked out by hand from the top of sample_team.tests.
import test_tabs { css }
import server/scenarios { becomes_true, wait }
import ./main { play }
import ./sample_team { SampleTeam }
import ./scenes { add_task, add_wait, joined }

with scenarios

test "the morning view lists each person behind a task once, and how they get there"
    with test_tabs {
  play(() => {
    tab = SampleTeam().dana.open_tab("/")
    expect tab.texts(css("h1")) == ["4 teammates are held up behind you"]
    expect tab.texts(css(".advice"))
      == ["Start with “Migrate the orders table”. 4 people are waiting on it."]
    expect tab.texts(css(".behind h4")) == ["4 people are held up behind this"]
    expect tab.texts(css(".behind .name")) == ["Bo", "Cy", "Eli", "Ann"]
    expect tab.texts(css(".behind .route")) == [
      "Orders API v2 · directly",
      "Backfill order history · directly",
      "Revenue dashboard · through Bo",
      "Checkout tests · directly",
      "New checkout page · through Bo",
    ]
    expect tab.texts(css(".reason")) == ["“I need the final column names”"]
    expect tab.count(css(".circle")) == 0
  })
}

test "a blocked task isn't the one to start with, until what it waits on is finished"
    with test_tabs {
  play(() => {
    team = SampleTeam()
    tab = team.bo.open_tab("/")
    expect tab.texts(css("h1")) == ["4 teammates are held up behind you"]
    expect tab.texts(css(".task h3")) == ["Rate limits", "Orders API v2"]
    expect tab.texts(css(".standing")) == ["Under way", "Waiting"]

    team.dana.open_tab("/").click("Finish Migrate the orders table")
    expect becomes_true(3s, () => tab.texts(css(".standing")) == ["Ready to go", "Under way"])
    expect tab.texts(css(".advice")) == ["Start with “Orders API v2”. 3 people are waiting on it."]
  })
}

test "a wait says what it comes down to, and a circle is shown to all whom it holds up"
    with test_tabs {
  play(() => {
    team = SampleTeam()
    (ann, eli) = (team.ann.open_tab("/"), team.eli.open_tab("/"))
    for tab in [ann, eli] {
      expect tab.texts(css(".circle .title"))
        == ["Login screen", "Mobile SDK sign-in", "Session token format"]
    }

    // Eli is behind both of Ann's tasks.
    expect ann.texts(css("h1")) == ["3 teammates are held up behind you"]
    expect ann.texts(css(".standing")) == ["In a circle", "Waiting"]
    expect eli.texts(css("h1")) == ["Nobody is held up behind you"]
    expect eli.texts(css(".cause")) == [
      "Comes down to Dana's “Migrate the orders table” and Gus's “Design tokens”",
      "Stuck on a circle",
    ]
  })
}

test "someone whose chain comes back to them counts behind the task, but not as a teammate"
    with test_tabs {
  play(() => {
    (ann, bo) = (joined("Ann"), joined("Bo"))
    api = add_task(bo, "API")
    add_wait(bo, api, add_task(ann, "Schema"))
    add_wait(ann, add_task(ann, "Page"), api)
    tab = ann.open_tab("/")
    expect tab.texts(css("h1")) == ["1 teammate is held up behind you"]
    expect tab.texts(css(".behind .name")) == ["Bo", "Ann"] and tab.count(css(".circle")) == 0
  })
}

test "no chain passes through a finished task, and finishing one that's waiting asks first"
    with test_tabs {
  play(() => {
    team = SampleTeam()
    tab = team.bo.open_tab("/")
    tab.click("Finish Orders API v2")
    tab.click("Finish anyway")
    expect team.dana.open_tab("/").texts(css(".behind .name")) == ["Cy", "Eli"]
  })
}

test "the picker warns of a wait that would close a circle" with test_tabs {
  play(() => {
    tab = SampleTeam().dana.open_tab("/")
    tab.click("Add a wait to Migrate the orders table")
    tab.type("Find a task", "ann")
    expect tab.count(css("[role=option]")) == 2 and tab.count(css("[role=option] .badge")) == 1
    tab.click(css("[role=option]", showing: "New checkout page"))
    expect tab.has_text(css("dialog"), "would close a circle")
    tab.click("Mark as waiting")
    expect tab.texts(css(".circle .owner")) == ["Ann", "Bo", "Dana"]
  })
}

test "a long chain's route names the first three people in it" with test_tabs {
  play(() => {
    team = ["Ann", "Bo", "Cy", "Dana", "Eli", "Fay"].map(name => joined(name))
    ids = team.map(person => add_task(person, "Step"))
    for at in 1..6 { add_wait(team[at], ids[at], ids[at - 1]) }
    routes = team[0].open_tab("/").texts(css(".route"))
    expect routes[3..]
      == ["Step · through Dana, Cy and Bo", "Step · through Eli, Dana, Cy and 1 more"]
  })
}

test "a task is still waiting while any of its waits isn't over" with test_tabs {
  play(() => {
    team = SampleTeam()
    team.gus.open_tab("/").click("Finish Design tokens")
    tab = team.ann.open_tab("/")
    expect tab.is_visible("Clear the wait on Design tokens")
    expect tab.texts(css(".standing")) == ["In a circle", "Waiting"]
  })
}

test "a wait's age keeps up on an open page, and stands out after two days" with test_tabs {
  play(() => {
    (ann, bo) = (joined("Ann"), joined("Bo"))
    add_wait(ann, add_task(ann, "Page"), add_task(bo, "API"))
    wait(47h + 55m)
    tab = bo.open_tab("/")
    expect tab.texts(css(".age:not(.long)")) == ["1 day"]
    wait(7m)
    expect tab.texts(css(".age.long")) == ["2 days"]
  })
}
