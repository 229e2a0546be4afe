// The answers here are worked out by hand from the top of sample_team.tests.
import test_tabs { BrowserTab, css }
import server/scenarios { anonymous, becomes_true, wait }
import ./main { play }
import ./morning
import ./sample_team { SampleTeam }
import ./scenes { add_task, add_waiting, finish_task, joined, signed_in }

with scenarios

test "the lead sees circles first, and then the unblocked tasks by people waiting" with test_tabs {
  play(() => {
    team = SampleTeam()
    wait(50h)
    tab = team.dana.open_tab("/")
    tab.click("Overview")
    expect tab.texts(css("h1, .totals"))
      == ["6 people are waiting on a teammate", "14 current tasks: 10 blocked and 4 unblocked"]
    expect tab.texts(css("h2"))[0] == "3 tasks are waiting on each other"
    expect tab.has_text(css(".circle"), "holds up 4 people: Ann, Fay, Gus and Eli.")
    expect tab.texts(css(".circle .next")) == [
      "waits on Gus's “Mobile SDK sign-in”",
      "waits on Fay's “Session token format”",
      "waits on Ann's “Login screen”",
    ]
    expect tab.texts(css(".advice")) == [
      "Dana's “Migrate the orders table” would free the most people. It holds up Ann, Bo, Cy and Eli.",
    ]
    expect tab.texts(css(".ranking .title"))
      == ["Migrate the orders table", "Design tokens", "Rate limits"]

    tab.click("Include the 1 that nobody waits on")
    expect tab.texts(css(".ranking .place")) == ["1", "2", "3", "4"]
    expect tab.texts(css(".ranking .waiting strong")) == ["4", "2", "1", "0"]
    expect tab.texts(css(".ranking .ready-next strong")) == ["2", "0", "1", "0"]
    expect tab.texts(css(".ranking .age.long")) == ["2 days", "2 days", "2 days"]
  })
}

test "the lead's open screen follows a circle being broken" with test_tabs {
  play(() => {
    team = SampleTeam()
    tab = team.dana.open_tab("/overview")
    team.fay.open_tab("/").click("Remove the wait on Login screen")
    expect becomes_true(3s, () => tab.count(css(".circle")) == 0)
    expect tab.texts(css(".ranking .owner")) == ["Dana", "Fay", "Gus", "Bo"]
    expect tab.texts(css(".ranking .waiting strong")) == ["4", "3", "2", "1"]
  })
}

test "the ranking shows six faces at most, but counts and names everyone" with test_tabs {
  play(() => {
    admin = signed_in("admin")
    keys = add_task(admin, "Keys")
    for name in ["Ann", "Bo", "Cy", "Dana", "Eli", "Fay", "Gus", "Hal"] {
      _ = add_waiting(joined(name), "Docs", keys)
    }

    tab = admin.open_tab("/overview")
    expect tab.texts(css(".ranking .waiting :is(.avatar, strong)"))
      == ["A", "B", "C", "D", "E", "F", "8"]
    expect tab.texts(css(".ranking .ready-next strong")) == ["8"]
    expect tab.texts(css(".advice")) == [
      "Admin's “Keys” would free the most people. It holds up Ann, Bo, Cy, Dana, Eli, Fay, Gus and Hal.",
    ]
  })
}

// The ranking's two rows differ in every column.
fn overview_of_two_tasks() -> BrowserTab {
  (ann, bo, cy) = (joined("Ann"), joined("Bo"), joined("Cy"))
  _ = add_waiting(ann, "Page", add_task(bo, "API"))
  wait(48h)
  keys = add_task(bo, "Keys")
  _ = (add_waiting(ann, "Login", keys), add_waiting(cy, "Docs", keys))
  wait(25h)
  signed_in("admin").open_tab("/overview")
}

test "sorting by how long a task has been waited on starts with the shortest" with test_tabs {
  play(() => {
    tab = overview_of_two_tasks()
    tab.click("Waited on for")
    expect tab.texts(css("[aria-sort=ascending]")) == ["Waited on for"]
    expect tab.texts(css(".ranking .age")) == ["1 day", "3 days"]
  })
}

test "each of the ranking's columns sorts by what it shows, in the direction that it says"
    with test_tabs {
  play(() => {
    tab = overview_of_two_tasks()
    for at, header in tab.texts(css(".ranking th")) {
      cells = css(".ranking td:nth-child({at + 1}) :is(.title, strong, .age)")
      tab.click(header)
      ascending = tab.texts(cells)
      expect tab.texts(css("[aria-sort=ascending]")) == [header] and ascending[0] < ascending[1]
      tab.click(header)
      expect tab.texts(cells) == ascending.reversed()
    }
  })
}

test "the summary can be pasted into a chat" with test_tabs {
  play(() => {
    tab = SampleTeam().dana.open_tab("/overview")
    tab.click("Copy summary")
    expect tab.copied() == """
      6 people are waiting on a teammate
      Circle: Ann's “Login screen”, Gus's “Mobile SDK sign-in” and Fay's “Session token format”
      1. Dana's “Migrate the orders table” holds up 4 people: Ann, Bo, Cy and Eli
      2. Gus's “Design tokens” holds up 2 people: Ann and Eli
      3. Bo's “Rate limits” holds up 1 person: Fay
      """
  })
}

test "a new team's overview names no task" with test_tabs {
  play(() => {
    tab = signed_in("admin").open_tab("/overview")
    expect tab.is_visible("Nobody is waiting on anyone") and tab.count(css(".advice")) == 0
  })
}

test "an engineer isn't offered the overview, and is refused it" with test_tabs {
  play(() => {
    ann = joined("Ann")
    expect not ann.open_tab("/").is_visible("Overview")
    expect ann.open_tab("/overview").is_visible("Only a team lead can see the whole diagram.")
    expect ann.send(Server.overview.whole()) fails e and e.kind is :forbidden
    expect ann.send(Server.overview.focus("")) fails e and e.kind is :forbidden
    expect anonymous().send(Server.overview.whole()) fails e and e.kind is :signed_out
  })
}

test "the diagram has an arrow for each wait, with the circle at the top" with test_tabs {
  play(() => {
    tab = SampleTeam().dana.open_tab("/overview")
    expect tab.count(css(".node")) == 13
    expect tab.texts(css(".node.in-circle .owner")) == ["Ann", "Gus", "Fay"]
    expect tab.texts(css(".node.unblocked .owner")) == ["Dana", "Gus", "Bo"]
    expect tab.texts(css(".node .count")) == ["Holds up 4", "Holds up 2", "Holds up 1"]
    expect tab.bounding_box(css(".frame")).y < tab.bounding_box(css(".node.first")).y
    arrows = List.filled_by(
      tab.count(css(".arrow")),
      at => tab.name_of(css(".arrow:nth-of-type({at + 1})")),
    )
    expect arrows.sorted() == [
      "Backfill order history waits on Migrate the orders table",
      "Checkout tests waits on Migrate the orders table",
      "Checkout tests waits on New checkout page",
      "Login screen waits on Mobile SDK sign-in",
      "Mobile SDK sign-in waits on Session token format",
      "New checkout page waits on Design tokens",
      "New checkout page waits on Orders API v2",
      "Orders API v2 waits on Migrate the orders table",
      "Partner sandbox waits on Rate limits",
      "Release notes waits on Login screen",
      "Revenue dashboard waits on Orders API v2",
      "Session token format waits on Login screen",
    ]
  })
}

test "choosing a task picks out its chains, until it's finished" with test_tabs {
  play(() => {
    team = SampleTeam()
    tab = team.dana.open_tab("/overview")
    tab.click(css(".node", showing: "Orders API v2"))
    expect tab.texts(css(".node:not(.faded) .owner")).sorted() == ["Ann", "Bo", "Cy", "Dana", "Eli"]

    // Eli's own wait on Dana doesn't go through this task.
    expect tab.count(css(".arrow:not(.faded)")) == 4
    expect tab.texts(css(".focus .name")) == ["Ann", "Cy", "Eli"]
    expect tab.texts(css(".focus .reason")) == ["“Just the POST endpoint would do”"]

    finish_task(team.bo, team.bo.send(Server.morning.mine()).tasks[1].own.id)
    expect becomes_true(3s, () => tab.count(css(".focus, .faded")) == 0)
  })
}
