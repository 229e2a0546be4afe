// Where the diagram opens, and how large. These need layout, so they run in Chromium.
import test_tabs { BrowserTab, css }
import server/scenarios { TestClient, becomes_true, wait }
import ./account { joined, signed_in }
import ./login_team { LoginTeam }
import ./main { play }
import ./sample_team { SampleTeam }
import ./scenes { add_task, add_wait, add_waiting }

with scenarios, test_tabs

fn overview_on_phone(lead: TestClient) -> BrowserTab {
  tab = lead.open_tab("/")
  tab.resize(390, 800)
  tab.visit("/overview")
  tab
}

fn node(title: Str) -> Text { css(".node[data-tip='{title}']") }

// How many of the target's matches are wholly inside the diagram's frame.
fn count_in_frame(tab: BrowserTab, target: Str) -> Int {
  frame = tab.bounding_box(css(".diagram"))
  tab.bounding_boxes(target).count(box => {
    frame.x <= box.x <= frame.x + frame.width - box.width
      and frame.y <= box.y <= frame.y + frame.height - box.height
  })
}

// At full size a box is 216 pixels wide, and its title's letters are 14.
fn expect_readable(tab: BrowserTab, titles: [Str]) {
  for title in titles {
    expect count_in_frame(tab, node(title)) == 1
    expect 212.0 < tab.bounding_box(node(title)).width < 220.0
  }
}

fn show_all(tab: BrowserTab) {
  tab.click("Show all")
  wait(1s)
}

test "on a phone the diagram opens on the circle at full size, and Show all fits the whole" {
  play(() => {
    team = LoginTeam()
    _ = add_waiting(joined("Gus"), "Queue", add_waiting(joined("Fay"), "Export", team.docs))
    tab = overview_on_phone(team.dana)
    expect_readable(tab, ["Login", "Tokens"])
    expect not tab.overflows_horizontally(css("html"))
    show_all(tab)
    expect count_in_frame(tab, css(".node")) == 6
  })
}

test "it opens on the first circle, even one that's drawn to the right of a top-ranked task" {
  play(() => {
    team = LoginTeam()
    add_wait(team.bo, team.tokens, add_waiting(team.dana, "Keys", add_task(team.eli, "Vault")))
    charts = add_task(team.ann, "Charts")
    add_wait(team.ann, charts, add_waiting(team.cy, "Export", charts))
    expect_readable(overview_on_phone(team.dana), ["Login", "Tokens"])
  })
}

test "with no circle, it opens on the top-ranked task" {
  play(() => {
    team = SampleTeam()
    tab = overview_on_phone(team.dana)
    expect_readable(tab, ["Login screen", "Mobile SDK sign-in", "Session token format"])
    team.fay.open_tab("/").click("Remove the wait on Login screen")
    tab.reload()
    expect_readable(tab, ["Migrate the orders table"])
    show_all(tab)
    expect count_in_frame(tab, css(".node")) == 13
  })
}

test "a long chain opens at full size too, and a tall circle from its top" {
  play(() => {
    people = ["Ann", "Bo", "Cy"].map(name => joined(name))
    var ids: List<Text> = [add_task(people[0], "Step 0")]
    for at in 1..21 {
      ids.push(add_waiting(people[at % 3], "Step {at}", ids[at - 1]))
    }

    tab = overview_on_phone(signed_in("admin"))
    expect_readable(tab, ["Step 0"])
    expect tab.is_enabled("Zoom in")
    show_all(tab)
    expect count_in_frame(tab, css(".node")) == 21

    add_wait(people[0], ids[0], ids[20])
    tab.reload()
    expect_readable(tab, ["Step 0", "Step 20", "Step 19", "Step 18"])
    expect tab.bounding_box(css(".diagram")).height < 600.0
    show_all(tab)
    expect count_in_frame(tab, css(".node")) == 21
  })
}

test "neither choosing a task nor a teammate's change undoes Show all" {
  play(() => {
    team = LoginTeam()
    tab = overview_on_phone(team.dana)
    tab.click(node("Login"))
    expect tab.texts(css(".focus .name")) == ["Bo", "Cy", "Eli"]
    tab.click("Close")
    show_all(tab)
    tab.click(node("Docs"))
    _ = add_waiting(team.dana, "Audit", team.docs)
    expect becomes_true(3s, () => tab.count(css(".node")) == 5)
    expect count_in_frame(tab, css(".node")) == 5
  })
}

test "a wide window still opens on the whole diagram" {
  play(() => {
    tab = SampleTeam().dana.open_tab("/overview")
    expect count_in_frame(tab, css(".node")) == 13
  })
}

// Each person has seven of its tasks.
fn add_chain(team_size: Int) {
  people = List.filled_by(team_size, at => joined("P{at}"))
  var last = add_task(people[0], "Step 0")
  for at in 1..7 * team_size {
    last = add_waiting(people[at % team_size], "Step {at}", last)
  }
}

fn width_at_most_zoom(tab: BrowserTab) -> F64 {
  while tab.is_enabled("Zoom in") {
    tab.click("Zoom in")
    wait(1s)
  }

  tab.bounding_box(node("Step 0")).width
}

test "in a wide window, a long chain can be enlarged until it can be read" {
  set_time_limit(5m)
  play(() => {
    add_chain(8)
    expect width_at_most_zoom(signed_in("admin").open_tab("/overview")) > 212.0
  })
}

test "the diagram can be enlarged to twice its full size, in any window and after any resize" {
  set_time_limit(5m)
  play(() => {
    add_chain(4)
    tab = signed_in("admin").open_tab("/")
    tab.resize(each(390, 1_023, 1_024), 800)
    tab.visit("/overview")
    tab.resize(each(320, 1_280), 800)
    expect width_at_most_zoom(tab) > 2.0 * 212.0
  })
}

test "the diagram goes with the last wait, and opens afresh with the next" {
  play(() => {
    (ann, bo) = (joined("Ann"), joined("Bo"))
    api = add_task(bo, "API")
    page = add_waiting(ann, "Page", api)
    tab = overview_on_phone(signed_in("admin"))
    ann.open_tab("/").click("Remove the wait on API")
    expect becomes_true(3s, () => tab.count(css(".diagram")) == 0)
    add_wait(bo, api, page)
    expect becomes_true(3s, () => tab.count(css(".diagram")) == 1)
    expect_readable(tab, ["Page"])
  })
}

test "after a phone is turned, the diagram's frame is shorter than the window" {
  play(() => {
    tab = overview_on_phone(SampleTeam().dana)
    tab.resize(800, 390)
    wait(1s)
    expect tab.bounding_box(css(".diagram")).height < 390.0
  })
}
