// Where the diagram opens, and how large. These need layout, so they run in Chromium.
import test_tabs { BrowserTab, css }
import server/scenarios { TestClient, becomes_true, wait }
import ./login_team { LoginTeam }
import ./main { play }
import ./sample_team { SampleTeam }
import ./scenes { add_task, add_wait, add_waiting, joined, signed_in }

with scenarios, test_tabs

fn overview_on_phone(lead: TestClient) -> BrowserTab {
  tab = lead.open_tab("/")
  tab.resize(390, 800)
  tab.visit("/overview")
  tab
}

fn node(title: Str) -> Text { css(".node[data-tip='{title}']") }

// How many of the target's matches are wholly inside the diagram's frame.
fn count_in_frame(tab: BrowserTab, target: Str) -> Int {
  frame = tab.bounding_box(css(".diagram"))
  tab.bounding_boxes(target).count(box => {
    frame.x <= box.x <= frame.x + frame.width - box.width
      and frame.y <= box.y <= frame.y + frame.height - box.height
  })
}

// At full size a box is 216 pixels wide, and its title's letters are 14.
fn expect_readable(tab: BrowserTab, titles: [Str]) {
  for title in titles {
    expect count_in_frame(tab, node(title)) == 1
    expect 212.0 < tab.bounding_box(node(title)).width < 220.0
  }
}

fn show_all(tab: BrowserTab) {
  tab.click("Show all")
  wait(1s)
}

test "on a phone the diagram opens on the circle at full size, and Show all fits the whole" {
  play(() => {
    team = LoginTeam()
    _ = add_waiting(joined("Gus"), "Queue", add_waiting(joined("Fay"), "Export", team.docs))
    tab = overview_on_phone(team.dana)
    expect_readable(tab, ["Login", "Tokens"])
    expect not tab.overflows_horizontally(css("html"))
    show_all(tab)
    expect count_in_frame(tab, css(".node")) == 6
  })
}

test "on a phone the diagram opens on the first circle, even one to the right of a top-ranked task" {
  play(() => {
    team = LoginTeam()
    add_wait(team.bo, team.tokens, add_waiting(team.dana, "Keys", add_task(team.eli, "Vault")))
    charts = add_task(team.ann, "Charts")
    add_wait(team.ann, charts, add_waiting(team.cy, "Export", charts))
    expect_readable(overview_on_phone(team.dana), ["Login", "Tokens"])
  })
}

test "on a phone a diagram with no circle opens on the top-ranked task" {
  play(() => {
    team = SampleTeam()
    tab = overview_on_phone(team.dana)
    expect_readable(tab, ["Login screen", "Mobile SDK sign-in", "Session token format"])
    team.fay.open_tab("/").click("Remove the wait on Login screen")
    tab.reload()
    expect_readable(tab, ["Migrate the orders table"])
    show_all(tab)
    expect count_in_frame(tab, css(".node")) == 13
  })
}

test "on a phone a long chain opens at full size, and a tall circle from its top" {
  play(() => {
    people = ["Ann", "Bo", "Cy"].map(name => joined(name))
    var ids: List<Text> = [add_task(people[0], "Step 0")]
    for at in 1..21 {
      ids.push(add_waiting(people[at % 3], "Step {at}", ids[at - 1]))
    }

    tab = overview_on_phone(signed_in("admin"))
    expect_readable(tab, ["Step 0"])
    expect tab.is_enabled("Zoom in")
    show_all(tab)
    expect count_in_frame(tab, css(".node")) == 21

    add_wait(people[0], ids[0], ids[20])
    tab.reload()
    expect_readable(tab, ["Step 0", "Step 20", "Step 19", "Step 18"])
    expect tab.bounding_box(css(".diagram")).height < 600.0
    show_all(tab)
    expect count_in_frame(tab, css(".node")) == 21
  })
}

test "neither choosing a task nor a teammate's change undoes Show all" {
  play(() => {
    team = LoginTeam()
    tab = overview_on_phone(team.dana)
    tab.click(node("Login"))
    expect tab.texts(css(".focus .name")) == ["Bo", "Cy", "Eli"]
    tab.click("Close")
    show_all(tab)
    tab.click(node("Docs"))
    _ = add_waiting(team.dana, "Audit", team.docs)
    expect becomes_true(3s, () => tab.count(css(".node")) == 5)
    expect count_in_frame(tab, css(".node")) == 5
  })
}

test "a wide window opens on the whole diagram" {
  play(() => {
    tab = SampleTeam().dana.open_tab("/overview")
    expect count_in_frame(tab, css(".node")) == 13
  })
}

// Each person has seven of its tasks.
fn add_chain(team_size: Int) {
  people = List.filled_by(team_size, at => joined("P{at}"))
  var last = add_task(people[0], "Step 0")
  for at in 1..7 * team_size {
    last = add_waiting(people[at % team_size], "Step {at}", last)
  }
}

fn width_at_most_zoom(tab: BrowserTab) -> F64 {
  while tab.is_enabled("Zoom in") {
    tab.click("Zoom in")
    wait(1s)
  }

  tab.bounding_box(node("Step 0")).width
}

test "in a wide window, a long chain can be enlarged until it can be read" {
  set_time_limit(5m)
  play(() => {
    add_chain(8)
    expect width_at_most_zoom(signed_in("admin").open_tab("/overview")) > 212.0
  })
}

test "the diagram can be enlarged to twice its full size, in any window and after any resize" {
  set_time_limit(5m)
  play(() => {
    add_chain(4)
    tab = signed_in("admin").open_tab("/")
    tab.resize(each(390, 1_023, 1_024), 800)
    tab.visit("/overview")
    tab.resize(each(320, 1_280), 800)
    expect width_at_most_zoom(tab) > 2.0 * 212.0
  })
}

test "the diagram goes with the last wait, and opens afresh with the next" {
  play(() => {
    (ann, bo) = (joined("Ann"), joined("Bo"))
    api = add_task(bo, "API")
    page = add_waiting(ann, "Page", api)
    tab = overview_on_phone(signed_in("admin"))
    ann.open_tab("/").click("Remove the wait on API")
    expect becomes_true(3s, () => tab.count(css(".diagram")) == 0)
    add_wait(bo, api, page)
    expect becomes_true(3s, () => tab.count(css(".diagram")) == 1)
    expect_readable(tab, ["Page"])
  })
}

test "after a phone is turned, the diagram's frame is shorter than the window" {
  play(() => {
    tab = overview_on_phone(SampleTeam().dana)
    tab.resize(800, 390)
    wait(1s)
    expect tab.bounding_box(css(".diagram")).height < 390.0
  })
}

// Login and Tokens wait on each other, and a chain of five more tasks waits on Login. Returns Ann.
fn add_circle_and_chain() -> TestClient {
  (ann, bo) = (joined("Ann"), joined("Bo"))
  var last = add_task(ann, "Login")
  add_wait(ann, last, add_waiting(bo, "Tokens", last))
  for at in 1..=5 {
    last = add_waiting(if at % 2 == 0 { ann } else { bo }, "Step {at}", last)
  }

  ann
}

fn overview_at(size: (Int, Int)) -> BrowserTab {
  tab = signed_in("admin").open_tab("/")
  tab.resize(size.0, size.1)
  tab.visit("/overview")
  tab
}

// The frame's size, and then each task's place in it and its width, to the nearest pixel.
fn layout(tab: BrowserTab) -> List<F64> {
  wait(1s)
  frame = tab.bounding_box(css(".diagram"))
  var lengths: List<F64> = [frame.width, frame.height]
  for box in tab.bounding_boxes(css(".node")) {
    lengths.extend([box.x - frame.x, box.y - frame.y, box.width])
  }

  lengths.map(length => length.round())
}

fn zoom_in_and_pan(tab: BrowserTab) {
  tab.click("Zoom in")
  for _ in 0..3 { tab.press_in(css(".zoomable-frame"), "right") }
}

test "after a turn, or any resize of a close-up, the diagram is as it would have opened" {
  set_time_limit(5m)
  play(() => {
    _ = add_circle_and_chain()
    (from, to) = each(
      ((390, 800), (800, 390)),
      ((800, 390), (390, 800)),
      ((768, 1_024), (1_024, 768)),
      ((1_024, 768), (768, 1_024)),
      ((1_024, 1_366), (1_366, 1_024)),
      ((900, 800), (500, 800)),
      ((900, 800), (900, 240)),
    )
    tab = overview_at(from)
    zoom_in_and_pan(tab)
    tab.resize(to.0, to.1)
    expect layout(tab) == layout(overview_at(to))
  })
}

test "a pan outlasts a phone's toolbar and a teammate's change, even after a turn" {
  play(() => {
    ann = add_circle_and_chain()
    tab = overview_at((800, 390))
    tab.resize(390, 800)
    opened = layout(tab)
    zoom_in_and_pan(tab)
    panned = layout(tab)
    expect panned != opened

    tab.resize(390, 744)
    _ = add_task(ann, "Docs")
    expect becomes_true(3s, () => tab.has_text(css(".totals"), "8 current tasks"))
    expect layout(tab) == panned
  })
}

test "the diagram opens on the whole circle at full size, at each width that has a close-up" {
  set_time_limit(5m)
  play(() => {
    _ = add_circle_and_chain()
    tab = overview_at(each((320, 640), (768, 1_024), (769, 1_024), (800, 390), (1_023, 768)))
    expect_readable(tab, ["Login", "Tokens"])
    expect count_in_frame(tab, css(".frame")) == 1
  })
}

// ## Tab

test "on a phone, Tab brings each task into the frame at full size" {
  play(() => {
    _ = add_circle_and_chain()
    tab = overview_at((390, 800))
    tab.focus(css(".zoomable-frame"))
    for _ in 0..7 {
      tab.press("tab")
      wait(1s)
      expect_readable(tab, [tab.attribute(css(".node:focus"), "data-tip") else ""])
    }
  })
}

// In one direction, the box is inside the frame, or else it fills the frame.
fn shows_all_that_fits(start: F64, length: F64, frame_start: F64, frame: F64) -> Bool {
  shown = min(start + length, frame_start + frame) - max(start, frame_start)
  shown > min(length, frame) - 1.0
}

test "Tab shows as much of each task as fits, in any window, at any zoom and in either direction" {
  set_time_limit(5m)
  play(() => {
    _ = SampleTeam()
    (window, zooms) = each(((390, 800), 0), ((390, 800), 1), ((800, 390), 0), ((1_280, 800), 2))
    tab = overview_at(window)
    for _ in 0..zooms { tab.click("Zoom in") }
    wait(1s)
    width = tab.bounding_box(css(".node.first")).width

    tab.focus(css(".zoomable-frame"))
    for step in 0..25 {
      tab.press(if step < 13 { "tab" } else { "shift+tab" })
      wait(1s)
      (box, frame) = (tab.bounding_box(css(":focus")), tab.bounding_box(css(".zoomable-frame")))
      expect (box.width - width).abs() < 1.0
      expect shows_all_that_fits(box.x, box.width, frame.x, frame.width)
      expect shows_all_that_fits(box.y, box.height, frame.y, frame.height)
      expect shows_all_that_fits(box.y, box.height, 0.0, F64(window.1))
    }
  })
}

test "a click on a task that's partly in the frame chooses it, and doesn't pan" {
  play(() => {
    _ = add_circle_and_chain()
    tab = overview_at((390, 800))
    opened = layout(tab)
    tab.point_at(node("Step 1"), 8.0, 30.0)
    tab.pointer_down()
    tab.pointer_up()
    expect layout(tab) == opened and tab.texts(css(".focus .title")) == ["Step 1"]
  })
}
