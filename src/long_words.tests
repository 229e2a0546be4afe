// A name or a title may be one long word, such as a link. These run in Chromium.
import test_tabs { BrowserTab, css }
import server/scenarios
import ./main { play }
import ./scenes {
  add_task, add_wait, add_waiting, disable, finish_task, joined, offer, rename, signed_in, user_id,
}

with scenarios, test_tabs

test "a link as the top task's title doesn't make Overview wider than a phone" {
  play(() => {
    link = "https://git.example.com/platform/orders_service/merge_requests/18234"
    _ = add_waiting(joined("Bo"), "API", add_task(joined("Ann"), link))
    tab = signed_in("admin").open_tab("/overview")
    tab.resize(390, 800)
    expect not tab.overflows_horizontally(css("html"))
  })
}

test "a circle's lines wrap on a phone, with the whole of each long title and its owner" {
  play(() => {
    (lead, bo, title) = (signed_in("admin"), joined("Bo"), "W".repeat(100))
    own = add_task(lead, title)
    add_wait(lead, own, add_waiting(bo, title, own))
    tab = lead.open_tab(each("/", "/overview"))
    tab.resize(390, 800)
    expect tab.texts(css(".circle .next"))
      == ["waits on Bo's “{title}”", "waits on Admin's “{title}”"]
    expect not tab.overflows_horizontally(css("html, .circle, .circle li, .next"))
  })
}

fn expect_all_fits(tab: BrowserTab) {
  boxes = "html, dialog, .card, .circle, .advice, .toast"
  expect not tab.overflows_horizontally(css(boxes))
}

test "the longest names, titles and reasons fit every screen and dialog on a phone" {
  set_time_limit(5m)
  play(() => {
    (lead, bo) = (signed_in("admin"), joined("Bo"))
    (name, title, reason) = ("N".repeat(100), "W".repeat(100), "r".repeat(200))
    rename(lead, name)
    rename(bo, "H".repeat(100))
    _ = add_waiting(bo, title, add_task(lead, "M".repeat(100)), reason)
    in_circle = add_task(lead, title)
    add_wait(lead, in_circle, add_waiting(bo, title, in_circle, reason), reason)
    finish_task(lead, add_task(lead, title))

    tab = lead.open_tab("/")
    tab.resize(390, 800)
    presses: List<Text> = [
      "Team", "People", "Your account", "Overview", css(".node.first"), "My morning",
      "Add a wait to {title}", css("[role=option]"), "Back", "Cancel",
      "More for {title}", "Edit", "Cancel",
      "More for {title}", "Delete", "Cancel",
      "Finish {title}", "Finish anyway",
    ]

    for target in presses {
      tab.click(target)
      expect_all_fits(tab)
    }
  })
}

test "the longest names and titles fit every part of a handover on a phone" {
  set_time_limit(5m)
  play(() => {
    (lead, bo, cy) = (signed_in("admin"), joined("Bo"), joined("Cy"))
    for (person, name) in [(lead, "Admin"), (bo, "Bo"), (cy, "Cy")] {
      rename(person, name.pad_end(100, 'W'))
    }

    (own, left, offered) = ("M".repeat(100), "W".repeat(100), "H".repeat(100))
    _ = add_waiting(lead, own, add_task(cy, left))
    offer(bo, add_task(bo, offered), lead)
    disable(lead, user_id(cy))

    tab = lead.open_tab("/")
    tab.resize(390, 800)
    pick_bo = css("[role=option]", showing: "Bo")
    presses: List<Text> = [
      "More for {own}", "Hand over", pick_bo, "Offer",
      "People", "Hand over {left}", pick_bo, "Offer",
      "Overview", "Hand over {left}", "Cancel", css(".node.first"),
    ]

    for target in presses {
      tab.click(target)
      expect_all_fits(tab)
      expect tab.bounding_boxes(css("main, .offer-line > *")).all(box => box.x + box.width <= 390.0)
    }
  })
}
