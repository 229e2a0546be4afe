// What someone can find out with only a keyboard.
import test_tabs { BrowserTab, css }
import server/scenarios { wait }
import ./main { play }
import ./sample_team { SampleTeam }

with scenarios, test_tabs

// Presses Tab until it has been round the screen, and returns each hint that appeared.
fn hints_by_keyboard(tab: BrowserTab) -> List<Text> {
  var hints = List<Text>()
  tab.focus(css(".brand"))
  loop {
    tab.press("tab")
    if tab.count(css(":focus")) == 0 or tab.is_focused(css(".brand")) { return hints }
    wait(1s)
    hints.append(tab.texts(css("[role=tooltip]")))
  }
}

test "a lead can find out who could start at once" {
  play(() => {
    expect hints_by_keyboard(SampleTeam().dana.open_tab("/overview")).has("Bo and Cy")
  })
}

test "Tab shows every hint that a pointer can, on every screen" {
  set_time_limit(5m)
  play(() => {
    tab = SampleTeam().dana.open_tab(each("/", "/team", "/overview", "/people", "/account"))
    expect hints_by_keyboard(tab).size == tab.count(css("[data-tip]:not([data-tip=''])"))
  })
}
