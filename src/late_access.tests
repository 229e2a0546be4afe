// A change to an account that arrives after a newer one.
import test_tabs { BrowserTab }
import server/scenarios { anonymous, wait }
import ./account { signed_in }
import ./main { play }
import ./people { invited }

with scenarios, test_tabs

test "a late Enable doesn't let a leaver back in" {
  play(() => {
    ((dana, _), (fay, _), (_, cy_id)) =
      (invited("Dana", :lead), invited("Fay", :lead), invited("Cy"))
    fay.send(Server.people.set_disabled(cy_id, true))
    tab = dana.open_tab("/people")
    tab.set_network(:late_request(8s))
    tab.click("Change Cy@example.com")
    tab.click("Enable")
    for is_disabled in [false, true] { fay.send(Server.people.set_disabled(cy_id, is_disabled)) }
    wait(40s)
    expect anonymous().send(Server.account.sign_in("Cy@example.com", "a-password")) fails _
  })
}

// All that People can do to Gus's account. A `toggle` is whichever of Enable and Disable it offers.
type Change = toggle | make(role: Text) | withdraw | invite(role: Text)

fn press(tab: BrowserTab, change: Change) {
  if change is :invite(role) {
    tab.type("Their name", "Gus")
    tab.type("Their email", "gus@example.com")
    tab.type("Their role", role)
    return tab.click("Invite")
  }

  tab.click("Change gus@example.com")
  tab.click(match change {
    :toggle => if tab.is_visible("Enable") { "Enable" } else { "Disable" }
    :make(role) => "Make {role}"
    else => "Withdraw invitation"
  })
}

// One admin sets the account up, and asks for `late`. That arrives after another has done `newer`.
fn expect_newer_stands(set_up: [Change], late: Change, newer: [Change]) {
  play(() => {
    (slow, (other, _)) = (signed_in("admin").open_tab("/people"), invited("Fay", :admin))
    for change in set_up { press(slow, change) }
    slow.set_network(:late_request(8s))
    press(slow, late)

    quick = other.open_tab("/people")
    for change in newer { press(quick, change) }
    newest = other.send(Server.people.list())
    wait(40s)
    expect other.send(Server.people.list()) == newest
  })
}

test "no late change to an account overrules newer ones, though they've put things back" {
  set_time_limit(5m)
  late: Change = each(:toggle, :make("lead"), :withdraw, :invite("lead"))
  newer: List<Change> = each(
    [:toggle, :toggle],
    [:make("admin")],
    [:make("admin"), :make("engineer")],
    [:invite("admin")],
    [:withdraw],
  )
  expect_newer_stands([:invite("engineer")], late, newer)
}

test "nor does a late change to a disabled account" {
  set_time_limit(5m)
  late: Change = each(:toggle, :make("lead"), :withdraw, :invite("lead"))
  newer: List<Change> = each([:toggle], [:toggle, :toggle], [:make("admin")])
  expect_newer_stands([:invite("engineer"), :toggle], late, newer)
}

test "nor does a late invitation to an address that had no account" {
  newer: List<Change> = each([:invite("engineer")], [:invite("engineer"), :withdraw])
  expect_newer_stands([], :invite("lead"), newer)
}
