// A change to an account that arrives after a newer one.
import test_tabs { BrowserTab, css }
import server/scenarios { anonymous, wait }
import ./account
import ./main { play }
import ./people
import ./scenes { disable, enable, joined, rename, seen_by, signed_in, user_id }

with scenarios, test_tabs

test "a late Enable doesn't let a leaver back in" {
  play(() => {
    (dana, fay, cy_id) = (joined("Dana", :lead), joined("Fay", :lead), user_id(joined("Cy")))
    disable(fay, cy_id)
    tab = dana.open_tab("/people")
    tab.set_network(:late_request(8s))
    tab.click("Change Cy@example.com")
    tab.click("Enable")
    enable(fay, cy_id)
    disable(fay, cy_id)
    wait(40s)
    expect anonymous().send(Server.account.sign_in("Cy@example.com", "a-password")) fails _
  })
}

test "a lead whose screen is behind is told so, and can then decide again" {
  play(() => {
    (dana, fay, cy_id) = (joined("Dana", :lead), joined("Fay", :lead), user_id(joined("Cy")))
    disable(fay, cy_id)
    tab = dana.open_tab("/people")
    enable(fay, cy_id)
    disable(fay, cy_id)

    // If the screen has caught up, it looks no different, and the page stops the press itself.
    (delay, since) = each((0s, "since you saw it"), (5s, "since you opened it"))
    wait(delay)
    for button in ["Change Cy@example.com", "Enable"] { tab.click(button) }
    expect tab.has_text(css("#notices"), "this has changed {since}")
    expect anonymous().send(Server.account.sign_in("Cy@example.com", "a-password")) fails _

    admin = signed_in("admin")
    promoting = Server.people.set_role(seen_by(admin, cy_id), :lead)
    for button in ["Change Cy@example.com", "Enable"] { tab.click(button) }
    expect admin.send(promoting) fails e and e.code == "changed_elsewhere"
    expect not signed_in("Cy").send(Server.account.me()).is_lead
  })
}

test "neither a new name nor a change to someone else puts a screen out of date" {
  play(() => {
    (admin, bo, cy) = (signed_in("admin"), joined("Bo"), joined("Cy"))
    (seen, revision) = (seen_by(admin, user_id(bo)), admin.send(Server.people.newest_revision()))
    rename(bo, "Bo K")
    disable(admin, user_id(cy))
    _ = admin.send(Server.people.set_role(seen, :lead))
    admin.send(Server.people.invite("Gus", "gus@example.com", :engineer, revision))
  })
}

// All that People can do to Gus's account. A `toggle` is whichever of Enable and Disable it offers.
type Change = toggle | make(role: Text) | withdraw | invite(role: Text)

fn press(tab: BrowserTab, change: Change) {
  if change is :invite(role) {
    tab.type("Their name", "Gus")
    tab.type("Their email", "gus@example.com")
    tab.type("Their role", role)
    return tab.click("Invite")
  }

  tab.click("Change gus@example.com")
  tab.click(match change {
    :toggle => if tab.is_visible("Enable") { "Enable" } else { "Disable" }
    :make(role) => "Make {role}"
    else => "Withdraw invitation"
  })
}

// One admin sets the account up, and asks for `late`. That arrives after another has done `newer`.
fn expect_newer_stands(set_up: [Change], late: Change, newer: [Change]) {
  play(() => {
    (slow, other) = (signed_in("admin").open_tab("/people"), joined("Fay", :admin))
    for change in set_up { press(slow, change) }
    slow.set_network(:late_request(8s))
    press(slow, late)

    quick = other.open_tab("/people")
    for change in newer {
      earlier = other.send(Server.people.list())
      press(quick, change)
      expect other.send(Server.people.list()) != earlier
    }

    newest = other.send(Server.people.list())
    wait(40s)
    expect other.send(Server.people.list()) == newest
  })
}

test "no late change to an account overrules newer ones, though they've put things back" {
  set_time_limit(5m)
  late: Change = each(:toggle, :make("lead"), :withdraw, :invite("lead"))
  newer: List<Change> = each(
    [:toggle, :toggle],
    [:make("admin")],
    [:make("admin"), :make("engineer")],
    [:invite("admin")],
    [:withdraw],
  )
  expect_newer_stands([:invite("engineer")], late, newer)
}

test "no late change to a disabled account overrules newer ones" {
  set_time_limit(5m)
  late: Change = each(:toggle, :make("lead"), :withdraw, :invite("lead"))
  newer: List<Change> = each([:toggle], [:toggle, :toggle], [:make("admin")])
  expect_newer_stands([:invite("engineer"), :toggle], late, newer)
}

test "no late invitation to an address that had no account overrules newer changes" {
  newer: List<Change> = each(
    [:invite("engineer")],
    [:invite("engineer"), :withdraw],
    [:invite("engineer"), :withdraw, :invite("admin")],
  )
  expect_newer_stands([], :invite("lead"), newer)
}
