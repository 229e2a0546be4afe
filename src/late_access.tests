// A change to an account that arrives after a newer one.
import test_tabs
import server/scenarios { anonymous, wait }
import ./account { signed_in }
import ./main { play }
import ./people { invited }

with scenarios, test_tabs

test "a late Enable doesn't let a leaver back in" {
  play(() => {
    ((dana, _), (fay, _), (_, cy_id)) =
      (invited("Dana", :lead), invited("Fay", :lead), invited("Cy"))
    fay.send(Server.people.set_disabled(cy_id, true))
    tab = dana.open_tab("/people")
    tab.set_network(:late_request(8s))
    tab.click("Change Cy@example.com")
    tab.click("Enable")
    for is_disabled in [false, true] { fay.send(Server.people.set_disabled(cy_id, is_disabled)) }
    wait(40s)
    expect anonymous().send(Server.account.sign_in("Cy@example.com", "a-password")) fails _
  })
}
