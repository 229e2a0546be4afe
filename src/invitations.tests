// What becomes of an invitation when its sender is disabled or demoted.
import test_tabs { BrowserTab, css }
import server/scenarios { TestClient, anonymous, checkpoint, kill, start, wait }
import ./account { mailed_code, signed_in }
import ./main { play }
import ./people { disable, id_of, invited, seen_by }
import ./reset
import ./roles { Role }
import ./scenes { add_task, morning_task }
import ./schema_team { version }
import ./offers

with scenarios

// Returns the code in the link that's mailed.
pub fn invite(sender: TestClient, name: Str, role: Role = :engineer) -> Text {
  since = checkpoint()
  sender.send(Server.people.invite(name, "{name}@example.com", role))
  mailed_code(name, since)
}

// Uses the link, and returns whether that worked.
pub fn accepts(code: Str) -> Bool {
  anonymous().post_call(Server.reset.set_password(code, "a-password")).status() == 200
}

test "an admin who is disabled or demoted can't get back in by an invitation that they sent" {
  play(() => {
    (admin, (al, al_id)) = (signed_in("admin"), invited("Al", :admin))
    code = invite(al, "Sam", :admin)
    if each(true, false) {
      disable(admin, al_id)
    } else {
      _ = admin.send(Server.people.set_role(seen_by(admin, al_id), :lead))
    }

    expect not accepts(code)
  })
}

// Chooses that in the person's menu, and returns what the page then says.
fn change(tab: BrowserTab, name: Str, item: Str) -> List<Text> {
  wait(1m)  // for any earlier toast to go
  tab.click("Change {name}@example.com")
  tab.click(item)
  tab.texts(css(".toast")).map(text => text.replace(" ×", ""))
}

fn listed_names(staff: TestClient) -> List<Text> {
  staff.send(Server.people.list()).map(person => person.name).sorted()
}

test "disabling someone withdraws their invitations for good, as Withdraw invitation does"
    with test_tabs {
  play(() => {
    admin = signed_in("admin")
    ((al, _), (dana, _), (cy, _)) = (invited("Al", :admin), invited("Dana", :lead), invited("Cy"))
    (una, sam) = (invite(al, "Una"), invite(al, "Sam", :admin))
    expect accepts(invite(al, "Vic"))
    (wes, docs) = (invite(dana, "Wes"), add_task(cy, "Docs"))
    cy.send(Server.offers.make(version(cy, docs), id_of(admin, "Una")))
    kill()
    start([])

    (tab, danas) = (admin.open_tab("/people"), dana.open_tab("/people"))
    expect change(tab, "Al", "Disable") == ["Their invitations to Sam and Una were withdrawn."]
    expect tab.texts(css("tbody td:nth-child(2)"))
      == ["admin", "Al", "Cy", "Dana", "Vic", "Wes"].map(name => "{name}@example.com")
    expect cy.open_tab("/team").texts(css(".desk h2")) == ["Admin", "Cy", "Dana", "Vic", "Wes"]
    expect morning_task(cy, docs).handover.offer is none
    expect not accepts(sam) and not accepts(una)

    since = checkpoint()
    for name in ["Sam", "Una"] {
      anonymous().send(Server.reset.send_link("{name}@example.com"))
    }

    wait(1m)
    expect since.outgoing_calls("MAIL").is_empty()
    expect signed_in("Vic").send(Server.account.me()).name == "Vic" and accepts(wes)

    expect change(tab, "Al", "Enable").is_empty() and not accepts(sam)
    danas.type("Their name", "Una")
    danas.type("Their email", "Una@example.com")
    danas.click("Invite")
    expect accepts(mailed_code("Una", since))
  })
}

test "lowering a role withdraws what the new one couldn't send, by each account's role now"
    with test_tabs {
  play(() => {
    (admin, (al, _)) = (signed_in("admin"), invited("Al", :admin))
    _ = (invite(al, "Sam", :lead), invite(al, "Tam"), invite(al, "Una"))
    expect change(al.open_tab("/people"), "Tam", "Make admin").is_empty()

    tab = admin.open_tab("/people")
    expect change(tab, "Al", "Make lead") == ["Their invitations to Sam and Tam were withdrawn."]
    expect listed_names(admin) == ["Admin", "Al", "Una"]
    expect change(tab, "Al", "Make engineer") == ["Their invitation to Una was withdrawn."]
    expect change(tab, "Al", "Disable").is_empty()
    expect listed_names(admin) == ["Admin", "Al"]
  })
}

test "an invitation's sender is whoever last invited that address" with test_tabs {
  play(() => {
    (admin, (al, _), (dana, _)) =
      (signed_in("admin"), invited("Al", :admin), invited("Dana", :lead))
    _ = (invite(al, "Una"), invite(al, "Vic"))
    (newest, tab) = (invite(dana, "Una"), admin.open_tab("/people"))
    expect change(tab, "Al", "Disable") == ["Their invitation to Vic was withdrawn."]
    expect change(tab, "Dana", "Make admin").is_empty()
    expect listed_names(admin) == ["Admin", "Al", "Dana", "Una"] and accepts(newest)
  })
}
