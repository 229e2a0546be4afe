// What becomes of an invitation as time passes, and when its sender is disabled or demoted.
import tasks
import test_tabs { BrowserTab, css, open_tab }
import server/scenarios { TestClient, anonymous, becomes_true, checkpoint, day, kill, start, wait }
import ./account
import ./main { play }
import ./offers
import ./people
import ./reset
import ./scenes {
  add_task, disable, give_role, id_of, invite, joined, mailed_code, morning_task, seen_by,
  signed_in, use_link, user_id, version,
}

with scenarios

test "an invitation's link expires after a week, and inviting again sends one that works"
    with test_tabs {
  play(() => {
    admin = signed_in("admin")
    (una, vic) = (invite(admin, "Una"), invite(admin, "Vic"))
    wait(day * 6)
    expect use_link(vic)

    wait(day * 2)
    tab = open_tab("/reset#{una}")
    tab.type("Password", "a-password")
    tab.click("Set password")
    expect tab.is_visible("This link has been used or has expired.")
    expect admin.open_tab("/people").texts(css("tbody td:nth-child(2), tbody .badge"))
      == ["admin@example.com", "Una@example.com", "Invited", "Vic@example.com"]
    expect use_link(invite(admin, "Una"))
  })
}

test "an admin who is disabled or demoted can't get back in by an invitation that they sent" {
  play(() => {
    (admin, al) = (signed_in("admin"), joined("Al", :admin))
    code = invite(al, "Sam", :admin)
    al_id = user_id(al)
    if each(true, false) { disable(admin, al_id) } else { give_role(admin, al_id, :lead) }
    expect not use_link(code)
  })
}

// Chooses that in the person's menu, and returns what the page then says.
fn change(tab: BrowserTab, name: Str, item: Str) -> List<Text> {
  wait(1m)  // for any earlier toast to go
  tab.click("Change {name}@example.com")
  tab.click(item)
  tab.texts(css(".toast")).map(text => text.replace(" ×", ""))
}

fn listed_names(staff: TestClient) -> List<Text> {
  staff.send(Server.people.list()).map(person => person.name).sorted()
}

test "disabling someone withdraws their invitations for good, as Withdraw invitation does"
    with test_tabs {
  play(() => {
    admin = signed_in("admin")
    (al, dana, cy) = (joined("Al", :admin), joined("Dana", :lead), joined("Cy"))
    (una, sam) = (invite(al, "Una"), invite(al, "Sam", :admin))
    expect use_link(invite(al, "Vic"))
    (wes, docs) = (invite(dana, "Wes"), add_task(cy, "Docs"))
    cy.send(Server.offers.make(version(cy, docs), id_of(admin, "Una")))
    kill()
    start([])

    (tab, danas) = (admin.open_tab("/people"), dana.open_tab("/people"))
    expect change(tab, "Al", "Disable") == ["Their invitations to Sam and Una were withdrawn."]
    expect tab.texts(css("tbody td:nth-child(2)"))
      == ["admin", "Al", "Cy", "Dana", "Vic", "Wes"].map(name => "{name}@example.com")
    expect cy.open_tab("/team").texts(css(".desk h2")) == ["Admin", "Cy", "Dana", "Vic", "Wes"]
    expect morning_task(cy, docs).handover.offer is none
    expect not use_link(sam) and not use_link(una)

    since = checkpoint()
    for name in ["Sam", "Una"] {
      anonymous().send(Server.reset.send_link("{name}@example.com"))
    }

    wait(1m)
    expect since.outgoing_calls("MAIL").is_empty()
    expect signed_in("Vic").send(Server.account.me()).name == "Vic" and use_link(wes)

    expect change(tab, "Al", "Enable").is_empty() and not use_link(sam)
    danas.type("Their name", "Una")
    danas.type("Their email", "Una@example.com")
    danas.click("Invite")
    expect use_link(mailed_code("Una", since))
  })
}

test "withdrawn invitations are named in alphabetical order, whatever their case" with test_tabs {
  play(() => {
    (admin, al) = (signed_in("admin"), joined("Al", :admin))
    _ = (invite(al, "Una"), invite(al, "Sam", :admin), invite(al, "ada", :lead))
    expect change(admin.open_tab("/people"), "Al", "Disable")
      == ["Their invitations to ada, Sam and Una were withdrawn."]
  })
}

test "lowering a role withdraws what the new one couldn't send, by each account's role now"
    with test_tabs {
  play(() => {
    (admin, al) = (signed_in("admin"), joined("Al", :admin))
    _ = (invite(al, "Sam", :lead), invite(al, "Tam"), invite(al, "Una"))
    expect change(al.open_tab("/people"), "Tam", "Make admin").is_empty()

    tab = admin.open_tab("/people")
    expect change(tab, "Al", "Make lead") == ["Their invitations to Sam and Tam were withdrawn."]
    expect listed_names(admin) == ["Admin", "Al", "Una"]
    expect change(tab, "Al", "Make engineer") == ["Their invitation to Una was withdrawn."]
    expect change(tab, "Al", "Disable").is_empty()
    expect listed_names(admin) == ["Admin", "Al"]
  })
}

test "an invitation's sender is whoever last invited that address" with test_tabs {
  play(() => {
    (admin, al, dana) = (signed_in("admin"), joined("Al", :admin), joined("Dana", :lead))
    _ = (invite(al, "Una"), invite(al, "Vic"))
    (newest, tab) = (invite(dana, "Una"), admin.open_tab("/people"))
    expect change(tab, "Al", "Disable") == ["Their invitation to Vic was withdrawn."]
    expect change(tab, "Dana", "Make admin").is_empty()
    expect listed_names(admin) == ["Admin", "Al", "Dana", "Una"] and use_link(newest)
  })
}

test "giving someone the role that they have withdraws nothing, and nor does a refused change" {
  play(() => {
    (admin, al, dana) = (signed_in("admin"), joined("Al", :admin), joined("Dana", :lead))
    _ = (invite(al, "Una"), invite(dana, "Wes"))
    give_role(admin, id_of(admin, "Wes"), :lead)
    expect admin.send(Server.people.set_role(seen_by(admin, user_id(dana)), :lead)).is_empty()

    expect disable(each(al, dana), user_id(al)) fails e and e.kind is :forbidden
    demoting = Server.people.set_role(seen_by(al, user_id(al)), :engineer)
    expect al.send(demoting) fails e and e.kind is :forbidden
    expect listed_names(admin) == ["Admin", "Al", "Dana", "Una", "Wes"]
  })
}

test "a late invitation doesn't bring back one that went with its sender" {
  play(() => {
    (admin, al) = (signed_in("admin"), joined("Al", :admin))
    _ = (invite(al, "Sam"), invite(al, "Una"))
    revision = admin.send(Server.people.newest_revision())
    disable(admin, user_id(al))
    name = each("Sam", "Una")
    late = Server.people.invite(name, "{name}@example.com", :engineer, revision)
    expect admin.send(late) fails e and e.message.contains("has changed since you saw the list")
  })
}

test "an admin who invites and accepts while losing access is left no invitation" {
  play(() => {
    (admin, al) = (signed_in("admin"), joined("Al", :admin))
    (code, seen, is_disabled) =
      (invite(al, "Sam", :admin), seen_by(admin, user_id(al)), each(true, false))
    removing = if is_disabled {
      Server.people.set_disabled(seen, true)
    } else {
      Server.people.set_role(seen, :lead)
    }

    replies = simulate(only: [], () => {
      tasks.map_index(3, at => match at {
        0 => al.post_call(Server.people.invite("Tam", "Tam@example.com", :admin))
        1 => admin.post_call(removing)
        else => anonymous().post_call(Server.reset.set_password(code, "a-password"))
      })
    })

    everyone = admin.send(Server.people.list())
    expect replies[1].status() == 200 and not everyone.any(person => person.is_invited)
    expect replies[1].contains("Tam") == (replies[0].status() == 200)
    has_accepted = replies[2].status() == 200
    expect everyone.any(person => person.name == "Sam") == has_accepted
    expect replies[1].contains("Sam") != has_accepted
  })
}

test "whoever disables someone is told which invitations went, whatever the network does"
    with test_tabs {
  play(() => {
    (tab, al) = (signed_in("admin").open_tab("/people"), joined("Al", :admin))
    _ = invite(al, "Sam")
    wait(5s)
    tab.set_network(each(:lost_request(1), :lost_reply(1), :late_request(8s)))
    for button in ["Change Al@example.com", "Disable"] { tab.click(button) }
    expect becomes_true(30s, () => tab.is_visible("Their invitation to Sam was withdrawn."))
    wait(40s)
    expect listed_names(signed_in("admin")) == ["Admin", "Al"]
  })
}
