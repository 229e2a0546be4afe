import test_tabs { css, open_tab }
import server/scenarios { anonymous, becomes_true, checkpoint, wait }
import ./api_team { ApiTeam }
import ./main { play }
import ./scenes { disable, enable, joined, sign_in_by_form, signed_in, user_id }

test "signing in takes the right password, which its owner can change" with scenarios, test_tabs {
  play(() => {
    (_, tab) = (joined("ann"), open_tab("/"))
    sign_in_by_form(tab, "ann", "a-wrong-one")
    expect tab.is_visible("Those details don't match an account.")
    sign_in_by_form(tab, "ann", "a-password")
    tab.visit("/account")
    tab.type("Current password", "a-password")
    tab.type("New password", "another-password")
    tab.click("Change password")
    expect tab.is_visible("Your password has been changed.")
  })
}

test "nobody joins without an invitation, whatever code they bring" with scenarios {
  play(() => {
    code: Text? = each(none, "", "123456")
    joining = Server.account.join("bo", "bo@example.com", "a-password", code)
    expect anonymous().post_call(joining).contains("You need an invitation")
    expect anonymous().send(Server.account.sign_in("bo@example.com", "a-password")) fails _
  })
}

test "a visitor is offered only a sign-in, and a request to join is refused"
    with scenarios, test_tabs {
  play(() => {
    (tab, since) = (open_tab("/"), checkpoint())
    expect tab.texts(css("label, button, a"))
      == ["Email", "Password", "Sign in", "Forgot your password?"]
    expect tab.is_visible("New here? Ask your team lead for an invitation.")

    // This is written out, so that it stays the same if a parameter is renamed.
    joining = `{"name": "Zed", "email": "zed@example.com", "password": "a-password"}`
    reply = anonymous().post("/_calls/account/join", joining)
    expect reply.status() == 403 and reply.contains("You need an invitation to join.")
    wait(1m)
    expect since.outgoing_calls("MAIL").is_empty()
  })
}

test "a tab hides its tasks once its user is disabled, and has them again after a new sign-in"
    with scenarios, test_tabs {
  play(() => {
    ApiTeam { ann, dana, .. } = ApiTeam()
    (tab, ann_id) = (ann.open_tab("/"), user_id(ann))
    expect tab.is_visible("Page")

    disable(dana, ann_id)
    expect becomes_true(1m, () => tab.title() == "Sign in again")
    expect tab.is_visible("Your session has ended.") and not tab.screen().contains("Page")

    enable(dana, ann_id)
    sign_in_by_form(tab, "Ann", "a-password")
    expect tab.title() == "My morning"
    expect tab.texts(css(".task h3, .waiting-on .title")) == ["Page", "API"]
  })
}

test "people choose the name that their teammates see" with scenarios, test_tabs {
  play(() => {
    tab = signed_in("admin").open_tab("/account")
    tab.type("Name", "Grace")
    tab.click("Save name")
    expect tab.texts(css(".own-name")) == ["Grace"]
  })
}

test "each link in the bar leads to its screen, and is marked there" with scenarios, test_tabs {
  play(() => {
    tab = signed_in("admin").open_tab("/account")
    for name in ["My morning", "Team", "Overview", "People"] {
      tab.click(name)
      expect tab.title() == name and tab.texts(css("header [aria-current=page]")) == [name]
    }
  })
}

test "an unknown address says so, and links to My morning" with scenarios, test_tabs {
  play(() => {
    tab = joined("Ann").open_tab("/nowhere")
    expect tab.texts(css("h1")) == ["There's nothing at this address."]
    tab.click("Go to your morning view")
    expect tab.title() == "My morning"
  })
}
