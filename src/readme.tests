// Follows the example in README.md, press by press. If this has to change, so does that.
import test_tabs { BrowserTab, css, open_tab }
import server/scenarios { checkpoint, wait }
import ./main { play }
import ./scenes { mailed_code, sign_in_by_form }

with scenarios, test_tabs

// Invites someone from People, and returns their own browser's tab once they've signed in.
fn invite_by_form(office: BrowserTab, name: Str) -> BrowserTab {
  since = checkpoint()
  office.type("Their name", name)
  office.type("Their email", "{name}@example.com")
  office.click("Invite")

  tab = open_tab("/reset#{mailed_code(name, since)}", browser: name)
  tab.type("Password", "a-password")
  for button in ["Set password", "Sign in with it"] { tab.click(button) }
  sign_in_by_form(tab, name, "a-password")
  tab
}

fn add_by_form(tab: BrowserTab, title: Str, awaited: Text? = none) {
  tab.type("New task", title)
  tab.click("Add task")
  if awaited is some(chosen) {
    tab.click("Add a wait to {title}")
    tab.click(css("[role=option]", showing: chosen))
    tab.click("Mark as waiting")
  }
}

test "the example in README.md runs as it's shown" {
  play(() => {
    admin = open_tab("/")
    sign_in_by_form(admin, "admin", "a-password")
    admin.click("People")
    (ann, bo) = (invite_by_form(admin, "Ann"), invite_by_form(admin, "Bo"))

    admin.click("My morning")
    add_by_form(admin, "Schema")
    add_by_form(bo, "API", awaited: "Schema")
    add_by_form(ann, "Page", awaited: "API")
    wait(5s)

    expect admin.texts(css("main > hgroup > *, .advice")) == [
      "2 teammates are held up behind you",
      "That's Ann and Bo, directly or through others.",
      "Start with “Schema”. 2 people are waiting on it.",
    ]
    expect ann.texts(css(".waiting-on :is(.title, .cause)"))
      == ["API", "Comes down to Admin's “Schema”"]

    admin.click("Overview")
    expect admin.texts(css("h1, .totals, .advice")) == [
      "2 people are waiting on a teammate",
      "3 current tasks: 2 blocked and 1 unblocked",
      "Admin's “Schema” would free the most people. It holds up Ann and Bo.",
    ]

    for button in ["My morning", "Finish Schema"] { admin.click(button) }
    wait(5s)
    expect bo.texts(css(".advice, .standing"))
      == ["Start with “API”. 1 person is waiting on it.", "Ready to go"]
  })
}
