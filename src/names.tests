// No two people can be given one name.
import calls { Edit }
import tasks
import test_tabs { css }
import server/scenarios { checkpoint, kill, start, wait }
import ./account
import ./main { play }
import ./people
import ./scenes { disable, joined, rename, signed_in, user_id }
import ./team

with scenarios

test "nobody takes a teammate's name, or one that says that they've left" {
  play(() => {
    (ann, _) = (joined("Ann"), joined("Bo"))
    for name in ["Bo", " bo ", "Cy (has left)"] {
      expect rename(ann, name) fails e and e.kind is :invalid
    }

    for name in ["ANN", "Bo K"] { rename(ann, name) }
  })
}

test "an invited or a disabled account keeps its name from others" {
  play(() => {
    (admin, ann, bo) = (signed_in("admin"), joined("Ann"), joined("Bo"))
    disable(admin, user_id(bo))
    admin.send(Server.people.invite("Gus", "gus@example.com", :engineer))
    admin.send(Server.people.invite("Zoë", "zoe@example.com", :engineer))
    wait(1m)

    since = checkpoint()
    for name in [
      "BO",
      "gus\t",
      "ZOË",
      "\u{a0}Zoe\u{308}",
      "Admin",
      "Bo (HAS LEFT) ",
      "(has left)",
    ] {
      expect rename(ann, name) fails e and e.field == "name"
      inviting = Server.people.invite(name, "new@example.com", :engineer)
      expect admin.send(inviting) fails e and e.field == "name"
    }

    wait(1m)
    expect since.outgoing_calls("MAIL").is_empty() and admin.send(Server.people.list()).size == 5
    for name in ["Gus", "GUS"] {
      admin.send(Server.people.invite(name, "gus@example.com", :engineer))
    }
  })
}

test "a name is free again once it has been changed, or its invitation withdrawn" with test_tabs {
  play(() => {
    (admin, ann, bo) = (signed_in("admin"), joined("Ann"), joined("Bo"))
    admin.send(Server.people.invite("Gus", "gus@example.com", :engineer))
    tab = admin.open_tab("/people")
    for button in ["Change gus@example.com", "Withdraw invitation"] { tab.click(button) }
    rename(ann, "Gus")
    rename(bo, "Ann")
  })
}

test "the forms for a new name and an invitation say why a name is refused" with test_tabs {
  play(() => {
    (tab, _) = (signed_in("admin").open_tab("/account"), joined("Bo"))
    (name, refusal) = each(
      ("bo", "Someone else has that name. Add an initial or a surname."),
      ("Cy (has left)", "A name can't end in “(has left)”."),
    )
    tab.type("Name", name)
    tab.click("Save name")
    expect tab.texts(css(".form-error")) == [refusal]

    tab.visit("/people")
    tab.type("Their name", name)
    tab.type("Their email", "new@example.com")
    tab.click("Invite")
    expect tab.texts(css(".field-error")) == [refusal]
  })
}

test "if two people ask for a name at once, just one gets it" {
  play(() => {
    names = ["Ann", "Cy"]
    pair = names.map(name => joined(name))
    simulate(only: [], () => {
      replies = tasks.map_index(
        2,
        at => pair[at].post_call(Server.account.rename(Edit.of(names[at], "Sam"))),
      )
      expect replies.map(reply => reply.status()).sorted() == [200, 400]
    })

    expect pair[0].send(Server.team.desks()).count(desk => desk.person.name == "Sam") == 1
  })
}

test "the server's settings add an admin, though their name is taken" {
  play(() => {
    kill()
    start(["ADMIN_EMAIL=second@example.com"])
    expect signed_in("second").send(Server.people.list()).map(it => it.name) == ["Admin", "Admin"]
  })
}
