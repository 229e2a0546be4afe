// Making and withdrawing an offer.
import test_tabs { css }
import server/scenarios { stored_rows }
import ./main { play }
import ./my_tasks
import ./people
import ./scenes {
  add_task, disable, enable, finish_task, last_finished, morning_task, offer, offer_in_dialog,
  own_task, reopen_last, retitle, signed_in, statuses, user_id, version, withdraw_offer,
}
import ./schema_team { SchemaTeam }

with scenarios

test "an owner offers a task to anyone else on Team, replaces the offer, and withdraws it"
    with test_tabs {
  play(() => {
    SchemaTeam { ann, cy, dana, .. } = SchemaTeam()
    disable(dana, user_id(ann))
    tab = cy.open_tab("/")
    for name in ["Eli", "Gus"] {
      for button in ["More for Schema", "Hand over"] { tab.click(button) }
      expect tab.texts(css("[role=option] .name")) == ["Admin", "Bo", "Dana", "Eli", "Gus"]
      offer_in_dialog(tab, name)
      expect statuses(tab) == ["Offered to {name}"]
    }

    tab.click("Withdraw the offer of Schema")
    expect statuses(tab).is_empty() and tab.texts(css(".task h3")) == ["Schema"]
  })
}

test "Hand over says so if nobody else is on the team" with test_tabs {
  play(() => {
    admin = signed_in("admin")
    _ = add_task(admin, "Docs")
    tab = admin.open_tab("/")
    for button in ["More for Docs", "Hand over"] { tab.click(button) }
    expect tab.is_visible("Nobody else is on the team yet.")
  })
}

test "a task isn't offered to its owner, a leaver or a stranger, or once it's finished" {
  play(() => {
    SchemaTeam { cy, dana, eli, gus, schema, .. } = SchemaTeam()
    (seen, gus_id) = (version(cy, schema), user_id(gus))
    disable(dana, gus_id)
    expect offer(cy, schema, cy) fails e and e.message == "Choose someone other than its owner."
    for id in [gus_id, "nobody"] {
      expect cy.send(Server.offers.make(seen, id)) fails e
        and e.message == "That person isn't on the team."
    }

    finish_task(cy, schema)
    as_finished = Seen.of(Version { ..seen.value, revision: last_finished(cy).revision })
    expect cy.send(Server.offers.make(as_finished, user_id(eli))) fails e
      and e.message == "That task has been finished."
  })
}

test "nobody else can offer a teammate's task or withdraw its offer, not even an admin" {
  play(() => {
    SchemaTeam { bo, cy, dana, eli, schema, .. } = SchemaTeam()
    offer(cy, schema, eli)
    seen = version(cy, schema)
    for other in [bo, eli, dana, signed_in("admin")] {
      expect other.send(Server.offers.make(seen, user_id(other))) fails e and e.kind is :forbidden
      expect other.send(Server.offers.withdraw(seen)) fails e and e.kind is :forbidden
    }
  })
}

type Change = renamed | reopened | offered_again

test "a late offer or withdrawal is refused, even if the task and its offer were put back" {
  play(() => {
    SchemaTeam { cy, eli, gus, schema, .. } = SchemaTeam()
    is_offered = each(true, false)
    if is_offered { offer(cy, schema, eli) }
    seen = version(cy, schema)
    match each(Change.all) {
      :renamed => for title in ["Tables", "Schema"] { retitle(cy, schema, title) }
      :reopened => {
        finish_task(cy, schema)
        reopen_last(cy)
      }
      :offered_again => {
        offer(cy, schema, eli)
        if not is_offered { withdraw_offer(cy, schema) }
      }
    }

    for late in [Server.offers.make(seen, user_id(gus)), Server.offers.withdraw(seen)] {
      expect cy.send(late) fails e and e.code == "changed_elsewhere"
    }
  })
}

test "an offer doesn't make a Finish or a Delete out of date, and isn't saved after either" {
  play(() => {
    SchemaTeam { cy, eli, schema, .. } = SchemaTeam()
    docs = add_task(cy, "Docs")
    (to_finish, to_delete) = (own_task(cy, schema), own_task(cy, docs))
    for id in [schema, docs] { offer(cy, id, eli) }
    _ = cy.send(Server.my_tasks.finish(Seen.of(to_finish)))
    cy.send(Server.my_tasks.delete(Seen.of(to_delete)))
    expect stored_rows("offers").is_empty()
  })
}

test "disabling an account ends the offers of its tasks and those to it, and no others" {
  play(() => {
    SchemaTeam { ann, bo, cy, dana, eli, gus, schema, api, page } = SchemaTeam()
    offer(cy, schema, eli)
    offer(bo, api, cy)
    offer(ann, page, gus)
    (seen, cy_id) = (version(cy, schema), user_id(cy))
    disable(dana, cy_id)
    enable(dana, cy_id)

    back = signed_in("Cy")
    recipients = [(back, schema), (bo, api), (ann, page)].map(
      ((owner, id)) => morning_task(owner, id).handover.offer?.recipient.name else "nobody"
    )
    expect recipients == ["nobody", "nobody", "Gus"]
    expect back.send(Server.offers.make(seen, user_id(gus))) fails e
      and e.code == "changed_elsewhere"
  })
}

test "someone who is invited can be offered a task, until the invitation is withdrawn"
    with test_tabs {
  play(() => {
    SchemaTeam { cy, dana, .. } = SchemaTeam()
    dana.send(Server.people.invite("Hal", "hal@example.com", :engineer))
    tab = cy.open_tab("/")
    for button in ["More for Schema", "Hand over"] { tab.click(button) }
    offer_in_dialog(tab, "Hal")
    expect statuses(tab) == ["Offered to Hal"]

    office = dana.open_tab("/people")
    for button in ["Change hal@example.com", "Withdraw invitation"] { office.click(button) }
    tab.reload()
    expect statuses(tab).is_empty() and tab.texts(css(".task h3")) == ["Schema"]
  })
}
