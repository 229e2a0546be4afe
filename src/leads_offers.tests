// What leads see of offers, and what they do with a leaver's tasks. The board is at the top of
// schema_team.tests.
import test_tabs { css }
import server/scenarios { becomes_true, wait }
import ./main { play }
import ./offers
import ./scenes {
  accept, add_task, add_wait, add_waiting, decline, disable, enable, finish_task, joined, offer,
  offer_as_lead, offer_in_dialog, offered_titles, received, signed_in, statuses, titles, user_id,
  version, withdraw_offer,
}
import ./schema_team { SchemaTeam }

with scenarios, test_tabs

test "a lead sees a teammate's offer in the ranking and on the chosen task, and can't act on it" {
  play(() => {
    SchemaTeam { cy, dana, gus, schema, .. } = SchemaTeam()
    offer(cy, schema, gus)
    tab = dana.open_tab("/overview?chosen={schema}")
    expect statuses(tab) == ["Offered to Gus", "Offered to Gus"]
    expect tab.count(css(".offer-line button")) == 0

    decline(gus, schema)
    expect becomes_true(3s, () => statuses(tab) == ["Gus declined", "Gus declined"])
    withdraw_offer(cy, schema)
    expect becomes_true(3s, () => statuses(tab).is_empty())
    expect cy.send(Server.offers.for_leads()) fails e and e.kind is :forbidden
  })
}

test "a lead hands over each of a leaver's tasks, and their waits count again" {
  play(() => {
    SchemaTeam { bo, cy, dana, eli, gus, schema, .. } = SchemaTeam()
    add_wait(cy, schema, add_task(gus, "Keys"))
    _ = add_task(cy, "Docs")
    finish_task(cy, add_task(cy, "Done"))
    (cy_id, to_eli) = (user_id(cy), Server.offers.make(version(cy, schema), user_id(eli)))
    expect dana.send(to_eli) fails e and e.kind is :forbidden

    office = dana.open_tab("/people")
    expect office.count(css(".left-behind")) == 0
    for button in ["Change Cy@example.com", "Disable"] { office.click(button) }
    expect office.texts(css(".left-behind :is(.title, .owner)"))
      == ["Schema", "Cy (has left)", "Docs", "Cy (has left)"]
    expect bo.send(to_eli) fails e and e.kind is :forbidden

    tab = dana.open_tab("/overview")
    expect tab.texts(css(".ranking :is(.title, .waiting strong)")) == ["Schema", "2"]
    tab.click("Hand over Schema")
    offer_in_dialog(tab, "Eli")
    expect becomes_true(3s, () => statuses(office) == ["Offered to Eli"])
    expect eli.open_tab("/").texts(css(".offer p")) == ["Offered by Dana"]
    accept(eli, schema)
    expect becomes_true(3s, () => tab.texts(css(".ranking .title")) == ["Keys"])
    expect tab.attribute(css(".ranking .waiting"), "data-tip") == "Ann, Bo and Eli"

    office.click("Hand over Docs")
    offer_in_dialog(office, "Dana")
    for button in ["My morning", "Accept Docs"] { office.click(button) }
    enable(dana, cy_id)
    expect titles(dana) == ["Docs"] and titles(signed_in("Cy")).is_empty()
  })
}

test "any lead can withdraw or replace the offer of a leaver's task, even if its maker has left" {
  play(() => {
    SchemaTeam { cy, dana, eli, schema, .. } = SchemaTeam()
    admin = signed_in("admin")
    disable(dana, user_id(cy))
    offer_as_lead(dana, schema, eli)
    disable(admin, user_id(dana))
    expect eli.open_tab("/").texts(css(".offer p")) == ["Offered by Dana (has left)"]

    tab = admin.open_tab("/overview?chosen={schema}")
    tab.click(css(".focus [aria-label='Hand over Schema']"))
    offer_in_dialog(tab, "Gus")
    expect statuses(tab) == ["Offered to Gus", "Offered to Gus"] and offered_titles(eli).is_empty()
    tab.click(css(".focus [aria-label^=Withdraw]"))
    expect statuses(tab).is_empty()
  })
}

test "a lead's offer is gone once the leaver is enabled, and stays gone" {
  play(() => {
    SchemaTeam { cy, dana, eli, schema, .. } = SchemaTeam()
    cy_id = user_id(cy)
    disable(dana, cy_id)
    offer_as_lead(dana, schema, eli)
    accepting = Server.offers.accept(received(eli, schema))
    for is_enabled in [true, false] {
      if is_enabled { enable(dana, cy_id) } else { disable(dana, cy_id) }
      expect offered_titles(eli).is_empty() and statuses(dana.open_tab("/overview")).is_empty()
      expect eli.send(accepting) fails e and e.kind is :not_found
    }
  })
}

test "a lead's dialog closes for good when the task is no longer a leaver's" {
  play(() => {
    SchemaTeam { cy, dana, .. } = SchemaTeam()
    cy_id = user_id(cy)
    disable(dana, cy_id)
    tab = dana.open_tab(each("/people", "/overview"))
    tab.click("Hand over Schema")
    for is_enabled in [true, false] {
      if is_enabled { enable(dana, cy_id) } else { disable(dana, cy_id) }
      wait(5s)
      expect tab.count(css("dialog")) == 0
    }
  })
}

test "a lead's Withdraw works on the first press, after a new wait has moved its task up" {
  play(() => {
    (ann, bo, cy) = (joined("Ann"), joined("Bo"), joined("Cy"))
    (dana, eli) = (joined("Dana", :lead), joined("Eli"))
    (keys, logs) = (add_task(eli, "Keys"), add_task(eli, "Logs"))
    _ = add_waiting(ann, "Page", keys)
    wait(1m)
    api = add_waiting(bo, "API", logs)
    disable(dana, user_id(eli))
    for id in [keys, logs] { offer_as_lead(dana, id, cy) }

    tab = dana.open_tab("/overview")
    expect tab.texts(css(".ranking .title")) == ["Keys", "Logs"]
    _ = add_waiting(cy, "Docs", api)
    wait(1m)
    expect tab.texts(css(".ranking .title")) == ["Logs", "Keys"]
    tab.click("Withdraw the offer of Logs")
    expect offered_titles(cy) == ["Keys"]
    tab.click("Withdraw the offer of Keys")
    expect offered_titles(cy).is_empty()
  })
}

test "a lead's Withdraw works on the first press, after choosing another task in the diagram" {
  play(() => {
    SchemaTeam { ann, cy, dana, eli, schema, page, .. } = SchemaTeam()
    keys = add_task(cy, "Keys")
    add_wait(ann, page, keys)
    disable(dana, user_id(cy))
    for id in [schema, keys] { offer_as_lead(dana, id, eli) }

    tab = dana.open_tab("/overview?chosen={schema}")
    tab.click(css("#node-{keys}"))
    tab.click(css(".focus [aria-label='Withdraw the offer of Keys']"))
    expect offered_titles(eli) == ["Schema"]
  })
}
