import test_tabs { css }
import server/scenarios { TestClient, wait }
import ./main { play }
import ./morning
import ./overview
import ./scenes {
  add_task, add_wait, add_waiting, disable, enable, finish_task, joined, signed_in, user_id,
}

with scenarios

test "everyone sees each teammate's current tasks, and their last three finished ones"
    with test_tabs {
  play(() => {
    (cy, bo) = (joined("Cy"), joined("bo"))
    _ = (add_task(cy, "Page"), add_task(bo, "API"))
    for number in 1..=4 {
      finish_task(bo, add_task(bo, "Fix {number}"))
      wait(61m)
    }

    tab = cy.open_tab("/team")
    expect tab.texts(css(".desk h2, .desk li")) == [
      "Admin", "No current tasks",
      "bo", "API", "Fix 4 Finished 1 hour ago", "Fix 3 Finished 2 hours ago",
      "Fix 2 Finished 3 hours ago",
      "Cy", "Page",
    ]
  })
}

test "someone who has left isn't counted as waiting, but is shown to those who wait on them"
    with test_tabs {
  play(() => {
    (ann, bo, cy, admin) = (joined("Ann"), joined("Bo"), joined("Cy"), signed_in("admin"))
    (page, api, docs) = (add_task(ann, "Page"), add_task(bo, "API"), add_task(bo, "Docs"))
    add_wait(ann, page, api)
    add_wait(bo, api, add_task(cy, "Schema"))

    bo_id = user_id(bo)
    disable(admin, bo_id)
    expect ranked(admin) == ["API 1", "Schema 0"]
    expect ann.open_tab("/").texts(css(".waiting-on .owner")) == ["Bo (has left)"]
    expect cy.send(Server.morning.mine()).teammates_behind.is_empty()
    expect ann.send(Server.team.desks()).map(desk => desk.person.name) == ["Admin", "Ann", "Cy"]
    expect ann.send(Server.team.teammates_tasks()).map(card => card.title) == ["Schema"]
    expect add_wait(ann, page, docs) fails e and e.message == "That task's owner has left the team."

    enable(admin, bo_id)
    expect ranked(admin) == ["Schema 2", "Docs 0"]
  })
}

test "a wait outside someone's chains doesn't change the order of a leaver's tasks" with test_tabs {
  play(() => {
    (ann, bo, cy, dee) = (joined("Ann"), joined("Bo"), joined("Cy"), joined("Dee"))
    (schema, keys) = (add_task(dee, "Schema"), add_task(dee, "Keys"))
    api = add_waiting(bo, "API", schema)
    add_wait(bo, api, keys)
    _ = (add_waiting(cy, "Docs", api), add_waiting(ann, "Page", keys))
    disable(signed_in("admin"), user_id(dee))

    cause = "Comes down to Dee (has left)'s “Schema” and Dee (has left)'s “Keys”"
    expect cy.open_tab("/").texts(css(".cause")) == [cause]
    ann.open_tab("/").click("Remove the wait on Keys")
    expect cy.open_tab("/").texts(css(".cause")) == [cause]
  })
}

fn ranked(lead: TestClient) -> List<Text> {
  lead.send(Server.overview.whole()).ranking.map(row => "{row.card.title} {row.people.size}")
}
