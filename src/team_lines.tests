// The lines on Team that say what a task is waiting on.
import calls { Seen }
import tasks
import test_tabs { BrowserTab, css }
import server/scenarios { becomes_true, wait }
import ./main { play }
import ./my_tasks
import ./my_waits
import ./roles { Role }
import ./scenes {
  accept, add_task, add_wait, delete_task, disable, enable, finish_task, give_role, offer,
  offer_as_lead, own_task, remove_first_wait, reopen_last, retitle, set_note, signed_in, user_id,
}
import ./schema_team { SchemaTeam }
import ./team_waits

with scenarios, test_tabs

const on_schema = "Waiting on Cy's “Schema” · 3 days"
const on_api = "Waiting on Bo's “API” · 2 hours"

// Ann's Page has waited for two hours on Bo's API, which has waited for three days on Cy's Schema.
fn two_hours_on() -> SchemaTeam {
  team = SchemaTeam()
  wait(2h)
  team
}

// Each task as it reads on the screen, in one line.
fn tasks_on(tab: BrowserTab) -> List<Text> { tab.texts(css(".desk :is(.current, .done)")) }

fn expect_soon(tab: BrowserTab, expected: [Str]) {
  _ = becomes_true(3s, () => tasks_on(tab).join("\n") == expected.join("\n"))
  expect tasks_on(tab).join("\n") == expected.join("\n")
}

test "on Team, a task has a line for what it waits on directly, with no reason or button" {
  play(() => {
    SchemaTeam { ann, cy, dana, .. } = two_hours_on()
    for reader in [dana, ann, cy] {
      tab = reader.open_tab("/team")
      expect tasks_on(tab) == ["Page {on_api}", "API {on_schema}", "Schema"]
      expect tab.texts(css(".age.long")) == ["3 days"]
      expect not tab.screen().contains("Need the columns")
      expect not reader.post_call(Server.team_waits.by_task()).contains("Need the columns")
      expect tab.count(css(".desk :is(button, a)")) == 0
    }
  })
}

test "Team's lines go below the note, and an age begins to stand out on an open screen" {
  play(() => {
    SchemaTeam { ann, page, .. } = two_hours_on()
    set_note(ann, page, "Soon")
    wait(45h + 55m)
    tab = ann.open_tab("/team")
    expect tasks_on(tab)[0] == "Page Soon Waiting on Bo's “API” · 1 day"
    expect tab.texts(css(".age.long")) == ["4 days"]
    wait(7m)
    expect tab.texts(css(".age.long")) == ["2 days", "5 days"]
  })
}

test "an open Team follows a finish, a reopening, a rename and a removed wait" {
  play(() => {
    SchemaTeam { ann, bo, cy, schema, api, .. } = two_hours_on()
    tab = ann.open_tab("/team")
    finish_task(cy, schema)
    expect_soon(tab, ["Page {on_api}", "API", "Schema Finished now"])
    reopen_last(cy)
    expect_soon(tab, ["Page {on_api}", "API {on_schema}", "Schema"])
    retitle(cy, schema, "Tables")
    expect_soon(tab, ["Page {on_api}", "API Waiting on Cy's “Tables” · 3 days", "Tables"])
    remove_first_wait(bo, api)
    expect_soon(tab, ["Page {on_api}", "API", "Tables"])
  })
}

test "a task has lines for its three oldest waits that count, and then says how many more" {
  play(() => {
    SchemaTeam { bo, cy, api, .. } = two_hours_on()
    ids = ["Keys", "Docs", "Logs", "Auth"].map(title => add_task(cy, title))
    for id in ids {
      add_wait(bo, api, id)
      wait(1m)
    }

    [keys, docs, logs, auth] = ["Keys", "Docs", "Logs", "Auth"].map(
      title => "Waiting on Cy's “{title}” · under an hour"
    ) else panic("there are four")
    tab = bo.open_tab("/team")
    expect tasks_on(tab)[1] == "API {on_schema} {keys} {docs} and 2 more"
    finish_task(cy, ids[0])
    expect becomes_true(3s, () => tasks_on(tab)[1] == "API {on_schema} {docs} {logs} and 1 more")
    finish_task(cy, ids[1])
    expect becomes_true(3s, () => tasks_on(tab)[1] == "API {on_schema} {logs} {auth}")
  })
}

test "each task in a circle has one line, and a finished task has none and is on none" {
  play(() => {
    SchemaTeam { bo, cy, dana, schema, api, page, .. } = two_hours_on()
    add_wait(cy, schema, page)
    on_page = "Waiting on Ann's “Page” · under an hour"
    tab = dana.open_tab("/team")
    expect tasks_on(tab) == ["Page {on_api}", "API {on_schema}", "Schema {on_page}"]
    finish_task(bo, api)
    expect_soon(tab, ["Page", "API Finished now", "Schema {on_page}"])
  })
}

test "a line on Team says that an owner has left, and names the new one only once they accept" {
  play(() => {
    SchemaTeam { bo, cy, dana, schema, .. } = two_hours_on()
    disable(dana, user_id(cy))
    left_behind: List<Text> = ["Page {on_api}", "API Waiting on Cy (has left)'s “Schema” · 3 days"]
    tab = dana.open_tab("/team")
    expect tasks_on(tab) == left_behind

    offer_as_lead(dana, schema, bo)
    wait(3s)
    expect tasks_on(tab) == left_behind
    accept(bo, schema)
    expect_soon(tab, ["Page {on_api}", "Schema", "API Waiting on Bo's “Schema” · 3 days"])
  })
}

test "a wait on a deleted task has no line on Team, though it's on its owner's morning" {
  play(() => {
    SchemaTeam { ann, bo, api, page, .. } = two_hours_on()
    finish_task(ann, page)
    delete_task(bo, api)
    reopen_last(ann)
    expect ann.open_tab("/").texts(css(".waiting-on .badge")) == ["Deleted"]
    expect tasks_on(ann.open_tab("/team")) == ["Page", "Schema"]
  })
}

test "a line on Team wraps on a phone, with the whole of a long title and its age" {
  play(() => {
    SchemaTeam { bo, cy, schema, .. } = two_hours_on()
    title = "W".repeat(100)
    retitle(cy, schema, title)
    tab = bo.open_tab("/team")
    tab.resize(390, 800)
    expect tasks_on(tab)[1] == "API Waiting on Cy's “{title}” · 3 days"
    expect not tab.overflows_horizontally(css("html, .desk, .wait"))
    expect tab.bounding_boxes(css(".wait, .age")).all(box => box.x + box.width <= 390.0)
  })
}

test "a leaver's own waits have no lines on Team until they're back" {
  play(() => {
    SchemaTeam { bo, dana, .. } = two_hours_on()
    (tab, bo_id) = (dana.open_tab("/team"), user_id(bo))
    disable(dana, bo_id)
    expect_soon(tab, ["Page Waiting on Bo (has left)'s “API” · 2 hours", "Schema"])
    expect dana.send(Server.team_waits.by_task()).size == 1
    enable(dana, bo_id)
    expect_soon(tab, ["Page {on_api}", "API {on_schema}", "Schema"])
  })
}

test "a wait outside an engineer's chains has no line for them, and isn't among the more" {
  play(() => {
    SchemaTeam { bo, cy, dana, eli, api, .. } = two_hours_on()
    for title in ["Keys", "Docs", "Logs"] { add_wait(bo, api, add_task(eli, title)) }
    [keys, docs, logs] = ["Keys", "Docs", "Logs"].map(
      title => "Waiting on Eli's “{title}” · under an hour"
    ) else panic("there are three")
    expect tasks_on(dana.open_tab("/team"))[1] == "API {on_schema} {keys} {docs} and 1 more"
    expect tasks_on(cy.open_tab("/team"))[1] == "API {on_schema}"
    expect tasks_on(eli.open_tab("/team"))[1] == "API {keys} {docs} {logs}"
  })
}

test "an offered task's chains appear on its recipient's Team only once they accept" {
  play(() => {
    SchemaTeam { cy, eli, schema, .. } = two_hours_on()
    offer(cy, schema, eli)
    (old_owner, recipient) = (cy.open_tab("/team"), eli.open_tab("/team"))
    expect tasks_on(recipient) == ["Page", "API", "Schema"]
    accept(eli, schema)
    expect_soon(recipient, ["Page {on_api}", "API Waiting on Eli's “Schema” · 3 days", "Schema"])
    expect_soon(old_owner, ["Page", "API", "Schema"])
  })
}

test "a lead who is demoted loses the lines outside their own chains, on an open Team" {
  play(() => {
    dana = two_hours_on().dana
    (tab, admin) = (dana.open_tab("/team"), signed_in("admin"))
    expect tasks_on(tab) == ["Page {on_api}", "API {on_schema}", "Schema"]
    give_role(admin, user_id(dana), :engineer)
    expect_soon(tab, ["Page", "API", "Schema"])
  })
}

test "an open Team ends up right when people change its waits at the same moment" {
  play(() => {
    SchemaTeam { ann, bo, cy, dana, schema, api, page, .. } = two_hours_on()
    finishing = Server.my_tasks.finish(Seen.of(own_task(bo, api)))
    tab = dana.open_tab("/team")
    simulate(only: [], () => {
      replies = tasks.map_index(3, at => match at {
        0 => bo.post_call(finishing)
        1 => ann.post_call(Server.my_waits.add(page, schema, ""))
        else => cy.post_call(Server.my_waits.add(schema, page, ""))
      })

      expect replies.all(reply => reply.status() == 200)
    })

    expect_soon(tab, [
      "Page Waiting on Cy's “Schema” · under an hour",
      "API Finished now",
      "Schema Waiting on Ann's “Page” · under an hour",
    ])
  })
}

const left_out =
  "You only see the waits that lead to or from your own tasks, so other tasks may be stuck too."

test "an engineer's Team says that waits may be left out, whether or not any is" {
  play(() => {
    SchemaTeam { cy, dana, eli, gus, .. } = two_hours_on()
    (docs, keys, admin) = (add_task(eli, "Docs"), add_task(gus, "Keys"), signed_in("admin"))
    (cys, danas) = (cy.open_tab("/team"), dana.open_tab("/team"))
    expect cys.texts(css("hgroup p")).has(left_out) and not danas.is_visible(left_out)

    (screen, line) = (cys.screen(), "Docs Waiting on Gus's “Keys” · under an hour")
    add_wait(eli, docs, keys)
    wait(5s)
    expect tasks_on(danas).has(line) and cys.screen() == screen

    give_role(admin, user_id(cy), :lead)
    wait(5s)
    expect tasks_on(cys).has(line) and not cys.is_visible(left_out)
  })
}

test "Team says that waits are left out to just those who can't see them all, as roles change" {
  play(() => {
    SchemaTeam { eli, .. } = two_hours_on()
    (tab, admin) = (eli.open_tab("/team"), signed_in("admin"))

    // Eli has no tasks, so each wait is outside his chains.
    for role in [each(Role.all), each(Role.all)] {
      give_role(admin, user_id(eli), role)
      wait(5s)
      has_every_wait = tasks_on(tab) == ["Page {on_api}", "API {on_schema}", "Schema"]
      expect tab.is_visible(left_out) != has_every_wait
    }
  })
}
