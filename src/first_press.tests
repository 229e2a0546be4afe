// Which presses work the first time, on a screen that has changed while it was open. The board is
// at the top of schema_team.tests.
import calls { Seen }
import test_tabs { css }
import server/scenarios { wait }
import ./main { play }
import ./my_tasks
import ./offers
import ./scenes { finish_task, first_wait, last_finished, morning_task }
import ./schema_team { SchemaTeam, offer, received, statuses }

with scenarios, test_tabs

test "Clear works on the first press, after the wait was marked as done on the open screen" {
  play(() => {
    SchemaTeam { ann, bo, api, page, .. } = SchemaTeam()
    tab = ann.open_tab("/")
    finish_task(bo, api)
    wait(1m)
    tab.click("Clear the wait on API")
    expect morning_task(ann, page).waits.is_empty() and tab.count(css(".waiting-on")) == 0
  })
}

test "Remove is stopped once, after a wait that was done has started to count again" {
  play(() => {
    SchemaTeam { ann, bo, api, page, .. } = SchemaTeam()
    tab = ann.open_tab("/")
    finish_task(bo, api)
    wait(1m)
    bo.send(Server.my_tasks.reopen(Seen.of(last_finished(bo))))
    wait(1m)
    tab.click("Remove the wait on API")
    expect tab.has_text(css("#notices"), "has changed since you opened it")
    expect morning_task(ann, page).waits.size == 1
    tab.click("Remove the wait on API")
    expect morning_task(ann, page).waits.is_empty()
  })
}

test "a Clear that arrives after the task was reopened is refused" {
  play(() => {
    SchemaTeam { ann, bo, api, page, .. } = SchemaTeam()
    tab = ann.open_tab("/")
    finish_task(bo, api)
    wait(1m)
    tab.set_network(:late_request(8s))
    tab.click("Clear the wait on API")
    bo.send(Server.my_tasks.reopen(Seen.of(last_finished(bo))))
    wait(40s)
    expect not first_wait(ann, page).is_over and tab.is_visible("Remove the wait on API")
  })
}

test "Withdraw works on the first press, after the offer was declined on the open screen" {
  play(() => {
    SchemaTeam { cy, eli, schema, .. } = SchemaTeam()
    offer(cy, schema, eli)
    tab = cy.open_tab("/")
    eli.send(Server.offers.decline(received(eli, schema)))
    wait(1m)
    expect statuses(tab) == ["Eli declined"]
    tab.click("Withdraw the offer of Schema")
    expect statuses(tab).is_empty()
  })
}

test "a Withdraw that was sent before a decline, and arrives after it, is refused" {
  play(() => {
    SchemaTeam { cy, eli, schema, .. } = SchemaTeam()
    offer(cy, schema, eli)
    tab = cy.open_tab("/")
    tab.set_network(:late_request(8s))
    tab.click("Withdraw the offer of Schema")
    eli.send(Server.offers.decline(received(eli, schema)))
    wait(40s)
    expect statuses(tab) == ["Eli declined"]
  })
}
