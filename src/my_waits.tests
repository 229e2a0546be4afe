// The board is at the top of api_team.tests.
import test_tabs { css }
import server/scenarios { anonymous, becomes_true }
import ./api_team { ApiTeam }
import ./main { play }
import ./my_tasks
import ./scenes {
  add_task, add_wait, delete_task, finish_task, first_wait, joined, morning_task, own_task,
  reopen_last, signed_in,
}

with scenarios

test "only the waiting person can remove a wait or add one, and not even an admin" {
  play(() => {
    ApiTeam { ann, bo, page, api, .. } = ApiTeam()
    removing = Server.my_waits.remove(Seen.of(first_wait(ann, page)))
    refusal = "Only the person who is waiting can add or remove a wait."
    for other in [bo, signed_in("admin")] {
      expect other.send(removing) fails e and e.message == refusal
      expect add_wait(other, page, api) fails e and e.message == refusal
    }

    expect anonymous().send(removing) fails e and e.kind is :signed_out
    expect morning_task(ann, page).waits.size == 1
    ann.send(removing)
    expect morning_task(ann, page).waits.is_empty()
  })
}

test "a wait that makes no sense is refused, with the reason" {
  play(() => {
    ApiTeam { ann, bo, page, api, .. } = ApiTeam()
    docs = add_task(ann, "Docs")
    expect add_wait(ann, page, api) fails e and e.message == "You're already waiting on that task."
    expect add_wait(ann, page, page) fails e and e.message.starts_with("Choose a teammate's task")
    expect add_wait(ann, page, docs) fails e and e.message.starts_with("Choose a teammate's task")
    expect add_wait(ann, page, "gone") fails e and e.message == "That task has been deleted."
    finish_task(bo, api)
    expect add_wait(ann, docs, api) fails e and e.message.starts_with("That task has been finished")
    expect add_wait(bo, api, docs) fails e and e.message == "You've already finished that task."
  })
}

test "finishing a task ends a wait without removing it, and reopening brings it back" {
  play(() => {
    ApiTeam { ann, bo, page, api, .. } = ApiTeam()
    finish_task(bo, api)
    seen = first_wait(ann, page)
    expect seen.is_over
    reopen_last(bo)
    expect ann.send(Server.my_waits.remove(Seen.of(seen))) fails e and e.code == "changed_elsewhere"
    expect not first_wait(ann, page).is_over
  })
}

test "deleting a task removes its own waits, and never a teammate's" {
  play(() => {
    ApiTeam { ann, bo, page, api, .. } = ApiTeam()
    deleting_api = Server.my_tasks.delete(Seen.of(own_task(bo, api)))
    add_wait(bo, api, add_task(ann, "Docs"))
    expect bo.send(deleting_api) fails e and e.message.contains("only they can remove the wait")
    expect morning_task(bo, api).waits.size == 1
    delete_task(ann, page)
    bo.send(deleting_api)
  })
}

// ## Through the page

test "an engineer finds a teammate's task, waits on it, and stops waiting" with test_tabs {
  play(() => {
    ApiTeam { ann, bo, .. } = ApiTeam(reason: "")
    _ = (add_task(bo, "Schema"), add_task(joined("Cy"), "Schema"), add_task(ann, "Docs"))
    finish_task(bo, add_task(bo, "Old"))
    tab = ann.open_tab("/")
    tab.click("Add a wait to Page")
    expect tab.texts(css("[role=option] .title")) == ["Schema", "Schema"]
    tab.type("Find a task", "sch cy")
    tab.press("enter")
    tab.type("What do you need from it? (optional)", "The columns")
    tab.click("Mark as waiting")
    expect tab.texts(css(".waiting-on .title")) == ["API", "Schema"]
    expect tab.texts(css(".waiting-on .owner")) == ["Bo", "Cy"]
    expect tab.texts(css(".reason")) == ["“The columns”"]

    tab.click("Remove the wait on API")
    expect tab.texts(css(".waiting-on .title")) == ["Schema"]
  })
}

test "Add a wait says so if there's no teammate's task to wait on" with test_tabs {
  play(() => {
    admin = signed_in("admin")
    _ = add_task(admin, "Docs")
    tab = admin.open_tab("/")
    tab.click("Add a wait to Docs")
    expect tab.is_visible("Your teammates have no other tasks to wait on yet.")
  })
}

test "an open page shows that a wait is over, and that Undo has brought it back" with test_tabs {
  play(() => {
    team = ApiTeam()
    (ann, bo) = (team.ann.open_tab("/"), team.bo.open_tab("/"))
    bo.click("Finish API")
    expect becomes_true(3s, () => ann.is_visible("Clear the wait on API"))
    bo.click("Undo")
    expect becomes_true(3s, () => ann.is_visible("Remove the wait on API"))
  })
}

test "an owner is told why a task that's waited on can't be deleted" with test_tabs {
  play(() => {
    tab = ApiTeam().bo.open_tab("/")
    tab.click("More for API")
    tab.click("Delete")
    tab.click("Delete task")
    expect tab.has_text(css("body"), "only they can remove the wait")
      and tab.count(css(".task")) == 1
  })
}
