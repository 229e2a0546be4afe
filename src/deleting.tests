// Deleting a task that a teammate has marked a wait on. The board is at the top of api_team.tests.
import calls { Edit, Seen }
import tasks
import test_tabs { css }
import server/scenarios { kill, start, stored_rows }
import server/two_worlds
import ./api_team { ApiTeam }
import ./main { play }
import ./morning
import ./my_tasks { Details }
import ./my_waits
import ./overview
import ./scenes {
  add_task, add_wait, add_waiting, delete_task, disable, enable, finish_task, first_wait, joined,
  last_finished, morning_task, offer, own_task, remove_first_wait, reopen_last, retitle, signed_in,
  user_id,
}
import ./team
import ./team_waits

with scenarios

test "a wait from a finished task doesn't stop a delete, and the task then appears nowhere" {
  play(() => {
    ApiTeam { ann, bo, dana, page, api } = ApiTeam()
    expect delete_task(bo, api) fails e
      and e.message
        == "A teammate is waiting on this task, and only they can remove the wait. You can finish the task instead."
    finish_task(ann, page)
    delete_task(bo, api)
    reopen_last(ann)

    expect not bo.post_call(Server.morning.mine()).contains("API")
    expect not ann.post_call(Server.team.desks()).contains("API")
    expect not ann.post_call(Server.team_waits.by_task()).contains("API")
    expect not ann.post_call(Server.team.teammates_tasks()).contains("API")
    expect not dana.post_call(Server.overview.whole()).contains("API")
    expect dana.send(Server.overview.focus(api)) is none
    for number in 1..=7 { _ = add_task(bo, "Task {number}") }
  })
}

test "a deleted task can't be edited, finished, reopened, deleted again or waited on" {
  play(() => {
    ApiTeam { ann, bo, page, api, .. } = ApiTeam()
    finish_task(bo, api)
    finished = last_finished(bo)
    reopen_last(bo)
    seen = own_task(bo, api)
    finish_task(ann, page)
    delete_task(bo, api)

    change = Edit.of(seen.details, Details { title: "Back again", note: "" })
    gone = "That task has been deleted."
    expect bo.send(Server.my_tasks.update(api, change)) fails e and e.message == gone
    expect bo.send(Server.my_tasks.finish(Seen.of(seen))) fails e and e.message == gone
    expect bo.send(Server.my_tasks.reopen(Seen.of(finished))) fails e and e.message == gone
    expect bo.send(Server.my_tasks.delete(Seen.of(seen))) fails e and e.message == gone
    expect add_waiting(ann, "Docs", api) fails e and e.message == gone
  })
}

test "an owner who deletes a task is sent just what they would be if nobody had ever waited" {
  set_time_limit(5m)
  two_worlds.run(play, worlds => {
    (ann, bo) = (joined("Ann"), joined("Bo"))
    (page, api) = (add_task(ann, "Page"), add_task(bo, "API"))
    deleting = Server.my_tasks.delete(Seen.of(own_task(bo, api)))
    offer(bo, add_task(bo, "Keys"), ann)
    _ = worlds.secretly(
      owner: ann,
      outsiders: [bo],
      () => ann.post_call(Server.my_waits.add(page, api, "Need the schema")),
    )
    finish_task(ann, page)
    bo.send(deleting)
  })
}

test "a reopened task shows its wait on a deleted one, which only its owner can clear"
    with test_tabs {
  play(() => {
    ApiTeam { ann, bo, dana, page, api } = ApiTeam()
    finish_task(ann, page)
    retitle(bo, api, "API v2")
    delete_task(bo, api)
    kill()
    start([])

    tab = ann.open_tab("/")
    tab.click("Reopen Page")
    expect tab.texts(css(".standing")) == ["Ready to go"]
    expect tab.texts(css(".waiting-on :is(.title, .owner, .badge, .detail)"))
      == ["API v2", "Bo", "Deleted", "“Need the schema”"]
    expect dana.open_tab("/overview").texts(css("h1, .totals"))
      == ["Nobody is waiting on anyone", "1 current task: 0 blocked and 1 unblocked"]

    clearing = Server.my_waits.remove(Seen.of(first_wait(ann, page)))
    for other in [bo, dana] { expect other.send(clearing) fails e and e.kind is :forbidden }
    tab.click("Clear the wait on API v2")
    expect tab.texts(css(".standing")) == ["Under way"]
  })
}

test "a leaver's wait survives a delete, and counts nowhere when they're back" with test_tabs {
  play(() => {
    ApiTeam { ann, bo, dana, page, api } = ApiTeam()
    ann_id = user_id(ann)
    add_wait(ann, page, add_task(joined("Cy"), "Schema"))
    disable(dana, ann_id)
    delete_task(bo, api)
    enable(dana, ann_id)

    morning_tab = signed_in("Ann").open_tab("/")
    expect morning_tab.texts(css(".standing")) == ["Waiting"]
    expect morning_tab.texts(css(".waiting-on :is(.title, .badge)")) == ["API", "Deleted", "Schema"]
    expect dana.open_tab("/overview").texts(css(".ranking :is(.title, strong)"))
      == ["Schema", "1", "1"]
  })
}

test "a deleted task is saved only until the last wait on it has gone" {
  play(() => {
    ApiTeam { ann, bo, page, api, .. } = ApiTeam()
    docs = add_waiting(ann, "Docs", api)
    for id in [page, docs] { finish_task(ann, id) }
    for id in [api, add_task(bo, "Keys")] { delete_task(bo, id) }
    for _ in 0..2 { reopen_last(ann) }

    is_cleared_first = each(true, false)
    for is_cleared in [is_cleared_first, not is_cleared_first] {
      expect stored_rows("deleted_tasks").size == 1
      if is_cleared { remove_first_wait(ann, page) } else { delete_task(ann, docs) }
    }

    expect stored_rows("deleted_tasks").is_empty()
  })
}

test "if a task is deleted as one that waits on it is reopened, the wait is still there" {
  play(() => {
    ApiTeam { ann, bo, page, api, .. } = ApiTeam()
    finish_task(ann, page)
    reopening = Server.my_tasks.reopen(Seen.of(last_finished(ann)))
    deleting = Server.my_tasks.delete(Seen.of(own_task(bo, api)))
    replies = simulate(only: [], () => {
      tasks.map_index(2, at => if at == 0 {
        ann.post_call(reopening)
      } else {
        bo.post_call(deleting)
      })
    })

    is_deleted = replies[1].status() == 200
    expect morning_task(ann, page).waits.map(wait => wait.own.is_deleted) == [is_deleted]
  })
}
