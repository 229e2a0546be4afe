// What happens between people: acting at once, screens that are behind, and things that break.
import calls { Seen }
import tasks
import test_tabs { css }
import server/scenarios { becomes_true, kill, start, wait }
import ./main { play }
import ./morning
import ./my_tasks
import ./my_waits
import ./overview
import ./sample_team { SampleTeam }
import ./scenes {
  add_task, add_wait, add_waiting, finish_task, joined, morning_task, own_task, signed_in,
}

with scenarios

test "three people who each wait on the next at the same moment make one whole circle" {
  play(() => {
    team = ["Ann", "Bo", "Cy"].map(name => joined(name))
    ids = team.map(person => add_task(person, "A task"))
    simulate(only: [], () => {
      replies = tasks.map_index(
        3,
        at => team[at].post_call(Server.my_waits.add(ids[at], ids[(at + 1) % 3], "")),
      )
      expect replies.all(reply => reply.status() == 200)
    })

    whole = signed_in("admin").send(Server.overview.whole())
    expect whole.circles.map(circle => circle.members.map(member => member.card.id)) == [ids]
    expect whole.ranking.is_empty()
  })
}

test "if a task is deleted as someone waits on it, just one of the two happens" {
  play(() => {
    (ann, bo) = (joined("Ann"), joined("Bo"))
    (page, api) = (add_task(ann, "Page"), add_task(bo, "API"))
    deleting = Server.my_tasks.delete(Seen.of(own_task(bo, api)))
    simulate(only: [], () => {
      replies = tasks.map_index(2, at => {
        if at == 0 {
          ann.post_call(Server.my_waits.add(page, api, ""))
        } else {
          bo.post_call(deleting)
        }
      })

      expect replies.count(reply => reply.status() == 200) == 1
    })

    expect morning_task(ann, page).waits.size == bo.send(Server.morning.mine()).tasks.size
  })
}

test "three devices race for someone's last place, and one gets it" {
  play(() => {
    ann = joined("Ann")
    for number in 1..=6 { _ = add_task(ann, "Task {number}") }
    simulate(only: [], () => {
      replies = tasks.map_index(3, _ => ann.post_call(Server.my_tasks.add("One more")))
      expect replies.count(reply => reply.status() == 200) == 1
    })
  })
}

test "someone is told if the task that they chose was finished while they typed" with test_tabs {
  play(() => {
    (ann, bo) = (joined("Ann"), joined("Bo"))
    (page, api) = (add_task(ann, "Page"), add_task(bo, "API"))
    tab = ann.open_tab("/")
    tab.click("Add a wait to Page")
    tab.click(css("[role=option]"))
    finish_task(bo, api)
    tab.click("Mark as waiting")
    expect tab.is_visible("That task has been finished, so there's nothing to wait for.")
    expect morning_task(ann, page).waits.is_empty()
  })
}

test "an edit doesn't overwrite one from another device without asking" with test_tabs {
  play(() => {
    ann = joined("Ann")
    page = add_task(ann, "Page")
    (laptop, phone) = (ann.open_tab("/"), ann.open_tab("/", browser: "phone"))
    for tab in [laptop, phone] {
      tab.click("More for Page")
      tab.click("Edit")
    }

    laptop.type("Task", "Login page")
    phone.type("Task", "Home page")
    laptop.click("Save")
    phone.click("Save")
    expect phone.has_text(css("dialog"), "while you were editing")
    expect own_task(ann, page).details.title == "Login page"
  })
}

type Decision = finish | delete | reopen | undo | remove_wait

test "no decision that arrives late overrules newer ones, though they've put things back"
    with test_tabs {
  play(() => {
    (ann, decision) = (joined("Ann"), each(Decision.all))
    (_, api) = (add_task(ann, "Docs"), add_task(joined("Bo"), "API"))
    page = add_waiting(ann, "Page", api)
    presses: List<Text> = match decision {
      :finish => ["Finish Docs"]
      :delete => ["More for Docs", "Delete", "Delete task"]
      :reopen => ["Finish Docs", "Reopen Docs"]
      :undo => ["Finish Docs", "Undo"]
      :remove_wait => ["Remove the wait on API"]
    }

    phone = ann.open_tab("/", browser: "phone")
    for at, button in presses {
      if at == presses.size - 1 { phone.set_network(:late_request(8s)) }
      phone.click(button)
    }

    laptop = ann.open_tab("/")
    match decision {
      :finish | :delete => for button in ["Finish Docs", "Reopen Docs"] { laptop.click(button) }
      :reopen | :undo => for button in ["Reopen Docs", "Finish Docs"] { laptop.click(button) }
      :remove_wait => {
        laptop.click("Remove the wait on API")
        add_wait(ann, page, api)
      }
    }

    newest = ann.send(Server.morning.mine())
    wait(40s)
    expect ann.send(Server.morning.mine()) == newest
  })
}

test "a task is added once and finished once, whatever the network does" with test_tabs {
  play(() => {
    tab = joined("Ann").open_tab("/")
    tab.type("New task", "Page")
    tab.set_network(each(:lost_request(1), :lost_reply(1), :repeat(5s)))
    tab.click("Add task")
    wait(45s)
    expect tab.texts(css(".task h3")) == ["Page"]

    tab.set_network(:lost_reply(1))
    tab.click("Finish Page")
    expect becomes_true(45s, () => tab.is_visible("You finished “Page”."))
    expect tab.texts(css(".finished .title")) == ["Page"]
  })
}

test "a wait is saved once, even if the server crashes or its disk fails" {
  play(() => {
    ann = joined("Ann")
    page = add_task(ann, "Page")
    waiting = Server.my_waits.add(page, add_task(joined("Bo"), "API"), "")
    same_call = ann.with_header("idempotency-key", "first-wait")
    _ = simulate(() => same_call.post_call(waiting))
    same_call.send(waiting)
    expect morning_task(ann, page).waits.size == 1
  })
}

test "the board is the same after a restart" {
  play(() => {
    team = SampleTeam()
    before = team.dana.send(Server.overview.whole())
    kill()
    start([])
    expect team.dana.send(Server.overview.whole()) == before
  })
}
