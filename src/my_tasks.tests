import test_tabs { css }
import server/scenarios { anonymous, wait }
import ./main { play }
import ./morning
import ./scenes { add_task, finish_task, joined, last_finished, own_task, reopen_last, signed_in }

with scenarios

test "an engineer adds tasks, but not a blank one" with test_tabs {
  play(() => {
    tab = joined("Ann").open_tab("/")
    for title in ["Schema", "Docs", " "] {
      tab.type("New task", title)
      tab.click("Add task")
    }

    expect tab.texts(css(".task h3")) == ["Schema", "Docs"]
    expect tab.is_visible("Name the task in up to 100 characters.")
  })
}

test "an eighth current task is refused" {
  play(() => {
    ann = joined("Ann")
    for n in 1..=7 { _ = add_task(ann, "Task {n}") }
    expect add_task(ann, "Task 8") fails e
      and e.message == "You already have 7 current tasks. Finish or delete one first."
    _ = add_task(joined("Bo"), "Task 1")
  })
}

test "an owner edits, finishes, reopens and deletes a task" with test_tabs {
  play(() => {
    ann = joined("Ann")
    _ = add_task(ann, "Schema")
    tab = ann.open_tab("/")
    tab.click("More for Schema")
    tab.click("Edit")
    tab.type("Task", "Orders schema")
    tab.type("Note for the team", "In review")
    tab.click("Save")
    expect tab.texts(css(".task hgroup")) == ["Orders schema In review"]

    tab.click("Finish Orders schema")
    expect tab.count(css(".task")) == 0 and tab.texts(css(".finished .title")) == ["Orders schema"]
    tab.click("Reopen Orders schema")
    expect tab.count(css(".task")) == 1 and tab.count(css(".finished")) == 0

    tab.click("More for Orders schema")
    tab.click("Delete")
    tab.click("Delete task")
    expect tab.count(css(".task")) == 0 and tab.count(css(".finished")) == 0
  })
}

test "nobody else can edit, finish, reopen or delete a task, not even an admin" {
  play(() => {
    ann = joined("Ann")
    (schema, docs) = (add_task(ann, "Schema"), add_task(ann, "Docs"))
    finish_task(ann, docs)
    seen = own_task(ann, schema)
    change = Edit.of(seen.details, Details { title: "Mine now", note: "" })
    reopening = Server.my_tasks.reopen(Seen.of(last_finished(ann)))
    refusal = "Only a task's owner can do that."
    for other in [joined("Bo"), signed_in("admin")] {
      expect other.send(Server.my_tasks.update(schema, change)) fails e and e.message == refusal
      expect other.send(Server.my_tasks.finish(Seen.of(seen))) fails e and e.message == refusal
      expect other.send(Server.my_tasks.delete(Seen.of(seen))) fails e and e.message == refusal
      expect other.send(reopening) fails e and e.message == refusal
    }

    expect anonymous().send(Server.my_tasks.finish(Seen.of(seen))) fails e and e.kind is :signed_out
    expect own_task(ann, schema) == seen
  })
}

test "a late Finish or Delete doesn't undo a newer Reopen" {
  play(() => {
    ann = joined("Ann")
    schema = add_task(ann, "Schema")
    stale = Seen.of(own_task(ann, schema))
    finish_task(ann, schema)
    expect ann.send(Server.my_tasks.finish(stale)) fails e
      and e.message == "You've already finished that task."
    reopen_last(ann)
    expect ann.send(Server.my_tasks.finish(stale)) fails e and e.code == "changed_elsewhere"
    expect ann.send(Server.my_tasks.delete(stale)) fails e and e.code == "changed_elsewhere"
  })
}

test "a late Reopen doesn't undo a newer Finish" with test_tabs {
  play(() => {
    ann = joined("Ann")
    finish_task(ann, add_task(ann, "Schema"))
    (phone, laptop) = (ann.open_tab("/", browser: "phone"), ann.open_tab("/"))
    phone.set_network(:late_request(8s))
    phone.click("Reopen Schema")
    laptop.click("Reopen Schema")
    laptop.click("Finish Schema")
    expect laptop.texts(css(".finished .title")) == ["Schema"]
    wait(40s)
    expect laptop.texts(css(".finished .title")) == ["Schema"]
  })
}

test "finishing a task makes room for another, and reopening one needs room" with test_tabs {
  play(() => {
    ann = joined("Ann")
    first = add_task(ann, "Task 1")
    for n in 2..=7 { _ = add_task(ann, "Task {n}") }
    finish_task(ann, first)
    _ = add_task(ann, "Task 8")
    reopening = Server.my_tasks.reopen(Seen.of(last_finished(ann)))
    expect ann.send(reopening) fails e and e.message.contains("already have 7")
    tab = ann.open_tab("/")
    expect tab.is_disabled("Reopen Task 1") and not tab.is_visible("Add task")
  })
}

test "a finished task is listed for a week, newest first, and then can't be reopened" {
  play(() => {
    ann = joined("Ann")
    schema = add_task(ann, "Schema")
    finish_task(ann, schema)
    reopening = Server.my_tasks.reopen(Seen.of(last_finished(ann)))
    wait(167h)
    finish_task(ann, add_task(ann, "Docs"))
    expect ann.send(Server.morning.mine()).finished.map(it => it.title) == ["Docs", "Schema"]
    wait(2h)
    expect ann.send(Server.morning.mine()).finished.map(it => it.title) == ["Docs"]
    expect ann.send(reopening) fails e and e.message.contains("over a week ago")
  })
}
