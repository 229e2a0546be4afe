import test_tabs { css }
import server/scenarios
import ./account { joined }
import ./main { play }

with scenarios

test "an engineer adds tasks, but not a blank one" with test_tabs {
  play(() => {
    tab = joined("Ann").open_tab("/")
    for title in ["Schema", "Docs", " "] {
      tab.type("New task", title)
      tab.click("Add task")
    }

    expect tab.texts(css(".task h3")) == ["Schema", "Docs"]
    expect tab.is_visible("Name the task in up to 100 characters.")
  })
}

test "an eighth current task is refused" {
  play(() => {
    ann = joined("Ann")
    for n in 1..=7 { _ = ann.send(Server.my_tasks.add("Task {n}")) }
    expect ann.send(Server.my_tasks.add("Task 8")) fails e
      and e.message == "You already have 7 current tasks. Finish or delete one first."
    _ = joined("Bo").send(Server.my_tasks.add("Task 1"))
  })
}
