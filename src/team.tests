import test_tabs { css }
import server/scenarios { wait }
import ./account { joined }
import ./main { play }
import ./scenes { add_task, finish_task }

with scenarios

test "everyone sees each teammate's current tasks, and their last three finished ones"
    with test_tabs {
  play(() => {
    (cy, bo) = (joined("Cy"), joined("bo"))
    _ = (add_task(cy, "Page"), add_task(bo, "API"))
    for number in 1..=4 {
      finish_task(bo, add_task(bo, "Fix {number}"))
      wait(61m)
    }

    tab = cy.open_tab("/team")
    expect tab.texts(css(".desk h2, .desk li")) == [
      "Admin", "No current tasks",
      "bo", "API", "Fix 4 Finished 1 hour ago", "Fix 3 Finished 2 hours ago",
      "Fix 2 Finished 3 hours ago",
      "Cy", "Page",
    ]
  })
}
