// Someone's avatar looks the same wherever it's drawn, even once they've left.
import test_tabs { css }
import server/scenarios
import ./account { joined, signed_in }
import ./main { play }
import ./people { disable, invited }
import ./scenes { add_task, add_waiting }

with scenarios, test_tabs

test "a leaver's name says that they've left, and their avatar doesn't" {
  play(() => {
    (ann, (bo, bo_id), lead) = (joined("Ann"), invited("Bo"), signed_in("admin"))
    _ = add_waiting(ann, "Page", add_task(bo, "API"))
    disable(lead, bo_id)
    shown: List<Text> = ["B", "Bo (has left)"]
    expect ann.open_tab("/").texts(css(".waiting-on :is(.avatar, .owner)")) == shown
    tab = lead.open_tab("/overview")
    expect tab.texts(css(".ranking .task-line :is(.avatar, .owner)")) == shown
    expect tab.texts(css(".node.first :is(.avatar, .owner)")) == shown
  })
}
