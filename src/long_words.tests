// A name or a title may be one long word, such as a link. These run in Chromium.
import test_tabs { css }
import server/scenarios
import ./account { joined, signed_in }
import ./main { play }
import ./scenes { add_task, add_waiting }

with scenarios, test_tabs

test "a link as the top task's title doesn't make Overview wider than a phone" {
  play(() => {
    link = "https://git.example.com/platform/orders_service/merge_requests/18234"
    _ = add_waiting(joined("Bo"), "API", add_task(joined("Ann"), link))
    tab = signed_in("admin").open_tab("/overview")
    tab.resize(390, 800)
    expect not tab.overflows_horizontally(css("html"))
  })
}
