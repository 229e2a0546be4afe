// Someone's avatar looks the same wherever it's drawn, even once they've left.
import test_tabs { BrowserTab, css }
import server/scenarios
import ./main { play }
import ./scenes {
  add_task, add_wait, add_waiting, disable, finish_task, joined, rename, signed_in, user_id,
}

with scenarios, test_tabs

test "a leaver's name says that they've left, and their avatar doesn't" {
  play(() => {
    (ann, bo, lead) = (joined("Ann"), joined("Bo"), signed_in("admin"))
    _ = add_waiting(ann, "Page", add_task(bo, "API"))
    disable(lead, user_id(bo))
    shown: List<Text> = ["B", "Bo (has left)"]
    expect ann.open_tab("/").texts(css(".waiting-on :is(.avatar, .owner)")) == shown
    tab = lead.open_tab("/overview")
    expect tab.texts(css(".ranking .task-line :is(.avatar, .owner)")) == shown
    expect tab.texts(css(".node.first :is(.avatar, .owner)")) == shown
  })
}

// The letters of the screen's avatars, in a list for each color.
fn avatars_by_color(tab: BrowserTab) -> List<List<Text>> {
  found = List.filled_by(16, hue => tab.texts(css(".avatar.hue-{hue}")))
  expect found.sum(letters => letters.size) == tab.texts(css(".avatar")).size
  found
}

test "no avatar on any screen changes when someone leaves" {
  play(() => {
    (lead, bo) = (signed_in("admin"), joined("Bo"))
    rename(bo, each("Bo", "Bo van Kim"))
    (api, keys) = (add_task(bo, "API"), add_task(bo, "Keys"))
    add_wait(lead, add_waiting(lead, "Page", api), keys)
    finish_task(bo, keys)

    tab = lead.open_tab(each("/", "/overview?chosen={api}", "/people"))
    before = avatars_by_color(tab)
    disable(lead, user_id(bo))
    tab.reload()
    expect avatars_by_color(tab) == before
  })
}
