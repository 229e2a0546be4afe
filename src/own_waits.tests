// A handover can leave someone waiting on a task of their own. The board is at the top of
// schema_team.tests.
import test_tabs { css }
import server/scenarios
import ./main { play }
import ./scenes { add_task, add_wait, add_waiting, delete_task, finish_task, hand_over }
import ./schema_team { SchemaTeam }

with scenarios, test_tabs

const own_refusal = "Another of your tasks is waiting on this one. Remove that wait first."

test "someone who takes the task that they wait on counts behind it, until they remove the wait" {
  play(() => {
    SchemaTeam { bo, cy, dana, schema, api, .. } = SchemaTeam()
    hand_over(cy, schema, bo)
    tab = bo.open_tab("/")
    expect tab.texts(css(".task h3, .standing, .waiting-on .title"))
      == ["Schema", "Under way", "API", "Waiting", "Schema"]
    expect tab.texts(css("main > hgroup, .advice")) == [
      "1 teammate is held up behind you That's Ann, directly or through others.",
      "Start with “Schema”. 2 people are waiting on it.",
    ]

    overview = dana.open_tab("/overview")
    expect overview.texts(css("h1, .ranking .title"))
      == ["1 person is waiting on a teammate", "Schema"]
    expect overview.attribute(css(".ranking .waiting"), "data-tip") == "Ann and Bo"
    expect overview.attribute(css(".ranking .ready-next"), "data-tip") == "Bo"

    for button in ["More for Schema", "Delete", "Delete task"] { tab.click(button) }
    expect tab.is_visible(own_refusal)
    tab.click("Remove the wait on Schema")
    expect add_wait(bo, api, schema) fails e
      and e.message == "Choose a teammate's task, and not one of your own."
    overview.reload()
    expect overview.texts(css(".ranking :is(.title, .waiting strong)")) == ["API", "1"]
    delete_task(bo, schema)
  })
}

test "a refused delete only speaks of a teammate while one waits on that very task" {
  play(() => {
    SchemaTeam { bo, cy, gus, schema, api, .. } = SchemaTeam()
    keys = add_waiting(gus, "Keys", schema)
    hand_over(cy, schema, bo)
    expect delete_task(bo, schema) fails e and e.message.starts_with("A teammate is waiting")
    finish_task(gus, keys)
    expect delete_task(bo, schema) fails e and e.message == own_refusal
    finish_task(bo, api)
    delete_task(bo, schema)
  })
}

test "a chain holds through two of one person's tasks, and its route names them once" {
  play(() => {
    SchemaTeam { bo, cy, dana, gus, schema, .. } = SchemaTeam()
    add_wait(cy, schema, add_task(gus, "Keys"))
    hand_over(cy, schema, bo)
    expect gus.open_tab("/").texts(css(".behind :is(.name, .route)"))
      == ["Bo", "Schema · directly", "API · through Bo", "Ann", "Page · through Bo"]
    expect dana.open_tab("/overview").texts(css("h1")) == ["2 people are waiting on a teammate"]
  })
}

test "someone who owns a whole circle isn't called their own teammate" {
  play(() => {
    SchemaTeam { ann, bo, cy, dana, schema, api, page, .. } = SchemaTeam()
    add_wait(cy, schema, api)
    finish_task(ann, page)
    hand_over(cy, schema, bo)
    circle = "This circle holds up 1 person: Bo. Bo owns all of its tasks, and can break it by removing a wait."
    expect bo.open_tab("/").texts(css("h1, .circle hgroup p"))
      == ["Nobody is held up behind you", circle]
    overview = dana.open_tab("/overview")
    expect overview.texts(css("h1, .circle hgroup p"))
      == ["Nobody is waiting on a teammate", circle]
    expect overview.texts(css(".node.in-circle .owner")) == ["Bo", "Bo"]
  })
}
