// Opens the three stores in test/old_data, each of which was saved by an earlier build.
import calls { Edit }
import test_tabs { css }
import server/scenarios { TestClient, anonymous, checkpoint }
import ./account
import ./main { play_on }
import ./morning
import ./people
import ./reset
import ./scenes {
  disable, enable, hand_over, id_of, mailed_code, offer_in_dialog, offered_titles, seen_by,
  signed_in, statuses, titles, use_link,
}

with scenarios, test_tabs

// A scene can't check a password that a real server saved.
fn with_new_password(name: Str) -> TestClient {
  since = checkpoint()
  anonymous().send(Server.reset.send_link("{name}@example.com"))
  expect use_link(mailed_code(name, since))
  signed_in(name)
}

// ## From before names had to differ, or text had to be one line
// This store has an admin, two people called "Bo", and a third called "Cy\n(has left)". Their
// addresses begin with bo, other-bo and cy. The first Bo has a task called "a\nb", and Cy's Page
// waits on it for the reason "a\0b".

const first_file: [u8] = embed "../test/old_data/state.0"
const second_file: [u8] = embed "../test/old_data/state.1"

fn play_on_oldest_data(scene: fn()) {
  play_on([("data/state.0", first_file), ("data/state.1", second_file)], scene)
}

test "an old task with a line break can be given a note, finished and reopened" {
  play_on_oldest_data(() => {
    bo = with_new_password("bo")
    tab = bo.open_tab("/")
    for button in [css("[aria-label^=More]"), "Edit"] { tab.click(button) }
    tab.type("Note for the team", "In review")
    tab.click("Save")
    tab.click(css("[aria-label^=Finish]"))
    expect bo.send(Server.morning.mine()).finished.map(it => it.title) == ["a\nb"]

    tab.click("Undo")
    task = bo.send(Server.morning.mine()).tasks[0]
    expect task.own.details.note == "In review" and task.behind[0].tasks[0].reason == "a\0b"
  })
}

test "old names stay until they're changed, and old accounts can be disabled" {
  play_on_oldest_data(() => {
    (admin, bo, cy) = (with_new_password("admin"), with_new_password("bo"), with_new_password("cy"))
    everyone = admin.send(Server.people.list())
    expect everyone.map(it => it.name) == ["Admin", "Bo", "Bo", "Cy\n(has left)"]
    disable(admin, everyone[2].id)
    enable(admin, everyone[2].id)

    expect bo.send(Server.account.rename(Edit.of("Bo", "Bo"))) == "Bo"
    expect bo.send(Server.account.rename(Edit.of("Bo", "BO"))) fails e and e.field == "name"
    tab = cy.open_tab("/account")
    tab.type("Name", "Cy")
    tab.click("Save name")
    expect tab.texts(css(".own-name")) == ["Cy"]
  })
}

test "an old task with a line break can be handed over" {
  play_on_oldest_data(() => {
    (bo, other_bo) = (with_new_password("bo"), with_new_password("other-bo"))
    hand_over(bo, bo.send(Server.morning.mine()).tasks[0].own.id, other_bo)
    expect titles(other_bo) == ["a\nb"]
  })
}

// ## From before there were offers
// Bo's API waits on Schema, whose owner Cy has left.

const later_first_file: [u8] = embed "../test/old_data/before_offers/state.0"
const later_second_file: [u8] = embed "../test/old_data/before_offers/state.1"

test "data from before offers opens with none, and its tasks can be handed over" {
  play_on([("data/state.0", later_first_file), ("data/state.1", later_second_file)], () => {
    (admin, bo) = (with_new_password("admin"), with_new_password("bo"))
    office = admin.open_tab("/people")
    expect statuses(office).is_empty() and offered_titles(bo).is_empty()
    office.click("Hand over Schema")
    offer_in_dialog(office, "Bo")
    bo.open_tab("/").click("Accept Schema")

    hand_over(bo, bo.send(Server.morning.mine()).tasks[1].own.id, admin)
    expect admin.open_tab("/").texts(css(".task h3, .waiting-on :is(.title, .owner, .reason)"))
      == ["API", "Schema", "Bo", "“Need the columns”"]
  })
}

// ## From before senders were saved
// Al, an admin, has invited Sam and Una as admins.

const invited_first_file: [u8] = embed "../test/old_data/before_senders/state.0"
const invited_second_file: [u8] = embed "../test/old_data/before_senders/state.1"

test "an invitation whose sender isn't known stays, unless it's sent again" {
  play_on([("data/state.0", invited_first_file), ("data/state.1", invited_second_file)], () => {
    (admin, al) = (with_new_password("admin"), with_new_password("al"))
    al.send(Server.people.invite("Una", "una@example.com", :admin))
    seen = seen_by(admin, id_of(admin, "al"))
    expect admin.send(Server.people.set_disabled(seen, true)) == ["Una"]
    expect admin.send(Server.people.list()).filter(it => it.is_invited).map(it => it.name)
      == ["Sam"]
  })
}
