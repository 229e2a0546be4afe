// The board that the tests of handovers start from. An arrow means "waits on".
//
//   Ann's Page → Bo's API → Cy's Schema, for three days
import calls { Edit, Seen }
import test_tabs { BrowserTab, css }
import server/scenarios { TestClient, wait }
import ./my_tasks { Details }
import ./offers { Version }
import ./people { invited }
import ./scenes { add_task, add_waiting, morning_task, own_task }
import ./account

// Dana is the lead. She, Eli and Gus have no tasks. The texts are the tasks' ids.
pub data SchemaTeam {
  ann: TestClient,
  bo: TestClient,
  cy: TestClient,
  dana: TestClient,
  eli: TestClient,
  gus: TestClient,
  schema: Text,
  api: Text,
  page: Text,
}

pub fn SchemaTeam.new() -> SchemaTeam {
  [ann, bo, cy, eli, gus] =
    ["Ann", "Bo", "Cy", "Eli", "Gus"].map(name => invited(name).0) else panic("there are five")
  dana = invited("Dana", :lead).0
  schema = add_task(cy, "Schema")
  api = add_waiting(bo, "API", schema, "Need the columns")
  wait(72h)
  SchemaTeam { page: add_waiting(ann, "Page", api), ann, bo, cy, dana, eli, gus, schema, api }
}

pub fn user_id(person: TestClient) -> Text { person.send(Server.account.me()).id }

// The task and its offer as its owner sees them now.
pub fn version(owner: TestClient, id: Str) -> Seen<Version> {
  Seen.of(morning_task(owner, id).handover.version)
}

pub fn offer(owner: TestClient, id: Str, recipient: TestClient) {
  owner.send(Server.offers.make(version(owner, id), user_id(recipient)))
}

// Picks the person in the open dialog.
pub fn offer_in_dialog(tab: BrowserTab, name: Str) {
  tab.click(css("[role=option]", showing: name))
  tab.click("Offer")
}

pub fn statuses(tab: BrowserTab) -> List<Text> { tab.texts(css(".offer-status")) }

pub fn retitle(owner: TestClient, id: Str, title: Str) {
  details = own_task(owner, id).details
  _ = owner.send(Server.my_tasks.update(id, Edit.of(details, Details { ..details, title })))
}
