// The board that the tests of handovers start from. An arrow means "waits on".
//
//   Ann's Page → Bo's API → Cy's Schema, for three days
import calls { Edit, Seen }
import test_tabs { BrowserTab, css }
import server/scenarios { TestClient, wait }
import ./my_tasks { Details }
import ./offers { Version }
import ./people { invited }
import ./scenes { add_task, add_waiting, morning_task, own_task }
import ./account
import ./morning

// Dana is the lead. She, Eli and Gus have no tasks. The texts are the tasks' ids.
pub data SchemaTeam {
  ann: TestClient,
  bo: TestClient,
  cy: TestClient,
  dana: TestClient,
  eli: TestClient,
  gus: TestClient,
  schema: Text,
  api: Text,
  page: Text,
}

pub fn SchemaTeam.new() -> SchemaTeam {
  [ann, bo, cy, eli, gus] =
    ["Ann", "Bo", "Cy", "Eli", "Gus"].map(name => invited(name).0) else panic("there are five")
  dana = invited("Dana", :lead).0
  schema = add_task(cy, "Schema")
  api = add_waiting(bo, "API", schema, "Need the columns")
  wait(72h)
  SchemaTeam { page: add_waiting(ann, "Page", api), ann, bo, cy, dana, eli, gus, schema, api }
}

pub fn user_id(person: TestClient) -> Text { person.send(Server.account.me()).id }

// The task and its offer as its owner sees them now.
pub fn version(owner: TestClient, id: Str) -> Seen<Version> {
  Seen.of(morning_task(owner, id).handover.version)
}

pub fn offer(owner: TestClient, id: Str, recipient: TestClient) {
  owner.send(Server.offers.make(version(owner, id), user_id(recipient)))
}

// The same, as a lead sees them, for a task that has an offer or is a leaver's.
pub fn leads_version(lead: TestClient, id: Str) -> Seen<Version> {
  listed = lead.send(Server.offers.for_leads())
  Seen.of((listed.first_where(it => it.card.id == id) else panic("not listed")).version)
}

// The task's offer as its recipient sees it now.
pub fn received(recipient: TestClient, id: Str) -> Seen<Version> {
  listed = recipient.send(Server.morning.mine()).offers
  Seen.of((listed.first_where(it => it.card.id == id) else panic("not offered")).version)
}

pub fn accept(recipient: TestClient, id: Str) {
  recipient.send(Server.offers.accept(received(recipient, id)))
}

pub fn hand_over(owner: TestClient, id: Str, recipient: TestClient) {
  offer(owner, id, recipient)
  accept(recipient, id)
}

pub fn titles(owner: TestClient) -> List<Text> {
  owner.send(Server.morning.mine()).tasks.map(task => task.own.details.title)
}

pub fn offered_titles(recipient: TestClient) -> List<Text> {
  recipient.send(Server.morning.mine()).offers.map(it => it.card.title)
}

// Picks the person in the open dialog.
pub fn offer_in_dialog(tab: BrowserTab, name: Str) {
  tab.click(css("[role=option]", showing: name))
  tab.click("Offer")
}

pub fn statuses(tab: BrowserTab) -> List<Text> { tab.texts(css(".offer-status")) }

pub fn retitle(owner: TestClient, id: Str, title: Str) {
  details = own_task(owner, id).details
  _ = owner.send(Server.my_tasks.update(id, Edit.of(details, Details { ..details, title })))
}
