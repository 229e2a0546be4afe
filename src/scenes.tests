// All the steps that scenes share. The boards that they start from are in files of their own.
//
// `Server.FILE.NAME(…)` makes the call that the page would. A client's `send` sends it and returns
// the result, or fails as it would on the page. `post_call` returns the whole reply.
import calls { Edit, Seen }
import test_tabs { BrowserTab, css }
import server/scenarios {
  Checkpoint, TestClient, anonymous, as_user, becomes_true, checkpoint, last_as_reply,
}
import ./account
import ./morning
import ./my_tasks { Details, OwnTask }
import ./my_waits { OwnWait }
import ./offers { Version }
import ./people { Access }
import ./reset
import ./roles { Role }

// ## Accounts
// Everyone's address is their name at example.com, and their password is "a-password".

// Returns someone who has accepted the admin's invitation, and signed in.
pub fn joined(name: Str, role: Role = :engineer) -> TestClient {
  expect use_link(invite(signed_in("admin"), name, role))
  signed_in(name)
}

// The settings in `play` add an admin, who is `signed_in("admin")`.
pub fn signed_in(name: Str) -> TestClient {
  signing_in = Server.account.sign_in("{name}@example.com", "a-password")
  as_user(name).with_login(anonymous().post_call(signing_in))
}

// Returns the code in the link that's mailed.
pub fn invite(sender: TestClient, name: Str, role: Role = :engineer) -> Text {
  since = checkpoint()
  sender.send(Server.people.invite(name, "{name}@example.com", role))
  mailed_code(name, since)
}

// Sets a password by the mailed link that has this code, and returns whether that worked.
pub fn use_link(code: Str) -> Bool {
  anonymous().post_call(Server.reset.set_password(code, "a-password")).status() == 200
}

// Returns the code that ends the link in the newest mail to them.
pub fn mailed_code(name: Str, since: Checkpoint) -> Text {
  to_them: Text = "MAIL {name}@example.com"
  expect becomes_true(20s, () => not since.outgoing_calls(to_them).is_empty())
  line = copy last_as_reply(since.outgoing_calls(to_them)).body.lines()[0]
  Text(line.cut('#').1 else panic("the mail begins with a link"))
}

pub fn user_id(person: TestClient) -> Text { person.send(Server.account.me()).id }

// This also finds someone who has only been invited, or is disabled.
pub fn id_of(staff: TestClient, name: Str) -> Text {
  everyone = staff.send(Server.people.list())
  copy (everyone.first_where(it => it.email == "{name}@example.com") else panic("not listed")).id
}

pub fn rename(person: TestClient, name: Str) {
  _ = person.send(Server.account.rename(Edit.of(person.send(Server.account.me()).name, name)))
}

// The account as it is now.
pub fn seen_by(staff: TestClient, id: Str) -> Seen<Access> {
  everyone = staff.send(Server.people.list())
  Seen.of((everyone.first_where(it => it.id == id) else panic("not listed")).access)
}

pub fn disable(staff: TestClient, id: Str) {
  _ = staff.send(Server.people.set_disabled(seen_by(staff, id), true))
}

pub fn enable(staff: TestClient, id: Str) {
  _ = staff.send(Server.people.set_disabled(seen_by(staff, id), false))
}

pub fn give_role(admin: TestClient, id: Str, role: Role) {
  _ = admin.send(Server.people.set_role(seen_by(admin, id), role))
}

// ## Tasks

// Returns the task's id.
pub fn add_task(owner: TestClient, title: Str) -> Text { owner.send(Server.my_tasks.add(title)) }

pub fn morning_task(owner: TestClient, id: Str) -> morning.MorningTask {
  owner.send(Server.morning.mine()).tasks.first_where(it => it.own.id == id)
    else panic("not listed")
}

pub fn own_task(owner: TestClient, id: Str) -> OwnTask { morning_task(owner, id).own }

pub fn titles(owner: TestClient) -> List<Text> {
  owner.send(Server.morning.mine()).tasks.map(task => task.own.details.title)
}

pub fn retitle(owner: TestClient, id: Str, title: Str) {
  details = own_task(owner, id).details
  _ = owner.send(Server.my_tasks.update(id, Edit.of(details, Details { ..details, title })))
}

pub fn set_note(owner: TestClient, id: Str, note: Str) {
  details = own_task(owner, id).details
  _ = owner.send(Server.my_tasks.update(id, Edit.of(details, Details { ..details, note })))
}

pub fn finish_task(owner: TestClient, id: Str) {
  _ = owner.send(Server.my_tasks.finish(Seen.of(own_task(owner, id))))
}

pub fn last_finished(owner: TestClient) -> morning.Finished {
  owner.send(Server.morning.mine()).finished[0]
}

pub fn reopen_last(owner: TestClient) {
  owner.send(Server.my_tasks.reopen(Seen.of(last_finished(owner))))
}

pub fn delete_task(owner: TestClient, id: Str) {
  owner.send(Server.my_tasks.delete(Seen.of(own_task(owner, id))))
}

// ## Waits

pub fn add_wait(owner: TestClient, waiting_id: Str, awaited_id: Str, reason: Str = "") {
  owner.send(Server.my_waits.add(waiting_id, awaited_id, reason))
}

// Adds a task that waits on another, and returns its id.
pub fn add_waiting(owner: TestClient, title: Str, awaited_id: Str, reason: Str = "") -> Text {
  id = add_task(owner, title)
  add_wait(owner, id, awaited_id, reason)
  id
}

pub fn first_wait(owner: TestClient, id: Str) -> OwnWait { morning_task(owner, id).waits[0].own }

pub fn remove_first_wait(owner: TestClient, id: Str) {
  owner.send(Server.my_waits.remove(Seen.of(first_wait(owner, id))))
}

// ## Offers

// The task and its offer as its owner sees them now.
pub fn version(owner: TestClient, id: Str) -> Seen<Version> {
  Seen.of(morning_task(owner, id).handover.version)
}

// The same, as a lead sees them, for a task that has an offer or is a leaver's.
pub fn leads_version(lead: TestClient, id: Str) -> Seen<Version> {
  listed = lead.send(Server.offers.for_leads())
  Seen.of((listed.first_where(it => it.card.id == id) else panic("not listed")).version)
}

// The task's offer as its recipient sees it now.
pub fn received(recipient: TestClient, id: Str) -> Seen<Version> {
  listed = recipient.send(Server.morning.mine()).offers
  Seen.of((listed.first_where(it => it.card.id == id) else panic("not offered")).version)
}

pub fn offered_titles(recipient: TestClient) -> List<Text> {
  recipient.send(Server.morning.mine()).offers.map(it => it.card.title)
}

pub fn offer(owner: TestClient, id: Str, recipient: TestClient) {
  owner.send(Server.offers.make(version(owner, id), user_id(recipient)))
}

// Offers a leaver's task.
pub fn offer_as_lead(lead: TestClient, id: Str, recipient: TestClient) {
  lead.send(Server.offers.make(leads_version(lead, id), user_id(recipient)))
}

pub fn withdraw_offer(owner: TestClient, id: Str) {
  owner.send(Server.offers.withdraw(version(owner, id)))
}

pub fn decline(recipient: TestClient, id: Str) {
  recipient.send(Server.offers.decline(received(recipient, id)))
}

pub fn accept(recipient: TestClient, id: Str) {
  recipient.send(Server.offers.accept(received(recipient, id)))
}

pub fn hand_over(owner: TestClient, id: Str, recipient: TestClient) {
  offer(owner, id, recipient)
  accept(recipient, id)
}

// ## On the page

pub fn sign_in_by_form(tab: BrowserTab, name: Str, password: Str) {
  tab.type("Email", "{name}@example.com")
  tab.type("Password", password)
  tab.click("Sign in")
}

// Picks the person in the open dialog.
pub fn offer_in_dialog(tab: BrowserTab, name: Str) {
  tab.click(css("[role=option]", showing: name))
  tab.click("Offer")
}

pub fn statuses(tab: BrowserTab) -> List<Text> { tab.texts(css(".offer-status")) }
