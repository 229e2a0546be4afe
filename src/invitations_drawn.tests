// Draws runs of invitations and changes of access, and compares the accounts with a slow model
// after each step. The model follows NOTES.md, and shares no code with the server.
import calls { Seen }
import random
import server/scenarios { TestClient, kill, start }
import ./main { play }
import ./people { Access }
import ./roles { Role }
import ./scenes { id_of, invite, joined, seen_by, signed_in, use_link }
import ./team

const senders: List<Text> = ["Al", "Dana"]
const guests: List<Text> = ["Sam", "Tam", "Una"]

// The first admin takes each step that doesn't name who does.
type Step =
  | invite(sender: Text, guest: Text, role: Role)
  | accept(guest: Text)
  | withdraw(guest: Text)
  | set_role(name: Text, role: Role)
  | set_disabled(name: Text, is_disabled: Bool)
  | restart

fn draw_step(edit dice: random.Rng) -> Step {
  (sender, guest) = (senders[dice.below(senders.size)], guests[dice.below(guests.size)])
  (anyone, role) = (if dice.below(3) == 0 { guest } else { sender }, Role.all[dice.below(3)])
  match dice.below(16) {
    0..=3 => :invite(sender, guest, role)
    4..=6 => :invite(sender, guest, :engineer)
    7 => :accept(guest)
    8 => :withdraw(guest)
    9..=11 => :set_role(anyone, role)
    12..=14 => :set_disabled(anyone, dice.below(3) > 0)
    else => :restart
  }
}

// ## The model

// It has a `sender` until it's accepted.
data Account { name: Text, role: Role, is_disabled: Bool = false, sender: Text? = none }

data Model { accounts: List<Account> }

fn Model.get(self, name: Str) -> Account? { @accounts.first_where(it => it.name == name) }

fn Account.could_invite(self, role: Role) -> Bool {
  not @is_disabled and (@role is :admin or (@role is :lead and role is :engineer))
}

// Leaves out the steps that the server would refuse.
fn Model.allows(self, step: Step) -> Bool {
  match step {
    :invite(name, guest, role) => {
      sender = @get(name) else return false
      earlier = @get(guest) else return sender.could_invite(role)
      earlier.sender is not none
        and not earlier.is_disabled
        and sender.could_invite(earlier.role)
        and sender.could_invite(role)
    }
    :accept(guest) => @get(guest) is some(it) and it.sender is not none and not it.is_disabled
    :withdraw(guest) => @get(guest)?.sender is not none
    :set_role(name, _) | :set_disabled(name, _) => @get(name) is not none
    :restart => true
  }
}

// Returns the names of those whose invitations went with their sender's access.
fn Model.apply(edit self, step: Step) -> List<Text> {
  before = copy self
  for edit account in @accounts {
    match step {
      :accept(name) if name == account.name => account.sender = none
      :set_role(name, role) if name == account.name => account.role = role
      :set_disabled(name, is_disabled) if name == account.name => account.is_disabled = is_disabled
      else => {}
    }
  }

  if step is :invite(_, guest, _) | :withdraw(guest) { @accounts.retain(it => it.name != guest) }
  if step is :invite(sender, name, role) { @accounts.push(Account { name, role, sender }) }

  names = @accounts.map(it => it.name)
  for name in senders {
    (some(was), some(sender)) = (before.get(name), @get(name)) else panic("a sender stays")
    if sender.is_disabled or Int(sender.role) < Int(was.role) {
      @accounts.retain(it => it.sender != name or sender.could_invite(it.role))
    }
  }

  names.filter(name => @get(name) is none).sorted()
}

// ## The real server

// `codes` has the one in each guest's newest link.
data Office { admin: TestClient, senders: Map<Text, TestClient>, codes: Map<Text, Text> = Map() }

// Returns the names that the admin is told of.
fn Office.take_step(edit self, step: Step) -> List<Text> {
  match step {
    :invite(sender, guest, role) => @codes[guest] = invite(@senders[sender], guest, role)
    :accept(guest) => expect use_link(@codes[guest])
    :withdraw(guest) => @admin.send(Server.people.withdraw(@seen(guest)))
    :set_role(name, role) => return @admin.send(Server.people.set_role(@seen(name), role))
    :set_disabled(name, is_disabled) => {
      withdrawn = @admin.send(Server.people.set_disabled(@seen(name), is_disabled))
      if @senders.has(name) and not is_disabled { @senders[name] = signed_in(name) }
      return withdrawn
    }
    :restart => {
      kill()
      start([])
    }
  }

  []
}

fn Office.seen(self, name: Str) -> Seen<Access> { seen_by(@admin, id_of(@admin, name)) }

fn Office.expect_matches(self, model: Model) {
  listed = @admin.send(Server.people.list()).filter(it => it.name != "Admin")
  expect listed.map(it => (it.name, it.role, it.is_disabled, it.is_invited)).sorted_by(it => it.0)
    == model.accounts
      .map(it => (it.name, it.role, it.is_disabled, it.sender is not none))
      .sorted_by(it => it.0)

  on_team = @admin.send(Server.team.desks()).map(desk => desk.person.name)
  expect on_team.filter(name => name != "Admin")
    == model.accounts.filter(it => not it.is_disabled).map(it => it.name).sorted()
}

test "an invitation stands just until it's accepted or withdrawn, or its sender loses the right" (
  seed: u32,
) with scenarios {
  set_time_limit(5m)
  play(() => {
    var model = Model {
      accounts: [Account { name: "Al", role: :admin }, Account { name: "Dana", role: :lead }],
    }

    var office = Office {
      admin: signed_in("admin"),
      senders: Map.of(model.accounts, it => (it.name, joined(it.name, it.role))),
    }

    var dice = random.new(seed)
    for _ in 0..24 {
      step = draw_step(edit dice)
      if not model.allows(step) { continue }
      expect office.take_step(step) == model.apply(step)
      office.expect_matches(model)
    }

    for guest, code in office.codes {
      if model.get(guest) is none { expect not use_link(code) }
    }
  })
}
