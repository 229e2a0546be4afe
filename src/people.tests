import tasks
import test_tabs
import server/scenarios { TestClient, checkpoint, kill, start }
import ./main { play }
import ./people
import ./scenes { disable, id_of, joined, mailed_code, seen_by, signed_in, use_link, user_id }
import ./team

test "an admin invites someone as a lead, demotes them, and disables them"
    with scenarios, test_tabs {
  play(() => {
    (office, since) = (signed_in("admin").open_tab("/account"), checkpoint())
    office.click("People")
    office.type("Their name", "ann")
    office.type("Their email", "ann@example.com")
    office.type("Their role", "lead")
    office.click("Invite")
    expect use_link(mailed_code("ann", since))

    ann = signed_in("ann")
    expect ann.send(Server.people.list()).size == 2
    office.click("Change ann@example.com")
    office.click("Make engineer")
    expect ann.send(Server.people.list()) fails e and e.kind is :forbidden
    office.click("Change ann@example.com")
    office.click("Disable")
    expect ann.send(Server.people.list()) fails e and e.kind is :signed_out
  })
}

test "a lead can't give a role, or change their equals or an admin" with scenarios {
  play(() => {
    (ann, _) = (joined("ann", :lead), joined("bo", :lead))
    inviting = Server.people.invite("cy", "cy@example.com", :lead)
    expect ann.send(inviting) fails e and e.kind is :forbidden
    for person in ann.send(Server.people.list()) {
      expect disable(ann, person.id) fails e and e.kind is :forbidden
    }
  })
}

test "an admin can disable another, even the first, but not themselves" with scenarios {
  play(() => {
    (ann, first) = (joined("ann", :admin), signed_in("admin"))
    disable(ann, id_of(ann, "admin"))
    expect first.send(Server.people.list()) fails e and e.kind is :signed_out
    expect disable(ann, user_id(ann)) fails e and e.kind is :forbidden
  })
}

// The Team screen goes by the table of leavers, and People by the accounts.
fn expect_team_follows_accounts(staff: TestClient) {
  enabled = staff.send(Server.people.list()).filter(person => not person.is_disabled)
  on_team = staff.send(Server.team.desks()).map(desk => desk.person.id)
  expect on_team.sorted() == enabled.map(person => person.id).sorted()
}

type Account = first_admin | engineer | invitee

type AccountStep =
  | disable(Account)
  | enable(Account)
  | withdraw(Account)
  | invite(Account)
  | restart

type AccountSteps = List<AccountStep> where it.size <= 8

fn check_each_step(steps: [AccountStep]) {
  play(() => {
    (ann, _) = (joined("ann", :admin), joined("bo"))
    ann.send(Server.people.invite("cy", "cy@example.com", :engineer))
    names = ["admin", "bo", "cy"]
    var seen = names.map(name => seen_by(ann, id_of(ann, name)))
    for step in steps {
      // Some of these are refused, which mustn't leave half of a change behind.
      match step {
        :disable(who) => _ = ann.post_call(Server.people.set_disabled(seen[Int(who)], true))
        :enable(who) => _ = ann.post_call(Server.people.set_disabled(seen[Int(who)], false))
        :withdraw(who) => _ = ann.post_call(Server.people.withdraw(seen[Int(who)]))
        :invite(who) => {
          name = names[Int(who)]
          _ = ann.post_call(Server.people.invite(name, "{name}@example.com", :engineer))
        }
        :restart => {
          kill()
          start([])
        }
      }

      expect_team_follows_accounts(ann)
      for person in ann.send(Server.people.list()) {
        if names.find_where(name => person.email == "{name}@example.com") is some(at) {
          seen[at] = Seen.of(person.access)
        }
      }
    }
  })
}

test "the team is just those whose accounts are enabled, whatever is done to them" (
  steps: AccountSteps,
) with scenarios {
  set_time_limit(5m)
  check_each_step(steps)
}

test "a new invitation or a restart doesn't put the team out of step with a disabled account"
    with scenarios {
  check_each_step([
    :disable(:invitee), :invite(:invitee), :withdraw(:invitee), :invite(:invitee),
    :disable(:first_admin), :restart,
  ])
}

test "the team follows the accounts when someone is disabled and enabled at once" with scenarios {
  play(() => {
    (admin, bo) = (signed_in("admin"), joined("bo"))
    seen = seen_by(admin, user_id(bo))
    simulate(only: [], () => {
      replies = tasks.map_index(3, at => admin.post_call(Server.people.set_disabled(seen, at != 1)))
      expect replies.count(reply => reply.status() == 200) == 1
      expect replies.count(reply => reply.contains("changed_elsewhere")) == 2
    })

    expect_team_follows_accounts(admin)
  })
}
