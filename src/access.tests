import server/access_test { Customer }
import server/scenarios { anonymous }
import server/two_worlds
import ./login_team { LoginTeam }
import ./main { play }
import ./my_waits
import ./offers
import ./people
import ./scenes {
  add_task, add_wait, add_waiting, decline, hand_over, joined, offer, seen_by, signed_in, user_id,
  version,
}

// This fails if a user can see or change what's another's, or use what's only for leads. It finds
// each export by itself, and what the app is meant to share is listed here.
test "each route keeps users apart" with scenarios {
  set_time_limit(5m)
  access_test.run(play, set_up_users, [
    :shared("/_calls/account/join"),
    :shared("/_calls/reset/*"),
    :shared_reply("/_calls/team/*"),
    :shared_input("POST /_calls/my_waits/add", "awaited_id"),   // Anyone may wait on any teammate.
    :shared_input("POST /_calls/offers/make", "recipient_id"),  // or offer them a task
  ])
}

// ## Secrets
// The test above lets a `:shared` route send anything. Each test here plays a scene twice, changing
// only a secret, and fails if any route then sends an outsider something different.

test "only a lead can tell what someone's email address is" with scenarios {
  set_time_limit(5m)
  two_worlds.run(play, worlds => {
    (admin, bo) = (signed_in("admin"), joined("bo"))
    _ = worlds.secretly_either(
      owner: admin,
      outsiders: [bo, anonymous()],
      () => admin.post_call(Server.people.invite("Ann", "ann@example.com", :engineer)),
      () => admin.post_call(Server.people.invite("Ann", "amy@example.com", :engineer)),
    )
  })
}

test "an engineer can't tell why two others are waiting, even in a chain of their own"
    with scenarios {
  set_time_limit(5m)
  two_worlds.run(play, worlds => {
    (ann, bo, cy) = (joined("ann"), joined("bo"), joined("cy"))
    (page, api) = (add_task(ann, "Page"), add_task(bo, "API"))
    add_wait(bo, api, add_task(cy, "Schema"))
    add_wait(cy, add_task(cy, "Docs"), page)
    _ = worlds.secretly_either(
      owner: ann,
      outsiders: [cy, anonymous()],
      () => ann.post_call(Server.my_waits.add(page, api, "It's late again")),
      () => ann.post_call(Server.my_waits.add(page, api, "No hurry at all")),
    )
  })
}

test "an engineer can't tell that there's a wait outside their own chains" with scenarios {
  set_time_limit(5m)
  two_worlds.run(play, worlds => {
    (ann, bo, cy) = (joined("ann"), joined("bo"), joined("cy"))
    (page, api) = (add_task(ann, "Page"), add_task(bo, "API"))
    add_wait(cy, add_task(cy, "Docs"), api)
    _ = worlds.secretly(
      owner: ann,
      outsiders: [cy, anonymous()],
      () => ann.post_call(Server.my_waits.add(page, api, "")),
    )
  })
}

test "an engineer behind two circles of equal size can't tell who else is behind one"
    with scenarios {
  set_time_limit(5m)

  // By waiting on Hal's task, Cy would bring the secret into Cy's own chains, which is allowed.
  two_worlds.run(play, except: ["POST /_calls/my_waits/add"], worlds => {
    (team, fay, gus, hal) = (LoginTeam(), joined("Fay"), joined("Gus"), joined("Hal"))
    (queue, cache) = (add_task(gus, "Queue"), add_task(hal, "Cache"))
    add_wait(gus, queue, add_waiting(fay, "Export", queue))
    add_wait(team.cy, team.docs, queue)
    _ = add_waiting(team.dana, "Audit", cache)

    // With this wait, the second circle holds up more people than the first.
    _ = worlds.secretly(
      owner: hal,
      outsiders: [team.cy],
      () => hal.post_call(Server.my_waits.add(cache, queue, "")),
    )
  })
}

test "only its owner, its recipient and the leads can tell that there's an offer" with scenarios {
  set_time_limit(5m)
  two_worlds.run(play, worlds => {
    (bo, cy, eli, gus) = (joined("bo"), joined("cy"), joined("eli"), joined("gus"))
    schema = add_task(cy, "Schema")
    offer(bo, add_waiting(bo, "API", schema), gus)
    offering = Server.offers.make(version(cy, schema), user_id(eli))
    _ = worlds.secretly(owner: cy, outsiders: [bo, gus], () => cy.post_call(offering))
  })
}

test "someone who is offered a task can't tell that anyone waits on it" with scenarios {
  set_time_limit(5m)
  also_waits_on_it = each(false, true)

  // By accepting, or by waiting on API, Eli would bring the wait into his own chains, which is
  // allowed. Waiting on Schema doesn't.
  two_worlds.run(
    play,
    except: ["POST /_calls/offers/accept", "POST /_calls/my_waits/add"],
    worlds => {
      (bo, cy, eli) = (joined("bo"), joined("cy"), joined("eli"))
      (schema, api, keys) = (add_task(cy, "Schema"), add_task(bo, "API"), add_task(eli, "Keys"))
      offer(cy, schema, eli)
      offer(eli, keys, cy)
      _ = worlds.secretly(
        owner: bo,
        outsiders: [eli],
        () => bo.post_call(Server.my_waits.add(api, schema, "Need the columns")),
      )
      if also_waits_on_it { add_wait(eli, keys, schema) }
    },
  )
}

// ## The users whom the first test keeps apart

// What a lead may use comes after `except`, so that a route that's added later is refused too.
const only_for_admins = """
  /_calls/people/* except /_calls/people/list /_calls/people/invite /_calls/people/withdraw
  /_calls/people/set_disabled /_calls/people/newest_revision
  """

// This is called for each of two users, on one server. If the test can't make an export work, it
// prints a line to add here.
fn set_up_users(name: Str) -> Customer {
  (user, signed_out, admin) = (joined(name), joined("old-{name}"), signed_in("admin"))
  expect signed_out.post("/_calls/sign_out", "").status() == 204
  (clerk, leaver) = (joined("clerk-{name}", :lead), joined("left-{name}", :lead))
  add_wait(
    user,
    add_task(user, "{name}'s page"),
    add_task(clerk, "{name}'s API"),
    "{name} needs it",
  )
  _ = add_task(leaver, "{name}'s docs")
  offer(user, add_task(user, "{name}'s keys"), clerk)
  (taken, declined) = (add_task(clerk, "{name}'s login"), add_task(clerk, "{name}'s search"))
  hand_over(clerk, taken, user)
  offer(clerk, declined, user)
  decline(user, declined)
  Customer {
    people: [user],
    staff: [copy admin, copy clerk],  // They may see every user's data.
    staff_only: ["/_calls/people/*", "/_calls/overview/*", "/_calls/offers/for_leads"],
    refused: [(signed_out, "/_calls/account/me"), (clerk, only_for_admins)],
    leavers: [
      (leaver, admin.new_call(Server.people.set_disabled(seen_by(admin, user_id(leaver)), true))),
    ],
  }
}
