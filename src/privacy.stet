// Proves that the queries and mutations listed here tell an engineer nothing of a wait outside
// their own chains, of someone else's reason, or of an offer that isn't theirs to see, not even by
// a number, an order or a refusal. Nothing calls this code.
import calls { Edit, Seen }
import server/backend { Now, User }
import ./account
import ./morning
import ./my_tasks { Details, OwnTask }
import ./my_waits { OwnWait }
import ./offers { Version }
import ./overview
import ./roles { Role }
import ./state { Finished, Note, State }
import ./team
import ./team_waits

// Every query that takes a `User` and the State. Add a case for each new one.
pub type Query =
  | morning
  | desks
  | team_waits
  | teammates_tasks
  | me
  | overview
  | focus(id: Text)
  | offers_for_leads

pub fn hidden_waits_change_no_reply(
  one: State,
  other: State,
  user: User,
  now: Now,
  query: Query,
) -> ProofOnly<Bool> fails nothing {
  claim if look_the_same(one, other, user) { result }

  proof {
    if look_the_same(one, other, user) {
      one.has_same_board_around(other, user)
      morning.has_same_rows(one, other, user)
      one.has_same_offers_to(other, user)
    }
  }

  is_lead = user.role >= Role.lead.rank()
  match query {
    :morning => is_same(one, other, db => morning.mine(user, db, now))
    :desks => is_same(one, other, db => team.desks(user, db, now))
    :teammates_tasks => is_same(one, other, db => team.teammates_tasks(user, db))
    :me => is_same(one, other, db => account.me(user, db))
    :team_waits | :overview | :focus(_) | :offers_for_leads if is_lead => proof_only(true)
    :team_waits => is_same(one, other, db => team_waits.by_task(user, db))
    :overview => is_same(one, other, db => overview.whole(user, db))
    :focus(id) => is_same(one, other, db => overview.focus(user, db, id))
    :offers_for_leads => is_same(one, other, db => offers.for_leads(user, db))
  }
}

// Every mutation that's given a saved task or wait. Add a case for each new one.
pub type Mutation =
  | update(id: Text, change: Edit<Details>)
  | finish(Seen<OwnTask>)
  | reopen(Seen<Finished>)
  | delete(Seen<OwnTask>)
  | add_wait(waiting_id: Text, awaited_id: Text, reason: Note)
  | remove_wait(Seen<OwnWait>)

pub fn hidden_waits_change_no_outcome(
  one: State,
  other: State,
  user: User,
  now: Now,
  mutation: Mutation,
) -> ProofOnly<Bool> fails nothing {
  claim if one.looks_the_same_as(other, user.id) { result }

  proof {
    if one.looks_the_same_as(other, user.id) and mutation is :delete(seen) {
      one.has_same_waits_on(other, user.id, seen.value.id)
    }
  }

  is_same(one, other, db => {
    var draft = copy db

    // allow(lost-edit): Only the reply is wanted.
    run(edit draft, user, now, mutation)
  })
}

// Every mutation of an offer. `offers.make` only adds a new id to what's run here.
pub type OfferMutation = make(recipient_id: Text, id: Text) | withdraw | accept | decline

pub fn hidden_waits_and_offers_change_no_handover(
  one: State,
  other: State,
  user: User,
  seen: Seen<Version>,
  mutation: OfferMutation,
) -> ProofOnly<Bool> fails nothing {
  claim if look_the_same(one, other, user) { result }

  is_same(one, other, db => {
    var draft = copy db

    // allow(lost-edit): Only the reply is wanted.
    match mutation {
      :make(recipient_id, id) => draft.make_offer(user, seen, recipient_id, id)
      :withdraw => offers.withdraw(user, edit draft, seen)
      :accept => offers.accept(user, edit draft, seen)
      :decline => offers.decline(user, edit draft, seen)
    }
  })
}

spec fn look_the_same(one: State, other: State, user: User) -> Bool {
  one.looks_the_same_as(other, user.id) and one.shows_same_offers_as(other, user)
}

type Reply = details(Details) | finished(Finished) | empty

fn run(edit db: State, user: User, now: Now, mutation: Mutation) -> Reply {
  match mutation {
    :update(id, change) => return :details(my_tasks.update(user, edit db, id, change))
    :finish(seen) => return :finished(my_tasks.finish(user, edit db, now, seen))
    :reopen(seen) => my_tasks.reopen(user, edit db, now, seen)
    :delete(seen) => my_tasks.delete(user, edit db, seen)
    :add_wait(waiting_id, awaited_id, reason) =>
      my_waits.add(user, edit db, now, waiting_id, awaited_id, reason)
    :remove_wait(seen) => my_waits.remove(user, edit db, seen)
  }

  :empty
}

inline fn is_same<T, E>(one: State, other: State, ask: fn(State) -> T fails E) -> ProofOnly<Bool>
    fails nothing {
  (first, second) = (outcome(() => ask(one)), outcome(() => ask(other)))
  proof_only(identical(first, second))
}

type Outcome<T, E> = replied(T) | refused(E)

fn outcome<T, E>(ask: fn() -> T fails E) -> Outcome<T, E> fails nothing {
  :replied(ask() catch refusal { return :refused(refusal) })
}
