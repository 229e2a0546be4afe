// Proves that no query tells an engineer anything of a wait outside their own chains, or of someone
// else's reason, not even by a number, an order or a refusal. Nothing calls this code.
import server/backend { Now, User }
import ./account
import ./morning
import ./overview
import ./roles { Role }
import ./state { State }
import ./team

// Every query that takes a `User` and the State. Add a case for each new one.
pub type Query = morning | desks | teammates_tasks | me | overview | focus(id: Text)

pub fn hidden_waits_change_no_reply(
  one: State,
  other: State,
  user: User,
  now: Now,
  query: Query,
) -> ProofOnly<Bool> fails nothing {
  claim if one.looks_the_same_as(other, user.id) { result }

  proof {
    if one.looks_the_same_as(other, user.id) {
      one.has_same_board_around(other, user)
      morning.has_same_rows(one, other, user)
    }
  }

  is_lead = user.role >= Role.lead.rank()
  match query {
    :morning => is_same(one, other, db => morning.mine(user, db, now))
    :desks => is_same(one, other, db => team.desks(user, db, now))
    :teammates_tasks => is_same(one, other, db => team.teammates_tasks(user, db))
    :me => is_same(one, other, db => account.me(user, db))
    :overview | :focus(_) if is_lead => proof_only(true)
    :overview => is_same(one, other, db => overview.whole(user, db))
    :focus(id) => is_same(one, other, db => overview.focus(user, db, id))
  }
}

inline fn is_same<T, E>(one: State, other: State, ask: fn(State) -> T fails E) -> ProofOnly<Bool>
    fails nothing {
  (first, second) = (outcome(() => ask(one)), outcome(() => ask(other)))
  proof_only(identical(first, second))
}

type Outcome<T, E> = replied(T) | refused(E)

fn outcome<T, E>(ask: fn() -> T fails E) -> Outcome<T, E> fails nothing {
  :replied(ask() catch refusal { return :refused(refusal) })
}
