// A morning is worked out from the user's own chains. These show that what's true of that board is
// true of the whole team's.
part of morning

proof fn is_true_of_whole(today: Morning, around: Board, whole: Board, user_id: Text) {
  require has_chains_of(around, whole, user_id), today.is_true_of(around, user_id)
  require are_own_ids(whole, user_id, today.tasks.map(task => task.own.id))
  claim today.is_true_of(whole, user_id)

  prove every task in today.tasks { is_same_task(around, whole, task.own.id) } by {
    own_task_is_the_same(around, whole, user_id, task.own.id)
  }

  prove every own in whole.cards {
    if own.owner.id == user_id { is_same_task(around, whole, own.id) }
  } by {
    own_task_is_the_same(around, whole, user_id, own.id)
  }

  prove every task in today.tasks { are_behind(whole, task.own.id, task.behind) } by {
    has_same_people_behind(around, whole, task.own.id, task.behind.map(held => held.person))
  }

  prove every card: Card {
    (around.cards.has(card) and is_behind_user(around, card, user_id))
      == (whole.cards.has(card) and is_behind_user(whole, card, user_id))
  }

  have_same_owners(
    teammates_tasks_behind(around, user_id),
    teammates_tasks_behind(whole, user_id),
    today.teammates_behind,
  )
  if today.start_with is some(first) {
    has_same_people_behind(around, whole, first.card.id, first.people)
  }

  has_same_circles(today.circles, around, whole, user_id)
}

// ## Tasks

spec fn are_own_ids(board: Board, user_id: Text, ids: [Text]) -> Bool {
  every card in board.cards { ids.has(card.id) == (card.owner.id == user_id) }
}

// It's blocked on both boards or on neither, and has the same tasks behind it.
spec fn is_same_task(around: Board, whole: Board, id: Text) -> Bool {
  around.is_blocked(id) == whole.is_blocked(id) and every card: Card {
    (around.cards.has(card) and around.is_behind(card, id))
      == (whole.cards.has(card) and whole.is_behind(card, id))
  }
}

proof fn own_task_is_the_same(around: Board, whole: Board, user_id: Text, id: Text) {
  require has_chains_of(around, whole, user_id)
  require every card in whole.cards {
    if card.id == id { card.owner.id == user_id }
  }

  claim is_same_task(around, whole, id)

  prove has_chain_within(whole.chains.links, id, id, 0)
  prove every card in whole.cards {
    (around.cards.has(card) and around.is_behind(card, id)) == whole.is_behind(card, id)
  } by {
    has_same_chain(around, whole, user_id, card.id, id)
    chain_is_on_board(whole, card.id, id)
    chain_is_on_board(around, card.id, id)
  }
}

proof fn has_same_people_behind(around: Board, whole: Board, id: Text, people: [Teammate]) {
  require is_same_task(around, whole, id), around.are_people_behind(id, people)
  claim whole.are_people_behind(id, people)

  have_same_owners(
    around.cards.filter(card => around.is_behind(card, id)),
    whole.cards.filter(card => whole.is_behind(card, id)),
    people,
  )
}

// ## Circles

proof fn has_same_circles(shown: [ShownCircle], around: Board, whole: Board, user_id: Text) {
  require has_chains_of(around, whole, user_id), are_circles_holding_up(around, user_id, shown)
  claim are_circles_holding_up(whole, user_id, shown)

  prove every card in whole.cards {
    (around.cards.has(card) and is_in_a_circle(around, card) and holds_up(around, card.id, user_id))
      == (is_in_a_circle(whole, card) and holds_up(whole, card.id, user_id))
  } by {
    holds_up_on_both(around, whole, user_id, card)
    if holds_up(whole, card.id, user_id) { has_same_circle_through(around, whole, user_id, card) }
  }

  prove every circle in shown {
    every member in circle.members {
      around.cards.has(member.card) and holds_up(whole, member.card.id, user_id)
    }
  }

  prove every circle in shown { circle.is_true_of(whole, user_id) } by {
    has_same_members(circle.members, around, whole, user_id)
    if circle.people is some(people) {
      has_same_people(circle.members, people, around, whole, user_id)
    }
  }
}

proof fn holds_up_on_both(around: Board, whole: Board, user_id: Text, card: Card) {
  require has_chains_of(around, whole, user_id), whole.cards.has(card)
  claim holds_up(whole, card.id, user_id) == holds_up(around, card.id, user_id)
  claim if holds_up(whole, card.id, user_id) { around.cards.has(card) }

  prove every own in whole.cards {
    if own.owner.id == user_id {
      has_chain(whole.chains.links, own.id, card.id)
          == has_chain(around.chains.links, own.id, card.id)
        and (if has_chain(whole.chains.links, own.id, card.id) { has_card(around.cards, card.id) })
    }
  } by {
    prove has_chain_within(whole.chains.links, own.id, own.id, 0)
    has_same_chain(around, whole, user_id, own.id, card.id)
    chain_is_on_board(around, own.id, card.id)
  }
}

// Every chain that goes on from a task which holds the user up is one of their own.
proof fn has_same_circle_through(around: Board, whole: Board, user_id: Text, card: Card) {
  require has_chains_of(around, whole, user_id), holds_up(whole, card.id, user_id)
  claim every other: Text {
    wait_on_each_other(around, card.id, other) == wait_on_each_other(whole, card.id, other)
  }

  claim every other in whole.cards {
    if other.id != card.id and wait_on_each_other(whole, card.id, other.id) {
      around.cards.has(other)
    }
  }

  claim is_in_a_circle(around, card) == is_in_a_circle(whole, card)

  prove every other: Text {
    if has_chain(whole.chains.links, card.id, other) { holds_up(whole, other, user_id) }
  } by {
    prove every own in whole.cards {
      if has_chain(whole.chains.links, own.id, card.id) {
        has_chain(whole.chains.links, own.id, other)
      }
    } by {
      chains_join(whole.chains, own.id, card.id, other)
    }
  }

  prove every other: Text {
    wait_on_each_other(around, card.id, other) == wait_on_each_other(whole, card.id, other)
  } by {
    has_same_chain(around, whole, user_id, card.id, other)
    has_same_chain(around, whole, user_id, other, card.id)
  }

  prove every other in whole.cards {
    if other.id != card.id and wait_on_each_other(around, card.id, other.id) {
      has_card(around.cards, other.id)
    }
  } by {
    chain_is_on_board(around, card.id, other.id)
  }
}

proof fn has_same_members(members: [Member], around: Board, whole: Board, user_id: Text) {
  require has_chains_of(around, whole, user_id), is_whole(around, members)
  require every member in members { holds_up(whole, member.card.id, user_id) }
  claim is_whole(whole, members)

  prove every member in members {
    is_in_a_circle(whole, member.card)
      and names_its_waits(whole, member)
      and every other in whole.cards {
        has_member(members, other.id) == wait_on_each_other(whole, member.card.id, other.id)
      }
  } by {
    has_same_circle_through(around, whole, user_id, member.card)
    prove every other: Text {
      has_link(around.chains.links, member.card.id, other)
        == has_link(whole.chains.links, member.card.id, other)
    }
  }
}

// Whatever leads to a circle leads on to the user's task in it, so they see all of that.
proof fn has_same_people(
  members: [Member],
  people: [Teammate],
  around: Board,
  whole: Board,
  user_id: Text,
) {
  require has_chains_of(around, whole, user_id),
    is_whole(whole, members),
    are_held_up_by(around, members, people)
  require every member in members { around.cards.has(member.card) }
  require any member in members { member.card.owner.id == user_id }
  claim are_held_up_by(whole, members, people)

  prove every member in members { are_owners_of(whole.leading_to(member.card.id), people) } by {
    prove any own in whole.cards {
      own.owner.id == user_id and has_chain(whole.chains.links, member.card.id, own.id)
    }

    has_same_tasks_behind(around, whole, user_id, member.card.id)
    have_same_owners(around.leading_to(member.card.id), whole.leading_to(member.card.id), people)
  }
}

proof fn is_among_people(board: Board, id: Text, people: [Teammate], user_id: Text) {
  require are_owners_of(board.leading_to(id), people)
  claim people.any(person => person.id == user_id) == holds_up(board, id, user_id)

  prove every card in board.cards {
    board.leading_to(id).has(card) == has_chain(board.chains.links, card.id, id)
  }
}

// ## Two States that look the same

pub proof fn has_same_rows(one: State, other: State, user: User) {
  require one.looks_the_same_as(other, user.id), one.shows_same_offers_as(other, user)
  claim if own_rows(one, user) returns rows and own_rows(other, user) returns other_rows {
    rows == other_rows
  }

  if own_rows(one, user) returns rows and own_rows(other, user) returns other_rows {
    prove rows.map(row => row.own) == other_rows.map(row => row.own)
    prove every at, row in rows { row == other_rows[at] } by {
      prove row.own == other_rows[at].own
      has_same_wait_rows(one, other, user, row.own.id)
      one.has_same_handover(other, user, row.own.id)
    }
  }
}

proof fn has_same_wait_rows(one: State, other: State, user: User, id: Text) {
  require one.looks_the_same_as(other, user.id), one.owns(user.id, id)
  require wait_rows(one, user, id) returns _, wait_rows(other, user, id) returns _
  claim wait_rows(one, user, id) == wait_rows(other, user, id)

  same_members_sorted(
    one.own_waits(user, id).entry_list(),
    other.own_waits(user, id).entry_list(),
    (first, second) => first.key < second.key,
  )
}
