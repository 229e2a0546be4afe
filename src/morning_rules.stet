// What a morning has to say about a board. This follows NOTES.md, and none of it runs.
part of morning

spec fn Morning.is_true_of(self, board: Board, user_id: Text) -> Bool {
  opaque
  (every task in @tasks { are_behind(board, task.own.id, task.behind) })
    and are_owners_of(teammates_tasks_behind(board, user_id), @teammates_behind)
    and @starts_with_most_awaited(board, user_id)
    and are_circles_holding_up(board, user_id, @circles)
}

// ## Tasks

spec fn Morning.has_own_tasks(self, db: State, user_id: Text) -> Bool {
  @tasks.all_distinct(task => task.own.id) and every id: Text {
    (any task in @tasks { task.own.id == id }) == db.owns(user_id, id)
  }
}

// Other people's tasks that are behind any of the user's.
spec fn teammates_tasks_behind(board: Board, user_id: Text) -> [Card] {
  board.cards.filter(card => card.owner.id != user_id and is_behind_user(board, card, user_id))
}

spec fn is_behind_user(board: Board, card: Card, user_id: Text) -> Bool {
  any own in board.cards { own.owner.id == user_id and board.is_behind(card, own.id) }
}

// No unblocked task of the user's has more people behind it than the one that they're to start
// with.
spec fn Morning.starts_with_most_awaited(self, board: Board, user_id: Text) -> Bool {
  most = @start_with?.people.size else 0
  is_worth_starting(board, user_id, @start_with)
    and every task in @tasks { board.is_blocked(task.own.id) or task.behind.size <= most }
}

spec fn is_worth_starting(board: Board, user_id: Text, start_with: FirstTask?) -> Bool {
  first = start_with else return true
  board.cards.has(first.card)
    and first.card.owner.id == user_id
    and not board.is_blocked(first.card.id)
    and first.people.size > 0
    and board.are_people_behind(first.card.id, first.people)
}

// ## Circles

// Each circle that holds the user up is there once, and no other.
spec fn are_circles_holding_up(board: Board, user_id: Text, shown: [ShownCircle]) -> Bool {
  has_just_theirs = every card in board.cards {
    (any circle in shown { has_member(circle.members, card.id) })
      == (is_in_a_circle(board, card) and holds_up(board, card.id, user_id))
  }

  has_just_theirs
    and (every circle in shown { circle.is_true_of(board, user_id) })
    and every at, circle in shown {
      every earlier in 0..at {
        are_apart(shown[earlier].members, circle.members) and shown[earlier].may_come_before(circle)
      }
    }
}

// The task is the user's own, or a chain leads to it from one that is.
spec fn holds_up(board: Board, id: Text, user_id: Text) -> Bool {
  any own in board.cards {
    own.owner.id == user_id and has_chain(board.chains.links, own.id, id)
  }
}

spec fn ShownCircle.is_true_of(self, board: Board, user_id: Text) -> Bool {
  is_owner = any member in @members { member.card.owner.id == user_id }
  is_whole(board, @members) and match @people {
    some(everyone) => is_owner and are_held_up_by(board, @members, everyone)
    none => not is_owner
  }
}

// Those in which the user owns a task come first, by most people, and then the rest by most tasks.
spec fn ShownCircle.may_come_before(self, other: ShownCircle) -> Bool {
  match (@people, other.people) {
    (some(first), some(second)) => first.size >= second.size
    (some(_), none) => true
    (none, some(_)) => false
    (none, none) => @members.size >= other.members.size
  }
}

// All of a circle's tasks, with all of its people if the user owns one of those, or else none.
spec fn as_shown_to(circle: Circle, user_id: Text) -> ShownCircle {
  is_owner = any member in circle.members { member.card.owner.id == user_id }
  ShownCircle { members: circle.members, people: if is_owner { circle.people } else { none } }
}
