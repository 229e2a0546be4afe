// Who may do what with an offer, and who may see one. This follows NOTES.md, and none of it runs.
// It calls nothing in access.stet or the state_ files.
part of state

// It's a current task, and either the user's own, or a leaver's when the user is a lead.
spec fn State.may_offer(self, user: User, id: Text) -> Bool {
  (@owns(user.id, id) and @is_worked_on(id))
    or (user.role >= Role.lead.rank() and @is_left_behind(id))
}

spec fn State.is_left_behind(self, id: Text) -> Bool {
  @is_unfinished(id) and not @is_worked_on(id)
}

spec fn State.is_offered_to(self, person_id: Text, id: Text) -> Bool {
  @is_unfinished(id)
    and @offers.row(id) is some(offer)
    and offer.status is :standing
    and offer.recipient_id == person_id
}

spec fn State.has_open_offer(self, id: Text) -> Bool {
  @is_unfinished(id) and @offers.row(id) is some(offer) and offer.status is not :ended
}

// Neither the task nor its offer has changed since it was seen.
spec fn State.is_as_seen(self, seen: Version) -> Bool {
  @tasks.row(seen.task_id)?.revision == seen.revision
    and match (@offers.row(seen.task_id), seen.offer) {
      (some(offer), some(shown)) => offer.id == shown.id and offer.status == shown.status
      (none, none) => true
      else => false
    }
}

// It has the task, the offer and whoever made that, as they're saved.
spec fn State.is_saved_offer(self, shown: ReceivedOffer) -> Bool {
  @is_saved_task(shown.card)
    and shown.version.task_id == shown.card.id
    and @is_as_seen(shown.version)
    and @offers.row(shown.card.id)?.offerer_id == shown.offerer.id
    and @names.row(shown.offerer.id) == shown.offerer.own_name
    and shown.offerer.name
      == (if @leavers.row(shown.offerer.id) is none {
        shown.offerer.own_name
      } else {
        "{shown.offerer.own_name} (has left)"
      })
}

// Nothing has changed but this task's offer.
spec fn State.differs_only_in_offer(self, before: State, id: Text) -> Bool {
  identical(self, State { ..before, offers: @offers })
    and @offers.differs_only_at(before.offers, id)
}

pub spec fn State.offers_only_ended_since(self, before: State) -> Bool {
  every id: Text {
    @offers.row(id) == before.offers.row(id)
      or (before.offers.row(id) is some(offer)
        and @offers.row(id) == Offer { ..offer, status: :ended })
  }
}

// No offer of the person's tasks is open, and nor is any to them.
pub spec fn State.has_ended_offers_of(self, person_id: Text) -> Bool {
  every task_id: Text {
    if @offers.row(task_id) is some(offer) and offer.status is not :ended {
      offer.recipient_id != person_id and @tasks.row(task_id)?.owner_id != person_id
    }
  }
}

// The two differ in no offer that the user may see.
pub spec fn State.shows_same_offers_as(self, other: State, user: User) -> Bool {
  every id: Text {
    if @may_see_offer(user, id) or other.may_see_offer(user, id) {
      @offers.row(id) == other.offers.row(id)
    }
  }
}

spec fn State.may_see_offer(self, user: User, id: Text) -> Bool {
  user.role >= Role.lead.rank() or @owns(user.id, id) or @is_offered_to(user.id, id)
}
