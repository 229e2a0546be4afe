// Listing, making, answering and ending offers. access.stet says who may.
part of state

// A task and its offer as someone saw them. To offer it, withdraw, decline or accept, the page
// passes this back in place of an id.
pub data Version { key task_id: Text, revision: Int, offer: OfferVersion? }

pub data OfferVersion { id: Text, status: OfferStatus }

// A task as it's shown to its owner and to leads, with its offer unless that has ended.
pub data Handover { card: Card, is_leavers: Bool, version: Version, offer: SentOffer? }

pub data SentOffer { recipient: Teammate, is_declined: Bool }

// It says nothing of the task's waits, which aren't in the recipient's chains yet.
pub data ReceivedOffer { card: Card, version: Version, offerer: Teammate }

// ## Showing offers

// The standing offers to the user, oldest first.
pub fn State.offers_to(self, user: User) -> List<ReceivedOffer> {
  claim every id: Text {
    (any shown in result { shown.card.id == id }) == @is_offered_to(user.id, id)
  }

  claim every shown in result { @is_saved_offer(shown) }
  claim result.map(shown => shown.card.id) == @standing_offers(user).sorted().map(it => it.1)

  in_order = @standing_offers(user).sorted()
  prove every id: Text {
    if @is_offered_to(user.id, id) and @offers.row(id) is some(offer) {
      in_order.has((offer.id, id))
    }
  }

  in_order.map(((_, id)) => {
    offer = @offers.get(id) else panic("it was just found")
    ReceivedOffer { card: @card(id), version: @version(id), offerer: @teammate(offer.offerer_id) }
  })
}

// The id of each offer to the user, and then that of its task.
fn State.standing_offers(self, user: User) -> List<(Text, Text)> {
  claim every ids: (Text, Text) {
    result.has(ids) == (@is_offered_to(user.id, ids.1) and @offers.row(ids.1)?.id == ids.0)
  }

  claim result.strictly_sorted((one, other) => one.1 < other.1)

  @offers.all().keys().filter_map(id => @offer_to(user, id).map(offer => (offer.id, id)))
}

fn State.handover(self, id: Str) -> Handover {
  offer: SentOffer? = if @offers.get(id) is some(saved) and saved.status is not :ended {
    SentOffer { recipient: @teammate(saved.recipient_id), is_declined: saved.status is :declined }
  } else {
    none
  }

  card = @card(id)
  Handover { card, is_leavers: @leavers.has(card.owner.id), version: @version(id), offer }
}

fn State.version(self, id: Str) -> Version {
  task = @tasks.get(id) else panic("a task that's shown exists")
  offer = @offers.get(id).map(saved => OfferVersion { id: saved.id, status: saved.status })
  Version { task_id: id, revision: task.revision, offer }
}

// ## Making and answering an offer

pub fn State.make_offer(edit self, user: User, seen: Seen<Version>, recipient_id: Str, id: Str) {
  spec task_id = seen.value.task_id
  spec is_teammate = old @names.has(recipient_id)
    and not old @leavers.has(recipient_id)
    and not old @owns(recipient_id, task_id)
  claim succeeds == (old @may_offer(user, task_id) and old @is_as_seen(seen.value) and is_teammate)
  claim if succeeds {
    @is_offered_to(recipient_id, task_id) and @differs_only_in_offer(old self, task_id)
  }

  task = @task_to_offer(user, seen)
  if recipient_id == task.owner_id { fail calls.invalid("Choose someone other than its owner.") }
  if not @names.has(recipient_id) or @leavers.has(recipient_id) {
    fail calls.invalid("That person isn't on the team.")
  }

  @offers.put(seen.value.task_id, Offer { id, offerer_id: user.id, recipient_id })
}

pub fn State.withdraw_offer(edit self, user: User, seen: Seen<Version>) {
  spec id = seen.value.task_id
  claim succeeds == (old @may_offer(user, id) and old @is_as_seen(seen.value))
  claim if succeeds {
    not @has_open_offer(id) and @differs_only_in_offer(old self, id)
  }

  _ = @task_to_offer(user, seen)
  @end_offer(seen.value.task_id)
}

pub fn State.decline_offer(edit self, user: User, seen: Seen<Version>) {
  spec id = seen.value.task_id
  claim succeeds == (old @is_offered_to(user.id, id) and old @is_as_seen(seen.value))
  claim if succeeds {
    @offers.row(id)?.status == :declined and @differs_only_in_offer(old self, id)
  }

  @check_may_answer(user, seen)
  _ = @offers.update(seen.value.task_id, offer => { offer.status = :declined })
}

// Waits go by the ids of their tasks, so they follow the task without being touched.
pub fn State.accept_offer(edit self, user: User, seen: Seen<Version>) {
  spec task_id = seen.value.task_id
  spec has_room = old @tasks.count_by(it => it.current, user.id) < max_current_tasks
  claim succeeds
    == (old @is_offered_to(user.id, task_id) and old @is_as_seen(seen.value) and has_room)
  claim if succeeds {
    @owns(user.id, task_id) and @tasks.differs_only_at(old @tasks, task_id)
  }

  // Nobody who was held up drops off the board because a task has changed hands.
  claim every waiting_id: Text {
    every awaited_id: Text {
      if old @counts(waiting_id, awaited_id) and not old @leavers.has(user.id) {
        @counts(waiting_id, awaited_id)
      }
    }
  }

  id = seen.value.task_id
  @check_may_answer(user, seen)
  @check_has_room(user)
  task = @tasks.get(id) else panic("a task that's on offer exists")
  @tasks.put(id, Task { ..task, owner_id: user.id, revision: task.revision + 1 })
  @forget_offer(id)
}

// ## Ending offers

// The row stays, so that a screen from before the offer was made is still out of date.
fn State.end_offer(edit self, task_id: Str) {
  _ = @offers.update(task_id, offer => { offer.status = :ended })
}

fn State.end_offers_of(edit self, person_id: Str) {
  claim every task_id: Text { not @is_party_to_offer(person_id, task_id) }
  claim identical(self, State { ..old self, offers: @offers })
  claim @offers_only_ended_since(old self)

  spec before = self
  task_ids = @offers.all().keys()
  for at, task_id in task_ids {
    invariant every done in task_ids[..at] { not @is_party_to_offer(person_id, done) }
    invariant @offers_only_ended_since(before)

    if @is_party_to_offer(person_id, task_id) { @end_offer(task_id) }
  }
}

// The task has an offer that hasn't ended, and the person is its owner or the recipient.
fn State.is_party_to_offer(self, person_id: Str, task_id: Str) -> Bool {
  offer = @offers.get(task_id) else return false
  offer.status is not :ended
    and (offer.recipient_id == person_id or @tasks.get(task_id)?.owner_id == person_id)
}

// This is for a change to the task itself, which makes every earlier screen out of date.
pub fn State.forget_offer(edit self, task_id: Str) { @offers.remove(task_id) }
