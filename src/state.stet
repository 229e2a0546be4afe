// What the server saves, and the rules that it follows. Rows are held in memory, and each change is
// synced to a log on disk before the reply is sent. Only this file and its parts can reach the
// private tables.
part access
part state_board
part state_offers
part state_people
part state_tasks
part state_waits
part board_rules
part board_lemmas
part offer_rules

import calls { Seen }
import unicode
import server/backend { User }
import server/members
import server/saved_state
import server/store
import ../share/limits { max_current_tasks, recent }
import ./board { Board, Card, Teammate, chain_is_on_board, has_card }
import ./chains { Link, has_chain, has_chain_within, has_link }
import ./one_line { check_one_line, is_one_line }
import ./own_chains { has_chains_of, is_in_chains_of }
import ./roles { Role }

// A form shows the message that follows each `where`.
pub type UserName = Text
  where not it.is_blank() and it.char_count() <= 100, "Enter a name of up to 100 characters."

// The server's settings are the way back in when no admin can sign in, so they may add one by this
// name even if it's taken.
pub const added_admins_name = "Admin"

pub type Title = Text
  where not it.is_blank() and it.char_count() <= 100, "Name the task in up to 100 characters."

pub type Note = Text where it.char_count() <= 200, "Keep it to 200 characters."

// A task is current until it has a `finished_at`. Its `revision` goes up with each change, so that
// a screen that's out of date is noticed even if the task was finished and then reopened.
pub data Task {
  owner_id: Text,
  title: Title,
  note: Note = "",
  finished_at: Moment? = none,
  revision: Int = 1,
}

// `current` is by owner, and `finished` by owner and then by time.
pub data TaskIndexes { current: store.Index<Text>, finished: store.Index<(Text, Moment)> }

pub TaskIndexes is store.Indexes<Text, Task> {
  fn add_keys(edit self, _id: Text, task: Task) {
    match task.finished_at {
      some(time) => @finished.add((task.owner_id, time))
      none => @current.add(task.owner_id)
    }
  }
}

// What those who waited on a task are shown once it has been deleted.
data DeletedTask { owner_id: Text, title: Title }

pub data Wait { reason: Note, since: Moment }

// The id of the task that's waiting, and then that of the task that it's waiting on.
pub type WaitKey = (Text, Text)

pub data WaitIndexes { awaited: store.Index<Text> }

pub WaitIndexes is store.Indexes<WaitKey, Wait> {
  fn add_keys(edit self, key: WaitKey, _wait: Wait) { @awaited.add(key.1) }
}

// An offer only ever moves down this list, and each has an id of its own. So a screen that's out of
// date is noticed even if the offer was withdrawn and made again.
pub type OfferStatus = standing | declined | ended

// A later offer has a higher id. Unlike a count, that doesn't tell its recipient of earlier ones.
data Offer { id: Text, offerer_id: Text, recipient_id: Text, status: OfferStatus = :standing }

pub type State {
  // By user id. These are shown to others, where email addresses aren't.
  pub names: store.Table<Text, UserName> = store.Table(),

  // When each disabled account was disabled, by user id.
  pub readonly leavers: store.Table<Text, Moment> = store.Table(),

  // Changes to people's access are numbered, and this has the newest for each email address. So a
  // screen that's out of date is noticed even if an account was changed back, or was withdrawn.
  access_revisions: store.Table<Text, Int> = store.Table(),
  pub tasks: store.Table<Text, Task, store.InMemory, TaskIndexes> = store.Table(),

  // This is private, so a query only gets the waits that access.stet hands it.
  waits: store.Table<WaitKey, Wait, store.InMemory, WaitIndexes> = store.Table(),

  // By id. Each is kept only while a wait is on it, so this is as private as the waits are.
  deleted_tasks: store.Table<Text, DeletedTask> = store.Table(),

  // Each current task's newest offer, by the task's id. This is private too.
  offers: store.Table<Text, Offer> = store.Table(),

  // Who last invited each account, by its id. Only the account says whether that was accepted. One
  // that was invited before this table was added has no row.
  pub senders: store.Table<Text, Text> = store.Table(),
}

pub State is store.Tables

pub const database = saved_state.Database<State>.new()

// Users sign in with an email address that they've shown is theirs. Their session is in a cookie.
pub const store_options: saved_state.Options = saved_state.Options {
  members: members.Options {
    token_transport: :cookie,
    names: :confirmed_emails,
    // So that an admin who leaves can be removed by another. Any admin can then demote or disable
    // the rest.
    top_role: Role.admin.rank(),
  },
}

pub State is saved_state.Stored {
  keeps_members = true
  keeps_jobs = true
  staff_role = Role.lead.rank()  // The lowest rank for an export that takes `Staff`.

  // This runs after every change, and if a rule is broken, nothing is saved. Each `proved require`
  // also has `stet prove` show that no mutation breaks the rule above it.
  fn rules(before: State, after: State, edit tx: saved_state.Tx) {
    // A new table won't compile until it's listed here, as a reminder to give it rules.
    State {
      names,
      tasks,
      waits,
      leavers: _,
      access_revisions: _,
      deleted_tasks: _,
      offers: _,
      senders: _,
    } = after

    rules_about_names(before, after, edit tx)
    rules_about_access(before, after, edit tx)
    rules_about_tasks(before, after, edit tx)
    rules_about_waits(before, after, edit tx)
    rules_about_offers(before, after, edit tx)

    // This one spans the groups. It also has to stay here: their `proved require` lines are only
    // passed on to each mutation's proof if this function has one of its own.
    kept = tx.keeps_rule(
      "new text has no line break or control character",
      names.all_new_values(before.names, name => name, name => is_one_line(name))
        and tasks.all_new_values(before.tasks, task => task.title, title => is_one_line(title))
        and tasks.all_new_values(before.tasks, task => task.note, note => is_one_line(note))
        and waits.all_new_values(before.waits, wait => wait.reason, reason => is_one_line(reason)),
    )
    proved require kept
  }
}

// ## Names

fn rules_about_names(before: State, after: State, edit tx: saved_state.Tx) {
  State { names, .. } = after

  tx.guard_rule(
    "only a lead can set someone else's name",
    names.all_changes(before.names, (member_id, _, _) => member_id == tx.user_id)
      or tx.role >= Role.lead.rank(),
  )

  kept = tx.keeps_rule(
    "a new name is nobody else's, and doesn't look like a leaver's",
    names.all_changes(before.names, (id, old_name, new_name) => {
      name = new_name else return true
      may_be_from_settings = old_name is none and name == added_admins_name
      may_be_from_settings or not (says_has_left(name) or after.is_anothers_name(id, name))
    }),
  )
  proved require kept
}

// ## Leavers, roles and invitations

fn rules_about_access(before: State, after: State, edit tx: saved_state.Tx) {
  State { names, leavers, access_revisions, senders, .. } = after

  var kept = tx.keeps_rule(
    "only a lead can say who has left",
    leavers.all_changes(before.leavers, (_, _, _) => false) or tx.role >= Role.lead.rank(),
  )
  proved require kept

  // A proof can't see into the accounts, so these two are only guarded. people.stet has the claims.
  tx.guard_rule(
    "someone has left just while their account is disabled",
    leavers.all_changes(before.leavers, (id, _, left_at) => {
      member = tx.members.get(id) else return true
      member.disabled == (left_at is not none)
    }),
  )

  tx.guard_rule(
    "a change to someone's access has a new revision",
    leavers.all_changes(before.leavers, (id, _, _) => after.has_revised(before, tx, id))
      and tx.members.new_roles().all(change => after.has_revised(before, tx, change.id)),
  )

  kept = tx.keeps_rule(
    "a revision of someone's access never comes back",
    access_revisions.all_changes(before.access_revisions, (_, old_one, new_one) => {
      new_one is some(revision) and revision > (old_one else 0)
    }),
  )
  proved require kept

  kept = tx.keeps_rule(
    "an invitation's sender is whoever sent it, and is kept while its account is",
    senders.all_changes(before.senders, (id, _, sender_id) => {
      if sender_id is none { not names.has(id) } else { sender_id == tx.user_id }
    }),
  )
  proved require kept
}

fn State.has_revised(self, before: State, tx: saved_state.Tx, member_id: Str) -> Bool {
  member = tx.members.get(member_id) else return true
  @access_revision(member.name) > before.access_revision(member.name)
}

// ## Tasks

fn rules_about_tasks(before: State, after: State, edit tx: saved_state.Tx) {
  State { tasks, .. } = after

  var kept = tx.keeps_rule(
    "only its owner can add, change or finish a task",
    tasks.all_changes(before.tasks, (_, old_task, new_task) => {
      changes_hands(old_task, new_task)
        or old_task?.owner_id == tx.user_id
        or new_task?.owner_id == tx.user_id
    }),
  )
  proved require kept

  kept = tx.keeps_rule(
    "nobody takes on more than a few tasks",
    tasks.all_changes(before.tasks, (_, old_task, new_task) => {
      task = new_task else return true
      had_a_place = old_task is some(previous)
        and previous.finished_at is none
        and previous.owner_id == task.owner_id
      had_a_place or tasks.count_by(it => it.current, task.owner_id) <= max_current_tasks
    }),
  )
  proved require kept
}

fn changes_hands(old_task: Task?, new_task: Task?) -> Bool {
  old_task is some(previous) and new_task is some(task) and previous.owner_id != task.owner_id
}

// ## Waits, and the deleted tasks that they're on

fn rules_about_waits(before: State, after: State, edit tx: saved_state.Tx) {
  State { tasks, waits, deleted_tasks, .. } = after

  var kept = tx.keeps_rule(
    "only the waiting person can add or remove a wait",
    waits.all_changes(before.waits, ((waiting_id, _), _, _) => {
      before.tasks.get(waiting_id)?.owner_id == tx.user_id
    }),
  )
  proved require kept

  kept = tx.keeps_rule(
    "a wait begins between two people's current tasks",
    waits.all_changes(before.waits, ((waiting_id, awaited_id), _, wait) => {
      if wait is none { return true }
      (some(waiting), some(awaited)) =
        (tasks.get(waiting_id), tasks.get(awaited_id)) else return false
      waiting.owner_id != awaited.owner_id
        and waiting.finished_at is none
        and awaited.finished_at is none
    }),
  )
  proved require kept

  kept = tx.keeps_rule(
    "a deleted task has no waits of its own, and none that counted was on it",
    tasks.all_changes(before.tasks, (id, _, task) => {
      task is not none or (waits.count_under(id) == 0 and not after.has_active_waiter(id))
    }),
  )
  proved require kept

  is_remembered = tasks.all_changes(before.tasks, (id, old_task, task) => {
    (some(last), none) = (old_task, task) else return true
    not after.has_wait_on(id)
      or deleted_tasks.get(id) == DeletedTask { owner_id: last.owner_id, title: last.title }
  })

  stays_remembered = deleted_tasks.all_changes(before.deleted_tasks, (id, _, _) => {
    not after.has_wait_on(id) or (before.tasks.has(id) and not tasks.has(id))
  })

  kept = tx.keeps_rule(
    "a deleted task's last title and owner are kept while a wait is on it",
    is_remembered and stays_remembered,
  )
  proved require kept
}

// ## Offers

fn rules_about_offers(before: State, after: State, edit tx: saved_state.Tx) {
  State { names, leavers, tasks, waits, offers, .. } = after

  var kept = tx.keeps_rule(
    "a current task is offered to a teammate by its owner, or for a leaver by a lead",
    offers.all_changes(before.offers, (id, _, new_offer) => {
      offer = new_offer else return true
      if offer.status is not :standing { return true }
      task = before.tasks.get(id) else return false
      is_leavers = before.leavers.has(task.owner_id)
      (if is_leavers { tx.role >= Role.lead.rank() } else { task.owner_id == tx.user_id })
        and offer.offerer_id == tx.user_id
        and after.is_current(id)
        and offer.recipient_id != task.owner_id
        and names.has(offer.recipient_id)
        and not leavers.has(offer.recipient_id)
    }),
  )
  proved require kept

  kept = tx.keeps_rule(
    "a task changes hands only when its recipient accepts a standing offer",
    tasks.all_changes(before.tasks, (id, old_task, new_task) => {
      if not changes_hands(old_task, new_task) { return true }
      (some(previous), some(task), some(offer)) =
        (old_task, new_task, before.offers.get(id)) else return false
      offer.status is :standing
        and offer.recipient_id == tx.user_id
        and task == Task { ..previous, owner_id: tx.user_id, revision: task.revision }
        and task.revision > previous.revision
    }),
  )
  proved require kept

  kept = tx.keeps_rule(
    "only its recipient can decline a standing offer",
    offers.all_changes(before.offers, (_, old_offer, new_offer) => {
      if new_offer?.status != :declined { return true }
      offer = old_offer else return false
      offer.status is :standing
        and offer.recipient_id == tx.user_id
        and new_offer == Offer { ..offer, status: :declined }
    }),
  )
  proved require kept

  // A handover ends an offer, so this covers that too. Only a delete takes away both.
  kept = tx.keeps_rule(
    "no offer or handover adds, removes or alters a wait",
    waits.all_changes(before.waits, (_, _, _) => false)
      or offers.all_changes(before.offers, (id, _, _) => not tasks.has(id)),
  )
  proved require kept

  kept = tx.keeps_rule(
    "an offer ends when its task is finished, deleted or handed over",
    tasks.all_changes(before.tasks, (id, old_task, new_task) => {
      (after.is_current(id) and not changes_hands(old_task, new_task)) or not offers.has(id)
    }),
  )
  proved require kept

  kept = tx.keeps_rule(
    "an offer ends when its owner's or recipient's account is disabled, enabled or withdrawn",
    leavers.all_changes(before.leavers, (id, _, _) => after.has_no_offers(id))
      and names.all_changes(
        before.names,
        (id, _, name) => name is not none or after.has_no_offers(id),
      ),
  )
  proved require kept

  // Otherwise a task could look as it did before it was ever offered.
  kept = tx.keeps_rule(
    "an offer is only forgotten when its task changes",
    offers.all_changes(before.offers, (id, _, offer) => {
      (none, some(previous), some(task)) =
        (offer, before.tasks.get(id), tasks.get(id)) else return true
      task.revision > previous.revision
    }),
  )
  proved require kept
}

// Every offer of the person's tasks has ended, and so has every offer to them.
fn State.has_no_offers(self, person_id: Str) -> Bool {
  claim result == every task_id: Text { not @is_party_to_offer(person_id, task_id) }

  @offers.all().to_map().all((task_id, offer) => {
    offer.status is :ended
      or (offer.recipient_id != person_id and @tasks.get(task_id)?.owner_id != person_id)
  })
}
