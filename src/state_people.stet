// What's saved about each person beside their account: their name, whether they've left, and the
// revision of their access.
part of state

// ## Who is on the team

pub fn State.teammates(self) -> List<Teammate> {
  claim result.all_distinct(person => person.id)
  claim every id: Text {
    (any person in result { person.id == id }) == (@names.has(id) and not @leavers.has(id))
  }

  @names.all().keys().filter(id => not @leavers.has(id)).map(id => @teammate(id))
}

fn State.teammate(self, id: Str) -> Teammate {
  name = @names.get(id) else panic("every account is given a name")
  Teammate { id, name: if @leavers.has(id) { "{name} (has left)" } else { name }, own_name: name }
}

// ## Leaving and coming back
// Each of these ends the offers of the person's tasks, and those to them. main.stet lists the
// functions that may call them.

pub fn State.leave_and_end_offers(edit self, id: Str, left_at: Moment) {
  @leavers.put(id, left_at)
  @end_offers_of(id)
}

pub fn State.come_back_and_end_offers(edit self, id: Str) {
  @leavers.remove(id)
  @end_offers_of(id)
}

// For someone whose invitation is withdrawn. The revision of their address stays.
pub fn State.forget_and_end_offers(edit self, id: Str) {
  @names.remove(id)
  @senders.remove(id)
  @leavers.remove(id)
  @end_offers_of(id)
}

// ## Names

// Someone can keep the name that they have, even if it wouldn't be accepted as a new one.
pub fn State.set_name(edit self, id: Str, name: UserName) {
  if @names.get(id) == name { return }
  check_one_line(name, "name")
  if says_has_left(name) {
    fail calls.invalid("A name can't end in “(has left)”.", field: "name")
  }

  if @is_anothers_name(id, name) {
    fail calls.invalid("Someone else has that name. Add an initial or a surname.", field: "name")
  }

  @names.put(id, name)
}

// Names are compared without their case, or the spaces at either end.
fn State.is_anothers_name(self, id: Str, name: Str) -> Bool {
  claim result == any other_id: Text {
    other_id != id
      and @names.row(other_id) is some(other)
      and unicode.name_key(other) == unicode.name_key(name)
  }

  wanted = unicode.name_key(name)
  @names.all()
    .to_map()
    .any((other_id, other) => other_id != id and unicode.name_key(other) == wanted)
}

fn says_has_left(name: Str) -> Bool { unicode.name_key(name).ends_with("(has left)") }

// ## Revisions of access

pub fn State.access_revision(self, email: Str) -> Int {
  @access_revisions.get(unicode.name_key(email)) else 0
}

pub fn State.newest_access_revision(self) -> Int {
  claim result >= 0 and every email: Text { result >= @access_revision(email) }

  max(0, @access_revisions.all().values().max() else 0)
}

// Finding the newest revision reads every row, so a change to many accounts passes them together.
pub fn State.revise_access(edit self, emails: [Text]) {
  claim every email in emails { @access_revision(email) > old @newest_access_revision() }
  claim every email in emails { @access_revision(email) > old @access_revision(email) }

  revision = @newest_access_revision() + 1
  for email in emails { @access_revisions.put(unicode.name_key(email), revision) }
}
