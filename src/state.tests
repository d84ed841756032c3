// These tests break each rule in `State.rules` on purpose. The mutations never do, so nothing else
// would notice if a rule were weakened or removed.
import ../share/roster { NightsIn }
import ../share/samples { gym_hours, repeating }

fn saved_roster(nights_in: NightsIn) -> SavedRoster {
  roster = repeating(nights_in, 7, "2027-03-01")
  SavedRoster { roster, changed_by: "meg", changed_at: Moment.epoch() }
}

// Ann and Bo are each in camp for 9 of the question's nights, and "gym" is open.
fn sample_state() -> State {
  var sample = State {}
  for id in ["ann", "bo"] { sample.rosters.put(id, saved_roster(14)) }
  force_open(edit sample, "gym")
  sample
}

fn voter(nights: Int) -> Voter {
  Voter { name: "Someone", roster: saved_roster(14).roster, nights }
}

fn gym_question() -> Question {
  start = Moment.epoch()
  Question {
    wording: gym_hours(),
    opened_by: "Meg",
    opened_at: start,
    closes_at: start + 1h,
    zone: :perth,
  }
}

fn force_open(edit current: State, id: Str) {
  current.questions.put(id, gym_question())
  for voter_id in ["ann", "bo"] { current.voters.put((id, voter_id), voter(9)) }
}

// Returns whether the rules let `user_id` make this edit. Meg is the only manager.
fn is_allowed(user_id: Str, make_edit: fn(edit State)) -> Bool {
  is_allowed_from(sample_state(), user_id, make_edit)
}

fn is_allowed_from(before: State, user_id: Str, make_edit: fn(edit State)) -> Bool {
  role = if user_id == "meg" { Role.manager } else { Role.worker }
  var after = copy before, tx = saved_state.fake_tx(user_id, Moment.epoch(), role.rank())
  make_edit(edit after)
  saved_state.run_rules(before, after, edit tx)
  tx.broken_rule is none
}

test "only a manager can set someone else's name" {
  expect is_allowed(each("ann", "meg"), current => current.names.put("ann", "Ann"))
  expect not is_allowed("bo", current => current.names.put("ann", "Ann"))
}

test "only an admin can change a manager's or an admin's name, even their own" {
  (editor, holder) = (each(Role.manager, Role.admin), each(Role.worker, Role.manager, Role.admin))
  var tx = saved_state.fake_tx("meg", Moment.epoch(), editor.rank())
  id = members.add_account(edit tx, "ned", members.no_password(), database).id
  members.set_role(edit tx, id, holder.rank(), members.allowed_by_app(), database)
  var renaming = saved_state.fake_tx(each("meg", id), Moment.epoch(), editor.rank())
  renaming.members = tx.members

  var before = State {}
  before.names.put(id, "Ned")
  var after = copy before
  after.names.put(id, "Meg")
  saved_state.run_rules(before, after, edit renaming)
  expect (renaming.broken_rule is none) == (editor is :admin or holder is :worker)
}

test "only a manager can change a roster" {
  longer = saved_roster(28)
  expect is_allowed("meg", current => current.rosters.put("ann", longer))
  expect not is_allowed("ann", current => current.rosters.put(each("ann", "bo"), longer))
  expect not is_allowed("ann", current => current.rosters.remove("ann"))
}

test "only a manager can change the camp's settings" {
  expect is_allowed("meg", current => { current.camp_zone = :darwin })
  expect not is_allowed("ann", current => { current.camp_zone = :darwin })
  expect not is_allowed("ann", current => { current.camp_name = "Ann's" })
}

test "only a manager can disable someone" {
  expect is_allowed("meg", current => current.disabled.put("cy", Moment.epoch()))
  expect not is_allowed("bo", current => current.disabled.put("cy", Moment.epoch()))
}

test "only a manager can change a draft" {
  expect is_allowed("meg", current => current.drafts.put("1", SavedDraft { wording: gym_hours() }))
  expect not is_allowed("bo", current => current.drafts.put("1", SavedDraft {
    wording: gym_hours(),
  }))
}

test "only a manager can open a question" {
  expect is_allowed("meg", current => force_open(edit current, "menu"))
  expect not is_allowed("ann", current => force_open(edit current, "menu"))
}

test "a weight is the voter's rostered nights" {
  (id, nights) = each(("ann", 8), ("ann", 10), ("no roster", 9))
  expect not is_allowed("meg", current => {
    force_open(edit current, "menu")
    current.voters.put(("menu", id), voter(nights))
  })
}

test "weights are fixed at opening" {
  expect not is_allowed("meg", current => current.voters.remove(("gym", "ann")))

  // This weight would be right for Cy's roster, but it's too late.
  var before = sample_state()
  before.rosters.put("cy", saved_roster(14))
  expect not is_allowed_from(before, "meg", current => current.voters.put(("gym", "cy"), voter(9)))
}

test "everyone with a roster is on the roll, unless they're disabled" {
  expect not is_allowed("meg", current => {
    force_open(edit current, "menu")
    current.voters.remove(("menu", "bo"))
  })

  var before = sample_state()
  before.disabled.put("bo", Moment.epoch())
  expect not is_allowed_from(before, "meg", current => force_open(edit current, "menu"))
}

test "a question isn't opened at or after its closing time" {
  expect not is_allowed("meg", current => {
    force_open(edit current, "menu")
    current.questions.put("menu", Question { ..gym_question(), closes_at: Moment.epoch() })
  })
}

test "an open question is never reworded, extended or deleted" {
  reworded = Question { ..gym_question(), wording: Wording { ..gym_hours(), title: "Pool hours?" } }
  extended = Question { ..gym_question(), closes_at: Moment.epoch() + 2h }
  expect not is_allowed("meg", current => current.questions.put("gym", each(reworded, extended)))
  expect not is_allowed("meg", current => current.questions.remove("gym"))
}

fn force_ballot(edit current: State, question_id: Str, voter_id: Str, choice: Int) {
  current.ballots.put((question_id, voter_id), Private(voter_id, Ballot { choice }))
}

test "a ballot is cast by its own voter, who is on the roll, for one of the options" {
  expect is_allowed("ann", current => force_ballot(edit current, "gym", "ann", each(0, 2)))
  expect not is_allowed("ann", current => force_ballot(edit current, "gym", "ann", each(-1, 3)))
  expect not is_allowed("ann", current => force_ballot(edit current, "menu", "ann", 0))
  expect not is_allowed(each("bo", "meg"), current => force_ballot(edit current, "gym", "ann", 0))
  expect not is_allowed("cy", current => force_ballot(edit current, "gym", "cy", 0))
  expect not is_allowed("bo", current => current.ballots.put(("gym", "ann"), Private("bo", Ballot {
    choice: 0,
  })))
}

test "a ballot is never removed, or cast at or after the closing time" {
  var before = sample_state()
  force_ballot(edit before, "gym", "ann", 0)
  expect not is_allowed_from(
    before,
    each("ann", "meg"),
    current => current.ballots.remove(("gym", "ann")),
  )

  before.questions.put("gym", Question { ..gym_question(), closes_at: Moment.epoch() })
  expect not is_allowed_from(before, "ann", current => force_ballot(edit current, "gym", "ann", 1))
}

fn force_ending(edit current: State, ending: Ending?) {
  current.questions.put("gym", Question { ..gym_question(), ending })
}

test "a question is only counted early once everyone has voted" {
  var before = sample_state()
  early = Ending.counted_early(Moment.epoch())
  force_ballot(edit before, "gym", "ann", 0)
  expect not is_allowed_from(before, "meg", current => force_ending(edit current, early))

  // Bo's vote on another question doesn't make up the numbers.
  force_open(edit before, "gym2")
  force_ballot(edit before, "gym2", "bo", 0)
  expect not is_allowed_from(before, "meg", current => force_ending(edit current, early))
  force_ballot(edit before, "gym", "bo", 0)
  expect is_allowed_from(before, "meg", current => force_ending(edit current, early))
  expect not is_allowed_from(before, "bo", current => force_ending(edit current, early))
}

test "a question is only closed on time once that has come, and then can't end any other way" {
  expect not is_allowed(each("", "meg"), current => force_ending(edit current, :on_time))

  var before = sample_state()
  for id in ["ann", "bo"] { force_ballot(edit before, "gym", id, 0) }
  due = Question { ..gym_question(), closes_at: Moment.epoch() }
  before.questions.put("gym", due)
  closed = Question { ..due, ending: :on_time }
  expect is_allowed_from(before, "", current => current.questions.put("gym", closed))
  expect not is_allowed_from(before, "", current => current.questions.put("menu", closed))

  for ending in [Ending.counted_early(Moment.epoch()), :withdrawn(Moment.epoch(), "Meg", "No")] {
    ended = Question { ..due, ending }
    expect not is_allowed_from(before, "meg", current => current.questions.put("gym", ended))
  }
}

test "a question that has ended stays as it ended" {
  var before = sample_state()
  withdrawn = Ending.withdrawn(Moment.epoch(), "Meg", "Wrong dates")
  expect is_allowed_from(before, "meg", current => force_ending(edit current, withdrawn))

  force_ending(edit before, each(Ending.counted_early(Moment.epoch()), Ending.on_time))
  expect not is_allowed_from(
    before,
    "meg",
    current => force_ending(edit current, each(none, some(withdrawn))),
  )
  expect not is_allowed_from(before, "ann", current => force_ballot(edit current, "gym", "ann", 0))
}

// Closes Ann's account in the way that the mark says, but doesn't write the mark.
fn force_out(edit current: State, mark: ShutOut) {
  match mark {
    :disabled(at) => current.disabled.put("ann", at)
    :uninvited(_) => current.names.remove("ann")
  }
}

const marks: List<ShutOut> = [:disabled(Moment.epoch()), :uninvited(Moment.epoch())]

test "a shut-out is only recorded by a manager, and then stays on the roll" {
  var before = sample_state()
  shut_out = ShutOut.disabled(Moment.epoch())
  force_out(edit before, shut_out)
  expect is_allowed_from(before, "meg", current => current.shut_outs.put(("gym", "ann"), shut_out))
  expect not is_allowed_from(
    before,
    "bo",
    current => current.shut_outs.put(("gym", "ann"), shut_out),
  )

  before.shut_outs.put(("gym", "ann"), shut_out)
  expect not is_allowed_from(before, "meg", current => current.shut_outs.remove(("gym", "ann")))
}

test "a voter can't be shut out without a mark on each open roll that they're on" {
  var before = sample_state()
  before.names.put("ann", "Ann")
  force_open(edit before, "menu")
  mark = marks[each(0, 1)]
  marked: List<Text> = each([], ["gym"], ["menu"], ["gym", "menu"])
  is_taken = is_allowed_from(before, "meg", current => {
    force_out(edit current, mark)
    for id in marked { current.shut_outs.put((id, "ann"), mark) }
  })

  expect is_taken == (marked.size == 2)
}

test "a mark is only for someone who is shut out of an open roll, and says how and when" {
  var before = sample_state()
  for id in ["ann", "bo"] { before.names.put(id, id) }
  for mark in marks {
    expect not is_allowed_from(before, "meg", current => current.shut_outs.put(("gym", "bo"), mark))
  }

  force_out(edit before, marks[0])
  before.disabled.put("cy", Moment.epoch())
  force_open(edit before, "closed")
  before.questions.put("closed", Question { ..gym_question(), ending: :on_time })
  (question_id, voter_id, mark) = each(
    ("gym", "cy", marks[0]),
    ("closed", "ann", marks[0]),
    ("gym", "ann", marks[1]),
    ("gym", "ann", ShutOut.disabled(Moment.epoch() + 1h)),
  )

  expect not is_allowed_from(
    before,
    "meg",
    current => current.shut_outs.put((question_id, voter_id), mark),
  )
}

fn force_reminder(edit current: State, question_id: Str, at: Moment) {
  current.reminders.put(question_id, Reminder { by: "Meg", at, people: 2, is_exact: true })
}

test "only a manager saves a reminder, with the true time, and only for an open question" {
  now = Moment.epoch()
  expect is_allowed("meg", current => force_reminder(edit current, "gym", now))
  expect not is_allowed("ann", current => force_reminder(edit current, "gym", now))
  expect not is_allowed("meg", current => force_reminder(edit current, "gym", now - 1h))
  expect not is_allowed("meg", current => force_reminder(edit current, "menu", now))

  var before = sample_state()
  before.questions.put(
    "gym",
    each(
      Question { ..gym_question(), closes_at: now },
      Question { ..gym_question(), ending: :counted_early(now) },
    ),
  )
  expect not is_allowed_from(before, "meg", current => force_reminder(edit current, "gym", now))
}

test "a reminder is never removed, and is only replaced after 24 hours" {
  (now, age) = (Moment.epoch(), each(-48h, 1ms, 24h - 1ms, 24h))
  var before = sample_state()
  force_reminder(edit before, "gym", now - age)
  expect is_allowed_from(before, "meg", current => force_reminder(edit current, "gym", now))
    == (age == 24h)
  expect not is_allowed_from(before, "meg", current => current.reminders.remove("gym"))
}
