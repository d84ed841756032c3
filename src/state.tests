// These tests break each rule in `State.rules` on purpose. The mutations never do, so nothing else
// would notice if a rule were weakened or removed.
import ../share/roster { NightsIn, repeating }
import ./drafts { gym_hours }

fn saved_roster(nights_in: NightsIn) -> SavedRoster {
  roster = repeating(nights_in, 7, "2027-03-01")
  SavedRoster { roster, changed_by: "meg", changed_at: Moment.epoch() }
}

// Ann is in camp for 24 nights of March.
fn sample_state() -> State {
  var sample = State {}
  sample.rosters.put("ann", saved_roster(14))
  sample
}

// Returns whether the rules let `user_id` make this edit. Meg is the only manager.
fn is_allowed(user_id: Str, make_edit: fn(edit State)) -> Bool {
  before = sample_state()
  role = if user_id == "meg" { Role.manager } else { Role.worker }
  var after = copy before, tx = saved_state.fake_tx(user_id, Moment.epoch(), role.rank())
  make_edit(edit after)
  saved_state.run_rules(before, after, edit tx)
  tx.broken_rule is none
}

test "only a manager can set someone else's name" {
  expect is_allowed(each("ann", "meg"), current => current.names.put("ann", "Ann"))
  expect not is_allowed("bo", current => current.names.put("ann", "Ann"))
}

test "only a manager can change a roster" {
  longer = saved_roster(28)
  expect is_allowed("meg", current => current.rosters.put("ann", longer))
  expect not is_allowed("ann", current => current.rosters.put(each("ann", "bo"), longer))
  expect not is_allowed("ann", current => current.rosters.remove("ann"))
}

test "only a manager can change the camp's settings" {
  expect is_allowed("meg", current => { current.camp_zone = :darwin })
  expect not is_allowed("ann", current => { current.camp_zone = :darwin })
  expect not is_allowed("ann", current => { current.camp_name = "Ann's" })
}

test "only a manager can disable someone" {
  expect is_allowed("meg", current => current.disabled.put("ann", Moment.epoch()))
  expect not is_allowed("bo", current => current.disabled.put("ann", Moment.epoch()))
}

test "only a manager can change a draft" {
  expect is_allowed("meg", current => current.drafts.put("1", SavedDraft { wording: gym_hours() }))
  expect not is_allowed("bo", current => current.drafts.put("1", SavedDraft {
    wording: gym_hours(),
  }))
}
