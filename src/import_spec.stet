// What it means for an import to save what its preview showed, for the claims in spreadsheet.stet.
import ../share/roster { Roster }
import ./import_plan { Step }
import ./state { State }

// What a step showed of someone who is listed is so.
pub spec fn is_true_of(step: Step, db: State) -> Bool {
  match step {
    :invite(_) => true
    :change(id, shown, _) | :keep(id, shown) => db.names.row(id) is not none
      and db.disabled.row(id) is none
      and (db.rosters.row(id)?.roster else Roster {}).has_same_entries(shown)
    :skip(id) => db.disabled.row(id) is not none
  }
}

// The person with this id went from `before` to `after` as the step said.
pub spec fn is_saved(step: Step, name: Text, id: Text, before: State, after: State) -> Bool {
  match step {
    :invite(roster) => before.names.row(id) is none
      and after.names.row(id) == some(name)
      and has_roster(after, id, roster)
    :change(shown_id, _, roster) => id == shown_id
      and after.names.row(id) == before.names.row(id)
      and has_roster(after, id, roster)
    :keep(shown_id, _) | :skip(shown_id) => id == shown_id and is_left_alone(id, before, after)
  }
}

// A blank roster has no row, which is what keeps someone off later rolls.
spec fn has_roster(db: State, id: Text, roster: Roster) -> Bool {
  if roster == Roster {} {
    db.rosters.row(id) is none
  } else {
    db.rosters.row(id) is some(saved) and has_entries_of(saved.roster, roster)
  }
}

// All but what a preview doesn't show: the entries' ids, and the order of leave and extra nights.
pub spec fn has_entries_of(saved: Roster, shown: Roster) -> Bool {
  saved.rotations.map(it => (it.fly_in, it.swings))
      == shown.rotations.map(it => (it.fly_in, it.swings))
    and is_permutation(
      saved.changes.map(it => (it.kind, it.dates)),
      shown.changes.map(it => (it.kind, it.dates)),
    )
    and saved.last_night == shown.last_night
}

// This includes who last changed their roster, and when.
pub spec fn is_left_alone(id: Text, before: State, after: State) -> Bool {
  identical(after.names.row(id), before.names.row(id))
    and identical(after.rosters.row(id), before.rosters.row(id))
}
