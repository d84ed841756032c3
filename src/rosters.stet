// Managers record everyone's rosters, and each worker can read their own.
import calls { Edit }
import server/backend { Staff, Tx, User }
import ../share/roster { Roster }
import ./access
import ./account
import ./state { SavedRoster, State }

pub data Recorded { roster: Roster, changed_by: Text, changed_at: Moment }

fn recorded(db: State, saved: SavedRoster) -> Recorded {
  changed_by = account.name_of(db, saved.changed_by)
  Recorded { roster: saved.roster, changed_by, changed_at: saved.changed_at }
}

export query mine(user: User, db: State) -> Recorded? {
  access.own_roster(db, user).map(saved => recorded(db, saved))
}

// A roster of none leaves someone off the rolls of later questions.
export mutation save(
  _: Staff,
  edit db: State,
  edit tx: Tx,
  id: Text,
  change: Edit<Roster?>,
) -> Roster? {
  if not db.names.has(id) {
    fail calls.not_found("That person's invitation was withdrawn.")
  }

  typed = change.over(db.rosters.get(id)?.roster)
  if typed is some(roster) {
    db.rosters.put(id, SavedRoster { roster, changed_by: tx.user_id, changed_at: tx.now })
  } else {
    db.rosters.remove(id)
  }

  typed
}
