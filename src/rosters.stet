// Managers record everyone's rosters, and each worker can read their own.
import calls { Edit }
import server/backend { Staff, Tx, User }
import ../share/roster { Roster }
import ../share/roster_form { RosterForm }
import ./access
import ./account
import ./state { SavedRoster, State }

pub data Recorded { roster: Roster, changed_by: Text, changed_at: Moment }

// `roster` is blank if none has been recorded.
pub data Worker { key id: Text, name: Text, roster: Roster }

export query mine(user: User, db: State) -> Recorded? {
  saved = try access.own_roster(db, user)
  changed_by = account.name_of(db, saved.changed_by)
  Recorded { roster: saved.roster, changed_by, changed_at: saved.changed_at }
}

export query one(_: Staff, db: State, id: Text) -> Worker { find_worker(db, id) }

// Leaves out those whose accounts are disabled.
export query everyone(_: Staff, db: State) -> List<Worker> {
  ids = db.names.all().keys().filter(id => not db.disabled.has(id))
  ids.map(id => find_worker(db, id))
}

export mutation save(
  _: Staff,
  edit db: State,
  edit tx: Tx,
  id: Text,
  change: Edit<RosterForm>,
) -> RosterForm {
  typed = change.over(RosterForm.of(find_worker(db, id).roster))
  record(edit db, tx, id, typed.roster())
  typed
}

// Saving a blank roster removes it, which leaves that person off the rolls of later questions.
pub fn record(edit db: State, tx: Tx, id: Str, roster: Roster) {
  if roster.is_blank() {
    db.rosters.remove(id)
  } else {
    db.rosters.put(id, SavedRoster { roster, changed_by: tx.user_id, changed_at: tx.now })
  }
}

fn find_worker(db: State, id: Str) -> Worker {
  name = db.names.get(id) else fail calls.not_found("That person isn't on the camp's list.")
  Worker { id, name, roster: db.roster_of(id) }
}
