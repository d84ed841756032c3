// The two ways to end a question before its closing time. A manager chooses either one without
// seeing any totals.
import calls
import server/backend { Staff, Tx }
import ../share/wording { Reason }
import ./access
import ./account
import ./state { Question, State }

// Nobody is cut off by this, since it waits for the last ballot.
export mutation count_now(_: Staff, edit db: State, edit tx: Tx, id: Text) {
  question = access.open_question(db, id, tx.now)
  if not db.has_everyone_voted(id) {
    fail calls.invalid("Voting stays open until everyone has voted, or until its closing time.")
  }

  db.questions.put(id, Question { ..question, ending: :counted_early(tx.now) })
}

// The question stays on show with its reason, and its ballots are never counted.
export mutation withdraw(_: Staff, edit db: State, edit tx: Tx, id: Text, reason: Reason) {
  question = access.open_question(db, id, tx.now)
  by = account.name_of(db, tx.user_id)
  db.questions.put(id, Question { ..question, ending: :withdrawn(tx.now, by, reason) })
}
