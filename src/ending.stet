// The three ways that a question ends. A manager can choose two of them, without seeing any totals.
import calls
import server/backend { Staff, Tx }
import server/jobs
import ../share/wording { Reason }
import ./access { is_voting_on }
import ./account
import ./state { Question, State, database }

// Runs until the server stops. After a start, it catches up on any closing times that it missed.
pub fn close_when_due() {
  jobs.when_due(database, db => db.questions.times(it => it.closing), close)
}

fn close(edit db: State, edit tx: Tx, id: Str) {
  question = db.questions.get(id) else panic("a question that's due is there")

  // If the clock has just been set back, this is tried again.
  if question.ending is not none or tx.now < question.closes_at { return }
  tx.allow_when_full()
  db.questions.put(id, Question { ..question, ending: :on_time })
}

// Nobody is cut off by this, since it waits for the last ballot.
export mutation count_now(_: Staff, edit db: State, edit tx: Tx, id: Text) {
  claim succeeds == (is_voting_on(old db, id, (old tx).now) and (old db).has_everyone_voted(id))
  claim if succeeds {
    db.questions.row(id)?.ending == some(:counted_early((old tx).now))
  }

  question = access.open_question(db, id, tx.now)
  if not db.has_everyone_voted(id) {
    fail calls.invalid("Voting stays open until everyone has voted, or until its closing time.")
  }

  db.questions.put(id, Question { ..question, ending: :counted_early(tx.now) })
}

// The question stays on show with its reason, and its ballots are never counted.
export mutation withdraw(_: Staff, edit db: State, edit tx: Tx, id: Text, reason: Reason) {
  claim succeeds == is_voting_on(old db, id, (old tx).now)
  claim if succeeds {
    db.questions.row(id)?.ending is some(:withdrawn(_, _, given)) and given == reason
  }

  question = access.open_question(db, id, tx.now)
  by = account.name_of(db, tx.user_id)
  db.questions.put(id, Question { ..question, ending: :withdrawn(tx.now, by, reason) })
}
