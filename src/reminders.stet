// Chasing those who haven't voted. A manager sends a reminder without learning who gets it.
import calls
import time { Date }
import server/backend { Staff, Tx }
import server/members { Members }
import ./access
import ./account
import ./camp_clock
import ./notices
import ./reminder_spec { is_due }
import ./state { Reminder, State }

const time_between_reminders = 24h

// `day` is on the camp's clock. Unless `is_exact`, `people` is only the most that were due a mail.
pub data Sent { by: Text, day: Date, people: Int, is_exact: Bool }

export query latest(_: Staff, db: State, id: Text) -> Sent? {
  Reminder { by, at, people, is_exact } = try db.reminders.get(id)
  Sent { by, day: camp_clock.today(db.camp_zone, at), people, is_exact }
}

export mutation send(_: Staff, edit db: State, edit tx: Tx, id: Text) {
  claim identical(db, State { ..old db, reminders: db.reminders })

  spec now = (old tx).now
  spec count = count_due(old db, (old tx).members, id)
  spec is_too_soon = (old db).reminders.row(id) is some(last) and now < last.at + 24h
  claim succeeds == (access.is_voting_on(old db, id, now) and count.most > 0 and not is_too_soon)
  claim if succeeds {
    db.reminders.row(id) is some(it)
      and it.at == now
      and it.people == count.most
      and it.is_exact == count.is_exact
  }

  // `State.rules` keeps the saved reminders apart, and these tie the mail to a saved one.
  claim notices.queue_reminders.calls.size == if succeeds { 1 } else { 0 }
  claim before notices.queue_reminders(_, question_id, voter_ids) {
    question_id == id and voter_ids.all_distinct(it => it) and every voter_id: Text {
      voter_ids.has(voter_id) == is_due(old db, (old tx).members, id, voter_id)
    }
  }

  question = access.open_question(db, id, tx.now)
  due = count_due(db, tx.members, id)
  if due.most <= 0 {
    fail calls.invalid("There's nobody to remind. Everyone who can vote has voted.")
  }

  if db.reminders.get(id) is some(last) and tx.now < last.at + time_between_reminders {
    next = last.at + time_between_reminders
    when = camp_clock.describe(db.camp_zone, next)
    advice: Text = if next < question.closes_at {
      "The next can go on {when}."
    } else {
      "The next could go on {when}, but voting will have closed."
    }

    fail calls.invalid("{last.by} sent a reminder less than 24 hours ago. {advice}")
  }

  by = account.name_of(db, tx.user_id)
  db.reminders.put(id, Reminder { by, at: tx.now, people: due.most, is_exact: due.is_exact })
  notices.queue_reminders(edit tx, id, who_is_due(db, tx.members, id))
}

fn who_is_due(db: State, accounts: Members, id: Str) -> List<Text> {
  claim result.all_distinct(it => it)
  claim every voter_id: Text { result.has(voter_id) == is_due(db, accounts, id, voter_id) }

  keys = db.voters.keys_in(:under(id))
  roll = keys.map(key => key.1)
  prove every i in 0..keys.size { keys[i] == (Text(id), roll[i]) }
  prove roll.all_distinct(it => it)
  prove every voter_id: Text {
    if db.voters.row((id, voter_id)) is not none { keys.has((id, voter_id)) }
  }

  prove every voter_id: Text {
    roll.has(voter_id) == (db.voters.row((id, voter_id)) is not none)
  }

  roll.filter(voter_id => is_enabled(accounts, voter_id) and not db.ballots.has((id, voter_id)))
}

// Withdrawing an invitation removes its account.
fn is_enabled(accounts: Members, id: Str) -> Bool { accounts.get(id)?.disabled == false }

// The most people that can be due a mail, and whether just that many are.
pub data DueCount { most: Int, is_exact: Bool }

// This goes by the turnout, and not by whose ballots there are. Otherwise a manager could disable
// someone, send a reminder, and tell from its count or its refusal whether they had voted.
pub fn count_due(db: State, accounts: Members, id: Str) -> DueCount {
  roll = db.voters.keys_in(:under(id))
  turnout = db.ballots.count_under(id)
  enabled = roll.count(key => is_enabled(accounts, key.1))

  // Someone who never accepted their invitation can't have voted, which is no secret.
  may_have_voted =
    roll.count(key => accounts.get(key.1) is some(it) and it.disabled and not it.invited)
  most = min(enabled, enabled + may_have_voted - turnout)
  fewest = max(0, enabled - turnout)
  DueCount { most, is_exact: most == fewest }
}
