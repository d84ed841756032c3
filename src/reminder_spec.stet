// Who is due a reminder, and what its count has to be, for the proofs about reminders.stet.
import server/members { Members }
import ./reminders { count_due }
import ./state { State }

pub spec fn is_due(db: State, accounts: Members, question_id: Str, voter_id: Str) -> Bool {
  db.voters.row((question_id, voter_id)) is not none
    and db.ballots.row((question_id, voter_id)) is none
    and accounts.get(voter_id) is some(account)
    and not account.disabled
}

// Voting takes a password, and an account that has had one is never removed.
spec fn voters_have_accepted(db: State, accounts: Members) -> Bool {
  every key: (Text, Text) {
    if db.ballots.row(key) is not none { accounts.get(key.1) is some(it) and not it.invited }
  }
}

// The count is never too low, and it's just right if it says so, or if nobody on the roll is
// disabled.
pub proof fn count_is_true(db: State, accounts: Members, id: Str) {
  require db.is_valid(), voters_have_accepted(db, accounts)
  require db.voters.keys_in(:under(id)) returns _, db.ballots.keys_in(:under(id)) returns _
  require count_due(db, accounts, id) returns _

  spec roll = db.voters.keys_in(:under(id))
  spec due = roll.count(key => is_due(db, accounts, id, key.1))
  claim count_due(db, accounts, id).most >= due
  claim if count_due(db, accounts, id).is_exact { count_due(db, accounts, id).most == due }
  claim if every key in roll { accounts.get(key.1)?.disabled != true } {
    count_due(db, accounts, id).is_exact
  }

  // The turnout counts the ballots, and `due` goes through the roll. Both reach the same people.
  cast = db.ballots.keys_in(:under(id))
  voted = roll.filter(key => db.ballots.row(key) is not none)
  prove roll.strictly_sorted((a, b) => a < b)
  prove every key in cast { roll.has(key) }
  prove every key in cast { voted.has(key) }
  prove every key in voted { cast.has(key) }
  same_members_sorted(cast, voted, (a, b) => a < b)
  prove db.ballots.count_in(:under(id)) == roll.count(key => db.ballots.row(key) is not none)
  due_or_voted(db, accounts, id, roll)
}

// Everyone who is enabled is either due or has voted, and any other voter has been disabled.
proof fn due_or_voted(db: State, accounts: Members, id: Str, keys: [(Text, Text)]) {
  require voters_have_accepted(db, accounts)
  require every key in keys { key.0 == id and db.voters.row(key) is not none }

  spec due = keys.count(key => is_due(db, accounts, id, key.1))
  spec voted = keys.count(key => db.ballots.row(key) is not none)
  spec enabled = keys.count(key => accounts.get(key.1)?.disabled == false)
  spec shut_out =
    keys.count(key => accounts.get(key.1) is some(it) and it.disabled and not it.invited)
  claim due <= enabled <= due + voted <= enabled + shut_out

  if keys.size > 0 { due_or_voted(db, accounts, id, keys[..keys.size - 1]) }
}
