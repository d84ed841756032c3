// What a question's result has to be, for the claims in access.stet and questions.stet. It shares
// no code with the count that it checks.
import server/private_rows
import ../share/tally { Total, Vote }
import ./state { State }

// The option that a voter's saved ballot is for, or none if they haven't voted.
pub spec fn choice_of(db: State, key: (Text, Text)) -> Int? {
  sealed = try db.ballots.row(key)
  sealed.read(private_rows.read_as(sealed.owner))?.choice
}

// This is 0 if they haven't voted.
pub spec fn revision_of(db: State, key: (Text, Text)) -> Int {
  sealed = db.ballots.row(key) else return 0
  sealed.read(private_rows.read_as(sealed.owner))?.revision else 0
}

// The weights, on this question's roll, of just those who chose the option.
pub spec fn nights_for(db: State, question_id: Str, option: Int) -> Int {
  db.voters.entries().sum(((key, voter)) => {
    if key.0 == question_id and choice_of(db, key) == some(option) { voter.nights } else { 0 }
  })
}

pub spec fn heads_for(db: State, question_id: Str, option: Int) -> Int {
  db.voters.entries()
    .count(((key, _)) => key.0 == question_id and choice_of(db, key) == some(option))
}

pub spec fn is_result(db: State, question_id: Str, totals: [Total]) -> Bool {
  db.questions.row(question_id)?.wording.options.size == some(totals.size)
    and every option, total in totals {
      total.nights == nights_for(db, question_id, option)
        and total.heads == heads_for(db, question_id, option)
    }
}

// ## Lemmas
// The count goes through the ballots, and the sums above go through the roll. These show that both
// reach the same people.

spec fn has_voted(db: State, question_id: Str, key: (Text, Text)) -> Bool {
  key.0 == question_id and db.ballots.row(key) is not none
}

// `keys` are those of all of a question's ballots, in order, and each is on the roll.
pub spec fn lists_ballots(db: State, question_id: Str, keys: [(Text, Text)]) -> Bool {
  (every i in 1..keys.size { keys[i - 1] < keys[i] })
    and (every key in keys {
      has_voted(db, question_id, key) and db.voters.row(key) is not none
    })
    and (every key: (Text, Text) {
      if has_voted(db, question_id, key) { keys.has(key) }
    })
}

proof fn ballots_follow_roll(db: State, question_id: Str, keys: [(Text, Text)]) {
  require lists_ballots(db, question_id, keys)
  claim identical(
    keys,
    db.voters.entries().map(entry => entry.0).filter(key => has_voted(db, question_id, key)),
  )

  roll = db.voters.entries().map(entry => entry.0)
  prove roll.strictly_sorted((a, b) => a < b)
  voted = roll.filter(key => has_voted(db, question_id, key))
  prove every key in keys { roll.has(key) }
  prove every key in keys { voted.has(key) }
  prove every key in voted { keys.has(key) }
  same_members_sorted(keys, voted, (a, b) => a < b)
}

proof fn ballots_add_up(db: State, question_id: Str, keys: [(Text, Text)], option: Int) {
  require lists_ballots(db, question_id, keys)
  claim nights_for(db, question_id, option)
    == keys.sum(key => if choice_of(db, key) == some(option) {
      db.voters.row(key)?.nights else 0
    } else {
      0
    })

  claim heads_for(db, question_id, option) == keys.count(key => choice_of(db, key) == some(option))

  ballots_follow_roll(db, question_id, keys)
}

pub proof fn votes_add_up(db: State, question_id: Str, keys: [(Text, Text)], votes: [Vote]) {
  require lists_ballots(db, question_id, keys), votes.size == keys.size
  require every i in 0..keys.size {
    choice_of(db, keys[i]) == some(votes[i].choice)
      and db.voters.row(keys[i])?.nights == votes[i].nights
  }

  claim every option: Int {
    nights_for(db, question_id, option)
        == votes.sum(vote => if vote.choice == option { vote.nights } else { 0 })
      and heads_for(db, question_id, option) == votes.count(vote => vote.choice == option)
  } by {
    ballots_add_up(db, question_id, keys, option)
  }
}
