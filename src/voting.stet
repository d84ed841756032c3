// Casting a ballot.
import server/backend { Tx, User }
import server/private_rows { Private }
import ./access
import ./result_spec
import ./state { Ballot, State }

// `choice` is an option's position. Voting again replaces the earlier ballot. A ballot has no
// weight of its own, since that's on the roll.
export mutation cast(_: User, edit db: State, edit tx: Tx, question_id: Text, choice: Int) {
  // The rules would all hold if every ballot were refused, or saved for the wrong option.
  claim succeeds == access.may_vote(old db, (old tx).user_id, question_id, choice, (old tx).now)
  claim if succeeds {
    result_spec.choice_of(db, (question_id, (old tx).user_id)) == some(choice)
  }

  access.check_ballot(db, tx.user_id, question_id, choice, tx.now)
  db.ballots.put((question_id, tx.user_id), Private(tx.user_id, Ballot { choice }))
}
