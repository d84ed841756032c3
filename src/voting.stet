// Casting a ballot.
import calls
import server/backend { Tx, User }
import server/private_rows { Private }
import ./access
import ./result_spec { revision_of }
import ./state { Ballot, State }

// `choice` is an option's position. A ballot has no weight of its own, since that's on the roll.
//
// `replacing` is the revision of the ballot that the voter was looking at, or 0 for a first vote.
// Without it, a vote that was held up on a phone would undo one that they cast after it.
export mutation cast(
  user: User,
  edit db: State,
  edit tx: Tx,
  question_id: Text,
  choice: Int,
  replacing: Int = 0,
) {
  // The rules would all hold if every ballot were refused, or saved for the wrong option.
  claim if (old db).is_valid() {
    succeeds
      == (access.may_vote(old db, (old tx).user_id, question_id, choice, (old tx).now)
        and replacing == revision_of(old db, (question_id, user.id)))
  }

  claim if succeeds {
    result_spec.choice_of(db, (question_id, (old tx).user_id)) == some(choice)
  }

  // So any other vote that was pressed on the same ballot, or on an older one, is now refused.
  claim if succeeds { revision_of(db, (question_id, (old tx).user_id)) > replacing }

  access.check_ballot(db, tx.user_id, question_id, choice, tx.now)
  if replacing != (access.own_ballot(db, user, question_id)?.revision else 0) {
    fail calls.invalid(
      "That wasn't saved, since another vote of yours arrived first. Check which one stands."
    )
  }

  ballot = Ballot { choice, revision: replacing + 1 }
  db.ballots.put((question_id, tx.user_id), Private(tx.user_id, ballot))
}
