// Who may see and do what. An export that takes `Staff` is for managers. The others get their rows
// from these functions, and don't test the user themselves.
import calls
import server/backend { User }
import server/private_rows { Private }
import ../share/tally { Total, Vote }
import ../share/words
import ./result_spec { choice_of, is_result }
import ./roles { Role }
import ./state { Ballot, Question, SavedRoster, State, Voter }

// A roster says when someone's house is empty, so a worker sees only their own.
pub fn own_roster(db: State, user: User) -> SavedRoster? { db.rosters.get(user.id) }

// A question says who opened or withdrew it by name alone, so those names are left to admins.
pub fn may_rename(staff_rank: Int, holder_rank: Int) -> Bool {
  staff_rank >= Role.admin.rank() or holder_rank < Role.manager.rank()
}

// Everyone in the camp may see a question once it has been opened.
pub fn question(db: State, id: Str) -> Question {
  db.questions.get(id) else fail calls.not_found("There's no such question.")
}

pub spec fn is_voting_on(db: State, id: Str, now: Moment) -> Bool {
  db.questions.row(id) is some(it) and it.ending is none and now < it.closes_at
}

// For anything that can only be done while voting is open.
pub fn open_question(db: State, id: Str, now: Moment) -> Question {
  asked = question(db, id)
  if asked.is_withdrawn() { fail calls.invalid("That question has been withdrawn.") }
  if not asked.is_open(now) { fail calls.invalid("Voting has closed.") }
  asked
}

// Returns none if the user isn't on the question's roll.
pub fn own_place(db: State, user: User, question_id: Str) -> Voter? {
  db.voters.get((question_id, user.id))
}

// Returns none if the user hasn't voted.
pub fn own_ballot(db: State, user: User, question_id: Str) -> Ballot? {
  sealed = try db.ballots.get((question_id, user.id))
  copy try sealed.read(private_rows.read_as(user.id))
}

pub spec fn may_vote(db: State, user_id: Str, question_id: Str, choice: Int, now: Moment) -> Bool {
  is_voting_on(db, question_id, now)
    and db.voters.row((question_id, user_id)) is not none
    and db.questions.row(question_id) is some(it)
    and 0 <= choice < it.wording.options.size
}

// Fails, with the reason, unless this ballot may be cast.
pub fn check_ballot(db: State, user_id: Str, question_id: Str, choice: Int, now: Moment) {
  claim succeeds == may_vote(db, user_id, question_id, choice, now)

  asked = open_question(db, question_id, now)
  if not db.voters.has((question_id, user_id)) { fail calls.forbidden(words.not_on_roll) }

  if not (0 <= choice < asked.wording.options.size) {
    fail calls.invalid("Choose one of the options.")
  }
}

// This is the only way to anyone else's ballot. It gives just the totals, and only once the end of
// voting has been saved.
pub fn totals(db: State, question_id: Str) -> List<Total>? {
  claim (result is not none)
    == (db.questions.row(question_id)?.ending is some(:counted_early(_)) | some(:on_time))

  // Each option gets the weights and the heads of just those on the roll who chose it.
  claim if result is some(counted) { is_result(db, question_id, counted) }

  // Every ballot on the question is counted once.
  claim if result is some(counted) {
    counted.sum(total => total.heads) == db.ballots.count_in(:under(question_id))
  }

  asked = try db.questions.get(question_id)
  if asked.ending is none or asked.is_withdrawn() { return none }
  cast = db.ballots.all().under(question_id).to_list()
  votes = cast.map(((key, sealed)) => unseal(db, key, sealed))

  // Each vote is one ballot, and the ballots are those of the people on the roll who voted.
  spec keys = cast.map(row => row.0)
  prove result_spec.lists_ballots(db, question_id, keys)
  proof result_spec.votes_add_up(db, question_id, keys, votes)
  tally.count(asked.wording.options.size, votes)
}

fn unseal(db: State, key: (Text, Text), sealed: Private<Ballot>) -> Vote {
  // The weight comes from the roll, and never from today's roster.
  claim db.voters.row(key)?.nights == result.nights
  claim if identical(db.ballots.row(key), some(sealed)) {
    choice_of(db, key) == some(result.choice)
  }

  ballot = sealed.read(private_rows.read_as(sealed.owner)) else panic("that's its owner")
  nights = db.voters.read(key, voter => voter.nights) else panic("only those on the roll can vote")
  Vote { choice: ballot.choice, nights }
}
