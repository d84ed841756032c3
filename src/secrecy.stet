// Proves that what someone is sent doesn't depend on other people's secrets. Each function makes
// one call on two states that should look the same to its caller. Nothing runs this code, so add a
// function here for each new export that reads ballots.
import calls { Seen }
import server/backend { Now, Staff, Tx, User }
import server/private_rows { Private }
import ../share/wording { Reason }
import ./ending
import ./opening { Plan }
import ./questions { Posted, is_faithful }
import ./reminders
import ./result_spec { heads_for, nights_for }
import ./rosters
import ./state { Ballot, State }
import ./voting

// The two states may differ in the drafts, and in any ballots and rosters but the reader's own. All
// that has to agree is each question's turnout, and the totals of those that have been counted.
spec fn look_same(one: State, other: State, reader_id: Str) -> Bool {
  one.is_valid()
    and other.is_valid()
    and identical(other, State {
      ..one,
      ballots: other.ballots,
      rosters: other.rosters,
      drafts: other.drafts,
    })
    and identical(one.rosters.row(reader_id), other.rosters.row(reader_id))
    and every id: Text { question_looks_same(one, other, reader_id, id) }
}

spec fn question_looks_same(one: State, other: State, reader_id: Str, id: Str) -> Bool {
  identical(one.ballots.row((id, reader_id)), other.ballots.row((id, reader_id)))
    and one.ballots.count_in(:under(id)) == other.ballots.count_in(:under(id))
    and if is_counted(one, id) { have_same_totals(one, other, id) }
}

spec fn is_counted(db: State, id: Str) -> Bool {
  db.questions.row(id)?.ending is some(:counted_early(_)) | some(:on_time)
}

spec fn have_same_totals(one: State, other: State, id: Str) -> Bool {
  every option: Int {
    nights_for(one, id, option) == nights_for(other, id, option)
      and heads_for(one, id, option) == heads_for(other, id, option)
  }
}

// If `look_same` asked too much, the proofs below would say nothing. So this shows that it lets an
// uncounted ballot be for any other option, or be anyone else's who hasn't voted.
pub fn a_ballot_may_differ(
  edit db: State,
  reader_id: Str,
  id: Text,
  voter_id: Text,
  other_id: Text,
  choice: Int,
) -> ProofOnly<Bool> {
  proved require db.is_valid() and not is_counted(db, id)
  proved require voter_id != reader_id and db.ballots.row((id, voter_id)) is not none
  proved require other_id != reader_id and db.voters.row((id, other_id)) is not none
  proved require other_id == voter_id or db.ballots.row((id, other_id)) is none
  proved require db.questions.row(id) is some(it) and 0 <= choice < it.wording.options.size
  claim result

  spec was = db
  db.ballots.remove((id, voter_id))
  db.ballots.put((id, other_id), Private(other_id, Ballot { choice }))
  prove db.is_valid()
  prove every question_id: Text {
    if question_id != id { have_same_totals(was, db, question_id) }
  }

  prove every question_id: Text { question_looks_same(was, db, reader_id, question_id) }
  proof_only(look_same(was, db, reader_id))
}

// ## Queries

// A refusal is compared too, since it could name the secret.
type Outcome<T, E> = replied(T) | refused(E)

fn outcome<T, E>(call: fn() -> T fails E) -> Outcome<T, E> {
  :replied(call() catch refusal { return :refused(refusal) })
}

pub fn question_keeps_secrets(one: State, other: State, user: User, id: Text) -> ProofOnly<Bool>
    fails nothing {
  proved require look_same(one, other, user.id)
  claim result

  first = outcome(() => questions.one(user, one, id))
  second = outcome(() => questions.one(user, other, id))
  proof if first is :replied(a) and second is :replied(b) {
    only_one_is_faithful(one, other, user.id, a, b)
  }

  proof_only(identical(first, second))
}

pub fn list_keeps_secrets(one: State, other: State, user: User, page: Int) -> ProofOnly<Bool>
    fails nothing {
  proved require look_same(one, other, user.id)
  claim result

  first = outcome(() => questions.list(user, one, page))
  second = outcome(() => questions.list(user, other, page))
  proof if first is :replied(a) and second is :replied(b) {
    only_one_list_is_faithful(one, other, user.id, a.open, b.open)
    only_one_list_is_faithful(one, other, user.id, a.past, b.past)
  }

  proof_only(identical(first, second))
}

pub fn roll_keeps_secrets(one: State, other: State, user: User, id: Text) -> ProofOnly<Bool>
    fails nothing {
  proved require look_same(one, other, user.id)
  claim result

  first = outcome(() => questions.roll(user, one, id))
  second = outcome(() => questions.roll(user, other, id))
  proof_only(identical(first, second))
}

pub fn my_roster_keeps_secrets(one: State, other: State, user: User) -> ProofOnly<Bool>
    fails nothing {
  proved require look_same(one, other, user.id)
  claim result

  first = outcome(() => rosters.mine(user, one))
  second = outcome(() => rosters.mine(user, other))
  proof_only(identical(first, second))
}

// ## Mutations
// These have no result, so all that they could give away at once is in a refusal.

pub fn casting_keeps_secrets(
  edit one: State,
  edit other: State,
  user: User,
  edit tx: Tx,
  edit same_tx: Tx,
  id: Text,
  choice: Int,
  replacing: Int,
) -> ProofOnly<Bool> fails nothing {
  proved require look_same(one, other, user.id) and identical(tx, same_tx)
  claim result

  first = outcome(() => voting.cast(user, edit one, edit tx, id, choice, replacing: replacing))
  second =
    outcome(() => voting.cast(user, edit other, edit same_tx, id, choice, replacing: replacing))
  proof_only(identical(first, second))
}

pub fn withdrawing_keeps_secrets(
  edit one: State,
  edit other: State,
  staff: Staff,
  edit tx: Tx,
  edit same_tx: Tx,
  id: Text,
  reason: Reason,
) -> ProofOnly<Bool> fails nothing {
  proved require look_same(one, other, tx.user_id) and identical(tx, same_tx)
  claim result

  first = outcome(() => ending.withdraw(staff, edit one, edit tx, id, reason))
  second = outcome(() => ending.withdraw(staff, edit other, edit same_tx, id, reason))
  proof_only(identical(first, second))
}

// Whether everyone has voted is no secret, since the turnout shows it.
pub fn counting_keeps_secrets(
  edit one: State,
  edit other: State,
  staff: Staff,
  edit tx: Tx,
  edit same_tx: Tx,
  id: Text,
) -> ProofOnly<Bool> fails nothing {
  proved require look_same(one, other, tx.user_id) and identical(tx, same_tx)
  proved require one.has_everyone_voted(id) == other.has_everyone_voted(id)
  claim result

  first = outcome(() => ending.count_now(staff, edit one, edit tx, id))
  second = outcome(() => ending.count_now(staff, edit other, edit same_tx, id))
  proof_only(identical(first, second))
}

// The reminder's line is compared too, since its count could say whether a disabled person voted.
pub fn reminding_keeps_secrets(
  edit one: State,
  edit other: State,
  staff: Staff,
  edit tx: Tx,
  edit same_tx: Tx,
  id: Text,
) -> ProofOnly<Bool> fails nothing {
  proved require look_same(one, other, tx.user_id) and identical(tx, same_tx)
  claim result

  first = outcome(() => reminders.send(staff, edit one, edit tx, id))
  second = outcome(() => reminders.send(staff, edit other, edit same_tx, id))
  first_line = outcome(() => reminders.latest(staff, one, id))
  second_line = outcome(() => reminders.latest(staff, other, id))
  proof_only(identical(first, second) and identical(first_line, second_line))
}

// A manager may see the rosters and the drafts, so here only the ballots differ.
pub fn opening_keeps_secrets(
  edit one: State,
  edit other: State,
  staff: Staff,
  edit tx: Tx,
  edit same_tx: Tx,
  seen: Seen<Plan>,
) -> ProofOnly<Bool> fails nothing {
  proved require look_same(one, other, tx.user_id) and identical(tx, same_tx)
  proved require identical(one.rosters, other.rosters) and identical(one.drafts, other.drafts)
  claim result

  first = outcome(() => opening.open(staff, edit one, edit tx, seen))
  second = outcome(() => opening.open(staff, edit other, edit same_tx, seen))
  proof_only(identical(first, second))
}

// ## Lemmas

proof fn only_one_is_faithful(
  one: State,
  other: State,
  reader_id: Str,
  first: Posted,
  second: Posted,
) {
  require look_same(one, other, reader_id), first.id == second.id
  require is_faithful(first, one, reader_id), is_faithful(second, other, reader_id)
  claim identical(first, second)

  prove identical(first.mine, second.mine)
}

proof fn only_one_list_is_faithful(
  one: State,
  other: State,
  reader_id: Str,
  first: [Posted],
  second: [Posted],
) {
  require look_same(one, other, reader_id), first.size == second.size
  require every i in 0..first.size { first[i].id == second[i].id }
  require every shown in first { is_faithful(shown, one, reader_id) }
  require every shown in second { is_faithful(shown, other, reader_id) }
  claim identical(first, second)
}
