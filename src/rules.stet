// The longer tests in `State.rules`. Each compares the saved data before a change with that after
// it.
import server/members
import server/private_rows
import ./roles { Role }
import ./state { Question, State }

// The change touches nothing that's for managers to change. Closing a question on time is the
// server's job, and `endings_are_fair` says when it may.
pub fn leaves_camp_alone(before: State, after: State) -> Bool {
  after.camp_name == before.camp_name
    and after.camp_zone == before.camp_zone
    and after.disabled.all_changes(before.disabled, (_, _, _) => false)
    and after.rosters.all_changes(before.rosters, (_, _, _) => false)
    and after.drafts.all_changes(before.drafts, (_, _, _) => false)
    and after.questions.all_changes(before.questions, (_, _, it) => it?.ending is some(:on_time))
    and after.shut_outs.all_changes(before.shut_outs, (_, _, _) => false)
    and after.reminders.all_changes(before.reminders, (_, _, _) => false)
}

// Nobody who is a manager or an admin has their name replaced. A name is only added or removed
// along with its account.
pub fn keeps_staff_names(before: State, after: State, accounts: members.Members) -> Bool {
  after.names.all_changes(before.names, (id, old_name, new_name) => {
    if old_name is none or new_name is none { return true }
    accounts.get(id) is some(account) and account.role < Role.manager.rank()
  })
}

// Each weight that's saved is the count of that voter's rostered nights in the question's dates.
// Nobody who is disabled gets one.
pub fn weights_are_exact(before: State, after: State) -> Bool {
  after.voters.all_changes(before.voters, ((question_id, voter_id), _, new_voter) => {
    voter = new_voter else return true
    question = after.questions.get(question_id) else return false
    saved = before.rosters.get(voter_id) else return false
    not before.disabled.has(voter_id)
      and voter.roster == saved.roster
      and voter.nights == saved.roster.nights_within(question.wording.dates)
  })
}

// A roll is only written by the change that opens its question.
pub fn rolls_are_fixed(before: State, after: State) -> Bool {
  after.voters.all_changes(before.voters, ((question_id, _), _, _) => {
    not before.questions.has(question_id)
  })
}

// A new question's roll has everyone with a roster, apart from those who are disabled.
pub fn rolls_are_complete(before: State, after: State) -> Bool {
  after.questions.all_changes(before.questions, (question_id, old_question, _) => {
    if old_question is not none { return true }
    before.rosters.all()
      .keys()
      .all(id => before.disabled.has(id) or after.voters.has((question_id, id)))
  })
}

// Disabling someone, or taking them off the camp's list, marks each open roll that they're on.
pub fn shut_outs_are_marked(before: State, after: State, now: Moment) -> Bool {
  after.disabled.all_changes(before.disabled, (id, _, since) => {
    since is none or is_marked_on_open_rolls(after, id, now)
  })
    and after.names.all_changes(before.names, (id, _, name) => {
      name is not none or is_marked_on_open_rolls(after, id, now)
    })
}

fn is_marked_on_open_rolls(db: State, voter_id: Str, now: Moment) -> Bool {
  db.questions.all().to_list().all(((question_id, question)) => {
    key = (question_id, Text(voter_id))
    not question.is_open(now) or not db.voters.has(key) or db.shut_outs.has(key)
  })
}

// A mark says what happened to someone on an open roll, and when.
pub fn marks_are_true(before: State, after: State, now: Moment) -> Bool {
  after.shut_outs.all_changes(before.shut_outs, ((question_id, voter_id), _, new_mark) => {
    mark = new_mark else return true
    question = after.questions.get(question_id) else return false
    question.is_open(now) and after.voters.has((question_id, voter_id)) and match mark {
      :disabled(at) => at == now and after.disabled.has(voter_id)
      :uninvited(at) => at == now and not after.names.has(voter_id)
    }
  })
}

// A question is never deleted, and only its ending can change.
pub fn questions_are_fixed(before: State, after: State) -> Bool {
  after.questions.all_changes(before.questions, (_, old_question, new_question) => {
    was = old_question else return true
    question = new_question else return false
    question == Question { ..was, ending: question.ending }
  })
}

// A question ends once. Before its closing time it can be withdrawn, or counted if everyone has
// voted, and from then on it can only be closed.
pub fn endings_are_fair(before: State, after: State, now: Moment) -> Bool {
  after.questions.all_changes(before.questions, (id, old_question, new_question) => {
    question = new_question else return true
    was = old_question else return question.is_open(now)
    was.ending is none and match question.ending {
      some(:withdrawn(_, _, _)) => now < was.closes_at
      some(:counted_early(_)) => now < was.closes_at and before.has_everyone_voted(id)
      some(:on_time) => now >= was.closes_at
      none => false
    }
  })
}

// A ballot is never removed. It's only saved by its own voter, who is on the roll, while the
// question is open, and for one of its options.
pub fn ballots_are_valid(before: State, after: State, user_id: Str, now: Moment) -> Bool {
  after.ballots.all_changes(before.ballots, ((question_id, voter_id), _, new_ballot) => {
    sealed = new_ballot else return false
    ballot = sealed.read(private_rows.read_as(user_id)) else return false
    question = before.questions.get(question_id) else return false
    voter_id == user_id
      and before.voters.has((question_id, voter_id))
      and question.is_open(now)
      and 0 <= ballot.choice < question.wording.options.size
  })
}

// A reminder is saved with the true time, while its question is open, and at least 24 hours after
// the one that it replaces. It's never removed, since that would restart the wait.
pub fn reminders_are_spaced(before: State, after: State, now: Moment) -> Bool {
  after.reminders.all_changes(before.reminders, (question_id, old_reminder, new_reminder) => {
    reminder = new_reminder else return false
    question = before.questions.get(question_id) else return false
    if old_reminder is some(last) and now < last.at + 24h { return false }
    reminder.at == now and question.is_open(now)
  })
}
