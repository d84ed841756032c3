// What the server saves, and the rules that it follows. Rows are held in memory, and each change is
// synced to a log on disk before the reply is sent.
import server/members
import server/private_rows
import server/private_rows { Private }
import server/saved_state
import server/store
import ../share/camp_zone { CampZone }
import ../share/roster { Roster }
import ../share/wording { Reason, Wording }
import ./result_spec
import ./roles { Role }
import ./rules

// A form shows the message that follows each `where`.
pub type UserName = Text
  where not it.is_blank() and it.char_count() <= 100, "Enter a name of up to 100 characters."

pub type CampName = Text
  where not it.is_blank() and it.char_count() <= 40, "Enter a name of up to 40 characters."

pub data SavedRoster { roster: Roster, changed_by: Text, changed_at: Moment }

pub data SavedDraft { wording: Wording }

// How a question ended. Even reaching its closing time is saved, and totals wait for that. The
// clock alone could show them while a last ballot is on its way to the disk, or be set back.
pub type Ending =
  | counted_early(at: Moment)
  | withdrawn(at: Moment, by: Text, reason: Reason)
  | on_time

// `opened_by` is a name. Both that and the camp's `zone` are as they were at opening.
pub data Question {
  wording: Wording,
  opened_by: Text,
  opened_at: Moment,
  closes_at: Moment,
  zone: CampZone,
  ending: Ending? = none,
}

pub fn Question.is_open(self, now: Moment) -> Bool { @ending is none and now < @closes_at }

pub fn Question.is_withdrawn(self) -> Bool { @ending is some(:withdrawn(_, _, _)) }

pub fn Question.ends_at(self) -> Moment {
  match @ending {
    some(:counted_early(at)) | some(:withdrawn(at, _, _)) => at
    some(:on_time) | none => @closes_at
  }
}

pub data QuestionIndexes { closing: store.Due }

pub QuestionIndexes is store.Indexes<Text, Question> {
  fn add_keys(edit self, _id: Text, question: Question) {
    if question.ending is none { @closing.add(question.closes_at) }
  }
}

// One line of a question's roll. It keeps the name and the roster as they were when the question
// opened, and `nights` is the weight.
pub data Voter { name: Text, roster: Roster, nights: Int }

// A manager can keep a voter from voting by closing their account. That has to be possible, for
// people who leave, so it's recorded on the roll for good, where everyone can see it.
pub type ShutOut = disabled(at: Moment) | uninvited(at: Moment)

// `choice` is an option's position. `revision` goes up by one each time that its voter votes.
pub data Ballot { choice: Int, revision: Int = 1 }

// A question's latest reminder. `by` is a name, as it was then. `people` is how many were due a
// mail, or if that would give away who had voted, the most that can have been.
pub data Reminder { by: Text, at: Moment, people: Int, is_exact: Bool }

pub type State {
  pub camp_name: CampName = "Nights in Camp",
  pub camp_zone: CampZone = :perth,

  // By user id. Show these to others, and not email addresses.
  pub names: store.Table<Text, UserName> = store.Table(),

  // When each disabled account was disabled. Queries can't read the accounts themselves.
  pub disabled: store.Table<Text, Moment> = store.Table(),

  // When "Forgot your password?" last mailed each invitee.
  pub links_sent: store.Table<Text, Moment> = store.Table(),

  // Nothing reports this. It goes up so that every use of that form writes to the disk, and takes
  // as long whether or not the address is listed.
  pub link_requests: Int = 0,

  pub rosters: store.Table<Text, SavedRoster> = store.Table(),  // by user id
  pub drafts: store.Table<Text, SavedDraft> = store.Table(),
  pub questions: store.Table<Text, Question, store.InMemory, QuestionIndexes> = store.Table(),
  pub voters: store.Table<(Text, Text), Voter> = store.Table(),  // by question id and user id
  pub shut_outs: store.Table<(Text, Text), ShutOut> = store.Table(),  // likewise
  pub ballots: store.Table<(Text, Text), Private<Ballot>> = store.Table(),  // likewise
  pub reminders: store.Table<Text, Reminder> = store.Table(),  // by question id
}

pub State is store.Tables

// Each ballot belongs to the voter that it's saved under, who is on the roll, and is for one of the
// options. `invariants` makes sure that the saved data is always like this.
pub spec fn State.is_valid(self) -> Bool {
  every key: (Text, Text) {
    if @ballots.row(key) is some(sealed) {
      option_count = @questions.row(key.0)?.wording.options.size else 0
      choice = result_spec.choice_of(self, key) else -1
      sealed.owner == key.1 and @voters.row(key) is not none and 0 <= choice < option_count
    }
  }
}

pub proof fn new_state_is_valid() { claim State {}.is_valid() }

// This is blank if none has been recorded.
pub fn State.roster_of(self, id: Str) -> Roster { @rosters.get(id)?.roster else Roster {} }

pub fn State.has_everyone_voted(self, question_id: Str) -> Bool {
  // A rule and a mutation both call this, so only this claim would notice a mistake in it.
  claim result == every key: (Text, Text) {
    if key.0 == question_id and @voters.row(key) is not none { @ballots.row(key) is not none }
  }

  @voters.keys_in(:under(question_id)).all(key => @ballots.has(key))
}

pub const database = saved_state.Database<State>.new()

// Users sign in with an email address that they've shown is theirs. Their session is in a cookie.
pub const store_options: saved_state.Options = saved_state.Options {
  members: members.Options {
    token_transport: :cookie,
    names: :confirmed_emails,
    // So that an admin who leaves can be removed by another.
    top_role: Role.admin.rank(),
  },
}

pub State is saved_state.Stored {
  keeps_members = true
  keeps_jobs = true
  staff_role = Role.manager.rank()  // The lowest rank for an export that takes `Staff`.

  // This runs after every change, whichever mutation or job made it, and if a rule is broken,
  // nothing is saved. `stet prove` shows that none can be, and state.tests breaks each on purpose.
  fn rules(before: State, after: State, edit tx: saved_state.Tx) {
    // A new table won't compile until it's listed here, as a reminder to give it a rule.
    State {
      camp_name: _,
      camp_zone: _,
      names,
      disabled: _,
      links_sent: _,
      link_requests: _,
      rosters: _,
      drafts: _,
      questions: _,
      voters: _,
      shut_outs,
      ballots: _,
      reminders: _,
    } = after

    is_manager = tx.role >= Role.manager.rank()

    only_own_name = names.all_changes(before.names, (member_id, _, _) => member_id == tx.user_id)
    named = tx.keeps_rule("only a manager can set someone else's name", only_own_name or is_manager)
    proved require named

    by_admin = tx.keeps_rule(
      "only an admin changes a manager's or an admin's name",
      tx.role >= Role.admin.rank() or rules.keeps_staff_names(before, after, tx.members),
    )
    proved require by_admin

    by_manager = tx.keeps_rule(
      "only a manager runs the camp",
      is_manager or rules.leaves_camp_alone(before, after),
    )
    proved require by_manager

    exact = tx.keeps_rule(
      "a weight is the voter's rostered nights",
      rules.weights_are_exact(before, after),
    )
    proved require exact

    fixed = tx.keeps_rule("weights are fixed at opening", rules.rolls_are_fixed(before, after))
    proved require fixed

    complete = tx.keeps_rule(
      "everyone with a roster is on the roll",
      rules.rolls_are_complete(before, after),
    )
    proved require complete

    on_record = tx.keeps_rule(
      "a shut-out stays on the roll",
      shut_outs.all_old_rows(before.shut_outs, _ => false),
    )
    proved require on_record

    marked = tx.keeps_rule(
      "a shut-out is marked on each open roll",
      rules.shut_outs_are_marked(before, after, tx.now),
    )
    proved require marked

    truthful = tx.keeps_rule(
      "only a voter who is shut out is marked",
      rules.marks_are_true(before, after, tx.now),
    )
    proved require truthful

    same_words =
      tx.keeps_rule("an open question is never reworded", rules.questions_are_fixed(before, after))
    proved require same_words

    fair = tx.keeps_rule("nobody cuts voting short", rules.endings_are_fair(before, after, tx.now))
    proved require fair

    valid = tx.keeps_rule(
      "a ballot is cast by its own voter, in time",
      rules.ballots_are_valid(before, after, tx.user_id, tx.now),
    )
    proved require valid

    spaced = tx.keeps_rule(
      "an open question has at most one reminder in 24 hours",
      rules.reminders_are_spaced(before, after, tx.now),
    )
    proved require spaced
  }

  // These run after every change too, and a start runs them on rows that another release saved.
  fn invariants(before: State, after: State, edit checks: saved_state.Checks) {
    are_countable = after.ballots.all_changes(before.ballots, (key, _, new_ballot) => {
      sealed = new_ballot else return true
      ballot = sealed.read(private_rows.read_as(sealed.owner)) else return false
      question = after.questions.get(key.0) else return false
      sealed.owner == key.1
        and after.voters.has(key)
        and 0 <= ballot.choice < question.wording.options.size
    })

    checks.guard_rule("a ballot is its voter's own, and can be counted", are_countable)

    keeps_voters = after.voters.all_changes(before.voters, (key, _, voter) => {
      voter is not none or not after.ballots.has(key)
    })

    checks.guard_rule("a ballot's voter stays on the roll", keeps_voters)

    keeps_options = after.questions.all_changes(before.questions, (_, was, question) => {
      was is none or was?.wording.options.size == question?.wording.options.size
    })

    checks.guard_rule("a ballot's option stays on its question", keeps_options)

    // The guards above are enough. The first of these lines only helps to prove the second.
    proved require if before.is_valid() and checks.have_passed() {
      every key: (Text, Text) {
        if after.ballots.row(key) is not none { after.questions.row(key.0) is not none }
      }
    }

    proved require if before.is_valid() and checks.have_passed() { after.is_valid() }
  }
}
