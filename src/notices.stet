// Emails each voter when a question opens, since half of them are at home and won't see a notice in
// the mess. A reminder is the same mail again, under another subject.
import error
import json { Json }
import smtp
import server/jobs
import server/mail
import server/members
import server/saved_state { Tx }
import ../share/words
import ./access
import ./mail_settings { Mailer }
import ./reset
import ./state { Question, State, Voter, database }

data Notice { question_id: Text, voter_id: Text }

Notice is Json { is_saved = true }

data Notices {}

Notices is jobs.Queue {
  name = "notices"
  Value = Notice
}

data Reminders {}

Reminders is jobs.Queue {
  name = "reminders"
  Value = Notice
}

// Call this in the change that opens the question, so that a crash can't lose the mail.
pub fn queue(edit tx: Tx, question_id: Str, voter_id: Str) {
  Notices {}.add(edit tx, question_id, Notice { question_id, voter_id })
}

// These replace any that are still held up, or a long outage would end with several mails each.
pub fn queue_reminders(edit tx: Tx, question_id: Str, voter_ids: [Text]) {
  Reminders {}.remove_for(edit tx, question_id)
  for voter_id in voter_ids {
    Reminders {}.add(edit tx, question_id, Notice { question_id, voter_id })
  }
}

// Runs until the server stops. `account_mail.send_links` logs what's wrong with the settings.
pub fn send_queued() {
  (mailer, site_url) = (mail_settings.mailer(), mail_settings.site_url()) catch _ { return }
  Notices {}.run_calls(
    database,
    :one_peer,
    job => send(mailer, site_url, job, "A new camp question needs your vote"),
  )
}

// Runs until the server stops.
pub fn send_reminders() {
  (mailer, site_url) = (mail_settings.mailer(), mail_settings.site_url()) catch _ { return }
  Reminders {}.run_calls(database, :one_peer, job => remind(mailer, site_url, job))
}

// Sends nothing if the voter has voted while this was waiting.
fn remind(mailer: Mailer, site_url: Href, job: jobs.Job<Notice>) {
  spec key = (job.value.question_id, job.value.voter_id)
  claim before mail.try_send_smtp(_, _, _) {
    (any saved_state.Database<State>.state(_) returned db { db.ballots.row(key) is none })
      and (any saved_state.Database<State>.state(_) returned db { db.voters.row(key) is not none })
      and (any saved_state.Database<State>.state(_) returned db {
        any Clock.now() returned now { access.is_voting_on(db, key.0, now) }
      })
  }

  if database.state().ballots.has((job.value.question_id, job.value.voter_id)) { return }
  send(mailer, site_url, job, "Reminder: a camp question needs your vote")
}

// Sends nothing if the question has ended or the voter has left while this was waiting.
fn send(mailer: Mailer, site_url: Href, job: jobs.Job<Notice>, subject: Str) {
  Notice { question_id, voter_id } = job.value
  question = database.state().questions.get(question_id) else return
  voter = database.state().voters.get((question_id, voter_id)) else return
  member = database.members().get(voter_id) else return
  if member.disabled or not question.is_open(Clock.now()) { return }

  address =
    smtp.Address.parse_international(member.name) else fail jobs.give_up(error.other("bad address"))
  link: Href = "{site_url}/questions/{question_id}"
  message = smtp.Mail {
    sender: smtp.Mailbox { name: "", address: mailer.sender },
    to: [smtp.Mailbox { name: "", address }],
    subject,
    text: body(question, voter, link) + how_to_get_in(member, site_url),
  }

  jobs.require_sent(mail.try_send_smtp(mailer.relay, job.idempotency_key, message))
}

fn body(question: Question, voter: Voter, link: Href) -> Text {
  """
    {question.wording.title}

    This covers {words.dates(question.wording.dates)}, so your vote weighs {words.nights(voter.nights)}.
    Voting closes on {words.closing(question.wording, question.zone)}.

    {link}
    """
}

// This is empty for a voter who has accepted their invitation.
fn how_to_get_in(member: members.Member, site_url: Href) -> Text {
  if not member.invited { return "" }
  form: Href = "{site_url}/forgot-password"
  way_in: Text = if reset.may_renew(member) {
    "enter this email address at \"Forgot your password?\", and we'll send you a new link:\n\n{form}"
  } else {
    "use the link in your invitation. If that has lapsed, ask an admin to send you a new link."
  }

  "\n\nYou haven't chosen a password yet. To get in, {way_in}"
}
