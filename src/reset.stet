// Choosing a password by a mailed link, for someone who has forgotten theirs or has been invited.
import server/backend { Password, Session, Tx }
import server/backend_password_reset
import server/jobs { Queue }
import server/members
import server/password_reset
import server/rules
import ./account_mail
import ./address
import ./roles { Role }
import ./state { State, database }

const time_between_mails = 10m

// A whole camp may share one connection, and an opening mail sends its invitees here all at once.
const hourly_requests_per_ip = 10_000

// The library takes a name on every request, and no account has this one.
const nobodys_name = ""

// Who a request for a link is about, by their id. The library mails the usual links, but it never
// gives an invitee more time. So for an invited worker, this file mails a renewal instead.
type Request = unlisted | usual(id: Text) | renewal(id: Text)

// This succeeds whether or not the address has an account, so it can't be used to look for members.
export mutation send_link(edit session: Session, email: Text) by anyone {
  account_mail.check_can_send()
  listed_as = address.account_name(database.members(), email)
  request: Request = match database.members().by_name(listed_as) {
    none => :unlisted
    some(member) if may_renew(member) => :renewal(member.id)
    some(member) => :usual(member.id)
  }

  // The library has to count a renewal against the caller's limit, but mustn't mail a second link.
  backend_password_reset.request(
    session,
    if request is :renewal(_) { nobodys_name } else { listed_as },
    database,
    max_hourly_per_ip: hourly_requests_per_ip,
    min_interval: time_between_mails,
  )

  database.change(rules.no_caller(), (db, tx) => save_request(edit db, edit tx, request))
}

// An old invitation mustn't come back with a manager's or an admin's rights.
pub fn may_renew(member: members.Member) -> Bool {
  member.invited and not member.disabled and member.role < Role.manager.rank()
}

fn save_request(edit db: State, edit tx: Tx, request: Request) {
  claim identical(db, State {
    ..old db,
    link_requests: db.link_requests,
    links_sent: db.links_sent,
  })

  claim before password_reset.queue_code(_, invitee_id, _) {
    (old tx).members.get(invitee_id) is some(it)
      and it.invited
      and not it.disabled
      and it.role < Role.manager.rank()
  }

  // Every request saves something, or the time that it took would show who is listed.
  db.link_requests += 1

  match request {
    :unlisted => {}
    :usual(id) => note_librarys_mail(edit db, tx, id)
    :renewal(id) => renew(edit db, edit tx, id)
  }
}

fn renew(edit db: State, edit tx: Tx, id: Str) {
  // `send_link` asked this first, to know what to tell the library. But that was outside this
  // change, and they may since have been promoted, disabled or withdrawn, or have accepted.
  may_still_renew = tx.members.get(id) is some(member) and may_renew(member)
  is_too_soon = db.links_sent.get(id) is some(at) and at <= tx.now < at + time_between_mails
  if may_still_renew and not is_too_soon {
    password_reset.queue_code(edit tx, id, database)
    db.links_sent.put(id, tx.now)
  }
}

// A mail to an invited manager starts the ten minutes too, since they may be made a worker next.
fn note_librarys_mail(edit db: State, tx: Tx, id: Str) {
  is_invited = tx.members.get(id)?.invited == true
  if is_invited and members.ResetMails {}.count_for(tx, id) > 0 { db.links_sent.put(id, tx.now) }
}

// A link works once. This signs the member out everywhere, and doesn't sign them in.
export mutation set_password(edit session: Session, code: Text, password: Password) by anyone {
  backend_password_reset.finish(session, code, password, database, (_, _) => {})
}
