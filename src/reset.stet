// Choosing a password by a mailed link, for someone who has forgotten theirs or has been invited.
import server/backend { Password, Session, Tx }
import server/backend_password_reset
import server/jobs { Queue }
import server/members
import server/password_reset
import server/rules
import ./account_mail
import ./address
import ./roles { Role }
import ./state { State, database }

const time_between_mails = 10m

// A whole camp may share one connection, and an opening mail sends its invitees here all at once.
const hourly_requests_per_ip = 10_000

// This succeeds whether or not the address has an account, so it can't be used to look for members.
export mutation send_link(edit session: Session, email: Text) by anyone {
  account_mail.check_can_send()
  listed_as = address.account_name(database.members(), email)
  member = database.members().by_name(listed_as)
  is_renewal = member is some(it) and may_renew(it)

  // The library never gives an invitee more time, so it's told of nobody, or it would send a second
  // mail. It still counts the request against the caller's limit.
  name = if is_renewal { "" } else { listed_as }
  backend_password_reset.request(
    session,
    name,
    database,
    max_hourly_per_ip: hourly_requests_per_ip,
    min_interval: time_between_mails,
  )

  id = member?.id else ""
  database.change(rules.no_caller(), (db, tx) => save_request(edit db, edit tx, id, is_renewal))
}

// An old invitation mustn't come back with a manager's or an admin's rights.
pub fn may_renew(member: members.Member) -> Bool {
  member.invited and not member.disabled and member.role < Role.manager.rank()
}

fn save_request(edit db: State, edit tx: Tx, id: Str, is_renewal: Bool) {
  claim identical(db, State {
    ..old db,
    link_requests: db.link_requests,
    links_sent: db.links_sent,
  })

  claim before password_reset.queue_code(_, invitee_id, _) {
    (old tx).members.get(invitee_id) is some(it)
      and it.invited
      and not it.disabled
      and it.role < Role.manager.rank()
  }

  // Every request saves something, or the time that it took would show who is listed.
  db.link_requests += 1

  member = tx.members.get(id) else return
  is_too_soon = db.links_sent.get(id) is some(at) and at <= tx.now < at + time_between_mails
  if is_renewal and may_renew(member) and not is_too_soon {
    password_reset.queue_code(edit tx, id, database)
    db.links_sent.put(id, tx.now)
  } else if not is_renewal and member.invited and members.ResetMails {}.count_for(tx, id) > 0 {
    // The library's mail to an invited manager counts too, since they may be made a worker next.
    db.links_sent.put(id, tx.now)
  }
}

// A link works once. This signs the member out everywhere, and doesn't sign them in.
export mutation set_password(edit session: Session, code: Text, password: Password) by anyone {
  backend_password_reset.finish(session, code, password, database, (_, _) => {})
}
