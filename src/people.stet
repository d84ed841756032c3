// What managers and admins do to other people's accounts. Each can change those of a lower rank,
// and admins can also demote or disable each other. Nobody can change their own, so an admin is
// always left. A manager can correct a worker's name, and an admin anyone's, even their own.
//
// Nothing here sets a password or an address, since whoever can do that can sign in as anyone, and
// read what's private to them. People choose their own passwords, by a link that's mailed to them.
import calls { Edit }
import unicode
import server/backend { After, Staff, Tx }
import server/members
import server/password_reset
import ./access
import ./account
import ./account { UserName }
import ./account_mail
import ./address
import ./roles
import ./roles { Role }
import ./state { database, ShutOut, State }

// If the role went to whoever joined first, a stranger could take over a new server. If no admin
// can sign in, a new ADMIN_EMAIL adds another, who can then disable the old ones.
pub fn add_first_admin() {
  members.add_admin_from_env_with(
    "ADMIN_EMAIL",
    "ADMIN_PASSWORD",
    database,
    Role.admin.rank(),
    (draft, admin) => { draft.state.names.insert(admin.id, "Admin") },
  )
}

pub data Person {
  key id: Text,
  name: UserName,
  email: Text,
  role: Role,
  is_invited: Bool,
  is_disabled: Bool,
  may_change: Bool,
  may_rename: Bool,
}

export query list(staff: Staff) -> List<Person> {
  database.members().list().items.map(member => Person {
    id: member.id,
    name: database.state().names.get(member.id) else "Unnamed",
    email: member.name,
    role: roles.with_rank(member.role),
    is_invited: member.invited,
    is_disabled: member.disabled,
    may_change: member.role < staff.role
      or (member.role == staff.role and staff.role >= Role.admin.rank() and member.id != staff.id),
    may_rename: access.may_rename(staff.role, member.role),
  })
}

// Adds a member, and mails them a link. Checking the mail settings needs a port, which a
// transaction can't use. So this returns `After`, and Invitation's `save` is the transaction.
export mutation invite(_: Staff, name: UserName, email: Text, role: Role) -> After<Invitation, ()> {
  account_mail.check_can_send()
  After(Invitation { name, email: unicode.trim(email), role })
}

data Invitation { name: UserName, email: Text, role: Role }

Invitation is backend.Change {
  fn save(self, staff: Staff, edit db: State, edit tx: Tx) {
    // Nobody who is already listed gets another name or role.
    claim if succeeds {
      every id: Text {
        if (old db).names.row(id) is not none { db.names.row(id) == (old db).names.row(id) }
      }
    }

    claim before members.set_role(_, id, _, _, _) { (old db).names.row(id) is none }

    _ = add(staff, edit db, edit tx, @name, @email, @role)
  }
}

// Lists someone new, queues their invitation, and returns their id.
pub fn add(
  staff: Staff,
  edit db: State,
  edit tx: Tx,
  name: UserName,
  email: Str,
  role: Role,
) -> Text {
  // An import calls this too, and main lets it set a role.
  claim before members.set_role(_, id, _, _, _) { (old db).names.row(id) is none }

  if role is not :worker { roles.check_at_least(staff.role, :admin) }
  listed_as = match address.member_at(tx.members, email) {
    some(holder) => holder.name
    none => address.for_newcomer(email) catch e { fail calls.invalid(e.reason, field: "email") }
  }

  member = password_reset.invite(edit tx, listed_as, members.as_staff(staff), database)

  // The library takes a second invitation to an address as being for the same member.
  if db.names.get(member.id) is some(holder) {
    fail calls.invalid(
      "{holder} has been invited at that address. To send them a new link, use their menu below.",
      field: "email",
    )
  }

  members.set_role(edit tx, member.id, role.rank(), members.as_staff(staff), database)
  db.names.insert(member.id, name)
  member.id
}

// Mails a new link to someone who hasn't accepted, which ends their old one.
export mutation invite_again(_: Staff, id: Text) -> After<NewLink, ()> {
  account_mail.check_can_send()
  After(NewLink { id })
}

data NewLink { id: Text }

NewLink is backend.Change {
  fn save(self, staff: Staff, edit _db: State, edit tx: Tx) {
    member = tx.members.get(@id) else fail not_listed()
    _ = password_reset.invite(edit tx, member.name, members.as_staff(staff), database)
  }
}

fn not_listed() -> calls.CallError { calls.not_found("That person isn't on the camp's list.") }

// Removes someone who hasn't accepted, which ends their link and frees their address.
export mutation withdraw(staff: Staff, edit db: State, edit tx: Tx, id: Text) {
  claim before members.withdraw_invitation(_, closed_id, _, _) { closed_id == id }
  claim if succeeds { open_rolls_tell_of(db, id, (old tx).now) }

  members.withdraw_invitation(edit tx, id, members.as_staff(staff), database)
  db.names.remove(id)
  db.disabled.remove(id)
  db.links_sent.remove(id)
  db.rosters.remove(id)
  mark_open_rolls(edit db, id, tx.now, :uninvited(tx.now))
}

export mutation rename(
  _: Staff,
  edit db: State,
  edit tx: Tx,
  id: Text,
  change: Edit<UserName>,
) -> UserName {
  member = tx.members.get(id) else fail not_listed()
  if not access.may_rename(tx.role, member.role) {
    fail calls.forbidden("Only an admin can change a manager's or an admin's name.")
  }

  name = change.over(db.names.get(id) else fail not_listed())
  db.names.put(id, name)
  name
}

export mutation set_role(
  staff: Staff,
  edit _db: State,
  edit tx: Tx,
  id: Text,
  change: Edit<Role>,
) -> Role {
  roles.check_at_least(staff.role, :admin)
  member = tx.members.get(id) else fail not_listed()
  role = change.over(roles.with_rank(member.role))
  members.set_role(edit tx, id, role.rank(), members.as_staff(staff), database)
  role
}

// For someone who has left. They're signed out and can't sign in, and their rows stay.
export mutation set_disabled(
  staff: Staff,
  edit db: State,
  edit tx: Tx,
  id: Text,
  is_disabled: Bool,
) {
  claim before members.disable(_, closed_id, _, _) { is_disabled and closed_id == id }
  claim if succeeds and is_disabled { open_rolls_tell_of(db, id, (old tx).now) }

  // Later rolls go by this table.
  claim if succeeds { (db.disabled.row(id) is not none) == is_disabled }

  if is_disabled {
    members.disable(edit tx, id, members.as_staff(staff), database)
    db.disabled.put(id, tx.now)
    mark_open_rolls(edit db, id, tx.now, :disabled(tx.now))
  } else {
    members.enable(edit tx, id, members.as_staff(staff), database)
    db.disabled.remove(id)
  }
}

// Every roll that this person could still have voted on says that they were shut out.
spec fn open_rolls_tell_of(db: State, id: Str, now: Moment) -> Bool {
  every question_id: Text {
    if access.is_voting_on(db, question_id, now) {
      db.voters.row((question_id, id)) is none or db.shut_outs.row((question_id, id)) is not none
    }
  }
}

// This doesn't look at ballots, or the roll would show who had voted.
fn mark_open_rolls(edit db: State, id: Str, now: Moment, shut_out: ShutOut) {
  questions = db.questions.all().to_list()
  for done, (question_id, question) in questions {
    invariant every i in 0..done {
      not questions[i].1.is_open(now)
        or db.voters.row((questions[i].0, id)) is none
        or db.shut_outs.row((questions[i].0, id)) is not none
    }

    key = (question_id, Text(id))
    if question.is_open(now) and db.voters.has(key) and not db.shut_outs.has(key) {
      db.shut_outs.insert(key, shut_out)
    }
  }
}
