// Managers download the camp's people and rosters as a sheet, and import them from one.
import calls
import extra/text_order
import server/backend { After, Request, Staff, Tx }
import server/members { Members }
import ./account
import ./account_mail
import ./import_plan { Line, Plan, Verdict, member_at }
import ./people
import ./rosters
import ./sheet { Listing }
import ./sheet_reader { read_sheet }
import ./state { State, database }

// Gives a CSV file's text. It leaves out those whose accounts are disabled.
export query download(_: Staff, request: Request) -> Text {
  accounts = database.members().list().items
  database.read(request, db => {
    var listings = accounts.filter(member => not member.disabled).map(member => Listing {
      name: account.name_of(db, member.id),
      email: member.name,
      roster: db.roster_of(member.id),
    })

    text_order.sort_by(edit listings, person => person.name.trim())
    sheet.write(listings)
  })
}

// `text` is a CSV file's, or pasted cells.
export query preview(_: Staff, request: Request, text: Text) -> Verdict {
  accounts = database.members()
  database.read(request, db => import_plan.check(read_sheet(text), db, accounts))
}

// Saves a preview's plan. A manager could make one up, but it would only do what their forms can.
export mutation confirm(_: Staff, plan: Plan) -> After<Import, ()> {
  if plan.any(line => line.step is :invite(_)) { account_mail.check_can_send() }
  After(Import { plan })
}

data Import { plan: Plan }

Import is backend.Change {
  fn save(self, staff: Staff, edit db: State, edit tx: Tx) {
    if not @plan.all(line => is_still_true(line, db, tx.members)) {
      fail calls.invalid(
        "Nothing was saved, because someone in the sheet has changed since the preview."
      ).with_code("out-of-date")
    }

    var done = Set<Text>()
    for line in @plan {
      id = carry_out(line, staff, edit db, edit tx)
      if not done.add(id) { fail calls.invalid("{line.email} is in the plan twice.") }
    }
  }
}

// A line doesn't depend on anyone's name or role, or on whether they've accepted an invitation.
fn is_still_true(line: Line, db: State, accounts: Members) -> Bool {
  if member_at(accounts, line.email)?.id != line.step.listed_id() { return false }
  match line.step {
    :invite(_) => true
    :change(id, shown, _) | :keep(id, shown) =>
      db.names.has(id) and not db.disabled.has(id) and db.roster_of(id).has_same_entries(shown)
    :skip(id) => db.disabled.has(id)
  }
}

// Returns the person's id.
fn carry_out(line: Line, staff: Staff, edit db: State, edit tx: Tx) -> Text {
  match line.step {
    :invite(roster) => {
      id = people.add(staff, edit db, edit tx, line.name, line.email, :worker)
      rosters.record(edit db, tx, id, roster)
      id
    }
    :change(id, _, after) => {
      rosters.record(edit db, tx, id, after)
      id
    }
    :keep(id, _) | :skip(id) => id
  }
}
