// The calls that download the camp's people and rosters as a sheet, and import them from one. The
// download comes from sheet_writer.stet, and a preview from sheet_reader.stet and import_plan.stet.
//
// This file's name is in the calls' addresses, which README.md gives for a proxy's settings.
import calls
import extra/text_order
import server/backend { After, Request, Staff, Tx }
import server/members { Members }
import ./account
import ./account_mail
import ./address { member_at }
import ./entry_ids
import ./import_plan { Plan, PlanLine, Verdict }
import ./import_spec { is_left_alone, is_saved, is_true_of }
import ./people
import ./rosters
import ./sheet_grid { Source }
import ./sheet_reader { read_sheet }
import ./sheet_writer { Listing }
import ./state { State, database }

// Gives a CSV file's text. It leaves out those whose accounts are disabled.
export query download(_: Staff, request: Request) -> Text {
  accounts = database.members().list().items
  database.read(request, db => {
    var listings = accounts.filter(member => not member.disabled).map(member => Listing {
      name: account.name_of(db, member.id),
      email: member.name,
      roster: db.roster_of(member.id),
    })

    text_order.sort_by(edit listings, person => person.name.trim())
    sheet_writer.write(listings)
  })
}

// `text` is a CSV file's, or pasted cells.
export query preview(_: Staff, request: Request, text: Text, is_file: Bool = false) -> Verdict {
  accounts = database.members()
  source: Source = if is_file { :file } else { :pasted }
  database.read(request, db => import_plan.check(read_sheet(text, source: source), db, accounts))
}

// Saves a preview's plan. A manager could make one up, but it would only do what their forms can.
export mutation confirm(_: Staff, plan: Plan) -> After<Import, ()> {
  if plan.any(line => line.step is :invite(_)) { account_mail.check_can_send() }
  After(Import { plan })
}

data Import { plan: Plan }

Import is backend.Change {
  fn save(self, staff: Staff, edit db: State, edit tx: Tx) {
    _ = save_plan(@plan, staff, edit db, edit tx)
  }
}

// Returns the id of the person on each line.
fn save_plan(plan: [PlanLine], staff: Staff, edit db: State, edit tx: Tx) -> List<Text> {
  claim if succeeds {
    every line in plan { is_true_of(line.step, old db) }
  }

  // Each line is saved as it was shown, and nobody else is added or changed.
  claim if succeeds {
    result.size == plan.size
      and (every i in 0..plan.size { is_saved(plan[i].step, plan[i].name, result[i], old db, db) })
      and (every id: Text { result.has(id) or is_left_alone(id, old db, db) })
  }

  // Nobody who is listed is renamed, and nobody who is disabled gets another roster.
  claim if succeeds {
    every id: Text {
      if (old db).names.row(id) is not none {
        db.names.row(id) == (old db).names.row(id)
          and ((old db).disabled.row(id) is none or is_left_alone(id, old db, db))
      }
    }
  }

  // Rolls, weights and ballots are as they were, nobody is let back in, and anyone new is a worker.
  claim identical(db, State { ..old db, names: db.names, rosters: db.rosters })
  claim never uses members.enable
  claim before people.add(_, _, _, _, _, role) { role is :worker }

  // A plan with nobody new queues no invitation.
  claim if not plan.any(line => line.step is :invite(_)) { people.add never called }

  if not plan.all(line => is_still_true(line, db, tx.members)) {
    fail calls.invalid(
      "Nothing was saved, because someone in the sheet has changed since the preview."
    ).with_code("out-of-date")
  }

  spec before = db
  var ids = List<Text>()
  for done, line in plan {
    invariant ids.size == done
    invariant every i in 0..done { is_saved(plan[i].step, plan[i].name, ids[i], before, db) }
    invariant every id: Text { ids.has(id) or is_left_alone(id, before, db) }

    id = carry_out(line, staff, edit db, edit tx)
    if ids.has(id) { fail calls.invalid("{line.email} is in the plan twice.") }
    ids.push(id)
  }

  ids
}

// A line doesn't depend on anyone's name or role, or on whether they've accepted an invitation.
fn is_still_true(line: PlanLine, db: State, accounts: Members) -> Bool {
  claim if result { is_true_of(line.step, db) }

  if member_at(accounts, line.email)?.id != line.step.listed_id() { return false }
  match line.step {
    :invite(_) => true
    :change(id, shown, _) | :keep(id, shown) =>
      db.names.has(id) and not db.disabled.has(id) and db.roster_of(id).has_same_entries(shown)
    :skip(id) => db.disabled.has(id)
  }
}

// Returns the person's id.
fn carry_out(line: PlanLine, staff: Staff, edit db: State, edit tx: Tx) -> Text {
  claim if succeeds { is_saved(line.step, line.name, result, old db, db) }
  claim if succeeds {
    every id: Text { id == result or is_left_alone(id, old db, db) }
  }

  match line.step {
    :invite(roster) => {
      id = people.add(staff, edit db, edit tx, line.name, line.email, :worker)
      rosters.record(edit db, tx, id, roster)
      id
    }
    :change(id, _, after) => {
      first_new_id = entry_ids.draw_first_new_id(edit tx)
      rosters.record(edit db, tx, id, entry_ids.carry_over(db.roster_of(id), after, first_new_id))
      id
    }
    :keep(id, _) | :skip(id) => id
  }
}
