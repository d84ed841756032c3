// Managers download the camp's people and rosters as a sheet, and import them from one.
import extra/text_order
import server/backend { Request, Staff }
import ./account
import ./import_plan { Verdict }
import ./sheet { Listing }
import ./sheet_reader { read_sheet }
import ./state { database }

// Gives a CSV file's text. It leaves out those whose accounts are disabled.
export query download(_: Staff, request: Request) -> Text {
  accounts = database.members().list().items
  database.read(request, db => {
    var people = accounts.filter(member => not member.disabled).map(member => Listing {
      name: account.name_of(db, member.id),
      email: member.name,
      roster: db.roster_of(member.id),
    })

    text_order.sort_by(edit people, person => person.name.trim())
    sheet.write(people)
  })
}

// `text` is a CSV file's, or pasted cells.
export query preview(_: Staff, request: Request, text: Text) -> Verdict {
  accounts = database.members()
  database.read(request, db => import_plan.check(read_sheet(text), db, accounts))
}
