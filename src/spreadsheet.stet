// Managers download the camp's people and rosters as a sheet.
import extra/text_order
import server/backend { Request, Staff }
import ../share/roster { Roster }
import ./account
import ./sheet { Listing }
import ./state { database }

// Gives a CSV file's text. It leaves out those whose accounts are disabled.
export query download(_: Staff, request: Request) -> Text {
  accounts = database.members().list().items
  database.read(request, db => {
    var people = accounts.filter(member => not member.disabled).map(member => Listing {
      name: account.name_of(db, member.id),
      email: member.name,
      roster: db.rosters.get(member.id)?.roster else Roster {},
    })

    text_order.sort_by(edit people, person => person.name.trim())
    sheet.write(people)
  })
}
