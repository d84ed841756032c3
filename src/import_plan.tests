import time
import server/scenarios { checkpoint, wait }
import ../share/samples { as_pasted, date, places, repeating, three_workers, with_change }
import ./helpers { id_of, only_invited, preview_of, set_roster, signed_in, steps }
import ./main { play, play_with_admin }
import ./people
import ./sheet_writer
import ./sheet_reader { read_sheet }
import ./spreadsheet

fn mistakes_in(text: Str) -> (List<Mistake>, Int) {
  :stopped(mistakes, more) =
    signed_in("admin").send(Server.spreadsheet.preview(text)) else panic("it has no mistakes")
  (mistakes, more)
}

// Returns the id of someone who is only invited.
fn listed(name: Str, roster: Roster) -> Text {
  (id, _) = only_invited(name)
  set_roster(id, roster)
  id
}

test "a preview of new people lists and mails nobody, and is the same for pasted cells"
    with scenarios {
  play(() => {
    (admin, since) = (signed_in("admin"), checkpoint())
    preview = preview_of(admin, three_workers)
    expect steps(preview) == ["Lee, Ann: new, 21", "Bo Ngô: new, 20", "Cy Hart: new, 10"]
    expect preview.ignored_columns == ["Room"]
    expect preview.kept_names.is_empty() and preview.namesakes.is_empty()
    expect preview_of(admin, as_pasted(three_workers)) == preview

    wait(1m)
    expect admin.send(Server.people.list()).size == 1 and since.outgoing_calls("MAIL").is_empty()
  })
}

test "a cell replaces its part of a roster, an empty one clears it, and no column leaves it alone"
    with scenarios {
  play(() => {
    var roster = with_change(repeating(7, 7, "2027-03-01"), :leave, "2027-03-01", "2027-03-01")
    roster = with_change(roster, :extra, "2027-03-08", "2027-03-09")
    roster.last_night = date("2027-03-20")
    _ = listed("ann", roster)
    for (columns, cells, step) in [
      ("Name", "", "unchanged"),
      ("Rotation,Fly-in", "14/7,1/3/2027", "14 to 13"),
      ("Rotation,Fly-in", ",", "14 to 2"),
      ("Leave", "2/3/2027 to 4/3/2027", "14 to 12"),
      ("Leave", "", "14 to 15"),
      ("Extra nights", "10/3/2027", "14 to 13"),
      ("Extra nights", "", "14 to 12"),
      ("Last night", "16/3/2027", "14 to 10"),
      ("Last night", "", "14 to 18"),
      ("Leave,Last night", "2027-03-01 to 1/3/2027,20/3/2027", "unchanged"),
    ] {
      preview = preview_of(signed_in("admin"), "Email,{columns}\nANN@example.com,{cells}")
      expect steps(preview) == ["ann: {step}"] and preview.losing_roster.is_empty()
    }
  })
}

test "those with a roster who aren't in the sheet are named, unless they're disabled"
    with scenarios {
  play(() => {
    (admin, _) = (signed_in("admin"), only_invited("no-roster"))
    for name in ["di", "cy", "bo", "ann"] { _ = listed(name, repeating(7, 7, "2027-03-01")) }
    admin.send(Server.people.set_disabled(id_of(admin, "cy"), true))
    expect preview_of(admin, "Email\nbo@example.com").missing == ["ann", "di"]
  })
}

test "a new person is pointed out if they have anyone else's name" with scenarios {
  play(() => {
    (admin, _, (leaver, _)) = (signed_in("admin"), only_invited("ann"), only_invited("cy"))
    admin.send(Server.people.set_disabled(leaver, true))
    preview = preview_of(admin, """
      Name,Email
      Anne Lee,ann@example.com
      Admin,admin@example.com
      ANN,1@example.com
      anne  lee,2@example.com
      Cy,3@example.com
      Éva,4@example.com
      éva,5@example.com
      Eva,6@example.com
      """)
    expect preview.namesakes.map(it => Text(it.cut_last('(').1 else "").first_bytes(1).to_int())
      == [1, 2, 3, 4, 5]
    expect preview.kept_names == [KeptName { name: "ann", in_sheet: "Anne Lee" }]
  })
}

test "an address is matched as the sign-in form would send it" with scenarios {
  // Nobody can be invited at this address, but an older camp may have someone at it.
  play_with_admin("zo\u{eb}@example.com", () => {
    admin = signed_in("zo\u{eb}")
    admin.send(Server.people.invite("Ann", "ann@xn--mller-kva.de", :worker))
    preview =
      preview_of(admin, "Email,Name\nAnn@Müller.de\nZOE\u{308}@example.com\nbo@müller.de,Bo")
    expect steps(preview) == ["Ann: unchanged", "Admin: unchanged", "Bo: new, 0"]
    expect preview.plan[2].email == "bo@xn--mller-kva.de"
  })
}

test "a new person needs an address and a name that an invitation would take" with scenarios {
  play(() => {
    (mistakes, _) = mistakes_in("""
      Leave,Name,Email
      ,Ann,ann@example
      ,Bo,Bo <bo@example.com>
      ,{"é".repeat(100)},cy@example.com
      ,{"é".repeat(101)},di@example.com
      soon,,ed@example.com
      ,{"é".repeat(101)},admin@example.com
      """)
    expect places(mistakes) == ["2 Email", "3 Email", "5 Name", "6 Name", "6 Leave"]
    expect places(mistakes_in("Email\nann@example.com").0) == ["2 Name"]
  })
}

test "the entries that a sheet leaves alone count toward a roster's limit" with scenarios {
  play(() => {
    _ = listed("ann", with_change(Roster {}, :leave, "2027-03-01", "2027-03-01"))
    text = "Email,Extra nights\nann@example.com,{"2/3/2027;".repeat(99)}"
    expect steps(preview_of(signed_in("admin"), text)) == ["ann: 0 to 1"]
    expect places(mistakes_in("{text}2/3/2027").0) == ["2 Extra nights"]
  })
}

test "the first 50 mistakes are listed, and the rest are counted" with scenarios {
  play(() => {
    for (count, unlisted) in [(50, 0), (51, 1), (1_000, 950)] {
      (mistakes, more) = mistakes_in("Email\n" + List.filled_by(count, i => "w{i}").join("\n"))
      expect mistakes.size == 50 and mistakes[49].row == 51 and more == unlisted
    }
  })
}

fn imported_over(before: Roster, text: Str) -> Roster? {
  found = read_sheet(text)
  var mistakes = List<Mistake>()
  roster_after(found.rows[0], found, before, edit mistakes)
}

fn sheet_of(roster: Roster) -> Text {
  sheet_writer.write([sheet_writer.Listing { name: "Ann", email: "ann@example.com", roster }])
}

test "any roster that's downloaded and imported has the same entries and nights" (
  roster: Roster,
  night: time.DayNumber,
) {
  after = imported_over(roster, sheet_of(roster)) else panic("it fitted before")
  expect after.has_same_entries(roster)
  expect after.night(night) == roster.night(night)
  expect Set.of(after.changes.map(change => change.id)).size == after.changes.size
}

test "importing any of a sheet's columns a second time changes nothing" (
  before: Roster,
  typed: Roster,
  left_out: List<Column>,
) {
  var text = sheet_of(typed)
  for column in left_out.filter(it => it is not :email) {
    text = text.replace(column.label, "Other")
    if column is :rotation | :fly_in {
      text = text.replace("Rotation", "Other").replace("Fly-in", "Other")
    }
  }

  once = imported_over(before, text) else return
  expect imported_over(once, text)?.has_same_entries(once) == true
}
