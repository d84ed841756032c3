import ../share/roster { Roster }
import ../share/samples { as_pasted, date, places, rotation_from, stretch_of, three_workers }
import ../share/sheet_layout { byte_order_mark }
import ./sheet_writer { Listing }

fn places_in(text: Str) -> List<Text> { places(read_sheet(text).mistakes) }

fn reasons_in(text: Str) -> List<Text> { read_sheet(text).mistakes.map(it => it.reason) }

fn without_ids(rotations: [Rotation]) -> List<Rotation> {
  rotations.map(rotation => Rotation { ..rotation, id: unnumbered })
}

test "a file and its pasted cells are read alike, whatever ends their lines" {
  text = each(three_workers, as_pasted(three_workers)).replace("\n", each("\n", "\r\n", "\r"))
  found = read_sheet("{each("", byte_order_mark)}{text}")
  expect found.mistakes.is_empty() and found.ignored == ["Room"]
  expect found.rows.map(row => (row.number, row.name, row.email)) == [
    (2, "Lee, Ann", "ann@example.com"),
    (3, "Bo Ngô", "bo@example.com"),
    (4, "Cy Hart", "cy@example.com"),
  ]

  expect found.rows[0].leave == [stretch_of("2027-03-10", "2027-03-12")]
  expect found.rows[1].rotations == without_ids([rotation_from("2027-03-03", [(5, 2), (4, 3)])])
  expect found.rows[1].extra == [stretch_of("2027-03-08", "2027-03-08")]
  expect found.rows.map(row => row.last_night) == [none, none, date("2027-03-24")]
}

test "columns come in any order or case, and spaces and blank rows are ignored" {
  found =
    read_sheet("\n , ,\n LEAVE ,email,\tname\n,,\n1/3/2027\u{a0}, a@example.com , \"A, B\" \n")
  expect found.mistakes.is_empty()
  expect found.rows.map(row => (row.number, row.name, row.email, row.leave.size))
    == [(5, "A, B", "a@example.com", 1)]
}

test "a pasted cell can have quotes and commas in it" {
  name = each("Robert \"Bob\" Lee", "\"Bob\" Lee", "Lee, Bob, Email, Leave")
  expect read_sheet("Name\tEmail\n{name}\tbob@example.com").rows.map(row => row.name) == [name]
}

test "other columns are named, and only the seven can't be repeated" {
  found = read_sheet("Room,Email,,Room,\nA1,a@example.com,x,A2,")
  expect found.mistakes.is_empty()
  expect found.ignored == ["Room", "column 3, which has no name", "Room"]
  expect places_in("Email,Leave,EMAIL,leave\na@example.com") == ["1 Email", "1 Leave"]
}

test "a sheet needs people, an Email column, and both or neither of Rotation and Fly-in" {
  expect reasons_in(each("", " \n,,\n", "\t\t\n", byte_order_mark)) == ["The sheet is empty."]
  expect reasons_in("Name,Email\n,\n") == ["The sheet has nobody in it, below its first row."]
  expect reasons_in("Ann,ann@example.com\nBo,bo@example.com")
    == ["The sheet has no Email column. Its first row has to name the columns."]
  expect places_in("Name\tLeave\nAnn\tsoon") == ["1 Email", "2 Leave"]
  expect reasons_in("Email,Rotation\na@example.com,14/7") == ["This needs a Fly-in column too."]
  expect reasons_in("Email,Fly-in\na@example.com,1/3/2027") == ["This needs a Rotation column too."]
}

test "a sheet holds 1,000 people, however many blank rows it has" {
  text = "Email\n" + List.filled_by(1_000, i => "w{i}@example.com\n\n").join("")
  expect read_sheet(text).rows.size == 1_000 and places_in(text).is_empty()
  expect reasons_in("{text}one-more@example.com")
    == ["A sheet holds up to 1,000 people, and this has more. Split it up, and import each part."]
}

test "rows are numbered as a spreadsheet does, which counts a cell of several lines once" {
  start = "Email,Notes,Leave\na@example.com,\"one\ntwo\"\n\n"
  expect places_in("{start}b@example.com,,soon") == ["4 Leave"]
  expect places_in("{start}b@example.com,\"open\nc@example.com") == ["4 -"]
}

test "each pasted cell with a tab is listed at the row where it starts, beside other mistakes" {
  rows = List.filled_by(5, i => "w{i}@example.com\t\"\t")
  text = "Email\tCrew\tLeave\n{rows[..4].join(each("\n", "\r\n"))}\n"
  expect places_in("{text}a@example.com\t\tsoon") == ["2 -", "4 -", "6 Leave"]
  expect places_in("{text}{rows[4]}") == ["2 -", "4 -", "6 -"]
  expect places_in("Email\t\"\t\"\tLeave\na@example.com\t\t\tsoon") == ["1 -"]
  expect places_in("Email\tCrew\na@example.com\t\n\"\t\"") == ["3 -"]
}

test "a pasted row that holds a tab still counts as a row, and is listed if the rest can't be read" {
  swallowed = "Email\tCrew\n\"\t\"\n"
  expect places_in(swallowed) == ["2 -"]

  others = List.filled_by(999, i => "w{i}@example.com\n").join("")
  expect places_in("{swallowed}{others}") == ["2 -"]
  expect places_in("{swallowed}{others}one-more@example.com") == ["2 -", "0 -"]
}

test "a stray comma doesn't silently drop the end of a row" {
  expect places_in("Email,Leave\na@example.com,1/3/2027, 5/3/2027") == ["2 -"]
  expect places_in("Email,Leave\na@example.com,1/3/2027,, ").is_empty()
}

test "each row has an address of its own, however it's spelled" {
  (first, second) = each(
    ("ann@example.com", "ANN@Example.com"),
    ("zo\u{eb}@example.com", "ZOE\u{308}@example.com"),
    ("ann@müller.de", "ann@xn--mller-kva.de"),
  )
  expect reasons_in("Email\n{first}\n{second}") == ["“{second}” is on row 2 too."]
  expect places_in("Email\nstraße@example.com\nstrasse@example.com").is_empty()
  expect places_in("Name,Email\nAnn,\nBo") == ["2 Email", "3 Email"]
}

test "rotations pair with fly-in dates, within a roster's limits" {
  with_cells = "Email,Rotation,Fly-in,Last night\na@example.com"
  expect read_sheet("{with_cells},14/7; 7/7,1/3/2027; 22/3/2027").rows[0].rotations
    == without_ids([rotation_from("2027-03-01", [(14, 7)]), rotation_from("2027-03-22", [(7, 7)])])

  unpaired = each("14/7,", ",1/3/2027", "14/7;7/7,2/3/2027;1/3/2027", "1/1;2/2,1/3/2027;1/3/2027")
  expect places_in("{with_cells},{unpaired}") == ["2 Fly-in"]
  expect places_in("{with_cells},x;y,x,1/3/2027;2/3/2027")
    == ["2 Rotation", "2 Fly-in", "2 Last night"]

  for count in [20, 21] {
    fly_ins = List.filled_by(count, i => "{i + 1}/3/2027").join(";")
    expect places_in("{with_cells},{"14/7;".repeat(count)},{fly_ins}").size == count - 20
  }
}

test "whatever is written is read back" (people: List<(Text, Roster)>) {
  if people.is_empty() { return }
  listings = List.filled_by(people.size, i => {
    Listing { name: people[i].0, email: "-w{i}@example.com", roster: people[i].1 }
  })

  found = read_sheet(sheet_writer.write(listings))
  expect found.mistakes.is_empty() and found.ignored.is_empty() and found.rows.size == people.size
  for i, row in found.rows {
    Listing { name, email, roster } = listings[i]
    expect row.name == unicode.trim(name) and row.email == email
    expect row.rotations.map(it => (it.fly_in, it.swings))
      == roster.rotations.map(it => (it.fly_in, it.swings))
    expect row.leave == roster.stretches(:leave) and row.extra == roster.stretches(:extra)
    expect row.last_night == roster.last_night
  }
}

table Piece | text: Str {
  comma     | ","
  tab       | "\t"
  quote     | "\""
  line_feed | "\n"
  cr        | "\r"
  semicolon | ";"
  slash     | "/"
  number    | "99999999999"
  date      | "1/3/2027"
  to        | " to "
  rotation  | "14/7"
  address   | "zoë@example.com"
}

test "any jumble of cells gives people or mistakes" (pieces: List<Piece>, is_pasted: Bool) {
  header = Column.all.map(column => column.label).join(if is_pasted { "\t" } else { "," })
  found = read_sheet("{header}\n{pieces.map(piece => piece.text).join("")}")
  expect not found.rows.is_empty() or not found.mistakes.is_empty()
}

// What someone might have in a column of free text. A spreadsheet pastes these just as they are.
table Remark | text: Str   | is_harmless: Bool {
  blank      | ""          | true
  plain      | "A crew"    | true
  inches     | `5" pipe`   | true
  nickname   | `"Bob" Lee` | true
  two_lines  | "\"A\nB\""  | true
  ditto      | `"`         | false
  spaced     | ` " `       | false
  two_dittos | `" "`       | true
  doubled    | `""`        | true
  opening    | `"Bo`       | false
  closing    | `Cy"`       | true
}

type Turn = Int where 0 <= it < 6

test "everyone who is pasted is read with their own roster, or there's a mistake" (
  remarks: [(Remark, Remark, Remark); 3],
  turn: Turn,
) {
  var rows: List<List<Text>> = [["Crew", "Email", "Leave", "Room", "Extra nights", "Notes"]]
  for i, (crew, room, notes) in remarks {
    rows.push([crew.text, "w{i}@example.com", "", room.text, "{i + 1}/3/2027", notes.text])
  }

  // Each column has a turn at being the first, and the last.
  found =
    read_sheet(rows.map(row => (row[turn..].list() + row[..turn].list()).join("\t")).join("\n"))
  if found.mistakes.is_empty() {
    expect found.rows.map(
      row => (row.email, row.leave.size, row.extra.map(it => Int(it.first.day)))
    ) == [("w0@example.com", 0, [1]), ("w1@example.com", 0, [2]), ("w2@example.com", 0, [3])]
  } else {
    expect remarks.any(((crew, room, notes)) => [crew, room, notes].any(it => not it.is_harmless))
  }
}
