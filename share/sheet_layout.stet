// What a sheet of people and rosters holds, and where it can be wrong.

pub const max_people = 1_000

// Excel needs this to know that a file is in UTF-8.
pub const byte_order_mark = "\u{feff}"

pub table Column | label: Str {
  full_name      | "Name"
  email          | "Email"
  rotation       | "Rotation"
  fly_in         | "Fly-in"
  leave          | "Leave"
  extra          | "Extra nights"
  last_night     | "Last night"
}

pub fn Column.called(heading: Str) -> Column? {
  Column.all.first_where(column => column.label.equals_no_case_ascii(heading))
}

// `row` is the number that a spreadsheet shows, or none if the mistake is in the whole sheet.
pub data Mistake { row: Int? = none, column: Column? = none, reason: Text }

// The rows that the import screen shows, under those columns.
pub const example: List<List<Text>> = [
  ["Ann Lee", "ann@example.com", "14 in, 7 away", "1/3/2027", "10/3/2027 to 12/3/2027", "", ""],
  ["Bo Ngô", "bo@example.com", "8/6; 7/7", "3/3/2027; 5/5/2027", "", "12/3/2027", "24/12/2027"],
]
