// What a sheet of people and rosters holds.

pub const max_people = 1_000

pub table Column | label: Str {
  full_name      | "Name"
  email          | "Email"
  rotation       | "Rotation"
  fly_in         | "Fly-in"
  leave          | "Leave"
  extra          | "Extra nights"
  last_night     | "Last night"
}

// The rows that the import screen shows, under those columns.
pub const example: List<List<Text>> = [
  ["Ann Lee", "ann@example.com", "14 in, 7 away", "1/3/2027", "10/3/2027 to 12/3/2027", "", ""],
  ["Bo Ngô", "bo@example.com", "8/6; 7/7", "3/3/2027; 5/5/2027", "", "12/3/2027", "24/12/2027"],
]
