// What a sheet of people and rosters holds.

pub const max_people = 1_000

pub table Column | label: Str {
  full_name      | "Name"
  email          | "Email"
  rotation       | "Rotation"
  fly_in         | "Fly-in"
  leave          | "Leave"
  extra          | "Extra nights"
  last_night     | "Last night"
}
