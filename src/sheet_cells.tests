import ../share/roster { Rotation }
import ../share/samples { date, stretch_of }
import ../share/words

fn counts(typed: Str) -> List<(Int, Int)> {
  read_swings(typed).map(swing => (Int(swing.nights_in), Int(swing.nights_away)))
}

expect entries_in(" 14/7 ;\u{a0}7 in, 7 away; ") == ["14/7", "7 in, 7 away"]
expect entries_in("").is_empty()

test "a date with slashes has its day first" {
  expect read_date(each("2027-03-01", "1/3/2027", "01/03/2027")) == date("2027-03-01")
}

test "a date needs a four-digit year, and has to be on the calendar" {
  typed = each(
    "3/13/2027",
    "1/3/27",
    "1/3/02027",
    "2027/3/1",
    "29/2/2027",
    "2027-02-29",
    "1-3-2027",
    "+1/3/2027",
    "1/3",
    "46447",
    "1/3/2027; 2/3/2027",
  )
  expect read_date(typed) fails e and e.reason.starts_with("“{typed}” isn't a date.")
}

test "leave is one night, or runs from one to another" {
  expect read_stretch("8/3/2027") == stretch_of("2027-03-08", "2027-03-08")
  expect read_stretch("10/3/2027  To 2027-03-12") == stretch_of("2027-03-10", "2027-03-12")
  expect read_stretch("12/3/2027 to 10/3/2027") fails e and e.reason.contains("ends before")
  expect read_stretch(each("1/3/2027 to", "1/3/2027, 5/3/2027", "1/3/2027 and 5/3/2027")) fails _
}

test "a rotation is written with slashes or in words" {
  expect counts(each("14/7", "14 / 07", "14 in, 7 away", "14 IN,7 Away")) == [(14, 7)]
  expect counts(each("5/2/4/3", "5 in, 2 away, 4 in, 3 away")) == [(5, 2), (4, 3)]
  expect counts("1/0/365/365/2/1/3/1") == [(1, 0), (365, 365), (2, 1), (3, 1)]
}

test "a rotation that a spreadsheet has turned into a date is refused, as are other slips" {
  typed = each("14-Jul", "14/7/2027", "14", "14/", "14,7", "7 away, 14 in", "14 in", "14/-7")
  expect read_swings(typed) fails e and e.reason.contains("isn't a rotation")
}

test "a rotation keeps to a roster's limits" {
  expect read_swings(each("0/7", "366/7", "14/366")) fails e and e.reason.contains("1 to 365")
  expect read_swings("1/1/1/1/1/1/1/1/1/1") fails e and e.reason.contains("over 4 swings")
}

test "any rotation and any leave read back as they were written" (
  rotation: Rotation,
  dates: Stretch,
) {
  expect read_swings(words.swings(rotation)) == rotation.swings
  expect read_stretch(write_stretch(dates)) == dates
}
