import ./samples { date, march, repeating, rotation_from, stretch_of, with_change }

test "both ends of the dates count" {
  roster = repeating(7, 7, "2027-03-01")
  expect roster.nights_within(stretch_of("2027-03-01", "2027-03-01")) == 1
  expect roster.nights_within(stretch_of("2027-03-07", "2027-03-15")) == 2
  expect roster.nights_within(stretch_of("2027-03-08", "2027-03-14")) == 0
}

test "a rotation repeats from its fly-in date, and gives no nights before it" {
  expect repeating(14, 7, "2027-03-01").nights_within(march()) == 24  // 1 to 14, and 22 to 31
  expect repeating(14, 7, "2026-01-05").nights_within(march()) == 24  // 20 cycles earlier
  expect repeating(7, 7, "2027-03-20").nights_within(march()) == 7
  expect repeating(7, 7, "2027-04-01").nights_within(march()) == 0
}

test "a rotation's swings take turns" {
  roster = Roster { rotations: [rotation_from("2027-03-01", [(5, 2), (4, 3)])] }
  expect roster.nights_within(march()) == 5 + 4 + 5 + 4 + 3
}

test "a later rotation takes over on its fly-in date" {
  rotations = [rotation_from("2027-03-01", [(14, 7)]), rotation_from("2027-03-10", [(2, 10)])]
  expect Roster { rotations: rotations.list() }.nights_within(march()) == 9 + 2 + 2
}

test "leave takes nights away, even extra ones, and no night counts twice" {
  roster = repeating(7, 7, "2027-03-01")
  expect roster.nights_within(march()) == 17
  expect with_change(roster, :leave, "2027-03-06", "2027-03-15").nights_within(march()) == 14

  extra = with_change(roster, :extra, "2027-03-07", "2027-03-10")
  expect extra.nights_within(march()) == 20
  expect with_change(extra, :leave, "2027-03-10", "2027-03-10").nights_within(march()) == 19
}

test "the last night counts, and nothing after it does" {
  roster = with_change(repeating(7, 7, "2027-03-01"), :extra, "2027-03-20", "2027-03-25")
  expect Roster { ..roster, last_night: date("2027-03-16") }.nights_within(march()) == 9
}

test "a leap day is a night, and so are the calendar's first and last" {
  resident = repeating(1, 0, "0000-01-01")
  expect resident.nights_within(stretch_of("2028-02-28", "2028-03-01")) == 3
  expect resident.nights_within(stretch_of("0000-01-01", "0000-01-02")) == 2
  expect resident.nights_within(stretch_of("9999-12-30", "9999-12-31")) == 2
}

// ## Against a wall planner

type Day = Int where 0 <= it < 60
type Few = Int where 1 <= it <= 6

fn date_of(day: Int) -> Date {
  date("2028-02-01").plus_days(day) else panic("that's in range")
}

// Pencils a rotation in from `start` to the planner's end, over whatever was there.
fn pencil_in(edit planner: List<Bool>, start: Int, swings: [Swing]) {
  planner.truncate(start)
  while planner.size < 60 {
    for swing in swings {
      planner.grow_by(swing.nights_in, true)
      planner.grow_by(swing.nights_away, false)
    }
  }
}

test "the count matches a wall planner that's filled in by hand" (
  plans: List<(Day, Few, Few, Few?)>,
  changes: List<(ChangeKind, Day, Few)>,
  last_day: Day?,
  ends: (Day, Day),
) {
  var roster = Roster { rotations: [], last_night: last_day.map(day => date_of(day)) }
  var planner = List.filled(60, false)
  for start in 0..60 {
    (_, nights_in, away, second) = plans.first_where(plan => plan.0 == start) else continue
    if roster.rotations.size == max_rotations { break }
    var swings: List<Swing> = [Swing { nights_in, nights_away: away - 1 }]
    if second is some(nights) { swings.push(Swing { nights_in: nights, nights_away: 3 }) }
    pencil_in(edit planner, start, swings)
    roster.rotations.push(Rotation { id: start, fly_in: date_of(start), swings })
  }

  var on_leave = Set<Int>()
  for id, (kind, start, length) in changes {
    if id == max_changes { break }
    dates = Stretch { first: date_of(start), last: date_of(start + length - 1) }
    roster.changes.push(Change { id, kind, dates })
    for day in start..min(start + length, 60) {
      if kind is :leave { on_leave.add(day) } else { planner[day] = true }
    }
  }

  (first, last) = (min(ends.0, ends.1), max(ends.0, ends.1))
  var expected = 0
  for day in first..=last {
    if planner[day] and not on_leave.has(day) and day <= (last_day else 60) { expected += 1 }
  }

  expect roster.nights_within(Stretch { first: date_of(first), last: date_of(last) }) == expected
}

test "rosters have the same entries whatever their ids and order, and not if any entry differs" {
  rotation = repeating(14, 7, "2027-03-01")
  one = with_change(rotation, :leave, "2027-03-02", "2027-03-03")
  both = with_change(one, :leave, "2027-03-02", "2027-03-05")
  var reordered = with_change(rotation, :leave, "2027-03-02", "2027-03-05")
  reordered = with_change(reordered, :leave, "2027-03-02", "2027-03-03")
  reordered.rotations[0].id = 7
  expect both.has_same_entries(reordered)

  other = each(
    both,
    with_change(one, :extra, "2027-03-02", "2027-03-02"),
    with_change(rotation, :extra, "2027-03-02", "2027-03-03"),
    Roster { ..one, rotations: repeating(14, 8, "2027-03-01").rotations },
    Roster { ..one, rotations: repeating(14, 7, "2027-03-22").rotations },
    Roster { ..one, last_night: date("2027-12-24") },
  )
  expect not one.has_same_entries(other)
}
