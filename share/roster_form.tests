import ./samples { march, rotation_from }

fn entries_from(days: [Int]) -> List<RotationEntry> {
  days.map(day => RotationEntry.of(rotation_from("2027-03-{day.zero_pad(2)}", [(1, 1)])))
}

test "a form holds up to 20 rotations, each of which starts after the last" {
  count = each(20, 21)
  in_order = entries_from(List.filled_by(count, i => i + 1))
  expect (RotationList<RotationEntry>.of(in_order) is none) == (count == 21)
  expect RotationList<RotationEntry>.of(entries_from([2, each(1, 2)])) is none
}

test "a form holds up to 100 stretches of leave and extra nights" {
  count = each(100, 101)
  entries = List.filled_by(count, id => ChangeEntry { id, kind: :leave, whole: [march()] })
  expect (ChangeList<ChangeEntry>.of(entries) is none) == (count == 101)
}
