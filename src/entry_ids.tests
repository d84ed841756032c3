import ../share/roster
import ../share/samples { rotation_from, with_change }

fn with_leave(days: [(Int, Int)]) -> Roster {
  var roster = Roster {}
  for (first, last) in days {
    roster =
      with_change(roster, :leave, "2027-03-{first.zero_pad(2)}", "2027-03-{last.zero_pad(2)}")
  }

  roster
}

// Each entry's id and first day.
fn carried(saved: [(Int, Int)], imported: [(Int, Int)]) -> List<(Int, Int)> {
  roster = carry_over(with_leave(saved), with_leave(imported), 100)
  roster.changes.map(change => (change.id, Int(change.dates.first.day)))
}

test "numbering a roster tells its entries apart, and changes nothing else" (roster: Roster) {
  after = numbered(roster)
  expect after.has_same_entries(roster)
  expect after.rotations.map(it => it.id) == roster.rotations.map(it => it.fly_in.day_number())
  expect Set.of(after.rotations.map(it => it.id)).size == roster.rotations.size
  expect Set.of(after.changes.map(it => it.id)).size == roster.changes.size
}

test "entries that stay keep their ids and their order, even twins" {
  expect carried([(20, 22), (5, 12), (5, 12)], [(1, 2), (5, 12), (5, 12), (20, 22)])
    == [(0, 20), (1, 5), (2, 5), (100, 1)]
}

test "changed leave takes the id of the nearest that it overlaps, unless that one stays" {
  expect carried([(1, 5), (6, 12)], [(4, 12)]) == [(1, 4)]
  expect carried([(5, 12)], [(3, 5), (7, 12)]) == [(0, 7), (100, 3)]
  expect carried([(5, 12)], [(6, 12), (5, 12)]) == [(0, 5), (100, 6)]
  expect carried([(5, 12)], [(13, 14)]) == [(100, 13)]
}

test "a moved rotation takes the id of the nearest" {
  (january, march) = (rotation_from("2027-01-01", [(7, 7)]), rotation_from("2027-03-01", [(14, 7)]))
  imported = Roster {
    rotations: [rotation_from("2027-02-27", [(14, 7)]), rotation_from("2027-06-01", [(8, 6)])],
  }

  expect carry_over(Roster { rotations: [january, march] }, imported, 100).rotations
      .map(it => it.id)
    == [march.id, 101]
}
