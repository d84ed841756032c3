// Chooses the id of every entry that an import saves, since a sheet has none. Ids matter because an
// open roster form matches entries by them. So an entry that's kept or changed has to keep its id,
// and a new one mustn't get an id that its roster has ever had.
//
// A preview's rosters are `numbered`, which is enough for someone new, who has had no roster. For
// anyone else, `carry_over` replaces those ids as the import is saved. That can't be done sooner,
// since the saved ids can change without making a preview out of date.
import server/backend { Tx }
import ../share/roster { Change, Roster, Rotation }
import ../share/roster_spec { is_rostered }
import ./import_spec { has_entries_of }

// What an entry from a sheet has for an id, until its roster is `numbered`.
pub const unnumbered = 0

// No two rotations get the same id, since each starts on a later day than the one before.
pub fn numbered(take roster: Roster) -> Roster {
  for edit rotation in roster.rotations { rotation.id = rotation.fly_in.day_number() }
  for position, edit change in roster.changes { change.id = position }
  roster
}

// The store's ids end in 18 random hex digits. This many make a number that a page can hold
// exactly.
const random_digits = 12

// Old ids aren't recorded, so this is one of 2^48 numbers, at random. The chance that a run of 100
// from here meets a given old id is under one in a million million.
pub fn draw_first_new_id(edit tx: Tx) -> Int {
  id = tx.new_id()
  id[id.size - random_digits..].parse_digits(16) else panic("an id is in hex")
}

// Gives `imported` the ids and the order of the entries in `saved` that it keeps or changes. Its
// other entries are numbered from `first_new_id`.
pub fn carry_over(saved: Roster, imported: Roster, first_new_id: Int) -> Roster {
  claim has_entries_of(result, imported)

  // Nobody's weight depends on how the entries were paired.
  claim every night: Int { is_rostered(result, night) == is_rostered(imported, night) }

  rotation_sources = find_sources(
    saved.rotations,
    imported.rotations,
    (a, b) => a.fly_in == b.fly_in and a.swings == b.swings,
    (a, b) => some((a.fly_in.day_number() - b.fly_in.day_number()).abs()),
  )

  rotations = List.filled_by(imported.rotations.size, i => {
    id = rotation_sources[i].map(at => saved.rotations[at].id) else (first_new_id + i)
    Rotation { ..imported.rotations[i], id }
  })

  change_sources = find_sources(
    saved.changes,
    imported.changes,
    (a, b) => a.kind == b.kind and a.dates == b.dates,
    (a, b) => nights_apart(a, b),
  )

  changes = List.filled_by(imported.changes.size, i => {
    id = change_sources[i].map(at => saved.changes[at].id) else (first_new_id + i)
    Change { ..imported.changes[i], id }
  })

  positions = Map.of(positions_in(saved.changes), at => (saved.changes[at].id, at))
  in_order = changes.sorted_by(change => positions.get(change.id) else saved.changes.size)
  Roster { rotations, changes: in_order, last_night: imported.last_night }
}

// Leave that shares no night with the old leave is another entry, and not a change to that one.
fn nights_apart(a: Change, b: Change) -> Int? {
  if a.kind != b.kind or a.dates.last < b.dates.first or b.dates.last < a.dates.first {
    return none
  }

  (a.dates.first.day_number() - b.dates.first.day_number()).abs()
    + (a.dates.last.day_number() - b.dates.last.day_number()).abs()
}

// The position in `saved` of each imported entry, or none if it's new. Those that are the same are
// paired first, and then any two that are each other's nearest.
fn find_sources<T>(
  saved: [T],
  imported: [T],
  is_same: fn(T, T) -> Bool,
  distance: fn(T, T) -> Int?,
) -> List<Int?> {
  var sources: List<Int?> = List.filled(imported.size, none)
  var unclaimed = positions_in(saved), unpaired = List<Int>()
  for i, entry in imported {
    if unclaimed.find_where(at => is_same(saved[at], entry)) is some(found) {
      sources[i] = unclaimed.remove(found)
    } else {
      unpaired.push(i)
    }
  }

  for i in unpaired {
    source = nearest(unclaimed, at => distance(saved[at], imported[i])) else continue
    if nearest(unpaired, other => distance(saved[source], imported[other])) == i {
      sources[i] = source
    }
  }

  sources
}

fn positions_in<T>(entries: [T]) -> List<Int> { List.filled_by(entries.size, i => i) }

fn nearest(positions: [Int], distance: fn(Int) -> Int?) -> Int? {
  positions.filter_map(at => distance(at).map(it => (it, at))).min()?.1
}
