// A worker's roster, and the count of its nights in camp. The server weighs ballots with this, and
// the page draws its calendars with it.
import time { Date, DayNumber }
import ./roster_spec { is_on_swing, is_rostered, rostered_nights }
import ./stretch { Stretch }

pub type NightsIn = Int where 1 <= it <= 365, "Enter from 1 to 365 nights."
pub type NightsAway = Int where 0 <= it <= 365, "Enter from 0 to 365 nights."

// One trip to camp, and the break that follows it.
pub data Swing { nights_in: NightsIn, nights_away: NightsAway }

// Swings that repeat from a fly-in date. Most rotations have one, such as 14/7, but 5/2/4/3 has
// two.
pub data Rotation { key id: Int, fly_in: Date, swings: List<Swing> }
  where 1 <= swings.size <= max_swings, "A rotation has from one to four swings."

pub table ChangeKind | label: Str {
  leave              | "Leave"
  extra              | "Extra nights"
}

// Nights that differ from the rotation.
pub data Change { key id: Int, kind: ChangeKind, dates: Stretch }

pub const max_swings = 4
pub const max_rotations = 20
pub const max_changes = 100

// The two lists below take any type of entry, so that a roster and its form share their limits.
pub trait HasFlyIn { starts_on(self) -> Date uses nothing }

pub type RotationList<T: HasFlyIn> = List<T>
  where it.size <= max_rotations and are_in_order(it),
    "Each rotation has to start after the one above it, and a roster holds up to 20."

pub type ChangeList<T> = List<T>
  where it.size <= max_changes, "A roster holds up to 100 of these, so remove some old ones."

pub Rotation is HasFlyIn {
  fn starts_on(self) -> Date { @fly_in }
}

pub type Rotations = RotationList<Rotation>
pub type Changes = ChangeList<Change>

// Each rotation lasts until the next one starts. `last_night` is for someone who is finishing up.
pub data Roster { rotations: Rotations = [], changes: Changes = [], last_night: Date? = none }

pub fn Roster.is_blank(self) -> Bool { self == Roster {} }

// The leave or the extra nights, earliest first.
pub fn Roster.stretches(self, kind: ChangeKind) -> List<Stretch> {
  claim every change in @changes { change.kind != kind or result.has(change.dates) }
  claim every dates in result {
    any change in @changes { change.kind == kind and change.dates == dates }
  }

  @changes
    .filter(change => change.kind == kind)
    .map(change => change.dates)
    .sorted_by(dates => (dates.first, dates.last))
}

// This ignores the entries' ids, and the order in which leave and extra nights were entered.
pub fn Roster.has_same_entries(self, other: Roster) -> Bool {
  // Taking two rosters for the same never hides a change to someone's weight.
  claim if result {
    every night: Int { is_rostered(self, night) == is_rostered(other, night) }
  }

  @rotations.map(it => (it.fly_in, it.swings)) == other.rotations.map(it => (it.fly_in, it.swings))
    and @stretches(:leave) == other.stretches(:leave)
    and @stretches(:extra) == other.stretches(:extra)
    and @last_night == other.last_night
}

fn are_in_order<T: HasFlyIn>(rotations: [T]) -> Bool {
  for i in 1..rotations.size {
    if rotations[i].starts_on() <= rotations[i - 1].starts_on() { return false }
  }

  true
}

// Where a roster puts someone for a night, and why.
pub table Night | is_in_camp: Bool | label: Str {
  swing         | true             | "In camp"
  extra         | true             | "Extra night"
  leave         | false            | "On leave"
  away          | false            | "Away"
}

pub fn Roster.night(self, night: DayNumber) -> Night {
  claim result.is_in_camp == is_rostered(self, night)

  if @last_night is some(last) and night > last.day_number() { return :away }
  if @has_change(:leave, night) { return :leave }
  if @rotation_on(night) is some(rotation) and rotation.is_in_camp(night) { return :swing }
  if @has_change(:extra, night) { :extra } else { :away }
}

// This is a ballot's weight.
pub fn Roster.nights_within(self, dates: Stretch) -> Int {
  claim result == rostered_nights(self, dates)

  // No roster, however its entries overlap, takes nights off an option or counts a night twice.
  claim 0 <= result <= dates.last.day_number() - dates.first.day_number() + 1

  // Someone who will have left before the dates begin has no weight.
  claim if @last_night is some(last) and last.day_number() < dates.first.day_number() {
    result == 0
  }

  var nights = 0
  for night in dates.first.day_number()..=dates.last.day_number() {
    // So far, it has counted the rostered nights before this one.
    invariant nights
      == range_list(dates.first.day_number(), night).count(it => is_rostered(self, it))

    if @night(night).is_in_camp { nights += 1 }
  }

  nights
}

pub fn Roster.rotation_on(self, night: Int) -> read Rotation? {
  @rotations.last_where(rotation => rotation.fly_in.day_number() <= night)
}

fn Roster.has_change(self, kind: ChangeKind, night: Int) -> Bool {
  @changes.any(change => change.kind == kind and change.dates.has(night))
}

fn Swing.length(self) -> Int { @nights_in + @nights_away }

fn Rotation.is_in_camp(self, night: DayNumber) -> Bool {
  claim result == is_on_swing(self, night)

  cycle = @swings.sum(swing => swing.length())
  var nights_since = (night - @fly_in.day_number()).floor_mod(cycle)
  for swing in @swings {
    if nights_since < swing.length() { return nights_since < swing.nights_in }
    nights_since -= swing.length()
  }

  panic("the swings fill the cycle")
}
