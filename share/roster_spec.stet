// What it means to be rostered for a night, for the claims in roster.stet. It shares no code with
// the count that it checks. Nights are day numbers.
import ./roster { Change, Roster, Rotation, Swing }
import ./stretch { Stretch }

pub spec fn rostered_nights(roster: Roster, dates: Stretch) -> Int {
  range_list(dates.first.day_number(), dates.last.day_number() + 1)
    .count(night => is_rostered(roster, night))
}

pub spec fn is_rostered(roster: Roster, night: Int) -> Bool {
  has_finished = roster.last_night is some(last) and last.day_number() < night
  is_on_leave = any change in roster.changes { change.kind is :leave and covers(change, night) }
  is_extra = any change in roster.changes { change.kind is :extra and covers(change, night) }
  not has_finished and not is_on_leave and (is_extra or is_on_rotation(roster.rotations, night))
}

spec fn covers(change: Change, night: Int) -> Bool {
  change.dates.first.day_number() <= night and night <= change.dates.last.day_number()
}

// The rotation that counts is the last one to have started.
spec fn is_on_rotation(rotations: [Rotation], night: Int) -> Bool {
  any i in 0..rotations.size {
    rotations[i].fly_in.day_number() <= night
      and (every later in i + 1..rotations.size { night < rotations[later].fly_in.day_number() })
      and is_on_swing(rotations[i], night)
  }
}

// Each swing starts when those before it in the cycle, and their breaks, are over.
pub spec fn is_on_swing(rotation: Rotation, night: Int) -> Bool {
  swings = rotation.swings
  into_cycle = (night - rotation.fly_in.day_number()).floor_mod(length_of(swings))
  any i in 0..swings.size {
    length_of(swings[..i]) <= into_cycle < length_of(swings[..i]) + swings[i].nights_in
  }
}

spec fn length_of(swings: [Swing]) -> Int {
  swings.sum(swing => swing.nights_in + swing.nights_away)
}
