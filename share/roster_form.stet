// A roster, as its form holds it.
//
// A form merges two people's edits field by field, which could join one's first night to the
// other's last. But it takes a list without keys as one part, and asks whose to keep. So each
// entry's fields are in such a list, which has just the one item.
import time { Date }
import ./roster {
  Change, ChangeKind, ChangeList, HasFlyIn, Roster, Rotation, RotationList, Swing, max_swings,
}
import ./stretch { Stretch }

pub data Pattern { fly_in: Date, swings: List<Swing> } where 1 <= swings.size <= max_swings

pub data RotationEntry { key id: Int, whole: List<Pattern> } where whole.size == 1

pub data ChangeEntry { key id: Int, kind: ChangeKind, whole: List<Stretch> } where whole.size == 1

pub RotationEntry is HasFlyIn {
  fn starts_on(self) -> Date { @whole[0].fly_in }
}

pub data RosterForm {
  rotations: RotationList<RotationEntry>,
  changes: ChangeList<ChangeEntry>,
  last_night: Date?,
}

pub fn RotationEntry.of(rotation: Rotation) -> RotationEntry {
  RotationEntry {
    id: rotation.id,
    whole: [Pattern { fly_in: rotation.fly_in, swings: rotation.swings }],
  }
}

pub fn RotationEntry.rotation(self) -> Rotation {
  Rotation { id: @id, fly_in: @whole[0].fly_in, swings: @whole[0].swings }
}

pub fn ChangeEntry.change(self) -> Change { Change { id: @id, kind: @kind, dates: @whole[0] } }

pub fn RosterForm.of(roster: Roster) -> RosterForm {
  RosterForm {
    rotations: roster.rotations.map(rotation => RotationEntry.of(rotation)),
    changes: roster.changes.map(it => ChangeEntry { id: it.id, kind: it.kind, whole: [it.dates] }),
    last_night: roster.last_night,
  }
}

pub fn RosterForm.roster(self) -> Roster {
  Roster {
    rotations: @rotations.map(entry => entry.rotation()),
    changes: @changes.map(entry => entry.change()),
    last_night: @last_night,
  }
}

// It's sent to the server as a plain roster.
pub RosterForm is StandIn {
  is_lossless = true

  fn stand_in(self) -> Roster { @roster() }
  fn from_stand_in(take roster: Roster) -> RosterForm? { RosterForm.of(roster) }
}
