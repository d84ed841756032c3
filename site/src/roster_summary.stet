// Puts a roster into words.
import time { Date }
import ../../share/roster { Roster }
import ../../share/words

// The next day on which someone flies in or out, if that's within a year. Today counts, since a
// roster doesn't say when the plane leaves.
pub fn next_flight(roster: Roster, today: Date) -> Text {
  is_here =
    today.plus_days(-1) is some(last_night) and roster.night(last_night.day_number()).is_in_camp
  for days in 0..=366 {
    day = today.plus_days(days) else break
    if roster.night(day.day_number()).is_in_camp != is_here {
      return "{if is_here { "Out" } else { "In" }} {words.day(day)}"
    }
  }

  "None rostered"
}

// A line for each thing that the manager has recorded.
pub view RosterLines(roster: Roster) {
  <ul class="list roster-lines">
    for rotation in roster.rotations {
      <li><div>{words.swings(rotation)}</div>"from {words.day_and_year(rotation.fly_in)}"</li>
    }
    for change in roster.changes.sorted_by(it => it.dates.first) {
      <li><div>{change.kind.label}</div>{words.dates(change.dates)}</li>
    }
    if roster.last_night is some(last) {
      <li><div>"Last night in camp"</div>{words.day_and_year(last)}</li>
    }
  </ul>
}
