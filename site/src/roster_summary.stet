// Puts a roster into words.
import time { Date }
import ../../share/roster { Roster }
import ../../share/words

// The next day on which someone flies in or out, if that's within a year. Today counts, since a
// roster doesn't say when the plane leaves.
pub fn next_flight(roster: Roster, today: Date) -> Text {
  is_here =
    today.plus_days(-1) is some(last_night) and roster.night(last_night.day_number()).is_in_camp
  for days in 0..=366 {
    day = today.plus_days(days) else break
    if roster.night(day.day_number()).is_in_camp != is_here {
      return "{if is_here { "Out" } else { "In" }} {words.day(day)}"
    }
  }

  "None rostered"
}

// A line for each thing that the manager has recorded.
pub view RosterLines(roster: Roster) {
  <ul class="list roster-lines">
    for rotation in roster.rotations {
      <Entry what={words.swings(rotation)} dates="from {words.day_and_year(rotation.fly_in)}"/>
    }
    for change in roster.changes.sorted_by(it => it.dates.first) {
      <Entry what={change.kind.label} dates={words.dates(change.dates)}/>
    }
    if roster.last_night is some(last) {
      <Entry what="Last night in camp" dates={words.day_and_year(last)}/>
    }
  </ul>
}

view Entry(what: Str, dates: Str) { <li><div>{what}</div><span>{dates}</span></li> }
