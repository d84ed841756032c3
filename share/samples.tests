// The plain values that tests share. The helpers for scenes are in src/helpers.tests.
import csv
import time { Date, TimeOfDay }
import ./roster { Change, ChangeKind, NightsAway, NightsIn, Roster, Rotation, Swing }
import ./sheet_layout { Mistake }
import ./stretch { Stretch }
import ./wording { Option, Wording }

// ## Dates and rosters

pub fn date(text: Str) -> Date { Date.parse(text) else panic("that isn't a date") }

pub fn stretch_of(first: Str, last: Str) -> Stretch {
  Stretch { first: date(first), last: date(last) }
}

pub fn march() -> Stretch { stretch_of("2027-03-01", "2027-03-31") }

// `swings` has each one's nights in camp and nights away.
pub fn rotation_from(fly_in: Str, swings: [(NightsIn, NightsAway)]) -> Rotation {
  Rotation {
    id: date(fly_in).day_number(),
    fly_in: date(fly_in),
    swings: swings.map(((nights_in, nights_away)) => Swing { nights_in, nights_away }),
  }
}

pub fn repeating(nights_in: NightsIn, nights_away: NightsAway, fly_in: Str) -> Roster {
  Roster { rotations: [rotation_from(fly_in, [(nights_in, nights_away)])] }
}

pub fn with_change(roster: Roster, kind: ChangeKind, first: Str, last: Str) -> Roster {
  var changed = copy roster
  changed.changes.push(Change { id: roster.changes.size, kind, dates: stretch_of(first, last) })
  changed
}

// ## Questions

// A scene starts at 5 pm in camp on 1 March, so voting on this closes 75 hours later.
pub fn gym_hours() -> Wording {
  Wording {
    title: "Gym hours?",
    options: [
      Option { id: 7, text: "Early" },
      Option { id: 0, text: "Late" },
      Option { id: 1, text: "All night" },
    ],
    dates: stretch_of("2027-03-07", "2027-03-22"),
    closing_day: date("2027-03-04"),
    closing_time: TimeOfDay { hour: 20, minute: 0, second: 0, ms: 0 },
  }
}

// This covers all of March, and voting closes at 6 pm on the 5th.
pub fn march_question() -> Wording {
  Wording {
    ..gym_hours(),
    dates: march(),
    closing_day: date("2027-03-05"),
    closing_time: TimeOfDay { hour: 18, minute: 0, second: 0, ms: 0 },
  }
}

// ## Sheets

pub const header = "Name,Email,Rotation,Fly-in,Leave,Extra nights,Last night"

// In March, Ann has 21 nights, Bo 20 and Cy 10. Room is a column that an import ignores.
pub const three_workers = """
  Name,Email,Rotation,Fly-in,Leave,Extra nights,Last night,Room
  "Lee, Ann",ann@example.com,14/7,1/3/2027,10/3/2027 to 12/3/2027,,,A1
  Bo Ngô,bo@example.com,5/2/4/3,2027-03-03,,08/03/2027,,A2
  Cy Hart,cy@example.com,"7 in, 7 away",8/3/2027,,,24/3/2027,A3
  """

// The same cells as a CSV file has, with tabs between them.
pub fn as_pasted(text: Str) -> Text {
  rows = csv.rows(text, ',') catch _ { panic("that's CSV") }
  rows.map(row => row.join("\t")).join("\n")
}

// Each mistake's row and column, such as "2 Email". A 0 or a - means that it has none.
pub fn places(mistakes: [Mistake]) -> List<Text> {
  mistakes.map(it => "{it.row else 0} {it.column?.label else "-"}")
}
