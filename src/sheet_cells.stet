// How a roster's entries are written in a sheet's cells, and read back.
import time { Date }
import unicode
import ../share/roster { NightsAway, NightsIn, Swing, max_swings }
import ../share/stretch { Stretch }

// `reason` is for the manager.
pub data BadCell { reason: Text }

// Enough of what was typed to find it by.
pub fn quoted(typed: Str) -> Text { "“{unicode.truncate(typed, 60)}”" }

pub fn entries_in(cell: Str) -> List<Str> {
  cell.split(';').list().map(entry => unicode.trim(entry)).filter(entry => not entry.is_empty())
}

pub fn read_date(typed: Str) -> Date {
  date_in(typed) else fail BadCell {
    reason: "{quoted(typed)} isn't a date. Write one like 2027-03-24 or 24/3/2027, with the day before the month.",
  }
}

fn date_in(typed: Str) -> Date? {
  [day, month, year] = typed.split('/').list() else return Date.parse(typed)
  if day.size > 2 or month.size > 2 or year.size != 4 { return none }
  Date.of(try year.parse_digits(10), try month.parse_digits(10), try day.parse_digits(10))
}

pub fn read_stretch(typed: Str) -> Stretch {
  (first, last) = match unicode.words(typed) {
    [night] => (read_date(night), read_date(night))
    [start, to, end] if to.equals_no_case_ascii("to") => (read_date(start), read_date(end))
    else => fail BadCell {
      reason: "{quoted(typed)} isn't a date, or two like 10/3/2027 to 12/3/2027. Put a semicolon between entries.",
    }
  }

  if last.day_number() < first.day_number() {
    fail BadCell { reason: "{quoted(typed)} ends before it starts." }
  }

  Stretch { first, last }
}

pub fn write_stretch(dates: Stretch) -> Text {
  if dates.first == dates.last { "{dates.first}" } else { "{dates.first} to {dates.last}" }
}

// `words.swings` writes these.
pub fn read_swings(typed: Str) -> List<Swing> {
  counts = counts_in(typed) else fail BadCell {
    reason: "{quoted(typed)} isn't a rotation. Write one like “14 in, 7 away”, since a spreadsheet may turn 14/7 into a date.",
  }

  if counts.size > 2 * max_swings {
    fail BadCell { reason: "{quoted(typed)} has over {max_swings} swings." }
  }

  var swings = List<Swing>()
  for i in 0..counts.size by 2 {
    (some(nights_in), some(nights_away)) = (NightsIn.of(counts[i]), NightsAway.of(counts[i + 1]))
      else fail BadCell {
        reason: "In {quoted(typed)}, a swing needs from 1 to 365 nights in, and from 0 to 365 away.",
      }

    swings.push(Swing { nights_in, nights_away })
  }

  swings
}

// The nights in and away, by turns.
fn counts_in(typed: Str) -> List<Int>? {
  is_in_words = not typed.has('/')
  var counts = List<Int>()
  for part in typed.lower_ascii().split(if is_in_words { ',' } else { '/' }) {
    word = if not is_in_words { "" } else if counts.size % 2 == 0 { "in" } else { "away" }
    counts.push(try unicode.trim(try unicode.trim(part).strip_suffix(word)).parse_digits(10))
  }

  if counts.size % 2 == 0 { counts } else { none }
}
