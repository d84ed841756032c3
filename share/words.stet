// How dates, rotations and counts are written, on the page, in mail and in a sheet.
import time { Date, YearMonth }
import zone
import ./camp_zone { CampZone }
import ./roster { Rotation }
import ./stretch { Stretch }
import ./wording { Wording }

pub const not_on_roll =
  "You can't vote on this one. When it opened, you had no roster or your account was disabled."

pub fn nights(count: Int) -> Text { count.with_noun("night", "nights") }

pub fn day(date: Date) -> Text { zone.format("%a %-d %b", date.start_of_day()) }

pub fn day_and_year(date: Date) -> Text { zone.format("%-d %b %Y", date.start_of_day()) }

pub fn month(year_month: YearMonth) -> Text {
  zone.format("%B %Y", year_month.first_day().start_of_day())
}

// Leaves out whatever the first date shares with the last.
pub fn dates(span: Stretch) -> Text {
  if span.first == span.last { return day_and_year(span.last) }
  pattern = if span.first.year != span.last.year {
    "%-d %b %Y"
  } else if span.first.month != span.last.month {
    "%-d %b"
  } else {
    "%-d"
  }

  "{zone.format(pattern, span.first.start_of_day())} to {day_and_year(span.last)}"
}

// Such as "14 in, 7 away", or "5 in, 2 away, 4 in, 3 away".
pub fn swings(rotation: Rotation) -> Text {
  rotation.swings.map(swing => "{swing.nights_in} in, {swing.nights_away} away").join(", ")
}

pub fn closing(question: Wording, camp_zone: CampZone) -> Text {
  wall_clock = question.closing_day.at(question.closing_time)
  "{zone.format("%a %-d %b %Y, %-I:%M %P", wall_clock)} {camp_zone.city} time"
}

pub fn roll_size(people: Int, total_nights: Int) -> Text {
  "{people.with_noun("person", "people")}, with {nights(total_nights)} between them."
}
