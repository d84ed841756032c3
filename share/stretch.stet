// A night goes by the date of its evening.
import time { Date, YearMonth }

// The nights from `first` to `last`, including both.
pub data Stretch { first: Date, last: Date }
  where first.day_number() <= last.day_number(), "The last night can't be before the first."

pub fn Stretch.night_count(self) -> Int { @last.day_number() - @first.day_number() + 1 }

// `night` is a date's `day_number`.
pub fn Stretch.has(self, night: Int) -> Bool { @first.day_number() <= night <= @last.day_number() }

pub fn Stretch.of_month(month: YearMonth) -> Stretch {
  Stretch { first: month.first_day(), last: month.last_day() }
}
