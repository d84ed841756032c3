// Converts between instants and what the camp's clocks show.
import time { Date, TimeOfDay }
import tzdata
import zone { LocalTime, Zone }
import ../share/camp_zone { CampZone }

fn load(camp_zone: CampZone) -> Zone {
  tzdata.load("Australia/{camp_zone.city}") else panic("every camp's zone is in the database")
}

pub fn today(camp_zone: CampZone, now: Moment) -> Date { load(camp_zone).to_local(now).date }

// Such as "Tue 2 Mar 2027, 6:00 pm Perth time". It has the seconds too, unless they're 0.
pub fn describe(camp_zone: CampZone, moment: Moment) -> Text {
  clock = load(camp_zone)
  seconds = if clock.to_local(moment).time.second == 0 { "" } else { ":%S" }
  "{clock.format("%a %-d %b %Y, %-I:%M{seconds} %P", moment)} {camp_zone.city} time"
}

// If daylight saving repeats or skips the time, this gives the later instant, so that a deadline
// never comes sooner than someone expects.
pub fn moment_at(camp_zone: CampZone, day: Date, time_of_day: TimeOfDay) -> Moment {
  match load(camp_zone).to_moment(LocalTime { date: day, time: time_of_day }) {
    :unique(moment) | :ambiguous(_, moment) | :skipped(_, moment) => moment
  }
}
