// Converts between instants and what the camp's clocks show.
import time { Date, TimeOfDay }
import tzdata
import zone { LocalTime, Zone }
import ../share/camp_zone { CampZone }

fn load(camp_zone: CampZone) -> Zone {
  tzdata.load("Australia/{camp_zone.city}") else panic("every camp's zone is in the database")
}

pub fn today(camp_zone: CampZone, now: Moment) -> Date { load(camp_zone).to_local(now).date }

// If daylight saving repeats or skips the time, this gives the later instant, so that a deadline
// never comes sooner than someone expects.
pub fn moment_at(camp_zone: CampZone, day: Date, time_of_day: TimeOfDay) -> Moment {
  match load(camp_zone).to_moment(LocalTime { date: day, time: time_of_day }) {
    :unique(moment) | :ambiguous(_, moment) | :skipped(_, moment) => moment
  }
}
