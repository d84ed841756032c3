import ../share/samples { date }

fn moment(text: Str) -> Moment { time.parse(text) else panic("that isn't a time") }

fn half_past_two(camp_zone: CampZone, day: Str) -> Moment {
  moment_at(camp_zone, date(day), TimeOfDay.parse("02:30") else panic("that's a time"))
}

expect today(each(CampZone.all), moment("2027-03-01T16:00:00Z")) == date("2027-03-02")
expect today(:perth, moment("2027-03-01T15:59:59Z")) == date("2027-03-01")
expect half_past_two(:perth, "2027-03-02") == moment("2027-03-01T18:30:00Z")

test "a time that daylight saving repeats or skips is taken as the later instant" {
  expect half_past_two(:sydney, "2027-04-04") == moment("2027-04-04T02:30:00+10:00")
  expect half_past_two(:sydney, "2027-10-03") == moment("2027-10-03T03:30:00+11:00")
}

test describe {
  :perth, moment("2027-03-02T10:00:00.250Z") => "Tue 2 Mar 2027, 6:00 pm Perth time"
  :perth, moment("2027-03-02T16:00:07Z")     => "Wed 3 Mar 2027, 12:00:07 am Perth time"
  :adelaide, moment("2027-04-03T10:00:00Z")  => "Sat 3 Apr 2027, 8:30 pm Adelaide time"
  :adelaide, moment("2027-04-04T10:00:00Z")  => "Sun 4 Apr 2027, 7:30 pm Adelaide time"
}
