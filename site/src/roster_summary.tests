import ../../share/roster { NightsIn }
import ../../share/samples { date, repeating }

type DaysAway = Int where 1 <= it <= 30
type DaysSince = Int where -30 <= it <= 60

test "the next flight is the first on or after today" (
  nights_in: NightsIn,
  nights_away: DaysAway,
  since_fly_in: DaysSince,
) {
  fly_in = date("2027-03-01").day_number()
  flights = List
    .filled_by(40, swing => swing * (nights_in + nights_away))
    .flat_map(start => [("In", start), ("Out", start + nights_in)])
  (way, days) = flights.first_where(flight => flight.1 >= since_fly_in) else panic("there's one")

  roster = repeating(nights_in, nights_away, "2027-03-01")
  expect next_flight(roster, Date.from_day_number(fly_in + since_fly_in))
    == "{way} {words.day(Date.from_day_number(fly_in + days))}"
}
