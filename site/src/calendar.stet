// Draws a roster's nights on calendars.
import icons { Icon }
import time { Date, YearMonth }
import ../../share/roster { Night, Roster }
import ../../share/stretch { Stretch }
import ../../share/words

// Several months side by side, with buttons to move through the year.
pub view RosterCalendar(roster: Roster, today: Date, month_count: Int) {
  var first = today.year_month()
  live last = @first.plus_months(month_count - 1) else @first

  <div class="stack">
    <div class="row">
      <MonthStepper month={edit @first}/>
      <Legend/>
    </div>
    <div class="months">
      for month in @first.through(@last) key "{month}" {
        <Month roster={roster} month={month} counted={Stretch.of_month(month)} today={today}/>
      }
    </div>
  </div>
}

// The months that a question's dates touch.
pub view StretchCalendar(roster: Roster, dates: Stretch) {
  <div class="months">
    for month in dates.first.year_month().through(dates.last.year_month()) key "{month}" {
      <Month roster={roster} month={month} counted={dates}/>
    }
  </div>
  <Legend/>
}

pub view MonthStepper(edit month: YearMonth) {
  fn step(months: Int) { @month = @month.plus_months(months) else return }

  <div class="row stepper">
    <button type="button" class="icon" aria-label="Previous month" on.click={step(-1)}>
      <Icon name={icons.chevron_left}/>
    </button>
    <button type="button" class="icon" aria-label="Next month" on.click={step(1)}>
      <Icon name={icons.chevron_right}/>
    </button>
  </div>
}

pub view Legend() {
  <ul class="legend">
    for night in Night.all key night {
      <li><span class="night night-{night.name}"></span>{night.label}</li>
    }
  </ul>
}

// Only the nights in `counted` are filled in and added up.
view Month(roster: Roster, month: YearMonth, counted: Stretch, today: Date? = none) {
  live days = month.first_day().through(month.last_day())
  live nights_in_camp =
    @days.count(day => counted.has(day.day_number()) and roster.night(day.day_number()).is_in_camp)

  <figure class="month">
    <figcaption>
      <b>{words.month(month)}</b>
      <span>{words.nights(@nights_in_camp)}</span>
    </figcaption>
    <div class="days">
      for i, letter in ["M", "T", "W", "T", "F", "S", "S"] key i {
        <small aria-hidden="true">{letter}</small>
      }
      for _ in 1..month.first_day().weekday() { <span class="blank"></span> }
      for day in @days key day.day {
        if counted.has(day.day_number()) {
          <NightCell night={roster.night(day.day_number())} day={day} is_today={day == today}/>
        } else {
          <span class="uncounted" aria-hidden="true">"{day.day}"</span>
        }
      }
    </div>
  </figure>
}

// A month in one line, for a row of a table.
pub view MonthStrip(roster: Roster, month: YearMonth, today: Date) {
  <div class="strip">
    for day in month.first_day().through(month.last_day()) key day.day {
      <NightCell night={roster.night(day.day_number())} day={day} is_today={day == today}/>
    }
  </div>
}

view NightCell(night: Night, day: Date, is_today: Bool) {
  <span
    class="night night-{night.name}"
    role="img"
    aria-label="{words.day(day)}: {night.label}"
    aria-current={if is_today { "date" }}
  >
    <span>"{day.day}"</span>
  </span>
}
