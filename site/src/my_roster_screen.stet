// A worker's own roster.
import time { Date }
import widgets/relative_time { RelativeTime }
import ../../share/stretch { Stretch }
import ../../src/camp
import ../../src/rosters { Recorded }
import ./calendar { RosterCalendar }
import ./layout { Shell }
import ./roster_summary { RosterLines, next_flight }

view MyRosterScreen() at "/my-roster" in Shell {
  live recorded = await Server.rosters.mine()
  live today = await Server.camp.today()

  <title>"My roster"</title>
  <hgroup>
    <h1>"My roster"</h1>
    <p>
      "These nights weigh your votes. If they're wrong, tell the camp manager before the next question opens."
    </p>
  </hgroup>
  if @recorded is some(recorded) {
    <MyRoster recorded={recorded} today={@today}/>
  } else {
    <p class="empty">
      "The camp manager hasn't recorded your roster yet. You can vote on the questions that open after they have."
    </p>
  }
}

view MyRoster(recorded: Recorded, today: Date) {
  live roster = recorded.roster

  <dl class="stats">
    <div><dt>"Tonight"</dt><dd>{@roster.night(today.day_number()).label}</dd></div>
    <div><dt>"Next flight"</dt><dd>{next_flight(@roster, today)}</dd></div>
    <div>
      <dt>"Nights this month"</dt>
      <dd>"{@roster.nights_within(Stretch.of_month(today.year_month()))}"</dd>
    </div>
  </dl>
  <RosterCalendar roster={@roster} today={today} month_count={3}/>
  <section>
    <hgroup>
      <h2>"What's recorded"</h2>
      <p>
        "Last changed by {recorded.changed_by}, "
        <RelativeTime at={recorded.changed_at} is_past={true}/>
      </p>
    </hgroup>
    <RosterLines roster={@roster}/>
  </section>
}
