// A worker's own roster.
import ../../src/rosters
import ./layout { Shell }

view MyRosterScreen() at "/" in Shell {
  live roster = await Server.rosters.mine()

  <title>"My roster"</title>
  <h1>"My roster"</h1>
  if @roster is none {
    <p class="empty">"The camp manager hasn't recorded your roster yet."</p>
  } else {
    <p>"Your roster has been recorded."</p>
  }
}
