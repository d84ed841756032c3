import test_tabs { css }
import server/scenarios { TestClient, kill, start }
import ../share/roster { repeating }
import ./account { signed_in }
import ./main { play }
import ./people { invited }

with scenarios

// Returns a worker who has this roster, and their id.
pub fn rostered(name: Str, roster: Roster) -> (TestClient, Text) {
  (worker, id) = invited(name)
  _ = signed_in("admin").send(Server.rosters.save(id, Edit.of(none, some(roster))))
  (worker, id)
}

test "a worker sees their own roster, even after a restart, and can't change it" {
  play(() => {
    roster = repeating(14, 7, "2027-03-01")
    ((ann, id), (bo, _)) = (rostered("ann", roster), invited("bo"))
    kill()
    start([])
    expect ann.send(Server.rosters.mine())?.roster == roster
    expect bo.send(Server.rosters.mine()) is none

    longer = Edit.of(some(roster), some(repeating(28, 7, "2027-03-01")))
    expect ann.send(Server.rosters.save(id, longer)) fails e and e.kind is :forbidden
  })
}

test "a worker is told if they have no roster" with test_tabs {
  play(() => {
    tab = invited("bo").0.open_tab("/")
    expect tab.has_text(css(".empty"), "hasn't recorded your roster")
  })
}
