import test_tabs { css }
import server/scenarios { TestClient, kill, start }
import ../share/roster { date, repeating, with_change }
import ./account { signed_in }
import ./main { play }
import ./people { invited }

with scenarios

// Returns a worker who has this roster, and their id.
pub fn rostered(name: Str, roster: Roster) -> (TestClient, Text) {
  (worker, id) = invited(name)
  _ = signed_in("admin").send(Server.rosters.save(id, Edit.of(none, some(roster))))
  (worker, id)
}

test "a worker sees their own roster, even after a restart, and can't change it" {
  play(() => {
    roster = repeating(14, 7, "2027-03-01")
    ((ann, id), (bo, _)) = (rostered("ann", roster), invited("bo"))
    kill()
    start([])
    expect ann.send(Server.rosters.mine())?.roster == roster
    expect bo.send(Server.rosters.mine()) is none

    longer = Edit.of(some(roster), some(repeating(28, 7, "2027-03-01")))
    expect ann.send(Server.rosters.save(id, longer)) fails e and e.kind is :forbidden
  })
}

test "a worker is told if they have no roster" with test_tabs {
  play(() => {
    tab = invited("bo").0.open_tab("/")
    expect tab.has_text(css(".empty"), "hasn't recorded your roster")
  })
}

test "a worker's calendar shows each night, and adds up each month" with test_tabs {
  play(() => {
    var roster = with_change(repeating(7, 7, "2027-02-25"), :leave, "2027-03-12", "2027-03-15")
    roster = with_change(roster, :extra, "2027-03-04", "2027-03-04")
    roster.last_night = date("2027-04-09")
    tab = rostered("ann", roster).0.open_tab("/")

    expect tab.texts(css(".stats dd")) == ["In camp", "Out Fri 5 Mar", "14"]
    expect tab.texts(css("figcaption b")) == ["March 2027", "April 2027", "May 2027"]
    expect tab.texts(css("figcaption span")) == ["14 nights", "2 nights", "0 nights"]
    expect tab.texts(css(".days .night-swing")).join(" ")
      == "1 2 3 11 16 17 25 26 27 28 29 30 31 8 9"
    expect tab.texts(css(".days .night-leave")).join(" ") == "12 13 14 15"
    expect tab.texts(css(".days .night-extra")) == ["4"]

    // They start on a Monday, Thursday and Saturday.
    expect tab.count(css(".days .blank")) == 0 + 3 + 5
    expect tab.texts(css(".roster-lines li")) == [
      "7 in, 7 away from 25 Feb 2027",
      "Extra nights 4 Mar 2027",
      "Leave 12 to 15 Mar 2027",
      "Last night in camp 9 Apr 2027",
    ]

    tab.click("Previous month")
    expect tab.texts(css("figcaption span")) == ["4 nights", "14 nights", "2 nights"]
  })
}
