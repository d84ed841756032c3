import test_tabs { css }
import server/scenarios { kill, start, wait }
import ../share/samples { date, march_question, repeating, rotation_from, with_change }
import ./helpers {
  column, edited, invited, march_weights, opened, rostered, set_roster, signed_in, weights,
}
import ./main { play }
import ./people

with scenarios

test "a worker sees their own roster, even after a restart, and can't change it" {
  play(() => {
    roster = repeating(14, 7, "2027-03-01")
    ((ann, id), (bo, _)) = (rostered("ann", roster), invited("bo"))
    kill()
    start([])
    expect ann.send(Server.rosters.mine())?.roster == roster
    expect bo.send(Server.rosters.mine()) is none

    longer = edited(roster, repeating(28, 7, "2027-03-01"))
    expect ann.send(Server.rosters.save(id, longer)) fails e and e.kind is :forbidden
  })
}

test "a worker is told if they have no roster" with test_tabs {
  play(() => {
    tab = invited("bo").0.open_tab("/my-roster")
    expect tab.has_text(css(".empty"), "hasn't recorded your roster")
  })
}

test "a worker's calendar shows each night, and adds up each month" with test_tabs {
  play(() => {
    var roster = with_change(repeating(7, 7, "2027-02-25"), :leave, "2027-03-12", "2027-03-15")
    roster = with_change(roster, :extra, "2027-03-04", "2027-03-04")
    roster.last_night = date("2027-04-09")
    tab = rostered("ann", roster).0.open_tab("/my-roster")

    expect tab.texts(css(".stats dd")) == ["In camp", "Out Fri 5 Mar", "14"]
    expect tab.texts(css("figcaption b")) == ["March 2027", "April 2027", "May 2027"]
    expect tab.texts(css("figcaption span")) == ["14 nights", "2 nights", "0 nights"]
    expect tab.texts(css(".days .night-swing")).join(" ")
      == "1 2 3 11 16 17 25 26 27 28 29 30 31 8 9"
    expect tab.texts(css(".days .night-leave")).join(" ") == "12 13 14 15"
    expect tab.texts(css(".days .night-extra")) == ["4"]

    // They start on a Monday, Thursday and Saturday.
    expect tab.count(css(".days .blank")) == 0 + 3 + 5
    expect tab.texts(css(".roster-lines li")) == [
      "7 in, 7 away from 25 Feb 2027",
      "Extra nights 4 Mar 2027",
      "Leave 12 to 15 Mar 2027",
      "Last night in camp 9 Apr 2027",
    ]

    expect tab.texts(css(".days [aria-current]")) == ["1"]
    tab.click("Previous month")
    expect tab.texts(css("figcaption span")) == ["4 nights", "14 nights", "2 nights"]
  })
}

test "a worker at home sees when they next fly in" with test_tabs {
  play(() => {
    (fly_in, flight) = each(
      ("2027-02-22", "Out Mon 1 Mar"),
      ("2027-02-21", "In Sun 7 Mar"),
      ("2029-01-01", "None rostered"),
    )
    tab = rostered("bo", repeating(7, 7, fly_in)).0.open_tab("/my-roster")
    expect tab.texts(css(".stats dd"))[..2] == ["Away", flight]
  })
}

test "on the morning of a flight, that's the next flight" with test_tabs {
  play(() => {
    (ann, _) = rostered("ann", repeating(14, 7, "2027-03-02"))
    wait(12h)  // It's 5 am on 2 March.
    expect ann.open_tab("/my-roster").texts(css(".stats dd"))[..2] == ["In camp", "In Tue 2 Mar"]
  })
}

test "the board shows who is in camp, and leaves out someone who has left" with test_tabs {
  play(() => {
    _ = rostered("bo", repeating(7, 7, "2027-02-22"))
    var anns = repeating(14, 7, "2027-03-01")
    anns.rotations.push(rotation_from("2027-04-30", [(8, 6)]))
    _ = rostered("ann", anns)
    ((_, leaver), admin) = (rostered("cy", repeating(1, 0, "2027-01-01")), signed_in("admin"))
    admin.send(Server.people.set_disabled(leaver, true))

    tab = admin.open_tab("/rosters")
    expect tab.texts(css(".stats dd")) == ["1", "2", "1"]
    expect column(tab, 1) == ["Admin", "ann", "bo"]
    expect column(tab, 2) == ["", "14 in, 7 away", "7 in, 7 away"]
    expect column(tab, 3) == ["No roster", "In camp", "Away"]
    expect column(tab, 5) == ["0", "24", "14"]

    tab.click("Next month")
    expect column(tab, 5) == ["0", "19", "14"] and column(tab, 2)[1] == "8 in, 6 away"
    expect tab.texts(css("tbody tr:nth-child(3) .night-swing")).join(" ")
      == "5 6 7 8 9 10 11 19 20 21 22 23 24 25"
  })
}

test "a worker can't see the board or someone else's roster" {
  play(() => {
    ((_, id), (bo, _)) = (rostered("ann", repeating(14, 7, "2027-03-01")), invited("bo"))
    expect bo.send(Server.rosters.everyone()) fails e and e.kind is :forbidden
    expect bo.send(Server.rosters.one(id)) fails e and e.kind is :forbidden
  })
}

// ## A manager's form

test "a manager records a roster, and the calendar follows what's typed" with test_tabs {
  play(() => {
    (ann, id) = invited("ann")
    tab = signed_in("admin").open_tab("/rosters/{id}")
    tab.click("Add a rotation")
    tab.type("First fly-in date", "2027-03-08")
    tab.type("Nights in camp", "5")
    tab.type("Nights away", "2")
    expect tab.texts(css("figcaption span"))[0] == "18 nights"

    tab.click("Add a swing, as in 5/2/4/3")
    tab.type("Then nights in camp", "4")
    tab.type("Then nights away", "3")
    tab.click("Add leave")
    expect tab.texts(css("figcaption span"))[0] == "17 nights"
    tab.type("First night", "2027-03-11")
    tab.type("Last night", "2027-03-15")
    expect tab.texts(css("figcaption span"))[0] == "14 nights"
    tab.click("Save roster")
    expect ann.open_tab("/my-roster").texts(css(".roster-lines li"))
      == ["5 in, 2 away, 4 in, 3 away from 8 Mar 2027", "Leave 11 to 15 Mar 2027"]
  })
}

test "removing a swing changes the weight on later questions, and not on an open one"
    with test_tabs {
  play(() => {
    (_, id) = rostered("ann", Roster { rotations: [rotation_from("2027-03-01", [(5, 2), (4, 3)])] })
    (admin, first) = (signed_in("admin"), opened(march_question()))
    expect weights(admin, first) == ["ann 21"]

    tab = admin.open_tab("/rosters/{id}")
    tab.click("Remove the last swing")
    expect not tab.is_visible("Remove the last swing")
    tab.click("Save roster")
    expect march_weights() == ["ann 23"] and weights(admin, first) == ["ann 21"]
  })
}

test "a mistake in a roster is explained, and isn't saved" with test_tabs {
  play(() => {
    roster = repeating(14, 7, "2027-03-08")
    (ann, id) = rostered("ann", roster)
    tab = signed_in("admin").open_tab("/rosters/{id}")
    tab.type("Nights in camp", "0")
    tab.click("Save roster")
    expect tab.is_visible("Enter from 1 to 365 nights.")

    tab.type("Nights in camp", "7")
    tab.click("Add leave")
    tab.type("First night", "2027-03-15")
    tab.type("Last night", "2027-03-11")
    tab.click("Save roster")
    expect tab.is_visible("The last night can't be before the first.")

    tab.click("Remove leave, row 1")
    tab.click("Switch to a new rotation later")  // It starts today, which is before the first.
    tab.click("Save roster")
    expect tab.has_text(css("form"), "Each rotation has to start after the one above it")
    expect ann.send(Server.rosters.mine())?.roster == roster
  })
}

test "a crewmate's rotation is copied without their leave" with test_tabs {
  play(() => {
    rotation = repeating(8, 6, "2027-02-25")
    _ = rostered("ann", with_change(rotation, :leave, "2027-03-12", "2027-03-15"))
    (bo, id) = invited("bo")
    tab = signed_in("admin").open_tab("/rosters/{id}")
    tab.type("Or copy a crewmate's rotation", "an")
    tab.press("enter")
    tab.click("Save roster")
    expect bo.send(Server.rosters.mine())?.roster == rotation

    tab.visit("/rosters/{id}")
    tab.click("Remove rotation 1")
    tab.click("Save roster")
    expect bo.send(Server.rosters.mine()) is none
  })
}

test "one manager's save doesn't silently undo another's" {
  play(() => {
    was = repeating(14, 7, "2027-03-01")
    ((_, id), (meg, _)) = (rostered("ann", was), invited("meg", :manager))
    set_roster(id, repeating(8, 6, "2027-03-01"))
    late = edited(was, repeating(7, 7, "2027-03-01"))
    expect meg.send(Server.rosters.save(id, late)) fails e and e.code == "changed_elsewhere"
  })
}
