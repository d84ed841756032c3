import csv
import test_tabs
import server/scenarios { TestClient, anonymous }
import ../share/roster { date, repeating, rotation_from, with_change }
import ./account { signed_in }
import ./import_plan { header }
import ./main { play }
import ./people { invited }
import ./rosters { rostered }

with scenarios

// The cells of the file that the button on Rosters saves.
fn downloaded(manager: TestClient) -> List<List<Text>> {
  tab = manager.open_tab("/rosters")
  tab.click("Download the sheet")
  [file] = tab.downloads() else panic("there's one file")
  tab.close()
  expect file.name == "rosters-2027-03-01.csv"
  text = file.body.utf8() else panic("that's UTF-8")
  expect text.starts_with("\u{feff}")
  csv.rows(text, ',')
}

test "the download has everyone who isn't disabled, in order of name" with test_tabs {
  play(() => {
    var roster = with_change(repeating(14, 7, "2027-03-01"), :leave, "2027-04-10", "2027-04-12")
    roster = with_change(roster, :extra, "2027-03-16", "2027-03-16")
    roster = with_change(roster, :leave, "2027-03-02", "2027-03-03")
    roster.rotations.push(rotation_from("2027-05-01", [(5, 2), (4, 3)]))
    roster.last_night = date("2027-12-24")
    (_, (_, leaver), (meg, _)) =
      (rostered("bo", roster), rostered("cy", roster), invited("meg", :manager))
    meg.send(Server.people.set_disabled(leaver, true))
    meg.send(Server.people.invite("Zoë", "zoe@example.com", :worker))
    meg.send(Server.people.invite("Émile", "emile@example.com", :worker))

    rows = downloaded(meg)
    expect rows[0].join(",") == header
    expect rows[1..].map(row => row[0]) == ["Admin", "bo", "Émile", "meg", "Zoë"]
    expect rows[1] == ["Admin", "admin@example.com", "", "", "", "", ""]
    expect rows[2] == [
      "bo",
      "bo@example.com",
      "14 in, 7 away; 5 in, 2 away, 4 in, 3 away",
      "2027-03-01; 2027-05-01",
      "2027-03-02 to 2027-03-03; 2027-04-10 to 2027-04-12",
      "2027-03-16",
      "2027-12-24",
    ]
  })
}

test "no name or address in the download can run as a formula" with test_tabs {
  play(() => {
    admin = signed_in("admin")
    for i, name in ["=1+1", " =1+1", "+A1", "-A1", "@SUM(A1)", "\t=A1"] {
      admin.send(Server.people.invite(name, "={i}@example.com", :worker))
    }

    rows = downloaded(admin)[1..].filter(row => row[0] != "Admin")
    expect rows.size == 6
    expect rows.all(row => row[0].starts_with("'") and row[1].starts_with("'="))
  })
}

test "a worker or a visitor can't download the sheet" {
  play(() => {
    expect invited("ann").0.send(Server.spreadsheet.download()) fails e and e.kind is :forbidden
    expect anonymous().send(Server.spreadsheet.download()) fails e and e.kind is :signed_out
  })
}
