// Ann's roster is changed by others while Meg has its form open.
import csv
import test_tabs { BrowserTab, css }
import server/scenarios { wait }
import ../share/roster { repeating }
import ./account { signed_in }
import ./main { play }
import ./people { id_of, invited }
import ./rosters { rostered }
import ./spreadsheet { import_sheet, march_question, roster_of, weights }

with scenarios, test_tabs

fn import_for_ann(columns: Str, cells: Str) {
  _ = import_sheet(signed_in("admin"), "Email,{columns}\nann@example.com,{cells}")
}

// Ann is on 14/7 from 1 March, with leave from 5 to 12 March.
fn megs_form() -> BrowserTab {
  (_, id) = rostered("ann", repeating(14, 7, "2027-03-01"))
  import_for_ann("Leave", "5/3/2027 to 12/3/2027")
  invited("meg", :manager).0.open_tab("/rosters/{id}")
}

fn move_flight_in_download() {
  admin = signed_in("admin")
  _ = import_sheet(
    admin,
    admin.send(Server.spreadsheet.download()).replace("2027-03-01", "2027-03-02"),
  )
}

// Presses Save, which is stopped once. Then gives this answer to each question, saves, and returns
// how many questions there were.
fn save_answering(tab: BrowserTab, answer: Str) -> Int {
  wait(5s)
  tab.click("Save roster")
  asked = tab.count(answer)
  if asked == 1 { tab.click(answer) }
  if tab.address() != "/rosters" { tab.click("Save roster") }
  expect tab.address() == "/rosters"
  asked
}

// Her row of the download, from Rotation to Extra nights.
fn anns_cells() -> Text {
  rows = csv.rows(signed_in("admin").send(Server.spreadsheet.download()), ',')
  (rows.first_where(row => row[0] == "ann") else panic("she's listed"))[2..6].join(" | ")
}

test "an import that moves a flight doesn't bring back leave that's being removed" {
  play(() => {
    tab = megs_form()
    tab.click("Remove leave, row 1")
    move_flight_in_download()
    expect save_answering(tab, "Keep mine") == 0
    expect anns_cells() == "14 in, 7 away | 2027-03-02 |  | "
    expect weights(march_question()) == ["ann 23"]
  })
}

test "an import that moves a flight doesn't disturb leave that's being shortened" {
  play(() => {
    tab = megs_form()
    tab.type("Last night", "2027-03-06")
    move_flight_in_download()
    expect save_answering(tab, "Keep mine") == 0
    expect anns_cells() == "14 in, 7 away | 2027-03-02 | 2027-03-05 to 2027-03-06 | "
    expect weights(march_question()) == ["ann 21"]
  })
}

test "leave that's being extended doesn't turn into extra nights that are imported later" {
  play(() => {
    tab = megs_form()
    tab.type("Last night", "2027-03-20")
    import_for_ann("Leave", "")
    import_for_ann("Extra nights", "5/3/2027 to 12/3/2027")
    (answer, leave, weight) =
      each(("Keep mine", "2027-03-05 to 2027-03-20", 14), ("Use theirs", "", 24))
    expect save_answering(tab, answer) == 1
    expect anns_cells() == "14 in, 7 away | 2027-03-01 | {leave} | 2027-03-05 to 2027-03-12"
    expect weights(march_question()) == ["ann {weight}"]
  })
}

test "if an import changes the leave that's being edited, just one of the two is kept, whole" {
  play(() => {
    tab = megs_form()
    mine = each("2027-03-05 to 2027-03-20", "")
    if mine == "" { tab.click("Remove leave, row 1") } else { tab.type("Last night", "2027-03-20") }
    theirs = each("2027-03-03 to 2027-03-12", "2027-03-23 to 2027-03-25")
    import_for_ann("Leave", theirs)
    (answer, leave) = each(("Keep mine", mine), ("Use theirs", theirs))
    expect save_answering(tab, answer) == 1
    expect anns_cells() == "14 in, 7 away | 2027-03-01 | {leave} | "
  })
}

test "if an import moves the rotation that's being edited, just one of the two is kept, whole" {
  play(() => {
    tab = megs_form()
    tab.type("Nights in camp", "7")
    move_flight_in_download()
    (answer, rotation) =
      each(("Keep mine", "7 in, 7 away | 2027-03-01"), ("Use theirs", "14 in, 7 away | 2027-03-02"))
    expect save_answering(tab, answer) == 1
    expect anns_cells() == "{rotation} | 2027-03-05 to 2027-03-12 | "
  })
}
