// Ann's roster is changed by others while Meg has its form open.
import csv
import test_tabs { BrowserTab, css }
import server/scenarios { wait }
import ../share/roster { Change, ChangeKind, NightsIn, Roster, Rotation }
import ../share/samples { repeating, rotation_from, stretch_of }
import ./helpers {
  import_sheet, invited, march_weights, roster_of, rostered, set_roster, signed_in,
}
import ./main { play }
import ./sheet_writer
import ./spreadsheet

with scenarios, test_tabs

fn import_for_ann(columns: Str, cells: Str) {
  _ = import_sheet(signed_in("admin"), "Email,{columns}\nann@example.com,{cells}")
}

// Ann is on 14/7 from 1 March, with leave from 5 to 12 March.
fn megs_form() -> BrowserTab {
  (_, id) = rostered("ann", repeating(14, 7, "2027-03-01"))
  import_for_ann("Leave", "5/3/2027 to 12/3/2027")
  invited("meg", :manager).0.open_tab("/rosters/{id}")
}

fn move_flight_in_download() {
  admin = signed_in("admin")
  _ = import_sheet(
    admin,
    admin.send(Server.spreadsheet.download()).replace("2027-03-01", "2027-03-02"),
  )
}

// Presses Save, which is stopped once. Then gives this answer to each question, saves, and returns
// how many questions there were.
fn save_answering(tab: BrowserTab, answer: Str) -> Int {
  wait(5s)
  tab.click("Save roster")
  asked = tab.count(answer)
  if asked == 1 { tab.click(answer) }
  if tab.address() != "/rosters" { tab.click("Save roster") }
  expect tab.address() == "/rosters"
  asked
}

// Her row of the download, from Rotation to Extra nights.
fn anns_cells() -> Text {
  rows = csv.rows(signed_in("admin").send(Server.spreadsheet.download()), ',')
  (rows.first_where(row => row[0] == "ann") else panic("she's listed"))[2..6].join(" | ")
}

test "an import that moves a flight doesn't bring back leave that's being removed" {
  play(() => {
    tab = megs_form()
    tab.click("Remove leave, row 1")
    move_flight_in_download()
    expect save_answering(tab, "Keep mine") == 0
    expect anns_cells() == "14 in, 7 away | 2027-03-02 |  | "
    expect march_weights() == ["ann 23"]
  })
}

test "an import that moves a flight doesn't disturb leave that's being shortened" {
  play(() => {
    tab = megs_form()
    tab.type("Last night", "2027-03-06")
    move_flight_in_download()
    expect save_answering(tab, "Keep mine") == 0
    expect anns_cells() == "14 in, 7 away | 2027-03-02 | 2027-03-05 to 2027-03-06 | "
    expect march_weights() == ["ann 21"]
  })
}

test "leave that's being extended doesn't turn into extra nights that are imported later" {
  play(() => {
    tab = megs_form()
    tab.type("Last night", "2027-03-20")
    import_for_ann("Leave", "")
    import_for_ann("Extra nights", "5/3/2027 to 12/3/2027")
    (answer, leave, weight) =
      each(("Keep mine", "2027-03-05 to 2027-03-20", 14), ("Use theirs", "", 24))
    expect save_answering(tab, answer) == 1
    expect anns_cells() == "14 in, 7 away | 2027-03-01 | {leave} | 2027-03-05 to 2027-03-12"
    expect march_weights() == ["ann {weight}"]
  })
}

test "if an import changes the leave that's being edited, just one of the two is kept, whole" {
  play(() => {
    tab = megs_form()
    mine = each("2027-03-05 to 2027-03-20", "")
    if mine == "" { tab.click("Remove leave, row 1") } else { tab.type("Last night", "2027-03-20") }
    theirs = each("2027-03-03 to 2027-03-12", "2027-03-10 to 2027-03-25")
    import_for_ann("Leave", theirs)
    (answer, leave) = each(("Keep mine", mine), ("Use theirs", theirs))
    expect save_answering(tab, answer) == 1
    expect anns_cells() == "14 in, 7 away | 2027-03-01 | {leave} | "
  })
}

test "if an import moves the rotation that's being edited, just one of the two is kept, whole" {
  play(() => {
    tab = megs_form()
    tab.type("Nights in camp", "7")
    move_flight_in_download()
    (answer, rotation) =
      each(("Keep mine", "7 in, 7 away | 2027-03-01"), ("Use theirs", "14 in, 7 away | 2027-03-02"))
    expect save_answering(tab, answer) == 1
    expect anns_cells() == "{rotation} | 2027-03-05 to 2027-03-12 | "
  })
}

test "leave on other nights is a new entry, which keeping the old one doesn't lose" {
  play(() => {
    tab = megs_form()
    tab.type("Last night", "2027-03-20")
    import_for_ann("Leave", "5/7/2027")
    wait(5s)
    expect tab.texts(css(".saved-now li")) == ["14 in, 7 away from 1 Mar 2027", "Leave 5 Jul 2027"]
    expect save_answering(tab, "Keep mine") == 1
    expect anns_cells() == "14 in, 7 away | 2027-03-01 | 2027-03-05 to 2027-03-20; 2027-07-05 | "
  })
}

test "a save that crosses an import on its way is stopped once, and then merged" {
  play(() => {
    tab = megs_form()
    tab.click("Remove leave, row 1")
    tab.set_network(:late_request(10s), only: "/_calls/rosters/save")
    tab.click("Save roster")
    move_flight_in_download()
    wait(20s)
    expect tab.has_text(css("form"), "this has changed since you saw it")
    tab.set_network(:ok)
    tab.click("Save roster")
    expect tab.address() == "/rosters" and anns_cells() == "14 in, 7 away | 2027-03-02 |  | "
  })
}

test "an edit outlasts a reload and a lost reply, and doesn't come back once it's saved" {
  play(() => {
    tab = megs_form()
    form = tab.address()
    tab.type("Last night", "2027-03-06")
    wait(5s)
    tab.reload()
    expect tab.value("Last night") == "2027-03-06"
    tab.set_network(each(:ok, :lost_reply(1)), only: "/_calls/rosters/save")
    tab.click("Save roster")
    wait(20s)
    expect tab.address() == "/rosters"
    expect anns_cells() == "14 in, 7 away | 2027-03-01 | 2027-03-05 to 2027-03-06 | "

    import_for_ann("Leave", "5/3/2027 to 9/3/2027")
    tab.visit(form)
    expect tab.value("Last night") == "2027-03-09" and tab.count(css(".saved-now")) == 0
  })
}

// ## Against a model

// Ann starts with each of these, in a month of its own.
table Entry    | month: Int {
  rotation     | 3
  early_leave  | 4
  late_leave   | 5
  extra_nights | 6
}

// What someone makes of an entry. For the rotation, `first` is its fly-in and `last` its nights in.
table Fate  | first: Int | last: Int {
  untouched | 5          | 12
  earlier   | 3          | 12
  longer    | 5          | 20
  both      | 4          | 14
  removed   | 0          | 0
}

fn Entry.day(self, day: Int) -> Text { "2027-{@month.zero_pad(2)}-{day.zero_pad(2)}" }

// `added` are new entries in July. Each entry's id is its month.
fn roster_after(fates: [Fate], added: [ChangeKind]) -> Roster {
  var roster = Roster {}
  for entry in Entry.all {
    fate = fates[Int(entry)]
    if fate is :removed { continue }
    if entry is :rotation {
      rotation = rotation_from(entry.day(fate.first), [(NightsIn(fate.last), 7)])
      roster.rotations.push(Rotation { ..rotation, id: entry.month })
    } else {
      kind: ChangeKind = if entry is :extra_nights { :extra } else { :leave }
      dates = stretch_of(entry.day(fate.first), entry.day(fate.last))
      roster.changes.push(Change { id: entry.month, kind, dates })
    }
  }

  for kind in added {
    roster.changes.push(Change {
      id: 7 + Int(kind),
      kind,
      dates: stretch_of("2027-07-05", "2027-07-12"),
    })
  }

  roster
}

fn edit_in_form(tab: BrowserTab, entry: Entry, fate: Fate) {
  row = ".entry:nth-child({Int(entry) + 1} of .entry)"
  if fate is :removed { return tab.click(css("{row} button.icon")) }
  tab.type(css("{row} .fields > :first-child [type=date]"), entry.day(fate.first))
  if entry is :rotation {
    tab.type("Nights in camp", "{fate.last}")
  } else {
    tab.type(css("{row} .fields > :last-child [type=date]"), entry.day(fate.last))
  }
}

test "a save keeps each entry as one person left it, and asks just when both changed it" (
  entry: Entry,
  mine: Fate,
  theirs: [Fate; 4],
  added: ChangeKind?,
  is_by_sheet: Bool,
  keeps_mine: Bool,
  is_offline: Bool,
) {
  set_time_limit(5m)
  play(() => {
    (_, id) = invited("ann")
    untouched = List.filled(4, Fate.untouched)
    set_for_ann(id, roster_after(untouched, []), is_by_sheet)
    tab = invited("meg", :manager).0.open_tab("/rosters/{id}")
    edit_in_form(tab, entry, mine)

    if is_offline { tab.set_network(:offline) }
    additions = [added].filter_map(it => it)
    set_for_ann(id, roster_after(theirs, []), is_by_sheet)
    set_for_ann(id, roster_after(theirs, additions), is_by_sheet)
    tab.set_network(:ok)

    their_fate = theirs[Int(entry)]
    is_disputed = mine is not :untouched and their_fate is not :untouched and mine != their_fate
    var kept = theirs.list()
    if their_fate is :untouched or (is_disputed and keeps_mine) { kept[Int(entry)] = mine }
    asked = save_answering(tab, if keeps_mine { "Keep mine" } else { "Use theirs" })
    expect asked == if is_disputed { 1 } else { 0 }
    expect roster_of("ann").has_same_entries(roster_after(kept, additions))
  })
}

// Saves as another manager's form would, or imports a sheet.
fn set_for_ann(id: Str, roster: Roster, is_by_sheet: Bool) {
  if not is_by_sheet { return set_roster(id, roster) }
  listing = sheet_writer.Listing { name: "ann", email: "ann@example.com", roster }
  _ = import_sheet(signed_in("admin"), sheet_writer.write([listing]))
}
