// A manager imports sheets through the page.
import calls { Edit }
import test_tabs { BrowserTab, css }
import server/scenarios { checkpoint, wait }
import ../share/samples { as_pasted, header, march_question, repeating, three_workers, with_change }
import ./helpers {
  ImportedCamp, choose_file, column, confirm, id_of, imported_camp, invited, mailed, march_weights,
  only_invited, opened, paste, previewing, roster_of, saved_people, set_roster, signed_in, use_link,
  weights,
}
import ./main { play }
import ./people
import ./questions
import ./rosters

with scenarios, test_tabs

// How many are new, changed, unchanged and skipped.
fn counts(tab: BrowserTab) -> Text { tab.texts(css(".stats dd")).join(" ") }

// What each remark says after its heading.
fn remarks(tab: BrowserTab) -> List<Text> {
  tab.texts(css(".remark")).map(text => Text(text.cut_text(": ").1 else ""))
}

test "three workers are previewed, from a file or pasted cells, and then invited" {
  play(() => {
    (meg, _) = invited("meg", :manager)
    (tab, since) = (meg.open_tab("/rosters"), checkpoint())
    tab.click("Import a sheet")
    if each(true, false) {
      choose_file(tab, "\u{feff}{three_workers}")
    } else {
      paste(tab, as_pasted(three_workers))
    }

    expect counts(tab) == "3 0 0 0"
    expect tab.texts(css(".remark")) == ["Columns that are ignored: Room"]
    expect column(tab, 1)
      == ["Lee, Ann ann@example.com", "Bo Ngô bo@example.com", "Cy Hart cy@example.com"]
    expect column(tab, 2) == ["New", "New", "New"] and column(tab, 3) == ["", "", ""]
    expect column(tab, 4) == [
      "14 in, 7 away from 1 Mar 2027 Leave 10 to 12 Mar 2027",
      "5 in, 2 away, 4 in, 3 away from 3 Mar 2027 Extra nights 8 Mar 2027",
      "7 in, 7 away from 8 Mar 2027 Last night in camp 24 Mar 2027",
    ]

    expect tab.is_visible("Nights in March 2027") and column(tab, 5) == ["21", "20", "10"]
    tab.click("Next month")
    expect tab.is_visible("Nights in April 2027") and column(tab, 5) == ["18", "20", "0"]
    expect meg.send(Server.people.list()).size == 2 and mailed(since).is_empty()

    confirm(tab)
    expect mailed(since) == ["ann@example.com", "bo@example.com", "cy@example.com"]
    expect meg.send(Server.people.list()).count(it => it.role is :worker and it.is_invited) == 3
    expect march_weights() == ["Bo Ngô 20", "Cy Hart 10", "Lee, Ann 21"]
  })
}

test "a sheet of some columns changes just those, mails nobody, and leaves open questions alone" {
  play(() => {
    (ImportedCamp { meg, question, anns_code, .. }, since) = (imported_camp(), checkpoint())
    tab = previewing(meg, "Email,Rotation,Fly-in\nANN@Example.com,14/7; 7/7,1/3/2027; 22/3/2027")
    expect counts(tab) == "0 1 0 0" and column(tab, 5) == ["21 → 18"]
    expect column(tab, 3) == ["14 in, 7 away from 1 Mar 2027 Leave 10 to 12 Mar 2027"]
    expect column(tab, 4)
      == ["14 in, 7 away from 1 Mar 2027 7 in, 7 away from 22 Mar 2027 Leave 10 to 12 Mar 2027"]
    expect remarks(tab) == ["Bo Ngô; Cy Hart"]
      and tab.has_text(css(".remark"), "Missing from the sheet")

    confirm(tab)
    expect mailed(since).is_empty() and use_link(anns_code)
    ann = signed_in("ann")
    expect ann.send(Server.questions.one(question)).mine?.nights == 21
    expect ann.send(Server.questions.one(opened(march_question()))).mine?.nights == 18
    expect ann.send(Server.rosters.mine())?.changed_by == "meg"

    tab.click("Import a sheet")
    paste(tab, "Email\tLeave\nann@example.com\t")
    expect column(tab, 5) == ["18 → 21"]
    confirm(tab)
    expect roster_of("ann").changes.is_empty()
  })
}

test "all of a sheet's mistakes are listed at once, and it can't be confirmed" {
  play(() => {
    (camp, before, since) = (imported_camp(), saved_people(), checkpoint())
    tab = previewing(camp.meg, """
      {header}
      Di,di@example.com,14/7,1/3/2027,,,

      Ed,ed@example.com,14-Jul,1/3/2027,,,
      Fi,fi@example.com,14/7,3/13/2027,,,
      Gil,gil@example.com,14/7,1/3/2027,12/3/2027 to 10/3/2027,,
      Hu,hu@example.com,14/7; 7/7,1/3/2027,,,
      ,ivy@example.com,14/7,1/3/2027,,,
      Di,DI@EXAMPLE.COM,14/7,1/3/2027,,,
      """)

    expect tab.texts(css(".mistakes li")) == [
      "Row 4, Rotation: “14-Jul” isn't a rotation. Write one like “14 in, 7 away”, since a spreadsheet may turn 14/7 into a date.",
      "Row 5, Fly-in: “3/13/2027” isn't a date. Write one like 2027-03-24 or 24/3/2027, with the day before the month.",
      "Row 6, Leave: “12/3/2027 to 10/3/2027” ends before it starts.",
      "Row 7, Fly-in: Each rotation needs one fly-in date, but this row has 2 rotations and 1 date.",
      "Row 8, Name: “ivy@example.com” is a new address, so it needs a name, of up to 100 characters.",
      "Row 9, Email: “DI@EXAMPLE.COM” is on row 2 too.",
    ]

    expect not tab.is_visible("Confirm the import") and tab.count(css(".mistakes p")) == 0
    expect saved_people() == before and mailed(since).is_empty()
  })
}

// A crew list in which Fi and Gus have a ditto mark under Crew, which is the column at `position`.
fn with_dittos(position: Int, ditto: Str, separator: Str) -> Text {
  var rows: List<List<Text>> = [
    ["Name", "Email", "Rotation", "Fly-in"],
    ["Ed", "ed@example.com", "14/7", "1/3/2027"],
    ["Fi", "fi@example.com", "14/7", "1/3/2027"],
    ["Gus", "gus@example.com", "7/7", "8/3/2027"],
  ]

  for i, crew in ["Crew", "A crew", ditto, ditto] { rows[i].insert(position, crew) }
  rows.map(row => row.join(separator)).join("\n")
}

const holds_a_tab = "A cell that starts here has a tab in it, so it may have swallowed other cells or rows. Check the quotation marks, or choose a CSV file."

test "pasted ditto marks stop an import, and the same cells in a CSV file don't" {
  play(() => {
    ((meg, _), position) = (invited("meg", :manager), each(0, 2, 4))
    (before, since) = (saved_people(), checkpoint())
    tab = previewing(meg, with_dittos(position, `"`, "\t"))
    expect tab.texts(css(".mistakes li")) == ["Row 3: {holds_a_tab}"]
    expect not tab.is_visible("Confirm the import")
    expect saved_people() == before and mailed(since).is_empty()

    choose_file(tab, with_dittos(position, `""""`, ","))
    expect counts(tab) == "3 0 0 0"
    confirm(tab)
    expect march_weights() == ["Ed 24", "Fi 24", "Gus 14"]
  })
}

test "pasted quotation marks can't shift a row's cells, or join two names" {
  play(() => {
    _ = only_invited("ann")
    tab = previewing(
      signed_in("admin"),
      each(
        "Email\tCrew\tRoom\tLeave\tExtra nights\nann@example.com\t\"\t\"\t\t18/3/2027",
        "Name\tEmail\n\"Bo\tb@example.com\nCy\"\tc@example.com",
      ),
    )
    expect tab.texts(css(".mistakes li")) == ["Row 2: {holds_a_tab}"]
  })
}

test "a file's cell may hold a tab, and a pasted one a line break" {
  play(() => {
    (tab, between) = (signed_in("admin").open_tab("/rosters/import"), each(",", "\t"))
    start = "Name{between}Email{between}Notes\nBo{between}bo@example.com{between}"
    choose_file(tab, "{start}\"one\ttwo\"")
    expect counts(tab) == "1 0 0 0"
    tab.click("Use another sheet")
    paste(tab, "{start}\"one\ntwo\"")
    expect counts(tab) == "1 0 0 0"
  })
}

test "an empty sheet, a long list of mistakes and a file that isn't UTF-8 are explained" {
  play(() => {
    tab = previewing(signed_in("admin"), "")
    expect tab.texts(css(".mistakes li")) == ["The sheet is empty."]
    paste(tab, "Email\n" + List.filled_by(53, i => "w{i}").join("\n"))
    expect tab.count(css(".mistakes li")) == 50 and tab.is_visible("And 3 more mistakes.")
    choose_file(tab, concat(["Name,Email\nBo Ng", [u8(0xf4)], ",bo@example.com"]))
    expect tab.texts(css(".alert"))
      == ["That file couldn't be read. Save the sheet as “CSV UTF-8”, or paste its cells."]
  })
}

test "a preview shows who is skipped, whose name stays, who loses a roster, and a name in use" {
  play(() => {
    ImportedCamp { meg, question, .. } = imported_camp()
    meg.send(Server.people.set_disabled(id_of(meg, "cy"), true))
    cys_roster = roster_of("cy")
    tab = previewing(meg, """
      {header}
      Cy Hart,cy@example.com,8/6,8/3/2027,,,
      Anne Lee,ann@example.com,14/7,1/3/2027,10/3/2027 to 12/3/2027,,
      Bo Ngô,bo@example.com,,,,,
      bo ngô,bo2@example.com,7/7,1/3/2027,,,
      """)

    expect counts(tab) == "1 1 1 1" and column(tab, 2) == ["New", "Changed", "Unchanged", "Skipped"]
    expect column(tab, 4)[1] == "No roster" and column(tab, 5) == ["17", "20 → 0", "21", ""]
    expect tab.texts(css(".remark")) == [
      "Would lose their whole roster, and their vote on later questions: Bo Ngô",
      "New, with a name that's already in use. A second address would give one person two votes: bo ngô (bo2@example.com)",
      "A sheet doesn't rename anyone: “Lee, Ann” keeps that name, and not “Anne Lee”",
    ]

    confirm(tab)
    expect meg.send(Server.people.list()).filter(it => it.is_disabled).map(it => it.name)
      == ["Cy Hart"]
    expect roster_of("cy") == cys_roster
    expect weights(meg, question) == ["Bo Ngô 20", "Cy Hart 10", "Lee, Ann 21"]
    expect march_weights() == ["Lee, Ann 21", "bo ngô 17"]
  })
}

test "a preview that's out of date is refreshed, and then saved once even if the reply is lost" {
  play(() => {
    (ImportedCamp { meg, .. }, since) = (imported_camp(), checkpoint())
    tab = previewing(meg, """
      Name,Email,Rotation,Fly-in
      ,ann@example.com,7/7,1/3/2027
      Di,di@example.com,14/7,1/3/2027
      """)
    expect column(tab, 5) == ["24", "21 → 17"]
    set_roster(id_of(meg, "ann"), with_change(roster_of("ann"), :leave, "2027-03-02", "2027-03-03"))
    wait(10s)
    before = saved_people()
    tab.click("Confirm the import")
    expect tab.has_text(css("[role=alert]"), "Nothing was saved")
    expect tab.is_disabled("Confirm the import")
    expect saved_people() == before and mailed(since).is_empty()
    expect column(tab, 5) == ["24", "19 → 15"] and column(tab, 4)[1].contains("Leave 2 to 3 Mar")

    set_roster(id_of(meg, "bo"), repeating(1, 0, "2027-03-01"))
    tab.set_network(
      each(:ok, :lost_reply(1), :lost_reply(100)),
      only: "/_calls/spreadsheet/confirm",
    )
    tab.click("Confirm the import")
    wait(2m)
    tab.set_network(:ok)
    if tab.is_visible("Confirm the import") { tab.click("Confirm the import") }
    wait(10s)
    expect tab.address() == "/rosters" and mailed(since) == ["di@example.com"]
    expect march_weights() == ["Bo Ngô 31", "Cy Hart 10", "Di 24", "Lee, Ann 15"]
  })
}

test "a manager can go back from a preview, and what she pasted isn't kept on the device" {
  play(() => {
    tab = previewing(signed_in("admin"), three_workers)
    tab.click("Use another sheet")
    expect tab.value("Or paste cells from a spreadsheet") == three_workers
    tab.reload()
    expect tab.value("Or paste cells from a spreadsheet") == ""
  })
}

test "the example on the screen can be imported" {
  play(() => {
    tab = signed_in("admin").open_tab("/rosters/import")
    rows = tab.texts(css(".example th, .example td")).chunks(7).map(cells => cells.join("\t"))
    paste(tab, rows.join("\n"))
    expect counts(tab) == "2 0 0 0" and remarks(tab).is_empty()
  })
}

test "a rotation is in nights, as the screen says" {
  play(() => {
    tab = signed_in("admin").open_tab("/rosters/import")
    expect tab.has_text(css("li"), "A rotation is in nights, never weeks, so 2/1 is two nights in")
    paste(tab, "Name\tEmail\tRotation\tFly-in\nDi\tdi@example.com\t2/1\t1/3/2027")
    expect column(tab, 5) == ["21"]
  })
}

test "a worker isn't offered an import, and a manager who is demoted loses her preview" {
  play(() => {
    (meg, id) = invited("meg", :manager)
    tab = previewing(meg, three_workers)
    _ = signed_in("admin").send(Server.people.set_role(id, Edit.of(:manager, :worker)))
    wait(10s)
    expect tab.is_visible("Only a manager can import a sheet.")
    expect not tab.is_visible("Confirm the import") and not tab.is_visible("Preview")
  })
}
