import calls { Edit }
import csv
import tasks
import test_tabs
import server/scenarios { TestClient, anonymous, checkpoint, wait }
import ../share/roster { Roster }
import ../share/samples {
  date, header, march_question, repeating, rotation_from, three_workers, with_change,
}
import ./account
import ./helpers {
  ImportedCamp, ask_for_link, edited, id_of, import_sheet, imported_camp, invited, mailed,
  march_weights, opened, preview_of, roster_of, rostered, saved_people, set_roster, signed_in,
  steps, use_link,
}
import ./main { play }
import ./people
import ./rosters

with scenarios

// The cells of the file that the button on Rosters saves.
fn downloaded(manager: TestClient) -> List<List<Text>> {
  tab = manager.open_tab("/rosters")
  tab.click("Download the sheet")
  [file] = tab.downloads() else panic("there's one file")
  tab.close()
  expect file.name == "rosters-2027-03-01.csv"
  text = file.body.utf8() else panic("that's UTF-8")
  expect text.starts_with("\u{feff}")
  csv.rows(text, ',')
}

test "the download has everyone who isn't disabled, in order of name" with test_tabs {
  play(() => {
    var roster = with_change(repeating(14, 7, "2027-03-01"), :leave, "2027-04-10", "2027-04-12")
    roster = with_change(roster, :extra, "2027-03-16", "2027-03-16")
    roster = with_change(roster, :leave, "2027-03-02", "2027-03-03")
    roster.rotations.push(rotation_from("2027-05-01", [(5, 2), (4, 3)]))
    roster.last_night = date("2027-12-24")
    (_, (_, leaver), (meg, _)) =
      (rostered("bo", roster), rostered("cy", roster), invited("meg", :manager))
    meg.send(Server.people.set_disabled(leaver, true))
    meg.send(Server.people.invite("Zoë", "zoe@example.com", :worker))
    meg.send(Server.people.invite("Émile", "emile@example.com", :worker))

    rows = downloaded(meg)
    expect rows[0].join(",") == header
    expect rows[1..].map(row => row[0]) == ["Admin", "bo", "Émile", "meg", "Zoë"]
    expect rows[1] == ["Admin", "admin@example.com", "", "", "", "", ""]
    expect rows[2] == [
      "bo",
      "bo@example.com",
      "14 in, 7 away; 5 in, 2 away, 4 in, 3 away",
      "2027-03-01; 2027-05-01",
      "2027-03-02 to 2027-03-03; 2027-04-10 to 2027-04-12",
      "2027-03-16",
      "2027-12-24",
    ]
  })
}

test "no name or address in the download can run as a formula" with test_tabs {
  play(() => {
    admin = signed_in("admin")
    for i, name in ["=1+1", " =1+1", "+A1", "-A1", "@SUM(A1)", "\t=A1"] {
      admin.send(Server.people.invite(name, "={i}@example.com", :worker))
    }

    rows = downloaded(admin)[1..].filter(row => row[0] != "Admin")
    expect rows.size == 6
    expect rows.all(row => row[0].starts_with("'") and row[1].starts_with("'="))
  })
}

// ## Importing

test "a worker or a visitor can't preview, import or download, nor a manager who was demoted" {
  play(() => {
    ImportedCamp { meg, admin, .. } = imported_camp()
    text = "Name,Email\nDi,di@example.com"
    plan = preview_of(meg, text).plan
    _ = admin.send(Server.people.set_role(id_of(admin, "meg"), Edit.of(:manager, :worker)))
    (caller, kind) = each(
      (invited("ed").0, calls.CallErrorKind.forbidden),
      (meg, calls.CallErrorKind.forbidden),
      (anonymous(), calls.CallErrorKind.signed_out),
    )

    (before, since) = (saved_people(), checkpoint())
    expect caller.send(Server.spreadsheet.preview(text)) fails e and e.kind == kind
    expect caller.send(Server.spreadsheet.confirm(plan)) fails e and e.kind == kind
    expect caller.send(Server.spreadsheet.download()) fails e and e.kind == kind
    expect saved_people() == before and mailed(since).is_empty()
  })
}

test "a sheet gives no roles, and leaves a manager's and an admin's as they are" {
  play(() => {
    ImportedCamp { meg, admin, .. } = imported_camp()
    _ = import_sheet(each(meg, admin), """
      Name,Email,Role,Leave
      Di,di@example.com,admin,
      Ned,meg@example.com,admin,1/3/2027
      Ned,admin@example.com,worker,1/3/2027
      """)
    expect admin.send(Server.people.list()).map(it => "{it.name} {it.role.name}").sorted() == [
      "Admin admin", "Bo Ngô worker", "Cy Hart worker", "Di worker", "Lee, Ann worker",
      "meg manager",
    ]
  })
}

test "importing the same sheet again changes nothing and mails nobody" {
  play(() => {
    camp = imported_camp()
    (before, since) = (saved_people(), checkpoint())
    expect import_sheet(camp.admin, three_workers)
      == ["Lee, Ann: unchanged", "Bo Ngô: unchanged", "Cy Hart: unchanged"]
    expect saved_people() == before and mailed(since).is_empty() and use_link(camp.anns_code)
  })
}

test "a downloaded sheet imports with no change, even if a roster was entered out of order"
    with test_tabs {
  play(() => {
    ImportedCamp { meg, admin, .. } = imported_camp()
    var bos = with_change(roster_of("bo"), :leave, "2027-04-20", "2027-04-22")
    bos = with_change(bos, :extra, "2027-03-02", "2027-03-02")
    bos = with_change(bos, :leave, "2027-03-17", "2027-03-18")
    bos.rotations.push(rotation_from("2027-05-03", [(8, 6)]))
    _ = meg.send(Server.rosters.save(id_of(meg, "bo"), edited(roster_of("bo"), bos)))
    meg.send(Server.people.invite("=1+1", "sum@example.com", :worker))
    rows = downloaded(meg)
    expect rows.map(row => row[0])
      == ["Name", "'=1+1", "Admin", "Bo Ngô", "Cy Hart", "Lee, Ann", "meg"]
    expect rows[5] == [
      "Lee, Ann",
      "ann@example.com",
      "14 in, 7 away",
      "2027-03-01",
      "2027-03-10 to 2027-03-12",
      "",
      "",
    ]

    wait(1m)
    (before, since, file) = (saved_people(), checkpoint(), meg.send(Server.spreadsheet.download()))
    expect preview_of(admin, file).kept_names.is_empty()
    expect import_sheet(admin, file).count(step => step.ends_with(": unchanged")) == 6
    expect saved_people() == before and mailed(since).is_empty()

    expect use_link(ask_for_link("bo")[0])
    expect signed_in("bo").send(Server.rosters.mine())?.changed_by == "meg"
  })
}

// It changes Ann, keeps Bo, skips Cy once he's disabled, and invites Di and Ed.
const one_of_each = """
  Name,Email,Leave
  Ed,ed@example.com,
  ,ann@example.com,1/3/2027
  ,bo@example.com,
  ,cy@example.com,
  Di,di@example.com,1/3/2027
  """

fn set_disabled(name: Str, is_disabled: Bool) {
  admin = signed_in("admin")
  admin.send(Server.people.set_disabled(id_of(admin, name), is_disabled))
}

test "a preview that's no longer true saves and mails nothing" {
  play(() => {
    ImportedCamp { meg, admin, .. } = imported_camp()
    set_disabled("cy", true)
    plan = preview_of(meg, one_of_each).plan
    (change, name) = each(
      ("invite", "DI"),
      ("withdraw", "ann"),
      ("withdraw", "bo"),
      ("withdraw", "cy"),
      ("replace", "ann"),
      ("disable", "ann"),
      ("disable", "bo"),
      ("enable", "cy"),
      ("roster", "ann"),
      ("roster", "bo"),
    )

    match change {
      "invite" => admin.send(Server.people.invite(name, "{name}@example.com", :worker))
      "withdraw" => admin.send(Server.people.withdraw(id_of(admin, name)))
      "replace" => {
        roster = roster_of(name)
        admin.send(Server.people.withdraw(id_of(admin, name)))
        _ = rostered(name, roster)
      }
      "disable" | "enable" => set_disabled(name, change == "disable")
      else => set_roster(
        id_of(admin, name),
        with_change(roster_of(name), :leave, "2028-01-01", "2028-01-01"),
      )
    }

    wait(5s)
    (before, since) = (saved_people(), checkpoint())
    expect meg.send(Server.spreadsheet.confirm(plan)) fails e and e.code == "out-of-date"
    expect saved_people() == before and mailed(since).is_empty()
  })
}

test "other changes don't hold up an import, and it doesn't undo them" {
  play(() => {
    ImportedCamp { meg, admin, anns_code, .. } = imported_camp()
    set_disabled("cy", true)
    plan = preview_of(meg, one_of_each).plan

    (ann, _) = (id_of(admin, "ann"), rostered("fi", repeating(7, 7, "2027-03-01")))
    expect use_link(anns_code)
    _ = admin.send(Server.people.rename(ann, Edit.of("Lee, Ann", "Ann Wu")))
    _ = admin.send(Server.people.set_role(ann, Edit.of(:worker, :manager)))
    var same_entries = roster_of("ann")
    same_entries.changes[0].id = 99
    set_roster(ann, same_entries)
    for is_disabled in [true, false] { set_disabled("bo", is_disabled) }
    set_roster(id_of(admin, "cy"), repeating(1, 0, "2027-01-01"))
    _ = opened(march_question())

    meg.send(Server.spreadsheet.confirm(plan))
    expect march_weights() == ["Ann Wu 23", "Bo Ngô 20", "Di 0", "fi 17"]
    expect signed_in("ann").send(Server.account.is_manager())
    expect roster_of("cy") == repeating(1, 0, "2027-01-01")
  })
}

test "a made-up plan can't invite someone who is listed, or have anyone twice" {
  play(() => {
    ImportedCamp { meg, anns_code, .. } = imported_camp()
    [invite_ed, change_ann, ..] = preview_of(meg, one_of_each).plan else panic("it has five")
    plan: Plan = each(
      [invite_ed, PlanLine { ..invite_ed, email: "ANN@example.com" }],
      [invite_ed, PlanLine { ..invite_ed, email: "ED@example.com" }],
      [invite_ed, change_ann, change_ann],
      [invite_ed, PlanLine { ..change_ann, step: :change("nobody", Roster {}, roster_of("ann")) }],
    )

    (before, since) = (saved_people(), checkpoint())
    expect meg.send(Server.spreadsheet.confirm(plan)) fails e and e.kind is :invalid
    expect saved_people() == before and mailed(since).is_empty() and use_link(anns_code)
  })
}

test "of two managers who import the same person at once, one succeeds" {
  play(() => {
    managers = [signed_in("admin"), invited("meg", :manager).0]
    confirming = Server.spreadsheet.confirm(preview_of(managers[0], three_workers).plan)
    since = checkpoint()
    simulate(only: [], () => {
      replies = tasks.map_index(managers.size, i => managers[i].post_call(confirming))
      expect replies.count(reply => reply.status() == 200) == 1
      expect mailed(since) == ["ann@example.com", "bo@example.com", "cy@example.com"]
    })
  })
}

test "an import is saved whole or not at all, even if the server crashes or its disk fails" {
  set_time_limit(5m)
  play(() => {
    (_, admin) = (rostered("ann", repeating(7, 7, "2027-03-01")), signed_in("admin"))
    text = "Name,Email,Leave\n,ann@example.com,1/3/2027\nDi,di@example.com,1/3/2027"
    confirming = Server.spreadsheet.confirm(preview_of(admin, text).plan)
    (same_call, since) = (admin.with_header("idempotency-key", "first-import"), checkpoint())
    _ = simulate(() => same_call.post_call(confirming))
    saved: List<Text> = ["ann: unchanged", "Di: unchanged"]
    if steps(preview_of(admin, text)) != saved {
      expect steps(preview_of(admin, text)) == ["ann: 17 to 16", "Di: new, 0"]
      expect mailed(since).is_empty()
    }

    same_call.send(confirming)
    expect steps(preview_of(admin, text)) == saved
    expect scenarios.becomes_true(15m, () => mailed(since).has("di@example.com"))
  })
}
