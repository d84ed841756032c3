// A question's screens on a phone. These need layout, so they run in Chromium.
import calls { Edit }
import test_tabs { BrowserTab, css }
import server/scenarios { TestClient }
import ../share/roster { Roster }
import ../share/samples { gym_hours, repeating }
import ../share/wording { Option, Wording }
import ./account { UserName }
import ./drafts
import ./ending
import ./helpers {
  column, edited, expect_table_to_fit, invited, only_invited, opened, opened_by, rostered,
  set_roster, signed_in,
}
import ./main { play }
import ./people
import ./reminders
import ./rosters
import ./voting

with scenarios, test_tabs

const width = 360

fn on_phone(reader: TestClient, address: Str) -> BrowserTab {
  tab = reader.open_tab(address)
  tab.resize(width, 740)
  tab
}

fn rename(id: Str, was: UserName, name: UserName) {
  _ = signed_in("admin").send(Server.people.rename(id, Edit.of(was, name)))
}

test "a roll's marks and a withdrawal's link fit a phone" {
  set_time_limit(5m)
  play(() => {
    roster = repeating(14, 7, "2027-03-01")
    ((ann, _), (_, siobhan), (simon, _)) =
      (rostered("ann", roster), rostered("sf", roster), only_invited("sl"))
    set_roster(simon, roster)
    rename(siobhan, "sf", "Siobhan Fitzgerald")
    rename(simon, "sl", "Simon Lee")
    (admin, id) = (signed_in("admin"), opened(gym_hours()))
    admin.send(Server.people.set_disabled(siobhan, true))
    admin.send(Server.people.withdraw(simon))

    tab = on_phone(ann, "/questions/{id}")
    expect column(tab, 1) == [
      "Simon Lee Invitation withdrawn, 1 Mar 2027",
      "Siobhan Fitzgerald Disabled during voting, 1 Mar 2027",
      "ann",
    ]

    expect column(tab, 2) == ["9", "9", "9"]
    expect tab.bounding_boxes(css(".weight span")).all(box => box.x + box.width <= F64(width))
    expect not tab.overflows_horizontally(css(".roll :has(table), .badge"))
    expect_table_to_fit(tab)

    link = "https://example.com/sites/VillageServices/SharedDocuments/GymHours2027.pdf"
    admin.send(Server.ending.withdraw(id, "See {link}"))
    tab.reload()
    expect tab.has_text(css(".withdrawal"), link)
    expect not tab.overflows_horizontally(css("html, .withdrawal"))
  })
}

// Nothing has to be scrolled to sideways, and no words spill out of their box or are cut off.
fn expect_screen_to_fit(tab: BrowserTab) {
  expect not tab.overflows_horizontally(css("html, main :is(h1, h2, p, li, label, .card), .badge"))
  if tab.count(css("table")) > 0 { expect_table_to_fit(tab) }
}

test "every screen fits a phone, when all that people type is as long and unbroken as it can be" {
  set_time_limit(5m)
  play(() => {
    roster = repeating(14, 7, "2027-03-01")
    (admin, (meg, megs_id)) = (signed_in("admin"), invited("meg", :manager))
    ((_, bo), (_, cy)) = (rostered("bo", roster), invited("cy"))
    for (id, name) in [(megs_id, "meg"), (bo, "bo"), (cy, "cy")] {
      rename(id, UserName(name), UserName(name.pad_end(100, fill: 'W')))
    }

    _ = meg.send(Server.rosters.save(megs_id, edited(Roster {}, roster)))
    wording = Wording {
      ..gym_hours(),
      title: "W".repeat(150),
      details: "W".repeat(2_000),
      options: List.filled_by(2, id => Option { id, text: "{id}{"W".repeat(99)}" }),
    }

    draft = meg.send(Server.drafts.add(wording))
    ids = List.filled_by(3, _ => opened_by(meg, wording))
    for id in ids {
      meg.send(Server.voting.cast(id, 0))
      meg.send(Server.reminders.send(id))
    }

    signed_in("bo").send(Server.voting.cast(ids[1], 1))
    meg.send(Server.ending.count_now(ids[1]))
    tab = on_phone(meg, "/rosters/{bo}")
    expect_screen_to_fit(tab)

    admin.send(Server.people.set_disabled(bo, true))
    meg.send(Server.ending.withdraw(ids[2], "W".repeat(300)))
    others: List<Text> = ["/", "/drafts/{draft}", "/my-roster", "/rosters", "/people", "/account"]
    for address in ids.map(id => "/questions/{id}") + others {
      tab.visit(address)
      expect_screen_to_fit(tab)
    }
  })
}
