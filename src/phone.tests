// A question's screens on a phone. These need layout, so they run in Chromium.
import calls { Edit }
import test_tabs { BrowserTab, css }
import server/scenarios { TestClient }
import ../share/roster { repeating }
import ./account { UserName, signed_in }
import ./drafts { gym_hours }
import ./ending
import ./main { play }
import ./opening { opened }
import ./people { only_invited }
import ./rosters { column, rostered, set_roster }

with scenarios, test_tabs

const width = 360

fn on_phone(reader: TestClient, address: Str) -> BrowserTab {
  tab = reader.open_tab(address)
  tab.resize(width, 740)
  tab
}

fn rename(id: Str, was: UserName, name: UserName) {
  _ = signed_in("admin").send(Server.people.rename(id, Edit.of(was, name)))
}

test "a roll's marks and a withdrawal's link fit a phone" {
  set_time_limit(5m)
  play(() => {
    roster = repeating(14, 7, "2027-03-01")
    ((ann, _), (_, siobhan), (simon, _)) =
      (rostered("ann", roster), rostered("sf", roster), only_invited("sl"))
    set_roster(simon, roster)
    rename(siobhan, "sf", "Siobhan Fitzgerald")
    rename(simon, "sl", "Simon Lee")
    (admin, id) = (signed_in("admin"), opened(gym_hours()))
    admin.send(Server.people.set_disabled(siobhan, true))
    admin.send(Server.people.withdraw(simon))

    tab = on_phone(ann, "/questions/{id}")
    expect column(tab, 1) == [
      "Simon Lee Invitation withdrawn, 1 Mar 2027",
      "Siobhan Fitzgerald Disabled during voting, 1 Mar 2027",
      "ann",
    ]

    expect column(tab, 2) == ["9", "9", "9"]
    expect tab.bounding_boxes(css(".weight span")).all(box => box.x + box.width <= F64(width))
    expect not tab.overflows_horizontally(css("html, .roll :has(table), td, .badge"))

    link = "https://example.com/sites/VillageServices/SharedDocuments/GymHours2027.pdf"
    admin.send(Server.ending.withdraw(id, "See {link}"))
    tab.reload()
    expect tab.has_text(css(".withdrawal"), link)
    expect not tab.overflows_horizontally(css("html, .withdrawal"))
  })
}
