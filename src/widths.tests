// Tables and rosters, in windows from a phone's width to a desktop's. These need layout, so they
// run in Chromium.
import test_tabs { BoundingBox, BrowserTab, css, role }
import server/scenarios { TestClient, wait }
import ../share/samples { header, march_question }
import ./helpers {
  choose_file, column, confirm, expect_table_to_fit, import_sheet, march_weights, opened,
  previewing, signed_in,
}
import ./main { play }
import ./people

with scenarios, test_tabs

const common_widths: List<Int> = [360, 768, 820, 960, 1_000, 1_024, 1_100, 1_280, 1_920]

// In pixels, with room for a wider font.
const one_line = 28.0
const widest_word = 55.0

// How far apart two boxes are, in pixels.
fn gap(a: BoundingBox, b: BoundingBox) -> F64 {
  across = max(a.x - b.x - b.width, b.x - a.x - a.width)
  down = max(a.y - b.y - b.height, b.y - a.y - a.height)
  max(across, down)
}

fn expect_readable_rosters(tab: BrowserTab) {
  labels = tab.bounding_boxes(css(".roster-lines li > :first-child"))
  dates = tab.bounding_boxes(css(".roster-lines li > :last-child"))

  // A browser only splits a word that's too wide for its box.
  for part in labels + dates { expect part.height <= one_line or part.width >= widest_word }
  expect not tab.overflows_horizontally(css(".roster-lines li, .roster-lines li > *"))

  for i, label in labels {
    own = gap(label, dates[i])
    expect dates.all(other => gap(label, other) >= own)
    expect labels.all(other => gap(other, dates[i]) >= own)
  }
}

fn two_workers() -> TestClient {
  admin = signed_in("admin")
  _ = import_sheet(admin, """
    Name,Email,Rotation,Fly-in,Leave,Extra nights
    Siobhan Fitzgerald,siobhan.fitzgerald@example.com,14/7,1/3/2027,5/3/2027 to 12/3/2027,
    Simon Lee,simon.lee@example.com,8/6,22/2/2027,,16/3/2027 to 18/3/2027
    """)
  admin
}

const two_changes = """
  Name,Email,Rotation,Fly-in,Leave,Extra nights
  Siobhan Fitzgerald,siobhan.fitzgerald@example.com,14/7,1/3/2027,28/3/2027 to 2/4/2027,
  Simon Lee,simon.lee@example.com,8/6,23/2/2027,,16/3/2027 to 18/3/2027
  """

const christopher = "Christopher Papadopoulos,christopher.papadopoulos@villageservices.example.com,5/2/4/3,3/3/2027,28/12/2027 to 5/1/2028,28/3/2027 to 2/4/2027"

test "two changes can be read whole on a tablet, or on half a monitor" {
  set_time_limit(5m)
  play(() => {
    tab = previewing(two_workers(), two_changes)
    tab.resize(each(1_024, 960, 820), 800)
    expect column(tab, 2) == ["Changed", "Changed"] and column(tab, 5) == ["16 → 20", "20 → 20"]
    expect column(tab, 3) == [
      "14 in, 7 away from 1 Mar 2027 Leave 5 to 12 Mar 2027",
      "8 in, 6 away from 22 Feb 2027 Extra nights 16 to 18 Mar 2027",
    ]

    expect column(tab, 4) == [
      "14 in, 7 away from 1 Mar 2027 Leave 28 Mar to 2 Apr 2027",
      "8 in, 6 away from 23 Feb 2027 Extra nights 16 to 18 Mar 2027",
    ]

    expect_table_to_fit(tab)
    expect_readable_rosters(tab)
  })
}

test "a newcomer with a long address and a long roster can be read whole" {
  set_time_limit(5m)
  play(() => {
    tab = previewing(two_workers(), "{two_changes}\n{christopher}")
    for width in common_widths {
      tab.resize(width, 800)
      expect column(tab, 2) == ["New", "Changed", "Changed"]
      expect column(tab, 5) == ["22", "16 → 20", "20 → 20"]
      expect_table_to_fit(tab)
      expect_readable_rosters(tab)
    }
  })
}

test "a preview can be searched, filtered and confirmed on half a monitor" {
  set_time_limit(5m)
  play(() => {
    tab = previewing(two_workers(), "{two_changes}\n{christopher}")
    tab.resize(960, 800)
    tab.type(css("[type=search]"), "Simon")
    expect column(tab, 1) == ["Simon Lee simon.lee@example.com"]
    expect_table_to_fit(tab)

    tab.type(css("[type=search]"), "")
    tab.click("Filter by Status")
    tab.click(role(:checkbox, "New"))
    tab.press("escape")
    expect column(tab, 1)
      == ["Christopher Papadopoulos christopher.papadopoulos@villageservices.example.com"]
    expect_table_to_fit(tab)

    confirm(tab)
    expect march_weights()
      == ["Christopher Papadopoulos 22", "Simon Lee 20", "Siobhan Fitzgerald 20"]
  })
}

test "the board has a cell for every night, and cuts off no day number" {
  set_time_limit(5m)
  play(() => {
    tab = two_workers().open_tab("/rosters")
    siobhans = "tbody tr:nth-child(3) .night"
    for width in common_widths {
      tab.resize(width, 800)
      expect column(tab, 1)[2] == "Siobhan Fitzgerald" and column(tab, 5)[2] == "16"
      (cells, leave) =
        (tab.bounding_boxes(css(siobhans)), tab.bounding_boxes(css("{siobhans}-leave")))
      expect cells.size == 31 and leave == cells[4..12]
      expect_table_to_fit(tab)
      expect not tab.overflows_horizontally(css(".strip .night"))
    }
  })
}

// ## Any camp, at any width

// Steps from 360 to 1,920, and the two tightest fits: where the side bar first appears, and where
// there's first room for a table beside it.
fn every_width() -> List<Int> { List.filled_by(27, step => 360 + 60 * step) + [769, 1_096] }

// A roster's cells in a sheet. The longest has the widest entry of each kind.
const no_roster = ",,,,"
const shortest_roster = "1/0,1/3/2027,,,"
const longest_roster = "100/300/200/300/300/300/300/300; 14/7,22/2/2027; 28/11/2028,28/11/2027 to 28/11/2028,28/3/2027 to 28/11/2027,28/11/2030"

// A long name has 100 characters, and a long address 254.
fn sheet_row(name: Str, has_long_names: Bool, roster: Str) -> Text {
  if not has_long_names { return "{name},{name}@example.com,{roster}" }
  domain = ["w".repeat(63), "w".repeat(63), "w".repeat(57), "com"].join(".")
  "{name.pad_end(100, fill: 'W')},{name.pad_end(64, fill: 'w')}@{domain},{roster}"
}

// Sets up a camp, and returns a sheet that does a different thing to each person in it.
fn camp_and_sheet(admin: TestClient, has_long_names: Bool, roster: Str) -> Text {
  var first: List<Text> = [header, "Admin,admin@example.com,{roster}"]
  var second: List<Text> = [header, sheet_row("new", has_long_names, roster)]
  for (name, before, after) in [
    ("gains", no_roster, roster),
    ("loses", roster, no_roster),
    ("keeps", roster, roster),
    ("skipped", roster, roster),
  ] {
    first.push(sheet_row(name, has_long_names, before))
    second.push(sheet_row(name, has_long_names, after))
  }

  _ = import_sheet(admin, first.join("\n"))
  for person in admin.send(Server.people.list()) {
    if person.name.starts_with("skipped") {
      admin.send(Server.people.set_disabled(person.id, true))
    }
  }

  second.join("\n")
}

test "a preview can be read whole at any width, whatever its names and rosters" {
  set_time_limit(5m)
  play(() => {
    admin = signed_in("admin")
    sheet = camp_and_sheet(admin, each(false, true), each(shortest_roster, longest_roster))
    tab = admin.open_tab("/rosters/import")
    choose_file(tab, sheet)
    for width in every_width() {
      tab.resize(width, 800)
      expect column(tab, 2) == ["New", "Changed", "Changed", "Unchanged", "Skipped"]
      expect tab.bounding_boxes(css("tbody tr:nth-child(2) > *")).size == 5
      expect_table_to_fit(tab)
      expect_readable_rosters(tab)
    }
  })
}

test "the other tables and a worker's own roster can be read whole at any width" {
  set_time_limit(5m)
  play(() => {
    admin = signed_in("admin")
    _ = camp_and_sheet(admin, true, longest_roster)
    address = each("/my-roster", "/people", "/rosters", "/questions/{opened(march_question())}")
    tab = admin.open_tab(address)
    for width in every_width() {
      tab.resize(width, 800)
      if address == "/my-roster" { expect_readable_rosters(tab) } else { expect_table_to_fit(tab) }
    }
  })
}

// Those that the board shows.
fn day_numbers(tab: BrowserTab) -> List<BoundingBox> {
  numbers = css(".strip .night > *")
  if tab.is_visible(numbers) {
    tab.bounding_boxes(numbers).filter(it => it.width > 0.0)
  } else {
    []
  }
}

// Today's outline covers a pixel of the cells on each side of it.
fn is_clear_inside(number: BoundingBox, cell: BoundingBox) -> Bool {
  cell.overlaps(number)
    and number.height <= one_line
    and number.x >= cell.x + 1.0
    and number.x + number.width <= cell.x + cell.width - 1.0
}

test "a day number is whole or left out at any width, and every night keeps its cell" {
  set_time_limit(5m)
  play(() => {
    (has_long_names, roster) = each((false, shortest_roster), (true, longest_roster))
    _ = camp_and_sheet(signed_in("admin"), has_long_names, roster)
    wait(24h * 27)  // Today's number is bold, and this gives it two digits.
    tab = signed_in("admin").open_tab("/rosters")
    expect tab.name_of(css("tbody tr:first-child [aria-current]")).starts_with("Sun 28 Mar")
    for width in every_width() {
      tab.resize(width, 800)
      cells = tab.bounding_boxes(css(".strip .night"))
      expect cells.size == 4 * 31 and cells.all(cell => cell.width >= 4.0)

      numbers = day_numbers(tab)
      expect numbers.all(number => cells.any(cell => is_clear_inside(number, cell)))

      // A desktop has room for them all.
      if width >= 1_280 { expect numbers.size == cells.size }
    }
  })
}
