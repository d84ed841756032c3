import calls { Edit }
import tasks
import test_tabs { css }
import server/scenarios { kill, start, wait }
import ../share/roster { Roster }
import ../share/samples { gym_hours, repeating, stretch_of }
import ../share/wording { Option, OptionText, Options }
import ./drafts
import ./helpers {
  bar_width, column, id_of, import_sheet, invited, opened, rostered, sample_crew, seen_plan,
  set_roster, signed_in, weights,
}
import ./main { play }
import ./people
import ./questions

with scenarios

test "weights are fixed at opening, whatever is done to rosters afterward" {
  play(() => {
    crew = sample_crew()
    id = opened(gym_hours())
    expect weights(crew.cy, id) == ["ann 9", "bo 4", "cy 2", "di 0"]

    set_roster(crew.ann_id, Roster {})
    set_roster(crew.bo_id, repeating(1, 0, "2027-01-01"))
    (ed, _) = rostered("ed", repeating(1, 0, "2027-01-01"))
    kill()
    start([])
    expect weights(crew.cy, id) == ["ann 9", "bo 4", "cy 2", "di 0"]
    expect ed.send(Server.questions.one(id)).mine is none
    expect weights(crew.cy, opened(gym_hours())) == ["bo 16", "cy 2", "di 0", "ed 16"]
  })
}

test "someone who is disabled is left off a new roll, until they're enabled" {
  play(() => {
    (crew, admin) = (sample_crew(), signed_in("admin"))
    admin.send(Server.people.set_disabled(crew.ann_id, true))
    expect weights(admin, opened(gym_hours())) == ["bo 4", "cy 2", "di 0"]
    admin.send(Server.people.set_disabled(crew.ann_id, false))
    expect weights(admin, opened(gym_hours())) == ["ann 9", "bo 4", "cy 2", "di 0"]
  })
}

test "a question isn't opened with weights that the manager hasn't seen" {
  play(() => {
    (crew, admin) = (sample_crew(), signed_in("admin"))
    id = admin.send(Server.drafts.add(gym_hours()))
    seen = seen_plan(admin, id)
    set_roster(crew.bo_id, repeating(1, 0, "2027-01-01"))
    expect admin.send(Server.opening.open(seen)) fails e
      and e.message.contains("weights have changed")
    expect crew.bo.send(Server.opening.open(seen_plan(admin, id))) fails e and e.kind is :forbidden
    expect crew.bo.send(Server.questions.one(id)) fails e and e.kind is :not_found
  })
}

test "a question isn't opened with nobody in camp, or after its closing time" {
  play(() => {
    admin = signed_in("admin")
    id = admin.send(Server.drafts.add(gym_hours()))
    _ = rostered("di", repeating(14, 7, "2027-04-01"))
    expect admin.send(Server.opening.open(seen_plan(admin, id))) fails e
      and e.message.contains("Nobody is rostered")

    _ = rostered("ann", repeating(14, 7, "2027-03-01"))
    seen = seen_plan(admin, id)
    wait(75h)
    expect admin.send(Server.opening.open(seen)) fails e and e.message.contains("has passed")
  })
}

// Returns whether a question with just these two options gets as far as the voters.
fn can_open_with(first: OptionText, second: OptionText) -> Bool {
  options =
    Options.of([Option { id: 0, text: first }, Option { id: 1, text: second }]) else return false
  admin = signed_in("admin")
  id = admin.send(Server.drafts.add(Wording { ..gym_hours(), options }))
  admin.post_call(Server.opening.open(seen_plan(admin, id))).status() == 200
}

test "a question isn't opened with the same option twice, apart from a doubled space" {
  play(() => {
    _ = rostered("ann", repeating(14, 7, "2027-03-01"))
    expect can_open_with("Late shift", "Early shift")
    expect not can_open_with("Late shift", "Late  shift")
  })
}

// What typing or pasting can leave in an option, and a voter can't see.
table Unseen       | text: Str {
  space            | " "
  tab              | "\t"
  no_break_space   | "\u{a0}"
  zero_width_space | "\u{200b}"
  soft_hyphen      | "\u{ad}"
  direction_mark   | "\u{200e}"
}

type Gap = List<Unseen> where it.size <= 3

test "options are told apart by their words, and by nothing that a voter can't see" (
  before: Gap,
  between: Gap,
  after: Gap,
  is_same: Bool,
) {
  play(() => {
    _ = rostered("ann", repeating(14, 7, "2027-03-01"))
    gaps = [before, between, after].map(gap => gap.map(it => it.text).join(""))
    word = if is_same { "SHIFT" } else { "swim" }
    expect can_open_with("Late shift", "{gaps[0]}late{gaps[1]} {word}{gaps[2]}") == not is_same
  })
}

test "an open question can't be edited, deleted or opened again" {
  play(() => {
    (_, admin) = (sample_crew(), signed_in("admin"))
    id = admin.send(Server.drafts.add(gym_hours()))
    (draft, plan) = (Seen.of(admin.send(Server.drafts.one(id))), seen_plan(admin, id))
    admin.send(Server.opening.open(plan))

    change = Edit.of(gym_hours(), Wording { ..gym_hours(), title: "Pool hours?" })
    expect admin.send(Server.drafts.update(id, change)) fails e
      and e.message.contains("been opened")
    expect admin.send(Server.drafts.delete(draft)) fails e and e.message.contains("been opened")
    expect admin.send(Server.opening.open(plan)) fails e and e.message.contains("been opened")
  })
}

test "of two managers who open a question at once, one succeeds" {
  play(() => {
    _ = rostered("ann", repeating(14, 7, "2027-03-01"))
    managers = [signed_in("admin"), invited("meg", :manager).0]
    id = managers[0].send(Server.drafts.add(gym_hours()))
    opening = Server.opening.open(seen_plan(managers[0], id))
    simulate(only: [], () => {
      replies = tasks.map_index(managers.size, i => managers[i].post_call(opening))
      expect replies.count(reply => reply.status() == 200) == 1
      expect weights(managers[0], id) == ["ann 9"]
    })
  })
}

// ## Through the page

test "a manager checks the weights and opens a question" with test_tabs {
  play(() => {
    (_, admin, _) = (sample_crew(), signed_in("admin"), invited("ed"))
    id = admin.send(Server.drafts.add(gym_hours()))
    tab = admin.open_tab("/drafts/{id}")
    expect column(tab, 1) == ["ann", "bo", "cy", "di"] and column(tab, 2) == ["9", "4", "2", "0"]
    expect tab.texts(css(".roll-size")) == ["4 people, with 15 nights between them."]
    expect bar_width(tab, "tbody tr:nth-child(2)") == "25%"
    expect tab.texts(css(".alert")) == ["No roster, so no vote: Admin, ed."]

    tab.set_network(each(:ok, :lost_reply(1)))
    tab.click("Open for voting")
    tab.click("Open it")
    wait(45s)
    expect tab.address() == "/questions/{id}" and column(tab, 2) == ["9", "4", "2", "0"]
    expect tab.texts(css(".roll-size")) == ["4 people, with 15 nights between them."]
  })
}

test "a question over New Year counts the nights of both years" with test_tabs {
  play(() => {
    admin = signed_in("admin")
    _ = import_sheet(admin, """
      Name,Email,Rotation,Fly-in,Leave
      Ann,ann@example.com,14/7,6/12/2027,24/12/2027 to 28/12/2027
      Bo,bo@example.com,7/7,27/12/2027,
      Cy,cy@example.com,5/2/4/3,20/12/2027,
      """)

    id = opened(Wording { ..gym_hours(), dates: stretch_of("2027-12-20", "2028-01-09") })
    tab = admin.open_tab("/questions/{id}")
    expect tab.is_visible("20 Dec 2027 to 9 Jan 2028 · 21 nights")
    expect column(tab, 1) == ["Cy", "Ann", "Bo"] and column(tab, 2) == ["14", "12", "7"]
  })
}

test "a manager is warned about dates that have begun, and a closing time that has passed"
    with test_tabs {
  play(() => {
    (_, admin) = (sample_crew(), signed_in("admin"))
    id = admin.send(Server.drafts.add(gym_hours()))
    wait(6 * 24h)
    expect not admin.send(Server.opening.preview(id)).has_begun  // Its first night is tonight.
    wait(24h)
    tab = admin.open_tab("/drafts/{id}")
    expect tab.is_visible("These dates have begun, and the nights that have passed count too.")
    expect tab.is_visible("Its closing time has passed. Choose a later one.")
    expect tab.is_disabled("Open for voting")
  })
}

test "a voter sees the nights behind their weight, as they were at opening" with test_tabs {
  play(() => {
    crew = sample_crew()
    tab = crew.ann.open_tab("/questions/{opened(gym_hours())}")
    expect tab.texts(css(".my-weight h2")) == ["9 nights"]
      and tab.count(css(".my-weight .alert")) == 0

    set_roster(crew.ann_id, repeating(1, 0, "2027-01-01"))
    wait(5s)
    expect tab.has_text(css(".my-weight .alert"), "now has 16 nights in these dates")
    expect tab.texts(css(".my-weight h2")) == ["9 nights"]
    expect tab.texts(css(".days .night-swing")).join(" ") == "7 8 9 10 11 12 13 14 22"
    expect tab.texts(css("figcaption span")) == ["9 nights"]
    expect tab.has_text(css(".my-weight"), "out of the 16 nights that this covers")
    tab.resize(390, 800)  // A phone repeats the weight on the ballot.
    expect tab.texts(css(".ballot .narrow-only")) == ["It weighs 9 nights."]
    tab.click("Questions")
    expect tab.texts(css(".weight-line")) == ["Your vote weighs 9 nights"]
  })
}

test "the roll tells everyone if a manager has shut a voter out" with test_tabs {
  play(() => {
    (crew, admin) = (sample_crew(), signed_in("admin"))
    admin.send(Server.people.invite("ed", "ed@example.com", :worker))
    ed_id = id_of(admin, "ed")
    set_roster(ed_id, repeating(1, 0, "2027-01-01"))
    id = opened(gym_hours())
    admin.send(Server.people.withdraw(ed_id))
    admin.send(Server.people.set_disabled(crew.ann_id, true))
    wait(75h)
    admin.send(Server.people.set_disabled(crew.ann_id, false))  // That doesn't cover it up.
    admin.send(Server.people.set_disabled(crew.bo_id, true))    // That's too late to matter.

    tab = crew.cy.open_tab("/questions/{id}")
    expect tab.texts(css("tbody .badge"))
      == ["Invitation withdrawn, 1 Mar 2027", "Disabled during voting, 1 Mar 2027"]
    expect column(tab, 2) == ["16", "9", "4", "2", "0"]
  })
}
