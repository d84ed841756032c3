import calls { Edit }
import test_tabs { BrowserTab, css, open_tab }
import server/scenarios { TestClient, anonymous, wait }
import ../share/roster { Roster }
import ../share/samples { gym_hours, repeating }
import ./camp { Settings }
import ./helpers {
  bar_width, opened, rostered, sample_crew, set_roster, sign_in_by_form, signed_in,
}
import ./main { play }
import ./people
import ./questions

with scenarios

fn choice_of(voter: TestClient, id: Str) -> Int? {
  voter.send(Server.questions.one(id)).mine?.choice
}

test "a worker votes and changes their mind, and has one ballot" with test_tabs {
  play(() => {
    tab = sample_crew().ann.open_tab("/questions/{opened(gym_hours())}")
    expect tab.is_disabled("Cast my vote") and tab.is_visible("0 of 4 voted")
    tab.click("Late")
    tab.set_network(each(:ok, :lost_request(1), :lost_reply(1)))
    tab.click("Cast my vote")
    wait(45s)
    expect tab.is_visible("You voted for “Late”.") and tab.is_disabled("Change my vote")

    tab.click("Early")
    expect tab.is_visible("You voted for “Late”.")
    tab.click("Change my vote")
    tab.reload()
    expect tab.is_visible("You voted for “Early”.") and tab.is_checked("Early")
    expect tab.is_visible("1 of 4 voted") and bar_width(tab, ".turnout") == "25%"
  })
}

test "a vote that can't be sent isn't shown as cast" with test_tabs {
  play(() => {
    tab = sample_crew().ann.open_tab("/questions/{opened(gym_hours())}")
    tab.click("Late")
    tab.set_network(:offline)
    tab.click("Cast my vote")
    wait(1m)
    expect tab.has_text(css("body"), "The server can't be reached")
    expect not tab.has_text(css("body"), "You voted for")
  })
}

// Signs Ann in on a browser of its own, at a question's screen.
fn anns_device(browser: Str, id: Str) -> BrowserTab {
  tab = open_tab("/questions/{id}", browser: browser)
  sign_in_by_form(tab, "ann", "a-password")
  tab
}

test "a vote that's held up on a phone doesn't undo a later one from another device"
    with test_tabs {
  play(() => {
    (crew, id) = (sample_crew(), opened(gym_hours()))
    (phone, mess) = (anns_device("phone", id), anns_device("mess", id))
    phone.click("Late")
    phone.set_network(:offline)
    phone.click("Cast my vote")
    mess.click("Early")
    mess.click("Cast my vote")
    expect mess.is_visible("You voted for “Early”.")

    phone.set_network(:ok)
    wait(1m)
    expect choice_of(crew.ann, id) == 0
    expect phone.has_text(css(".ballot"), "another vote of yours arrived first")
    expect phone.is_visible("You voted for “Early”.")

    phone.click("Change my vote")  // Now that she has seen it, she may.
    expect choice_of(crew.ann, id) == 1
  })
}

// Returns false if that's already the ballot, since the button is then disabled.
fn press_for(tab: BrowserTab, choice: Int) -> Bool {
  tab.click(gym_hours().options[choice].text)
  if tab.is_disabled(css(".ballot button")) { return false }
  tab.click(css(".ballot button"))
  true
}

// The options are alike, so these are all the histories with up to one vote before the held-up one,
// and up to two after it.
test "the vote that was pressed last stands, in whatever order they arrive" with test_tabs {
  set_time_limit(5m)
  play(() => {
    ((ann, _), id) = (rostered("ann", repeating(14, 7, "2027-03-01")), opened(gym_hours()))
    mess = anns_device("mess", id)
    if each(false, true) { expect press_for(mess, 0) }

    phone = anns_device("phone", id)
    phone.set_network(:offline)
    var last_pressed = 1
    expect press_for(phone, last_pressed)
    for choice in [each(0..3), each(0..3)] {
      if press_for(mess, choice) { last_pressed = choice }
    }

    phone.set_network(:ok)
    wait(1m)
    expect choice_of(ann, id) == last_pressed
  })
}

test "only those on the roll can vote, and only for one of the options" with test_tabs {
  play(() => {
    (crew, id) = (sample_crew(), opened(gym_hours()))
    (latecomer, _) = rostered("ed", repeating(1, 0, "2027-01-01"))
    for outsider in [copy latecomer, signed_in("admin")] {
      expect outsider.send(Server.voting.cast(id, 0)) fails e and e.kind is :forbidden
    }

    expect latecomer.open_tab("/questions/{id}")
      .has_text(css(".ballot"), "You can't vote on this one")
    expect anonymous().send(Server.voting.cast(id, 0)) fails e and e.kind is :signed_out
    expect crew.ann.send(Server.voting.cast("nothing", 0)) fails e and e.kind is :not_found
    for choice in [-1, 3, 7] {
      expect crew.ann.send(Server.voting.cast(id, choice)) fails e and e.kind is :invalid
    }

    set_roster(crew.ann_id, Roster {})  // She's still on the roll.
    crew.ann.send(Server.voting.cast(id, 2))
    expect choice_of(crew.ann, id) == 2 and choice_of(crew.bo, id) is none
  })
}

test "whatever left someone off the roll, the page and the refusal both name it" with test_tabs {
  play(() => {
    (crew, admin) = (sample_crew(), signed_in("admin"))
    (has_no_roster, is_disabled) = each((true, false), (false, true), (true, true))
    if has_no_roster { set_roster(crew.ann_id, Roster {}) }
    if is_disabled { admin.send(Server.people.set_disabled(crew.ann_id, true)) }
    id = opened(gym_hours())
    admin.send(Server.people.set_disabled(crew.ann_id, false))

    ann = signed_in("ann")
    shown = ann.open_tab("/questions/{id}").texts(css(".ballot .alert"))[0]
    expect ann.send(Server.voting.cast(id, 0)) fails e and e.message == shown
    expect (shown.contains("roster") or not has_no_roster)
      and (shown.contains("disabled") or not is_disabled)
  })
}

test "voting closes by the camp's clock as it was set at opening" with test_tabs {
  play(() => {
    (crew, id, admin) = (sample_crew(), opened(gym_hours()), signed_in("admin"))
    was = admin.send(Server.camp.settings())
    _ = admin.send(Server.camp.save(Edit.of(was, Settings { ..was, zone: :sydney })))
    wait(74h + 58m)
    tab = crew.cy.open_tab("/questions/{id}")
    expect tab.has_text(css(".timing"), "on Thu 4 Mar 2027, 8:00 pm Perth time.")
    crew.ann.send(Server.voting.cast(id, 0))
    wait(2m)
    expect crew.ann.send(Server.voting.cast(id, 1)) fails e and e.message == "Voting has closed."
    expect crew.bo.send(Server.voting.cast(id, 1)) fails e and e.message == "Voting has closed."
    expect choice_of(crew.ann, id) == 0
  })
}

test "a ballot is saved once, even if the server crashes or its disk fails" {
  set_time_limit(5m)
  play(() => {
    (crew, id) = (sample_crew(), opened(gym_hours()))
    same_call = crew.ann.with_header("idempotency-key", "first-vote")
    _ = simulate(() => same_call.post_call(Server.voting.cast(id, 1)))
    same_call.send(Server.voting.cast(id, 1))
    expect choice_of(crew.ann, id) == 1 and crew.bo.send(Server.questions.one(id)).turnout == 1
  })
}
