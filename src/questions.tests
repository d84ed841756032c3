import test_tabs { css }
import server/scenarios { checkpoint, wait }
import ../share/samples { date, gym_hours, repeating }
import ../share/wording { Title }
import ./drafts
import ./ending
import ./helpers { opened, rostered, sample_crew, signed_in }
import ./main { play }
import ./voting

with scenarios, test_tabs

fn asked(title: Title, closing_day: Str) -> Text {
  opened(Wording { ..gym_hours(), title, closing_day: date(closing_day) })
}

test "the first screen lists what's open, soonest first, and then the latest results" {
  play(() => {
    (crew, admin) = (sample_crew(), signed_in("admin"))
    (menu, _, gym) =
      (asked("Menu?", "2027-03-09"), asked("Bus?", "2027-03-06"), asked("Gym?", "2027-03-02"))
    admin.send(Server.ending.withdraw(asked("Pool?", "2027-03-20"), "It's being drained"))
    _ = admin.send(Server.drafts.add(gym_hours()))
    for id in [menu, gym] { crew.bo.send(Server.voting.cast(id, 1)) }
    wait(48h)

    tab = crew.bo.open_tab("/")
    expect tab.texts(css(".open-questions h2")) == ["Bus?", "Menu?"]
    expect tab.texts(css(".open-questions .badge")) == ["Needs your vote", "Voted"]
    expect tab.texts(css(".open-questions small")) == ["Closes in 3 days", "Closes in 6 days"]
    expect tab.texts(css(".weight-line"))[0] == "Your vote weighs 4 nights"
    expect tab.texts(css(".turnout")) == ["0 of 4 voted", "1 of 4 voted"]
    expect tab.texts(css(".past-questions a")) == ["Gym?", "Pool?"]
    expect tab.texts(css(".outcome > *"))
      == ["“Late” wins", "The head count agrees.", "Withdrawn", "It's being drained"]
    expect not tab.has_text(css("body"), "Gym hours?")
    expect admin.open_tab("/").texts(css(".open-questions .badge"))[0] == "Not on the roll"
  })
}

test "an empty first screen fills in when a question opens, and then sits quietly" {
  play(() => {
    tab = sample_crew().bo.open_tab("/")
    expect tab.is_visible("Nothing is open for voting right now.")
    _ = opened(gym_hours())
    since = checkpoint()
    wait(9m)
    expect tab.is_visible("Needs your vote") and not since.was_logged("a limit was reached")
  })
}

test "older results go on a second page" {
  play(() => {
    ((ann, _), admin) = (rostered("ann", repeating(14, 7, "2027-03-01")), signed_in("admin"))
    for number in 1..=12 {
      admin.send(Server.ending.withdraw(asked("Number {number}", "2027-03-09"), "No"))
      wait(1s)
    }

    tab = ann.open_tab("/")
    expect tab.count(css(".past-questions a")) == 10
    tab.click(css("nav button", text: "2"))
    expect tab.texts(css(".past-questions a")) == ["Number 2", "Number 1"]
    expect ann.send(Server.questions.list(Int.max_value())).page == 2
    expect ann.send(Server.questions.list(-1)).page == 1
  })
}
