import tasks
import test_tabs { css }
import server/scenarios { TestClient, anonymous, wait }
import server/two_worlds
import ../share/roster { Roster }
import ../share/samples { gym_hours, repeating, with_change }
import ./ending
import ./helpers {
  bar_width, open_and_count_another, opened, opened_by, rostered, sample_crew, send_a_new_link,
  set_roster, signed_in,
}
import ./main { play }
import ./voting
import ./questions
import ./reminders
import ./people

with scenarios

test "one long stay outweighs two short ones, and rosters edited later make no difference"
    with test_tabs {
  play(() => {
    (crew, id) = (sample_crew(), opened(gym_hours()))
    crew.ann.send(Server.voting.cast(id, 0))
    crew.ann.send(Server.voting.cast(id, 2, replacing: 1))
    set_roster(crew.bo_id, repeating(1, 0, "2027-01-01"))
    for voter in [copy crew.bo, copy crew.cy] { voter.send(Server.voting.cast(id, 1)) }
    crew.di.send(Server.voting.cast(id, 0))
    set_roster(crew.ann_id, repeating(1, 20, "2027-01-01"))
    wait(75h)

    tab = crew.bo.open_tab("/questions/{id}")
    expect tab.is_visible("“All night” wins")
    expect tab.is_visible("A head count would have picked “Late”.")
    expect tab.texts(css(".by-nights .option")) == ["Early", "Late", "All night"]
    expect tab.texts(css(".by-nights .score"))
      == ["0 nights · 0%", "6 nights · 40%", "9 nights · 60%"]
    expect tab.texts(css(".by-heads .score")) == ["1 vote · 25%", "2 votes · 50%", "1 vote · 25%"]
    expect tab.texts(css(".result header span")) == ["15 nights", "4 votes"]
    expect tab.texts(css(".leader .option")) == ["All night", "Late"]
    expect bar_width(tab, ".by-nights .leader") == "60%"
    expect bar_width(tab, ".by-heads .leader") == "50%"
    expect tab.is_visible("You voted for “Late”.")
  })
}

test "ties, agreement and empty counts are put into words" with test_tabs {
  play(() => {
    (crew, (ed, _)) = (sample_crew(), rostered("ed", repeating(5, 30, "2027-03-07")))
    voters = [crew.ann, crew.bo, ed, crew.di]  // They weigh 9, 4, 5 and 0.
    id = opened(gym_hours())
    (choices, verdict, comparison) = each(
      ("011-", "A tie between “Early” and “Late”", "A head count would have picked “Late”."),
      ("21--", "“All night” wins", "A head count would have tied “Late” and “All night”."),
      ("-110", "“Late” wins", "The head count agrees."),
      (
        "---0",
        "No winner, since no voter had a night in camp",
        "A head count would have picked “Early”.",
      ),
      ("----", "Nobody voted", "There's nothing to count."),
    )

    for i, voter in voters {
      if choices[i].to_digit(10) is some(choice) { voter.send(Server.voting.cast(id, choice)) }
    }

    wait(75h)
    tab = signed_in("admin").open_tab("/questions/{id}")
    expect tab.texts(css(".result hgroup > *")) == [verdict, comparison]
  })
}

test "a tie of three names all three, and the head count doesn't break it" with test_tabs {
  play(() => {
    four_nights = with_change(Roster {}, :extra, "2027-03-07", "2027-03-10")
    for name in ["ann", "bo", "cy"] { _ = rostered(name, four_nights) }
    _ = rostered("di", repeating(14, 7, "2027-04-01"))
    id = opened(gym_hours())
    for (name, choice) in [("ann", 0), ("bo", 1), ("cy", 2), ("di", 2)] {
      signed_in(name).send(Server.voting.cast(id, choice))
    }

    wait(75h)
    tab = signed_in("ann").open_tab("/questions/{id}")
    expect tab.texts(css(".result hgroup > *")) == [
      "A tie between “Early” and “Late” and “All night”",
      "A head count would have picked “All night”.",
    ]

    expect tab.texts(css(".by-nights .score"))
      == ["4 nights · 33%", "4 nights · 33%", "4 nights · 33%"]
    expect tab.texts(css(".by-heads .score")) == ["1 vote · 25%", "1 vote · 25%", "2 votes · 50%"]
  })
}

test "a screen that's left open turns into the result at closing time" with test_tabs {
  play(() => {
    (crew, id) = (sample_crew(), opened(gym_hours()))
    crew.ann.send(Server.voting.cast(id, 1))
    wait(74h + 55m)
    tab = crew.bo.open_tab("/questions/{id}")
    expect tab.is_visible("Cast my vote") and tab.count(css(".result")) == 0
    wait(6m)
    expect tab.is_visible("“Late” wins") and not tab.is_visible("Cast my vote")
    expect tab.is_visible("You didn't vote.")
  })
}

test "votes that arrive together are all counted, each once, and only in their own question" {
  play(() => {
    (crew, id, other_id) = (sample_crew(), opened(gym_hours()), opened(gym_hours()))
    crew.ann.send(Server.voting.cast(other_id, 0))
    voters = [copy crew.ann, copy crew.ann, copy crew.bo, copy crew.cy, copy crew.di]
    simulate(only: [], () => {
      _ = tasks.map_index(voters.size, i => voters[i].post_call(Server.voting.cast(id, 1)))
    })

    wait(75h)
    :counted(totals) = crew.ann.send(Server.questions.one(id)).stage else panic("it has closed")
    expect totals.map(total => (total.nights, total.heads)) == [(0, 0), (15, 4), (0, 0)]
  })
}

test "someone who is disabled can't vote again, but the ballot that they cast still counts" {
  play(() => {
    (crew, id) = (sample_crew(), opened(gym_hours()))
    crew.ann.send(Server.voting.cast(id, 0))
    signed_in("admin").send(Server.people.set_disabled(crew.ann_id, true))
    expect crew.ann.send(Server.voting.cast(id, 1)) fails e and e.kind is :signed_out

    wait(75h)
    :counted(totals) = crew.bo.send(Server.questions.one(id)).stage else panic("it has closed")
    expect totals.map(total => total.nights) == [9, 0, 0]
  })
}

// ## Secrecy
// Each scene is played twice, with one difference, and then the outsiders make every call there is.

test "while voting is open, nobody else can tell how someone voted" {
  set_time_limit(5m)
  two_worlds.run(play, worlds => {
    (crew, id, admin) = (sample_crew(), opened(gym_hours()), signed_in("admin"))
    _ = worlds.secretly_either(
      owner: crew.ann,
      outsiders: [crew.bo, admin, anonymous()],
      () => crew.ann.post_call(Server.voting.cast(id, 0)),
      () => crew.ann.post_call(Server.voting.cast(id, 1)),
    )

    admin.send(Server.reminders.send(id))
    send_a_new_link(admin)
    open_and_count_another(admin, id, [crew.ann, crew.bo, crew.cy, crew.di])
  })
}

test "while voting is open, nobody else can tell who has voted, even by disabling them" {
  set_time_limit(5m)
  two_worlds.run(play, worlds => {
    (crew, id, admin) = (sample_crew(), opened(gym_hours()), signed_in("admin"))
    _ = worlds.secretly_either(
      owner: crew.ann,
      outsiders: [crew.cy, admin],
      () => crew.ann.post_call(Server.voting.cast(id, 0)),
      () => crew.bo.post_call(Server.voting.cast(id, 0)),
    )

    send_a_new_link(admin)
    open_and_count_another(admin, id, [crew.ann, crew.bo, crew.cy, crew.di])
    admin.send(Server.people.set_disabled(crew.bo_id, true))
    admin.send(Server.reminders.send(id))
  })
}

// Ann and Ed weigh the same, so swapping their votes leaves the totals as they are. `end_voting` is
// given the manager, the question, and the roll with those two last.
fn compare_swapped_votes(end_voting: concurrent fn(TestClient, Str, [TestClient])) {
  two_worlds.run(play, worlds => {
    (crew, (ed, _)) = (sample_crew(), rostered("ed", repeating(14, 7, "2027-03-01")))
    (id, admin) = (opened(gym_hours()), signed_in("admin"))
    _ = worlds.secretly_either(
      owner: crew.ann,
      outsiders: [crew.bo, admin],
      () => {
        ed.send(Server.voting.cast(id, 1))
        crew.ann.post_call(Server.voting.cast(id, 0))
      },
      () => {
        ed.send(Server.voting.cast(id, 0))
        crew.ann.post_call(Server.voting.cast(id, 1))
      },
    )

    admin.send(Server.ending.withdraw(opened_by(admin, gym_hours()), "Asked already"))
    admin.send(Server.reminders.send(id))
    send_a_new_link(admin)
    end_voting(admin, id, [crew.bo, crew.cy, crew.di, crew.ann, ed])
  })
}

test "a result shows nothing but its totals" {
  set_time_limit(5m)
  compare_swapped_votes((admin, id, voters) => {
    open_and_count_another(admin, id, voters)
    wait(75h)
  })
}

test "a result that's counted early shows nothing but its totals" {
  set_time_limit(5m)
  compare_swapped_votes((admin, id, voters) => {
    for voter in voters[..3] { voter.send(Server.voting.cast(id, 2)) }
    admin.send(Server.ending.count_now(id))
  })
}
