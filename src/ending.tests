import tasks
import test_tabs { css }
import server/scenarios { wait }
import server/two_worlds
import ./account { signed_in }
import ./drafts { gym_hours }
import ./main { play }
import ./opening { opened, sample_crew }
import ./questions
import ./voting

with scenarios

test "a manager can count early, but only once everyone has voted" with test_tabs {
  play(() => {
    (crew, id, admin) = (sample_crew(), opened(gym_hours()), signed_in("admin"))
    for voter in [copy crew.ann, copy crew.bo, copy crew.cy] {
      voter.send(Server.voting.cast(id, 1))
    }

    tab = admin.open_tab("/questions/{id}")
    expect not tab.is_visible("Count it now")
    expect admin.send(Server.ending.count_now(id)) fails e and e.message.contains("stays open")

    crew.di.send(Server.voting.cast(id, 0))
    expect crew.di.send(Server.ending.count_now(id)) fails e and e.kind is :forbidden
    wait(5s)
    tab.click("Count it now")
    tab.click("Close and count")
    expect tab.is_visible("“Late” wins")
    expect tab.is_visible("Everyone had voted, so it was counted early, on 1 Mar 2027.")
    expect crew.ann.send(Server.voting.cast(id, 0)) fails e and e.message == "Voting has closed."
  })
}

test "a withdrawn question shows its reason, takes no more votes and can be asked again"
    with test_tabs {
  play(() => {
    (crew, id) = (sample_crew(), opened(gym_hours()))
    (office, phone) =
      (signed_in("admin").open_tab("/questions/{id}"), crew.ann.open_tab("/questions/{id}"))
    expect not phone.is_visible("Withdraw question")
    expect crew.ann.send(Server.ending.withdraw(id, "No")) fails e and e.kind is :forbidden

    // Ann's vote is still on its way when the question is withdrawn.
    phone.click("Late")
    phone.set_network(:late_request(5s))
    phone.click("Cast my vote")
    office.click("Withdraw question")
    office.type("Reason", "Wrong dates")
    office.click("Withdraw it")
    wait(20s)
    expect phone.is_visible("Admin withdrew this question, so it has no result: “Wrong dates”")
    expect phone.is_visible("That question has been withdrawn.")
      and phone.is_visible("You didn't vote.")

    office.click("Copy to a new draft")
    expect office.value("Question") == "Gym hours?" and office.value("Option 3") == "All night"
  })
}

test "a result that a manager doesn't like can't be withdrawn" {
  play(() => {
    (crew, id, admin) = (sample_crew(), opened(gym_hours()), signed_in("admin"))
    for voter in [crew.ann, crew.bo, crew.cy, crew.di] { voter.send(Server.voting.cast(id, 1)) }
    if each(true, false) { admin.send(Server.ending.count_now(id)) } else { wait(75h) }
    expect admin.send(Server.ending.withdraw(id, "No")) fails e
      and e.message == "Voting has closed."
  })
}

test "a question that's counted and withdrawn at the same time ends just one way" {
  play(() => {
    (crew, id, admin) = (sample_crew(), opened(gym_hours()), signed_in("admin"))
    for voter in [crew.ann, crew.bo, crew.cy, crew.di] { voter.send(Server.voting.cast(id, 1)) }
    endings = [Server.ending.count_now(id), Server.ending.withdraw(id, "Wrong dates")]
    simulate(only: [], () => {
      statuses = tasks.map_index(2, i => admin.post_call(endings[i]).status())
      expect statuses.count(status => status == 200) == 1
      expect (admin.send(Server.questions.one(id)).stage is :counted(_)) == (statuses[0] == 200)
    })
  })
}

test "a withdrawn question's ballots stay sealed after its closing time" {
  set_time_limit(5m)
  two_worlds.run(play, worlds => {
    (crew, id, admin) = (sample_crew(), opened(gym_hours()), signed_in("admin"))
    _ = worlds.secretly_either(
      owner: crew.ann,
      outsiders: [copy admin],
      () => crew.ann.post_call(Server.voting.cast(id, 0)),
      () => crew.ann.post_call(Server.voting.cast(id, 1)),
    )

    admin.send(Server.ending.withdraw(id, "Wrong dates"))
    wait(75h)
  })
}
