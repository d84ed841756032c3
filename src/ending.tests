import tasks
import test_tabs
import server/scenarios { TestClient, kill, move_clock, set_disk_fault, start, wait }
import server/two_worlds
import ../share/samples { gym_hours }
import ./helpers { id_of, open_and_count_another, opened, sample_crew, send_a_new_link, signed_in }
import ./main { play }
import ./people
import ./questions
import ./reminders
import ./voting

with scenarios

test "a manager can count early, but only once everyone has voted" with test_tabs {
  play(() => {
    (crew, id, admin) = (sample_crew(), opened(gym_hours()), signed_in("admin"))
    for voter in [copy crew.ann, copy crew.bo, copy crew.cy] {
      voter.send(Server.voting.cast(id, 1))
    }

    tab = admin.open_tab("/questions/{id}")
    expect not tab.is_visible("Count it now")
    expect admin.send(Server.ending.count_now(id)) fails e and e.message.contains("stays open")

    crew.di.send(Server.voting.cast(id, 0))
    expect crew.di.send(Server.ending.count_now(id)) fails e and e.kind is :forbidden
    wait(5s)
    tab.click("Count it now")
    tab.click("Close and count")
    expect tab.is_visible("“Late” wins")
    expect tab.is_visible("Everyone had voted, so it was counted early, on 1 Mar 2027.")
    expect crew.ann.send(Server.voting.cast(id, 0)) fails e and e.message == "Voting has closed."
  })
}

test "a withdrawn question shows its reason, takes no more votes and can be asked again"
    with test_tabs {
  play(() => {
    (crew, id) = (sample_crew(), opened(gym_hours()))
    (office, phone) =
      (signed_in("admin").open_tab("/questions/{id}"), crew.ann.open_tab("/questions/{id}"))
    expect not phone.is_visible("Withdraw question")
    expect crew.ann.send(Server.ending.withdraw(id, "No")) fails e and e.kind is :forbidden

    // Ann's vote is still on its way when the question is withdrawn.
    phone.click("Late")
    phone.set_network(:late_request(5s))
    phone.click("Cast my vote")
    office.click("Withdraw question")
    office.type("Reason", "Wrong dates")
    office.click("Withdraw it")
    wait(20s)
    expect phone.is_visible("Admin withdrew this question, so it has no result: “Wrong dates”")
    expect phone.is_visible("That question has been withdrawn.")
      and phone.is_visible("You didn't vote.")

    office.click("Copy to a new draft")
    expect office.value("Question") == "Gym hours?" and office.value("Option 3") == "All night"
  })
}

test "a result that a manager doesn't like can't be withdrawn" {
  play(() => {
    (crew, id, admin) = (sample_crew(), opened(gym_hours()), signed_in("admin"))
    for voter in [crew.ann, crew.bo, crew.cy, crew.di] { voter.send(Server.voting.cast(id, 1)) }
    if each(true, false) { admin.send(Server.ending.count_now(id)) } else { wait(75h) }
    expect admin.send(Server.ending.withdraw(id, "No")) fails e
      and e.message == "Voting has closed."
  })
}

test "a question that's counted and withdrawn at the same time ends just one way" {
  play(() => {
    (crew, id, admin) = (sample_crew(), opened(gym_hours()), signed_in("admin"))
    for voter in [crew.ann, crew.bo, crew.cy, crew.di] { voter.send(Server.voting.cast(id, 1)) }
    endings = [Server.ending.count_now(id), Server.ending.withdraw(id, "Wrong dates")]
    simulate(only: [], () => {
      statuses = tasks.map_index(2, i => admin.post_call(endings[i]).status())
      expect statuses.count(status => status == 200) == 1
      expect (admin.send(Server.questions.one(id)).stage is :counted(_)) == (statuses[0] == 200)
    })
  })
}

// Each option's nights, or none if there's no result to see.
fn nights_shown(reader: TestClient, id: Str) -> List<Int>? {
  :counted(totals) = reader.send(Server.questions.one(id)).stage else return none
  totals.map(total => total.nights)
}

// Makes a call just before the closing time, on a disk so slow that it's saved just after. Returns
// what `reader` is shown in between.
fn shown_during(last_call: fn(), reader: TestClient, id: Str) -> List<Int>? {
  wait(reader.send(Server.questions.one(id)).closes_at - Clock.now() - 1s)
  set_disk_fault(:slow(3s))
  shown = tasks.map_index(2, i => {
    if i == 0 { last_call() } else { wait(1500ms) }
    nights_shown(reader, id)
  })

  wait(10s)
  shown[1]
}

// Otherwise the winner would change, and the jump in the totals would show how Ann voted.
test "a result waits for a ballot that's still being saved at the closing time" {
  play(() => {
    (crew, id) = (sample_crew(), opened(gym_hours()))
    crew.bo.send(Server.voting.cast(id, 1))
    expect shown_during(() => crew.ann.send(Server.voting.cast(id, 0)), crew.bo, id) is none
    expect nights_shown(crew.bo, id) == some([9, 4, 0])
  })
}

test "a question that's withdrawn at the last moment never shows its totals" {
  play(() => {
    (crew, id, admin) = (sample_crew(), opened(gym_hours()), signed_in("admin"))
    crew.bo.send(Server.voting.cast(id, 1))
    expect shown_during(() => admin.send(Server.ending.withdraw(id, "No")), admin, id) is none
    expect nights_shown(admin, id) is none
  })
}

test "setting the clock back doesn't reopen a question whose result has been seen" {
  play(() => {
    (crew, id, admin) = (sample_crew(), opened(gym_hours()), signed_in("admin"))
    crew.bo.send(Server.voting.cast(id, 1))
    wait(admin.send(Server.questions.one(id)).closes_at - Clock.now() + 2s)
    expect nights_shown(admin, id) == some([0, 4, 0])

    move_clock(-each(10s, 5m))
    expect crew.ann.send(Server.voting.cast(id, 0)) fails e and e.message == "Voting has closed."
    expect admin.send(Server.ending.withdraw(id, "No")) fails e
      and e.message == "Voting has closed."
    expect nights_shown(admin, id) == some([0, 4, 0])
  })
}

test "a question whose closing time passes while the server is down is counted when it starts" {
  play(() => {
    (crew, id) = (sample_crew(), opened(gym_hours()))
    crew.bo.send(Server.voting.cast(id, 1))
    kill()
    wait(80h)
    start([])
    expect crew.ann.send(Server.voting.cast(id, 0)) fails e and e.message == "Voting has closed."
    expect nights_shown(crew.bo, id) == some([0, 4, 0])
    question = crew.bo.send(Server.questions.one(id))
    expect question.ends_at == question.closes_at
  })
}

test "a withdrawn question's ballots stay sealed after its closing time" {
  set_time_limit(5m)
  two_worlds.run(play, worlds => {
    (crew, id, admin) = (sample_crew(), opened(gym_hours()), signed_in("admin"))
    _ = worlds.secretly_either(
      owner: crew.ann,
      outsiders: [copy admin],
      () => crew.ann.post_call(Server.voting.cast(id, 0)),
      () => crew.ann.post_call(Server.voting.cast(id, 1)),
    )

    admin.send(Server.reminders.send(id))
    admin.send(Server.ending.withdraw(id, "Wrong dates"))
    open_and_count_another(admin, id, [crew.ann, crew.bo, crew.cy, crew.di])
    send_a_new_link(admin)
    admin.send(Server.people.invite("Ed", "ed@example.com", :worker))
    admin.send(Server.people.withdraw(id_of(admin, "ed")))
    wait(75h)
  })
}
