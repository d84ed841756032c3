import calls { Edit }
import tasks
import test_tabs { css, open_tab }
import server/scenarios {
  anonymous, checkpoint, move_clock, set_disk_fault, set_peer, kill, start, wait,
}
import ../share/samples { date, march_question, repeating }
import ../share/wording { Wording }
import ./account
import ./ending
import ./helpers {
  ask_for_link, invited, links_to, mailed_code, only_invited, opened, set_roster, sign_in_by_form,
  signed_in, use_link,
}
import ./main { play }
import ./people
import ./questions
import ./voting

// Like `ask_for_link`, through the page, which has to say the same to everyone.
fn ask_by_form(name: Str) -> List<Text> {
  (tab, since) = (open_tab("/"), checkpoint())
  tab.click("Forgot your password?")
  tab.type("Email", "{name}@example.com")
  tab.click("Send a link")
  expect tab.texts(css("form [role=status]")) == [
    "If that address has an account or an invitation, a link is on its way. We send at most one every ten minutes. A manager or an admin whose invitation has lapsed gets none, and needs an admin to press “Send a new link”.",
  ]

  tab.close()
  links_to(name, since)
}

test "a mailed link replaces a forgotten password, and works once" with scenarios, test_tabs {
  play(() => {
    ((old_session, _), tab, since) = (invited("ann"), open_tab("/"), checkpoint())
    tab.click("Forgot your password?")
    tab.type("Email", "ann@example.com")
    tab.click("Send a link")
    code = mailed_code("ann", since)

    tab.visit("/reset#{code}")
    tab.type("Password", "another-password")
    tab.click("Set password")
    tab.click("Sign in with it")
    sign_in_by_form(tab, "ann", "another-password")
    expect tab.is_visible("Sign out")
    expect old_session.send(Server.account.my_name()) fails e and e.kind is :signed_out
    expect anonymous().send(Server.reset.set_password(code, "a-third-password")) fails _
  })
}

test "a worker who missed their invitation gets in by themselves, and votes"
    with scenarios, test_tabs {
  play(() => {
    (cy_id, first_link) = only_invited("cy")
    set_roster(cy_id, repeating(14, 7, "2027-03-01"))
    wait(8 * 24h)
    since = checkpoint()
    id = opened(Wording { ..march_question(), closing_day: date("2027-03-20") })
    wait(1m)
    [notice] = since.outgoing_calls("MAIL cy@example.com") else panic("Cy gets one email")
    expect notice.body.contains("weighs 24 nights") and notice.body.contains("/forgot-password")
    expect not use_link(first_link)
    roll_before_accepting = signed_in("admin").send(Server.questions.roll(id))

    [link] = ask_by_form("cy") else panic("Cy gets one link")
    expect use_link(link) and not use_link(link)

    cy = signed_in("cy")
    expect cy.send(Server.questions.roll(id)) == roll_before_accepting
    cy.send(Server.voting.cast(id, 1))
    signed_in("admin").send(Server.ending.count_now(id))
    :counted(totals) = cy.send(Server.questions.one(id)).stage else panic("it's been counted")
    expect totals.map(it => (it.nights, it.heads)) == [(0, 0), (24, 1), (0, 0)]
  })
}

test "an invitee who is enabled again gets a link, but not while disabled or once withdrawn"
    with scenarios, test_tabs {
  play(() => {
    (admin, (bo_id, _), (cy_id, _)) = (signed_in("admin"), only_invited("bo"), only_invited("cy"))
    admin.send(Server.people.set_disabled(bo_id, true))
    admin.send(Server.people.withdraw(cy_id))
    wait(1h)
    for name in ["bo", "cy", "nobody"] { expect ask_by_form(name).is_empty() }

    admin.send(Server.people.set_disabled(bo_id, false))
    wait(each(1s, 1h))
    expect ask_by_form("bo").map(link => use_link(link)) == [true]
  })
}

test "a new link is sent at most every ten minutes, ends the last, and lasts a week"
    with scenarios {
  play(() => {
    _ = only_invited("cy")
    wait(60 * 24h)
    [first] = ask_for_link("cy") else panic("Cy gets one link")
    wait(5m)
    expect ask_for_link("cy").is_empty()
    wait(6m)
    [second] = ask_for_link("cy") else panic("Cy gets another")
    expect not use_link(first)

    days = each(6, 8)
    wait(days * 24h)
    expect use_link(second) == (days == 6)
  })
}

test "a manager whose invitation has lapsed needs an admin, even one who was invited as a worker"
    with scenarios, test_tabs {
  play(() => {
    invited_as = each(Role.manager, Role.worker)
    (admin, (id, _)) = (signed_in("admin"), only_invited("di", invited_as))
    _ = admin.send(Server.people.set_role(id, Edit.of(invited_as, :manager)))
    wait(8 * 24h)
    expect ask_by_form("di").is_empty()

    since = checkpoint()
    admin.send(Server.people.invite_again(id))
    expect use_link(mailed_code("di", since)) and signed_in("di").send(Server.account.is_manager())
  })
}

test "requests that arrive together send one link, however the address is typed" with scenarios {
  play(() => {
    _ = only_invited("cy")
    wait(each(24h, 8 * 24h))
    (since, asking) = (checkpoint(), Server.reset.send_link(" CY@Example.com "))
    simulate(only: [], () => {
      expect tasks.map_index(3, _ => anonymous().post_call(asking).status()) == [200, 200, 200]
    })

    expect links_to("cy", since).map(link => use_link(link)) == [true]
  })
}

test "a link that was asked for outlasts a mail outage and a crash" with scenarios {
  play(() => {
    _ = only_invited("cy")
    wait(8 * 24h)
    set_peer("smtp", :down)
    for _ in 0..2 {
      anonymous().send(Server.reset.send_link("cy@example.com"))
      wait(11m)
    }

    kill()
    since = checkpoint()
    set_peer("smtp", :ok)
    start([])
    wait(2h)
    expect links_to("cy", since).map(link => use_link(link)) == [true]
  })
}

test "a link that was sent while the clock was fast doesn't hold up the next" with scenarios {
  play(() => {
    _ = only_invited("cy")
    move_clock(30 * 24h)
    expect ask_for_link("cy").size == 1
    move_clock(-30 * 24h)
    wait(11m)
    expect ask_for_link("cy").map(link => use_link(link)) == [true]
  })
}

test "neither the reply to a request nor its wait for the disk shows who is listed" with scenarios {
  play(() => {
    (_, _, _) = (invited("ann"), only_invited("cy"), only_invited("di", :manager))
    signed_in("admin").send(Server.people.set_disabled(only_invited("bo").0, true))
    wait(8 * 24h)
    set_disk_fault(each(:slow(1s), :full))
    var seen = List<(Int, Text, Int)>()
    for name in ["nobody", "ann", "bo", "cy", "cy", "di"] {
      started = scenarios.now()
      reply = anonymous().post_call(Server.reset.send_link("{name}@example.com"))
      seen.push((reply.status(), reply.body, (scenarios.now() - started) / 1000))
      wait(1m)
    }

    expect seen == List.filled(6, seen[0])
  })
}

test "a worker gets a link after 1,000 others on their connection have each asked three times"
    with scenarios {
  set_time_limit(5m)
  play(() => {
    _ = only_invited("cy")
    for i in 0..3_000 {
      anonymous().send(Server.reset.send_link("w{i / 3}@example.com"))
    }

    expect ask_for_link("cy").map(link => use_link(link)) == [true]
  })
}

test "a visitor's hourly limit is the same for an invitee's address as for any" with scenarios {
  set_time_limit(5m)
  play(() => {
    _ = only_invited("cy")
    (addresses, started) = (["cy@example.com", "nobody@example.com"], scenarios.now())
    var taken = 0
    while anonymous().post_call(Server.reset.send_link(addresses[taken % 2])).status() == 200 {
      taken += 1
    }

    // It takes 10,000 at once, and another every 360 ms.
    expect taken == 10_000 + (scenarios.now() - started) / 360
    for address in addresses {
      expect anonymous().send(Server.reset.send_link(address)) fails e
        and e.message == "There have been too many attempts. Try again later."
    }
  })
}
