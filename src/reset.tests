import test_tabs { open_tab }
import server/scenarios { Checkpoint, anonymous, checkpoint, wait }
import ../share/roster { date, repeating, stretch_of }
import ../share/wording { Wording }
import ./account { joined, mailed_code, sign_in_by_form, signed_in }
import ./drafts { gym_hours }
import ./ending
import ./main { play }
import ./opening { opened }
import ./people { only_invited }
import ./questions
import ./rosters { set_roster }
import ./voting

// Returns the code of each link that they've been mailed, after a wait for any that's on its way.
pub fn links_to(name: Str, since: Checkpoint) -> List<Text> {
  wait(5s)
  since.outgoing_calls("MAIL {name}@example.com")
    .filter_map(mail => mail.body.lines()[0].cut('#').1.map(code => Text(code)))
}

// Uses "Forgot your password?", and returns the codes that it mails.
pub fn ask_for_link(name: Str) -> List<Text> {
  since = checkpoint()
  anonymous().send(Server.reset.send_link("{name}@example.com"))
  links_to(name, since)
}

// Returns whether the link lets them choose a password.
pub fn use_link(code: Str) -> Bool {
  anonymous().send(Server.reset.set_password(code, "a-password")) catch e {
    expect e.code == "bad-link"
    return false
  }

  true
}

test "a mailed link replaces a forgotten password, and works once" with scenarios, test_tabs {
  play(() => {
    (old_session, tab, since) = (joined("ann"), open_tab("/"), checkpoint())
    tab.click("Forgot your password?")
    tab.type("Email", "ann@example.com")
    tab.click("Send a link")
    code = mailed_code("ann", since)

    tab.visit("/reset#{code}")
    tab.type("Password", "another-password")
    tab.click("Set password")
    tab.click("Sign in with it")
    sign_in_by_form(tab, "ann", "another-password")
    expect tab.is_visible("Sign out")
    expect old_session.send(Server.account.my_name()) fails e and e.kind is :signed_out
    expect anonymous().send(Server.reset.set_password(code, "a-third-password")) fails _
  })
}

test "a worker who missed their invitation gets in by themselves, and votes"
    with scenarios, test_tabs {
  play(() => {
    (cy_id, first_link) = only_invited("cy")
    set_roster(cy_id, repeating(14, 7, "2027-03-01"))
    wait(8 * 24h)
    march = stretch_of("2027-03-01", "2027-03-31")
    id = opened(Wording { ..gym_hours(), dates: march, closing_day: date("2027-03-20") })
    expect not use_link(first_link)

    (tab, since) = (open_tab("/"), checkpoint())
    tab.click("Forgot your password?")
    tab.type("Email", "cy@example.com")
    tab.click("Send a link")
    expect links_to("cy", since).map(link => use_link(link)) == [true]

    cy = signed_in("cy")
    cy.send(Server.voting.cast(id, 1))
    signed_in("admin").send(Server.ending.count_now(id))
    :counted(totals) = cy.send(Server.questions.one(id)).stage else panic("it's been counted")
    expect totals.map(it => (it.nights, it.heads)) == [(0, 0), (24, 1), (0, 0)]
  })
}
