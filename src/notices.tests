import server/scenarios { checkpoint, kill, set_peer, start, wait }
import ../share/samples { gym_hours, repeating }
import ./ending
import ./helpers { mail_to, only_invited, opened, sample_crew, set_roster, signed_in }
import ./main { play }
import ./people

with scenarios

test "each voter is emailed their own weight, the closing time and a link" {
  play(() => {
    (_, since) = (sample_crew(), checkpoint())
    id = opened(gym_hours())
    wait(1m)
    [to_ann] = mail_to("ann", since) else panic("she gets one email")
    expect to_ann.lines().filter(line => not line.is_blank()) == [
      "Gym hours?",
      "This covers 7 to 22 Mar 2027, so your vote weighs 9 nights.",
      "Voting closes on Thu 4 Mar 2027, 8:00 pm Perth time.",
      "https://app.example/questions/{id}",
    ]

    expect mail_to("bo", since)[0].contains("weighs 4 nights")
      and mail_to("admin", since).is_empty()
  })
}

test "a voter who hasn't accepted is also told a way in that works for their role" {
  play(() => {
    for (id, _) in [only_invited("cy"), only_invited("di", each(:manager, :admin))] {
      set_roster(id, repeating(14, 7, "2027-03-01"))
    }

    since = checkpoint()
    id = opened(gym_hours())
    wait(1m)
    [to_cy] = mail_to("cy", since) else panic("Cy gets one email")
    expect to_cy.lines().filter(line => not line.is_blank()) == [
      "Gym hours?",
      "This covers 7 to 22 Mar 2027, so your vote weighs 9 nights.",
      "Voting closes on Thu 4 Mar 2027, 8:00 pm Perth time.",
      "https://app.example/questions/{id}",
      `You haven't chosen a password yet. To get in, enter this email address at "Forgot your password?", and we'll send you a new link:`,
      "https://app.example/forgot-password",
    ]

    expect mail_to("di", since)[0].lines().filter(line => not line.is_blank())[4..] == [
      "You haven't chosen a password yet. To get in, use the link in your invitation. If that has lapsed, ask an admin to send you a new link.",
    ]
  })
}

test "mail outlasts an outage and a restart, unless its question or its voter has gone" {
  play(() => {
    crew = sample_crew()
    set_peer("smtp", :down)
    (kept, withdrawn) = (opened(gym_hours()), opened(gym_hours()))
    signed_in("admin").send(Server.ending.withdraw(withdrawn, "Posted twice"))
    signed_in("admin").send(Server.people.set_disabled(crew.bo_id, true))
    kill()
    since = checkpoint()
    set_peer("smtp", :ok)
    start([])
    wait(20m)
    expect mail_to("ann", since).map(text => text.contains(kept)) == [true]
    expect mail_to("bo", since).is_empty()
  })
}
