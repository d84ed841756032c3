import calls { Edit }
import tasks
import test_tabs { BrowserTab, css }
import time
import server/scenarios {
  Checkpoint, TestClient, anonymous, checkpoint, kill, move_clock, set_peer, start, wait,
}
import server/two_worlds
import ../share/roster { Roster }
import ../share/samples { march_question, repeating, rotation_from, with_change }
import ./camp { Settings }
import ./ending
import ./helpers {
  id_of, invited, mail_to, mailed, only_invited, open_and_count_another, opened_by, rostered,
  send_a_new_link, set_roster, signed_in,
}
import ./main { play }
import ./people
import ./reset
import ./voting

with scenarios

// `id` is the question's, and `cy_code` is in Cy's invitation.
data MarchCamp {
  meg: TestClient,
  ann: TestClient,
  bo: TestClient,
  di: TestClient,
  cy_code: Text,
  id: Text,
}

fn bos_roster() -> Roster {
  Roster { rotations: [rotation_from("2027-03-03", [(5, 2), (4, 3)])] }
}

// Waits until a time in March on the camp's clock, such as "02T17:59".
fn wait_until(day_and_time: Str) {
  moment = time.parse("2027-03-{day_and_time}:00+08:00") else panic("that isn't a time")
  wait(moment - Clock.now())
}

// Ann, Bo, Cy and Di are on the roll, and Ann has voted. Cy is only invited, and Ed's roster came
// too late.
fn march_camp() -> MarchCamp {
  (meg, meg_id) = invited("meg", :manager)
  _ = signed_in("admin").send(Server.people.rename(meg_id, Edit.of("meg", "Meg")))
  (ann, _) = rostered("ann", repeating(14, 7, "2027-03-01"))
  (bo, _) = rostered("bo", bos_roster())
  (cy_id, cy_code) = only_invited("cy")
  set_roster(cy_id, repeating(7, 7, "2027-03-08"))
  (di, _) = rostered("di", repeating(14, 7, "2027-04-05"))
  id = opened_by(meg, march_question())
  _ = rostered("ed", repeating(14, 7, "2027-03-01"))
  ann.send(Server.voting.cast(id, 0))
  wait(1m)  // for the opening mail
  MarchCamp { meg, ann, bo, di, cy_code, id }
}

fn MarchCamp.remind(self) { @meg.send(Server.reminders.send(@id)) }

// What a manager's screen says of the latest reminder.
fn MarchCamp.line(self) -> Text { line_in(@meg.open_tab("/questions/{@id}")) }

fn line_in(tab: BrowserTab) -> Text { tab.texts(css(".reminder")).join("") }

fn MarchCamp.disable(self, name: Str) {
  @meg.send(Server.people.set_disabled(id_of(@meg, name), true))
}

fn MarchCamp.everyone_votes(self) {
  anonymous().send(Server.reset.set_password(@cy_code, "a-password"))
  for voter in [copy @bo, signed_in("cy"), copy @di] { voter.send(Server.voting.cast(@id, 1)) }
}

// A name for each mail, after long enough for one that was held up to be tried again.
fn names_mailed(since: Checkpoint) -> Text {
  mailed(since, waiting: 15m).join(" ").replace("@example.com", "")
}

test "a reminder is the opening mail again, for each of the roll who hasn't voted" {
  play(() => {
    at_first = checkpoint()
    (camp, since) = (march_camp(), checkpoint())
    camp.remind()
    expect names_mailed(since) == "bo cy di"
    for (name, nights) in [("bo", 19), ("cy", 14), ("di", 0)] {
      [.., opening, reminder] = at_first.outgoing_calls("MAIL {name}@") else panic("there are two")
      expect opening.header("subject") == "A new camp question needs your vote"
      expect reminder.header("subject") == "Reminder: a camp question needs your vote"
      expect reminder.body == opening.body and reminder.contains("weighs {nights} nights")
      expect reminder.contains("To get in") == (name == "cy")
      expect reminder.header("message-id") != opening.header("message-id")
    }
  })
}

test "the next reminder waits 24 hours, whoever sends it, and even after a restart" with test_tabs {
  play(() => {
    (camp, admin) = (march_camp(), signed_in("admin"))
    wait_until("01T18:00")
    camp.remind()
    wait(1m)
    camp.bo.send(Server.voting.cast(camp.id, 1))
    kill()
    start([])

    since = checkpoint()
    wait_until("02T17:59")
    expect admin.send(Server.reminders.send(camp.id)) fails e
      and e.message
        == "Meg sent a reminder less than 24 hours ago. The next can go on Tue 2 Mar 2027, 6:00 pm Perth time."

    wait(1m)
    admin.send(Server.reminders.send(camp.id))
    expect names_mailed(since) == "cy di"
    expect camp.line() == "Admin reminded 2 people on 2 Mar 2027"
  })
}

test "setting the clock back doesn't allow another reminder" {
  play(() => {
    (camp, since) = (march_camp(), checkpoint())
    camp.remind()
    wait(1m)
    move_clock(-each(5m, 25h))
    expect camp.remind() fails e and e.message.contains("The next can go")
    expect names_mailed(since) == "bo cy di"
  })
}

test "a refusal says so if voting closes before the next reminder could go" {
  play(() => {
    camp = march_camp()
    wait_until("04T18:00")
    camp.remind()
    expect camp.remind() fails e
      and e.message.ends_with(
        "could go on Fri 5 Mar 2027, 6:00 pm Perth time, but voting will have closed."
      )
  })
}

test "each question has its own reminders, with the weights on its own roll" {
  play(() => {
    camp = march_camp()
    set_roster(id_of(camp.meg, "bo"), with_change(bos_roster(), :leave, "2027-03-03", "2027-03-07"))
    second_id = opened_by(camp.meg, march_question())
    wait(1m)

    since = checkpoint()
    camp.remind()
    wait(1m)
    camp.meg.send(Server.reminders.send(second_id))
    expect names_mailed(since) == "ann bo bo cy cy di di ed"
    [first, second] = mail_to("bo", since) else panic("Bo gets two")
    expect first.contains("weighs 19 nights") and first.contains(camp.id)
    expect second.contains("weighs 14 nights") and second.contains(second_id)
    expect mail_to("ann", since)[0].contains(second_id)
      and mail_to("ed", since)[0].contains(second_id)
  })
}

test "of managers who press at once, one sends the reminder" {
  play(() => {
    (camp, since) = (march_camp(), checkpoint())
    managers = [copy camp.meg, signed_in("admin"), copy camp.meg]
    simulate(only: [], () => {
      replies = tasks.map_index(3, i => managers[i].post_call(Server.reminders.send(camp.id)))
      expect replies.map(reply => reply.status()).sorted() == [200, 400, 400]
    })

    expect names_mailed(since) == "bo cy di"
  })
}

type Meanwhile = nothing | withdrawn | closed | counted | di_disabled

test "a reminder that's held up is dropped once its worker has voted or left, or voting has ended"
    with test_tabs {
  play(() => {
    camp = march_camp()
    wait_until("05T12:00")
    set_peer("smtp", :down)
    camp.remind()
    wait(1m)
    meanwhile = each(Meanwhile.all)
    if meanwhile is :counted {
      camp.everyone_votes()
    } else {
      camp.bo.send(Server.voting.cast(camp.id, 1))
    }

    match meanwhile {
      :nothing => {}
      :withdrawn => camp.meg.send(Server.ending.withdraw(camp.id, "Posted twice"))
      :closed => wait_until("05T18:00")
      :counted => camp.meg.send(Server.ending.count_now(camp.id))
      :di_disabled => camp.disable("di")
    }

    kill()
    since = checkpoint()
    set_peer("smtp", :ok)
    start([])
    expect names_mailed(since) == match meanwhile {
      :nothing => "cy di"
      :di_disabled => "cy"
      :withdrawn | :closed | :counted => ""
    }

    expect camp.line() == "Meg reminded 3 people on 5 Mar 2027"
  })
}

test "a reminder replaces its question's last one, if that's still held up, and no other mail" {
  set_time_limit(2m)
  play(() => {
    camp = march_camp()
    set_peer("smtp", :down)
    second_id = opened_by(camp.meg, march_question())
    camp.remind()
    camp.meg.send(Server.reminders.send(second_id))
    wait(24h)
    camp.meg.send(Server.reminders.send(second_id))

    since = checkpoint()
    set_peer("smtp", :ok)
    expect names_mailed(since) == "ann ann bo bo bo cy cy cy di di di ed ed"
  })
}

test "nobody is reminded who is disabled, or whose invitation was withdrawn" {
  play(() => {
    (camp, since) = (march_camp(), checkpoint())
    camp.disable("bo")
    camp.meg.send(Server.people.withdraw(id_of(camp.meg, "cy")))
    camp.remind()
    expect names_mailed(since) == "di"

    // The roll still has Bo's mark, but he can vote again.
    camp.meg.send(Server.people.set_disabled(id_of(camp.meg, "bo"), false))
    wait(24h)
    camp.remind()
    expect names_mailed(since) == "bo di di"
  })
}

test "a reminder is refused if there's nobody to remind, which doesn't start the 24 hours" {
  play(() => {
    (camp, since) = (march_camp(), checkpoint())
    for voter in [copy camp.bo, copy camp.di] { voter.send(Server.voting.cast(camp.id, 1)) }
    camp.disable("cy")
    expect camp.remind() fails e and e.message.contains("nobody to remind")
    expect names_mailed(since) == ""

    camp.meg.send(Server.people.set_disabled(id_of(camp.meg, "cy"), false))
    camp.remind()
    expect names_mailed(since) == "cy"
  })
}

test "a reminder is refused once voting has ended, and from a worker or a visitor" {
  play(() => {
    camp = march_camp()
    (withdrawn, closed) =
      (opened_by(camp.meg, march_question()), opened_by(camp.meg, march_question()))
    wait(1m)
    since = checkpoint()
    expect camp.bo.send(Server.reminders.send(camp.id)) fails e and e.kind is :forbidden
    expect anonymous().send(Server.reminders.send(camp.id)) fails e and e.kind is :signed_out
    expect camp.meg.send(Server.reminders.send("nothing")) fails e and e.kind is :not_found

    camp.meg.send(Server.ending.withdraw(withdrawn, "Posted twice"))
    expect camp.meg.send(Server.reminders.send(withdrawn)) fails e
      and e.message == "That question has been withdrawn."

    camp.everyone_votes()
    camp.meg.send(Server.ending.count_now(camp.id))
    expect camp.remind() fails e and e.message == "Voting has closed."

    wait_until("05T18:00")
    expect camp.meg.send(Server.reminders.send(closed)) fails e
      and e.message == "Voting has closed."
    expect names_mailed(since) == ""
  })
}

// ## Through the page

fn press_remind(tab: BrowserTab) {
  tab.click("Send a reminder")
  tab.click("Send it")
}

test "a manager confirms a reminder, and only managers see its button and its line" with test_tabs {
  play(() => {
    (camp, since) = (march_camp(), checkpoint())
    wait_until("01T18:00")
    address: Text = "/questions/{camp.id}"
    (megs, admins) = (camp.meg.open_tab(address), signed_in("admin").open_tab(address))
    megs.click("Send a reminder")
    megs.click("Cancel")
    expect line_in(megs) == "" and camp.meg.send(Server.reminders.latest(camp.id)) is none

    press_remind(megs)
    wait(5s)
    for tab in [megs, admins] { expect line_in(tab) == "Meg reminded 3 people on 1 Mar 2027" }
    for worker in [copy camp.ann, copy camp.bo] {
      screen = worker.open_tab(address).screen()
      expect screen.contains("1 of 4 voted") and not screen.contains("remind")
      expect worker.send(Server.reminders.latest(camp.id)) fails e and e.kind is :forbidden
    }

    expect names_mailed(since) == "bo cy di"
  })
}

test "a manager whose reply is lost can press again, and nobody is mailed twice" with test_tabs {
  play(() => {
    (camp, since) = (march_camp(), checkpoint())
    tab = camp.meg.open_tab("/questions/{camp.id}")
    tab.click("Send a reminder")

    // If the page never hears back, the second press repeats the call, and gets its saved reply.
    (losses, said) = each((1, "The next can go on Tue 2 Mar 2027"), (100, "is on its way"))
    tab.set_network(:lost_reply(losses))
    tab.click("Send it")
    wait(1m)
    tab.set_network(:ok)
    press_remind(tab)
    expect tab.has_text(css("body"), said)
    wait(1m)
    expect line_in(tab) == "Meg reminded 3 people on 1 Mar 2027"
    expect names_mailed(since) == "bo cy di"
  })
}

test "a screen that was drawn before the last vote, or the withdrawal, says why it's refused"
    with test_tabs {
  play(() => {
    (camp, since) = (march_camp(), checkpoint())
    tab = camp.meg.open_tab("/questions/{camp.id}")
    tab.set_network(:late_request(10s))
    press_remind(tab)
    camp.everyone_votes()
    is_withdrawn = each(false, true)
    if is_withdrawn {
      camp.meg.send(Server.ending.withdraw(camp.id, "Posted twice"))
    }

    wait(12s)
    expect tab.is_visible(
      if is_withdrawn {
        "That question has been withdrawn."
      } else {
        "There's nobody to remind. Everyone who can vote has voted."
      }
    )

    expect tab.is_visible("Send a reminder") == not is_withdrawn
    expect line_in(tab) == "" and names_mailed(since) == ""
  })
}

test "the line's date and a refusal's time go by the camp's time zone as it's set now"
    with test_tabs {
  play(() => {
    camp = march_camp()
    was = camp.meg.send(Server.camp.settings())
    _ = camp.meg.send(Server.camp.save(Edit.of(was, Settings { ..was, zone: :sydney })))
    wait_until("01T21:30")  // in Perth
    camp.remind()
    expect camp.line() == "Meg reminded 3 people on 2 Mar 2027"
    expect camp.remind() fails e and e.message.contains("Wed 3 Mar 2027, 12:30 am Sydney time")
  })
}

test "the count leaves out those who are shut out, unless that could show who has voted"
    with test_tabs {
  play(() => {
    camp = march_camp()
    (name, is_withdrawn, said) = each(
      ("cy", true, "2 people on 1 Mar 2027"),
      ("cy", false, "2 people on 1 Mar 2027"),
      (
        "ann",
        false,
        "up to 3 people on 1 Mar 2027. An exact count could show whether someone who was disabled had voted.",
      ),
      (
        "bo",
        false,
        "up to 3 people on 1 Mar 2027. An exact count could show whether someone who was disabled had voted.",
      ),
    )

    if is_withdrawn {
      camp.meg.send(Server.people.withdraw(id_of(camp.meg, name)))
    } else {
      camp.disable(name)
    }

    camp.remind()
    expect camp.line() == "Meg reminded {said}"
  })
}

test "the count is exact if nobody has voted, whoever is disabled" with test_tabs {
  play(() => {
    var camp = march_camp()
    camp.id = opened_by(camp.meg, march_question())
    for name in ["ann", "bo", "cy", "di"] { camp.disable(name) }
    camp.remind()
    expect camp.line() == "Meg reminded 1 person on 1 Mar 2027"
  })
}

// In one world Bo is all that's left to remind, and in the other there's nobody.
test "a manager can't tell who has voted from whether a reminder is refused" {
  set_time_limit(5m)
  two_worlds.run(play, worlds => {
    (ann, ann_id) = rostered("ann", repeating(14, 7, "2027-03-01"))
    ((bo, _), admin) = (rostered("bo", bos_roster()), signed_in("admin"))
    id = opened_by(admin, march_question())
    _ = worlds.secretly_either(
      owner: bo,
      outsiders: [copy admin],
      () => ann.post_call(Server.voting.cast(id, 0)),
      () => bo.post_call(Server.voting.cast(id, 0)),
    )

    send_a_new_link(admin)
    open_and_count_another(admin, id, [ann, bo])
    admin.send(Server.people.set_disabled(ann_id, true))
    _ = admin.post_call(Server.reminders.send(id))
  })
}
