import calls { Edit }
import tasks
import time { TimeOfDay }
import server/scenarios {
  Checkpoint, TestClient, anonymous, checkpoint, kill, move_clock, set_peer, start, wait,
}
import ../share/roster { Roster, date, repeating, rotation_from, stretch_of, with_change }
import ../share/wording { Wording }
import ./account { signed_in }
import ./drafts { gym_hours }
import ./ending
import ./main { play }
import ./opening { opened_by }
import ./people { id_of, invited, only_invited }
import ./reset
import ./rosters { rostered, set_roster }
import ./voting

with scenarios

// `id` is the question's, and `cy_code` is in Cy's invitation.
data Camp {
  meg: TestClient,
  ann: TestClient,
  bo: TestClient,
  di: TestClient,
  cy_code: Text,
  id: Text,
}

fn march_question() -> Wording {
  Wording {
    ..gym_hours(),
    dates: stretch_of("2027-03-01", "2027-03-31"),
    closing_day: date("2027-03-05"),
    closing_time: TimeOfDay { hour: 18, minute: 0, second: 0, ms: 0 },
  }
}

fn bos_roster() -> Roster {
  Roster { rotations: [rotation_from("2027-03-03", [(5, 2), (4, 3)])] }
}

// Waits until a time in March on the camp's clock, such as "02T17:59".
fn wait_until(day_and_time: Str) {
  moment = time.parse("2027-03-{day_and_time}:00+08:00") else panic("that isn't a time")
  wait(moment - Clock.now())
}

// Ann, Bo, Cy and Di are on the roll, and Ann has voted. Cy is only invited, and Ed's roster came
// too late.
fn march_camp() -> Camp {
  (meg, meg_id) = invited("meg", :manager)
  _ = signed_in("admin").send(Server.people.rename(meg_id, Edit.of("meg", "Meg")))
  (ann, _) = rostered("ann", repeating(14, 7, "2027-03-01"))
  (bo, _) = rostered("bo", bos_roster())
  (cy_id, cy_code) = only_invited("cy")
  set_roster(cy_id, repeating(7, 7, "2027-03-08"))
  (di, _) = rostered("di", repeating(14, 7, "2027-04-05"))
  id = opened_by(meg, march_question())
  _ = rostered("ed", repeating(14, 7, "2027-03-01"))
  ann.send(Server.voting.cast(id, 0))
  wait(1m)  // for the opening mail
  Camp { meg, ann, bo, di, cy_code, id }
}

fn Camp.remind(self) { @meg.send(Server.reminders.send(@id)) }

fn Camp.disable(self, name: Str) {
  @meg.send(Server.people.set_disabled(id_of(@meg, name), true))
}

fn Camp.everyone_votes(self) {
  anonymous().send(Server.reset.set_password(@cy_code, "a-password"))
  for voter in [copy @bo, signed_in("cy"), copy @di] { voter.send(Server.voting.cast(@id, 1)) }
}

fn mail_to(name: Str, since: Checkpoint) -> List<Text> {
  since.outgoing_calls("MAIL {name}@example.com").map(call => call.body)
}

// Waits for the mail, and returns a name for each one.
fn mailed(since: Checkpoint) -> Text {
  wait(15m)
  names = ["admin", "meg", "ann", "bo", "cy", "di", "ed"]
  names.flat_map(name => mail_to(name, since).map(_ => Text(name))).join(" ")
}

test "a reminder is the opening mail again, for each of the roll who hasn't voted" {
  play(() => {
    at_first = checkpoint()
    (camp, since) = (march_camp(), checkpoint())
    camp.remind()
    expect mailed(since) == "bo cy di"
    for (name, nights) in [("bo", 19), ("cy", 14), ("di", 0)] {
      [.., opening, reminder] = at_first.outgoing_calls("MAIL {name}@") else panic("there are two")
      expect opening.header("subject") == "A new camp question needs your vote"
      expect reminder.header("subject") == "Reminder: a camp question needs your vote"
      expect reminder.body == opening.body and reminder.contains("weighs {nights} nights")
      expect reminder.contains("To get in") == (name == "cy")
      expect reminder.header("message-id") != opening.header("message-id")
    }
  })
}

test "the next reminder waits 24 hours, whoever sends it, and even after a restart" {
  play(() => {
    (camp, admin) = (march_camp(), signed_in("admin"))
    wait_until("01T18:00")
    camp.remind()
    wait(1m)
    camp.bo.send(Server.voting.cast(camp.id, 1))
    kill()
    start([])

    since = checkpoint()
    wait_until("02T17:59")
    expect admin.send(Server.reminders.send(camp.id)) fails e
      and e.message
        == "Meg sent a reminder less than 24 hours ago. The next can go on Tue 2 Mar 2027, 6:00 pm Perth time."

    wait(1m)
    admin.send(Server.reminders.send(camp.id))
    expect mailed(since) == "cy di"
  })
}

test "setting the clock back doesn't allow another reminder" {
  play(() => {
    (camp, since) = (march_camp(), checkpoint())
    camp.remind()
    wait(1m)
    move_clock(-each(5m, 25h))
    expect camp.remind() fails e and e.message.contains("The next can go")
    expect mailed(since) == "bo cy di"
  })
}

test "a refusal says so if voting closes before the next reminder could go" {
  play(() => {
    camp = march_camp()
    wait_until("04T18:00")
    camp.remind()
    expect camp.remind() fails e
      and e.message.ends_with(
        "could go on Fri 5 Mar 2027, 6:00 pm Perth time, but voting will have closed."
      )
  })
}

test "each question has its own reminders, with the weights on its own roll" {
  play(() => {
    camp = march_camp()
    set_roster(id_of(camp.meg, "bo"), with_change(bos_roster(), :leave, "2027-03-03", "2027-03-07"))
    second_id = opened_by(camp.meg, march_question())
    wait(1m)

    since = checkpoint()
    camp.remind()
    wait(1m)
    camp.meg.send(Server.reminders.send(second_id))
    expect mailed(since) == "ann bo bo cy cy di di ed"
    [first, second] = mail_to("bo", since) else panic("Bo gets two")
    expect first.contains("weighs 19 nights") and first.contains(camp.id)
    expect second.contains("weighs 14 nights") and second.contains(second_id)
    expect mail_to("ann", since)[0].contains(second_id)
      and mail_to("ed", since)[0].contains(second_id)
  })
}

test "of managers who press at once, one sends the reminder" {
  play(() => {
    (camp, since) = (march_camp(), checkpoint())
    managers = [copy camp.meg, signed_in("admin"), copy camp.meg]
    simulate(only: [], () => {
      replies = tasks.map_index(3, i => managers[i].post_call(Server.reminders.send(camp.id)))
      expect replies.map(reply => reply.status()).sorted() == [200, 400, 400]
    })

    expect mailed(since) == "bo cy di"
  })
}

type Meanwhile = nothing | withdrawn | closed | counted | di_disabled

test "a reminder that's held up is dropped once its worker has voted or left, or voting has ended" {
  play(() => {
    camp = march_camp()
    wait_until("05T12:00")
    set_peer("smtp", :down)
    camp.remind()
    wait(1m)
    meanwhile = each(Meanwhile.all)
    if meanwhile is :counted {
      camp.everyone_votes()
    } else {
      camp.bo.send(Server.voting.cast(camp.id, 1))
    }

    match meanwhile {
      :nothing => {}
      :withdrawn => camp.meg.send(Server.ending.withdraw(camp.id, "Posted twice"))
      :closed => wait_until("05T18:00")
      :counted => camp.meg.send(Server.ending.count_now(camp.id))
      :di_disabled => camp.disable("di")
    }

    kill()
    since = checkpoint()
    set_peer("smtp", :ok)
    start([])
    expect mailed(since) == match meanwhile {
      :nothing => "cy di"
      :di_disabled => "cy"
      :withdrawn | :closed | :counted => ""
    }
  })
}

test "a reminder replaces its question's last one, if that's still held up, and no other mail" {
  set_time_limit(2m)
  play(() => {
    camp = march_camp()
    set_peer("smtp", :down)
    second_id = opened_by(camp.meg, march_question())
    camp.remind()
    camp.meg.send(Server.reminders.send(second_id))
    wait(24h)
    camp.meg.send(Server.reminders.send(second_id))

    since = checkpoint()
    set_peer("smtp", :ok)
    expect mailed(since) == "ann ann bo bo bo cy cy cy di di di ed ed"
  })
}

test "nobody is reminded who is disabled, or whose invitation was withdrawn" {
  play(() => {
    (camp, since) = (march_camp(), checkpoint())
    camp.disable("bo")
    camp.meg.send(Server.people.withdraw(id_of(camp.meg, "cy")))
    camp.remind()
    expect mailed(since) == "di"

    // The roll still has Bo's mark, but he can vote again.
    camp.meg.send(Server.people.set_disabled(id_of(camp.meg, "bo"), false))
    wait(24h)
    camp.remind()
    expect mailed(since) == "bo di di"
  })
}

test "a reminder is refused if there's nobody to remind, which doesn't start the 24 hours" {
  play(() => {
    (camp, since) = (march_camp(), checkpoint())
    for voter in [copy camp.bo, copy camp.di] { voter.send(Server.voting.cast(camp.id, 1)) }
    camp.disable("cy")
    expect camp.remind() fails e and e.message.contains("nobody to remind")
    expect mailed(since) == ""

    camp.meg.send(Server.people.set_disabled(id_of(camp.meg, "cy"), false))
    camp.remind()
    expect mailed(since) == "cy"
  })
}

test "a reminder is refused once voting has ended, and from a worker or a visitor" {
  play(() => {
    camp = march_camp()
    (withdrawn, closed) =
      (opened_by(camp.meg, march_question()), opened_by(camp.meg, march_question()))
    wait(1m)
    since = checkpoint()
    expect camp.bo.send(Server.reminders.send(camp.id)) fails e and e.kind is :forbidden
    expect anonymous().send(Server.reminders.send(camp.id)) fails e and e.kind is :signed_out
    expect camp.meg.send(Server.reminders.send("nothing")) fails e and e.kind is :not_found

    camp.meg.send(Server.ending.withdraw(withdrawn, "Posted twice"))
    expect camp.meg.send(Server.reminders.send(withdrawn)) fails e
      and e.message == "That question has been withdrawn."

    camp.everyone_votes()
    camp.meg.send(Server.ending.count_now(camp.id))
    expect camp.remind() fails e and e.message == "Voting has closed."

    wait_until("05T18:00")
    expect camp.meg.send(Server.reminders.send(closed)) fails e
      and e.message == "Voting has closed."
    expect mailed(since) == ""
  })
}
