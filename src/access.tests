import calls { Edit, Seen }
import server/access_test { Customer }
import server/scenarios { anonymous }
import server/two_worlds
import ../share/roster { Roster }
import ../share/samples { gym_hours, repeating }
import ../share/wording { Wording }
import ./drafts
import ./ending
import ./helpers { edited, id_of, invited, opened, rostered, seen_plan, signed_in }
import ./main { play }
import ./opening
import ./people
import ./reminders
import ./rosters
import ./voting

// This fails if a user can see or change what's another's, or use what's only for staff. It finds
// each export by itself, so only what's meant to be shared is listed here.
test "each route keeps users apart" with scenarios {
  set_time_limit(5m)
  access_test.run(play_with_rosters, set_up_users, [
    :shared("/_calls/account/join"),
    :shared("/_calls/reset/*"),
    :shared("/_calls/camp/settings"),
    :shared("/_calls/camp/today"),
    :shared("/_calls/questions/*"),
    :shared_input("/_calls/voting/cast", "question_id"),
  ])
}

// The test above lets a `:shared` route send anything. This one plays a scene twice, changing only
// a secret, and fails if any route then sends an outsider something different. results.tests
// does the same for ballots.
test "only managers can tell what a worker's email address is" with scenarios {
  set_time_limit(5m)
  two_worlds.run(play, worlds => {
    (admin, (bo, _)) = (signed_in("admin"), rostered("bo", repeating(14, 7, "2027-03-01")))
    _ = worlds.secretly_either(
      owner: admin,
      outsiders: [bo, anonymous()],
      () => admin.post_call(Server.people.invite("Ann", "ann@example.com", :worker)),
      () => admin.post_call(Server.people.invite("Ann", "amy@example.com", :worker)),
    )

    // These are the calls that `two_worlds` can't make up for itself.
    id = admin.send(Server.drafts.add(gym_hours()))
    (draft, plan) = (Seen.of(admin.send(Server.drafts.one(id))), seen_plan(admin, id))
    [invitee] =
      admin.send(Server.people.list()).filter(it => it.is_invited) else panic("that's Ann")
    for outsider in [bo, anonymous()] {
      expect outsider.send(Server.drafts.add(gym_hours())) fails _
      expect outsider.send(Server.drafts.update(id, Edit.of(gym_hours(), gym_hours()))) fails _
      expect outsider.send(Server.drafts.delete(draft)) fails _
      expect outsider.send(Server.opening.open(plan)) fails _
      expect outsider.send(Server.people.invite_again(invitee.id)) fails _
    }

    admin.send(Server.opening.open(plan))
    bo.send(Server.voting.cast(id, 0))
    for outsider in [bo, anonymous()] {
      expect outsider.send(Server.ending.count_now(id)) fails _
      expect outsider.send(Server.ending.withdraw(id, "No")) fails _
      expect outsider.send(Server.reminders.send(id)) fails _
    }
  })
}

test "a worker can't tell what's on someone else's roster, beyond their weight" with scenarios {
  set_time_limit(5m)
  two_worlds.run(play, worlds => {
    (admin, (ann, id), (bo, _)) = (signed_in("admin"), invited("ann"), invited("bo"))

    // Each of these has 7 nights in the question's dates.
    (early, late) = (repeating(7, 21, "2027-03-07"), repeating(7, 21, "2027-03-14"))
    _ = worlds.secretly_either(
      owner: ann,
      outsiders: [bo, anonymous()],
      () => admin.post_call(Server.rosters.save(id, edited(Roster {}, early))),
      () => admin.post_call(Server.rosters.save(id, edited(Roster {}, late))),
    )

    _ = opened(gym_hours())
  })
}

// List what a lower role may use after `except`, so that a route that's added later is refused too.
const only_for_admins = """
  /_calls/people/* except /_calls/people/list /_calls/people/invite /_calls/people/withdraw
  /_calls/people/set_disabled /_calls/people/rename /_calls/people/invite_again
  """

// Every roster is recorded before either user is set up, so that both open questions with one roll.
fn play_with_rosters(scene: fn()) {
  play(() => {
    for name in access_test.names {
      for member in [Text(name), "left-{name}"] {
        _ = rostered(member, repeating(14, 7, "2027-03-01"))
      }
    }

    scene()
  })
}

// This is called for each of two users, on one server. If the test can't make an export work, it
// prints a line to add here, and a release waits for that.
fn set_up_users(name: Str) -> Customer {
  (user, leaver, admin) = (signed_in(name), signed_in("left-{name}"), signed_in("admin"))
  ((clerk, _), (signed_out, _)) = (invited("clerk-{name}", :manager), invited("old-{name}"))
  expect signed_out.post("/_calls/sign_out", "").status() == 204

  change = edited(repeating(14, 7, "2027-03-01"), repeating(8, 6, "2027-03-01"))
  _ = clerk.send(Server.rosters.save(id_of(admin, name), change))
  _ = clerk.send(Server.drafts.add(Wording { ..gym_hours(), details: "A draft for {name}" }))
  user.send(Server.voting.cast(opened(gym_hours()), 1))
  disabling = Server.people.set_disabled(id_of(admin, "left-{name}"), true)
  Customer {
    people: [user],
    staff: [copy admin, copy clerk],  // They may see every user's roster.
    staff_only: [
      "/_calls/people/* /_calls/camp/save /_calls/drafts/* /_calls/opening/* /_calls/ending/*",
      "/_calls/rosters/* except /_calls/rosters/mine",
      "/_calls/spreadsheet/* /_calls/reminders/*",
    ],
    refused: [(signed_out, "/_calls/account/my_name"), (clerk, only_for_admins)],
    leavers: [(leaver, admin.new_call(disabling))],
  }
}
