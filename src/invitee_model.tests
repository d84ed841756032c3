// Runs generated histories of one person who hasn't accepted, on the server and on a plain model of
// their links. Whatever has happened, a worker who isn't shut out has to get in by themselves.
import calls { Edit }
import server/scenarios { checkpoint, kill, start, wait }
import ../share/samples { date, gym_hours, repeating, stretch_of }
import ../share/wording { Wording }
import ./helpers { ask_for_link, links_to, only_invited, opened, set_roster, signed_in, use_link }
import ./main { play }
import ./people
import ./questions
import ./roles { Role }
import ./rosters
import ./voting

with scenarios

// No sum of these falls just on ten minutes, or on a week.
table Pause      | length: Duration {
  four_minutes   | 4m
  eleven_minutes | 11m
  four_days      | 96h
  eight_days     | 192h
}

type Step = ask | pause(Pause) | disable | enable | make(Role) | send_new_link | crash
type Steps = List<Step> where it.size <= 14

// `mailed_at` and `works_until` are for the last of the `links`. The latter is none if it was
// ended.
data Invitee {
  id: Text,
  role: Role,
  links: List<Text>,
  mailed_at: Moment,
  works_until: Moment?,
  form_mailed_at: Moment = Moment.epoch(),
  is_disabled: Bool = false,
}

fn now() -> Moment { Moment.epoch() + Duration.from_ms(checkpoint().at) }

fn Invitee.has_working_link(self) -> Bool { @works_until is some(end) and now() < end }

fn Invitee.take_step(edit self, step: Step) {
  match step {
    :ask => @ask()
    :pause(pause) => wait(pause.length)
    :disable | :enable => {
      @is_disabled = step is :disable
      signed_in("admin").send(Server.people.set_disabled(@id, @is_disabled))
      if @is_disabled { @works_until = none }
    }
    :make(role) =>
      @role = signed_in("admin").send(Server.people.set_role(@id, Edit.of(@role, role)))
    :send_new_link => {
      since = checkpoint()
      _ = signed_in("admin").post_call(Server.people.invite_again(@id))
      mailed = links_to("cy", since)
      expect mailed.size == if @is_disabled { 0 } else { 1 }
      @receive(mailed)
      if not @is_disabled { @works_until = now() + 7 * 24h }
    }
    :crash => {
      kill()
      start([])
    }
  }
}

fn Invitee.ask(edit self) {
  // A manager or an admin is only sent a link in place of one that works, and gets no more time.
  is_due = if @role is :worker {
    not @is_disabled and now() >= @form_mailed_at + 10m
  } else {
    @has_working_link() and now() >= @mailed_at + 10m
  }

  mailed = ask_for_link("cy")
  expect mailed.size == if is_due { 1 } else { 0 }
  @receive(mailed)
  if is_due { @form_mailed_at = now() }
  if is_due and @role is :worker { @works_until = now() + 7 * 24h }
}

fn Invitee.receive(edit self, mailed: [Text]) {
  @links.extend(mailed)
  if not mailed.is_empty() { @mailed_at = now() }
}

fn compare(role: Role, steps: [Step], asks_last: Bool) {
  play(() => {
    (id, link) = only_invited("cy", role)
    var cy = Invitee { id, role, links: [link], mailed_at: now(), works_until: now() + 7 * 24h }
    roster = repeating(14, 7, "2027-12-01")
    set_roster(id, roster)
    december = stretch_of("2027-12-01", "2027-12-31")
    question = opened(Wording { ..gym_hours(), dates: december, closing_day: date("2027-12-01") })

    for step in steps { cy.take_step(step) }
    if asks_last {
      wait(11m)
      cy.ask()
    }

    for earlier in cy.links[..cy.links.size - 1] { expect not use_link(earlier) }
    is_in = use_link(cy.links[cy.links.size - 1])
    expect is_in == cy.has_working_link()
    if asks_last and cy.role is :worker { expect is_in == not cy.is_disabled }
    if is_in { signed_in("cy").send(Server.voting.cast(question, 0)) }

    admin = signed_in("admin")
    expect admin.send(Server.people.list()).map(it => (it.name, it.role, it.is_disabled))
      == [("Admin", :admin, false), ("cy", cy.role, cy.is_disabled)]
    expect admin.send(Server.rosters.one(id)).roster == roster
    expect admin.send(Server.questions.roll(question)).map(line => line.nights) == [24]
  })
}

test "an invitee's links agree with a plain model" (role: Role, steps: Steps, asks_last: Bool) {
  set_time_limit(5m)
  compare(role, steps, asks_last)
}

test "an invitee's links agree with the model whatever is done between two requests" {
  set_time_limit(5m)
  between: List<Step> = each(
    [],
    [:crash],
    [:disable],
    [:disable, :enable],
    [:make(:worker)],
    [:make(:admin)],
    [:send_new_link],
  )
  first: List<Step> = [:pause(each(:four_days, :eight_days)), :ask]
  last: List<Step> = [:pause(each(:four_minutes, :eleven_minutes)), :ask, :pause(:four_days)]
  compare(each(:worker, :manager), first + between + last, false)
}
