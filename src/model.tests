// Runs generated histories on the server and on a plain model of the rules, with real accounts,
// closing times and crashes, which the proofs take on trust.
import server/scenarios { TestClient, checkpoint, kill, start, wait }
import ../share/roster { Roster }
import ../share/samples { date, gym_hours, with_change }
import ../share/wording { Wording }
import ./drafts
import ./ending
import ./helpers { invited, preview_of, seen_plan, set_roster, signed_in }
import ./import_plan { Plan }
import ./main { play }
import ./opening
import ./people
import ./questions
import ./reminders
import ./rosters
import ./spreadsheet
import ./voting

with scenarios

type Worker = ann | bo | cy
type Nights = Int where 0 <= it <= 9
type Choice = Int where 0 <= it <= 2

// `back` picks a question, counting from the newest.
type Back = Int where 0 <= it <= 1

type Step =
  | roster(Worker, Nights?)
  | preview(left_out: Worker, nights: Nights?)
  | confirm
  | open
  | cast(Worker, Back, Choice)
  | all_cast(Back, Choice)
  | disable(Worker)
  | enable(Worker)
  | count_now(Back)
  | withdraw(Back)
  | remind(Back)
  | sleep_a_day
  | crash

type Steps = List<Step> where it.size <= 20

type Phase = open | counted | withdrawn

data Poll {
  id: Text,
  closing_day: Int,
  weights: Map<Worker, Int>,
  choices: Map<Worker, Int> = Map(),
  revisions: Map<Worker, Int> = Map(),
  marked: Set<Worker> = Set(),
  phase: Phase = :open,
  reminded: Reminded? = none,
}

data Reminded { day: Int, people: Int, is_exact: Bool }

// A preview of a sheet that gives `nights` to each of `workers`. `shown` is how they stood then.
data Import {
  plan: Plan = [],
  workers: List<Worker> = [],
  nights: Nights? = none,
  shown: List<Text> = [],
}

data Model {
  admin: TestClient,
  workers: List<(TestClient, Text)>,
  nights: Map<Worker, Int> = Map(),
  disabled: Set<Worker> = Set(),
  polls: List<Poll> = [],
  previewed: Import = Import {},
  today: Int = 1,  // in March, at about 5 pm
}

// A roster with this many nights in the dates of `gym_hours`, which begin on 7 March.
fn roster_with(nights: Int) -> Roster {
  with_change(Roster {}, :extra, "2027-03-01", "2027-03-{(6 + nights).zero_pad(2)}")
}

fn Model.take_step(edit self, step: Step) {
  match step {
    :roster(worker, nights) => {
      set_roster(@workers[Int(worker)].1, nights.map(it => roster_with(it)) else Roster {})
      if nights is some(it) { @nights[worker] = it } else { _ = @nights.swap_remove(worker) }
    }
    :preview(left_out, nights) => @preview(Worker.all.filter(it => it != left_out), nights)
    :confirm => @confirm()
    :open => @open()
    :cast(worker, back, choice) => @cast(worker, back, choice)
    :all_cast(back, choice) => for worker in Worker.all { @cast(worker, back, choice) }
    :disable(worker) => {
      @admin.send(Server.people.set_disabled(@workers[Int(worker)].1, true))
      @disabled.add(worker)
      for edit poll in @polls {
        if poll.phase is :open and poll.weights.has(worker) { poll.marked.add(worker) }
      }
    }
    :enable(worker) => {
      @admin.send(Server.people.set_disabled(@workers[Int(worker)].1, false))
      @workers[Int(worker)].0 = signed_in(worker.name)
      _ = @disabled.swap_remove(worker)
    }
    :count_now(back) => {
      edit poll = @polls[max(0, @polls.size - 1 - back)]
      may = poll.phase is :open and poll.weights.all((worker, _) => poll.choices.has(worker))
      expect (@admin.post_call(Server.ending.count_now(poll.id)).status() == 200) == may
      if may { poll.phase = :counted }
    }
    :withdraw(back) => {
      edit poll = @polls[max(0, @polls.size - 1 - back)]
      may = poll.phase is :open
      expect (@admin.post_call(Server.ending.withdraw(poll.id, "No")).status() == 200) == may
      if may { poll.phase = :withdrawn }
    }
    :remind(back) => @remind(back)
    :sleep_a_day => {
      wait(24h)
      @today += 1
      for edit poll in @polls {
        if poll.phase is :open and poll.closing_day < @today { poll.phase = :counted }
      }
    }
    :crash => {
      kill()
      start([])
    }
  }
}

fn Model.standing(self, worker: Worker) -> Text {
  if @disabled.has(worker) { "disabled" } else { "{@nights.get(worker) else -1}" }
}

fn Model.preview(edit self, workers: List<Worker>, nights: Nights?) {
  cell = nights.map(it => "1/3/2027 to {6 + it}/3/2027") else ""
  rows = workers.map(worker => "{worker.name}@example.com,{cell}")
  plan = preview_of(@admin, "Email,Extra nights\n{rows.join("\n")}").plan
  @previewed = Import { plan, workers, nights, shown: workers.map(it => @standing(it)) }
}

fn Model.confirm(edit self) {
  Import { plan, workers, nights, shown } = copy @previewed
  may = workers.map(it => @standing(it)) == shown
  expect (@admin.post_call(Server.spreadsheet.confirm(plan)).status() == 200) == may
  for worker in workers {
    if not may or @disabled.has(worker) { continue }
    if nights is some(it) { @nights[worker] = it } else { _ = @nights.swap_remove(worker) }
  }

  for worker in Worker.all {
    roster = @admin.send(Server.rosters.one(@workers[Int(worker)].1)).roster
    expect roster.changes.map(change => change.dates.last.day - 6).first() == @nights.get(worker)
  }
}

// Voting closes at 8 pm tomorrow.
fn Model.open(edit self) {
  closing_day = @today + 1
  wording = Wording { ..gym_hours(), closing_day: date("2027-03-{closing_day.zero_pad(2)}") }
  id = @admin.send(Server.drafts.add(wording))
  var weights = copy @nights
  weights.retain((worker, _) => not @disabled.has(worker))
  may = weights.any((_, nights) => nights > 0)
  expect (@admin.post_call(Server.opening.open(seen_plan(@admin, id))).status() == 200) == may
  if may { @polls.push(Poll { id, closing_day, weights }) }
}

fn Model.cast(edit self, worker: Worker, back: Back, choice: Choice) {
  edit poll = @polls[max(0, @polls.size - 1 - back)]
  may = poll.phase is :open and poll.weights.has(worker) and not @disabled.has(worker)
  replacing = poll.revisions.get(worker) else 0
  casting = Server.voting.cast(poll.id, choice, replacing: replacing)
  expect (@workers[Int(worker)].0.post_call(casting).status() == 200) == may
  if may {
    poll.choices[worker] = choice
    poll.revisions[worker] = replacing + 1
  }
}

fn Model.remind(edit self, back: Back) {
  edit poll = @polls[max(0, @polls.size - 1 - back)]
  roll = Worker.all.filter(it => poll.weights.has(it))
  enabled = roll.filter(it => not @disabled.has(it))

  // A manager only knows the turnout, so the count has to fit whichever of the roll that is.
  var groups: List<List<Worker>> = [[]]
  for worker in roll { groups += groups.map(group => group + [worker]) }
  counts = groups
    .filter(voted => voted.size == poll.choices.size)
    .map(voted => enabled.count(it => not voted.has(it)))
  people = counts.max() else panic("the true voters are one such group")
  may = poll.phase is :open and people > 0 and poll.reminded?.day != @today

  wait(10s)  // for any opening mail
  since = checkpoint()
  expect (@admin.post_call(Server.reminders.send(poll.id)).status() == 200) == may
  wait(10s)
  for worker in Worker.all {
    is_due = may and enabled.has(worker) and not poll.choices.has(worker)
    expect since.outgoing_calls("MAIL {worker.name}@").size == if is_due { 1 } else { 0 }
  }

  if may {
    poll.reminded = Reminded { day: @today, people, is_exact: counts.min() == people }
  }
}

fn Model.check(self, poll: Poll) {
  roll = @admin.send(Server.questions.roll(poll.id))
  expect roll.map(line => (line.name, line.nights, line.standing is :disabled(_))).sorted()
    == poll.weights
      .map((worker, nights) => (Text(worker.name), nights, poll.marked.has(worker)))
      .sorted()

  latest = @admin.send(Server.reminders.latest(poll.id))
  expect latest.map(it => Reminded { day: it.day.day, people: it.people, is_exact: it.is_exact })
    == poll.reminded

  var totals = List.filled(3, (0, 0))
  for worker, choice in poll.choices {
    totals[choice].0 += poll.weights[worker]
    totals[choice].1 += 1
  }

  match @admin.send(Server.questions.one(poll.id)).stage {
    :open => expect poll.phase is :open
    :withdrawn(_, _) => expect poll.phase is :withdrawn
    :counted(shown) =>
      expect poll.phase is :counted and shown.map(it => (it.nights, it.heads)) == totals
  }
}

fn compare(steps: [Step]) {
  play(() => {
    var model = Model { admin: signed_in("admin"), workers: Worker.all.map(it => invited(it.name)) }
    first_steps: List<Step> = [:roster(:ann, 9), :roster(:bo, 4), :open, :preview(:ann, 4)]
    last_steps: List<Step> = [:confirm, :remind(0), :sleep_a_day, :sleep_a_day]
    for step in first_steps + steps + last_steps {
      model.take_step(step)
      for poll in model.polls { model.check(poll) }
    }

    listed = model.admin.send(Server.questions.list(1))
    expect listed.open.is_empty() and listed.past.size == min(model.polls.size, 10)
  })
}

test "the server agrees with a plain model of the rules" (steps: Steps) {
  set_time_limit(5m)
  compare(steps)
}

test "the server agrees with the model when two questions overlap and much changes between them" {
  compare([
    :cast(:ann, 0, 0),
    :roster(:cy, 7),
    :roster(:ann, 2),
    :disable(:bo),
    :sleep_a_day,
    :open,
    :enable(:bo),
    :all_cast(0, 2),
    :cast(:bo, 1, 1),
    :crash,
    :count_now(0),
    :roster(:bo, none),
    :sleep_a_day,
    :withdraw(1),
    :cast(:ann, 1, 2),
  ])
}

test "the server agrees with the model when rosters are imported while voting is open" {
  compare([
    :cast(:ann, 0, 1),
    :preview(:bo, 2),
    :roster(:bo, 6),
    :crash,
    :confirm,
    :confirm,
    :open,
    :disable(:ann),
    :preview(:cy, none),
    :enable(:ann),
    :confirm,
    :disable(:ann),
    :confirm,
    :all_cast(1, 2),
    :open,
  ])
}

test "the server agrees with the model when reminders are sent as people vote and are disabled" {
  compare([
    :remind(0),
    :roster(:cy, 0),
    :open,
    :cast(:bo, 0, 1),
    :disable(each(Worker.all)),
    :remind(0),
    :crash,
    :remind(1),
    :all_cast(1, 0),
    :cast(:ann, 0, 2),
    :sleep_a_day,
    :remind(1),
    :remind(0),
  ])
}
