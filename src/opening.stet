// Opening a question, which is the one moment when rosters are turned into weights.
import calls { Seen }
import server/backend { Now, Staff, Tx }
import ../share/camp_zone { CampZone }
import ../share/stretch { Stretch }
import ../share/wording { Wording, look_different }
import ./account
import ./camp_clock
import ./drafts
import ./notices
import ./state { Question, State, Voter }

pub data Weight { key id: Text, name: Text, nights: Int }

// All that opening a draft would fix. The page passes this back, so that a manager can't fix
// weights that they haven't seen.
pub data Plan { id: Text, wording: Wording, closes_at: Moment, zone: CampZone, roll: List<Weight> }

// `left_out` names those who have no roster, and `obstacle` says why it can't be opened yet.
pub data Preview { plan: Plan, left_out: List<Text>, has_begun: Bool, obstacle: Text? }

export query preview(_: Staff, db: State, now: Now, id: Text) -> Preview {
  plan = plan_for(db, id)
  left_out = db.names.all().keys().filter(it => not db.rosters.has(it) and not db.disabled.has(it))
  Preview {
    plan,
    left_out: left_out.map(it => account.name_of(db, it)).sorted(),
    has_begun: plan.wording.dates.first < camp_clock.today(db.camp_zone, now),
    obstacle: obstacle_to(plan, now),
  }
}

// The question keeps its draft's id.
export mutation open(_: Staff, edit db: State, edit tx: Tx, seen: Seen<Plan>) {
  // What's fixed is what the manager was shown.
  claim if succeeds {
    db.questions.row(seen.value.id) is some(it)
      and (it.wording, it.closes_at, it.zone)
        == (seen.value.wording, seen.value.closes_at, seen.value.zone)
  }

  id = seen.value.id
  plan = plan_for(db, id)
  seen.check_unchanged(
    plan,
    message: "The draft or the weights have changed. Check them, and press again.",
  )
  if obstacle_to(plan, tx.now) is some(reason) { fail calls.invalid(reason) }

  db.drafts.remove(id)
  db.questions.insert(id, Question {
    wording: plan.wording,
    opened_by: account.name_of(db, tx.user_id),
    opened_at: tx.now,
    closes_at: plan.closes_at,
    zone: plan.zone,
  })

  fix_roll(edit db, id, plan.wording.dates)
  for weight in plan.roll { notices.queue(edit tx, id, weight.id) }
}

fn fix_roll(edit db: State, question_id: Str, dates: Stretch) {
  ids = db.rosters.all().keys()
  for done, id in ids {
    invariant every i in 0..done {
      db.disabled.row(ids[i]) is not none or db.voters.row((question_id, ids[i])) is not none
    }

    if weigh(db, id, dates) is some(voter) { db.voters.put((question_id, id), voter) }
  }
}

fn plan_for(db: State, id: Str) -> Plan {
  wording = drafts.find(db, id).wording
  closes_at = camp_clock.moment_at(db.camp_zone, wording.closing_day, wording.closing_time)
  roll = db.rosters.all().keys().filter_map(voter_id => {
    voter = try weigh(db, voter_id, wording.dates)
    Weight { id: voter_id, name: voter.name, nights: voter.nights }
  })

  Plan { id, wording, closes_at, zone: db.camp_zone, roll }
}

// Returns none for someone who doesn't belong on the roll.
fn weigh(db: State, id: Str, dates: Stretch) -> Voter? {
  if db.disabled.has(id) { return none }
  roster = (try db.rosters.get(id)).roster
  Voter { name: account.name_of(db, id), roster, nights: roster.nights_within(dates) }
}

fn obstacle_to(plan: Plan, now: Moment) -> Text? {
  if plan.closes_at <= now { return "Its closing time has passed. Choose a later one." }
  if not look_different(plan.wording.options) {
    return "Two of its options look the same. Change or remove one."
  }

  if plan.roll.all(weight => weight.nights == 0) {
    return "Nobody is rostered for any of these nights. Check the dates, or record some rosters."
  }

  none
}
