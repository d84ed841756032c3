// The questions that have been opened, as everyone in the camp sees them.
import server/backend { User }
import ../share/camp_zone { CampZone }
import ../share/roster { Roster }
import ../share/roster_spec { rostered_nights }
import ../share/stretch { Stretch }
import ../share/tally { Total }
import ../share/wording { Wording }
import ./access
import ./result_spec { choice_of, is_result, revision_of }
import ./state { Question, ShutOut, State }

// The reader's own line of a roll. `roster` is theirs as it was when the question opened, and
// `nights_now` is what today's roster would give instead. `revision` is their ballot's, or 0.
pub data MyPlace { nights: Int, roster: Roster, nights_now: Int, choice: Int?, revision: Int }

pub type Stage = open | counted(totals: List<Total>) | withdrawn(by: Text, reason: Text)

pub data Posted {
  key id: Text,
  wording: Wording,
  opened_by: Text,
  opened_at: Moment,
  closes_at: Moment,
  zone: CampZone,
  ends_at: Moment,  // earlier than `closes_at` if it was withdrawn or counted early
  stage: Stage,
  roll_size: Int,
  turnout: Int,
  mine: MyPlace?,
}

// Whether a manager closed a voter's account while voting was open.
pub type Standing = free_to_vote | disabled(at: Moment) | uninvited(at: Moment)

pub data RollLine { key id: Text, name: Text, nights: Int, standing: Standing }

// `open` has all the open questions, and `past` has one page of the rest.
pub data Listed { open: List<Posted>, past: List<Posted>, page: Size, page_count: Size }

// What a reader is sent about a question agrees with what's saved. This has to cover every field,
// since the proofs in secrecy.stet rest on it.
pub spec fn is_faithful(shown: Posted, db: State, reader_id: Str) -> Bool {
  opaque

  question = db.questions.row(shown.id) else return false
  has_right_stage = match question.ending {
    none => shown.stage is :open
    some(:withdrawn(_, by, reason)) => shown.stage == :withdrawn(by, reason)
    some(:counted_early(_)) | some(:on_time) =>
      shown.stage is :counted(totals) and is_result(db, shown.id, totals)
  }

  has_right_stage
    and identical(shown.wording, question.wording)
    and (shown.opened_by, shown.opened_at) == (question.opened_by, question.opened_at)
    and (shown.closes_at, shown.zone) == (question.closes_at, question.zone)
    and shown.ends_at == question.ends_at()
    and shown.roll_size == db.voters.count_in(:under(shown.id))
    and shown.turnout == db.ballots.count_in(:under(shown.id))
    and is_own_place(shown.mine, db, (shown.id, reader_id), question.wording.dates)
}

spec fn is_own_place(shown: MyPlace?, db: State, key: (Text, Text), dates: Stretch) -> Bool {
  voter = db.voters.row(key) else return shown is none
  mine = shown else return false
  mine.nights == voter.nights
    and identical(mine.roster, voter.roster)
    and mine.nights_now == rostered_nights(db.rosters.row(key.1)?.roster else Roster {}, dates)
    and if db.is_valid() {
      mine.choice == choice_of(db, key) and mine.revision == revision_of(db, key)
    }
}

const page_size = 10

// Puts the soonest to close first, and the latest to have ended.
export query list(user: User, db: State, wanted_page: Int) -> Listed {
  claim succeeds and every shown in result.open { is_faithful(shown, db, user.id) }
  claim succeeds and every shown in result.past { is_faithful(shown, db, user.id) }

  by_end = db.questions.all().to_list().sorted_by(((_, question)) => question.ends_at())
  open = by_end.filter(((_, question)) => question.ending is none)
  past = by_end.filter(((_, question)) => question.ending is not none).reversed()
  page_count = max(1, past.size.ceil_div(page_size))
  page = wanted_page.clamp(1, page_count)
  shown = past[(page - 1) * page_size..min(page * page_size, past.size)]
  prove every (id, question) in past { identical(db.questions.row(id), some(question)) }
  prove every (id, question) in shown { identical(db.questions.row(id), some(question)) }
  Listed {
    open: open.map(((id, question)) => posted(db, user, id, question)),
    past: shown.map(((id, question)) => posted(db, user, id, question)),
    page,
    page_count,
  }
}

export query one(user: User, db: State, id: Text) -> Posted {
  claim succeeds == (db.questions.row(id) is not none)
  claim if succeeds { result.id == id and is_faithful(result, db, user.id) }

  posted(db, user, id, access.question(db, id))
}

fn posted(db: State, user: User, id: Str, question: Question) -> Posted {
  claim result.id == id
  claim if identical(db.questions.row(id), some(question)) { is_faithful(result, db, user.id) }

  Posted {
    id,
    wording: question.wording,
    opened_by: question.opened_by,
    opened_at: question.opened_at,
    closes_at: question.closes_at,
    zone: question.zone,
    ends_at: question.ends_at(),
    stage: stage_of(db, id, question),
    roll_size: db.voters.count_under(id),
    turnout: db.ballots.count_under(id),
    mine: my_place(db, user, id, question),
  }
}

fn stage_of(db: State, id: Str, question: Question) -> Stage {
  if question.ending is some(:withdrawn(_, by, reason)) { return :withdrawn(by, reason) }
  if access.totals(db, id) is some(totals) { :counted(totals) } else { :open }
}

fn my_place(db: State, user: User, id: Str, question: Question) -> MyPlace? {
  voter = try access.own_place(db, user, id)
  roster_now = access.own_roster(db, user)?.roster else Roster {}
  ballot = access.own_ballot(db, user, id)
  MyPlace {
    nights: voter.nights,
    roster: voter.roster,
    nights_now: roster_now.nights_within(question.wording.dates),
    choice: ballot?.choice,
    revision: ballot?.revision else 0,
  }
}

// Everyone may check everyone's weight, but not the roster behind it.
export query roll(_: User, db: State, id: Text) -> List<RollLine> {
  claim if succeeds {
    every line in result {
      db.voters.row((id, line.id))?.nights == some(line.nights)
        and match db.shut_outs.row((id, line.id)) {
          none => line.standing is :free_to_vote
          some(:disabled(at)) => line.standing == :disabled(at)
          some(:uninvited(at)) => line.standing == :uninvited(at)
        }
    }
  }

  // Nobody is left out, or listed twice.
  claim if succeeds {
    result.size == db.voters.count_in(:under(id)) and result.all_distinct(line => line.id)
  }

  _ = access.question(db, id)
  db.voters.all().under(id).to_list().map(((key, voter)) => RollLine {
    id: key.1,
    name: voter.name,
    nights: voter.nights,
    standing: standing_of(db.shut_outs.get(key)),
  })
}

fn standing_of(shut_out: ShutOut?) -> Standing {
  match shut_out {
    some(:disabled(at)) => :disabled(at)
    some(:uninvited(at)) => :uninvited(at)
    none => :free_to_vote
  }
}
