// The questions that have been opened, as everyone in the camp sees them.
import server/backend { User }
import ../share/camp_zone { CampZone }
import ../share/roster { Roster }
import ../share/tally { Total }
import ../share/wording { Wording }
import ./access
import ./state { Question, ShutOut, State }

// The reader's own line of a roll. `roster` is theirs as it was when the question opened, and
// `nights_now` is what today's roster would give instead.
pub data MyPlace { nights: Int, roster: Roster, nights_now: Int, choice: Int? }

pub type Stage = open | counted(totals: List<Total>) | withdrawn(by: Text, reason: Text)

pub data Posted {
  key id: Text,
  wording: Wording,
  opened_by: Text,
  opened_at: Moment,
  closes_at: Moment,
  zone: CampZone,
  ends_at: Moment,  // earlier than `closes_at` if it was withdrawn or counted early
  stage: Stage,
  roll_size: Int,
  turnout: Int,
  mine: MyPlace?,
}

// Whether a manager closed a voter's account while voting was open.
pub type Standing = free_to_vote | disabled(at: Moment) | uninvited(at: Moment)

pub data RollLine { key id: Text, name: Text, nights: Int, standing: Standing }

// `open` has all the open questions, and `past` has one page of the rest.
pub data Listed { open: List<Posted>, past: List<Posted>, page: Size, page_count: Size }

const page_size = 10

// Puts the soonest to close first, and the latest to have ended.
export query list(user: User, db: State, wanted_page: Int) -> Listed {
  by_end = db.questions.all().to_list().sorted_by(((_, question)) => question.ends_at())
  open = by_end.filter(((_, question)) => question.ending is none)
  past = by_end.filter(((_, question)) => question.ending is not none).reversed()
  page_count = max(1, past.size.ceil_div(page_size))
  page = wanted_page.clamp(1, page_count)
  shown = past[(page - 1) * page_size..min(page * page_size, past.size)]
  Listed {
    open: open.map(((id, question)) => posted(db, user, id, question)),
    past: shown.map(((id, question)) => posted(db, user, id, question)),
    page,
    page_count,
  }
}

export query one(user: User, db: State, id: Text) -> Posted {
  posted(db, user, id, access.question(db, id))
}

fn posted(db: State, user: User, id: Str, question: Question) -> Posted {
  Posted {
    id,
    wording: question.wording,
    opened_by: question.opened_by,
    opened_at: question.opened_at,
    closes_at: question.closes_at,
    zone: question.zone,
    ends_at: question.ends_at(),
    stage: stage_of(db, id, question),
    roll_size: db.voters.count_under(id),
    turnout: db.ballots.count_under(id),
    mine: my_place(db, user, id, question),
  }
}

fn stage_of(db: State, id: Str, question: Question) -> Stage {
  if question.ending is some(:withdrawn(_, by, reason)) { return :withdrawn(by, reason) }
  if access.totals(db, id) is some(totals) { :counted(totals) } else { :open }
}

fn my_place(db: State, user: User, id: Str, question: Question) -> MyPlace? {
  voter = try access.own_place(db, user, id)
  roster_now = access.own_roster(db, user)?.roster else Roster {}
  MyPlace {
    nights: voter.nights,
    roster: voter.roster,
    nights_now: roster_now.nights_within(question.wording.dates),
    choice: access.own_choice(db, user, id),
  }
}

// Everyone may check everyone's weight, but not the roster behind it.
export query roll(_: User, db: State, id: Text) -> List<RollLine> {
  _ = access.question(db, id)
  db.voters.all().under(id).map(row => {
    (voter_id, voter) = (row.key().1, row.value())
    RollLine {
      id: voter_id,
      name: voter.name,
      nights: voter.nights,
      standing: standing_of(db.shut_outs.get(row.key())),
    }
  })
}

fn standing_of(shut_out: ShutOut?) -> Standing {
  match shut_out {
    some(:disabled(at)) => :disabled(at)
    some(:uninvited(at)) => :uninvited(at)
    none => :free_to_vote
  }
}
