// What the screens about questions share.
import icons { Icon }
import ../../share/stretch { Stretch }
import ../../share/wording { Wording }
import ../../share/words
import ../../src/questions { Posted, Stage }

// `children` says what stage the question is at.
pub view Heading(wording: Wording, children: view()) {
  <title>{wording.title}</title>
  <div class="stack question-heading">
    <div class="row">children() <DatesLine dates={wording.dates}/></div>
    <h1>{wording.title}</h1>
    if not wording.details.is_blank() { <p class="details">{wording.details}</p> }
  </div>
}

pub view DatesLine(dates: Stretch) {
  <span class="dates muted">
    <Icon name={icons.calendar_range}/>
    "{words.dates(dates)} · {words.nights(dates.night_count())}"
  </span>
}

pub view Turnout(question: Posted) {
  <div class="turnout">
    <span>"{question.turnout} of {question.roll_size} voted"</span>
    <Bar part={question.turnout} whole={question.roll_size}/>
  </div>
}

pub view Bar(part: Int, whole: Int) {
  <div class="bar"><div style.width="{100 * part / max(whole, 1)}%"></div></div>
}

pub view StageBadge(stage: Stage) {
  match stage {
    :open => <span class="badge success">"Open"</span>
    :counted(_) => <span class="badge">"Closed"</span>
    :withdrawn(_, _) => <span class="badge warning">"Withdrawn"</span>
  }
}
