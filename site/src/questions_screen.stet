// The first screen, which lists the camp's questions.
import icons { Icon }
import extra/data_table/pagination { Pagination }
import widgets/relative_time { RelativeTime }
import ../../share/words
import ../../src/account
import ../../src/drafts
import ../../src/questions { Posted }
import ./layout { Shell }
import ./question_parts { DatesLine, Turnout }
import ./result

view QuestionsScreen(edit page: Int = 1) at "/" in Shell {
  live is_manager = await Server.account.is_manager()
  live listed = await Server.questions.list(@page)

  <title>"Questions"</title>
  <header>
    <hgroup>
      <h1>"Questions"</h1>
      <p>"Your vote weighs as many nights as you'll be in camp while the decision applies."</p>
    </hgroup>
    if @is_manager {
      <a class="button primary" href="/new-question"><Icon name={icons.plus}/>"New question"</a>
    }
  </header>
  if @listed.open.is_empty() {
    <NothingOpen is_manager={@is_manager}/>
  } else {
    <ul class="open-questions">
      for question in @listed.open { <OpenCard question={question}/> }
    </ul>
  }
  if @is_manager { <Drafts/> }
  if not @listed.past.is_empty() {
    <section>
      <h2>"Results"</h2>
      <ul class="past-questions">
        for question in @listed.past { <PastRow question={question}/> }
      </ul>
      if @listed.page_count > 1 {
        <Pagination page={@listed.page} page_count={@listed.page_count} on.change={@page = value}/>
      }
    </section>
  }
}

view NothingOpen(is_manager: Bool) {
  <div class="empty">
    <Icon name={icons.moon_star}/>
    <p>"Nothing is open for voting right now."</p>
    if is_manager {
      <p>
        <a href="/people">"Invite your workers"</a>
        " and "
        <a href="/rosters">"record their rosters"</a>
        " before you open a question."
      </p>
    } else {
      <p>"Meanwhile, " <a href="/my-roster">"check that your roster is right"</a> "."</p>
    }
  </div>
}

view OpenCard(question: Posted) {
  live needs_vote = question.mine is some(mine) and mine.choice is none

  <li class="card stack" class.needs-vote={@needs_vote}>
    <div class="row">
      if question.mine is none {
        <span class="badge">"Not on the roll"</span>
      } else if @needs_vote {
        <span class="badge primary">"Needs your vote"</span>
      } else {
        <span class="badge success">"Voted"</span>
      }
      <small class="muted end">"Closes " <RelativeTime at={question.closes_at}/></small>
    </div>
    <h2><a href="/questions/{question.id}">{question.wording.title}</a></h2>
    <DatesLine dates={question.wording.dates}/>
    if question.mine is some(mine) {
      <p class="weight-line">
        <Icon name={icons.moon}/>"Your vote weighs {words.nights(mine.nights)}"
      </p>
    }
    <Turnout question={question}/>
  </li>
}

view PastRow(question: Posted) {
  live options = question.wording.options

  <li>
    <div>
      <a href="/questions/{question.id}">{question.wording.title}</a>
      <small class="muted">{words.dates(question.wording.dates)}</small>
    </div>
    <div class="outcome">
      match question.stage {
        :counted(totals) => {
          <b>{result.verdict(@options, totals)}</b>
          <small class="muted">{result.comparison(@options, totals)}</small>
        }
        :withdrawn(_, reason) => {
          <b>"Withdrawn"</b>
          <small class="muted">{reason}</small>
        }
        :open => {}
      }
    </div>
  </li>
}

view Drafts() {
  live listed = Server.drafts.list()

  if @listed is some(listed) and not listed.is_empty() {
    <section>
      <hgroup><h2>"Drafts"</h2><p>"Only managers can see these."</p></hgroup>
      <ul class="drafts">
        for draft in listed {
          <li>
            <div><a href="/drafts/{draft.id}">{draft.wording.title}</a></div>
            <DatesLine dates={draft.wording.dates}/>
          </li>
        }
      </ul>
    </section>
  }
}
