// One question that has been opened.
import locale
import widgets/relative_time { RelativeTime }
import ../../share/words
import ../../src/questions { Posted, RollLine }
import ./ballot { BallotCard }
import ./layout { Shell }
import ./my_weight { MyWeight }
import ./question_parts { Heading, RefreshAt, StageBadge, Turnout }
import ./result { ResultCard }
import ./roll_table { Line, RollTable }

view QuestionScreen(id: Text) at "/questions/{id}" in Shell {
  live question = await Server.questions.one(id)
  live roll = await Server.questions.roll(id)

  <Heading wording={@question.wording}><StageBadge question={@question}/></Heading>
  if @question.totals is some(totals) {
    <ResultCard options={@question.wording.options} totals={totals}/>
  }
  <div class="voting">
    <div class="stack">
      if @question.totals is none {
        <BallotCard question={@question}/>
        <Progress question={@question}/>
      } else {
        <Afterward question={@question}/>
      }
    </div>
    if @question.mine is some(mine) {
      <MyWeight mine={mine} dates={@question.wording.dates}/>
    }
  </div>
  <Roll question={@question} roll={@roll}/>
}

view Progress(question: Posted) {
  live wording = question.wording

  <RefreshAt moment={question.closes_at}/>
  <div class="card stack">
    <Turnout question={question}/>
    <p class="muted closing">
      "Voting closes {words.day_and_time(@wording.closing_day, @wording.closing_time)}, camp time, which is "
      <RelativeTime at={question.closes_at}/>
      ". Until then, nobody can see the totals."
    </p>
  </div>
}

view Afterward(question: Posted) {
  live wording = question.wording

  <div class="card stack">
    <Turnout question={question}/>
    <p class="muted closing">
      "Voting closed {words.day_and_time(@wording.closing_day, @wording.closing_time)}, camp time."
    </p>
    if question.mine is some(mine) {
      if mine.choice is some(choice) {
        <p>"You voted for “{@wording.options[choice].text}”."</p>
      } else {
        <p>"You didn't vote."</p>
      }
    }
  </div>
}

view Roll(question: Posted, roll: List<RollLine>) {
  <section>
    <hgroup>
      <h2>"The roll"</h2>
      <p>
        <span class="roll-size">{words.roll_size(roll.size, roll.sum(line => line.nights))}</span>
        " Fixed when {question.opened_by} opened the question, on {locale.moment_date(question.opened_at)}."
      </p>
    </hgroup>
    <RollTable
      lines={roll.map(line => with_note(line))}
      most={question.wording.dates.night_count()}
    />
  </section>
}

fn with_note(line: RollLine) -> Line {
  note = match line.standing {
    :active => Text("")
    :disabled(since) => "Account disabled {locale.moment_date(since)}"
    :removed => "Invitation withdrawn"
  }

  Line { id: line.id, name: line.name, nights: line.nights, note }
}
