// One question that has been opened: its ballot or its result, the reader's weight, and the roll.
import locale
import widgets/relative_time { RelativeTime }
import ../../share/words
import ../../src/account
import ../../src/questions { Posted, RollLine }
import ./ballot { BallotCard, OptionList }
import ./layout { Shell }
import ./manager_actions { ManagerActions }
import ./my_weight { MyWeight }
import ./question_parts { Heading, StageBadge, Turnout }
import ./result { ResultCard }
import ./roll_table { RollTable, VoterRow }

view QuestionScreen(id: Text) at "/questions/{id}" in Shell {
  live question = await Server.questions.one(id)
  live roll = await Server.questions.roll(id)
  live is_manager = await Server.account.is_manager()
  live wording = @question.wording

  <Heading wording={@wording}><StageBadge stage={@question.stage}/></Heading>
  match @question.stage {
    :open => {}
    :counted(totals) => <ResultCard options={@wording.options} totals={totals}/>
    :withdrawn(by, reason) => <p class="alert warning withdrawal">
      "{by} withdrew this question, so it has no result: “{reason}”"
    </p>
  }
  <div class="voting">
    <div class="stack">
      if @question.stage is :open { <BallotCard question={@question}/> }
      <div class="card stack">
        if @question.stage is :withdrawn(_, _) { <OptionList options={@wording.options}/> }
        <Turnout question={@question}/>
        <Timing question={@question}/>
        if @question.stage is not :open { <HowIVoted question={@question}/> }
        if @is_manager { <ManagerActions question={@question}/> }
      </div>
    </div>
    if @question.mine is some(mine) {
      <MyWeight mine={mine} dates={@wording.dates}/>
    }
    <Roll question={@question} roll={@roll}/>
  </div>
}

view Timing(question: Posted) {
  live closing = words.closing(question.wording, question.zone)
  live is_early = question.ends_at < question.closes_at
  live ended_on = locale.moment_date(question.ends_at)

  <p class="muted timing">
    match question.stage {
      :open => {
        "Voting closes "
        <RelativeTime at={question.closes_at}/>
        ", on {@closing}. Until then, nobody can see the totals."
      }
      :counted(_) if @is_early => "Everyone had voted, so it was counted early, on {@ended_on}."
      :counted(_) => "Voting closed on {@closing}."
      :withdrawn(_, _) => "It was withdrawn on {@ended_on}."
    }
  </p>
}

view HowIVoted(question: Posted) {
  mine = question.mine else return

  if mine.choice is some(choice) {
    <p>"You voted for “{question.wording.options[choice].text}”."</p>
  } else {
    <p>"You didn't vote."</p>
  }
}

view Roll(question: Posted, roll: List<RollLine>) {
  <div class="stack roll">
    <hgroup>
      <h2>"The roll"</h2>
      <p>
        <span class="roll-size">{words.roll_size(roll.size, roll.sum(line => line.nights))}</span>
        " Fixed when {question.opened_by} opened the question, on {locale.moment_date(question.opened_at)}."
      </p>
    </hgroup>
    <RollTable
      rows={roll.map(line => with_note(line))}
      most={question.wording.dates.night_count()}
    />
  </div>
}

fn with_note(line: RollLine) -> VoterRow {
  note = match line.standing {
    :free_to_vote => Text("")
    :disabled(at) => "Disabled during voting, {locale.moment_date(at)}"
    :uninvited(at) => "Invitation withdrawn, {locale.moment_date(at)}"
  }

  VoterRow { id: line.id, name: line.name, nights: line.nights, note }
}
