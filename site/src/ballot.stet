// The ballot of an open question.
import icons { Icon }
import ../../share/wording { Option }
import ../../share/words
import ../../src/questions { MyPlace, Posted }
import ../../src/voting

pub view BallotCard(question: Posted) {
  <div class="card stack ballot">
    if question.mine is some(mine) {
      <BallotForm question={question} mine={mine}/>
    } else {
      <OptionList options={question.wording.options}/>
      <p class="alert">{words.not_on_roll}</p>
    }
  </div>
}

pub view OptionList(options: List<Option>) {
  <h2>"On the ballot"</h2>
  <ol class="options">
    for option in options key option.text { <li>{option.text}</li> }
  </ol>
}

view BallotForm(question: Posted, mine: MyPlace) {
  // Until they pick, the form follows their saved ballot, which may come from another device.
  var picked: Int? = none
  live shown = if @picked is none { mine.choice } else { @picked }

  // A shared computer in the mess mustn't remember how someone voted.
  <form
    data-never-store=""
    on.submit={
      choice = @shown else return
      await Server.voting.cast(question.id, choice, replacing: mine.revision)
      if @picked == choice { @picked = none }
    }
  >
    <h2 id="ballot-title">"Your ballot"</h2>
    <div class="choices" role="radiogroup" aria-labelledby="ballot-title">
      for position, option in question.wording.options key position {
        <label class="choice">
          <input
            type="radio"
            name="choice"
            checked={@shown == position}
            on.change={@picked = position}
          />
          <span>{option.text}</span>
        </label>
      }
    </div>
    <div role="status">
      if mine.choice is some(choice) {
        <p class="alert success">
          <Icon name={icons.circle_check}/>
          "You voted for “{question.wording.options[choice].text}”."
        </p>
      }
    </div>
    <p class="narrow-only muted">"It weighs {words.nights(mine.nights)}."</p>
    <button class="primary" disabled={@shown == mine.choice}>
      if mine.choice is none { "Cast my vote" } else { "Change my vote" }
    </button>
    <small class="muted">
      "You can change your vote while voting is open. Nobody is shown it, not even a manager, though the totals can give it away in a small poll."
    </small>
  </form>
}
