// The screens where a manager writes a question, or edits one that hasn't been opened.
import editing { Draft }
import icons { Icon }
import router
import time { Date, TimeOfDay }
import ../../share/stretch { Stretch }
import ../../share/wording { Wording, max_options, min_options }
import ../../share/words
import ../../src/camp
import ../../src/drafts
import ./layout { Field, RemoveButton, Shell, new_row_id }

view NewDraftScreen() at "/new-question" in Shell {
  live today = await Server.camp.today()
  var draft = Draft<Wording>.blank().preset((edit new) => suggest(edit new, @today))

  <title>"New question"</title>
  <h1>"New question"</h1>
  <form
    class="card long-form"
    edits={edit @draft}
    key={1}
    on.submit={
      id = await Server.drafts.add(form)
      router.push("/drafts/{id}")
    }
  >
    <WordingFields wording={edit @draft}/>
    <footer>
      <button class="primary">"Save and check the weights"</button>
      <button type="button" on.click={router.push("/")}>"Cancel"</button>
    </footer>
  </form>
}

// Starts with two blank options, next month's dates, and voting until the evening before them.
fn suggest(edit wording: Draft<Wording>, today: Date) {
  for id in 0..min_options { wording.options.add().id.set(id) }
  next_month = today.year_month().plus_months(1) else return
  wording.dates.set(Stretch.of_month(next_month))
  wording.closing_day.set(today.year_month().last_day())
  wording.closing_time.set(TimeOfDay { hour: 20, minute: 0, second: 0, ms: 0 })
}

view EditDraftScreen(id: Text) at "/drafts/{id}/edit" in Shell {
  live saved = await Server.drafts.one(id)
  var draft = Draft.of(@saved.wording)

  <title>"Edit a draft"</title>
  <h1>"Edit a draft"</h1>
  <form
    class="card long-form"
    edits={edit @draft}
    key={id}
    on.submit={
      await Server.drafts.update(id, form)
      router.push("/drafts/{id}")
    }
  >
    <WordingFields wording={edit @draft}/>
    <footer>
      <button class="primary">"Save and check the weights"</button>
      <button type="button" on.click={router.push("/drafts/{id}")}>"Cancel"</button>
    </footer>
  </form>
}

view WordingFields(edit wording: Draft<Wording>) {
  <Field
    label="Question"
    placeholder="When should the gym be open in March?"
    value={edit @wording.title}
    required
  />
  <div>
    <label>"Background (optional)" <textarea value={edit @wording.details}></textarea></label>
  </div>
  <OptionFields wording={edit @wording}/>
  <hgroup>
    <h2>"When the decision applies"</h2>
    <p role="status">
      if @wording.dates.value() is some(dates) { "That's {words.nights(dates.night_count())}. " }
      "Each vote weighs the voter's nights in camp between these dates, including both."
    </p>
  </hgroup>
  <div class="fields">
    <Field label="First night" type="date" value={edit @wording.dates.first} required/>
    <Field label="Last night" type="date" value={edit @wording.dates.last} required/>
  </div>
  <hgroup>
    <h2>"When voting closes"</h2>
    <p>"Leave long enough for both crews and the night shift to see it."</p>
  </hgroup>
  <div class="fields">
    <Field label="Closing day" type="date" value={edit @wording.closing_day} required/>
    <Field label="Closing time, in camp" type="time" value={edit @wording.closing_time} required/>
  </div>
}

view OptionFields(edit wording: Draft<Wording>) {
  <h2>"Options"</h2>
  for i, option in @wording.options {
    <div class="fields">
      <div>
        <input
          aria-label="Option {i + 1}"
          placeholder="Option {i + 1}"
          value={edit @wording.options[i].text}
          required
        />
      </div>
      if @wording.options.size > min_options {
        <RemoveButton label="Remove option {i + 1}" on.click={_ = @wording.options.remove(i)}/>
      }
    </div>
  }
  if @wording.options.size < max_options {
    <button type="button" class="add" on.click={@wording.options.add().id.set(new_row_id())}>
      <Icon name={icons.plus}/>
      "Add an option"
    </button>
  }
}
