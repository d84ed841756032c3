// What a manager can do to a question that has been opened.
import router
import widgets/dialog
import widgets/toasts
import ../../share/words
import ../../src/drafts
import ../../src/ending
import ../../src/questions { Posted }
import ../../src/reminders

pub view ManagerActions(question: Posted) {
  var is_withdrawing = false

  action count_now() {
    skip if running

    detail = "Everyone has voted. Once it's counted, nobody can change their vote."
    if await dialog.confirm("Close voting now?", detail: detail, accept: "Close and count") {
      await Server.ending.count_now(question.id)
    }
  }

  action remind() {
    skip if running

    detail = "Everyone on the roll who hasn't voted gets an email. A question can have one reminder in 24 hours."
    if await dialog.confirm("Send a reminder?", detail: detail, accept: "Send it") {
      await Server.reminders.send(question.id)
      toasts.show("The reminder is on its way", kind: :success)
    }
  }

  <LatestReminder id={question.id}/>
  <div class="row">
    if question.stage is :open {
      if question.turnout == question.roll_size {
        <button on.click={count_now()}>"Count it now"</button>
      }
      <button on.click={remind()}>"Send a reminder"</button>
      <button on.click={@is_withdrawing = true}>"Withdraw question"</button>
    } else {
      <button
        on.click={
          id = await Server.drafts.add(question.wording)
          router.push("/drafts/{id}/edit")
        }
      >
        "Copy to a new draft"
      </button>
    }
  </div>
  if @is_withdrawing {
    <WithdrawDialog id={question.id} on.close={@is_withdrawing = false}/>
  }
}

view LatestReminder(id: Text) {
  live latest = Server.reminders.latest(id)

  if @latest is some(some(sent)) {
    people = sent.people.with_noun("person", "people")
    day = words.day_and_year(sent.day)
    <p class="muted reminder">
      if sent.is_exact {
        "{sent.by} reminded {people} on {day}"
      } else {
        "{sent.by} reminded up to {people} on {day}. "
        "An exact count could show whether someone who was disabled had voted."
      }
    </p>
  }
}

view WithdrawDialog(id: Text, on.close) {
  <dialog.Dialog aria-label="Withdraw this question" on.close={on.close()}>
    <form
      on.submit={
        await Server.ending.withdraw(id, form)
        on.close()
      }
    >
      <hgroup>
        <h2>"Withdraw this question?"</h2>
        <p>"Its ballots will never be counted. Everyone will see your name and your reason."</p>
      </hgroup>
      <div><label>"Reason" <textarea name="reason" required autofocus></textarea></label></div>
      <footer>
        <button class="danger">"Withdraw it"</button>
        <button type="button" on.click={on.close()}>"Keep it open"</button>
      </footer>
    </form>
  </dialog.Dialog>
}
