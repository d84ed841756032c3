// A manager's last look at a question before it's opened.
import calls
import router
import widgets/dialog
import ../../share/words
import ../../src/drafts
import ./layout { Shell }
import ./question_parts { Heading }

view DraftScreen(id: Text) at "/drafts/{id}" in Shell {
  live draft = await Server.drafts.one(id)
  live wording = @draft.wording
  live deleting = calls.deciding_on(@draft)

  action delete() {
    skip if running

    if await dialog.confirm("Delete this draft?", accept: "Delete", is_destructive: true) {
      await Server.drafts.delete(@deleting.seen)
      router.push("/")
    }
  }

  <Heading wording={@wording}><span class="badge">"Draft"</span></Heading>
  <div class="card stack">
    <h2>"On the ballot"</h2>
    <ol class="draft-options">
      for option in @wording.options { <li>{option.text}</li> }
    </ol>
    <p class="muted">
      "Voting closes {words.day_and_time(@wording.closing_day, @wording.closing_time)}, camp time."
    </p>
    <div class="row">
      <a class="button" href="/drafts/{id}/edit">"Edit"</a>
      <button class="ghost" on.click={delete()}>"Delete draft"</button>
    </div>
  </div>
}
