// A manager's last look at a question and its weights, before opening it fixes both.
import calls
import router
import widgets/dialog
import ../../share/words
import ../../src/drafts { DraftQuestion }
import ../../src/opening { Preview }
import ./ballot { OptionList }
import ./layout { Shell }
import ./question_parts { Heading }
import ./roll_table { RollTable, VoterRow }

view DraftScreen(id: Text) at "/drafts/{id}" in Shell {
  live preview = await Server.opening.preview(id)
  live wording = @preview.plan.wording
  live roll = @preview.plan.roll

  <Heading wording={@wording}><span class="badge">"Draft"</span></Heading>
  <div class="workbench">
    <DraftCard preview={@preview}/>
    <div class="stack">
      <hgroup>
        <h2>"Weights if you open it now"</h2>
        <p class="roll-size">{words.roll_size(@roll.size, @roll.sum(weight => weight.nights))}</p>
      </hgroup>
      <RollTable
        rows={@roll.map(it => VoterRow { id: it.id, name: it.name, nights: it.nights })}
        most={@wording.dates.night_count()}
      />
    </div>
  </div>
}

view DraftCard(preview: Preview) {
  live plan = preview.plan
  live wording = @plan.wording
  live to_open = calls.deciding_on(@plan)
  live to_delete = calls.deciding_on(DraftQuestion { id: @plan.id, wording: @wording })

  action open() {
    skip if running

    id = @plan.id
    detail = "Its wording, its closing time and everyone's weight can't be changed afterward. Everyone on the roll gets an email."
    if await dialog.confirm("Open this question?", detail: detail, accept: "Open it") {
      await Server.opening.open(@to_open.seen)
      router.replace("/questions/{id}")
    }
  }

  action delete() {
    skip if running

    if await dialog.confirm("Delete this draft?", accept: "Delete", is_destructive: true) {
      await Server.drafts.delete(@to_delete.seen)
      router.replace("/")
    }
  }

  <div class="card stack">
    <OptionList options={@wording.options}/>
    <p class="muted">"Voting closes on {words.closing(@wording, @plan.zone)}."</p>
    if preview.obstacle is some(reason) { <p class="alert danger">{reason}</p> }
    if preview.has_begun {
      <p class="alert warning">
        "These dates have begun, and the nights that have passed count too."
      </p>
    }
    if not preview.left_out.is_empty() {
      <p class="alert warning left-out">"No roster, so no vote: {preview.left_out.join(", ")}."</p>
    }
    <div class="row">
      <button class="primary" disabled={preview.obstacle is not none} on.click={open()}>
        "Open for voting"
      </button>
      <a class="button" href="/drafts/{@plan.id}/edit">"Edit"</a>
      <button class="ghost" on.click={delete()}>"Delete draft"</button>
    </div>
  </div>
}
