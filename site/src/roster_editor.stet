// A manager's form for one worker's roster, beside a calendar that follows what's typed.
import editing { Draft }
import router
import time { Date }
import widgets/toasts
import ../../share/roster { Changes, Roster, Rotations }
import ../../share/roster_form { RosterForm, RotationEntry }
import ../../src/camp
import ../../src/rosters { Worker }
import ./calendar { RosterCalendar }
import ./layout { Field, Shell }
import ./roster_fields { ChangeFields, CrewmatePicker, RotationFields }
import ./roster_summary { RosterLines }

view RosterEditorScreen(id: Text) at "/rosters/{id}" in Shell {
  live worker = await Server.rosters.one(id)
  live today = await Server.camp.today()

  <title>"{@worker.name}'s roster"</title>
  <hgroup>
    <h1>"{@worker.name}'s roster"</h1>
    <p>
      "This sets their weight on questions that open from now on. Open questions aren't affected."
    </p>
  </hgroup>
  <RosterEditor key={@worker.id} worker={@worker} today={@today}/>
}

view RosterEditor(worker: Worker, today: Date) {
  var draft = Draft.of(RosterForm.of(worker.roster))
  var opened_with = worker.roster

  <div class="workbench">
    <form
      class="card"
      edits={edit @draft}
      key={worker.id}
      on.submit={
        await Server.rosters.save(worker.id, form)
        toasts.show("Saved {worker.name}'s roster", kind: :success)
        router.push("/rosters")
      }
    >
      <RotationFields roster={edit @draft} today={today}/>
      <CrewmatePicker
        worker_id={worker.id}
        on.pick={@draft.rotations.set(value.rotations.map(it => RotationEntry.of(it)))}
      />
      <ChangeFields roster={edit @draft}/>
      <h2>"Finishing up"</h2>
      <Field label="Last night in camp (optional)" type="date" value={edit @draft.last_night}/>
      // The form asks whose entry to keep, but doesn't show the other person's.
      if worker.roster != @opened_with and @draft.value()?.roster() != worker.roster {
        <div class="saved-now">
          <h2>"Saved while you were editing"</h2>
          if worker.roster.is_blank() {
            <p>"No roster"</p>
          } else {
            <RosterLines roster={worker.roster}/>
          }
        </div>
      }
      <footer>
        <button class="primary">"Save roster"</button>
        <button type="button" on.click={router.push("/rosters")}>"Cancel"</button>
      </footer>
    </form>
    <aside aria-label="Preview">
      <RosterCalendar roster={typed_so_far(@draft)} today={today} month_count={4}/>
    </aside>
  </div>
}

// Skips the rows that are half filled in, so that the calendar doesn't go blank meanwhile.
fn typed_so_far(draft: Draft<RosterForm>) -> Roster {
  rotations = Rotations.of(draft.rotations.filter_map(entry => entry.value()?.rotation()))
  changes = Changes.of(draft.changes.filter_map(entry => entry.value()?.change()))
  Roster {
    rotations: rotations else [],
    changes: changes else [],
    last_night: draft.last_night.value() else none,
  }
}
