// A manager's form for one worker's roster, beside a calendar that follows what's typed.
import editing { Draft }
import router
import time { Date }
import widgets/toasts
import ../../share/roster { Changes, Roster, Rotations }
import ../../src/camp
import ../../src/rosters { Worker }
import ./calendar { RosterCalendar }
import ./layout { Field, Shell }
import ./roster_fields { ChangeFields, CrewmatePicker, RotationFields }

view RosterEditorScreen(id: Text) at "/rosters/{id}" in Shell {
  live worker = await Server.rosters.one(id)
  live today = await Server.camp.today()

  <title>"{@worker.name}'s roster"</title>
  <hgroup>
    <h1>"{@worker.name}'s roster"</h1>
    <p>
      "This sets their weight on questions that open from now on. Open questions aren't affected."
    </p>
  </hgroup>
  <RosterEditor worker={@worker} today={@today}/>
}

view RosterEditor(worker: Worker, today: Date) {
  var draft = Draft.of(worker.roster)

  <div class="workbench">
    <form
      class="card"
      edits={edit @draft}
      key={worker.id}
      on.submit={
        await Server.rosters.save(worker.id, form)
        toasts.show("Saved {worker.name}'s roster", kind: :success)
        router.push("/rosters")
      }
    >
      <RotationFields roster={edit @draft} today={today}/>
      <CrewmatePicker worker_id={worker.id} on.pick={@draft.rotations.set(value.rotations)}/>
      <ChangeFields roster={edit @draft}/>
      <h2>"Finishing up"</h2>
      <Field label="Last night in camp (optional)" type="date" value={edit @draft.last_night}/>
      <footer>
        <button class="primary">"Save roster"</button>
        <button type="button" on.click={router.push("/rosters")}>"Cancel"</button>
      </footer>
    </form>
    <aside aria-label="Preview">
      <RosterCalendar roster={typed_so_far(@draft)} today={today} month_count={4}/>
    </aside>
  </div>
}

// Skips the rows that are half filled in, so that the calendar doesn't go blank meanwhile.
fn typed_so_far(draft: Draft<Roster>) -> Roster {
  rotations = Rotations.of(draft.rotations.filter_map(rotation => rotation.value()))
  changes = Changes.of(draft.changes.filter_map(change => change.value()))
  Roster {
    rotations: rotations else [],
    changes: changes else [],
    last_night: draft.last_night.value() else none,
  }
}
