// A manager's form for the camp's name and time zone.
import editing { Draft }
import widgets/toasts
import ../../share/camp_zone { CampZone }
import ../../src/camp
import ./layout { Field, Shell }

view CampScreen() at "/camp" in Shell {
  live settings = await Server.camp.settings()
  var draft = Draft.of(@settings)

  <title>"Camp settings"</title>
  <h1>"Camp settings"</h1>
  <form
    class="card short-form"
    edits={edit @draft}
    key={1}
    on.submit={
      await Server.camp.save(form)
      toasts.show("Settings saved", kind: :success)
    }
  >
    <Field label="Camp name" value={edit @draft.name} required/>
    <label>
      "Time zone"
      <select value={edit @draft.zone}>
        for zone in CampZone.all {
          <option value={zone.name}>{zone.states}</option>
        }
      </select>
    </label>
    <p class="muted">
      "Voting closes by this clock. A question that's already open keeps its closing time."
    </p>
    <footer><button class="primary">"Save"</button></footer>
  </form>
}
