// The parts of the roster form.
import editing { Draft }
import icons { Icon }
import text_search
import time { Date }
import widgets/combobox { Combobox }
import ../../share/roster {
  ChangeKind, Roster, Rotation, Swing, max_changes, max_rotations, max_swings,
}
import ../../share/roster_form { Pattern, RosterForm, RotationEntry }
import ../../share/words
import ../../src/rosters
import ./layout { Field, RemoveButton, new_row_id }

pub view RotationFields(edit roster: Draft<RosterForm>, today: Date) {
  fn add_rotation() {
    swing = Swing { nights_in: 14, nights_away: 7 }
    whole = [Pattern { fly_in: today, swings: [swing] }].list()
    @roster.rotations.push(Draft.of(RotationEntry { id: new_row_id(), whole }))
  }

  <hgroup>
    <h2>"Rotation"</h2>
    <p>"Count nights, not shifts. Flying in on the 1st and out on the 8th is 7 nights."</p>
  </hgroup>
  for i, rotation in @roster.rotations {
    <RotationRow
      rotation={edit @roster.rotations[i]}
      number={i + 1}
      on.remove={_ = @roster.rotations.remove(i)}
    />
  }
  if @roster.rotations.size < max_rotations {
    <button type="button" class="add" on.click={add_rotation()}>
      <Icon name={icons.plus}/>
      if @roster.rotations.is_empty() { "Add a rotation" } else { "Switch to a new rotation later" }
    </button>
  }
}

view RotationRow(edit rotation: Draft<RotationEntry>, number: Int, on.remove) {
  live swing_count = @rotation.whole[0].swings.size

  <div
    class="entry stack"
    role="group"
    aria-label="Rotation {number}"
    form-part={edit @rotation.whole}
  >
    <div class="fields">
      <Field label="First fly-in date" type="date" value={edit @rotation.whole[0].fly_in} required/>
      <RemoveButton label="Remove rotation {number}" on.click={on.remove()}/>
    </div>
    for i, _ in @rotation.whole[0].swings key i {
      then = if i == 0 { "Nights" } else { "Then nights" }
      <div class="fields">
        <Field
          label="{then} in camp"
          type="number"
          value={edit @rotation.whole[0].swings[i].nights_in}
          required
        />
        <Field
          label="{then} away"
          type="number"
          value={edit @rotation.whole[0].swings[i].nights_away}
          required
        />
      </div>
    }
    <div class="row">
      if @swing_count < max_swings {
        <button type="button" class="link" on.click={_ = @rotation.whole[0].swings.add()}>
          "Add a swing, as in 5/2/4/3"
        </button>
      }
      if @swing_count > 1 {
        <button type="button" class="link" on.click={_ = @rotation.whole[0].swings.pop()}>
          "Remove the last swing"
        </button>
      }
    </div>
  </div>
}

// A crew flies together, so most rosters start as a copy of another.
pub view CrewmatePicker(worker_id: Str, on.pick: Roster) {
  var typed = ""
  live everyone = Server.rosters.everyone()
  live matches = (@everyone else []).filter(
    other => other.id != worker_id
      and not other.roster.rotations.is_empty()
      and text_search.contains(other.name, @typed)
  )

  <label>
    "Or copy a crewmate's rotation"
    <Combobox
      text={@typed}
      options={@matches}
      mode={:auto_highlight}
      placeholder="Type a name"
      no_options="Nobody by that name has a rotation."
      on.input={@typed = value}
      on.pick={
        @typed = ""
        on.pick(value.roster)
      }
    >
      view row(other) {
        {other.name}
        if other.roster.rotations.last() is some(latest) {
          <small class="muted">" · {words.swings(latest)}"</small>
        }
      }
    </Combobox>
  </label>
}

pub view ChangeFields(edit roster: Draft<RosterForm>) {
  fn add_change(kind: ChangeKind) {
    edit change = @roster.changes.add()
    change.id.set(new_row_id())
    change.kind.set(kind)
    _ = change.whole.add()
  }

  <hgroup>
    <h2>"Leave and extra nights"</h2>
    <p>"Both dates are included. Where the two overlap, leave wins."</p>
  </hgroup>
  for i, change in @roster.changes {
    kind = change.kind.value()?.label else ""
    <div
      class="entry stack"
      role="group"
      aria-label={kind}
      form-part={edit @roster.changes[i].whole}
    >
      <div class="row entry-title">
        <b>{kind}</b>
        <RemoveButton
          label="Remove {kind.lower_ascii()}, row {i + 1}"
          on.click={_ = @roster.changes.remove(i)}
        />
      </div>
      <div class="fields">
        <Field
          label="First night"
          type="date"
          value={edit @roster.changes[i].whole[0].first}
          required
        />
        <Field
          label="Last night"
          type="date"
          value={edit @roster.changes[i].whole[0].last}
          required
        />
      </div>
    </div>
  }
  if @roster.changes.size < max_changes {
    <div class="row">
      for kind in ChangeKind.all key kind {
        <button type="button" on.click={add_change(kind)}>
          <Icon name={icons.plus}/>
          "Add {kind.label.lower_ascii()}"
        </button>
      }
    </div>
  }
}
