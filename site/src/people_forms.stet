// The forms on the People screen.
import editing { Draft }
import widgets/dialog
import widgets/toasts
import ../../src/people { Person }
import ../../src/roles { Role }
import ./layout { Field }

pub view InviteForm(is_admin: Bool) {
  <form
    class="card invite"
    on.submit={
      await Server.people.invite(form)
      form.reset()
      toasts.show("Invitation sent. You can record their roster straight away.", kind: :success)
    }
  >
    <h2>"Invite someone"</h2>
    <div class="fields">
      <Field label="Their name" name="name" required autocomplete="off"/>
      // With type="email", a browser could send another address than the one that was typed.
      <Field
        label="Their email"
        name="email"
        inputmode="email"
        required
        autocomplete="off"
        autocapitalize="none"
        spellcheck="false"
      />
      <div>
        <label>
          "Their role"
          <select name="role">
            for role in Role.all.filter(it => is_admin or it is :worker) key role {
              <option value={role}>{role.name}</option>
            }
          </select>
        </label>
      </div>
      <button class="primary">"Invite"</button>
    </div>
    if is_admin {
      <small class="muted">
        "A manager records rosters and posts questions. An admin can also demote or disable any other admin, including you."
      </small>
    }
  </form>
}

pub view RenameDialog(person: Person, on.close) {
  var draft = Draft.of(person.name)

  <dialog.Dialog aria-label="Correct a name" on.close={on.close()}>
    <form
      edits={edit @draft}
      key={person.id}
      on.submit={
        await Server.people.rename(person.id, form)
        on.close()
      }
    >
      <h2>"Correct a name"</h2>
      <Field label="Full name" value={edit @draft} required autofocus/>
      <p class="muted">"Questions that have been opened keep the old name on their rolls."</p>
      <footer>
        <button class="primary">"Save"</button>
        <button type="button" on.click={on.close()}>"Cancel"</button>
      </footer>
    </form>
  </dialog.Dialog>
}
