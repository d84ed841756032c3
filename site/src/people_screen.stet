// A manager's list of accounts. For anyone else the query is refused, and they get the error page.
import calls { Edit }
import fields
import icons { Icon }
import extra/data_table { DataTable }
import widgets/dialog
import widgets/menus { Menu, MenuItem, MenuLink }
import widgets/toasts
import ../../src/account
import ../../src/people { Person }
import ../../src/roles { Role }
import ./layout { Shell }
import ./people_forms { InviteForm, RenameDialog }

data Row { id: Text, name: Text, email: Text, role: Text, status: Text }

Row is fields.Fields

view PeopleScreen() at "/people" in Shell {
  live everyone = await Server.people.list()
  live is_admin = await Server.account.is_admin()
  live columns = [
    data_table.column("name", "Name", also_shows: ["email"]),
    data_table.column("role", "Role", filter: true),
    data_table.column("status", "Status", filter: true),
    data_table.actions_column("Actions"),
  ]
  live rows = @everyone.map(person => row_for(person))
  live table = data_table.table(@rows, row => row.id, @columns, default_sort: "name")

  <title>"People"</title>
  <header>
    <hgroup>
      <h1>"People"</h1>
      <p>"Nobody can join without an invitation, so each worker has one account."</p>
    </hgroup>
    <a class="button" href="/camp">"Camp settings"</a>
  </header>
  <InviteForm is_admin={@is_admin}/>
  <DataTable table={@table} label="People">
    view cell(row, field) {
      if field == "name" {
        <div class="person">{row.name}<small class="muted">{row.email}</small></div>
      } else if field != "actions" {
        "{@table.cell_text(row, field)}"
      } else if @everyone.first_where(it => it.id == row.id) is some(person) {
        <PersonMenu person={person} is_admin={@is_admin}/>
      }
    }
  </DataTable>
}

fn row_for(person: Person) -> Row {
  status = if person.is_disabled {
    "Disabled"
  } else if person.is_invited {
    "Invited"
  } else {
    "Active"
  }

  Row { id: person.id, name: person.name, email: person.email, role: person.role.name, status }
}

view PersonMenu(person: Person, is_admin: Bool) {
  var is_renaming = false

  action disable() {
    skip if running

    detail = "They won't be able to sign in or vote. Any ballots that they've cast still count, and the roll of each open question will show that they were disabled."
    if await dialog.confirm(
      "Disable {person.name}?",
      detail: detail,
      accept: "Disable",
      is_destructive: true,
    ) {
      await Server.people.set_disabled(person.id, true)
    }
  }

  action invite_again() {
    skip if running

    await Server.people.invite_again(person.id)
    toasts.show("Sent {person.name} a new link", kind: :success)
  }

  action withdraw() {
    skip if running

    detail = "Their roster is deleted too, and they lose their vote on any open question."
    if await dialog.confirm(
      "Withdraw {person.name}'s invitation?",
      detail: detail,
      accept: "Withdraw",
      is_destructive: true,
    ) {
      await Server.people.withdraw(person.id)
    }
  }

  <Menu class="ghost icon" aria-label="Manage {person.email}">
    view label() { <Icon name={icons.ellipsis}/> }
    <MenuLink href="/rosters/{person.id}">"Edit roster"</MenuLink>
    if person.may_rename {
      <MenuItem on.click={@is_renaming = true}>"Correct name"</MenuItem>
    }
    if person.may_change {
      for role in Role.all.filter(it => is_admin and it != person.role) key role {
        <MenuItem
          on.click={_ = await Server.people.set_role(person.id, Edit.of(person.role, role))}
        >
          "Make {role.name}"
        </MenuItem>
      }
      if person.is_disabled {
        <MenuItem on.click={await Server.people.set_disabled(person.id, false)}>
          "Enable account"
        </MenuItem>
      } else {
        <MenuItem on.click={disable()}>"Disable account"</MenuItem>
      }
      if person.is_invited and not person.is_disabled {
        <MenuItem on.click={invite_again()}>"Send a new link"</MenuItem>
      }
      if person.is_invited {
        <MenuItem on.click={withdraw()}>"Withdraw invitation"</MenuItem>
      }
    }
  </Menu>
  if @is_renaming {
    <RenameDialog person={person} on.close={@is_renaming = false}/>
  }
}
