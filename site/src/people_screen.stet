// The director's list of accounts. For anyone else the query is refused, and they get the error
// page.
import avatar { Avatar }
import fields
import icons { Icon }
import extra/data_table { DataTable }
import widgets/dialog
import widgets/menus
import ../../src/people { Person }
import ../../src/roles { Role }
import ./layout { Shell, Unremembered }
import ./people_forms { InviteDialog, RenameDialog, role_label }

data PersonRow { id: Text, name: Text, email: Text, role: Text, open_cases: Int, account: Text }

PersonRow is fields.Fields

fn PersonRow.new(person: Person) -> PersonRow {
  Person { id, name, email, open_cases, .. } = person
  account = if person.is_disabled {
    "Disabled"
  } else if person.has_invitation_ended {
    "Invitation ended"
  } else if person.is_invited {
    "Invited"
  } else {
    "Active"
  }

  PersonRow { id, name, email, role: role_label(person.role), open_cases, account }
}

view PeopleScreen() at "/people" in Shell {
  live everyone = await Server.people.list()
  live rows = @everyone.map(person => PersonRow(person))
  live columns = [
    data_table.column("name", "Name"),
    data_table.column("email", "Email"),
    data_table.column("role", "Role", filter: true),
    data_table.column("open_cases", "Open cases"),
    data_table.column("account", "Account", filter: true),
    data_table.actions_column("Actions"),
  ]
  live table = data_table.table(@rows, row => row.id, @columns, default_sort: "name")
  var is_inviting = false
  var reinviting_id: Text? = none
  var renaming_id: Text? = none

  <title>"People"</title>
  <header>
    <h1>"People"</h1>
    <button class="primary" on.click={@is_inviting = true}>
      <Icon name={icons.user_plus}/>"Invite someone"
    </button>
  </header>
  <Unremembered>
    <DataTable table={@table} label="People">
      view cell(row, field) {
        match field {
          "name" => <span class="row"><Avatar name={row.name}/>{row.name}</span>
          "actions" => if @everyone.first_where(it => it.id == row.id) is some(person) {
            <PersonMenu
              person={person}
              on.rename={@renaming_id = person.id}
              on.reinvite={@reinviting_id = person.id}
            />
          }
          else => "{@table.cell_text(row, field)}"
        }
      }
    </DataTable>
  </Unremembered>
  if @is_inviting { <InviteDialog on.close={@is_inviting = false}/> }
  if @everyone.first_where(it => it.id == @reinviting_id) is some(person) {
    <InviteDialog again={person} on.close={@reinviting_id = none}/>
  }
  if @everyone.first_where(it => it.id == @renaming_id) is some(person) {
    <RenameDialog person={person} on.close={@renaming_id = none}/>
  }
}

view PersonMenu(person: Person, on.rename, on.reinvite) {
  <menus.Menu class="ghost icon small" aria-label="Change {person.email}">
    view label() { <Icon name={icons.ellipsis}/> }
    <menus.MenuItem on.click={on.rename()}>"Rename"</menus.MenuItem>
    if person.may_change {
      for role in Role.all if role != person.role {
        <menus.MenuItem on.click={await give_role(person, role)}>"Make {role.name}"</menus.MenuItem>
      }
      <menus.MenuItem
        on.click={await Server.people.set_disabled(person.id, not person.is_disabled)}
      >
        if person.is_disabled { "Enable" } else { "Disable" }
      </menus.MenuItem>
    }
    if person.is_invited and not person.is_disabled {
      <menus.MenuItem on.click={on.reinvite()}>"Invite again"</menus.MenuItem>
    }
    if person.is_invited {
      <menus.MenuItem on.click={await Server.people.withdraw(person.id)}>
        "Withdraw invitation"
      </menus.MenuItem>
    }
  </menus.Menu>
}

fn give_role(take person: Person, role: Role) {
  if role is :director {
    detail =
      "A director sees every case, and can demote or disable any other director, including you."
    if not await dialog.confirm(
      "Make {person.name} a director?",
      detail: detail,
      accept: "Make them a director",
    ) {
      return
    }
  }

  await Server.people.set_role(person.id, role)
}
