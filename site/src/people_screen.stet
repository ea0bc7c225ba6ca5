// The clerks' list of accounts. For anyone else the query is refused, and they get the error page.
import fields
import icons { Icon }
import extra/data_table { DataTable }
import widgets/dialog
import widgets/menus { MenuItem }
import ../../share/sides { Side }
import ../../src/account
import ../../src/people { Person }
import ../../src/roles { Role }
import ../../src/seats
import ./invite_form { InviteDialog, confirm_first_role }
import ./labels { SideLabel }
import ./rename_form { RenameDialog }
import ./shell { Shell }

data PersonRow { person: Person, position: Text, account: Text }

PersonRow is fields.Fields

const columns = [
  data_table.column("person.name", "Name"),
  data_table.column("person.email", "Email"),
  data_table.column("position", "Position", filter: true),
  data_table.column("account", "Account", filter: true),
  data_table.actions_column("Changes"),
]

view PeopleScreen() at "/people" in Shell {
  live everyone = await Server.people.list()
  live me = await Server.account.me()
  live rows = @everyone.map(row_for)
  live table = data_table.table(@rows, row => row.person.id, columns, default_sort: "person.name")
  live seats = Side.all.map(side => "{@everyone.count(it => it.side == side)} {side.label}")
  var is_inviting = false
  var renaming_id: Text? = none

  <title>"People"</title>
  <header>
    <hgroup>
      <h1>"People"</h1>
      <p>"Seats: {@seats.join(", ")}"</p>
    </hgroup>
    <button class="primary" on.click={@is_inviting = true}>
      <Icon name={icons.user_plus}/>
      "Invite someone"
    </button>
  </header>
  <DataTable table={@table} label="People">
    view cell(row, field) {
      match field {
        "person.name" if row.person.has_namesake => {
          <span class="row">{row.person.name} <span class="badge warning">"Same name"</span></span>
        }
        "position" if row.person.side is some(side) => <SideLabel side={side}/>
        "actions" => <PersonMenu
          person={row.person}
          is_admin={@me.is_admin}
          on.rename={@renaming_id = row.person.id}
        />
        else => "{@table.cell_text(row, field)}"
      }
    }
  </DataTable>
  if @is_inviting {
    <InviteDialog everyone={@everyone} is_admin={@me.is_admin} on.close={@is_inviting = false}/>
  }
  if @everyone.first_where(it => it.id == @renaming_id) is some(person) {
    <RenameDialog person={person} on.close={@renaming_id = none}/>
  }
}

fn row_for(person: Person) -> PersonRow {
  position = match person.role {
    :member if person.has_been_clerk => "Former clerk"
    :member => person.side?.label else "No seat"
    :clerk => "Clerk"
    :admin => "Admin"
  }

  account = if person.is_disabled {
    "Disabled"
  } else if person.is_invited {
    "Invited"
  } else {
    "Active"
  }

  PersonRow { person, position, account }
}

view PersonMenu(person: Person, is_admin: Bool, on.rename) {
  if not person.may_change { return }
  <menus.Menu class="ghost icon small" aria-label="Change {person.name}">
    view label() { <Icon name={icons.ellipsis}/> }
    if not person.has_been_clerk and not person.is_disabled {
      for side in Side.all if person.side != side {
        <MenuItem on.click={await move(person, side)}>"Seat with the {side.label}"</MenuItem>
      }
    }
    if person.side is not none {
      <MenuItem on.click={await move(person, none)}>"Vacate seat"</MenuItem>
    } else if is_admin {
      for role in Role.all if role != person.role {
        <MenuItem on.click={await set_role(person, role)}>"Make {role.name}"</MenuItem>
      }
    }
    <MenuItem on.click={on.rename()}>"Rename"</MenuItem>
    if person.is_disabled {
      <MenuItem on.click={await Server.people.set_disabled(person.id, false)}>
        "Enable account"
      </MenuItem>
    } else {
      <MenuItem on.click={await disable(person)}>"Disable account"</MenuItem>
    }
    if person.is_invited {
      <MenuItem on.click={await Server.people.withdraw(person.id)}>"Withdraw invitation"</MenuItem>
    }
  </menus.Menu>
}

fn move(person: Person, side: Side?) {
  if person.side is some(old_side) {
    question = "Take {person.name} off the {old_side.label} side?"
    detail = "Their pairs on the votes to come will lapse."
    if not await dialog.confirm(question, detail, accept: "Change seat") { return }
  }

  await Server.seats.move(person.id, person.side, side)
}

fn set_role(person: Person, role: Role) {
  if person.has_been_clerk or await confirm_first_role(person.name, role) {
    await Server.people.set_role(person.id, role)
  }
}

fn disable(person: Person) {
  detail = "They'll be signed out, and will lose any seat and their pairs on the votes to come."
  if await dialog.confirm(
    "Disable {person.name}?",
    detail,
    accept: "Disable",
    is_destructive: true,
  ) {
    await Server.people.set_disabled(person.id, true)
  }
}
