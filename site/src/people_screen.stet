// The managers' list of accounts. For anyone else the query is refused, and they get the error
// page.
import icons { Icon }
import extra/data_table
import widgets/dialog
import widgets/menus
import widgets/toasts
import ../../src/account
import ../../src/people { Account }
import ../../src/roles { Role }
import ./days_off_parts { DaysOffDialog, TimetableLines }
import ./layout { Field, PersonName, Shell }

view PeopleScreen() at "/people" in Shell {
  live everyone = await Server.people.list()
  live me = await Server.account.me()
  live columns = [
    data_table.column("name", "Name"),
    data_table.column("email", "Email"),
    data_table.column("role", "Role"),
    data_table.column("timetable", "Days off", has_data: false),
    data_table.column("standing", "Account"),
    data_table.actions_column("Actions"),
  ]
  live table = data_table.table(@everyone, person => person.id, @columns, default_sort: "name")
  var is_inviting = false
  var days_off_id: Text? = none

  <title>"People"</title>
  <header>
    <hgroup>
      <h1>"People"</h1><p>"Everyone here can be given duties, even before they first sign in."</p>
    </hgroup>
    <button class="primary" on.click={@is_inviting = true}>
      <Icon name={icons.user_plus}/>"Invite someone"
    </button>
  </header>
  <data_table.DataTable table={@table} label="People">
    view cell(person, field) {
      match field {
        "name" => <PersonName name={person.name}/>
        "role" => "{role_label(person.role)}"
        "timetable" => <div class="row days-off">
          <TimetableLines timetable={person.days_off} today={@me.today}/>
          if person.may_set_days_off {
            <button
              class="ghost icon"
              aria-label="Set days off for {person.name}"
              on.click={@days_off_id = person.id}
            >
              <Icon name={icons.pencil}/>
            </button>
          }
        </div>
        "standing" => match person.standing {
          :active => <span class="status success">"Active"</span>
          :invited => <span class="status warning">"Invited"</span>
          :left => <span class="status">"Has left"</span>
        }
        "actions" => if person.may_change { <AccountMenu person={person} is_admin={@me.is_admin}/> }
        else => "{@table.cell_text(person, field)}"
      }
    }
  </data_table.DataTable>
  if @is_inviting {
    <InviteDialog is_admin={@me.is_admin} on.close={@is_inviting = false}/>
  }
  if @everyone.first_where(person => person.id == @days_off_id) is some(person) {
    <DaysOffDialog
      name={person.name}
      timetable={person.days_off}
      today={@me.today}
      on.close={@days_off_id = none}
    />
  }
}

table role_label(role: Role) -> Str {
  :employee => "Employee"
  :manager  => "Manager"
  :admin    => "Admin"
}

view AccountMenu(person: Account, is_admin: Bool) {
  action mark_as_left() {
    skip if running

    detail = "They won't be able to sign in, and others will be asked to cover their duties."
    if await dialog.confirm(
      "Has {person.name} left?",
      detail: detail,
      accept: "Yes, they've left",
      is_destructive: true,
    ) {
      await Server.people.set_disabled(person.id, true)
    }
  }

  <menus.Menu class="ghost icon" aria-label="Change {person.email}">
    view label() { <Icon name={icons.ellipsis}/> }
    for role in Role.all.filter(it => is_admin and it != person.role) key role {
      <menus.MenuItem on.click={await Server.people.set_role(person.id, role)}>
        "Make {role.name}"
      </menus.MenuItem>
    }
    match person.standing {
      :active => <menus.MenuItem on.click={mark_as_left()}>"Mark as left"</menus.MenuItem>
      :invited => <menus.MenuItem on.click={await Server.people.withdraw(person.id)}>
        "Withdraw the invitation"
      </menus.MenuItem>
      :left => <menus.MenuItem on.click={await Server.people.set_disabled(person.id, false)}>
        "Bring back"
      </menus.MenuItem>
    }
  </menus.Menu>
}

view InviteDialog(is_admin: Bool, on.close) {
  <dialog.Dialog aria-label="New invitation" on.close={on.close()}>
    <h2>"Invite someone"</h2>
    <form
      on.submit={
        await Server.people.invite(form)
        toasts.show("The invitation is on its way.", kind: :success)
        on.close()
      }
    >
      <Field label="Their name" name="name" required autocomplete="off"/>
      <Field label="Their email" name="email" type="email" required autocomplete="off"/>
      <label>
        "Their role"
        <select name="role">
          for role in Role.all.filter(it => is_admin or it is :employee) key role {
            <option value={role}>{role_label(role)}</option>
          }
        </select>
      </label>
      if is_admin {
        <p class="muted">"An admin can demote or disable any other admin, including you."</p>
      }
      <footer>
        <button type="button" on.click={on.close()}>"Cancel"</button>
        <button class="primary">"Invite"</button>
      </footer>
    </form>
  </dialog.Dialog>
}
