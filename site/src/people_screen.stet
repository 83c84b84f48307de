// The coordinators' lists of whom to phone, of silent points and of accounts. For anyone else the
// queries are refused, and they get the error page.
import icons { Icon }
import extra/data_table
import widgets/dialog
import widgets/menus { Menu, MenuItem }
import ../../src/account
import ../../src/assignments
import ../../src/overview
import ../../src/people { Person }
import ../../src/roles { Role }
import ../../src/whom_to_phone
import ./layout { DialogButtons, Field, Layout }
import ./out_of_date { ShowsRiver }
import ./practice_controls { NotUpToDate, PracticeBanner }
import ./silent_point_list { SilentPointList }
import ./which_river { River, RiverReply }
import ./whom_to_phone_list { WhomToPhoneList }

view PeopleScreen() at "/people" in Layout {
  live everyone = await Server.people.list()
  live is_admin = await Server.account.is_admin()
  live present = await Server.overview.current()
  live listed = await Server.assignments.list()
  live to_phone = await Server.whom_to_phone.list()
  live river = River.of_screen([@present.river(), @listed.river(), @to_phone.river()])
  live assigned = @river.keep(@listed)?.rows
  var is_inviting = false

  <title>"People"</title>
  <PracticeBanner river={@river}/>
  <header>
    <h1>"People"</h1>
    <button class="primary" on.click={@is_inviting = true}>
      <Icon name={icons.plus}/>"Invite someone"
    </button>
  </header>
  <section>
    <h2>"Whom to phone"</h2>
    if @river.keep(@to_phone) is some(list) {
      <WhomToPhoneList list={list}/>
    } else {
      <NotUpToDate/>
    }
  </section>
  <section>
    <h2>"Silent points, and who to call"</h2>
    <ShowsRiver as_of={@present.as_of}/>
    if @river.keep(@present) is some(now) and @assigned is some(assigned) {
      <SilentPointList now={now} assigned={assigned} everyone={@everyone}/>
    } else {
      <NotUpToDate/>
    }
  </section>
  <section>
    <h2>"Everyone"</h2>
    <PeopleTable everyone={@everyone} assigned={@assigned else []} is_admin={@is_admin}/>
  </section>
  if @is_inviting {
    <InviteDialog is_admin={@is_admin} on.close={@is_inviting = false}/>
  }
}

view PeopleTable(everyone: List<Person>, assigned: [assignments.Assignment], is_admin: Bool) {
  live columns = [
    data_table.column("name", "Name"),
    data_table.column("role", "Role"),
    data_table.column("phone", "Phone", sortable: false),
    data_table.column("points", "Points", cell_class: "wrap", has_data: false),
    data_table.actions_column("Changes"),
  ]
  live table = data_table.table(everyone, person => person.id, @columns, default_sort: "name")

  <data_table.Table table={@table} label="Accounts">
    view cell(person, field) {
      match field {
        "name" => <div class="two-lines">
          <strong>{person.name}</strong><small class="muted">{person.email}</small>
        </div>
        "role" => <Standing person={person}/>
        "points" => "{assigned.filter(it => it.observer_ids.has(person.id)).map(it => it.point.name).join(", ")}"
        "actions" => if person.may_change { <PersonMenu person={person} is_admin={is_admin}/> }
        else => "{@table.cell_text(person, field)}"
      }
    }
  </data_table.Table>
  <data_table.Footer table={@table}/>
}

view Standing(person: Person) {
  "{person.role.name} "
  if person.is_invited { <span class="badge">"Invited"</span> }
  if person.is_disabled { <span class="badge warning">"Disabled"</span> }
}

view PersonMenu(person: Person, is_admin: Bool) {
  <Menu class="ghost icon" aria-label="Change {person.email}">
    view label() { <Icon name={icons.ellipsis}/> }
    for role in Role.all.filter(it => is_admin and it != person.role) key role {
      <MenuItem on.click={Server.people.set_role(person.id, role)}>"Make {role.name}"</MenuItem>
    }
    <MenuItem on.click={Server.people.set_disabled(person.id, not person.is_disabled)}>
      if person.is_disabled { "Enable" } else { "Disable" }
    </MenuItem>
    if person.is_invited {
      <MenuItem on.click={Server.people.withdraw(person.id)}>"Withdraw the invitation"</MenuItem>
    }
  </Menu>
}

view InviteDialog(is_admin: Bool, on.close) {
  <dialog.Dialog aria-label="Invitation" on.close={on.close()}>
    <form
      on.submit={
        await Server.people.invite(form)
        on.close()
      }
    >
      <h2>"Invite someone"</h2>
      <Field label="Their name" name="name" required autocomplete="off"/>
      <Field label="Their email" name="email" type="email" required autocomplete="off"/>
      <label>
        "Their role"
        <select name="role">
          for role in Role.all.filter(it => is_admin or it is :observer) key role {
            <option value={role}>{role.name}</option>
          }
        </select>
      </label>
      if is_admin {
        <p class="muted">"An admin can demote or disable any other admin, including you."</p>
      }
      <DialogButtons accept="Invite" on.cancel={on.close()}/>
    </form>
  </dialog.Dialog>
}
