// The leads' list of accounts. For anyone else the query is refused, and they get the error page.
import avatar { Avatar }
import calls
import icons { Icon }
import extra/data_table
import widgets/menus { Menu, MenuItem }
import widgets/toasts
import ../../src/account
import ../../src/offers
import ../../src/people { Person }
import ../../src/roles { Role }
import ./layout { Field, Shell }
import ./left_behind { LeftBehind }
import ./wording { listed }

view PeopleScreen() at "/people" in Shell {
  live everyone = await Server.people.list()
  live revision = await Server.people.newest_revision()
  live me = await Server.account.me()
  live handovers = await Server.offers.for_leads()

  <title>"People"</title>
  <main class="flow">
    <hgroup>
      <h1>"People"</h1>
      <p>"Everyone here keeps tasks. Leads and admins also see the whole diagram."</p>
    </hgroup>
    <div class="columns">
      <section class="wide">
        <h2>"Accounts"</h2>
        <PeopleTable everyone={@everyone} is_admin={@me.is_admin}/>
      </section>
      <section>
        <h2>"Invite someone"</h2>
        <InviteForm revision={@revision} is_admin={@me.is_admin}/>
      </section>
    </div>
    <LeftBehind handovers={@handovers}/>
  </main>
}

view PeopleTable(everyone: List<Person>, is_admin: Bool) {
  live columns = [
    data_table.column("name", "Name"),
    data_table.column("email", "Email"),
    data_table.column("role", "Role"),
    data_table.actions_column("Change"),
  ]
  live table = data_table.table(everyone, person => person.id, @columns, default_sort: "name")

  <data_table.Table table={@table} label="Accounts">
    view cell(person, field) {
      match field {
        "name" => <span class="person"><Avatar name={person.name}/>{person.name}</span>
        "email" => "{person.email}"
        "role" => <RoleBadges person={person}/>
        else => if person.may_change { <PersonMenu person={person} is_admin={is_admin}/> }
      }
    }
  </data_table.Table>
  if @table.page_count > 1 { <data_table.Footer table={@table}/> }
}

view RoleBadges(person: Person) {
  <span class="person">
    {person.role.name}
    if person.is_invited { <span class="badge">"Invited"</span> }
    if person.is_disabled { <span class="badge warning">"Disabled"</span> }
  </span>
}

view PersonMenu(person: Person, is_admin: Bool) {
  live decision = calls.deciding_on(person.access)

  <Menu class="ghost icon" aria-label="Change {person.email}">
    view label() { <Icon name={icons.ellipsis}/> }
    for role in Role.all.filter(it => is_admin and it != person.role) key role {
      <MenuItem on.click={tell_of(await Server.people.set_role(@decision.seen, role))}>
        "Make {role.name}"
      </MenuItem>
    }
    <MenuItem
      on.click={tell_of(await Server.people.set_disabled(@decision.seen, not person.is_disabled))}
    >
      if person.is_disabled { "Enable" } else { "Disable" }
    </MenuItem>
    if person.is_invited {
      <MenuItem on.click={Server.people.withdraw(@decision.seen)}>"Withdraw invitation"</MenuItem>
    }
  </Menu>
}

fn tell_of(withdrawn: [Text]) {
  match withdrawn {
    [] => {}
    [name] => toasts.show("Their invitation to {name} was withdrawn.")
    else => toasts.show("Their invitations to {listed(withdrawn)} were withdrawn.")
  }
}

view InviteForm(revision: Int, is_admin: Bool) {
  // allow(unchecked-edit): The only saved value is the revision, which the server checks.
  <form
    on.submit={
      await Server.people.invite(form)
      form.reset()
    }
  >
    <input type="hidden" name="seen_revision" value="{revision}"/>
    <Field label="Their name" name="name" required autocomplete="off"/>
    <Field label="Their email" name="email" type="email" required autocomplete="off"/>
    <label>
      "Their role"
      <select name="role">
        for role in Role.all.filter(it => is_admin or it is :engineer) key role {
          <option value={role}>{role.name}</option>
        }
      </select>
    </label>
    if is_admin {
      <p class="muted">"An admin can demote or disable any other admin, including you."</p>
    }
    <button class="primary">"Invite"</button>
  </form>
}
