// The chief officer's list of accounts. Anyone else's query is refused, and they get the error
// page.
import avatar { Avatar }
import editing { Draft }
import icons { Icon }
import widgets/dialog
import widgets/menus
import widgets/toasts
import /share/roles { Role }
import /src/people { Person }
import ./forms { Field, FormButtons }
import ./layout { StaffLayout }

view PeopleScreen() at "/people" in StaffLayout {
  live everyone = await Server.people.list()

  <title>"People"</title>
  <h1>"People"</h1>
  <div class="with-aside">
    <ul class="list">
      for person in @everyone { <PersonRow person={person}/> }
    </ul>
    <InviteForm/>
  </div>
}

view InviteForm() {
  <form
    class="card"
    on.submit={
      await Server.people.invite(form)
      form.reset()
      toasts.show("They'll get a link by email, to choose a password.", kind: :success)
    }
  >
    <h2>"Invite someone"</h2>
    <Field label="Their name" name="name" required autocomplete="off"/>
    <Field label="Their email" name="email" type="email" required autocomplete="off"/>
    <label>
      "Their role"
      <select name="role">
        for role in Role.all key role { <option value={role}>{role.title()}</option> }
      </select>
    </label>
    <p class="muted">"A chief officer can demote or disable any other, including you."</p>
    <button class="primary">"Invite"</button>
  </form>
}

view PersonRow(person: Person) {
  var is_renaming = false

  <li tabindex="-1">
    <Avatar name={person.name}/>
    <div><strong>{person.name}</strong><small>"{person.role.title()} · {person.email}"</small></div>
    if person.is_invited { <span class="badge warning">"Invited"</span> }
    if person.is_disabled { <span class="badge">"Disabled"</span> }
    <menus.Menu class="ghost icon" aria-label="Manage {person.email}">
      view label() { <Icon name={icons.ellipsis}/> }
      <menus.MenuItem on.click={@is_renaming = true}>"Rename"</menus.MenuItem>
      if not person.is_me { <AccountChoices person={person}/> }
    </menus.Menu>
    if @is_renaming {
      <RenameDialog person={person} on.close={@is_renaming = false}/>
    }
  </li>
}

view AccountChoices(person: Person) {
  <hr/>
  for role in Role.all key role {
    <menus.RadioItem
      checked={role == person.role}
      on.click={await Server.people.set_role(person.id, role)}
    >
      {role.title()}
    </menus.RadioItem>
  }
  <hr/>
  <menus.MenuItem on.click={await Server.people.set_disabled(person.id, not person.is_disabled)}>
    if person.is_disabled { "Enable" } else { "Disable" }
  </menus.MenuItem>
  if person.is_invited {
    <menus.MenuItem on.click={await Server.people.withdraw(person.id)}>
      "Withdraw the invitation"
    </menus.MenuItem>
  }
}

view RenameDialog(person: Person, on.close) {
  var draft = Draft.of(person.name)

  <dialog.AlertDialog aria-label="Rename {person.name}" on.close={on.close()}>
    <form
      edits={edit @draft}
      key={person.id}
      on.submit={
        await Server.people.rename(person.id, form)
        on.close()
      }
    >
      <Field label="Name" value={edit @draft} required/>
      <FormButtons on.cancel={on.close()}/>
    </form>
  </dialog.AlertDialog>
}
