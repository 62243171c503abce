// The manager's list of accounts. Anyone else is refused, and gets the error page.
import avatar { Avatar }
import icons { Icon }
import widgets/menus
import widgets/toasts
import ../../share/roles { Role }
import ../../src/people { Person }
import ../../src/sample
import ./layout { Field, Shell }
import ./rename_dialog { RenameDialog }

view PeopleScreen() at "/people" in Shell {
  live everyone = await Server.people.list()

  <title>"Crew"</title>
  <header>
    <hgroup>
      <h1>"Crew"</h1>
      <p>"Every release takes three people: whoever asks, a yard lead and a manager."</p>
    </hgroup>
  </header>
  <div class="with-aside">
    <ul class="list">
      for person in @everyone.sorted_by(it => (-it.role.rank, it.name[..])) {
        <PersonRow person={person}/>
      }
    </ul>
    <InviteForm/>
  </div>
}

view InviteForm() {
  <form
    class="card"
    on.submit={
      await Server.people.invite(form)
      form.reset()
      toasts.show("The invitation is on its way.", kind: :success)
    }
  >
    <h2>"Invite someone"</h2>
    <Field label="Their name" name="name" required autocomplete="off"/>
    <Field label="Their email" name="email" type="email" required autocomplete="off"/>
    <label>
      "Their role"
      <select name="role">
        for role in Role.all { <option value={role}>{role.title}</option> }
      </select>
    </label>
    <small class="muted">"A manager can demote or disable any other manager, including you."</small>
    <button class="primary">"Invite"</button>
  </form>
}

view PersonRow(person: Person) {
  var is_renaming = false
  var sample_code: Text? = none

  <li tabindex="-1">
    <Avatar name={person.name}/>
    <div><b>{person.name}</b><small>"{person.role.title} · {person.email}"</small></div>
    if person.is_sample and person.is_invited {
      if @sample_code is some(code) {
        <a href="/reset#{code}">"Choose their password"</a>
      } else {
        <button
          class="small"
          aria-label="Try out {person.name}"
          on.click={@sample_code = await Server.sample.crew_code(person.id)}
        >
          "Try out"
        </button>
      }
    } else if person.is_invited {
      <span class="badge warning">"Invited"</span>
    }
    if person.is_disabled { <span class="badge danger">"Disabled"</span> }
    <menus.Menu class="ghost icon" aria-label="Change {person.name}">
      view label() { <Icon name={icons.ellipsis}/> }
      <menus.MenuItem on.click={@is_renaming = true}>"Rename"</menus.MenuItem>
      if person.may_change { <AccountChanges person={person}/> }
    </menus.Menu>
    if @is_renaming {
      <RenameDialog
        name={person.name}
        target={:person}
        id={person.id}
        on.close={@is_renaming = false}
      />
    }
  </li>
}

view AccountChanges(person: Person) {
  for role in Role.all if role != person.role {
    <menus.MenuItem on.click={await Server.people.set_role(person.id, role)}>
      "Make {role.title.lower_ascii()}"
    </menus.MenuItem>
  }
  <menus.MenuItem on.click={await Server.people.set_disabled(person.id, not person.is_disabled)}>
    if person.is_disabled { "Enable" } else { "Disable" }
  </menus.MenuItem>
  if person.is_invited {
    <menus.MenuItem on.click={await Server.people.withdraw(person.id)}>
      "Withdraw invitation"
    </menus.MenuItem>
  }
}
