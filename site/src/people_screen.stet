// The directors' list of accounts. For anyone else the query is refused, and they get the error
// page.
import avatar { Avatar }
import icons { Icon }
import widgets/menus { Menu, MenuItem }
import ../../share/parade { Parade }
import ../../src/directing
import ../../src/people { Person }
import ../../src/roles { Role }
import ./layout { Field }
import ./shell { Shell }

view PeopleScreen() at "/people" in Shell {
  live everyone = await Server.people.list()
  live parade = await Server.directing.get_parade()

  <title>"People"</title>
  <header>
    <hgroup>
      <h1>"People"</h1>
      <p>"Anyone can create an account, but sees nothing of the parade until you let them in."</p>
    </hgroup>
  </header>
  <div class="columns">
    <section class="wide">
      <h2>"Accounts"</h2>
      <ul class="list">
        for person in @everyone { <PersonRow person={person} parade={@parade}/> }
      </ul>
    </section>
    <section><h2>"Invite someone"</h2><InvitationForm/></section>
  </div>
}

view InvitationForm() {
  <form
    on.submit={
      await Server.people.invite(form)
      form.reset()
    }
  >
    <Field label="Their name" name="name" required autocomplete="off"/>
    <Field label="Their email" name="email" type="email" required autocomplete="off"/>
    <label>
      "Their role"
      <select name="role">
        for role in [Role.leader, Role.director] { <option value={role}>{role.name}</option> }
      </select>
    </label>
    <p class="muted">"A director can demote or disable any other director, including you."</p>
    <button class="primary">"Invite"</button>
  </form>
}

view PersonRow(person: Person, parade: Parade) {
  led = parade.lineup.filter(entry => entry.leader?.id == person.id)

  <li tabindex="-1">
    <Avatar name={person.name}/>
    <div>
      <p>
        <strong>"{person.name} "</strong>
        <span class="badge" class.warning={person.role is :waiting}>{standing(person)}</span>
      </p>
      <small>{person.email}</small>
      if not led.is_empty() {
        <small class="leads">
          if led.size > 3 {
            "Leads {led.size} sections"
          } else {
            "Leads {led.map(entry => entry.section.name).join(", ")}"
          }
        </small>
      }
    </div>
    if person.role is :waiting and not person.is_disabled {
      <button
        aria-label="Let in {person.email}"
        on.click={await Server.people.set_role(person.id, :leader)}
      >
        "Let in"
      </button>
    }
    if person.may_change { <PersonMenu person={person}/> }
  </li>
}

fn standing(person: Person) -> Text {
  if person.is_disabled { return "disabled" }
  if person.is_invited { "{person.role.name}, invited" } else { person.role.name }
}

view PersonMenu(person: Person) {
  <Menu class="ghost icon" aria-label="Change {person.email}">
    view label() { <Icon name={icons.ellipsis}/> }
    for role in [Role.leader, Role.director] if role != person.role {
      <MenuItem on.click={await Server.people.set_role(person.id, role)}>
        "Make {role.name}"
      </MenuItem>
    }
    <MenuItem on.click={await Server.people.set_disabled(person.id, not person.is_disabled)}>
      if person.is_disabled { "Enable" } else { "Disable" }
    </MenuItem>
    if person.is_invited {
      <MenuItem on.click={await Server.people.withdraw(person.id)}>"Withdraw invitation"</MenuItem>
    }
  </Menu>
}
