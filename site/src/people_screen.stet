// The teachers' list of accounts. For anyone else the query is refused, and they get the error
// page.
import avatar { Avatar }
import calls { Seen }
import icons { Icon }
import unicode
import widgets/menus
import ../../src/account { UserName }
import ../../src/people { Person }
import ../../src/roles { Role }
import ./layout { Field, Shell }

view PeopleScreen() at "/people" in Shell {
  live everyone = await Server.people.list()
  live is_admin = await Server.account.is_admin()

  <title>"People"</title>
  <hgroup>
    <h1>"People"</h1>
    <p>"Teachers and admins set dishes, and can read every notebook."</p>
  </hgroup>
  <div class="columns two-columns">
    <ul class="list wide">
      for person in @everyone { <PersonRow person={person} is_admin={@is_admin}/> }
    </ul>
    <div class="stack">
      <h2>"Invite someone"</h2><InviteForm everyone={@everyone} is_admin={@is_admin}/>
    </div>
  </div>
}

// Accounts tell addresses apart by this. `folded` ignores case and how an accent was typed, and
// `is_ascii` keeps a sign such as the kelvin's from passing for the letter that it folds to.
data AddressKey { folded: Text, is_ascii: Bool }

fn address_key(email: Str) -> AddressKey {
  AddressKey {
    folded: unicode.fold_simple(unicode.nfc(email)),
    is_ascii: email.char_count() == email.size,
  }
}

view InviteForm(everyone: [Person], is_admin: Bool) {
  fn invite(name: UserName, email: Text, role: Role) {
    wanted = address_key(email)
    shown = everyone.first_where(it => address_key(it.email) == wanted)?.standing

    // allow(unchecked-edit): whom it's about is only known at the press.
    await Server.people.invite(Seen.of(shown), name, email, role)
  }

  <form
    class="card"
    on.submit={
      await invite(form)
      form.reset()
    }
  >
    <Field label="Their name" name="name" required autocomplete="off" dir="auto"/>
    <Field label="Their email" name="email" type="email" required autocomplete="off"/>
    <label>
      "Their role"
      <select name="role">
        for role in Role.all.filter(it => is_admin or it is :student) key role {
          <option value={role}>{role.name}</option>
        }
      </select>
    </label>
    if is_admin {
      <p class="muted">"An admin can demote or disable any other admin, including you."</p>
    }
    <button class="primary">"Invite"</button>
  </form>
}

view PersonRow(person: Person, is_admin: Bool) {
  <li tabindex="-1">
    <Avatar name={person.name} aria-hidden="true"/>
    <div><bdi>{person.name}</bdi><small>{person.email}</small></div>
    if person.is_invited { <span class="badge warning">"invited"</span> }
    if person.is_disabled { <span class="badge danger">"disabled"</span> }
    if person.role != :student { <span class="badge primary">{person.role.name}</span> }
    if person.may_change { <PersonMenu person={person} is_admin={is_admin}/> }
  </li>
}

// These are in a menu so that a stray tap can't let a student read every notebook.
view PersonMenu(person: Person, is_admin: Bool) {
  live decision = calls.deciding_on(person.standing)

  <menus.Menu class="ghost icon" aria-label="Change {person.email}">
    view label() { <Icon name={icons.ellipsis}/> }
    for role in Role.all.filter(it => is_admin and it != person.role) key role {
      <menus.MenuItem on.click={await Server.people.set_role(@decision.seen, role)}>
        "Make {role.name}"
      </menus.MenuItem>
    }
    <menus.MenuItem
      on.click={await Server.people.set_disabled(@decision.seen, not person.is_disabled)}
    >
      if person.is_disabled { "Enable" } else { "Disable" }
    </menus.MenuItem>
    if person.is_invited {
      <menus.MenuItem on.click={await Server.people.withdraw(@decision.seen)}>
        "Withdraw the invitation"
      </menus.MenuItem>
    }
  </menus.Menu>
}
