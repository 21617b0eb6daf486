// The rider's list of accounts. For anyone else the query is refused, and they get the error page.
import ../../src/people { Person }
import ../../src/roles { Role }
import ./layout { Field, Shell }

view PeopleScreen() at "/people" in Shell {
  live everyone = await Server.people.list()

  <title>"People"</title>
  <main class="flow">
    <header>
      <hgroup><h1>"People"</h1><p>"To give someone a gate, edit their farm."</p></hgroup>
    </header>
    <div class="columns">
      <ul class="list wide">
        for person in @everyone { <PersonRow person={person}/> }
      </ul>
      <form
        class="card"
        on.submit={
          await Server.people.invite(form)
          form.reset()
        }
      >
        <h2>"Invite someone"</h2>
        <Field label="Their name" name="name" required autocomplete="off"/>
        <Field label="Their email" name="email" type="email" required autocomplete="off"/>
        <label>
          "Their role"
          <select name="role">
            for role in Role.all key role {
              <option value={role}>{role.name}</option>
            }
          </select>
        </label>
        <small>"A rider can demote or disable any other rider, including you."</small>
        <button class="primary">"Invite"</button>
      </form>
    </div>
  </main>
}

view PersonRow(person: Person) {
  <li tabindex="-1">
    <div>
      {person.name}
      <small>
        "{person.email} · {person.role.name}"
        if person.is_invited { " · invited" }
        if person.is_disabled { " · disabled" }
      </small>
    </div>
    if person.may_change {
      for role in Role.all.filter(it => it != person.role) key role {
        <button
          class="ghost small"
          aria-label="Make {person.email} a {role.name}"
          on.click={await Server.people.set_role(person.id, role)}
        >
          "Make a {role.name}"
        </button>
      }
      verb = if person.is_disabled { "Enable" } else { "Disable" }
      <button
        class="ghost small"
        aria-label="{verb} {person.email}"
        on.click={await Server.people.set_disabled(person.id, not person.is_disabled)}
      >
        {verb}
      </button>
      if person.is_invited {
        <button
          class="ghost small"
          aria-label="Delete {person.email}"
          on.click={await Server.people.withdraw(person.id)}
        >
          "Delete"
        </button>
      }
    }
  </li>
}
