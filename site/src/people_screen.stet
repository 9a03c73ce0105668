// The instructors' list of accounts. For anyone else the query is refused, and they get the error
// page.
import avatar { Avatar }
import ../../share/joining { Joining }
import ../../src/account
import ../../src/people { Person }
import ../../src/roles { Role }
import ./layout { Field, Shell }

view PeopleScreen() at "/people" in Shell {
  live everyone = await Server.people.list()
  live is_admin = await Server.account.is_admin()
  live who_may_join = await Server.account.who_may_join()

  <title>"People"</title>
  <main class="flow">
    <h1>"People"</h1>
    <JoiningChoice saved={@who_may_join} is_admin={@is_admin}/>
    <div class="columns">
      <section class="wide">
        <h2>"Accounts"</h2>
        <ul class="list">
          for person in @everyone { <PersonRow person={person} is_admin={@is_admin}/> }
        </ul>
      </section>
      <section>
        <h2>"Invite someone"</h2>
        <InviteForm is_admin={@is_admin}/>
      </section>
    </div>
  </main>
}

view JoiningChoice(saved: Joining, is_admin: Bool) {
  live shown = Server.people.set_joining.pending.last()?.args.choice else saved

  <fieldset>
    <legend>"Who may join"</legend>
    for choice in Joining.all key choice {
      <label>
        <input
          type="radio"
          name="joining"
          checked={choice == @shown}
          disabled={not is_admin}
          on.change={Server.people.set_joining(choice)}
        />
        {choice.label}
      </label>
    }
    if not is_admin {
      <small class="muted">"Only an admin can change this."</small>
    }
  </fieldset>
}

view InviteForm(is_admin: Bool) {
  <form
    on.submit={
      await Server.people.invite(form)
      form.reset()
    }
  >
    <Field label="Their name" name="name" required autocomplete="off"/>
    <Field label="Their email" name="email" type="email" required autocomplete="off"/>
    <label>
      "Their role"
      <select name="role">
        for role in Role.all.filter(it => is_admin or it is :trainee) key role {
          <option value={role}>{role.name}</option>
        }
      </select>
    </label>
    if is_admin {
      <p class="muted">"An admin can demote or disable any other admin, including you."</p>
    }
    <button class="primary">"Invite"</button>
  </form>
}

view PersonRow(person: Person, is_admin: Bool) {
  <li class="person" tabindex="-1">
    <Avatar name={person.name}/>
    <div>
      {person.name}
      <small>
        "{person.email}, {person.role.name}"
        if person.is_invited { ", invited" }
      </small>
    </div>
    if person.may_change {
      <div class="buttons">
        for role in Role.all.filter(it => is_admin and it != person.role) key role {
          <button
            class="ghost small"
            aria-label="Make {person.email} {role.name}"
            on.click={await Server.people.set_role(person.id, role)}
          >
            "Make {role.name}"
          </button>
        }
        verb = if person.is_disabled { "Enable" } else { "Disable" }
        <button
          class="ghost small"
          aria-label="{verb} {person.email}"
          on.click={await Server.people.set_disabled(person.id, not person.is_disabled)}
        >
          {verb}
        </button>
        if person.is_invited {
          <button
            class="ghost small"
            aria-label="Delete {person.email}"
            on.click={await Server.people.withdraw(person.id)}
          >
            "Delete"
          </button>
        }
      </div>
    }
  </li>
}
