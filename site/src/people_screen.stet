// The staff's list of accounts. For anyone else the query is refused, and they get the error page.
import calls { Seen }
import widgets/dialog
import ../../src/account
import ../../src/disabling { Departure }
import ../../src/people { Person }
import ../../src/roles { Role }
import ./layout { Field, Shell }
import ./yarn { kg }

view PeopleScreen() at "/people" in Shell {
  live everyone = await Server.people.list()
  live is_admin = await Server.account.is_admin()

  <title>"People"</title>
  <h1>"People"</h1>
  <ul class="list">
    for person in @everyone { <PersonRow person={person} is_admin={@is_admin}/> }
  </ul>
  <h2>"Invite someone"</h2>
  <form
    class="card"
    on.submit={
      await Server.people.invite(form)
      form.reset()
    }
  >
    <Field label="Their name" name="name" required autocomplete="off"/>
    <Field label="Their email" name="email" type="email" required autocomplete="off"/>
    <label>
      "Their role"
      <select name="role">
        for role in Role.all.filter(it => @is_admin or it is :designer) key role {
          <option value={role}>{role.name}</option>
        }
      </select>
    </label>
    if @is_admin {
      <p class="muted">"An admin can demote or disable any other admin, including you."</p>
    }
    <button class="primary">"Invite"</button>
  </form>
}

view PersonRow(person: Person, is_admin: Bool) {
  <li tabindex="-1">
    <div>
      "{person.name} ({person.email})"
      <small>
        {person.role.name}
        if person.is_invited { ", invited" }
      </small>
    </div>
    if person.may_change {
      for role in Role.all.filter(it => is_admin and it != person.role) key role {
        <button
          class="ghost small"
          aria-label="Make {person.email} {role.name}"
          on.click={await Server.people.set_role(person.id, role)}
        >
          "Make {role.name}"
        </button>
      }
      verb = if person.is_disabled { "Enable" } else { "Disable" }
      <button
        class="ghost small"
        aria-label="{verb} {person.email}"
        on.click={
          if person.is_disabled {
            await Server.people.enable(person.id)
          } else {
            await disable(person)
          }
        }
      >
        {verb}
      </button>
      if person.is_invited {
        <button
          class="ghost small"
          aria-label="Delete {person.email}"
          on.click={await Server.people.withdraw(person.id)}
        >
          "Delete"
        </button>
      }
    }
  </li>
}

// Asks first if that would free any kilos. The server refuses if they're no longer the ones that
// the question named.
fn disable(person: Person) {
  // allow(unchecked-edit): the question itself shows these kilos, so they're the ones that are read.
  seen = Seen.of(Departure { account_id: person.id, commitments: person.commitments })
  leaving = person.commitments.map(it => Text("{kg(it.kilos)} will leave lot {it.lot}"))
  if leaving.is_empty()
      or await dialog.confirm(
        "Disable {person.name}?",
        detail: "{leaving.join(", and ")}. Enabling the label again won't put them back.",
        accept: "Disable",
        is_destructive: true,
      ) {
    await Server.people.disable(seen)
  }
}
