// The admin's list of accounts. For anyone else the query is refused, and they get the error page.
import avatar { Avatar }
import text_search
import ../../src/people { Person }
import ../../src/roles { Role }
import ./layout { Field, Layout }

view PeopleScreen() at "/people" in Layout {
  live everyone = await Server.people.list()
  var typed = ""
  live found =
    @everyone.filter(person => text_search.contains("{person.name} {person.email}", @typed))

  <title>"People"</title>
  <header>
    <hgroup>
      <h1>"People"</h1>
      <p>
        "Planners keep the network and draft jobs. Supervisors publish, finish and cancel them."
      </p>
    </hgroup>
  </header>
  <div class="with-aside">
    <div class="stack">
      <input
        type="search"
        aria-label="Find someone"
        placeholder="Find by name or email"
        value={edit @typed}
      />
      if @found.is_empty() { <p class="empty">"Nobody matches that."</p> }
      <ul class="list">
        for person in @found.sorted_by(person => -person.role.rank) row_height 60 {
          <PersonRow person={person}/>
        }
      </ul>
    </div>
    <InviteForm/>
  </div>
}

view InviteForm() {
  <form
    class="card"
    on.submit={
      await Server.people.invite(form)
      form.reset()
    }
  >
    <h2>"Invite someone"</h2>
    <Field label="Their name" name="name" required autocomplete="off"/>
    <Field label="Their email" name="email" type="email" required autocomplete="off"/>
    <label>
      "Their role"
      <select name="role" value="planner">
        for role in Role.all key role { <option value={role}>{role.label}</option> }
      </select>
    </label>
    <p class="muted">"An admin can demote or disable any other admin, including you."</p>
    <button class="primary">"Invite"</button>
  </form>
}

view PersonRow(person: Person) {
  <li class="person" tabindex="-1">
    <Avatar name={person.name}/>
    <div>
      {person.name}
      <small>
        "{person.role.label} · {person.email}"
        if person.is_invited { " · invited" }
        if person.is_disabled { " · disabled" }
      </small>
    </div>
    if person.may_change { <PersonButtons person={person}/> }
  </li>
}

view PersonButtons(person: Person) {
  <span class="row">
    for role in Role.all.filter(it => it != person.role) key role {
      <button
        class="small ghost"
        aria-label="Make {person.email} {role.name}"
        on.click={await Server.people.set_role(person.id, role)}
      >
        "Make {role.name}"
      </button>
    }
    verb = if person.is_disabled { "Enable" } else { "Disable" }
    <button
      class="small"
      aria-label="{verb} {person.email}"
      on.click={await Server.people.set_disabled(person.id, not person.is_disabled)}
    >
      {verb}
    </button>
    if person.is_invited {
      <button
        class="small"
        aria-label="Delete {person.email}"
        on.click={await Server.people.withdraw(person.id)}
      >
        "Delete"
      </button>
    }
  </span>
}
