// The list of accounts. For anyone who can't manage people the query is refused, and they get the
// error page.
import icons { Icon }
import extra/data_table { column, DataTable, FilterOption }
import widgets/dialog
import widgets/menus
import widgets/toasts
import ../../share/plan { in_a_sentence }
import ../../src/account
import ../../src/people { Person, Review }
import ../../src/roles { Role }
import ./layout { Field, Shell }

view PeopleScreen() at "/people" in Shell {
  live everyone = await Server.people.list()
  live me = await Server.account.me()
  live gives_roles = @me.duties.has(:give_roles)
  live columns = [
    column("name", "Name"),
    column("email", "Email"),
    column("role", "Role", options: Role.all.map(it => FilterOption {
      value: it.name,
      label: it.title,
    })),
    column("account", "Account", has_data: false),
    data_table.actions_column("Actions"),
  ]
  live table = data_table.table(@everyone, person => person.id, @columns, default_sort: "name")
  var is_inviting = false

  <title>"People"</title>
  <header>
    <hgroup>
      <h1>"People"</h1>
      <p>"An exhibitor can be assigned a booth as soon as they've been invited."</p>
    </hgroup>
    <button class="primary" on.click={@is_inviting = true}>
      <Icon name={icons.user_plus}/>"Invite someone"
    </button>
  </header>
  <DataTable table={@table} label="People">
    view cell(person, field) {
      match field {
        "role" => "{person.role.title}"
        "account" if person.is_disabled => <span class="status danger">"Disabled"</span>
        "account" if person.is_invited => <span class="status warning">"Invited"</span>
        "account" => <span class="status success">"Active"</span>
        "actions" => if person.may_change {
          <PersonMenu person={person} gives_roles={@gives_roles}/>
        }
        else => "{@table.cell_text(person, field)}"
      }
    }
  </DataTable>
  if @is_inviting {
    <InviteDialog gives_roles={@gives_roles} on.close={@is_inviting = false}/>
  }
}

view PersonMenu(person: Person, gives_roles: Bool) {
  fn disable() {
    reviews = await Server.people.reviews_at_stake(person.id)
    if not reviews.is_empty() and not await confirm_ending(reviews, person) { return }
    await Server.people.set_disabled(person.id, true, reviews.map(it => it.hall_id))
  }

  <menus.Menu class="ghost icon small" aria-label="Change {person.email}">
    view label() { <Icon name={icons.ellipsis}/> }
    for role in Role.all.filter(it => gives_roles and it != person.role) key role {
      <menus.MenuItem on.click={await Server.people.set_role(person.id, role)}>
        "Change role to {role.title}"
      </menus.MenuItem>
    }
    if person.is_disabled {
      <menus.MenuItem on.click={await Server.people.set_disabled(person.id, false)}>
        "Enable"
      </menus.MenuItem>
    } else {
      <menus.MenuItem on.click={await disable()}>"Disable"</menus.MenuItem>
    }
    if person.is_invited {
      <menus.MenuItem on.click={await Server.people.withdraw(person.id)}>
        "Delete invitation"
      </menus.MenuItem>
    }
  </menus.Menu>
}

fn confirm_ending(reviews: [Review], person: Person) -> Bool {
  halls = in_a_sentence(reviews.map(it => it.hall_name))
  ended = reviews.size.with_noun("review", "reviews")
  await dialog.confirm(
    "Disable {person.name}, and end {ended}?",
    detail: "They've consented to lose a corner in {halls}, so the review there will end. The drawing stays as a draft, and every exhibitor's answer is canceled. Enabling them won't bring any back.",
    accept: "Disable and end {ended}",
    is_destructive: true,
  )
}

view InviteDialog(gives_roles: Bool, on.close) {
  <dialog.Dialog aria-label="Invitation" on.close={on.close()}>
    <form
      on.submit={
        await Server.people.invite(form)
        toasts.show("The invitation is on its way", kind: :success)
        await on.close()
      }
    >
      <h2>"Invite someone"</h2>
      <Field
        label="Their name, or an exhibitor's company"
        name="name"
        required
        autocomplete="off"
        autofocus
      />
      <Field label="Their email" name="email" type="email" required autocomplete="off"/>
      <label>
        "Their role"
        <select name="role">
          for role in Role.all.filter(it => gives_roles or it is :exhibitor) key role {
            <option value={role}>{role.title}</option>
          }
        </select>
      </label>
      if gives_roles {
        <p class="muted">"An admin can demote or disable any other admin, including you."</p>
      }
      <footer>
        <button type="button" on.click={on.close()}>"Cancel"</button>
        <button class="primary">"Invite"</button>
      </footer>
    </form>
  </dialog.Dialog>
}
