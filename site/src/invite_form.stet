// The form with which a clerk invites someone.
import widgets/dialog
import widgets/toasts
import ../../share/sides { Side }
import ../../src/people { Person }
import ../../src/roles { Role }
import ../../src/state { UserName }
import ./layout { Field }

pub view InviteDialog(everyone: List<Person>, is_admin: Bool, on.close) {
  var role = Role.member

  fn invite(name: UserName, email: Text, side: Side?) {
    has_been_clerk = everyone.any(it => it.has_been_clerk and it.email.equals_no_case_ascii(email))
    if @role is not :member and not has_been_clerk {
      if not await confirm_first_role(name, @role) { return }
    }

    await Server.people.invite(@role, name, email, side)
    toasts.show("The invitation is on its way.", kind: :success)
    await on.close()
  }

  <dialog.Dialog aria-label="Invitation" on.close={on.close()}>
    <form on.submit={await invite(form)}>
      <h2>"Invite someone"</h2>
      <Field label="Their name" name="name" required autocomplete="off" autofocus/>
      <Field label="Their email" name="email" type="email" required autocomplete="off"/>
      if is_admin {
        <label>
          "Their role"
          <select value={edit @role}>
            for choice in Role.all { <option value={choice}>{choice.name}</option> }
          </select>
        </label>
      }
      match @role {
        :member => <SideField/>
        :clerk => <p class="muted">"A clerk has no seat, and can read why members are away."</p>
        :admin => <p class="muted">
          "An admin is a clerk who can also demote or disable any other, including you."
        </p>
      }
      <footer>
        <button class="primary">"Send invitation"</button>
        <button type="button" on.click={on.close()}>"Cancel"</button>
      </footer>
    </form>
  </dialog.Dialog>
}

view SideField() {
  <fieldset name="side">
    <legend>"Their side"</legend>
    for side in Side.all {
      <label><input type="radio" name="side" value={side.name} required/> {side.label}</label>
    }
  </fieldset>
}

// Asks before someone is made a clerk or an admin for the first time.
pub fn confirm_first_role(name: Str, role: Role) -> Bool {
  await dialog.confirm(
    "Make {name} {if role is :admin { "an admin" } else { "a clerk" }}?",
    "They'll be able to read why members are away, so they can never be seated afterwards.",
    accept: "Appoint",
    is_destructive: true,
  )
}
