// The form with which a clerk invites someone.
import widgets/dialog
import widgets/toasts
import ../../share/sides { Side }
import ../../src/people
import ../../src/roles { Role }
import ./layout { Field }

pub view InviteDialog(is_admin: Bool, on.close) {
  var role = Role.member

  <dialog.Dialog aria-label="Invitation" on.close={on.close()}>
    <form
      on.submit={
        await Server.people.invite(@role, form)
        toasts.show("The invitation is on its way.", kind: :success)
        on.close()
      }
    >
      <h2>"Invite someone"</h2>
      <Field label="Their name" name="name" required autocomplete="off" autofocus/>
      <Field label="Their email" name="email" type="email" required autocomplete="off"/>
      if is_admin {
        <label>
          "Their role"
          <select value={edit @role}>
            for choice in Role.all { <option value={choice}>{choice.name}</option> }
          </select>
        </label>
      }
      match @role {
        :member => <SideField/>
        :clerk => <p class="muted">"A clerk has no seat, and can read why members are away."</p>
        :admin => <p class="muted">
          "An admin is a clerk who can also demote or disable any other, including you."
        </p>
      }
      <footer>
        <button class="primary">"Send invitation"</button>
        <button type="button" on.click={on.close()}>"Cancel"</button>
      </footer>
    </form>
  </dialog.Dialog>
}

view SideField() {
  <fieldset name="side">
    <legend>"Their side"</legend>
    for side in Side.all {
      <label><input type="radio" name="side" value={side.name} required/> {side.label}</label>
    }
  </fieldset>
}
