// The form with which a clerk changes someone's name.
import editing { Draft }
import widgets/dialog
import ../../src/people { Person }
import ../../src/state { UserName }
import ./layout { Field }

pub view RenameDialog(person: Person, on.close) {
  var draft = Draft.of(UserName(person.name))

  <dialog.Dialog aria-label="Change of name" on.close={on.close()}>
    <form
      edits={edit @draft}
      key={person.id}
      on.submit={
        await Server.people.rename(person.id, form)
        on.close()
      }
    >
      <hgroup>
        <h2>"Rename {person.name}"</h2>
        <p>{person.email}</p>
      </hgroup>
      <Field label="Their name" value={edit @draft} required autocomplete="off" autofocus/>
      <p class="muted">"The new name is shown everywhere, in earlier news and history too."</p>
      <footer>
        <button class="primary">"Save"</button>
        <button type="button" on.click={on.close()}>"Cancel"</button>
      </footer>
    </form>
  </dialog.Dialog>
}
