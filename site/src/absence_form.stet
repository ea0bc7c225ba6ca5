// How a member enters an absence, and changes it.
import editing { Draft }
import icons { Icon }
import widgets/dialog
import ../../src/absences { AbsenceDetails, OwnAbsence }
import ./layout { Field }

pub view NewAbsenceButton() {
  var is_open = false

  <button class="primary" on.click={@is_open = true}>
    <Icon name={icons.plus}/>"Enter an absence"
  </button>
  if @is_open { <NewAbsenceDialog on.close={@is_open = false}/> }
}

view NewAbsenceDialog(on.close) {
  var draft = Draft<AbsenceDetails>.blank()

  <dialog.Dialog aria-label="New absence" on.close={on.close()}>
    <form
      edits={edit @draft}
      key={1}
      on.submit={
        _ = await Server.absences.add(form)
        on.close()
      }
    >
      <h2>"When will you be away?"</h2>
      <AbsenceFields absence={edit @draft} is_new={true}/>
      <footer>
        <button class="primary">"Add absence"</button>
        <button type="button" on.click={on.close()}>"Cancel"</button>
      </footer>
    </form>
  </dialog.Dialog>
}

pub view EditAbsenceDialog(absence: OwnAbsence, on.close) {
  var draft = Draft.of(absence.details)

  <dialog.Dialog aria-label="Edit your absence" on.close={on.close()}>
    <form
      edits={edit @draft}
      key={absence.id}
      on.submit={
        await Server.absences.update(absence.id, form)
        on.close()
      }
    >
      <h2>"Edit your absence"</h2>
      <AbsenceFields absence={edit @draft} is_new={false}/>
      <footer>
        <button class="primary">"Save"</button>
        <button type="button" on.click={on.close()}>"Cancel"</button>
      </footer>
    </form>
  </dialog.Dialog>
}

view AbsenceFields(edit absence: Draft<AbsenceDetails>, is_new: Bool) {
  live missed = Server.absences.titles_missed(@absence.span.value())
  var is_last_day_chosen = not is_new

  // Most absences last a day, so the last day follows the first until the member chooses one. The
  // dates can't tell whether they have, since one that's being typed passes through others.
  fn follow_first_day() {
    if not @is_last_day_chosen and @absence.span.first_day.value() is some(first) {
      @absence.span.last_day.set(first)
    }
  }

  <div class="field-pair">
    <Field
      label="First day"
      type="date"
      value={edit @absence.span.first_day}
      on.change={follow_first_day()}
      required
      autofocus
    />
    <Field
      label="Last day"
      type="date"
      value={edit @absence.span.last_day}
      on.input={@is_last_day_chosen = true}
      required
    />
    <Field label="Leaving at (optional)" type="time" value={edit @absence.span.leaves}/>
    <Field label="Back at (optional)" type="time" value={edit @absence.span.returns}/>
  </div>
  <div>
    <label>
      "Reason (optional)"
      <input value={edit @absence.reason} autocomplete="off" data-never-store=""/>
    </label>
    <small class="muted">
      "Only you and the clerks can read this. No other member ever sees it."
    </small>
  </div>
  <p class="alert" role="status">
    match @missed {
      some(some([])) => "No votes are listed for that time."
      some(
        some(titles)
      ) => "You'd miss {titles.size.with_noun("vote", "votes")}: {titles.join("; ")}"
      else => "Choose your days to see which votes you'd miss. Times are the House's."
    }
  </p>
}
