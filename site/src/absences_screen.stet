// A member's own absences, each with the votes that it makes them miss.
import calls
import icons { Icon }
import widgets/dialog
import ../../src/absences { AbsenceEntry }
import ../../src/pairs
import ./absence_form { EditAbsenceDialog, NewAbsenceButton }
import ./comeback { ComebackButton }
import ./dates
import ./labels { Standing }
import ./shell { Shell }

view AbsencesScreen() at "/absences" in Shell {
  live entries = await Server.absences.mine()
  live own_pairs = await Server.pairs.mine()
  live current = @entries.filter(entry => not entry.has_ended)
  live ended = @entries.filter(entry => entry.has_ended).reversed()

  <title>"Your absences"</title>
  <header>
    <hgroup>
      <h1>"Your absences"</h1>
      <p>"Opponents only learn which votes you could pair on."</p>
    </hgroup>
    <NewAbsenceButton/>
  </header>
  if @current.is_empty() {
    <div class="empty">
      <Icon name={icons.calendar_check}/>
      if @own_pairs.is_empty() {
        <p>"You have no absences coming up, so you're expected at every vote."</p>
      } else {
        <p>
          "You have no absences coming up, but you've agreed to "
          <a href="/pairs">"stay away as a favor"</a>
          "."
        </p>
      }
    </div>
  }
  <div class="stack">
    for entry in @current key entry.absence.id { <AbsenceCard entry={entry}/> }
  </div>
  if not @ended.is_empty() {
    <section class="stack">
      <h2>"Earlier"</h2>
      for entry in @ended key entry.absence.id { <AbsenceCard entry={entry}/> }
    </section>
  }
}

view AbsenceCard(entry: AbsenceEntry) {
  live details = entry.absence.details
  live when = dates.span(@details.span)
  live decision = calls.deciding_on(entry.absence)
  var is_editing = false

  fn remove() {
    if await dialog.confirm("Remove this absence?", @when, accept: "Remove", is_destructive: true) {
      await Server.absences.withdraw(@decision.seen)
    }
  }

  <article class="card stack absence">
    <header class="row">
      <hgroup>
        <h2>{@when}</h2>
        if not @details.reason.is_blank() {
          <p class="reason"><Icon name={icons.lock}/>{@details.reason}</p>
        }
      </hgroup>
      <div class="row end">
        if entry.is_under_way { <ComebackButton absence_id={entry.absence.id}/> }
        if not entry.has_ended {
          <button class="ghost" aria-label="Edit {@when}" on.click={@is_editing = true}>
            "Edit"
          </button>
        }
        <button class="ghost" aria-label="Remove {@when}" on.click={await remove()}>
          "Remove"
        </button>
      </div>
    </header>
    if not entry.missed.is_empty() {
      <ul class="list">
        for missed in entry.missed key missed.vote.id {
          <li>
            <div>{missed.vote.details.title} <small>{dates.vote_time(missed.vote)}</small></div>
            <Standing entry={missed}/>
          </li>
        }
      </ul>
    } else if not entry.has_ended {
      <p class="muted">"No votes are coming up in this time."</p>
    }
  </article>
  if @is_editing {
    <EditAbsenceDialog absence={entry.absence} on.close={@is_editing = false}/>
  }
}
