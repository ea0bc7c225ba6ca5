// How a clerk lists a vote, changes it and withdraws it.
import calls
import editing { Draft }
import icons { Icon }
import widgets/dialog
import widgets/menus { MenuItem }
import ../../src/votes { ListedVote, VoteDetails }
import ./layout { Field }

pub view NewVoteButton() {
  var is_open = false

  <button class="primary" on.click={@is_open = true}><Icon name={icons.plus}/>"List a vote"</button>
  if @is_open { <NewVoteDialog on.close={@is_open = false}/> }
}

view NewVoteDialog(on.close) {
  var draft = Draft<VoteDetails>.blank()

  <dialog.Dialog aria-label="New vote" on.close={on.close()}>
    <form
      edits={edit @draft}
      key={1}
      on.submit={
        _ = await Server.votes.add(form)
        on.close()
      }
    >
      <h2>"List a vote"</h2>
      <VoteFields vote={edit @draft}/>
      <footer>
        <button class="primary">"Add to the list"</button>
        <button type="button" on.click={on.close()}>"Cancel"</button>
      </footer>
    </form>
  </dialog.Dialog>
}

pub view VoteMenu(vote: ListedVote) {
  live decision = calls.deciding_on(vote)
  var is_editing = false

  fn withdraw() {
    question = "Withdraw “{vote.details.title}”?"
    detail = "Any pairs on it will lapse."
    if await dialog.confirm(question, detail, accept: "Withdraw", is_destructive: true) {
      await Server.votes.withdraw(@decision.seen)
    }
  }

  <menus.Menu class="ghost" aria-label="Change {vote.details.title}">
    view label() {
      <Icon name={icons.pencil}/> <span class="wide-only">"Change"</span>
    }
    <MenuItem on.click={@is_editing = true}>"Edit vote"</MenuItem>
    <MenuItem on.click={await withdraw()}>"Withdraw vote"</MenuItem>
  </menus.Menu>
  if @is_editing {
    <EditVoteDialog vote={vote} on.close={@is_editing = false}/>
  }
}

view EditVoteDialog(vote: ListedVote, on.close) {
  var draft = Draft.of(vote.details)

  <dialog.Dialog aria-label="Edit the vote" on.close={on.close()}>
    <form
      edits={edit @draft}
      key={vote.id}
      on.submit={
        await Server.votes.update(vote.id, form)
        on.close()
      }
    >
      <h2>"Edit the vote"</h2>
      <VoteFields vote={edit @draft}/>
      if vote.details.allows_pairing {
        if @draft.allows_pairing.value() == false {
          <p class="alert warning">"Every pair on this vote will lapse."</p>
        } else if @draft.date.value() != vote.details.date
            or @draft.time.value() != vote.details.time {
          <p class="alert warning">
            "A pair will lapse unless both its members are away at the new time. A favor will lapse on another day, or if its asker is back."
          </p>
        }
      }
      <footer>
        <button class="primary">"Save"</button>
        <button type="button" on.click={on.close()}>"Cancel"</button>
      </footer>
    </form>
  </dialog.Dialog>
}

view VoteFields(edit vote: Draft<VoteDetails>) {
  // The cutoff's field is hidden while pairing is off, so it mustn't be left to stop the form.
  fn mend_cutoff() {
    if @vote.cutoff_hours.value() is none {
      @vote.cutoff_hours = Draft<VoteDetails>.blank().cutoff_hours
    }
  }

  <Field label="Title" value={edit @vote.title} required autocomplete="off" autofocus/>
  <Field label="Note for members (optional)" value={edit @vote.note} autocomplete="off"/>
  <div class="field-pair">
    <Field label="Date" type="date" value={edit @vote.date} required/>
    <Field label="Time in the House" type="time" value={edit @vote.time} required/>
  </div>
  <label>
    <input
      type="checkbox"
      role="switch"
      checked={edit @vote.allows_pairing}
      on.change={mend_cutoff()}
    />
    "Allow pairing"
  </label>
  if @vote.allows_pairing.value() == true {
    <div>
      <label>
        "Cutoff, in hours before the vote"
        <input inputmode="numeric" value={edit @vote.cutoff_hours} required/>
      </label>
      <small class="muted">
        "From then on, a pair can only be canceled if both members agree."
      </small>
    </div>
  }
}
