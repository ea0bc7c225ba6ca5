// How a member who has returned early ends their absence.
import calls { Seen }
import widgets/dialog
import ../../src/absences { Comeback, EndingPair }
import ./dates

pub view ComebackButton(absence_id: Text) {
  var asking: Comeback? = none
  var is_confirmed = false

  // The plan is fetched at each press, and doesn't follow later changes. So what's sent is just
  // what the member was asked, and the server refuses it if that's out of date.
  fn come_back() {
    plan = await Server.absences.plan_comeback(absence_id)
    @asking = plan
    await until @asking is none
    if not @is_confirmed { return }

    // allow(unchecked-edit): No refresh changes the plan, as said above.
    await Server.absences.come_back(Seen.of(plan))
  }

  <button on.click={await come_back()}>"I'm back"</button>
  if @asking is some(plan) {
    <Confirmation
      pairs={plan.pairs}
      on.answer={
        @is_confirmed = value
        @asking = none
      }
    />
  }
}

view Confirmation(pairs: List<EndingPair>, on.answer: Bool) {
  <dialog.AlertDialog
    class="comeback"
    aria-label="End this absence now?"
    on.close={on.answer(false)}
  >
    <form on.submit={on.answer(true)}>
      <h2>"End this absence now?"</h2>
      <p>"Your offers and requests on the votes that it still covers will end too."</p>
      if pairs.is_empty() {
        <p>"No pair will be canceled."</p>
      } else {
        <p>"This cancels {pairs.size.with_noun("pair", "pairs")}. Each partner will be told."</p>
        <ul class="list" tabindex="0" aria-label="Pairs that will be canceled">
          for pair in pairs { <EndingPairLine pair={pair}/> }
        </ul>
      }
      <footer>
        <button class="primary">"Yes, I'm back"</button>
        <button type="button" autofocus on.click={on.answer(false)}>"Not yet"</button>
      </footer>
    </form>
  </dialog.AlertDialog>
}

view EndingPairLine(pair: EndingPair) {
  <li>
    <div>
      <strong>"{pair.vote_title} with {pair.partner}"</strong>
      <small>
        {dates.moment(pair.vote_time)}
        if pair.part is not none { " · A favor to you" }
      </small>
      if pair.is_release {
        <small>
          "Past its cutoff, but {pair.partner} has asked to be released. This releases them."
        </small>
      }
    </div>
  </li>
}
