// The opponents who will miss the most of the same votes as the member.
import ../../src/offers { Proposals }
import ./proposal_cards { SuggestionCard }

const shown_at_first = 3

// `unpaired` is how many votes the member still needs a partner for.
pub view Suggestions(proposals: Proposals, edit search: Text, unpaired: Int) {
  var is_expanded = false

  // The field stays once it has been used, so that it doesn't vanish as it's cleared.
  var is_searching = not @search.is_empty()

  live best = proposals.suggested
  live shown = if @is_expanded { @best.size } else { min(@best.size, shown_at_first) }

  <section class="stack">
    <h2>"Suggested partners"</h2>
    if proposals.suggested_count > shown_at_first or @is_searching {
      <input
        type="search"
        aria-label="Find an opponent"
        placeholder="Find an opponent by name"
        value={edit @search}
        on.input={@is_searching = true}
      />
    }
    if unpaired == 0 {
      <p class="muted">"You don't need another partner."</p>
    } else if @best.is_empty() and not @search.is_blank() {
      <p class="muted">"Nobody of that name can be offered a pair."</p>
    } else if @best.is_empty() {
      <p class="muted">
        "There's nobody else to ask yet. Opponents appear here as they enter their absences."
      </p>
    }
    for proposal in @best[..@shown] {
      <SuggestionCard proposal={proposal} unpaired={unpaired}/>
    }
    if @shown < @best.size {
      <button class="ghost" on.click={@is_expanded = true}>
        "Show {@best.size - @shown} more"
      </button>
    } else if @shown < proposals.suggested_count {
      <p class="muted">
        "These are the best {@shown} of {proposals.suggested_count}. Find any other by name."
      </p>
    }
  </section>
}
