// The votes on a card for an offer or a favor.
import ../../src/votes { ListedVote }
import ./dates

pub data Tick { vote_id: Text, is_ticked: Bool }

// A box for each vote, whose label is the vote's title between `prefix` and `suffix`. A form reads
// the boxes as `vote_ids`, and the page then keeps them through a reload. A card that has to know
// what's ticked before it's pressed follows `on.tick`, and passes what it knows as `unticked`.
pub view VoteTicks(
  votes: List<ListedVote>,
  label: Str,
  prefix: Str = "",
  suffix: Str = "",
  unticked: List<Text> = [],
  on.tick: Tick,
) {
  <fieldset class="choices" name="vote_ids" aria-label={label}>
    for vote in votes {
      <label>
        <input
          type="checkbox"
          name="vote_ids"
          value={vote.id}
          checked={not unticked.has(vote.id)}
          aria-label="{prefix}{vote.details.title}{suffix}"
          on.change={on.tick(Tick { vote_id: vote.id, is_ticked: checked })}
        />
        <VoteLine vote={vote}/>
      </label>
    }
  </fieldset>
}

pub view VoteLine(vote: ListedVote) {
  <span class="vote-line">
    <span>{vote.details.title}</span>
    <small>{dates.vote_time(vote)}</small>
    if vote.stage is :after_cutoff {
      <small class="warning">"Past its cutoff, so this pair would bind you at once"</small>
    }
  </span>
}
