// The cards on which a member offers a pair, answers an offer, or takes one back.
import avatar { Avatar }
import calls
import icons { Icon }
import widgets/toasts
import ../../src/offers { Proposal }
import ./vote_ticks { VoteLine, VoteTicks }

// `unpaired` is how many votes the member still needs a partner for.
pub view SuggestionCard(proposal: Proposal, unpaired: Int) {
  live decision = calls.deciding_on(proposal)

  fn offer(vote_ids: List<Text>) {
    opponent = copy proposal.opponent
    await Server.offers.make(@decision.seen, vote_ids)
    toasts.show("Your offer is with {opponent}.", kind: :success)
  }

  // allow(unchecked-edit): The ticks replace nothing, and the server checks the proposal as seen.
  <form class="card proposal suggested" on.submit={await offer(form)}>
    <Opponent name={proposal.opponent}>
      "Matches {proposal.votes.size} of your {unpaired.with_noun("unpaired vote", "unpaired votes")}"
    </Opponent>
    <VoteTicks
      votes={proposal.votes}
      label="Votes to pair on with {proposal.opponent}"
      suffix=" with {proposal.opponent}"
    />
    <div class="row">
      <button aria-label="Offer to pair with {proposal.opponent}">
        <Icon name={icons.handshake}/>"Offer to pair"
      </button>
    </div>
  </form>
}

pub view ReceivedCard(proposal: Proposal) {
  live decision = calls.deciding_on(proposal)

  fn accept(vote_ids: List<Text>) {
    opponent = copy proposal.opponent
    await Server.offers.accept(@decision.seen, vote_ids)
    toasts.show("You're paired with {opponent}.", kind: :success)
  }

  // allow(unchecked-edit): The ticks replace nothing, and the server checks the proposal as seen.
  <form class="card proposal received" on.submit={await accept(form)}>
    <Opponent name={proposal.opponent}>"Offers to pair with you"</Opponent>
    <VoteTicks
      votes={proposal.votes}
      label="Votes to pair on with {proposal.opponent}"
      suffix=" with {proposal.opponent}"
    />
    <div class="row">
      <button class="primary" aria-label="Accept {proposal.opponent}'s offer">"Accept"</button>
      <button
        type="button"
        class="ghost"
        aria-label="Decline {proposal.opponent}'s offer"
        on.click={await Server.offers.decline(@decision.seen)}
      >
        "Decline"
      </button>
    </div>
  </form>
}

pub view SentCard(proposal: Proposal) {
  live decision = calls.deciding_on(proposal)

  <div class="card proposal sent">
    <Opponent name={proposal.opponent}>"Hasn't answered your offer yet"</Opponent>
    <ul class="choices">
      for vote in proposal.votes { <li><VoteLine vote={vote}/></li> }
    </ul>
    <small class="muted">
      "This stays open if a vote moves or its cutoff passes. If it's accepted after the cutoff, it will bind you at once."
    </small>
    <div class="row">
      <button
        aria-label="Withdraw your offer to {proposal.opponent}"
        on.click={await Server.offers.withdraw(@decision.seen)}
      >
        "Withdraw offer"
      </button>
    </div>
  </div>
}

pub view Opponent(name: Str, children: view()) {
  <div class="opponent">
    <Avatar name={name}/>
    <hgroup>
      <h3>{name}</h3>
      <p>children()</p>
    </hgroup>
  </div>
}
