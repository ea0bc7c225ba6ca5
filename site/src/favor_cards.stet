// The cards on which a member asks for a favor, takes that back, or takes an opponent's request.
// Each decides only on the votes that are ticked, so a change to another doesn't stop a press.
import calls { Seen }
import icons { Icon }
import widgets/toasts
import ../../src/favors { OpenRequests, OwnRequests }
import ../../src/offers { Proposal }
import ../../src/votes { ListedVote }
import ./proposal_cards { Opponent }
import ./vote_ticks { Tick, VoteTicks }

// Each of these two cards changes the other, which `deciding_on` would take for someone else's
// change. So they have only the server's check.
pub view Asking(own: OwnRequests) {
  if not own.asked.is_empty() {
    <section class="stack">
      <h2>"Your request for a favor"</h2>
      <AskedCard votes={own.asked}/>
    </section>
  }
  if not own.unasked.is_empty() {
    <section class="stack">
      <h2>"Ask for a favor"</h2>
      <AskCard votes={own.unasked}/>
    </section>
  }
}

view AskCard(votes: List<ListedVote>) {
  var unticked = List<Text>()

  fn ask() {
    // allow(unchecked-edit): Taking a request back changes this card, as `Asking` says.
    await Server.favors.ask(Seen.of(ticked(votes, @unticked)))
    toasts.show("Your request is open.", kind: :success)
  }

  <div class="card proposal ask">
    <p class="muted">
      "An opponent who could attend can stay away too. They'll see only your name and these votes, and you'll be paired as soon as one agrees."
    </p>
    <VoteTicks
      votes={votes}
      label="Ask on these votes"
      prefix="Ask on "
      unticked={@unticked}
      on.tick={follow(edit @unticked, value)}
    />
    <div class="row">
      <button on.click={await ask()}><Icon name={icons.hand_helping}/>"Ask the other side"</button>
    </div>
  </div>
}

view AskedCard(votes: List<ListedVote>) {
  var unticked = List<Text>()

  fn take_back() {
    // allow(unchecked-edit): Asking changes this card, as `Asking` says.
    await Server.favors.withdraw(Seen.of(ticked(votes, @unticked)))
  }

  <div class="card proposal own-request">
    <VoteTicks
      votes={votes}
      label="Take back these votes"
      prefix="Take back "
      unticked={@unticked}
      on.tick={follow(edit @unticked, value)}
    />
    <small class="muted">
      "This stays open if a vote moves or its cutoff passes. If it's taken after the cutoff, it will bind you at once."
    </small>
    <div class="row">
      <button on.click={await take_back()}>"Take back request"</button>
    </div>
  </div>
}

pub view RequestList(requests: OpenRequests, edit search: Text) {
  // The field stays once it has been used, so that it doesn't vanish as it's cleared.
  var is_searching = not @search.is_empty()

  if requests.count == 0 and not @is_searching { return }
  <section class="stack">
    <h2>"Opponents asking for a favor"</h2>
    if requests.count > requests.listed.size or @is_searching {
      <input
        type="search"
        class="slim"
        aria-label="Find a request"
        placeholder="Find a request by name"
        value={edit @search}
        on.input={@is_searching = true}
      />
    }
    if requests.count == 0 {
      <p class="muted">"There's no such request for you to take."</p>
    }
    <div class="requests">
      for request in requests.listed { <RequestCard request={request}/> }
    </div>
    if requests.count > requests.listed.size {
      <p class="muted">
        "These are the first {requests.listed.size} of {requests.count}. Find any other by name."
      </p>
    }
  </section>
}

view RequestCard(request: Proposal) {
  var unticked = List<Text>()
  live decision = calls.deciding_on(Proposal { ..request, votes: ticked(request.votes, @unticked) })

  fn take_up() {
    asker = copy request.opponent
    await Server.favors.take_up(@decision.seen)
    toasts.show("You're staying away as a favor to {asker}.", kind: :success)
  }

  <div class="card proposal request">
    <Opponent name={request.opponent}>"Asks you to stay away too"</Opponent>
    <VoteTicks
      votes={request.votes}
      label="Help {request.opponent} on these votes"
      prefix="Help {request.opponent} on "
      unticked={@unticked}
      on.tick={follow(edit @unticked, value)}
    />
    <div class="row">
      <button aria-label="Stay away for {request.opponent}" on.click={await take_up()}>
        <Icon name={icons.hand_helping}/>"Stay away"
      </button>
    </div>
  </div>
}

fn ticked(votes: [ListedVote], unticked: [Text]) -> List<ListedVote> {
  votes.filter(vote => not unticked.has(vote.id))
}

fn follow(edit unticked: List<Text>, tick: Tick) {
  if tick.is_ticked {
    unticked.retain(id => id != tick.vote_id)
  } else {
    unticked.push(tick.vote_id)
  }
}
