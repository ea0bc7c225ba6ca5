// A member's first screen: the votes that they'll miss, who they can pair with, and who asks them
// for a favor.
import icons { Icon }
import ../../src/favor_counts
import ../../src/favors
import ../../src/news
import ../../src/offers
import ../../src/pairs { OwnPair }
import ../../src/votes { VoteEntry }
import ./absence_form { NewAbsenceButton }
import ./dates
import ./favor_cards { Asking, RequestList }
import ./favor_counts_panel { FavorCountsPanel }
import ./labels { Standing, Stat }
import ./news_panel { NewsPanel }
import ./pair_actions { PairActions }
import ./proposal_cards { ReceivedCard, SentCard }
import ./shell { Shell }
import ./suggestions { Suggestions }

view PairsScreen(edit search: Text = "", edit asker: Text = "") at "/pairs" in Shell {
  live requests = await Server.favors.list(@asker)
  live own_requests = await Server.favors.mine()
  live balances = await Server.favor_counts.mine()
  live proposals = await Server.offers.list(@search)
  live entries = await Server.votes.list(false)
  live own_pairs = await Server.pairs.mine()
  live updates = await Server.news.list()
  live missed = @entries.filter(entry => entry.is_away or entry.partner is not none)
  live paired = @missed.count(entry => entry.partner is not none)
  live unpairable = @missed.count(entry => not entry.vote.details.allows_pairing)
  live unpaired = @missed.size - @paired - @unpairable

  <title>"Your pairs"</title>
  <header>
    <h1>"Your pairs"</h1>
    <NewAbsenceButton/>
  </header>
  <NewsPanel items={@updates}/>
  if @missed.is_empty() {
    <div class="empty">
      <Icon name={icons.handshake}/>
      <p>
        "You won't miss any of the votes that are listed. If you have to be away, enter an absence, and you'll see who you can pair with."
      </p>
    </div>
  } else {
    <dl class="stats">
      <Stat label="Votes you'll miss" figure={@missed.size}/>
      <Stat label="Paired" figure={@paired}/>
      <Stat label="Still unpaired" figure={@unpaired} class.warning={@unpaired > 0}/>
      <Stat label="Can't be paired" figure={@unpairable} class.danger={@unpairable > 0}/>
    </dl>
    <div class="two-columns">
      <div class="stack">
        if not @proposals.received.is_empty() {
          <section class="stack">
            <h2>"Offers to answer"</h2>
            for proposal in @proposals.received { <ReceivedCard proposal={proposal}/> }
          </section>
        }
        <section>
          <h2>"Votes you'll miss"</h2>
          <ul class="list missed">
            for entry in @missed key entry.vote.id {
              <MissedVote
                entry={entry}
                pair={@own_pairs.first_where(it => it.vote.id == entry.vote.id)}
              />
            }
          </ul>
        </section>
      </div>
      <div class="stack">
        if not @proposals.sent.is_empty() {
          <section class="stack">
            <h2>"Your offers"</h2>
            for proposal in @proposals.sent { <SentCard proposal={proposal}/> }
          </section>
        }
        <Suggestions proposals={@proposals} search={edit @search} unpaired={@unpaired}/>
        <Asking own={@own_requests}/>
      </div>
    </div>
  }
  <RequestList requests={@requests} search={edit @asker}/>
  <FavorCountsPanel balances={@balances}/>
}

view MissedVote(entry: VoteEntry, pair: OwnPair?) {
  <li>
    <div>
      <strong>{entry.vote.details.title}</strong>
      <small>{dates.vote_time(entry.vote)}</small>
    </div>
    <Standing entry={entry}/>
    if pair is some(own) { <PairActions pair={own} key={own.id}/> }
  </li>
}
