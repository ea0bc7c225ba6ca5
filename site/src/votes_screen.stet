// The order paper: every vote that's listed, day by day.
import locale
import time
import widgets/tabs
import ../../src/account
import ../../src/votes { VoteEntry }
import ./dates
import ./labels { Standing, pairing_terms }
import ./shell { Shell }
import ./vote_form { NewVoteButton, VoteMenu }

view VotesScreen(edit held: Bool = false) at "/votes" in Shell {
  live me = await Server.account.me()
  live listing = await Server.votes.list(@held)
  live days = days_of(@listing)

  <title>"Votes"</title>
  <header>
    <hgroup>
      <h1>"Votes"</h1>
      <p>"All times are the House's."</p>
    </hgroup>
    if @me.is_clerk { <NewVoteButton/> }
  </header>
  <tabs.Tabs
    id="votes"
    aria-label="Which votes"
    items={[false, true]}
    selected={@held}
    on.select={@held = value}
  >
    view label(is_held) {
      if is_held { "Recently held" } else { "To come" }
    }
  </tabs.Tabs>
  <tabs.Panel id="votes">
    if @listing.is_empty() {
      <p class="empty">
        if @held { "No vote has been held yet." } else { "No votes are listed yet." }
      </p>
    }
    for date in @days key "{date}" {
      <div class="sitting">
        <h2>{locale.date(date, :weekday)} <small>{locale.date(date, :long)}</small></h2>
        <ul class="list">
          for entry in @listing if entry.vote.details.date == date key entry.vote.id {
            <VoteRow entry={entry} is_clerk={@me.is_clerk}/>
          }
        </ul>
      </div>
    }
  </tabs.Panel>
}

// The votes come in order of time, so each day's are together.
fn days_of(listing: [VoteEntry]) -> List<time.Date> {
  var days = List<time.Date>()
  for entry in listing {
    date = entry.vote.details.date
    if days.last() != date { days.push(date) }
  }

  days
}

view VoteRow(entry: VoteEntry, is_clerk: Bool) {
  vote = entry.vote

  <li>
    <time>{dates.clock(vote.details.time)}</time>
    <div>
      <strong>
        if is_clerk {
          <a href="/votes/{vote.id}">{vote.details.title}</a>
        } else {
          {vote.details.title}
        }
      </strong>
      if not vote.details.note.is_blank() { <p>{vote.details.note}</p> }
      <small>{pairing_terms(vote)}</small>
    </div>
    <Standing entry={entry}/>
    if is_clerk and vote.stage is not :held { <VoteMenu vote={vote}/> }
  </li>
}
