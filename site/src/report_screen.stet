// One vote, as a clerk sees it: the chamber, who is unmatched, the pairs and their history.
import locale
import widgets/tooltips
import ../../share/sides { Side }
import ../../share/tally { Attendee, Bench, Tally }
import ../../src/report { HistoryLine, NamedPair }
import ./chamber { Chamber }
import ./dates
import ./labels { FavorBadge, Margin, SideLabel, pairing_terms }
import ./shell { Shell }
import ./vote_form { VoteMenu }

view ReportScreen(id: Text) at "/votes/{id}" in Shell {
  live report = await Server.report.on_vote(id)
  live vote = @report.vote
  live is_held = @vote.stage is :held

  <title>{@vote.details.title}</title>
  <header>
    <hgroup>
      <h1>{@vote.details.title}</h1>
      <p>"{dates.vote_time(@vote)} · {pairing_terms(@vote)}"</p>
    </hgroup>
    if @is_held { <span class="badge">"Held"</span> } else { <VoteMenu vote={@vote}/> }
  </header>
  if not @vote.details.note.is_blank() { <p>{@vote.details.note}</p> }
  if not @is_held {
    <div class="card outlook">
      <Chamber roll={@report.roll}/>
      <Reckoning tally={Tally.of(@report.roll)}/>
    </div>
  }
  <div class="columns">
    if not @is_held {
      <UnmatchedMembers roll={@report.roll} asker_ids={@report.asker_ids}/>
    }
    <PairList pairs={@report.pairs}/>
    <History lines={@report.history}/>
  </div>
  <tooltips.Tooltips delay={100ms}/>
}

view Reckoning(tally: Tally) {
  <div class="stack reckoning">
    <hgroup>
      <p>"Expected margin"</p>
      <h2><Margin margin={tally.margin()}/></h2>
    </hgroup>
    <BenchSum side={:government} bench={tally.government}/>
    <BenchSum side={:opposition} bench={tally.opposition}/>
    <p class={if tally.is_upset() { "alert danger" } else { "muted" }}>
      <span>
        if tally.is_upset() { "Unmatched absences change the result. " }
        "With nobody away: "
        <Margin margin={tally.full_margin()}/>
      </span>
    </p>
  </div>
}

view BenchSum(side: Side, bench: Bench) {
  <p class="bench">
    <SideLabel side={side}/>
    <span class="sum">
      "{bench.seats().with_noun("seat", "seats")} − {bench.paired} paired − {bench.unmatched} unmatched = "
      <strong>"{bench.voting} voting"</strong>
    </span>
  </p>
}

view UnmatchedMembers(roll: List<Attendee>, asker_ids: List<Text>) {
  live unmatched = by_side_and_name(roll.filter(member => member.attendance is :unmatched))

  <section>
    <h2>"Unmatched absences"</h2>
    if @unmatched.is_empty() { <p class="muted">"Nobody is away without a partner."</p> }
    <ul class="list unmatched-members">
      for member in @unmatched {
        <li>
          <div>
            {member.name}
            if asker_ids.has(member.id) { <small>"Has asked for a favor"</small> }
          </div>
          <SideLabel side={member.side}/>
        </li>
      }
    </ul>
  </section>
}

fn by_side_and_name(take members: List<Attendee>) -> List<Attendee> {
  locale.sort_by(edit members, member => copy member.name)
  members.sorted_by(member => Int(member.side))
}

view PairList(pairs: List<NamedPair>) {
  <section>
    <h2>"Pairs"</h2>
    if pairs.is_empty() { <p class="muted">"There are no pairs on this vote."</p> }
    <ul class="list pairs">
      for pair in pairs {
        <li>
          <div>
            <span class="side-text government">{pair.government}</span>
            " with "
            <span class="side-text opposition">{pair.opposition}</span>
            if pair.release_asked_by is some(asker) {
              <small>"{asker} has asked for a release"</small>
            }
          </div>
          <FavorBadge
            helper={pair.helper}
            government={pair.government}
            opposition={pair.opposition}
          />
        </li>
      }
    </ul>
  </section>
}

view History(lines: List<HistoryLine>) {
  <section>
    <h2>"History"</h2>
    if lines.is_empty() {
      <p class="muted">"Each pair that's made or ended will be recorded here."</p>
    }
    <ul class="list history">
      for i, line in lines key i {
        <li>
          <div><span>{sentence(line)}</span><small>{dates.moment(line.at)}</small></div>
          <FavorBadge
            helper={line.helper}
            government={line.government}
            opposition={line.opposition}
          />
        </li>
      }
    </ul>
  </section>
}

fn sentence(line: HistoryLine) -> Text {
  both = "{line.government} and {line.opposition}"
  partner = if line.by == line.government { line.opposition } else { line.government }
  match line.what {
    :declined => "{line.by} declined {partner}'s offer."
    :paired if line.helper is not none => "{line.by} took {partner}'s request."
    :paired => "{line.by} accepted {partner}'s offer."
    :canceled => "{line.by} canceled the pair with {partner}."
    :release_asked => "{line.by} asked {partner} for a release."
    :request_withdrawn => "{line.by} no longer asks {partner} for a release."
    :release_refused => "{line.by} didn't release {partner}."
    :released => "{line.by} released {partner}."
    :rescheduled => "{line.by} changed the time or cutoff. {both} stay paired."
    :vote_changed | :vote_withdrawn => "{line.by} changed the vote, so the pair of {both} lapsed."
    :seat_changed => "{line.by} changed a seat, so the pair of {both} lapsed."
  }
}
