// How two members come to a pair. The app suggests opponents, one member offers, and the other
// accepts.
import calls { Seen }
import unicode
import zone { Zone }
import server/backend { Now, ServerZone, Tx, User }
import ./access
import ./access { Member }
import ./account
import ./agreements
import ./history
import ./names
import ./pairing
import ./state { Offer, State }
import ./votes
import ./votes { ListedVote }

// An opponent, and votes on which the caller could pair with them. A mutation is given one as the
// caller saw it, so they don't act on a vote that has since moved, or passed its cutoff. An offer
// that has been made stays open through both.
pub data Proposal { key opponent_id: Text, opponent: Text, votes: List<ListedVote> }

// `suggested` leaves out the votes on which either of the two has made an offer. It has only
// the best, out of `suggested_count`.
pub data Proposals {
  received: List<Proposal>,
  sent: List<Proposal>,
  suggested: List<Proposal>,
  suggested_count: Int,
}

// In a large House hundreds of opponents may match, and every open page asks again after each save.
const max_suggestions = 12

type Kind = received | sent | suggested

// `search` narrows the suggestions by name.
export query list(
  user: User,
  db: State,
  now: Now,
  house: ServerZone,
  search: Text = "",
) -> Proposals {
  claim if succeeds {
    every it in result.suggested { is_possible(db, user.id, it, now) }
  }

  me = access.member(db, user)
  suggested = names.search(ranked(db, me, :suggested, now, house), search, it => copy it.opponent)
  Proposals {
    received: ranked(db, me, :received, now, house),
    sent: ranked(db, me, :sent, now, house),
    suggested: suggested[..min(suggested.size, max_suggestions)],
    suggested_count: suggested.size,
  }
}

export mutation make(
  user: User,
  edit db: State,
  edit tx: Tx,
  house: ServerZone,
  seen: Seen<Proposal>,
  vote_ids: List<Text>,
) {
  me = access.member(db, user)
  check_choice(seen, current(db, me, seen.value.opponent_id, :suggested, tx.now, house), vote_ids)
  for vote_id in vote_ids {
    db.offers.put((vote_id, me.id, seen.value.opponent_id), Offer { made: tx.now })
  }
}

// Any of the offered votes that aren't chosen are declined.
export mutation accept(
  user: User,
  edit db: State,
  edit tx: Tx,
  house: ServerZone,
  seen: Seen<Proposal>,
  vote_ids: List<Text>,
) {
  (me, opponent_id) = (access.member(db, user), seen.value.opponent_id)
  check_choice(seen, current(db, me, opponent_id, :received, tx.now, house), vote_ids)
  for vote in seen.value.votes {
    invariant agreements.only_agreed(old db, db, me.id, old tx)
    invariant if (old db).has_one_partner_each() { db.has_one_partner_each() }

    if vote_ids.has(vote.id) {
      check_may_accept(db, me, opponent_id, vote.id, tx.now)
      agreements.add_pair(edit db, edit tx, me, opponent_id, vote.id, favor: none)
    } else {
      turn_down(edit db, edit tx, me, opponent_id, vote)
    }
  }
}

export mutation decline(
  user: User,
  edit db: State,
  edit tx: Tx,
  house: ServerZone,
  seen: Seen<Proposal>,
) {
  (me, opponent_id) = (access.member(db, user), seen.value.opponent_id)
  check_current(seen, current(db, me, opponent_id, :received, tx.now, house))
  for vote in seen.value.votes { turn_down(edit db, edit tx, me, opponent_id, vote) }
}

// This is refused if the offer has just been accepted, so that the member doesn't think they're
// free.
export mutation withdraw(
  user: User,
  edit db: State,
  edit tx: Tx,
  house: ServerZone,
  seen: Seen<Proposal>,
) {
  (me, opponent_id) = (access.member(db, user), seen.value.opponent_id)
  check_current(seen, current(db, me, opponent_id, :sent, tx.now, house))
  for vote in seen.value.votes { db.offers.remove((vote.id, me.id, opponent_id)) }
}

// ## Finding proposals

// Those with the most votes come first.
fn ranked(db: State, me: Member, kind: Kind, now: Moment, house: Zone) -> List<Proposal> {
  open_votes = votes.all_listed(access.votes_needing_partner(db, me, now), now, house)
  candidates = if kind is :suggested {
    access.opponents(db, me)
  } else {
    access.opponents_with_offers(db, me)
  }

  candidates
    .filter_map(opponent_id => proposal(db, me, opponent_id, kind, open_votes, now))
    .sorted_by(it => (-it.votes.size, unicode.name_key(it.opponent)))
}

fn current(
  db: State,
  me: Member,
  opponent_id: Str,
  kind: Kind,
  now: Moment,
  house: Zone,
) -> Proposal? {
  open_votes = votes.all_listed(access.votes_needing_partner(db, me, now), now, house)
  proposal(db, me, opponent_id, kind, open_votes, now)
}

fn proposal(
  db: State,
  me: Member,
  opponent_id: Str,
  kind: Kind,
  open_votes: [ListedVote],
  now: Moment,
) -> Proposal? {
  claim if result is some(found) { is_possible(db, me.id, found, now) }

  shared = open_votes.filter(vote => {
    kind_of(db, me, opponent_id, vote.id) == kind
      and access.can_pair_with(db, me, opponent_id, vote.id, now)
  })

  if shared.is_empty() { return none }
  Proposal { opponent_id, opponent: account.name_of(db, opponent_id), votes: shared }
}

fn kind_of(db: State, me: Member, opponent_id: Str, vote_id: Str) -> Kind {
  if db.offers.has((vote_id, opponent_id, me.id)) { return :received }
  if db.offers.has((vote_id, me.id, opponent_id)) { :sent } else { :suggested }
}

spec fn is_possible(db: State, member_id: Str, proposed: Proposal, now: Moment) -> Bool {
  not proposed.votes.is_empty() and every vote in proposed.votes {
    db.could_pair(member_id, proposed.opponent_id, vote.id, now)
  }
}

// ## Acting on one

fn check_current(seen: Seen<Proposal>, current_proposal: Proposal?) {
  message = "Things have changed between you and {seen.value.opponent} since you looked, so nothing was saved."
  seen.check_unchanged(current_proposal else fail calls.invalid(message), message)
}

fn check_choice(seen: Seen<Proposal>, current_proposal: Proposal?, vote_ids: [Text]) {
  check_current(seen, current_proposal)
  if vote_ids.is_empty() { fail calls.invalid("Tick at least one vote.") }
  if not vote_ids.all(id => seen.value.votes.any(vote => vote.id == id)) {
    fail calls.invalid("You two can't pair on that vote.")
  }
}

fn check_may_accept(db: State, me: Member, opponent_id: Str, vote_id: Str, now: Moment) {
  is_open = db.offers.has((vote_id, opponent_id, me.id))
    and pairing.can_pair(db, vote_id, me.id, opponent_id, now)
  if not is_open { fail calls.invalid("That offer is no longer open.") }
}

fn turn_down(edit db: State, edit tx: Tx, me: Member, opponent_id: Str, vote: ListedVote) {
  db.offers.remove((vote.id, opponent_id, me.id))
  history.tell(edit db, edit tx, opponent_id, me.id, vote.details.title, :declined, part: none)
}
