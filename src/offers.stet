// How two members come to a pair. The app suggests opponents, one member offers, and the other
// accepts.
import calls { Seen }
import unicode
import zone { Zone }
import server/backend { Now, ServerZone, Tx, User }
import ./access
import ./access { Member }
import ./account
import ./history
import ./names
import ./pairing
import ./state { Favor, Offer, OfferKey, Pair, RequestKey, State }
import ./votes
import ./votes { ListedVote }

// An opponent, and votes on which the caller could pair with them. A mutation is given one as the
// caller saw it, so they don't act on a vote that has since moved, or passed its cutoff. An offer
// that has been made stays open through both.
pub data Proposal { key opponent_id: Text, opponent: Text, votes: List<ListedVote> }

// `suggested` leaves out the votes on which either of the two has made an offer. It has only
// the best, out of `suggested_count`.
pub data Proposals {
  received: List<Proposal>,
  sent: List<Proposal>,
  suggested: List<Proposal>,
  suggested_count: Int,
}

// In a large House hundreds of opponents may match, and every open page asks again after each save.
const max_suggestions = 12

type Kind = received | sent | suggested

// `search` narrows the suggestions by name.
export query list(
  user: User,
  db: State,
  now: Now,
  house: ServerZone,
  search: Text = "",
) -> Proposals {
  claim if succeeds {
    every it in result.suggested { is_possible(db, user.id, it, now) }
  }

  me = access.member(db, user)
  suggested = names.search(ranked(db, me, :suggested, now, house), search, it => copy it.opponent)
  Proposals {
    received: ranked(db, me, :received, now, house),
    sent: ranked(db, me, :sent, now, house),
    suggested: suggested[..min(suggested.size, max_suggestions)],
    suggested_count: suggested.size,
  }
}

export mutation make(
  user: User,
  edit db: State,
  edit tx: Tx,
  house: ServerZone,
  seen: Seen<Proposal>,
  vote_ids: List<Text>,
) {
  me = access.member(db, user)
  check_choice(seen, current(db, me, seen.value.opponent_id, :suggested, tx.now, house), vote_ids)
  for vote_id in vote_ids {
    db.offers.put((vote_id, me.id, seen.value.opponent_id), Offer { made: tx.now })
  }
}

// Any of the offered votes that aren't chosen are declined.
export mutation accept(
  user: User,
  edit db: State,
  edit tx: Tx,
  house: ServerZone,
  seen: Seen<Proposal>,
  vote_ids: List<Text>,
) {
  (me, opponent_id) = (access.member(db, user), seen.value.opponent_id)
  check_choice(seen, current(db, me, opponent_id, :received, tx.now, house), vote_ids)
  for vote in seen.value.votes {
    invariant only_accepted(old db, db, me.id, old tx)
    invariant if (old db).has_one_partner_each() { db.has_one_partner_each() }

    if vote_ids.has(vote.id) {
      add_pair(edit db, edit tx, me, opponent_id, vote.id, favor: none)
    } else {
      turn_down(edit db, edit tx, me, opponent_id, vote)
    }
  }
}

export mutation decline(
  user: User,
  edit db: State,
  edit tx: Tx,
  house: ServerZone,
  seen: Seen<Proposal>,
) {
  (me, opponent_id) = (access.member(db, user), seen.value.opponent_id)
  check_current(seen, current(db, me, opponent_id, :received, tx.now, house))
  for vote in seen.value.votes { turn_down(edit db, edit tx, me, opponent_id, vote) }
}

// This is refused if the offer has just been accepted, so that the member doesn't think they're
// free.
export mutation withdraw(
  user: User,
  edit db: State,
  edit tx: Tx,
  house: ServerZone,
  seen: Seen<Proposal>,
) {
  (me, opponent_id) = (access.member(db, user), seen.value.opponent_id)
  check_current(seen, current(db, me, opponent_id, :sent, tx.now, house))
  for vote in seen.value.votes { db.offers.remove((vote.id, me.id, opponent_id)) }
}

// ## Finding proposals

// Those with the most votes come first.
fn ranked(db: State, me: Member, kind: Kind, now: Moment, house: Zone) -> List<Proposal> {
  open_votes = open_votes_of(db, me, now, house)
  candidates = if kind is :suggested {
    access.opponents(db, me)
  } else {
    access.opponents_with_offers(db, me)
  }

  candidates
    .filter_map(opponent_id => proposal(db, me, opponent_id, kind, open_votes, now))
    .sorted_by(it => (-it.votes.size, unicode.name_key(it.opponent)))
}

fn current(
  db: State,
  me: Member,
  opponent_id: Str,
  kind: Kind,
  now: Moment,
  house: Zone,
) -> Proposal? {
  proposal(db, me, opponent_id, kind, open_votes_of(db, me, now, house), now)
}

fn open_votes_of(db: State, me: Member, now: Moment, house: Zone) -> List<ListedVote> {
  access.votes_needing_partner(db, me, now).map(((id, vote)) => votes.listed(id, vote, now, house))
}

fn proposal(
  db: State,
  me: Member,
  opponent_id: Str,
  kind: Kind,
  open_votes: [ListedVote],
  now: Moment,
) -> Proposal? {
  claim if result is some(found) { is_possible(db, me.id, found, now) }

  shared = open_votes.filter(vote => {
    kind_of(db, me, opponent_id, vote.id) == kind
      and access.can_pair_with(db, me, opponent_id, vote.id, now)
  })

  if shared.is_empty() { return none }
  Proposal { opponent_id, opponent: account.name_of(db, opponent_id), votes: shared }
}

fn kind_of(db: State, me: Member, opponent_id: Str, vote_id: Str) -> Kind {
  if db.offers.has((vote_id, opponent_id, me.id)) { return :received }
  if db.offers.has((vote_id, me.id, opponent_id)) { :sent } else { :suggested }
}

spec fn is_possible(db: State, member_id: Str, proposed: Proposal, now: Moment) -> Bool {
  not proposed.votes.is_empty() and every vote in proposed.votes {
    db.could_pair(member_id, proposed.opponent_id, vote.id, now)
  }
}

// ## Acting on one

fn check_current(seen: Seen<Proposal>, current_proposal: Proposal?) {
  message = "Things have changed between you and {seen.value.opponent} since you looked, so nothing was saved."
  seen.check_unchanged(current_proposal else fail calls.invalid(message), message)
}

fn check_choice(seen: Seen<Proposal>, current_proposal: Proposal?, vote_ids: [Text]) {
  check_current(seen, current_proposal)
  if vote_ids.is_empty() { fail calls.invalid("Tick at least one vote.") }
  if not vote_ids.all(id => seen.value.votes.any(vote => vote.id == id)) {
    fail calls.invalid("You two can't pair on that vote.")
  }
}

fn turn_down(edit db: State, edit tx: Tx, me: Member, opponent_id: Str, vote: ListedVote) {
  db.offers.remove((vote.id, opponent_id, me.id))
  history.tell(edit db, edit tx, opponent_id, me.id, vote.details.title, :declined, part: none)
}

// Every pair is made here, so this tests all that a pair needs, whatever its caller has. It's
// a favor if the member is taking the opponent's request, and not accepting their offer.
pub fn add_pair(
  edit db: State,
  edit tx: Tx,
  me: Member,
  opponent_id: Str,
  vote_id: Str,
  favor: Favor?,
) {
  proved require db.seats.row(me.id) == me.side
  claim if succeeds { only_accepted(old db, db, me.id, old tx) }
  claim if (old db).has_one_partner_each() { db.has_one_partner_each() }
  claim every id: Text {
    if (old db).pairs.row(id) is none and db.pairs.row(id) is some(pair) {
      pair.vote_id == vote_id and pair.favor == favor
    }
  }

  claim every place: (Text, Text) {
    partner_count(db, place) <= max(1, partner_count(old db, place))
  }

  if favor is some(terms) {
    if not may_take(db, me, opponent_id, vote_id, terms, tx.now) {
      fail calls.invalid("That request is no longer open.")
    }
  } else if not db.offers.has((vote_id, opponent_id, me.id))
      or not pairing.can_pair(db, vote_id, me.id, opponent_id, tx.now) {
    fail calls.invalid("That offer is no longer open.")
  }

  pair = match me.side {
    :government => Pair {
      vote_id,
      government_id: me.id,
      opposition_id: opponent_id,
      agreed: tx.now,
      favor,
    }
    :opposition => Pair {
      vote_id,
      government_id: opponent_id,
      opposition_id: me.id,
      agreed: tx.now,
      favor,
    }
  }

  db.pairs.insert(tx.new_id(), pair)
  title = db.votes.get(vote_id)?.title else panic("the vote was found above")
  history.record(edit db, edit tx, pair, title, :paired)
  pairing.drop_dead_offers(edit db, db.offers.all().under(vote_id).keys(), tx.now)
  db.requests.remove((vote_id, me.id))
  db.requests.remove((vote_id, opponent_id))
}

fn may_take(db: State, me: Member, asker_id: Str, vote_id: Str, favor: Favor, now: Moment) -> Bool {
  pairing.can_help(db, vote_id, me.id, asker_id, now)
    and favor.helper == me.side
    and db.votes.get(vote_id) is some(vote)
    and favor.day.from <= vote.at < favor.day.until
}

// All that has happened to the pairs is that the member has made some, which were offered to them
// or asked for, are fair, have been reported, and give nobody a second partner. No offer or request
// has been added.
pub spec fn only_accepted(before: State, after: State, member_id: Str, tx: Tx) -> Bool {
  after.only_differs_in_pairing(before)
    and (every key: OfferKey {
      after.offers.row(key) is none or after.offers.row(key) == before.offers.row(key)
    })
    and (every key: RequestKey {
      after.requests.row(key) is none or after.requests.row(key) == before.requests.row(key)
    })
    and every id: Text {
      after.pairs.row(id) == before.pairs.row(id)
        or (before.pairs.row(id) is none
          and after.pairs.row(id) is some(pair)
          and pair.has(member_id)
          and pair.release_asked_by is none
          and before.votes.row(pair.vote_id) is some(vote)
          and was_open(before, pair, member_id, vote.at)
          and tx.now < vote.at
          and before.may_stand(pair, tx.now)
          and after.reports(before, pair, :made, vote.title, tx.user_id, tx.now)
          and partner_count(after, (pair.vote_id, pair.government_id)) <= 1
          and partner_count(after, (pair.vote_id, pair.opposition_id)) <= 1)
    }
}

// The partner had made the member an offer, or else had asked for a favor that the member could do.
spec fn was_open(db: State, pair: Pair, member_id: Str, at: Moment) -> Bool {
  partner_id = pair.partner_of(member_id)
  if pair.favor is none {
    return db.offers.row((pair.vote_id, partner_id, member_id)) is not none
  }

  pair.part_of(member_id) == :helper
    and db.requests.row((pair.vote_id, partner_id)) is some(request)
    and db.seats.row(partner_id) == request.side
    and (if db.has_no_overlaps() { not db.is_away_at(member_id, at) })
}

spec fn partner_count(db: State, place: (Text, Text)) -> Int {
  db.pairs.rows_with(it => it.place, place).size()
}
