// A member's own pairs, and how they get out of one. Before the vote's cutoff either partner can
// cancel. After it, one asks to be released, and the other has to agree.
import calls { Seen }
import zone { Zone }
import server/backend { Now, ServerZone, Tx, User }
import ./access
import ./access { Member }
import ./account
import ./history
import ./state { Happening, Pair, Part, State, Vote }
import ./votes
import ./votes { ListedVote }

// For each member and vote. Asking adds to the partner's news and to the vote's history, and needs
// nobody's consent.
const max_release_asks = 10

pub type Release = not_asked | asked_by_me | asked_by_partner

// `part` is the caller's, if the pair is a favor.
pub data OwnPair { key id: Text, vote: ListedVote, partner: Text, part: Part?, release: Release }

// Those on the votes to come, soonest first.
export query mine(user: User, db: State, now: Now, house: ServerZone) -> List<OwnPair> {
  me = access.member(db, user)
  access.own_pairs(db, me, now).map(((id, pair, vote)) => shown(db, me, id, pair, vote, now, house))
}

export mutation cancel(
  user: User,
  edit db: State,
  edit tx: Tx,
  house: ServerZone,
  seen: Seen<OwnPair>,
) {
  (me, id) = (access.member(db, user), seen.value.id)
  (pair, vote) = access.own_pair(db, me, id, tx.now)
  if not may_cancel(vote, tx.now) {
    partner = account.name_of(db, pair.partner_of(me.id))
    fail calls.invalid(
      "The cutoff has passed, so you can't cancel alone. Ask {partner} to release you."
    )
  }

  seen.check_unchanged(shown(db, me, id, pair, vote, tx.now, house))
  end(edit db, edit tx, id, pair, vote, :cancel)
}

export mutation ask_for_release(
  user: User,
  edit db: State,
  edit tx: Tx,
  house: ServerZone,
  seen: Seen<OwnPair>,
) {
  me = access.member(db, user)
  (pair, vote) = as_seen(db, me, seen, tx.now, house)
  if pair.release_asked_by is not none {
    fail calls.invalid("A release has already been asked for.")
  }

  if access.releases_asked_for(db, me, pair.vote_id) >= max_release_asks {
    partner = account.name_of(db, pair.partner_of(me.id))
    fail calls.invalid(
      "You've asked {max_release_asks} times on this vote, so now it's for {partner} to ask."
    )
  }

  db.pairs.put(seen.value.id, Pair { ..pair, release_asked_by: me.id })
  history.record(edit db, edit tx, pair, vote.title, :release_asked)
}

export mutation release(
  user: User,
  edit db: State,
  edit tx: Tx,
  house: ServerZone,
  seen: Seen<OwnPair>,
) {
  me = access.member(db, user)
  (pair, vote) = as_seen(db, me, seen, tx.now, house)
  if not may_release(pair, me) {
    fail calls.invalid("Your partner hasn't asked to be released.")
  }

  end(edit db, edit tx, seen.value.id, pair, vote, :release)
}

// Turns down the partner's request for a release, or takes back the caller's own.
export mutation keep(
  user: User,
  edit db: State,
  edit tx: Tx,
  house: ServerZone,
  seen: Seen<OwnPair>,
) {
  me = access.member(db, user)
  (pair, vote) = as_seen(db, me, seen, tx.now, house)
  what: Happening = match release_of(pair, me) {
    :not_asked => return
    :asked_by_me => :request_withdrawn
    :asked_by_partner => :release_refused
  }

  db.pairs.put(seen.value.id, Pair { ..pair, release_asked_by: none })
  history.record(edit db, edit tx, pair, vote.title, what)
}

// Returns the caller's pair and its vote, if they're still as the caller saw them.
fn as_seen(db: State, me: Member, seen: Seen<OwnPair>, now: Moment, house: Zone) -> (Pair, Vote) {
  (pair, vote) = access.own_pair(db, me, seen.value.id, now)
  seen.check_unchanged(shown(db, me, seen.value.id, pair, vote, now, house))
  (pair, vote)
}

fn shown(
  db: State,
  me: Member,
  id: Str,
  pair: Pair,
  vote: Vote,
  now: Moment,
  house: Zone,
) -> OwnPair {
  OwnPair {
    id,
    vote: votes.listed(pair.vote_id, vote, now, house),
    partner: account.name_of(db, pair.partner_of(me.id)),
    part: pair.part_of(me.id),
    release: release_of(pair, me),
  }
}

fn release_of(pair: Pair, me: Member) -> Release {
  asker_id = pair.release_asked_by else return :not_asked
  if asker_id == me.id { :asked_by_me } else { :asked_by_partner }
}

// ## The ways out of a pair
// The mutations above go by these, and so does a change to an absence that a pair depends on.

pub table WayOut | recorded_as: Happening {
  cancel         | :canceled
  release        | :released
}

fn may_cancel(vote: Vote, now: Moment) -> Bool { now < vote.cutoff }
fn may_release(pair: Pair, me: Member) -> Bool { release_of(pair, me) is :asked_by_partner }

// How the member can end the pair now. This is none if it binds them.
pub fn way_out(pair: Pair, vote: Vote, me: Member, now: Moment) -> WayOut? {
  if may_cancel(vote, now) { return :cancel }
  if may_release(pair, me) { :release } else { none }
}

pub fn end(edit db: State, edit tx: Tx, id: Str, pair: Pair, vote: Vote, way: WayOut) {
  db.pairs.remove(id)
  history.record(edit db, edit tx, pair, vote.title, way.recorded_as)
}

// The refusal of a change that the pair stands in the way of.
pub fn still_paired(db: State, me: Member, pair: Pair, vote: Vote, now: Moment) -> calls.CallError {
  paired = "You're paired with {account.name_of(db, pair.partner_of(me.id))} on “{vote.title}”"
  if may_cancel(vote, now) { return calls.invalid("{paired}. Cancel that pair first.") }
  calls.invalid("{paired}, and its cutoff has passed. Ask them to release you first.")
}
