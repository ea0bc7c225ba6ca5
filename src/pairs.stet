// A member's own pairs, and how they get out of one. Before the vote's cutoff either partner can
// cancel. After it, one asks to be released, and the other has to agree.
import calls { Seen }
import zone { Zone }
import server/backend { Now, ServerZone, Tx, User }
import ./access
import ./access { Member }
import ./account
import ./history
import ./state { Happening, Pair, Part, State, Vote }
import ./votes
import ./votes { ListedVote }

// For each member and vote. A request adds to the partner's news and to the vote's history, and
// needs nobody's consent.
const max_requests = 10

pub type Release = not_asked | asked_by_me | asked_by_partner

// `part` is the caller's, if the pair is a favor.
pub data OwnPair { key id: Text, vote: ListedVote, partner: Text, part: Part?, release: Release }

// Those on the votes to come, soonest first.
export query mine(user: User, db: State, now: Now, house: ServerZone) -> List<OwnPair> {
  me = access.member(db, user)
  access.own_pairs(db, me, now).map(((id, pair, vote)) => shown(db, me, id, pair, vote, now, house))
}

export mutation cancel(
  user: User,
  edit db: State,
  edit tx: Tx,
  house: ServerZone,
  seen: Seen<OwnPair>,
) {
  (me, id) = (access.member(db, user), seen.value.id)
  (pair, vote) = access.own_pair(db, me, id, tx.now)
  if tx.now >= vote.cutoff {
    partner = account.name_of(db, pair.partner_of(me.id))
    fail calls.invalid(
      "The cutoff has passed, so you can't cancel alone. Ask {partner} to release you."
    )
  }

  seen.check_unchanged(shown(db, me, id, pair, vote, tx.now, house))
  db.pairs.remove(id)
  history.record(edit db, edit tx, pair, vote.title, :canceled)
}

export mutation ask_for_release(
  user: User,
  edit db: State,
  edit tx: Tx,
  house: ServerZone,
  seen: Seen<OwnPair>,
) {
  me = access.member(db, user)
  (pair, vote) = as_seen(db, me, seen, tx.now, house)
  if pair.release_asked_by is not none {
    fail calls.invalid("A release has already been asked for.")
  }

  if access.own_requests(db, me, pair.vote_id) >= max_requests {
    partner = account.name_of(db, pair.partner_of(me.id))
    fail calls.invalid(
      "You've asked {max_requests} times on this vote, so now it's for {partner} to ask."
    )
  }

  db.pairs.put(seen.value.id, Pair { ..pair, release_asked_by: me.id })
  history.record(edit db, edit tx, pair, vote.title, :release_asked)
}

export mutation release(
  user: User,
  edit db: State,
  edit tx: Tx,
  house: ServerZone,
  seen: Seen<OwnPair>,
) {
  me = access.member(db, user)
  (pair, vote) = as_seen(db, me, seen, tx.now, house)
  if release_of(pair, me) is not :asked_by_partner {
    fail calls.invalid("Your partner hasn't asked to be released.")
  }

  db.pairs.remove(seen.value.id)
  history.record(edit db, edit tx, pair, vote.title, :released)
}

// Turns down the partner's request for a release, or takes back the caller's own.
export mutation keep(
  user: User,
  edit db: State,
  edit tx: Tx,
  house: ServerZone,
  seen: Seen<OwnPair>,
) {
  me = access.member(db, user)
  (pair, vote) = as_seen(db, me, seen, tx.now, house)
  what: Happening = match release_of(pair, me) {
    :not_asked => return
    :asked_by_me => :request_withdrawn
    :asked_by_partner => :release_refused
  }

  db.pairs.put(seen.value.id, Pair { ..pair, release_asked_by: none })
  history.record(edit db, edit tx, pair, vote.title, what)
}

// Returns the caller's pair and its vote, if they're still as the caller saw them.
fn as_seen(db: State, me: Member, seen: Seen<OwnPair>, now: Moment, house: Zone) -> (Pair, Vote) {
  (pair, vote) = access.own_pair(db, me, seen.value.id, now)
  seen.check_unchanged(shown(db, me, seen.value.id, pair, vote, now, house))
  (pair, vote)
}

fn shown(
  db: State,
  me: Member,
  id: Str,
  pair: Pair,
  vote: Vote,
  now: Moment,
  house: Zone,
) -> OwnPair {
  OwnPair {
    id,
    vote: votes.listed(pair.vote_id, vote, now, house),
    partner: account.name_of(db, pair.partner_of(me.id)),
    part: pair.part_of(me.id),
    release: release_of(pair, me),
  }
}

fn release_of(pair: Pair, me: Member) -> Release {
  asker_id = pair.release_asked_by else return :not_asked
  if asker_id == me.id { :asked_by_me } else { :asked_by_partner }
}
