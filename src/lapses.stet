// What a clerk's change does to the pairs, offers and requests that depended on the way things
// were.
import server/backend { Tx }
import ./attendance
import ./history
import ./pairing
import ./state { Happening, OfferKey, Pair, RequestKey, State, Vote }

// Call this once a vote has been edited or withdrawn.
pub fn after_vote_change(edit db: State, edit tx: Tx, vote_id: Str, old_vote: Vote) {
  claim only_lapsed(old db, db, old tx, old_vote.title)
  claim every id: Text {
    if db.pairs.row(id) is some(pair) and pair.vote_id == vote_id { db.may_stand(pair, tx.now) }
  }

  new_vote = db.votes.get(vote_id)
  title = new_vote?.title else old_vote.title
  cause: Happening = if new_vote is none { :vote_withdrawn } else { :vote_changed }
  is_rescheduled = new_vote?.at != old_vote.at or new_vote?.cutoff != old_vote.cutoff
  ids = db.pairs.all_with_key(it => it.vote, vote_id).keys()
  for done, id in ids {
    invariant only_lapsed(old db, db, old tx, old_vote.title)
    invariant every i in 0..done {
      if db.pairs.row(ids[i]) is some(kept) { (old db).may_stand(kept, tx.now) }
    }

    pair = db.pairs.get(id) else continue
    if not stands(db, pair, tx.now) {
      db.pairs.remove(id)
      history.record(edit db, edit tx, pair, title, cause)
    } else if is_rescheduled {
      history.record(edit db, edit tx, pair, title, :rescheduled)
    }
  }

  pairing.drop_dead_offers(edit db, db.offers.all().under(vote_id).keys(), tx.now)
  pairing.drop_dead_requests(edit db, db.requests.all().under(vote_id).keys(), tx.now)
}

// Call this once a member has changed sides or lost their seat.
pub fn after_seat_change(edit db: State, edit tx: Tx, member_id: Str) {
  claim only_lapsed(old db, db, old tx, "")
  claim every key: OfferKey {
    db.offers.row(key) is none or db.offers.row(key) == (old db).offers.row(key)
  }

  claim every key: RequestKey {
    db.requests.row(key) is none or db.requests.row(key) == (old db).requests.row(key)
  }

  claim every id: Text {
    if db.pairs.row(id) is some(pair)
        and pair.has(member_id)
        and db.votes.row(pair.vote_id) is not none {
      db.may_stand(pair, tx.now)
    }
  }

  own = pairing.pairs_to_come(db, member_id, tx.now)
  for done, (id, _, vote) in own {
    invariant only_lapsed(old db, db, old tx, "")
    invariant every i in 0..done {
      if db.pairs.row(own[i].0) is some(kept) { (old db).may_stand(kept, tx.now) }
    }

    pair = db.pairs.get(id) else continue
    if stands(db, pair, tx.now) { continue }
    db.pairs.remove(id)
    history.record(edit db, edit tx, pair, vote.title, :seat_changed)
  }

  pairing.drop_dead_offers(edit db, pairing.offers_of(db, member_id), tx.now)
  pairing.drop_dead_requests(edit db, pairing.requests_of(db, member_id), tx.now)
}

// All that has happened to the pairs is that some unfair ones have ended, and been reported. A vote
// that's no longer listed goes by `last_title`.
spec fn only_lapsed(before: State, after: State, tx: Tx, last_title: Str) -> Bool {
  after.only_differs_in_pairing(before) and every id: Text {
    after.pairs.row(id) == before.pairs.row(id)
      or (after.pairs.row(id) is none
        and before.pairs.row(id) is some(pair)
        and (if before.has_no_overlaps() { not before.may_stand(pair, tx.now) })
        and after.reports(
          before,
          pair,
          :ended,
          before.votes.row(pair.vote_id)?.title else last_title,
          tx.user_id,
          tx.now,
        ))
  }
}

// A pair on a vote that has been held stays on the record, whatever has changed since.
fn stands(db: State, pair: Pair, now: Moment) -> Bool {
  claim if result { db.may_stand(pair, now) }
  claim if db.has_no_overlaps() { result == db.may_stand(pair, now) }

  vote = db.votes.get(pair.vote_id) else return false
  if vote.at <= now { return true }
  if pair.favor is some(favor) and not (favor.day.from <= vote.at < favor.day.until) {
    return false
  }

  vote.allows_pairing
    and db.seats.get(pair.government_id) == :government
    and db.seats.get(pair.opposition_id) == :opposition
    and (pair.favor?.helper == :government or attendance.is_away(db, pair.government_id, vote.at))
    and (pair.favor?.helper == :opposition or attendance.is_away(db, pair.opposition_id, vote.at))
}
