// What a clerk's change does to the pairs and offers that depended on the way things were.
import ./attendance
import ./pairing
import ./state { Pair, State }

// Call this once a vote has been edited or withdrawn.
pub fn after_vote_change(edit db: State, vote_id: Str, now: Moment) {
  end_those_unsound(edit db, db.pairs.all_with_key(it => it.vote, vote_id).keys(), now)
  pairing.drop_dead_offers(edit db, db.offers.all().under(vote_id).keys(), now)
}

// Call this once a member has changed sides or lost their seat.
pub fn after_seat_change(edit db: State, member_id: Str, now: Moment) {
  end_those_unsound(edit db, db.pairs.all_with_key(it => it.member, member_id).keys(), now)
  pairing.drop_dead_offers(edit db, pairing.offers_of(db, member_id), now)
}

fn end_those_unsound(edit db: State, pair_ids: [Text], now: Moment) {
  for id in pair_ids {
    pair = db.pairs.get(id) else continue
    if not stands(db, pair, now) { db.pairs.remove(id) }
  }
}

// A pair on a vote that has been held stays on the record, whatever has changed since.
fn stands(db: State, pair: Pair, now: Moment) -> Bool {
  vote = db.votes.get(pair.vote_id) else return false
  if vote.at <= now { return true }
  vote.allows_pairing
    and db.seats.get(pair.government_id) == :government
    and db.seats.get(pair.opposition_id) == :opposition
    and attendance.is_away(db, pair.government_id, vote.at)
    and attendance.is_away(db, pair.opposition_id, vote.at)
}
