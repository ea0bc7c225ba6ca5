// Who can pair with whom. Nothing here tests who is asking, so queries come by way of access.stet.
import ./attendance
import ./state { OfferKey, Pair, RequestKey, State, Vote }

// The member's pair on this vote, with its id.
pub fn pair_of(db: State, vote_id: Str, member_id: Str) -> (Text, Pair)? {
  claim if result is some((id, pair)) {
    db.pairs.row(id) == pair and pair.vote_id == vote_id and pair.has(member_id)
  }

  claim every id: Text {
    if db.pairs.row(id) is some(pair) and pair.vote_id == vote_id and pair.has(member_id) {
      result == some((id, pair))
    }
  }

  db.pairs.find(it => it.place, (vote_id, member_id))
}

// The ids of the members who have a partner on this vote.
pub fn paired_on(db: State, vote_id: Str) -> Set<Text> {
  claim every id: Text { result.has(id) == db.is_paired(id, vote_id) }

  on_vote = db.pairs.all_with_key(it => it.vote, vote_id).values()
  var ids = Set<Text>()
  for done, pair in on_vote {
    invariant every id: Text { ids.has(id) == on_vote[..done].any(it => it.has(id)) }

    _ = ids.add(pair.government_id)
    _ = ids.add(pair.opposition_id)
  }

  ids
}

// The member's pairs on the votes to come, soonest first, each with its id and its vote.
pub fn pairs_to_come(db: State, member_id: Str, now: Moment) -> List<(Text, Pair, Vote)> {
  claim every (id, pair, vote) in result {
    db.pairs.row(id) == pair and db.votes.row(pair.vote_id) == vote
  }

  claim every id: Text {
    if db.pairs.row(id) is some(pair)
        and pair.has(member_id)
        and db.votes.row(pair.vote_id) is some(vote)
        and now < vote.at {
      result.has((id, pair, vote))
    }
  }

  attendance.votes_to_come(db, now).filter_map(((vote_id, vote)) => {
    (id, pair) = try pair_of(db, vote_id, member_id)
    (id, pair, vote)
  })
}

// Whether the member will miss a vote that's still to come and allows pairing, and has no partner.
pub fn needs_partner(db: State, vote_id: Str, member_id: Str, now: Moment) -> Bool {
  claim if result { not db.is_paired(member_id, vote_id) }

  vote = db.votes.get(vote_id) else return false
  now < vote.at
    and vote.allows_pairing
    and attendance.is_away(db, member_id, vote.at)
    and db.pairs.count_by(it => it.place, (vote_id, member_id)) == 0
}

pub fn can_pair(db: State, vote_id: Str, one_id: Str, other_id: Str, now: Moment) -> Bool {
  one_side = db.seats.get(one_id) else return false
  other_side = db.seats.get(other_id) else return false
  one_side != other_side
    and needs_partner(db, vote_id, one_id, now)
    and needs_partner(db, vote_id, other_id, now)
}

pub fn offers_of(db: State, member_id: Str) -> List<OfferKey> {
  db.offers.all_with_key(it => it.member, member_id).keys()
}

// Removes those of the offers that can no longer be accepted. Otherwise one would come back to life
// if, say, a pair was canceled weeks later.
pub fn drop_dead_offers(edit db: State, keys: [OfferKey], now: Moment) {
  claim identical(db, State { ..old db, offers: db.offers })

  for key in keys {
    (vote_id, from_id, to_id) = key
    if not can_pair(db, vote_id, from_id, to_id, now) { db.offers.remove(key) }
  }
}

// ## Favors

pub fn has_open_request(db: State, vote_id: Str, asker_id: Str, now: Moment) -> Bool {
  request = db.requests.get((vote_id, asker_id)) else return false
  db.seats.get(asker_id) == request.side and needs_partner(db, vote_id, asker_id, now)
}

// Whether the member would attend the vote, and has no partner on it.
pub fn is_free(db: State, vote_id: Str, member_id: Str) -> Bool {
  claim if result { not db.is_paired(member_id, vote_id) }

  vote = db.votes.get(vote_id) else return false
  not attendance.is_away(db, member_id, vote.at)
    and db.pairs.count_by(it => it.place, (vote_id, member_id)) == 0
}

pub fn can_help(db: State, vote_id: Str, helper_id: Str, asker_id: Str, now: Moment) -> Bool {
  claim if result { db.could_take(helper_id, asker_id, vote_id, now) }

  side = db.seats.get(helper_id) else return false
  db.seats.get(asker_id) != side
    and has_open_request(db, vote_id, asker_id, now)
    and is_free(db, vote_id, helper_id)
}

// Nothing is counted up as votes are held, since neither a held vote nor its pairs can change.
pub fn is_favor_done(db: State, pair: Pair, now: Moment) -> Bool {
  pair.favor is not none and db.votes.get(pair.vote_id) is some(vote) and vote.at <= now
}

pub fn requests_of(db: State, asker_id: Str) -> List<RequestKey> {
  db.requests.all_with_key(it => it.asker, asker_id).keys()
}

// Removes those of the requests that are no longer open, so that they end for good.
pub fn drop_dead_requests(edit db: State, keys: [RequestKey], now: Moment) {
  claim identical(db, State { ..old db, requests: db.requests })

  for key in keys {
    if not has_open_request(db, key.0, key.1, now) { db.requests.remove(key) }
  }
}
