// Makes a pair that two members have agreed to, by an offer in offers.stet or a request in
// favors.stet.
import server/backend { Tx }
import ./access { Member }
import ./history
import ./pairing
import ./state { Favor, OfferKey, Pair, RequestKey, State }

// Every pair is made here, so each caller has to prove all that a pair needs.
pub fn add_pair(
  edit db: State,
  edit tx: Tx,
  me: Member,
  opponent_id: Str,
  vote_id: Str,
  favor: Favor?,
) {
  proved require db.seats.row(me.id) == me.side
  proved require may_agree(db, me, opponent_id, vote_id, favor, tx.now)
  proved require partner_count(db, (vote_id, me.id)) == 0
  proved require partner_count(db, (vote_id, opponent_id)) == 0
  claim if succeeds { only_agreed(old db, db, me.id, old tx) }
  claim if (old db).has_one_partner_each() { db.has_one_partner_each() }
  claim every id: Text {
    if (old db).pairs.row(id) is none and db.pairs.row(id) is some(pair) {
      pair.vote_id == vote_id and pair.favor == favor
    }
  }

  claim every place: (Text, Text) {
    partner_count(db, place) <= max(1, partner_count(old db, place))
  }

  pair = match me.side {
    :government => Pair {
      vote_id,
      government_id: me.id,
      opposition_id: opponent_id,
      agreed: tx.now,
      favor,
    }
    :opposition => Pair {
      vote_id,
      government_id: opponent_id,
      opposition_id: me.id,
      agreed: tx.now,
      favor,
    }
  }

  db.pairs.insert(tx.new_id(), pair)
  title = db.votes.get(vote_id)?.title else panic("the caller has found the vote")
  history.record(edit db, edit tx, pair, title, :paired)
  pairing.drop_dead_offers(edit db, db.offers.all().under(vote_id).keys(), tx.now)
  db.requests.remove((vote_id, me.id))
  db.requests.remove((vote_id, opponent_id))
}

// ## For the proofs

// The opponent's offer or request is open to the member, and a favor is theirs, for the vote's day.
spec fn may_agree(
  db: State,
  me: Member,
  opponent_id: Str,
  vote_id: Str,
  favor: Favor?,
  now: Moment,
) -> Bool {
  match favor {
    none => db.offers.row((vote_id, opponent_id, me.id)) is not none
      and db.could_pair(me.id, opponent_id, vote_id, now)
    some(terms) => db.could_take(me.id, opponent_id, vote_id, now)
      and terms.helper == me.side
      and db.votes.row(vote_id) is some(vote)
      and terms.day.from <= vote.at < terms.day.until
  }
}

// All that has happened to the pairs is that the member has made some, which were offered to them
// or asked for, are fair, have been reported, and give nobody a second partner. No offer or request
// has been added.
pub spec fn only_agreed(before: State, after: State, member_id: Str, tx: Tx) -> Bool {
  after.only_differs_in_pairing(before)
    and (every key: OfferKey {
      after.offers.row(key) is none or after.offers.row(key) == before.offers.row(key)
    })
    and (every key: RequestKey {
      after.requests.row(key) is none or after.requests.row(key) == before.requests.row(key)
    })
    and every id: Text {
      after.pairs.row(id) == before.pairs.row(id)
        or (before.pairs.row(id) is none
          and after.pairs.row(id) is some(pair)
          and pair.has(member_id)
          and pair.release_asked_by is none
          and before.votes.row(pair.vote_id) is some(vote)
          and was_open(before, pair, member_id, vote.at)
          and tx.now < vote.at
          and before.may_stand(pair, tx.now)
          and after.reports(before, pair, :made, vote.title, tx.user_id, tx.now)
          and partner_count(after, (pair.vote_id, pair.government_id)) <= 1
          and partner_count(after, (pair.vote_id, pair.opposition_id)) <= 1)
    }
}

// The partner had made the member an offer, or else had asked for a favor that the member could do.
spec fn was_open(db: State, pair: Pair, member_id: Str, at: Moment) -> Bool {
  partner_id = pair.partner_of(member_id)
  if pair.favor is none {
    return db.offers.row((pair.vote_id, partner_id, member_id)) is not none
  }

  pair.part_of(member_id) == :helper
    and db.requests.row((pair.vote_id, partner_id)) is some(request)
    and db.seats.row(partner_id) == request.side
    and (if db.has_no_overlaps() { not db.is_away_at(member_id, at) })
}

spec fn partner_count(db: State, place: (Text, Text)) -> Int {
  db.pairs.rows_with(it => it.place, place).size()
}
