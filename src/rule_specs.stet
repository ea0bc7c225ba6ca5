// What the rules' words mean, for the proofs of both rules.stet and the code. None of this runs.
part of state

// ## Absences

pub spec fn State.is_away_at(self, member_id: Str, at: Moment) -> Bool {
  any id: Text {
    @absences.row(id) is some(absence)
      and absence.member_id == member_id
      and absence.from <= at < absence.until
  }
}

pub spec fn State.has_no_overlaps(self) -> Bool {
  every id: Text {
    every other_id: Text {
      if @absences.row(id) is some(absence)
          and @absences.row(other_id) is some(other)
          and absence.member_id == other.member_id {
        id == other_id or absence.until <= other.from or other.until <= absence.from
      }
    }
  }
}

// Every change keeps that true, so with this it always is.
pub proof fn absences_start_apart() { claim State {}.has_no_overlaps() }

// ## Pairs

pub spec fn State.is_paired(self, member_id: Str, vote_id: Str) -> Bool {
  any id: Text {
    @pairs.row(id) is some(pair) and pair.vote_id == vote_id and pair.has(member_id)
  }
}

// The pair is fair, or its vote has been held. It's then only a record, so it stands whatever has
// changed since.
pub spec fn State.may_stand(self, pair: Pair, now: Moment) -> Bool {
  vote = @votes.row(pair.vote_id) else return false
  vote.at <= now
    or (vote.allows_pairing
      and @seats.row(pair.government_id) == :government
      and @seats.row(pair.opposition_id) == :opposition
      and (pair.favor?.helper == :government or @is_away_at(pair.government_id, vote.at))
      and (pair.favor?.helper == :opposition or @is_away_at(pair.opposition_id, vote.at))
      and (pair.favor is not some(favor) or favor.day.from <= vote.at < favor.day.until))
}

pub spec fn State.has_fair_pairs(self, now: Moment) -> Bool {
  every id: Text {
    if @pairs.row(id) is some(pair) { @may_stand(pair, now) }
  }
}

pub spec fn State.has_one_partner_each(self) -> Bool {
  every id: Text {
    every other_id: Text {
      if @pairs.row(id) is some(pair)
          and @pairs.row(other_id) is some(other)
          and pair.vote_id == other.vote_id {
        id == other_id or not (other.has(pair.government_id) or other.has(pair.opposition_id))
      }
    }
  }
}

// Every change keeps both of those true, so with these claims they always are.
pub proof fn pairs_start_fair_and_stay_so(db: State, now: Moment, later: Moment) {
  claim State {}.has_fair_pairs(now) and State {}.has_one_partner_each()
  claim if db.has_fair_pairs(now) and now <= later { db.has_fair_pairs(later) }
}

// ## Who could pair

// Whether the two are opponents who will both miss the vote, and could still pair on it.
pub spec fn State.could_pair(self, one_id: Str, other_id: Str, vote_id: Str, now: Moment) -> Bool {
  @votes.row(vote_id) is some(vote)
    and now < vote.at
    and vote.allows_pairing
    and @seats.row(one_id) is some(side)
    and @seats.row(other_id) is some(other_side)
    and side != other_side
    and @is_away_at(one_id, vote.at)
    and @is_away_at(other_id, vote.at)
    and not @is_paired(one_id, vote_id)
    and not @is_paired(other_id, vote_id)
}

// Whether an opponent has an open request on the vote, and the member would attend it unpaired.
pub spec fn State.could_take(
  self,
  member_id: Str,
  asker_id: Str,
  vote_id: Str,
  now: Moment,
) -> Bool {
  @requests.row((vote_id, asker_id)) is some(request)
    and @votes.row(vote_id) is some(vote)
    and now < vote.at
    and vote.allows_pairing
    and @seats.row(asker_id) == request.side
    and @is_away_at(asker_id, vote.at)
    and not @is_paired(asker_id, vote_id)
    and @seats.row(member_id) is some(side)
    and side != request.side
    and not @is_paired(member_id, vote_id)
    and (if @has_no_overlaps() { not @is_away_at(member_id, vote.at) })
}
