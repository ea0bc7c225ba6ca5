// "I'm back": how a member who has returned early ends an absence, and what depended on it. It's a
// part of absences.stet, so its calls are `Server.absences.plan_comeback` and `come_back`.
part of absences

// A pair that would end if the member came back now. `part` is theirs, if it's a favor.
pub data EndingPair {
  key id: Text,
  vote_title: Text,
  vote_time: LocalTime,
  partner: Text,
  part: Part?,
  is_release: Bool,
}

// What a member confirms when they say "I'm back". The pairs are in the order of their votes.
pub data Comeback { absence_id: Text, pairs: List<EndingPair> }

// This is refused whenever `come_back` would be, so that the member needn't confirm to learn why.
export query plan_comeback(
  user: User,
  db: State,
  now: Now,
  house: ServerZone,
  id: Text,
) -> Comeback {
  me = access.member(db, user)
  ending = pairs_to_end(db, me, absence_to_end(db, me, id, now), now)
  comeback(db, me, id, ending, house)
}

// Ends an absence now, along with the pairs, offers and requests that depended on the rest of it.
export mutation come_back(
  user: User,
  edit db: State,
  edit tx: Tx,
  house: ServerZone,
  seen: Seen<Comeback>,
) {
  // No pair changes unless the member was shown it.
  claim every pair_id: Text {
    db.pairs.row(pair_id) == (old db).pairs.row(pair_id)
      or seen.value.pairs.any(line => describes(line, old db, user.id, pair_id))
  }

  claim if succeeds {
    has_come_back(old db, db, user.id, seen.value.absence_id, tx.now)
  }

  // It writes to other members, so it mustn't have a reason in hand.
  claim never uses access.own_reason

  (me, id) = (access.member(db, user), seen.value.absence_id)
  absence = absence_to_end(db, me, id, tx.now)
  ending = pairs_to_end(db, me, absence, tx.now)
  message =
    "Your pairs have changed since you looked, so nothing was saved. Press “I'm back” again."
  seen.check_unchanged(comeback(db, me, id, ending, house), message)
  end_pairs(edit db, edit tx, ending)
  db.absences.put(id, Absence { ..absence, until: tx.now })
  drop_dead_offers_and_requests(edit db, me, tx.now)
}

// An absence can't be empty, so it can't be ended at the very moment that it begins.
fn is_under_way(absence: Absence, now: Moment) -> Bool { absence.from < now < absence.until }

fn absence_to_end(db: State, me: Member, id: Str, now: Moment) -> Absence {
  absence = access.own_absence(db, me, id)
  if is_under_way(absence, now) { return absence }
  if absence.until <= now { fail calls.invalid("That absence has already ended.") }
  fail calls.invalid("That absence hasn't begun yet.")
}

data Ending { id: Text, pair: Pair, vote: Vote, way: WayOut }

// The member's pairs that depend on the rest of the absence. This fails at the first that binds.
fn pairs_to_end(db: State, me: Member, absence: Absence, now: Moment) -> List<Ending> {
  access.own_pairs(db, me, now)
    .filter(((_, pair, vote)) => {
      pair.part_of(me.id) != :helper and attendance.covers(absence, vote.at)
    })
    .map(((id, pair, vote)) => {
      way = pairs.way_out(pair, vote, me, now) else fail pairs.still_paired(db, me, pair, vote, now)
      Ending { id, pair, vote, way }
    })
}

fn comeback(db: State, me: Member, absence_id: Str, ending: [Ending], house: Zone) -> Comeback {
  Comeback {
    absence_id,
    pairs: ending.map(it => EndingPair {
      id: it.id,
      vote_title: it.vote.title,
      vote_time: house.to_local(it.vote.at),
      partner: account.name_of(db, it.pair.partner_of(me.id)),
      part: it.pair.part_of(me.id),
      is_release: it.way is :release,
    }),
  }
}

fn end_pairs(edit db: State, edit tx: Tx, ending: [Ending]) {
  proved require every it in ending {
    db.pairs.row(it.id) == it.pair and db.votes.row(it.pair.vote_id) == it.vote
  }

  claim only_ended(old db, db, ending, old tx)
  claim every it in ending { db.pairs.row(it.id) is none }

  for done, it in ending {
    invariant only_ended(old db, db, ending, old tx)
    invariant every i in 0..done { db.pairs.row(ending[i].id) is none }

    pairs.end(edit db, edit tx, it.id, it.pair, it.vote, it.way)
  }
}

// ## For the proofs

// All that has happened is that some of those pairs have ended, and been reported.
spec fn only_ended(before: State, after: State, ending: [Ending], tx: Tx) -> Bool {
  after.only_differs_in_pairing(before)
    and identical(after.offers, before.offers)
    and identical(after.requests, before.requests)
    and every id: Text {
      after.pairs.row(id) == before.pairs.row(id)
        or (after.pairs.row(id) is none
          and ending.any(it => it.id == id)
          and before.pairs.row(id) is some(pair)
          and before.votes.row(pair.vote_id) is some(vote)
          and after.reports(before, pair, :ended, vote.title, tx.user_id, tx.now))
    }
}

// Whether that line of a confirmation is for this pair, and names its vote and the partner.
spec fn describes(line: EndingPair, db: State, member_id: Str, pair_id: Text) -> Bool {
  line.id == pair_id
    and db.pairs.row(pair_id) is some(pair)
    and db.votes.row(pair.vote_id)?.title == line.vote_title
    and line.partner == account.name_of(db, pair.partner_of(member_id))
}

// The member's own absence was under way, and now ends at this moment. Exactly the pairs that
// depended on the rest of it have gone, and every other absence, reason and pair is as it was.
spec fn has_come_back(
  before: State,
  after: State,
  member_id: Str,
  absence_id: Text,
  now: Moment,
) -> Bool {
  before.absences.row(absence_id) is some(absence)
    and absence.member_id == member_id
    and absence.from < now < absence.until
    and after.absences.row(absence_id) == Absence { ..absence, until: now }
    and (every id: Text {
      id == absence_id or after.absences.row(id) == before.absences.row(id)
    })
    and identical(after.reasons, before.reasons)
    and every id: Text {
      if before.pairs.row(id) is some(pair)
          and pair.has(member_id)
          and pair.part_of(member_id) != :helper
          and before.votes.row(pair.vote_id) is some(vote)
          and now < vote.at < absence.until {
        after.pairs.row(id) is none
      } else {
        after.pairs.row(id) == before.pairs.row(id)
      }
    }
}
