// A member's own absences.
import calls { Edit, Seen }
import zone { LocalTime, Zone }
import server/backend { Now, ServerZone, Tx, User }
import server/private_rows { Private }
import ./access
import ./access { Member }
import ./account
import ./attendance
import ./history
import ./house_time
import ./pairing
import ./spans { Span }
import ./state { Absence, Happening, Note, Pair, Part, Reason, State, Vote, max_absences }
import ./votes
import ./votes { VoteEntry }

pub data AbsenceDetails { span: Span, reason: Note = "" }
pub data OwnAbsence { key id: Text, details: AbsenceDetails }

// `missed` has the votes to come that fall within the absence.
pub data AbsenceEntry {
  absence: OwnAbsence,
  is_under_way: Bool,
  has_ended: Bool,
  missed: List<VoteEntry>,
}

// Earliest first.
export query mine(user: User, db: State, now: Now, house: ServerZone) -> List<AbsenceEntry> {
  me = access.member(db, user)
  access.own_absences(db, me)
    .sorted_by(((_, absence)) => absence.from)
    .map(((id, absence)) => AbsenceEntry {
      absence: shown(db, me, id, absence, house),
      is_under_way: is_under_way(absence, now),
      has_ended: absence.until <= now,
      missed: attendance.votes_during(db, absence, now)
        .map(((vote_id, vote)) => votes.entry(db, user, vote_id, vote, now, house)),
    })
}

// For a form that's being filled in, so a span that makes no sense yet isn't refused.
export query titles_missed(
  user: User,
  db: State,
  now: Now,
  house: ServerZone,
  span: Span?,
) -> List<Text>? {
  me = access.member(db, user)
  absence = (try span).to_absence(me.id, house) catch _ { return none }
  attendance.votes_during(db, absence, now).map(((_, vote)) => Text(vote.title))
}

export mutation add(
  user: User,
  edit db: State,
  edit tx: Tx,
  house: ServerZone,
  details: AbsenceDetails,
) -> Text {
  (me, id) = (access.member(db, user), tx.new_id())
  if db.absences.count_by(it => it.member, me.id) >= max_absences {
    limit = max_absences.with_commas()
    fail calls.invalid("You can keep up to {limit} absences. Remove an earlier one first.")
  }

  // `save` also replaces absences, so the proof that nobody touches another's needs this.
  if db.absences.has(id) { panic("a new id isn't in use") }
  _ = save(edit db, tx, me, id, details, house)
  id
}

export mutation update(
  user: User,
  edit db: State,
  edit tx: Tx,
  house: ServerZone,
  id: Text,
  change: Edit<AbsenceDetails>,
) -> AbsenceDetails {
  me = access.member(db, user)
  saved = shown(db, me, id, access.own_absence(db, me, id), house)
  details = change.over(saved.details)
  absence = save(edit db, tx, me, id, details, house)
  settle_pairing(edit db, me, tx.now)
  prove if (old db).has_fair_pairs(tx.now) { db.has_fair_pairs(tx.now) } by {
    pairs_stay_fair(old db, db, me.id, id, tx.now)
  }

  AbsenceDetails { ..details, span: Span.of(absence, house) }
}

export mutation withdraw(
  user: User,
  edit db: State,
  edit tx: Tx,
  house: ServerZone,
  seen: Seen<OwnAbsence>,
) {
  (me, id) = (access.member(db, user), seen.value.id)
  seen.check_unchanged(shown(db, me, id, access.own_absence(db, me, id), house))
  db.absences.remove(id)
  db.reasons.remove((me.id, id))
  settle_pairing(edit db, me, tx.now)
  prove if (old db).has_fair_pairs(tx.now) { db.has_fair_pairs(tx.now) } by {
    pairs_stay_fair(old db, db, me.id, id, tx.now)
  }
}

// A pair that would end if the member came back now. `part` is theirs, if it's a favor.
pub data EndingPair {
  key id: Text,
  vote_title: Text,
  vote_time: LocalTime,
  partner: Text,
  part: Part?,
  is_release: Bool,
}

// What a member confirms when they say "I'm back". The pairs are in the order of their votes.
pub data Comeback { absence_id: Text, pairs: List<EndingPair> }

// This is refused whenever `come_back` would be, so that the member needn't confirm to learn why.
export query plan_comeback(
  user: User,
  db: State,
  now: Now,
  house: ServerZone,
  id: Text,
) -> Comeback {
  me = access.member(db, user)
  ending = pairs_to_end(db, me, absence_to_end(db, me, id, now), now)
  comeback(db, me, id, ending, now, house)
}

// Ends an absence now, along with the pairs, offers and requests that depended on the rest of it.
export mutation come_back(
  user: User,
  edit db: State,
  edit tx: Tx,
  house: ServerZone,
  seen: Seen<Comeback>,
) {
  // No pair changes unless the member was shown it.
  claim every pair_id: Text {
    db.pairs.row(pair_id) == (old db).pairs.row(pair_id)
      or seen.value.pairs.any(line => describes(line, old db, user.id, pair_id))
  }

  claim if succeeds {
    has_come_back(old db, db, user.id, seen.value.absence_id, tx.now)
  }

  // It writes to other members, so it mustn't have a reason in hand.
  claim never uses access.own_reason

  (me, id) = (access.member(db, user), seen.value.absence_id)
  absence = absence_to_end(db, me, id, tx.now)
  ending = pairs_to_end(db, me, absence, tx.now)
  message =
    "Your pairs have changed since you looked, so nothing was saved. Press “I'm back” again."
  seen.check_unchanged(comeback(db, me, id, ending, tx.now, house), message)
  end_pairs(edit db, edit tx, ending)
  db.absences.put(id, Absence { ..absence, until: tx.now })
  drop_dead_offers_and_requests(edit db, me, tx.now)
}

fn end_pairs(edit db: State, edit tx: Tx, ending: [(Text, Pair, Vote)]) {
  proved require every (id, pair, vote) in ending {
    db.pairs.row(id) == pair and db.votes.row(pair.vote_id) == vote
  }

  claim only_ended(old db, db, ending, old tx)
  claim every (id, _, _) in ending { db.pairs.row(id) is none }

  for done, (id, pair, vote) in ending {
    invariant only_ended(old db, db, ending, old tx)
    invariant every i in 0..done { db.pairs.row(ending[i].0) is none }

    what: Happening = if tx.now < vote.cutoff { :canceled } else { :released }
    db.pairs.remove(id)
    history.record(edit db, edit tx, pair, vote.title, what)
  }
}

// An absence can't be empty, so it can't be ended at the very moment that it begins.
fn is_under_way(absence: Absence, now: Moment) -> Bool { absence.from < now < absence.until }

fn absence_to_end(db: State, me: Member, id: Str, now: Moment) -> Absence {
  absence = access.own_absence(db, me, id)
  if is_under_way(absence, now) { return absence }
  if absence.until <= now { fail calls.invalid("That absence has already ended.") }
  fail calls.invalid("That absence hasn't begun yet.")
}

// The member's pairs that depend on the rest of the absence. This fails if one of them binds: its
// cutoff has passed, and the partner hasn't asked to be released.
fn pairs_to_end(db: State, me: Member, absence: Absence, now: Moment) -> List<(Text, Pair, Vote)> {
  ending = access.own_pairs(db, me, now).filter(((_, pair, vote)) => {
    pair.part_of(me.id) != :helper and attendance.covers(absence, vote.at)
  })

  binding = ending.first_where(((_, pair, vote)) => {
    vote.cutoff <= now and pair.release_asked_by != pair.partner_of(me.id)
  })

  if binding is some((_, pair, vote)) { fail still_paired(db, me, pair, vote, now) }
  ending
}

fn comeback(
  db: State,
  me: Member,
  absence_id: Str,
  ending: [(Text, Pair, Vote)],
  now: Moment,
  house: Zone,
) -> Comeback {
  Comeback {
    absence_id,
    pairs: ending.map(((id, pair, vote)) => EndingPair {
      id,
      vote_title: vote.title,
      vote_time: house.to_local(vote.at),
      partner: account.name_of(db, pair.partner_of(me.id)),
      part: pair.part_of(me.id),
      is_release: vote.cutoff <= now,
    }),
  }
}

// Call this once an absence may have shrunk.
fn settle_pairing(edit db: State, me: Member, now: Moment) {
  check_still_away(db, me, now)
  drop_dead_offers_and_requests(edit db, me, now)
}

fn drop_dead_offers_and_requests(edit db: State, me: Member, now: Moment) {
  pairing.drop_dead_offers(edit db, pairing.offers_of(db, me.id), now)
  pairing.drop_dead_requests(edit db, pairing.requests_of(db, me.id), now)
}

// Refuses the change if the member would be back for a vote on which they're paired, since that
// would cancel the pair by the back door. A favor doesn't depend on its helper's absences.
fn check_still_away(db: State, me: Member, now: Moment) {
  claim if succeeds { is_away_when_paired(db, me.id, now) }

  for (_, pair, vote) in access.own_pairs(db, me, now) {
    if pair.part_of(me.id) == :helper or attendance.is_away(db, me.id, vote.at) { continue }
    fail still_paired(db, me, pair, vote, now)
  }
}

fn still_paired(db: State, me: Member, pair: Pair, vote: Vote, now: Moment) -> calls.CallError {
  paired = "You're paired with {account.name_of(db, pair.partner_of(me.id))} on “{vote.title}”"
  if now < vote.cutoff { return calls.invalid("{paired}. Cancel that pair first.") }
  calls.invalid("{paired}, and its cutoff has passed. Ask them to release you first.")
}

fn shown(db: State, me: Member, id: Str, absence: Absence, house: Zone) -> OwnAbsence {
  details = AbsenceDetails { span: Span.of(absence, house), reason: access.own_reason(db, me, id) }
  OwnAbsence { id, details }
}

fn save(
  edit db: State,
  tx: Tx,
  me: Member,
  id: Str,
  details: AbsenceDetails,
  house: Zone,
) -> Absence {
  absence = details.span.to_absence(me.id, house)
  if absence.until <= tx.now { fail calls.invalid("Those dates have already passed.") }
  overlapped = access.own_absences(db, me).filter(((other_id, other)) => {
    other_id != id and other.from < absence.until and absence.from < other.until
  })

  if overlapped.map(((_, other)) => other.until).max() is some(last_end) {
    fail already_away(last_end, tx.now, house)
  }

  prove every other_id: Text {
    if other_id != id and db.absences.row(other_id) is some(other) and other.member_id == me.id {
      other.until <= absence.from or absence.until <= other.from
    }
  }

  db.absences.put(id, absence)
  db.reasons.put((me.id, id), Private(me.id, Reason { text: details.reason }))
  absence
}

// `until` is when the last of the absences in the way ends. One that has ended has no Edit button.
fn already_away(until: Moment, now: Moment, house: Zone) -> calls.CallError {
  if now < until {
    return calls.invalid("You're already away for some of that time. Edit that absence instead.")
  }

  earliest = house.format("%H:%M on %B %-d, %Y", house_time.first_minute_from(house, until))
  calls.invalid("That overlaps an absence that has already ended. You can leave from {earliest}.")
}

spec fn is_away_when_paired(db: State, member_id: Str, now: Moment) -> Bool {
  every id: Text {
    if db.pairs.row(id) is some(pair)
        and pair.has(member_id)
        and db.votes.row(pair.vote_id) is some(vote) {
      vote.at <= now or pair.part_of(member_id) == :helper or db.is_away_at(member_id, vote.at)
    }
  }
}

// All that has happened is that some of those pairs have ended, and been reported.
spec fn only_ended(before: State, after: State, ending: [(Text, Pair, Vote)], tx: Tx) -> Bool {
  after.only_differs_in_pairing(before)
    and identical(after.offers, before.offers)
    and identical(after.requests, before.requests)
    and every id: Text {
      after.pairs.row(id) == before.pairs.row(id)
        or (after.pairs.row(id) is none
          and ending.any(it => it.0 == id)
          and before.pairs.row(id) is some(pair)
          and before.votes.row(pair.vote_id) is some(vote)
          and after.reports(before, pair, :ended, vote.title, tx.user_id, tx.now))
    }
}

// Whether that line of a confirmation is for this pair, and names its vote and the partner.
spec fn describes(line: EndingPair, db: State, member_id: Str, pair_id: Text) -> Bool {
  line.id == pair_id
    and db.pairs.row(pair_id) is some(pair)
    and db.votes.row(pair.vote_id)?.title == line.vote_title
    and line.partner == account.name_of(db, pair.partner_of(member_id))
}

// The member's own absence was under way, and now ends at this moment. Exactly the pairs that
// depended on the rest of it have gone, and every other absence, reason and pair is as it was.
spec fn has_come_back(
  before: State,
  after: State,
  member_id: Str,
  absence_id: Text,
  now: Moment,
) -> Bool {
  before.absences.row(absence_id) is some(absence)
    and absence.member_id == member_id
    and absence.from < now < absence.until
    and after.absences.row(absence_id) == Absence { ..absence, until: now }
    and (every id: Text {
      id == absence_id or after.absences.row(id) == before.absences.row(id)
    })
    and identical(after.reasons, before.reasons)
    and every id: Text {
      if before.pairs.row(id) is some(pair)
          and pair.has(member_id)
          and pair.part_of(member_id) != :helper
          and before.votes.row(pair.vote_id) is some(vote)
          and now < vote.at < absence.until {
        after.pairs.row(id) is none
      } else {
        after.pairs.row(id) == before.pairs.row(id)
      }
    }
}

// A change to one of a member's absences can only upset that member's own pairs.
proof fn pairs_stay_fair(
  before: State,
  after: State,
  member_id: Str,
  absence_id: Text,
  now: Moment,
) {
  require before.has_fair_pairs(now) and is_away_when_paired(after, member_id, now)
  require before.absences.row(absence_id)?.member_id == member_id
  require every id: Text {
    id == absence_id or after.absences.row(id) == before.absences.row(id)
  }

  require identical(after.pairs, before.pairs)
    and identical(after.votes, before.votes)
    and identical(after.seats, before.seats)
  claim after.has_fair_pairs(now)
}
