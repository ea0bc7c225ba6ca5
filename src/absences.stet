// How a member enters, edits and removes their own absences. Ending one early is in comebacks.stet.
part comebacks

import calls { Edit, Seen }
import zone { LocalTime, Zone }
import server/backend { Now, ServerZone, Tx, User }
import server/private_rows { Private }
import ./access
import ./access { Member }
import ./account
import ./attendance
import ./house_time
import ./pairing
import ./pairs
import ./pairs { WayOut }
import ./spans { Span }
import ./state { Absence, Note, Pair, Part, Reason, State, Vote, max_absences }
import ./votes
import ./votes { VoteEntry }

pub data AbsenceDetails { span: Span, reason: Note = "" }
pub data OwnAbsence { key id: Text, details: AbsenceDetails }

// `missed` has the votes to come that fall within the absence.
pub data AbsenceEntry {
  absence: OwnAbsence,
  is_under_way: Bool,
  has_ended: Bool,
  missed: List<VoteEntry>,
}

// Earliest first.
export query mine(user: User, db: State, now: Now, house: ServerZone) -> List<AbsenceEntry> {
  me = access.member(db, user)
  access.own_absences(db, me)
    .sorted_by(((_, absence)) => absence.from)
    .map(((id, absence)) => AbsenceEntry {
      absence: shown(db, me, id, absence, house),
      is_under_way: is_under_way(absence, now),
      has_ended: absence.until <= now,
      missed: attendance.votes_during(db, absence, now)
        .map(((vote_id, vote)) => votes.entry(db, user, vote_id, vote, now, house)),
    })
}

// For a form that's being filled in, so a span that makes no sense yet isn't refused.
export query titles_missed(
  user: User,
  db: State,
  now: Now,
  house: ServerZone,
  span: Span?,
) -> List<Text>? {
  me = access.member(db, user)
  absence = (try span).to_absence(me.id, house) catch _ { return none }
  attendance.votes_during(db, absence, now).map(((_, vote)) => Text(vote.title))
}

export mutation add(
  user: User,
  edit db: State,
  edit tx: Tx,
  house: ServerZone,
  details: AbsenceDetails,
) -> Text {
  (me, id) = (access.member(db, user), tx.new_id())
  if db.absences.count_by(it => it.member, me.id) >= max_absences {
    limit = max_absences.with_commas()
    fail calls.invalid("You can keep up to {limit} absences. Remove an earlier one first.")
  }

  // `save` also replaces absences, so the proof that nobody touches another's needs this.
  if db.absences.has(id) { panic("a new id isn't in use") }
  _ = save(edit db, tx, me, id, details, house)
  id
}

export mutation update(
  user: User,
  edit db: State,
  edit tx: Tx,
  house: ServerZone,
  id: Text,
  change: Edit<AbsenceDetails>,
) -> AbsenceDetails {
  me = access.member(db, user)
  saved = shown(db, me, id, access.own_absence(db, me, id), house)
  details = change.over(saved.details)
  absence = save(edit db, tx, me, id, details, house)
  settle_pairing(edit db, me, tx.now)
  prove if (old db).has_fair_pairs(tx.now) { db.has_fair_pairs(tx.now) } by {
    pairs_stay_fair(old db, db, me.id, id, tx.now)
  }

  AbsenceDetails { ..details, span: Span.of(absence, house) }
}

export mutation withdraw(
  user: User,
  edit db: State,
  edit tx: Tx,
  house: ServerZone,
  seen: Seen<OwnAbsence>,
) {
  (me, id) = (access.member(db, user), seen.value.id)
  seen.check_unchanged(shown(db, me, id, access.own_absence(db, me, id), house))
  db.absences.remove(id)
  db.reasons.remove((me.id, id))
  settle_pairing(edit db, me, tx.now)
  prove if (old db).has_fair_pairs(tx.now) { db.has_fair_pairs(tx.now) } by {
    pairs_stay_fair(old db, db, me.id, id, tx.now)
  }
}

fn shown(db: State, me: Member, id: Str, absence: Absence, house: Zone) -> OwnAbsence {
  details = AbsenceDetails { span: Span.of(absence, house), reason: access.own_reason(db, me, id) }
  OwnAbsence { id, details }
}

fn save(
  edit db: State,
  tx: Tx,
  me: Member,
  id: Str,
  details: AbsenceDetails,
  house: Zone,
) -> Absence {
  absence = details.span.to_absence(me.id, house)
  if absence.until <= tx.now { fail calls.invalid("Those dates have already passed.") }
  overlapped = access.own_absences(db, me).filter(((other_id, other)) => {
    other_id != id and other.from < absence.until and absence.from < other.until
  })

  if overlapped.map(((_, other)) => other.until).max() is some(last_end) {
    fail already_away(last_end, tx.now, house)
  }

  prove every other_id: Text {
    if other_id != id and db.absences.row(other_id) is some(other) and other.member_id == me.id {
      other.until <= absence.from or absence.until <= other.from
    }
  }

  db.absences.put(id, absence)
  db.reasons.put((me.id, id), Private(me.id, Reason { text: details.reason }))
  absence
}

// `until` is when the last of the absences in the way ends. One that has ended has no Edit button.
fn already_away(until: Moment, now: Moment, house: Zone) -> calls.CallError {
  if now < until {
    return calls.invalid("You're already away for some of that time. Edit that absence instead.")
  }

  earliest = house.format("%H:%M on %B %-d, %Y", house_time.first_minute_from(house, until))
  calls.invalid("That overlaps an absence that has already ended. You can leave from {earliest}.")
}

// Call this once an absence may have shrunk.
fn settle_pairing(edit db: State, me: Member, now: Moment) {
  check_still_away(db, me, now)
  drop_dead_offers_and_requests(edit db, me, now)
}

fn drop_dead_offers_and_requests(edit db: State, me: Member, now: Moment) {
  pairing.drop_dead_offers(edit db, pairing.offers_of(db, me.id), now)
  pairing.drop_dead_requests(edit db, pairing.requests_of(db, me.id), now)
}

// Refuses the change if the member would be back for a vote on which they're paired, since that
// would cancel the pair by the back door. A favor doesn't depend on its helper's absences.
fn check_still_away(db: State, me: Member, now: Moment) {
  claim if succeeds { is_away_when_paired(db, me.id, now) }

  for (_, pair, vote) in access.own_pairs(db, me, now) {
    if pair.part_of(me.id) == :helper or attendance.is_away(db, me.id, vote.at) { continue }
    fail pairs.still_paired(db, me, pair, vote, now)
  }
}

// ## For the proofs

spec fn is_away_when_paired(db: State, member_id: Str, now: Moment) -> Bool {
  every id: Text {
    if db.pairs.row(id) is some(pair)
        and pair.has(member_id)
        and db.votes.row(pair.vote_id) is some(vote) {
      vote.at <= now or pair.part_of(member_id) == :helper or db.is_away_at(member_id, vote.at)
    }
  }
}

// A change to one of a member's absences can only upset that member's own pairs.
proof fn pairs_stay_fair(
  before: State,
  after: State,
  member_id: Str,
  absence_id: Text,
  now: Moment,
) {
  require before.has_fair_pairs(now) and is_away_when_paired(after, member_id, now)
  require before.absences.row(absence_id)?.member_id == member_id
  require every id: Text {
    id == absence_id or after.absences.row(id) == before.absences.row(id)
  }

  require identical(after.pairs, before.pairs)
    and identical(after.votes, before.votes)
    and identical(after.seats, before.seats)
  claim after.has_fair_pairs(now)
}
