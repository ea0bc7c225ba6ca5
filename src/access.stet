// Who may see and do what. Queries and mutations ask these functions, and don't test the user
// themselves.
import calls
import server/backend { Staff, Tx, User }
import server/members
import server/private_rows { Private }
import ../share/sides { Side }
import ../share/tally { Attendance, Attendee }
import ./account
import ./attendance
import ./margins
import ./pairing
import ./roles
import ./roles { Role }
import ./state { Absence, Event, Note, Notice, Pair, Reason, State, UserName, Vote }

// ## Who is calling

// Only this module can make a Member or a Clerk, so a function that takes one can't be reached
// without the check, or on behalf of someone other than the caller.
pub check Member { pub readonly id: Text, pub readonly side: Side }
pub check Clerk { pub readonly id: Text, pub readonly rank: Int }

pub fn member(db: State, user: User) -> Member {
  claim if succeeds {
    result.id == user.id and db.seats.row(user.id) == result.side
  }

  Member { id: user.id, side: db.seats.get(user.id) else fail no_seat() }
}

pub fn clerk(db: State, staff: Staff) -> Clerk {
  claim if succeeds { result.id == staff.id and result.rank == staff.role }

  check_clerk(db, staff.id, staff.role)
}

// The same for a mutation. The rules go by the Tx's user, so their proofs need this to as well.
pub fn acting_clerk(db: State, tx: Tx) -> Clerk { check_clerk(db, tx.user_id, tx.role) }

// Nobody is given both a seat and a clerk's role. This makes sure, since a member who was a clerk
// could read the others' reasons, or move a cutoff to get out of a pair.
fn check_clerk(db: State, id: Str, rank: Int) -> Clerk {
  claim succeeds == (rank >= Role.clerk.rank() and db.seats.row(id) is none)

  roles.check_at_least(rank, :clerk)
  if db.seats.has(id) { fail calls.forbidden("A member can't act as a clerk.") }
  Clerk { id, rank }
}

fn no_seat() -> calls.CallError { calls.forbidden("That's only for members who have a seat.") }

// ## Accounts

// Staff can change those of a lower rank, and admins each other too. It's the test that the
// library makes itself before it changes a role or disables someone.
pub fn may_change(staff: Staff, other: members.Member) -> Bool {
  other.role < staff.role
    or (other.role == staff.role and staff.role >= Role.admin.rank() and other.id != staff.id)
}

pub fn name_to_change(db: State, tx: Tx, staff: Staff, id: Str) -> UserName {
  _ = acting_clerk(db, tx)
  (some(other), some(name)) = (tx.members.get(id), db.names.get(id))
    else fail calls.not_found("That account has been removed.")
  if not may_change(staff, other) { fail calls.forbidden("You can't change that account.") }
  name
}

// ## Votes

const held_votes_shown = 100

// Members and clerks see the same votes, each with its id.
pub fn votes(db: State, user: User, now: Moment, are_held: Bool) -> List<(Text, Vote)> {
  if not db.seats.has(user.id) and user.role < Role.clerk.rank() { fail no_seat() }
  if not are_held { return attendance.votes_to_come(db, now) }
  db.votes.all_by(it => it.at).through(now).reversed().limit(held_votes_shown).to_list()
}

pub fn vote_to_change(db: State, tx: Tx, id: Str) -> Vote {
  _ = acting_clerk(db, tx)
  vote_to_come(db, id, tx.now)
}

fn vote_to_come(db: State, id: Str, now: Moment) -> Vote {
  vote = db.votes.get(id) else fail calls.not_found("That vote has been withdrawn.")
  if now >= vote.at { fail calls.invalid("That vote has already been held.") }
  vote
}

// ## Absences

pub fn own_absences(db: State, me: Member) -> List<(Text, Absence)> {
  attendance.absences_of(db, me.id)
}

pub fn own_absence(db: State, me: Member, id: Str) -> Absence {
  if db.absences.get(id) is some(absence) and absence.member_id == me.id { return absence }
  fail calls.not_found("That absence has been removed.")
}

pub fn own_reason(db: State, me: Member, absence_id: Str) -> Note {
  claim result == "" or db.reasons.row((me.id, absence_id))?.owner == me.id
  claim is_reason(db, me.id, absence_id, result)

  stored = db.reasons.get((me.id, absence_id)) else return ""
  stored.read(private_rows.read_as(me.id))?.text else ""
}

// It's what that member saved for that absence, or else blank.
spec fn is_reason(db: State, member_id: Str, absence_id: Str, text: Note) -> Bool {
  if db.reasons.row((member_id, absence_id)) is some(stored) and stored.owner == member_id {
    stored == Private(member_id, Reason { text })
  } else {
    text == ""
  }
}

// ## Finding a partner

pub fn opponents(db: State, me: Member) -> List<Text> {
  db.seats.all().keys().filter(id => db.seats.get(id) != me.side)
}

// Those who have made the member an offer, or have had one from them.
pub fn opponents_with_offers(db: State, me: Member) -> List<Text> {
  ids = Set.of(pairing.offers_of(db, me.id).flat_map(key => [copy key.1, copy key.2]))
  opponents(db, me).filter(id => ids.has(id))
}

pub fn votes_needing_partner(db: State, me: Member, now: Moment) -> List<(Text, Vote)> {
  attendance.votes_to_come(db, now).filter(((id, _)) => pairing.needs_partner(db, id, me.id, now))
}

// This is all that a member may learn of someone else's absences.
pub fn can_pair_with(db: State, me: Member, opponent_id: Str, vote_id: Str, now: Moment) -> Bool {
  pairing.can_pair(db, vote_id, me.id, opponent_id, now)
}

// ## Favors

// The votes that the member needs a partner for, and either has or hasn't asked for a favor on.
pub fn own_needs(db: State, me: Member, now: Moment, are_asked: Bool) -> List<(Text, Vote)> {
  votes_needing_partner(db, me, now).filter(((id, _)) => db.requests.has((id, me.id)) == are_asked)
}

// The opponents whose requests the member could take, each with the time of the soonest such vote.
// This and the next are all that a member may learn of someone else's requests.
pub fn askers(db: State, me: Member, now: Moment) -> Map<Text, Moment> {
  claim every id, _ in result {
    attendance.votes_to_come(db, now).any(it => pairing.can_help(db, it.0, me.id, id, now))
  }

  var soonest = Map<Text, Moment>()
  for (vote_id, vote) in attendance.votes_to_come(db, now) {
    if not pairing.is_free(db, vote_id, me.id) { continue }
    for (_, asker_id) in db.requests.all().under(vote_id).keys() {
      if not soonest.has(asker_id) and pairing.can_help(db, vote_id, me.id, asker_id, now) {
        soonest[asker_id] = vote.at
      }
    }
  }

  soonest
}

// The votes on which the member could take that opponent's request, soonest first.
pub fn votes_to_help_on(db: State, me: Member, asker_id: Str, now: Moment) -> List<(Text, Vote)> {
  attendance.votes_to_come(db, now)
    .filter(((id, _)) => pairing.can_help(db, id, me.id, asker_id, now))
}

// The favors that the member has done or received.
pub fn own_favors(db: State, me: Member, now: Moment) -> List<Pair> {
  claim every pair in result { pair.has(me.id) }

  db.pairs
    .all_with_key(it => it.member, me.id)
    .values()
    .filter(pair => pairing.is_favor_done(db, pair, now))
}

// ## Pairs

pub fn own_pairs(db: State, me: Member, now: Moment) -> List<(Text, Pair, Vote)> {
  pairing.pairs_to_come(db, me.id, now)
}

// Returns a pair that the member may still change, and its vote.
pub fn own_pair(db: State, me: Member, id: Str, now: Moment) -> (Pair, Vote) {
  if db.pairs.get(id) is some(pair) and pair.has(me.id) {
    return (pair, vote_to_come(db, pair.vote_id, now))
  }

  fail calls.not_found("That pair has already ended.")
}

// How many times the member has asked for a release on this vote.
pub fn releases_asked_for(db: State, me: Member, vote_id: Str) -> Int {
  events = db.history.all().under(vote_id).values()
  events.count(event => event.what is :release_asked and event.by_id == me.id)
}

// Oldest first, each with its id.
pub fn own_notices(db: State, me: Member) -> List<(Text, Notice)> {
  db.notices.all().under(me.id).map(row => (row.key().1, row.value()))
}

// ## What only clerks see

pub fn any_vote(db: State, _clerk: Clerk, id: Str) -> Vote {
  db.votes.get(id) else fail calls.not_found("That vote has been withdrawn.")
}

pub fn pairs_on(db: State, _clerk: Clerk, vote_id: Str) -> List<(Text, Pair)> {
  db.pairs.all_with_key(it => it.vote, vote_id).to_list()
}

// In the order of their votes, each with its id and its vote.
pub fn all_pairs(db: State, checked: Clerk) -> List<(Text, Pair, Vote)> {
  db.votes.all_by(it => it.at).to_list().flat_map(((vote_id, vote)) => {
    pairs_on(db, checked, vote_id).map(((id, pair)) => (id, pair, vote))
  })
}

pub fn all_favors(db: State, _clerk: Clerk, now: Moment) -> List<Pair> {
  db.pairs.all().values().filter(pair => pairing.is_favor_done(db, pair, now))
}

// Newest first.
pub fn history_of(db: State, _clerk: Clerk, vote_id: Str) -> List<Event> {
  db.history.all().under(vote_id).reversed().values()
}

pub fn absences_to_come(db: State, _clerk: Clerk, now: Moment) -> List<(Text, Absence)> {
  db.absences.all_by(it => it.until).after(now).to_list()
}

pub fn is_asking(db: State, _clerk: Clerk, vote_id: Str, member_id: Str, now: Moment) -> Bool {
  pairing.has_open_request(db, vote_id, member_id, now)
}

pub fn reason_for_clerk(db: State, reader: Clerk, member_id: Str, absence_id: Str) -> Note {
  proved require reader.rank >= Role.clerk.rank() and db.seats.row(reader.id) is none
  claim is_reason(db, member_id, absence_id, result)

  stored = db.reasons.get((member_id, absence_id)) else return ""
  stored.read(private_rows.read_as(member_id))?.text else ""
}

// Where every member stands on a vote that's still to come.
pub fn roll(db: State, _clerk: Clerk, vote_id: Str, vote: Vote) -> List<Attendee> {
  claim margins.is_roll(db, vote_id, vote.at, result)

  (away, paired) = (attendance.away_at(db, vote.at), pairing.paired_on(db, vote_id))
  db.seats.all().to_list().map(((id, side)) => {
    standing: Attendance = if paired.has(id) {
      :paired
    } else if away.has(id) {
      :unmatched
    } else {
      :voting
    }

    Attendee { id, name: account.name_of(db, id), side, attendance: standing }
  })
}
