// What the clerks have to be shown about a vote, for the claims in access.stet, forecast.stet and
// report.stet. None of this runs.
import ../share/sides { Side }
import ../share/tally { Attendance, Attendee, Tally }
import ./state { Pair, State, Vote }

// Each seated member once, on their own side.
pub spec fn is_roll(db: State, vote_id: Str, at: Moment, roll: [Attendee]) -> Bool {
  roll.size == db.seats.entries().size and every i, (id, side) in db.seats.entries() {
    roll[i].id == id
      and roll[i].side == side
      and roll[i].attendance == standing(db, id, vote_id, at)
  }
}

spec fn standing(db: State, member_id: Str, vote_id: Str, at: Moment) -> Attendance {
  if db.is_paired(member_id, vote_id) { return :paired }
  if db.is_away_at(member_id, at) { :unmatched } else { :voting }
}

// The Government's seats less the Opposition's, leaving out those who are away or paired.
pub spec fn margin_at(db: State, vote_id: Str, at: Moment) -> Int {
  db.seats.entries().sum(seat => cast(db, seat, vote_id, at))
}

// A member's id, and their side.
type Seat = (Text, Side)

spec fn cast(db: State, seat: Seat, vote_id: Str, at: Moment) -> Int {
  if db.is_away_at(seat.0, at) or db.is_paired(seat.0, vote_id) { 0 } else { sign(seat.1) }
}

spec fn sign(side: Side) -> Int {
  if side == :government { 1 } else { -1 }
}

pub proof fn roll_gives_the_margin(db: State, vote_id: Str, at: Moment, roll: [Attendee]) {
  require is_roll(db, vote_id, at, roll)
  claim Tally.of(roll).margin() == margin_at(db, vote_id, at)
}

pub proof fn roll_has_each_member_once(db: State, vote_id: Str, at: Moment, roll: [Attendee]) {
  require is_roll(db, vote_id, at, roll)
  claim every member in roll { db.seats.row(member.id) == member.side }
  claim every id: Text {
    if db.seats.row(id) is not none {
      any member in roll { member.id == id }
    }
  }

  claim every i in 0..roll.size {
    every j in 0..i { roll[i].id != roll[j].id }
  }
}

// The margin would be the same if everyone who is paired on the vote turned up after all. What this
// requires of the pairs is what rules.stet keeps true.
pub proof fn pairs_leave_the_margin(db: State, vote_id: Str, vote: Vote, now: Moment) {
  require db.votes.row(vote_id) == vote and now < vote.at
  require db.has_fair_pairs(now) and db.has_one_partner_each()
  claim margin_at(db, vote_id, vote.at)
    == db.seats.entries().sum(seat => cast_unless_unmatched(db, seat, vote_id, vote.at))

  // Take a table of the members against the pairs. A member's row adds up to the vote that their
  // pair withholds, and a pair's column adds up to nothing.
  (seats, pairs) = (db.seats.entries(), db.pairs.entries())
  prove every seat in seats {
    pairs.sum(pair => cell(seat, pair.1, vote_id)) == withheld(db, seat, vote_id)
  } by {
    row_adds_up(db, seat, vote_id)
  }

  prove every pair in pairs { seats.sum(seat => cell(seat, pair.1, vote_id)) == 0 }
  sum_by_rows_or_columns(
    seats,
    pairs,
    (seat, pair) => cell(seat, pair.1, vote_id),
    seat => withheld(db, seat, vote_id),
    _ => 0,
  )
  prove every n in 0..=seats.size {
    seats[..n].sum(seat => cast_unless_unmatched(db, seat, vote_id, vote.at))
      == seats[..n].sum(seat => cast(db, seat, vote_id, vote.at))
        + seats[..n].sum(seat => withheld(db, seat, vote_id))
  }
}

spec fn cast_unless_unmatched(db: State, seat: Seat, vote_id: Str, at: Moment) -> Int {
  if standing(db, seat.0, vote_id, at) is :unmatched { 0 } else { sign(seat.1) }
}

spec fn withheld(db: State, seat: Seat, vote_id: Str) -> Int {
  if db.is_paired(seat.0, vote_id) { sign(seat.1) } else { 0 }
}

spec fn cell(seat: Seat, pair: Pair, vote_id: Str) -> Int {
  if pair.vote_id == vote_id and pair.has(seat.0) { sign(seat.1) } else { 0 }
}

proof fn row_adds_up(db: State, seat: Seat, vote_id: Str) {
  require db.has_one_partner_each()
  claim db.pairs.entries().sum(pair => cell(seat, pair.1, vote_id)) == withheld(db, seat, vote_id)

  pairs = db.pairs.entries()
  if pairs.find_where(pair => cell(seat, pair.1, vote_id) != 0) is some(at) {
    prove every i, pair in pairs { i == at or cell(seat, pair.1, vote_id) == 0 }
    sum_differs_at(pairs, at, pair => cell(seat, pair.1, vote_id), _ => 0)
  }
}
