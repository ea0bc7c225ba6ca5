// Works out the expected result of a vote from where each member stands on it.
import ./sides { Side }

// A member who is away is either paired or unmatched. One who stays away as a favor is paired.
pub type Attendance = voting | paired | unmatched

pub data Attendee { key id: Text, name: Text, side: Side, attendance: Attendance }

pub data Bench { voting: Size, paired: Size, unmatched: Size }
pub data Tally { government: Bench, opposition: Bench }

pub fn Tally.of(roll: [Attendee]) -> Tally {
  // Each Government member who votes adds one to the margin, and each opponent takes one off.
  claim result.margin() == roll.sum(weight)

  Tally { government: bench_of(roll, :government), opposition: bench_of(roll, :opposition) }
}

fn bench_of(roll: [Attendee], side: Side) -> Bench {
  Bench {
    voting: roll.count(it => it.side == side and it.attendance == :voting),
    paired: roll.count(it => it.side == side and it.attendance == :paired),
    unmatched: roll.count(it => it.side == side and it.attendance == :unmatched),
  }
}

pub fn Bench.seats(self) -> Int { Int(@voting) + @paired + @unmatched }

// This is positive if the Government is ahead.
pub fn Tally.margin(self) -> Int { Int(@government.voting) - @opposition.voting }

// The margin if nobody were away.
pub fn Tally.full_margin(self) -> Int { @government.seats() - @opposition.seats() }

// Whether the absences change who wins, or make or break a tie.
pub fn Tally.is_upset(self) -> Bool { @margin().clamp(-1, 1) != @full_margin().clamp(-1, 1) }

spec fn weight(member: Attendee) -> Int {
  if member.attendance != :voting { 0 } else if member.side == :government { 1 } else { -1 }
}
