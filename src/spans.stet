// When a member is away, as they enter it and read it.
import calls
import time
import zone { Zone }
import ./house_time
import ./state { Absence }

// Both days are included. Without a time, the member is away for all of that day.
pub data Span {
  first_day: time.Date,
  last_day: time.Date,
  leaves: time.TimeOfDay? = none,
  returns: time.TimeOfDay? = none,
}

pub fn Span.to_absence(self, member_id: Str, house: Zone) -> Absence {
  from = match @leaves {
    some(leaves) => house_time.moment(house, @first_day, leaves)
    none => house.start_of_day(@first_day)
  }

  until = match @returns {
    some(returns) => house_time.moment(house, @last_day, returns)
    none =>
      house.start_of_day(@last_day.plus_days(1) else fail calls.invalid("That's too far ahead."))
  }

  // The days are compared too, since a time that the clocks skip can move on into the next day.
  if @last_day < @first_day or until <= from {
    fail calls.invalid("An absence has to end after it begins.")
  }

  Absence { member_id, from, until }
}

pub fn Span.of(absence: Absence, house: Zone) -> Span {
  Span {
    first_day: house.to_local(absence.from).date,
    last_day: house.to_local(absence.until - 1ms).date,
    leaves: time_within_day(absence.from, house),
    returns: time_within_day(absence.until, house),
  }
}

// This is none at the very start of a day.
fn time_within_day(at: Moment, house: Zone) -> time.TimeOfDay? {
  local = house.to_local(at)
  if at == house.start_of_day(local.date) { none } else { local.time }
}
