// The House keeps the server's time zone, which the setting TZ chooses. Members who are away are
// often abroad, so a page is sent what the House's clock shows, and never converts a time itself.
import time
import zone { LocalTime, Zone }
import ./state { Day }

// A time that comes twice, as the clocks go back, is the first. One that they skip is moved on.
pub fn moment(house: Zone, date: time.Date, of_day: time.TimeOfDay) -> Moment {
  match house.to_moment(LocalTime { date, time: of_day }) {
    :unique(at) | :ambiguous(at, _) | :skipped(_, at) => at
  }
}

// The first whole minute that isn't before `at`, and that someone could enter. They can't enter the
// second of a time that comes twice.
pub fn first_minute_from(house: Zone, at: Moment) -> Moment {
  var minute = at.round_up(1m)
  while house.to_moment(house.to_local(minute)) is :ambiguous(first, _) and first < minute {
    minute += 1m
  }

  minute
}

pub fn day_of(house: Zone, at: Moment) -> Day {
  date = house.to_local(at).date
  from = house.start_of_day(date)
  match date.plus_days(1) {
    some(next) => Day { from, until: house.start_of_day(next) }
    none => Day { from, until: from + 24h }  // It's the calendar's last day.
  }
}
