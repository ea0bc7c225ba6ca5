// The House keeps the server's time zone, which the setting TZ chooses. Members who are away are
// often abroad, so a page is sent what the House's clock shows, and never converts a time itself.
import time
import zone { LocalTime, Zone }
import ./state { Day }

// A time that comes twice, as the clocks go back, is the first. One that they skip is moved on.
pub fn moment(house: Zone, date: time.Date, of_day: time.TimeOfDay) -> Moment {
  match house.to_moment(LocalTime { date, time: of_day }) {
    :unique(at) | :ambiguous(at, _) | :skipped(_, at) => at
  }
}

pub fn day_of(house: Zone, at: Moment) -> Day {
  date = house.to_local(at).date
  from = house.start_of_day(date)
  match date.plus_days(1) {
    some(next) => Day { from, until: house.start_of_day(next) }
    none => Day { from, until: from + 24h }  // It's the calendar's last day.
  }
}
