// How the House's dates and times are written.
import locale
import time
import zone { LocalTime }

// As in "Tue, Mar 2".
pub fn day(date: time.Date) -> Text {
  "{locale.date(date, :short_weekday)}, {locale.date(date, :month_and_day)}"
}

// As in "Tue, Mar 2, 14:30". The House keeps a 24-hour clock.
pub fn day_and_time(date: time.Date, of_day: time.TimeOfDay) -> Text {
  "{day(date)}, {clock(of_day)}"
}

pub fn moment(at: LocalTime) -> Text { day_and_time(at.date, at.time) }

pub fn clock(of_day: time.TimeOfDay) -> Text {
  "{of_day.hour.zero_pad(2)}:{of_day.minute.zero_pad(2)}"
}
