// How the House's dates and times are written.
import locale
import time
import zone { LocalTime }
import ../../src/spans { Span }
import ../../src/votes { ListedVote }

var this_year = time.date(Clock.now()).year

// As in "Tue, Mar 2". Any other year is shown, so that a mistyped one is noticed.
fn day(date: time.Date) -> Text {
  rest = locale.date(date, if date.year == @this_year { :month_and_day } else { :medium })
  "{locale.date(date, :short_weekday)}, {rest}"
}

// As in "Tue, Mar 2, 14:30". The House keeps a 24-hour clock.
fn day_and_time(date: time.Date, of_day: time.TimeOfDay) -> Text { "{day(date)}, {clock(of_day)}" }

pub fn moment(at: LocalTime) -> Text { day_and_time(at.date, at.time) }

// As in "Mar 2, 2027, 14:30".
pub fn with_year(at: LocalTime) -> Text { "{locale.date(at.date)}, {clock(at.time)}" }

pub fn clock(of_day: time.TimeOfDay) -> Text {
  "{of_day.hour.zero_pad(2)}:{of_day.minute.zero_pad(2)}"
}

pub fn vote_time(vote: ListedVote) -> Text { day_and_time(vote.details.date, vote.details.time) }

// As in "Tue, Mar 2", "Tue, Mar 2, from 12:00" or "Tue, Mar 2 – Thu, Mar 4, 16:00".
pub fn span(away: Span) -> Text {
  if away.first_day != away.last_day {
    return "{end_of_span(away.first_day, away.leaves)} – {end_of_span(away.last_day, away.returns)}"
  }

  day(away.first_day) + match (away.leaves, away.returns) {
    (none, none) => ""
    (some(leaves), none) => ", from {clock(leaves)}"
    (none, some(returns)) => ", until {clock(returns)}"
    (some(leaves), some(returns)) => ", {clock(leaves)} – {clock(returns)}"
  }
}

fn end_of_span(date: time.Date, of_day: time.TimeOfDay?) -> Text {
  if of_day is some(at) { day_and_time(date, at) } else { day(date) }
}
