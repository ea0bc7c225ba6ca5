import tzdata
import ./house { days, o_clock }

fn london() -> Zone { tzdata.load("Europe/London") else panic("it's a zone") }

test "a whole day runs from midnight to midnight, even as the clocks go forward" {
  absence = days(28, 28).to_absence("ann", london())
  expect absence.from == time.parse("2027-03-28T00:00:00Z")
  expect absence.until == time.parse("2027-03-28T23:00:00Z")
}

test "a span is read back as it was entered" {
  span = Span {
    ..days(each(26, 27), each(28, 29)),
    leaves: each(none, some(o_clock(12))),
    returns: each(none, some(o_clock(9))),
  }

  expect Span.of(span.to_absence("ann", london()), london()) == span
}

test "any span is either refused or can be read back" (span: Span) {
  absence = span.to_absence("ann", london()) catch _ { return }
  expect Span.of(absence, london()).to_absence("ann", london()) == absence
}

// In Nuuk, the clocks skip the last hour of March 27.
test "a first day that's after the last is refused, whatever the times" {
  house = tzdata.load(each("Europe/London", "America/Nuuk")) else panic("it's a zone")
  times = [none, time.TimeOfDay.of(0, 0, 0), time.TimeOfDay.of(23, 30, 0)]
  last = each(26..=28)
  span = Span { ..days(last + 1, last), leaves: each(times), returns: each(times) }
  expect span.to_absence("ann", house) fails e
    and e.message == "An absence has to end after it begins."
}
