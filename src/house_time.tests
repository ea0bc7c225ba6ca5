import tzdata

fn zone_named(name: Str) -> Zone { tzdata.load(name) else panic("it's a zone") }
fn utc(text: Str) -> Moment { time.parse(text) else panic("it's a time") }

test "a day runs from midnight to midnight in the House, even as the clocks change" {
  (at, from, until) = each(
    ("2027-03-10T04:30:00Z", "2027-03-09T05:00:00Z", "2027-03-10T05:00:00Z"),
    ("2027-03-14T05:00:00Z", "2027-03-14T05:00:00Z", "2027-03-15T04:00:00Z"),
    ("2027-11-08T04:59:00Z", "2027-11-07T04:00:00Z", "2027-11-08T05:00:00Z"),
  )

  expect day_of(zone_named("America/New_York"), utc(at))
    == Day { from: utc(from), until: utc(until) }
}

// The clocks change at or near midnight in the first three.
test "any vote falls within its own day" (date: time.Date, of_day: time.TimeOfDay) {
  house = zone_named(each("America/Havana", "America/Santiago", "America/Nuuk", "Asia/Tokyo"))
  at = moment(house, date, of_day)
  day = day_of(house, at)
  expect day.from <= at < day.until
}
