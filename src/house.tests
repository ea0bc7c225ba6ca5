// What the scenes share. Each begins on Monday, March 1, 2027, just after 09:00.
import time
import server/scenarios { TestClient }
import ../share/sides { Side }
import ./absences { AbsenceDetails }
import ./people { invited }
import ./spans { Span }
import ./votes { VoteDetails }

pub data Person { client: TestClient, id: Text }

pub fn clerk() -> TestClient { invited("Clerk", :clerk).0 }

pub fn member(name: Str, side: Side) -> Person {
  (client, id) = invited(name, side: side)
  Person { client, id }
}

pub fn march(day: Int) -> time.Date { time.Date.of(2027, 3, day) else panic("no such day") }

pub fn o_clock(hour: Int) -> time.TimeOfDay {
  time.TimeOfDay.of(hour, 0, 0) else panic("no such hour")
}

// A vote on that day of March, whose cutoff is 24 hours before it.
pub fn vote_on(title: Str, day: Int, hour: Int = 14) -> VoteDetails {
  VoteDetails { title, date: march(day), time: o_clock(hour) }
}

pub fn days(first: Int, last: Int) -> Span {
  Span { first_day: march(first), last_day: march(last) }
}

pub fn away(person: Person, first: Int, last: Int, reason: Str = "") {
  _ = person.client.send(Server.absences.add(AbsenceDetails { span: days(first, last), reason }))
}
