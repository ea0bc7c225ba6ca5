// These call the exports on a State of their own, which can have more rows than a scene could
// enter.
import sim
import zone { Zone }
import server/backend { fake_user }
import ./offers

const vote_count = 30
const opponent_ids: List<Text> = ["bo", "ben", "bea"]

fn hour(number: Int) -> Moment { Moment.epoch() + 1h * number }

// It's hour 0, and there's a vote on each hour after that. Ann and her opponents will miss them
// all.
fn house() -> State {
  var db = State {}
  for number in 1..=vote_count {
    at = hour(number)
    db.votes.put("{number}", Vote {
      title: "Roads",
      note: "",
      at,
      cutoff: at,
      allows_pairing: true,
    })
  }

  for id in opponent_ids + ["ann"] {
    db.seats.put(id, if id == "ann" { :government } else { :opposition })
    db.absences.put(id, Absence { member_id: id, from: hour(0), until: hour(vote_count + 1) })
  }

  db
}

// Gives the member a thousand more absences, of an hour each.
fn with_pile(take db: State, member_id: Str, first_hour: Int) -> State {
  for number in first_hour..first_hour + 1000 {
    absence = Absence { member_id, from: hour(number), until: hour(number + 1) }
    db.absences.put("{member_id} {number}", absence)
  }

  db
}

// Each row that's read is copied, so the bytes that are allocated measure the work.
fn work_of_suggesting(db: State) -> Int {
  sim.bytes_allocated(() => _ = offers.list(fake_user("ann"), db, hour(0), Zone.new_utc()))
}

test "suggesting partners is no slower for a member who has a thousand more absences" {
  expect work_of_suggesting(with_pile(house(), "ann", 100)) < 2 * work_of_suggesting(house())
}
