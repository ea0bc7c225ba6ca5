// A member's calls mustn't get slower because of rows that don't concern them.
import calls { Seen }
import sim
import zone { Zone }
import server/backend { fake_user }
import server/saved_state { fake_tx }
import ./absences { Comeback }
import ./favors
import ./house { hour, small_house, small_opposition, with_pile }
import ./lapses
import ./offers
import ./state { Offer, Request, State }
import ./votes

// Each row that's read is copied, so the bytes that are allocated measure the work.
fn work_of_suggesting(db: State) -> Int {
  sim.bytes_allocated(() => _ = offers.list(fake_user("ann"), db, hour(0), Zone.new_utc()))
}

test "suggesting partners is no slower for a member who has a thousand more absences" {
  expect work_of_suggesting(with_pile(small_house(), "ann", 100))
    < 2 * work_of_suggesting(small_house())
}

fn work_of_listing_requests(db: State) -> Int {
  sim.bytes_allocated(() => _ = favors.list(fake_user("ann"), db, hour(0), Zone.new_utc()))
}

test "requests on votes that a member will miss don't slow their first screen" {
  var asking = small_house()
  for vote_id in asking.votes.all().keys() {
    for id in small_opposition {
      asking.requests.put((vote_id, id), Request { side: :opposition })
    }
  }

  expect work_of_listing_requests(asking) < 2 * work_of_listing_requests(small_house())
}

// Every call that asks, for each vote or each offer, whether one member is away.
type Call =
  | list_offers
  | list_votes
  | offer
  | accept
  | remove_absence
  | come_back
  | change_vote
  | change_seat

// On every vote, Bo has made Ann an offer, and she has made one to Ben.
fn work_of(call: Call, take db: State) -> Int {
  (ann, utc, vote_ids) = (fake_user("ann"), Zone.new_utc(), db.votes.all().keys())
  for vote_id in vote_ids {
    db.offers.put((vote_id, "bo", "ann"), Offer { made: hour(0) })
    db.offers.put((vote_id, "ann", "ben"), Offer { made: hour(0) })
  }

  var tx = fake_tx("ann", hour(0) + 1ms)
  proposals = offers.list(ann, db, hour(0), utc)
  own = absences.mine(ann, db, hour(0), utc).first_where(it => it.absence.id == "ann")
  absence = Seen.of(own?.absence else panic("Ann is away"))
  vote = db.votes.get("1") else panic("it's listed")
  sim.bytes_allocated(() => match call {
    :list_offers => _ = offers.list(ann, db, hour(0), utc)
    :list_votes => _ = votes.list(ann, db, hour(0), utc, false)
    :offer => offers.make(ann, edit db, edit tx, utc, Seen.of(proposals.suggested[0]), vote_ids)
    :accept => offers.accept(ann, edit db, edit tx, utc, Seen.of(proposals.received[0]), vote_ids)
    :remove_absence => absences.withdraw(ann, edit db, edit tx, utc, absence)
    :come_back => absences.come_back(ann, edit db, edit tx, utc, Seen.of(Comeback {
      absence_id: "ann",
      pairs: [],
    }))
    :change_vote => lapses.after_vote_change(edit db, edit tx, "1", vote)
    :change_seat => lapses.after_seat_change(edit db, edit tx, "ann")
  })
}

test "no call on the votes is slowed by anyone's earlier or later absences" {
  (call, member_id, first_hour) = (each(Call.all), each("ann", "bo"), each(-2000, 100))
  expect work_of(call, with_pile(small_house(), member_id, first_hour))
    < 2 * work_of(call, small_house())
}
