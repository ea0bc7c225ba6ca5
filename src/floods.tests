// A member's news and a vote's history are sent whole, so one member mustn't be able to fill them.
import calls { Seen }
import zone { Zone }
import server/backend { Tx, fake_user }
import server/saved_state { fake_tx }
import ./absences { AbsenceDetails }
import ./favors
import ./house { days, hour, small_house }
import ./offers
import ./pairs
import ./state { Absence, Offer, Pair, Request, State }

// Each does nothing if the member's screen has nothing to do it to.
type Move =
  | offer
  | withdraw_offer
  | accept
  | decline
  | ask
  | take_back
  | take_up
  | cancel
  | ask_for_release
  | release
  | keep
  | add_absence
  | remove_absence
  | come_back

fn make_move(edit db: State, edit tx: Tx, move: Move) {
  (ann, utc) = (fake_user("ann"), Zone.new_utc())
  proposals = offers.list(ann, db, hour(0), utc)
  (suggested, sent, received) =
    (first_seen(proposals.suggested), first_seen(proposals.sent), first_seen(proposals.received))
  own = favors.mine(ann, db, hour(0), utc)
  request = first_seen(favors.list(ann, db, hour(0), utc).listed)
  pair = first_seen(pairs.mine(ann, db, hour(0), utc))
  absence = first_seen(absences.mine(ann, db, hour(0), utc).reversed().map(it => copy it.absence))
  match move {
    :offer => offers.make(ann, edit db, edit tx, utc, suggested else return, ["2"])
    :withdraw_offer => offers.withdraw(ann, edit db, edit tx, utc, sent else return)
    :accept => offers.accept(ann, edit db, edit tx, utc, received else return, ["2"])
    :decline => offers.decline(ann, edit db, edit tx, utc, received else return)
    :ask => favors.ask(ann, edit db, edit tx, utc, Seen.of(own.unasked))
    :take_back => favors.withdraw(ann, edit db, edit tx, utc, Seen.of(own.asked))
    :take_up => favors.take_up(ann, edit db, edit tx, utc, request else return)
    :cancel => pairs.cancel(ann, edit db, edit tx, utc, pair else return)
    :ask_for_release => pairs.ask_for_release(ann, edit db, edit tx, utc, pair else return)
    :release => pairs.release(ann, edit db, edit tx, utc, pair else return)
    :keep => pairs.keep(ann, edit db, edit tx, utc, pair else return)
    :add_absence =>
      _ = absences.add(ann, edit db, edit tx, utc, AbsenceDetails { span: days(1, 1) })
    :remove_absence => absences.withdraw(ann, edit db, edit tx, utc, absence else return)
    :come_back => {
      plan = absences.plan_comeback(ann, db, hour(0), utc, "ann")
      absences.come_back(ann, edit db, edit tx, utc, Seen.of(plan))
    }
  }
}

fn first_seen<T: Copy + Owned>(shown: [T]) -> Seen<T>? { Seen.of(try shown.first()) }

// Returns how many rows the others then have to read.
fn repeat(edit db: State, edit tx: Tx, moves: [Move], times: Int) -> Int {
  for _ in 0..times {
    for move in moves {
      var trial = copy db
      make_move(edit trial, edit tx, move) catch _ { continue }  // A refusal saves nothing.
      db = trial
    }
  }

  db.notices.size() + db.history.size()
}

test "whatever a member repeats by themselves, others' news and the history stop growing" {
  var db = small_house(), tx = fake_tx("ann", hour(0))
  pair = Pair { vote_id: "1", government_id: "ann", opposition_id: "bo", agreed: hour(0) }
  db.pairs.put("1", pair)
  db.offers.put(("2", "ben", "ann"), Offer { made: hour(0) })

  // Ann could stay away for Bea on the last vote.
  db.absences.put("ann", Absence { member_id: "ann", from: hour(-1), until: hour(30) })
  db.requests.put(("30", "bea"), Request { side: :opposition })
  moves = [each(Move.all), each(Move.all)]
  expect repeat(edit db, edit tx, moves, 15) == repeat(edit db, edit tx, moves, 3)
}
