// How a member asks the other side for a favor: that an opponent who could attend stays away too.
import calls { Seen }
import zone { Zone }
import server/backend { Now, ServerZone, Tx, User }
import ./access
import ./state { Request, State, Vote }
import ./votes
import ./votes { ListedVote }

// These share out the votes on which the caller needs a partner. Nothing says who sees a request.
pub data OwnRequests { asked: List<ListedVote>, unasked: List<ListedVote> }

export query mine(user: User, db: State, now: Now, house: ServerZone) -> OwnRequests {
  me = access.member(db, user)
  OwnRequests {
    asked: listed(access.own_needs(db, me, now, are_asked: true), now, house),
    unasked: listed(access.own_needs(db, me, now, are_asked: false), now, house),
  }
}

// Each mutation here is given just the votes that the caller ticked, as they saw them.
export mutation ask(
  user: User,
  edit db: State,
  edit tx: Tx,
  house: ServerZone,
  seen: Seen<List<ListedVote>>,
) {
  me = access.member(db, user)
  unasked = listed(access.own_needs(db, me, tx.now, are_asked: false), tx.now, house)
  message = "You can't ask on those votes as they now stand, so nothing was saved."
  seen.check_unchanged(ticked(unasked, seen.value), message)
  for vote in seen.value { db.requests.put((vote.id, me.id), Request { side: me.side }) }
}

// This is refused if a vote has just been taken, so that the member doesn't think they're free.
export mutation withdraw(
  user: User,
  edit db: State,
  edit tx: Tx,
  house: ServerZone,
  seen: Seen<List<ListedVote>>,
) {
  me = access.member(db, user)
  asked = listed(access.own_needs(db, me, tx.now, are_asked: true), tx.now, house)
  message = "Your request has been taken or has changed since you looked, so nothing was saved."
  seen.check_unchanged(ticked(asked, seen.value), message)
  for vote in seen.value { db.requests.remove((vote.id, me.id)) }
}

fn listed(found: [(Text, Vote)], now: Moment, house: Zone) -> List<ListedVote> {
  found.map(((id, vote)) => votes.listed(id, vote, now, house))
}

// The chosen votes as they are now, leaving out any that can no longer be chosen.
fn ticked(choices: [ListedVote], chosen: [ListedVote]) -> List<ListedVote> {
  if chosen.is_empty() { fail calls.invalid("Tick at least one vote.") }
  ids = Set.of(chosen.map(vote => copy vote.id))
  choices.filter(vote => ids.has(vote.id))
}
