// How a member asks the other side for a favor: that an opponent who could attend stays away too.
// Whoever takes the request is paired with them at once.
import calls { Seen }
import unicode
import zone { Zone }
import server/backend { Now, ServerZone, Tx, User }
import ./access
import ./access { Member }
import ./account
import ./agreements
import ./favor_counts
import ./house_time
import ./names
import ./offers { Proposal }
import ./pairing
import ./state { Favor, Request, State }
import ./votes
import ./votes { ListedVote }

// These share out the votes on which the caller needs a partner. Nothing says who sees a request.
pub data OwnRequests { asked: List<ListedVote>, unasked: List<ListedVote> }

export query mine(user: User, db: State, now: Now, house: ServerZone) -> OwnRequests {
  me = access.member(db, user)
  OwnRequests {
    asked: votes.all_listed(access.own_needs(db, me, now, are_asked: true), now, house),
    unasked: votes.all_listed(access.own_needs(db, me, now, are_asked: false), now, house),
  }
}

// The requests that the caller could take, by asker. `listed` has only the first, out of `count`.
pub data OpenRequests { listed: List<Proposal>, count: Int }

const max_listed = 12

// First come those whom the caller owes most. `search` narrows them by name.
export query list(
  user: User,
  db: State,
  now: Now,
  house: ServerZone,
  search: Text = "",
) -> OpenRequests {
  claim if succeeds {
    every request in result.listed {
      not request.votes.is_empty() and every vote in request.votes {
        db.could_take(user.id, request.opponent_id, vote.id, now)
      }
    }
  }

  me = access.member(db, user)
  balances = favor_counts.balances(db, me, now)
  ranked = access.askers(db, me, now)
    .map((id, soonest) => Asker { id, name: account.name_of(db, id), soonest })
    .sorted_by(it => (-(balances.get(it.id)?.owed() else 0), it.soonest, unicode.name_key(it.name)))
  askers = names.search(ranked, search, it => copy it.name)
  OpenRequests {
    listed: askers[..min(askers.size, max_listed)].map(it => Proposal {
      opponent_id: it.id,
      opponent: it.name,
      votes: votes.all_listed(access.votes_to_help_on(db, me, it.id, now), now, house),
    }),
    count: askers.size,
  }
}

data Asker { id: Text, name: Text, soonest: Moment }

// Each mutation here is given just the votes that the caller ticked, as they saw them.
export mutation ask(
  user: User,
  edit db: State,
  edit tx: Tx,
  house: ServerZone,
  seen: Seen<List<ListedVote>>,
) {
  me = access.member(db, user)
  unasked = votes.all_listed(access.own_needs(db, me, tx.now, are_asked: false), tx.now, house)
  message = "You can't ask on those votes as they now stand, so nothing was saved."
  seen.check_unchanged(ticked(unasked, seen.value), message)
  for vote in seen.value { db.requests.put((vote.id, me.id), Request { side: me.side }) }
}

// This is refused if a vote has just been taken, so that the member doesn't think they're free.
export mutation withdraw(
  user: User,
  edit db: State,
  edit tx: Tx,
  house: ServerZone,
  seen: Seen<List<ListedVote>>,
) {
  me = access.member(db, user)
  asked = votes.all_listed(access.own_needs(db, me, tx.now, are_asked: true), tx.now, house)
  message = "Your request has been taken or has changed since you looked, so nothing was saved."
  seen.check_unchanged(ticked(asked, seen.value), message)
  for vote in seen.value { db.requests.remove((vote.id, me.id)) }
}

export mutation take_up(
  user: User,
  edit db: State,
  edit tx: Tx,
  house: ServerZone,
  seen: Seen<Proposal>,
) {
  // Each new favor is for the day that its vote is on, by the House's clock.
  claim if succeeds { has_own_days(old db, db, house) }

  (me, asker_id) = (access.member(db, user), seen.value.opponent_id)
  open = votes.all_listed(access.votes_to_help_on(db, me, asker_id, tx.now), tx.now, house)
  message = "{seen.value.opponent}'s request has been taken or has changed since you looked, so nothing was saved."
  if ticked(open, seen.value.votes) != seen.value.votes { fail calls.invalid(message) }
  for chosen in seen.value.votes {
    invariant agreements.only_agreed(old db, db, me.id, old tx)
    invariant if (old db).has_one_partner_each() { db.has_one_partner_each() }
    invariant has_own_days(old db, db, house)

    vote = db.votes.get(chosen.id) else panic("it was found above")
    favor = Favor { helper: me.side, day: house_time.day_of(house, vote.at) }
    check_may_take(db, me, asker_id, chosen.id, favor, tx.now)
    agreements.add_pair(edit db, edit tx, me, asker_id, chosen.id, favor)
  }
}

fn check_may_take(db: State, me: Member, asker_id: Str, vote_id: Str, favor: Favor, now: Moment) {
  is_open = pairing.can_help(db, vote_id, me.id, asker_id, now)
    and db.votes.get(vote_id) is some(vote)
    and favor.day.from <= vote.at < favor.day.until
  if not is_open { fail calls.invalid("That request is no longer open.") }
}

// The chosen votes as they are now, leaving out any that can no longer be chosen.
fn ticked(choices: [ListedVote], chosen: [ListedVote]) -> List<ListedVote> {
  if chosen.is_empty() { fail calls.invalid("Tick at least one vote.") }
  ids = Set.of(chosen.map(vote => copy vote.id))
  choices.filter(vote => ids.has(vote.id))
}

spec fn has_own_days(before: State, after: State, house: Zone) -> Bool {
  every id: Text {
    if before.pairs.row(id) is none and after.pairs.row(id) is some(pair) {
      before.votes.row(pair.vote_id) is some(vote)
        and pair.favor?.day == house_time.day_of(house, vote.at)
    }
  }
}
