// Who owes whom. A favor counts once its vote has been held with the pair standing.
import server/backend { Now, Staff, User }
import ./access
import ./access { Member }
import ./account
import ./state { State }

// The favors that the caller has done for one person, and received from them.
pub data Balance { key id: Text, name: Text, done: Size = 0, received: Size = 0 }

pub fn Balance.owed(self) -> Int { max(0, Int(@received) - @done) }

export query mine(user: User, db: State, now: Now) -> List<Balance> {
  balances(db, access.member(db, user), now).values()
}

// By the other person's id.
pub fn balances(db: State, me: Member, now: Moment) -> Map<Text, Balance> {
  var found = Map<Text, Balance>()
  for pair in access.own_favors(db, me, now) {
    id = pair.partner_of(me.id)
    edit balance = found.get_or_insert(id, Balance { id, name: account.name_of(db, id) })
    if pair.part_of(me.id) == :helper { balance.done += 1 } else { balance.received += 1 }
  }

  found
}

// Each goes to the side that its helper sat on at the vote.
pub data SideCounts { government: Size, opposition: Size }

export query by_side(staff: Staff, db: State, now: Now) -> SideCounts {
  done = access.all_favors(db, access.clerk(db, staff), now)
  SideCounts {
    government: done.count(pair => pair.favor?.helper == :government),
    opposition: done.count(pair => pair.favor?.helper == :opposition),
  }
}
