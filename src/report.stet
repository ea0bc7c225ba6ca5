// All that a clerk may want to know about one vote.
import zone { LocalTime, Zone }
import server/backend { Now, ServerZone, Staff }
import ../share/sides { Side }
import ../share/tally { Attendee }
import ./access
import ./account
import ./margins
import ./state { Event, Happening, Pair, State }
import ./votes
import ./votes { ListedVote }

// `helper` is the side of whoever does the favor, if it's one.
pub data NamedPair {
  key id: Text,
  government: Text,
  opposition: Text,
  helper: Side?,
  release_asked_by: Text?,
}

pub data HistoryLine {
  at: LocalTime,
  what: Happening,
  by: Text,
  government: Text,
  opposition: Text,
  helper: Side?,
}

// `roll` is empty once the vote has been held, since seats and absences may have changed since.
// `asker_ids` are those on it who have an open request. `history` has the newest first.
pub data Report {
  vote: ListedVote,
  roll: List<Attendee>,
  asker_ids: List<Text>,
  pairs: List<NamedPair>,
  history: List<HistoryLine>,
}

export query on_vote(staff: Staff, db: State, now: Now, house: ServerZone, id: Text) -> Report {
  claim if succeeds and db.votes.row(id) is some(saved) and now < saved.at {
    margins.is_roll(db, id, saved.at, result.roll)
  }

  clerk = access.clerk(db, staff)
  vote = access.any_vote(db, clerk, id)
  roll = if now < vote.at { access.roll(db, clerk, id, vote) } else { [] }
  Report {
    vote: votes.listed(id, vote, now, house),
    asker_ids: roll.filter(it => access.is_asking(db, clerk, id, it.id, now)).map(it => copy it.id),
    roll,
    pairs: access.pairs_on(db, clerk, id).map(((pair_id, pair)) => named(db, pair_id, pair)),
    history: access.history_of(db, clerk, id).map(event => line_for(db, event, house)),
  }
}

pub fn named(db: State, id: Str, pair: Pair) -> NamedPair {
  NamedPair {
    id,
    government: account.name_of(db, pair.government_id),
    opposition: account.name_of(db, pair.opposition_id),
    helper: pair.favor?.helper,
    release_asked_by: pair.release_asked_by.map(asker_id => account.name_of(db, asker_id)),
  }
}

fn line_for(db: State, event: Event, house: Zone) -> HistoryLine {
  HistoryLine {
    at: house.to_local(event.at),
    what: event.what,
    by: account.name_of(db, event.by_id),
    government: account.name_of(db, event.government_id),
    opposition: account.name_of(db, event.opposition_id),
    helper: event.helper,
  }
}
