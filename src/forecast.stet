// What the clerks expect of each vote.
import server/backend { Now, ServerZone, Staff }
import ../share/tally { Tally }
import ./access
import ./attendance
import ./margins
import ./state { State }
import ./votes
import ./votes { ListedVote }

pub data VoteForecast { vote: ListedVote, tally: Tally }

// The votes to come, soonest first.
export query list(staff: Staff, db: State, now: Now, house: ServerZone) -> List<VoteForecast> {
  claim if succeeds {
    every forecast in result {
      db.votes.row(forecast.vote.id) is some(vote)
        and forecast.tally.margin() == margins.margin_at(db, forecast.vote.id, vote.at)
    }
  }

  claim if succeeds {
    every id: Text {
      if db.votes.row(id) is some(vote) and now < vote.at { result.any(it => it.vote.id == id) }
    }
  }

  clerk = access.clerk(db, staff)
  attendance.votes_to_come(db, now).map(((id, vote)) => VoteForecast {
    vote: votes.listed(id, vote, now, house),
    tally: Tally.of(access.roll(db, clerk, id, vote)),
  })
}
