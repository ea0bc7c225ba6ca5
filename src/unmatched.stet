// Every absence that hasn't ended, and the votes on which it's still unmatched. This is for clerks.
import server/backend { Now, ServerZone, Staff }
import ../share/sides { Side }
import ./access
import ./account
import ./attendance
import ./pairing
import ./spans { Span }
import ./state { State }

pub data MissedVote { key id: Text, title: Text, allows_pairing: Bool, has_request: Bool }

// `paired` and `unmatched` share out the votes to come that fall within the absence.
pub data AbsenceLine {
  key id: Text,
  member: Text,
  side: Side,
  span: Span,
  from: Moment,
  reason: Text,
  paired: Int,
  unmatched: List<MissedVote>,
}

export query absences(staff: Staff, db: State, now: Now, house: ServerZone) -> List<AbsenceLine> {
  clerk = access.clerk(db, staff)
  access.absences_to_come(db, clerk, now).filter_map(((id, absence)) => {
    side = try db.seats.get(absence.member_id)  // Someone who has lost their seat isn't missed.
    missed = attendance.votes_during(db, absence, now)
    unmatched =
      missed.filter(((vote_id, _)) => pairing.pair_of(db, vote_id, absence.member_id) is none)
    AbsenceLine {
      id,
      member: account.name_of(db, absence.member_id),
      side,
      span: Span.of(absence, house),
      from: absence.from,
      reason: access.reason_for_clerk(db, clerk, absence.member_id, id),
      paired: missed.size - unmatched.size,
      unmatched: unmatched.map(((vote_id, vote)) => MissedVote {
        id: vote_id,
        title: vote.title,
        allows_pairing: vote.allows_pairing,
        has_request: access.is_asking(db, clerk, vote_id, absence.member_id, now),
      }),
    }
  })
}
