// Records what happens to pairs, for the clerks, and tells the members whom it concerns.
import server/backend { Tx }
import ./state { Event, Happening, Notice, Pair, Part, State }

// Each of the pair's members is told, unless they did it themselves.
pub fn record(edit db: State, edit tx: Tx, pair: Pair, vote_title: Str, what: Happening) {
  claim if succeeds {
    db.reports(old db, pair, what.effect(), vote_title, tx.user_id, tx.now)
  }

  claim db.keeps_record_of(old db)

  event = Event {
    at: tx.now,
    what,
    by_id: tx.user_id,
    government_id: pair.government_id,
    opposition_id: pair.opposition_id,
    helper: pair.favor?.helper,
  }

  db.history.insert((pair.vote_id, tx.new_id()), event)
  for member_id in [copy pair.government_id, copy pair.opposition_id] {
    if member_id != tx.user_id {
      tell(
        edit db,
        edit tx,
        member_id,
        pair.partner_of(member_id),
        vote_title,
        what,
        pair.part_of(member_id),
      )
    }
  }
}

pub fn tell(
  edit db: State,
  edit tx: Tx,
  member_id: Str,
  partner_id: Str,
  vote_title: Str,
  what: Happening,
  part: Part?,
) {
  db.notices.insert((member_id, tx.new_id()), Notice {
    at: tx.now,
    what,
    partner_id,
    vote_title,
    part,
  })
}
