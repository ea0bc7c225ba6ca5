// Who is away, and when. Nothing here tests who is asking, so queries come by way of access.stet.
import ./state { Absence, State, Vote }

pub fn covers(absence: Absence, at: Moment) -> Bool { absence.from <= at < absence.until }

pub fn absences_of(db: State, member_id: Str) -> List<(Text, Absence)> {
  db.absences.all_with_key(it => it.member, member_id).to_list()
}

// This is asked of every opponent on every vote, so it reads one row. A member's absences don't
// overlap, so only the next of them to end can cover that time.
pub fn is_away(db: State, member_id: Str, at: Moment) -> Bool {
  claim if result { db.is_away_at(member_id, at) }
  claim if db.has_no_overlaps() { result == db.is_away_at(member_id, at) }

  next = db.absences.all_by(it => it.member_until).after((member_id, at)).limit(1).values()
  next.any(absence => absence.member_id == member_id and covers(absence, at))
}

// The ids of the members who are away at that time.
pub fn away_at(db: State, at: Moment) -> Set<Text> {
  claim every id: Text { result.has(id) == db.is_away_at(id, at) }

  not_ended = db.absences.all_by(it => it.until).after(at).values()
  prove every id: Text {
    if db.absences.row(id) is some(absence) and at < absence.until { not_ended.has(absence) }
  }

  Set.of(not_ended.filter(absence => covers(absence, at)).map(absence => copy absence.member_id))
}

// Soonest first, each with its id.
pub fn votes_to_come(db: State, now: Moment) -> List<(Text, Vote)> {
  claim every (id, vote) in result { db.votes.row(id) == vote and now < vote.at }
  claim every id: Text {
    if db.votes.row(id) is some(vote) and now < vote.at { result.has((id, vote)) }
  }

  db.votes.all_by(it => it.at).after(now).to_list()
}

// The votes to come that fall within the absence.
pub fn votes_during(db: State, absence: Absence, now: Moment) -> List<(Text, Vote)> {
  votes_to_come(db, now).filter(((_, vote)) => covers(absence, vote.at))
}
