// The votes that are listed, which clerks add, change and withdraw.
import calls { Edit, Seen }
import time
import zone { LocalTime, Zone }
import server/backend { Now, ServerZone, Staff, Tx, User }
import ./access
import ./account
import ./attendance
import ./house_time
import ./lapses
import ./pairing
import ./state { Note, Part, State, Title, Vote }

pub type CutoffHours = Int where 0 <= it <= 720, "Enter from 0 to 720 hours."

// What a clerk enters. The cutoff is in hours before the vote, so that it moves with the vote.
pub data VoteDetails {
  title: Title,
  note: Note = "",
  date: time.Date,
  time: time.TimeOfDay,
  allows_pairing: Bool = true,
  cutoff_hours: CutoffHours = 24,
}

pub type Stage = before_cutoff | after_cutoff | held

// A vote as anyone in the House sees it.
pub data ListedVote { key id: Text, details: VoteDetails, cutoff: LocalTime, stage: Stage }

// A vote, and where the caller stands on it. `part` is theirs, if their pair is a favor.
pub data VoteEntry { vote: ListedVote, is_away: Bool, partner: Text?, part: Part? }

pub fn entry(db: State, user: User, id: Str, vote: Vote, now: Moment, house: Zone) -> VoteEntry {
  pair = pairing.pair_of(db, id, user.id).map(found => copy found.1)
  VoteEntry {
    vote: listed(id, vote, now, house),
    is_away: attendance.is_away(db, user.id, vote.at),
    partner: pair.map(it => account.name_of(db, it.partner_of(user.id))),
    part: pair?.part_of(user.id),
  }
}

pub fn listed(id: Str, vote: Vote, now: Moment, house: Zone) -> ListedVote {
  ListedVote {
    id,
    details: details_of(vote, house),
    cutoff: house.to_local(vote.cutoff),
    stage: stage_of(vote, now),
  }
}

pub fn all_listed(found: [(Text, Vote)], now: Moment, house: Zone) -> List<ListedVote> {
  found.map(((id, vote)) => listed(id, vote, now, house))
}

pub fn stage_of(vote: Vote, now: Moment) -> Stage {
  if now >= vote.at { :held } else if now >= vote.cutoff { :after_cutoff } else { :before_cutoff }
}

fn details_of(vote: Vote, house: Zone) -> VoteDetails {
  at = house.to_local(vote.at)
  hours = (vote.at - vote.cutoff).ms() / 1h.ms()
  VoteDetails {
    title: vote.title,
    note: vote.note,
    date: at.date,
    time: at.time,
    allows_pairing: vote.allows_pairing,
    cutoff_hours: CutoffHours.of(hours) else panic("it was saved from a CutoffHours"),
  }
}

fn vote_from(details: VoteDetails, now: Moment, house: Zone) -> Vote {
  at = house_time.moment(house, details.date, details.time)
  if at <= now { fail calls.invalid("That time has already passed.") }
  VoteDetails { title, note, allows_pairing, cutoff_hours, .. } = details
  Vote { title, note, at, cutoff: at - 1h * cutoff_hours, allows_pairing }
}

// The votes to come, soonest first, or the latest of those that have been held.
export query list(
  user: User,
  db: State,
  now: Now,
  house: ServerZone,
  are_held: Bool,
) -> List<VoteEntry> {
  access.votes(db, user, now, are_held).map(((id, vote)) => entry(db, user, id, vote, now, house))
}

export mutation add(
  _: Staff,
  edit db: State,
  edit tx: Tx,
  house: ServerZone,
  details: VoteDetails,
) -> Text {
  _ = access.acting_clerk(db, tx)
  id = tx.new_id()
  db.votes.insert(id, vote_from(details, tx.now, house))
  id
}

export mutation update(
  _: Staff,
  edit db: State,
  edit tx: Tx,
  house: ServerZone,
  id: Text,
  change: Edit<VoteDetails>,
) -> VoteDetails {
  saved = access.vote_to_change(db, tx, id)
  vote = vote_from(change.over(details_of(saved, house)), tx.now, house)
  db.votes.put(id, vote)
  lapses.after_vote_change(edit db, edit tx, id, saved)
  details_of(vote, house)
}

export mutation withdraw(
  _: Staff,
  edit db: State,
  edit tx: Tx,
  house: ServerZone,
  seen: Seen<ListedVote>,
) {
  id = seen.value.id
  saved = access.vote_to_change(db, tx, id)
  seen.check_unchanged(listed(id, saved, tx.now, house))
  db.votes.remove(id)
  lapses.after_vote_change(edit db, edit tx, id, saved)
}
