// The rules that every change has to keep, which `State.rules` enforces. They read the tables for
// themselves, and share no code with the mutations, so that one slip can't change both.
import ./roles { Role }
import ./state { Pair, State, Vote }

// A change to the State, with who made it and when.
pub data Change { before: read State, after: read State, user_id: Text, role: Int, now: Moment }

// Someone who has a seat is never a clerk, whatever their role.
fn Change.is_by_clerk(self) -> Bool {
  @role >= Role.clerk.rank() and not @before.seats.has(@user_id)
}

pub fn Change.keeps_names(self) -> Bool {
  @is_by_clerk() or @after.names.all_changes(@before.names, (id, _, _) => id == @user_id)
}

pub fn Change.keeps_seats(self) -> Bool {
  @is_by_clerk() or @after.seats.all_changes(@before.seats, (_, _, _) => false)
}

pub fn Change.keeps_votes(self) -> Bool {
  @after.votes.all_changes(@before.votes, (_, old_vote, new_vote) => {
    @is_by_clerk() and @is_to_come(old_vote) and @is_to_come(new_vote)
  })
}

// This is also true if there's no such vote.
fn Change.is_to_come(self, vote: Vote?) -> Bool {
  if vote is some(listed) { @now < listed.at } else { true }
}

pub fn Change.keeps_absences(self) -> Bool {
  @after.absences.all_changes(@before.absences, (_, old_absence, new_absence) => {
    @is_own(old_absence?.member_id) and @is_own(new_absence?.member_id)
  })
    and @after.reasons.all_changes(@before.reasons, ((member_id, _), _, reason) => {
      @is_own(member_id) and @is_own(reason?.owner)
    })
}

pub fn Change.keeps_record(self) -> Bool {
  @after.history.all_old_rows(@before.history, _ => false)
    and @after.notices.all_changes(
      @before.notices,
      (key, old_notice, _) => old_notice is none or key.0 == @user_id,
    )
}

// This is also true if there's no row to have an owner.
fn Change.is_own(self, owner_id: Text?) -> Bool { owner_id is none or owner_id == @user_id }

// ## Pairs

// A pair's vote, its Government member and its Opposition member.
type Terms = (Text, Text, Text)

fn terms(pair: Pair) -> Terms { (pair.vote_id, pair.government_id, pair.opposition_id) }

// Only its sender can make an offer, and a pair is only made by a member who had the other's.
pub fn Change.keeps_consent(self) -> Bool {
  @after.offers.all_changes(
    @before.offers,
    ((_, from_id, _), _, offer) => offer is none or from_id == @user_id,
  )
    and @after.pairs.all_new_values(
      @before.pairs,
      terms,
      ((vote_id, government_id, opposition_id)) => {
        (@user_id == government_id and @before.offers.has((vote_id, opposition_id, government_id)))
          or (@user_id == opposition_id
            and @before.offers.has((vote_id, government_id, opposition_id)))
      },
    )
}

pub fn Change.makes_fair_pairs(self) -> Bool {
  @after.pairs.all_new_values(@before.pairs, terms, new_terms => @is_fair(new_terms))
}

// A change to a vote, a seat or an absence leaves no pair that couldn't have been made.
pub fn Change.keeps_pairs_fair(self) -> Bool {
  @after.votes.all_changes(@before.votes, (id, _, _) => {
    @after.pairs.all_with_key(it => it.vote, id).values().all(pair => @is_sound(pair))
  })
    and @after.seats.all_changes(@before.seats, (id, _, _) => @has_sound_pairs(id))
    and @after.absences.all_old_rows(
      @before.absences,
      absence => @has_sound_pairs(absence.member_id),
    )
}

fn Change.has_sound_pairs(self, member_id: Str) -> Bool {
  @after.pairs.all_with_key(it => it.member, member_id).values().all(pair => @is_sound(pair))
}

// A pair on a vote that has been held is only a record.
fn Change.is_sound(self, pair: Pair) -> Bool {
  not @is_to_come(@after.votes.get(pair.vote_id)) or @is_fair(terms(pair))
}

fn Change.is_fair(self, pair_terms: Terms) -> Bool {
  (vote_id, government_id, opposition_id) = pair_terms
  vote = @after.votes.get(vote_id) else return false
  vote.allows_pairing
    and @now < vote.at
    and @after.seats.get(government_id) == :government
    and @after.seats.get(opposition_id) == :opposition
    and @is_away(government_id, vote.at)
    and @is_away(opposition_id, vote.at)
}

fn Change.is_away(self, member_id: Str, at: Moment) -> Bool {
  absences = @after.absences.all_with_key(it => it.member, member_id).values()
  absences.any(absence => absence.from <= at and at < absence.until)
}

pub fn Change.keeps_pairs_binding(self) -> Bool {
  @after.pairs.all_changes(@before.pairs, (_, old_pair, new_pair) => match (old_pair, new_pair) {
    (none, _) => new_pair?.release_asked_by is none
    (some(pair), some(edited)) => @may_edit(pair, edited)
    (some(pair), none) => @may_end(pair)
  })
}

// All that a member can change is whether a release is asked for, and they only ask for themselves.
fn Change.may_edit(self, pair: Pair, edited: Pair) -> Bool {
  @is_to_come(@before.votes.get(pair.vote_id))
    and pair.has(@user_id)
    and terms(edited) == terms(pair)
    and @is_own(edited.release_asked_by)
}

// A clerk only ends a pair by a change that leaves it unfair.
fn Change.may_end(self, pair: Pair) -> Bool {
  if @is_by_clerk() { return not @is_sound(pair) }
  vote = @before.votes.get(pair.vote_id) else return false
  is_released = pair.release_asked_by is some(asker_id) and asker_id != @user_id
  @now < vote.at and pair.has(@user_id) and (@now < vote.cutoff or is_released)
}

pub fn keeps_one_partner(before: State, after: State) -> Bool {
  after.pairs.all_new_values(before.pairs, terms, ((vote_id, government_id, opposition_id)) => {
    after.pairs.count_by(it => it.place, (vote_id, government_id)) <= 1
      and after.pairs.count_by(it => it.place, (vote_id, opposition_id)) <= 1
  })
}
