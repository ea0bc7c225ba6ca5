// The rules that every change has to keep, which `State.rules` enforces. They read the tables for
// themselves, and share no code with the mutations, so that one slip can't change both.
import ./roles { Role }
import ./state { State, Vote }

// A change to the State, with who made it and when.
pub data Change { before: read State, after: read State, user_id: Text, role: Int, now: Moment }

// Someone who has a seat is never a clerk, whatever their role.
fn Change.is_by_clerk(self) -> Bool {
  @role >= Role.clerk.rank() and not @before.seats.has(@user_id)
}

pub fn Change.keeps_names(self) -> Bool {
  @is_by_clerk() or @after.names.all_changes(@before.names, (id, _, _) => id == @user_id)
}

pub fn Change.keeps_seats(self) -> Bool {
  @is_by_clerk() or @after.seats.all_changes(@before.seats, (_, _, _) => false)
}

pub fn Change.keeps_votes(self) -> Bool {
  @after.votes.all_changes(@before.votes, (_, old_vote, new_vote) => {
    @is_by_clerk() and @is_to_come(old_vote) and @is_to_come(new_vote)
  })
}

// This is also true if there's no such vote.
fn Change.is_to_come(self, vote: Vote?) -> Bool {
  if vote is some(listed) { @now < listed.at } else { true }
}

pub fn Change.keeps_absences(self) -> Bool {
  @after.absences.all_changes(@before.absences, (_, old_absence, new_absence) => {
    @is_own(old_absence?.member_id) and @is_own(new_absence?.member_id)
  })
    and @after.reasons.all_changes(@before.reasons, ((member_id, _), _, reason) => {
      @is_own(member_id) and @is_own(reason?.owner)
    })
}

// This is also true if there's no row to have an owner.
fn Change.is_own(self, owner_id: Text?) -> Bool { owner_id is none or owner_id == @user_id }
