// Who may see and do what. Queries and mutations ask these functions, and don't test the user
// themselves.
import calls
import server/backend { Staff, Tx, User }
import ./roles
import ./roles { Role }
import ./state { State, Vote }

// ## Who is calling

// A caller who is a clerk. Only this module can make one, so a function that takes one can't be
// reached without the check.
pub check Clerk { pub readonly id: Text }

pub fn clerk(db: State, staff: Staff) -> Clerk { check_clerk(db, staff.id, staff.role) }

// The same for a mutation. The rules go by the Tx's user, so their proofs need this to as well.
pub fn acting_clerk(db: State, tx: Tx) -> Clerk { check_clerk(db, tx.user_id, tx.role) }

// Nobody is given both a seat and a clerk's role. This makes sure, since a member who was a clerk
// could read the others' reasons, or move a cutoff to get out of a pair.
fn check_clerk(db: State, id: Str, rank: Int) -> Clerk {
  roles.check_at_least(rank, :clerk)
  if db.seats.has(id) { fail calls.forbidden("A member can't act as a clerk.") }
  Clerk { id }
}

// ## Votes

const held_votes_shown = 100

// Members and clerks see the same votes, each with its id.
pub fn votes(db: State, user: User, now: Moment, are_held: Bool) -> List<(Text, Vote)> {
  if not db.seats.has(user.id) and user.role < Role.clerk.rank() { fail no_seat() }
  by_time = db.votes.all_by(it => it.at)
  if are_held {
    by_time.through(now).reversed().limit(held_votes_shown).to_list()
  } else {
    by_time.after(now).to_list()
  }
}

pub fn vote_to_change(db: State, tx: Tx, id: Str) -> Vote {
  _ = acting_clerk(db, tx)
  vote = db.votes.get(id) else fail calls.not_found("That vote has been withdrawn.")
  if tx.now >= vote.at { fail calls.invalid("That vote has already been held.") }
  vote
}

fn no_seat() -> calls.CallError { calls.forbidden("That's only for members who have a seat.") }
