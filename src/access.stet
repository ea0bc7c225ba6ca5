// Who may see and do what. Queries and mutations ask these functions, and don't test the user
// themselves.
import calls
import server/backend { Staff, Tx }
import ./roles
import ./state { State }

// A caller who is a clerk. Only this module can make one, so a function that takes one can't be
// reached without the check.
pub check Clerk { pub readonly id: Text }

pub fn clerk(db: State, staff: Staff) -> Clerk { check_clerk(db, staff.id, staff.role) }

// The same for a mutation. The rules go by the Tx's user, so their proofs need this to as well.
pub fn acting_clerk(db: State, tx: Tx) -> Clerk { check_clerk(db, tx.user_id, tx.role) }

// Nobody is given both a seat and a clerk's role. This makes sure, since a member who was a clerk
// could read the others' reasons, or move a cutoff to get out of a pair.
fn check_clerk(db: State, id: Str, rank: Int) -> Clerk {
  roles.check_at_least(rank, :clerk)
  if db.seats.has(id) { fail calls.forbidden("A member can't act as a clerk.") }
  Clerk { id }
}
