// The rules that every change has to keep, which `State.rules` enforces. They read the tables for
// themselves, and share no code with the mutations, so that one slip can't change both.
import ./roles { Role }
import ./state { State }

// A change to the State, and who made it.
pub data Change { before: read State, after: read State, user_id: Text, role: Int }

// Someone who has a seat is never a clerk, whatever their role.
fn Change.is_by_clerk(self) -> Bool {
  @role >= Role.clerk.rank() and not @before.seats.has(@user_id)
}

pub fn Change.keeps_names(self) -> Bool {
  @is_by_clerk() or @after.names.all_changes(@before.names, (id, _, _) => id == @user_id)
}

pub fn Change.keeps_seats(self) -> Bool {
  @is_by_clerk() or @after.seats.all_changes(@before.seats, (_, _, _) => false)
}
