// Which side each member sits on.
import calls
import server/backend { Staff, Tx }
import ../share/sides { Side }
import ./access
import ./access { Clerk }
import ./account { name_of }
import ./lapses
import ./names
import ./roles { Role }
import ./state { State }

// `from` is where the clerk saw them, since a move from anywhere else could end pairs that the
// clerk wasn't warned about. None stands for having no seat.
export mutation move(_: Staff, edit db: State, edit tx: Tx, id: Text, from: Side?, to: Side?) {
  clerk = access.acting_clerk(db, tx)
  if db.seats.get(id) != from {
    fail calls.invalid("Their seat has just been changed, so please look again.")
  }

  assign(edit db, edit tx, clerk, id, to)
}

pub fn check_may_sit(rank: Int) {
  if rank >= Role.clerk.rank() {
    fail calls.invalid("A clerk can't have a seat, since clerks take no side.")
  }
}

fn former_clerk_refusal(is_invited: Bool) -> calls.CallError {
  calls.invalid(
    if is_invited {
      "They were invited as a clerk or an admin, so withdraw that invitation before you give them a seat."
    } else {
      "They've been a clerk or an admin, who can read why members are away, so they can never have a seat."
    }
  )
}

pub fn assign(edit db: State, edit tx: Tx, _clerk: Clerk, id: Str, side: Side?) {
  account = tx.members.get(id) else fail calls.not_found("That account has been removed.")
  if side is some(new_side) {
    check_may_sit(account.role)
    if db.former_clerks.has(id) { fail former_clerk_refusal(account.invited) }
    if account.disabled {
      fail calls.invalid("Enable their account before you seat them.")
    }

    if not db.seats.has(id) { names.check_free(db, id, name_of(db, id)) }
    db.seats.put(id, new_side)
  } else {
    db.seats.remove(id)
  }

  lapses.after_seat_change(edit db, edit tx, id)
}
