// What clerks and admins do to other people's accounts. Each can change those of a lower rank, and
// admins can also demote or disable each other. Nobody can change their own, so an admin is always
// left.
//
// Nothing here sets a password or an address, since whoever can do that can sign in as anyone, and
// read what's private to them. People choose their own passwords, by a link that's mailed to them.
import calls { Edit }
import server/backend { After, Staff, Tx }
import server/members
import server/password_reset
import ../share/sides { Side }
import ./access
import ./account
import ./account_mail
import ./names
import ./roles
import ./roles { Role }
import ./seats
import ./state { database, State, UserName }

// If the role went to whoever joined first, a stranger could take over a new server. If no admin
// can sign in, a new ADMIN_EMAIL adds another, who can then disable the old ones.
pub fn add_first_admin() {
  members.add_admin_from_env_with(
    "ADMIN_EMAIL",
    "ADMIN_PASSWORD",
    database,
    Role.admin.rank(),
    (draft, admin) => {
      names.set_for_new_account(edit draft.state, admin.id, "Admin")
    },
  )
}

pub data Person {
  key id: Text,
  name: Text,
  email: Text,
  role: Role,
  side: Side?,
  has_been_clerk: Bool,  // or an admin, whether or not they still are
  has_namesake: Bool,    // among the seated members, of whom they're one
  is_invited: Bool,
  is_disabled: Bool,
  may_change: Bool,
}

export query list(staff: Staff) -> List<Person> {
  namesakes = names.namesakes(database.state())
  database.members().list().items.map(member => Person {
    id: member.id,
    name: account.name_of(database.state(), member.id),
    email: member.name,
    role: roles.with_rank(member.role),
    side: database.state().seats.get(member.id),
    has_been_clerk: member.role >= Role.clerk.rank()
      or database.state().former_clerks.has(member.id),
    has_namesake: namesakes.has(member.id),
    is_invited: member.invited,
    is_disabled: member.disabled,
    may_change: access.may_change(staff, member),
  })
}

// Adds a member, and mails them a link. Until they've used it, inviting them again sends a new one.
// Checking the mail settings needs a port, which a transaction can't use. So this returns `After`,
// and Invitation's `save` is the transaction.
export mutation invite(
  _: Staff,
  role: Role,
  name: UserName,
  email: Text,
  side: Side?,
) -> After<Invitation, ()> {
  account_mail.check_can_send()
  After(Invitation { name, email, role, side })
}

data Invitation { name: UserName, email: Text, role: Role, side: Side? }

Invitation is backend.Change {
  fn save(self, staff: Staff, edit db: State, edit tx: Tx) {
    claim if succeeds {
      every members.set_role(_, id, rank, _, _) returned _ {
        rank < Role.clerk.rank() or db.seats.row(id) is none
      }
    }

    clerk = access.acting_clerk(db, tx)
    if @role is not :member { roles.check_at_least(staff.role, :admin) }
    member = password_reset.invite(edit tx, @email, members.as_staff(staff), database)
    give_role(edit db, edit tx, staff, member.id, @role)
    if @side is not none { seats.check_may_sit(@role.rank()) }

    // Someone who is left without a seat may have any name, so the seat goes first.
    if @side is none { db.seats.remove(member.id) }
    names.set(edit db, member.id, @name)
    seats.assign(edit db, edit tx, clerk, member.id, @side)
  }
}

// Removes someone who hasn't accepted, which ends their link and frees their address.
export mutation withdraw(staff: Staff, edit db: State, edit tx: Tx, id: Text) {
  seats.assign(edit db, edit tx, access.acting_clerk(db, tx), id, none)
  members.withdraw_invitation(edit tx, id, members.as_staff(staff), database)
  db.names.remove(id)
}

// Everything else refers to an account by its id, so it's all shown under the new name.
export mutation rename(
  staff: Staff,
  edit db: State,
  edit tx: Tx,
  id: Text,
  change: Edit<UserName>,
) -> UserName {
  // No pair is made, changed or ended, and nor is anything else but this one name.
  claim identical(db, State { ..old db, names: db.names })
  claim db.names.differs_only_at((old db).names, id)
  claim if succeeds { db.names.row(id) == result }
  claim if succeeds {
    (old tx).members.get(id) is some(other)
      and (other.role < staff.role or (staff.role >= Role.admin.rank() and other.id != staff.id))
  }

  name = change.over(access.name_to_change(db, tx, staff, id))
  names.set(edit db, id, name)
  name
}

export mutation set_role(staff: Staff, edit db: State, edit tx: Tx, id: Text, role: Role) {
  claim if succeeds {
    every members.set_role(_, whose, rank, _, _) returned _ {
      rank < Role.clerk.rank() or db.seats.row(whose) is none
    }
  }

  roles.check_at_least(access.acting_clerk(db, tx).rank, :admin)
  if role is not :member and db.seats.has(id) {
    fail calls.invalid("A member can't be a clerk. Vacate their seat first.")
  }

  give_role(edit db, edit tx, staff, id, role)
}

// Every role is changed here, so that nobody stops being a clerk or an admin without a record.
pub fn give_role(edit db: State, edit tx: Tx, staff: Staff, id: Str, role: Role) {
  spec was_clerk = ((old tx).members.get(id)?.role else 0) >= Role.clerk.rank()
  claim before members.set_role(_, whose, rank, _, _) { whose == id and rank == role.rank() }
  claim identical(db, State { ..old db, former_clerks: db.former_clerks })
  claim if succeeds {
    every other_id: Text {
      (db.former_clerks.row(other_id) is not none)
        == ((old db).former_clerks.row(other_id) is not none
          or (other_id == id and was_clerk and role.rank() < Role.clerk.rank()))
    }
  }

  old_rank = tx.members.get(id)?.role else 0
  members.set_role(edit tx, id, role.rank(), members.as_staff(staff), database)
  if old_rank >= Role.clerk.rank() and role is :member { db.former_clerks.put(id, ()) }
}

// For someone who has left. They lose their seat, are signed out and can't sign in.
export mutation set_disabled(
  staff: Staff,
  edit db: State,
  edit tx: Tx,
  id: Text,
  is_disabled: Bool,
) {
  if is_disabled {
    members.disable(edit tx, id, members.as_staff(staff), database)
    seats.assign(edit db, edit tx, access.acting_clerk(db, tx), id, none)
  } else {
    members.enable(edit tx, id, members.as_staff(staff), database)
  }
}
