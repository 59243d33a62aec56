// What moderators and admins do to other people's accounts. Moderators look after forecasters'
// invitations. Only admins give out roles, and disable or enable people, including each other.
// Nobody can change their own account here, so an admin is always left.
//
// Nothing here sets a password or an address, since whoever can do that can sign in as anyone, and
// read what's private to them. People choose their own passwords, by a link that's mailed to them.
import calls
import server/backend { After, Staff, Tx }
import server/members
import server/password_reset
import ./account
import ./account { UserName }
import ./account_mail
import ./roles
import ./roles { Role }
import ./state { database, State }

// If the role went to whoever joined first, a stranger could take over a new server. If no admin
// can sign in, a new ADMIN_EMAIL adds another, who can then disable the old ones.
pub fn add_first_admin() {
  members.add_admin_from_env_with(
    "ADMIN_EMAIL",
    "ADMIN_PASSWORD",
    database,
    Role.admin.rank(),
    (draft, admin) => {
      account.set_name(edit draft.state, admin.id, free_admin_name(draft.state))
    },
  )
}

// Returns the first free name of "Admin", "Admin 2" and so on.
fn free_admin_name(db: State) -> UserName {
  claim not account.is_taken(db, result)

  var name: UserName = "Admin", number = 1
  while account.is_taken(db, name) {
    number += 1
    name = "Admin {number}"
  }

  name
}

pub data Person {
  key id: Text,
  name: Text,
  email: Text,
  role: Role,
  is_invited: Bool,
  is_disabled: Bool,
  may_change: Bool,
}

export query list(staff: Staff) -> List<Person> {
  database.members().list().items.map(member => Person {
    id: member.id,
    name: account.name_of(database.state(), member.id),
    email: member.name,
    role: roles.with_rank(member.role),
    is_invited: member.invited,
    is_disabled: member.disabled,
    may_change: may_change(staff, member),
  })
}

fn may_change(staff: Staff, member: members.Member) -> Bool {
  if is_admin(staff) { return member.id != staff.id }
  member.role < staff.role and member.invited and not member.disabled
}

fn is_admin(staff: Staff) -> Bool { staff.role >= Role.admin.rank() }

// Adds a member, and mails them a link. Until they've used it, inviting them again sends a new one.
// Checking the mail settings needs a port, which a transaction can't use. So this returns `After`,
// and Invitation's `save` is the transaction.
export mutation invite(_: Staff, name: UserName, email: Text, role: Role) -> After<Invitation, ()> {
  account_mail.check_can_send()
  After(Invitation { name, email, role })
}

data Invitation { name: UserName, email: Text, role: Role }

Invitation is backend.Change {
  fn save(self, staff: Staff, edit db: State, edit tx: Tx) {
    if @role is not :forecaster { roles.check_may_give_roles(staff.role) }
    member = password_reset.invite(edit tx, @email, members.as_staff(staff), database)
    members.set_role(edit tx, member.id, @role.rank(), members.as_staff(staff), database)
    account.set_name(edit db, member.id, @name)
  }
}

// Removes someone who hasn't accepted, which ends their link and frees their address.
export mutation withdraw(staff: Staff, edit db: State, edit tx: Tx, id: Text) {
  // Otherwise a moderator could enable them, by inviting them again afterward.
  if tx.members.get(id)?.disabled == true and not is_admin(staff) {
    fail calls.forbidden("They've been disabled, so only an admin can withdraw their invitation.")
  }

  members.withdraw_invitation(edit tx, id, members.as_staff(staff), database)
  db.names.remove(id)
}

export mutation set_role(staff: Staff, edit _db: State, edit tx: Tx, id: Text, role: Role) {
  roles.check_may_give_roles(staff.role)
  members.set_role(edit tx, id, role.rank(), members.as_staff(staff), database)
}

// For someone who has left. They're signed out and can't sign in, and their forecasts stay.
export mutation set_disabled(
  staff: Staff,
  edit _db: State,
  edit tx: Tx,
  id: Text,
  is_disabled: Bool,
) {
  claim if succeeds { staff.role >= Role.admin.rank() }

  if not is_admin(staff) {
    fail calls.forbidden("Only an admin can disable or enable someone.")
  }

  if is_disabled {
    members.disable(edit tx, id, members.as_staff(staff), database)
  } else {
    members.enable(edit tx, id, members.as_staff(staff), database)
  }
}
