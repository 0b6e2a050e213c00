// What volunteers and admins do to other people's accounts. Each can change those of a lower rank,
// and admins can also demote or disable each other. Nobody can do that to themselves, so an admin
// is always left.
//
// Nothing here sets a password or an address, since whoever can do that can sign in as anyone, and
// read what's private to them. People choose their own passwords, by a link that's mailed to them.
import calls { Edit }
import fields
import server/backend { After, Staff, Tx }
import server/members
import server/password_reset
import ./account_mail
import ./ask_keepers
import ./keepers
import ./refusals
import ./roles { Role }
import ./state { State, UserName, database }

// If the role went to whoever joined first, a stranger could take over a new server. If no admin
// can sign in, a new ADMIN_EMAIL adds another, who can then disable the old ones.
pub fn add_first_admin() {
  members.add_admin_from_env_with(
    "ADMIN_EMAIL",
    "ADMIN_PASSWORD",
    database,
    Role.admin.rank(),
    (draft, admin) => { draft.state.names.insert(admin.id, "Admin") },
  )
}

pub data Person {
  key id: Text,
  name: Text,
  email: Text,
  role: Role,
  is_invited: Bool,
  is_disabled: Bool,
  may_change: Bool,
  may_rename: Bool,
}

pub Person is fields.Fields

export query list(staff: Staff) -> List<Person> {
  database.members().list().items.map(member => Person {
    id: member.id,
    name: database.state().name_of(member.id),
    email: member.name,
    role: roles.with_rank(member.role),
    is_invited: member.invited,
    is_disabled: member.disabled,
    may_change: may_change(staff, member),
    may_rename: may_rename(staff, member),
  })
}

fn may_change(staff: Staff, member: members.Member) -> Bool {
  member.role < staff.role
    or (member.role == staff.role and staff.role >= Role.admin.rank() and member.id != staff.id)
}

// A name goes on certificates, and is what keepers vouch for, so people can't change their own. An
// admin can, since the first one starts out as "Admin".
fn may_rename(staff: Staff, member: members.Member) -> Bool {
  member.role < staff.role or staff.role >= Role.admin.rank()
}

export mutation rename(
  staff: Staff,
  edit db: State,
  edit tx: Tx,
  id: Text,
  change: Edit<Text>,
) -> Text {
  member = tx.members.get(id) else fail calls.not_found()
  if not may_rename(staff, member) { fail calls.forbidden("Ask an admin to change that name.") }
  name = UserName.of(change.over(db.name_of(id))) else fail calls.invalid(refusals.user_name)
  db.names.put(id, name)
  name
}

// Adds a member, and mails them a link. Until they've used it, inviting them again sends a new one.
// Checking the mail settings needs a port, which a transaction can't use. So this returns `After`,
// and Invitation's `save` is the transaction.
export mutation invite(_: Staff, name: UserName, email: Text, role: Role) -> After<Invitation, ()> {
  account_mail.check_can_send()
  After(Invitation { name, email, role })
}

data Invitation { name: UserName, email: Text, role: Role }

Invitation is backend.Change {
  fn save(self, staff: Staff, edit db: State, edit tx: Tx) {
    if @role is not :walker { roles.check_at_least(staff.role, :admin) }
    member = password_reset.invite(edit tx, @email, members.as_staff(staff), database)
    members.set_role(edit tx, member.id, @role.rank(), members.as_staff(staff), database)
    db.names.put(member.id, @name)
  }
}

// Removes someone who hasn't accepted, which ends their link and frees their address.
export mutation withdraw(staff: Staff, edit db: State, edit tx: Tx, id: Text) {
  members.withdraw_invitation(edit tx, id, members.as_staff(staff), database)
  db.names.remove(id)
  keepers.dismiss_everywhere(edit db, id)
}

export mutation set_role(staff: Staff, edit _db: State, edit tx: Tx, id: Text, role: Role) {
  roles.check_at_least(staff.role, :admin)
  members.set_role(edit tx, id, role.rank(), members.as_staff(staff), database)
}

// For someone who has left, or abuses the desk. They're signed out and can't sign in, and their
// waiting walks are set aside. Their rows stay.
export mutation set_disabled(
  staff: Staff,
  edit db: State,
  edit tx: Tx,
  id: Text,
  is_disabled: Bool,
) {
  if is_disabled {
    members.disable(edit tx, id, members.as_staff(staff), database)
    keepers.dismiss_everywhere(edit db, id)
  } else {
    was_disabled = state.is_disabled(tx.members, id)
    members.enable(edit tx, id, members.as_staff(staff), database)
    if was_disabled { ask_keepers.about_enabled_walker(db, staff, edit tx, id) }
  }
}
