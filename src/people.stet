// What staff and admins do to other people's accounts. Each can change those of a lower rank, and
// admins can also demote or disable each other. Nobody can change their own, so an admin is always
// left.
//
// Nothing here sets a password or an address, since whoever can do that can sign in as anyone, and
// read what's private to them. People choose their own passwords, by a link that's mailed to them.
import calls { Seen }
import server/backend { After, Staff, Tx, User }
import server/members
import server/password_reset
import server/private_rows { Private }
import ./access
import ./account_facts
import ./account_mail
import ./disabling { Commitment, Departure }
import ./roles { Role }
import ./rows { Profile, UserName }
import ./state { database, State }

// If the role went to whoever joined first, a stranger could take over a new server. If no admin
// can sign in, a new ADMIN_EMAIL adds another, who can then disable the old ones.
pub fn add_first_admin() {
  members.add_admin_from_env_with(
    "ADMIN_EMAIL",
    "ADMIN_PASSWORD",
    database,
    Role.admin.rank(),
    (draft, admin) => {
      draft.state.profiles.insert(admin.id, Private(admin.id, Profile { name: "Admin" }))
    },
  )
}

pub data Person {
  key id: Text,
  name: Text,
  email: Text,
  role: Role,
  is_invited: Bool,
  is_disabled: Bool,
  may_change: Bool,
  commitments: List<Commitment>,
}

export query list(staff: Staff) -> List<Person> {
  database.members().list().items.map(member => Person {
    id: member.id,
    name: access.profile(database.state(), User.of_staff(staff), member.id)?.name else "",
    email: member.name,
    role: roles.with_rank(member.role),
    is_invited: member.invited,
    is_disabled: member.disabled,
    may_change: member.role < staff.role
      or (member.role == staff.role and staff.role >= Role.admin.rank() and member.id != staff.id),
    commitments: disabling.kilos_to_free(database.state(), member.id),
  })
}

// Adds a member, and mails them a link. Until they've used it, inviting them again sends a new one.
// Checking the mail settings needs a port, which a transaction can't use. So this returns `After`,
// and Invitee's `save` is the transaction.
export mutation invite(_: Staff, name: UserName, email: Text, role: Role) -> After<Invitee, ()> {
  account_mail.check_can_send()
  After(Invitee { name, email, role })
}

data Invitee { name: UserName, email: Text, role: Role }

Invitee is backend.Change {
  fn save(self, staff: Staff, edit db: State, edit tx: Tx) {
    if @role is not :designer { roles.check_at_least(staff.role, :admin) }
    member = password_reset.invite(edit tx, @email, members.as_staff(staff), database)
    members.set_role(edit tx, member.id, @role.rank(), members.as_staff(staff), database)
    check_not_joined(tx, member.id)
    db.profiles.put(member.id, Private(member.id, Profile { name: @name }))
  }
}

// Removes someone who hasn't accepted, which ends their link and frees their address.
export mutation withdraw(staff: Staff, edit db: State, edit tx: Tx, id: Text) {
  members.withdraw_invitation(edit tx, id, members.as_staff(staff), database)
  check_not_joined(tx, id)
  db.profiles.remove(id)
  db.disabled.remove(id)
}

// The library has already refused anyone who has joined, but a proof can't see that.
fn check_not_joined(tx: Tx, id: Str) {
  if account_facts.has_joined(tx.members, id) { panic("only an invitee gets this far") }
}

export mutation set_role(staff: Staff, edit db: State, edit tx: Tx, id: Text, role: Role) {
  roles.check_at_least(staff.role, :admin)
  if role is not :designer and db.requests.count_by(it => it.label, id) > 0 {
    fail calls.invalid(
      "That label has requests, and a role at the mill would show it the other labels' names."
    )
  }

  members.set_role(edit tx, id, role.rank(), members.as_staff(staff), database)
}

// For someone who has left. They're signed out and can't sign in, and their rows stay. Their kilos
// leave the batches that are gathering, and stop counting toward any shade.
export mutation disable(staff: Staff, edit db: State, edit tx: Tx, seen: Seen<Departure>) {
  disabling.disable(staff, edit db, edit tx, seen)
}

export mutation enable(staff: Staff, edit db: State, edit tx: Tx, id: Text) {
  disabling.enable(staff, edit db, edit tx, id)
}
