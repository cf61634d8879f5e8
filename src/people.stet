// What teachers and admins do to other people's accounts. Each can change those of a lower rank,
// and admins can also demote or disable each other. Nobody can change their own, so an admin is
// always left.
//
// Nothing here sets a password or an address, since whoever can do that can sign in as anyone, and
// read what's private to them. People choose their own passwords, by a link that's mailed to them.
import calls { Seen }
import server/backend { After, Staff, Tx }
import server/members { Members }
import server/password_reset
import ./account
import ./account { UserName }
import ./account_mail
import ./roles
import ./roles { Role }
import ./state { database, State }

// If the role went to whoever joined first, a stranger could take over a new server. If no admin
// can sign in, a new ADMIN_EMAIL adds another, who can then disable the old ones.
pub fn add_first_admin() {
  members.add_admin_from_env_with(
    "ADMIN_EMAIL",
    "ADMIN_PASSWORD",
    database,
    Role.admin.rank(),
    (draft, admin) => { draft.state.names.insert(admin.id, "Admin") },
  )
}

// A decision about someone passes this back, so that one which arrives late can't undo a newer one.
// Each decision checks it, changes the account, and then counts itself. A Standing has nothing that
// its person can change, or they could keep from being disabled.
pub data Standing { key id: Text, change_count: Int }

fn standing_of(db: State, id: Str) -> Standing {
  Standing { id, change_count: db.account_changes.get(id) else 0 }
}

// Refuses a decision if another has come since this person was seen, and otherwise gives their id.
fn check_person(db: State, seen: Seen<Standing>) -> Text {
  current = standing_of(db, seen.value.id)
  seen.check_unchanged(current)
  current.id
}

// An invitation goes by an address instead, which may have gained or lost its account since.
fn check_address(db: State, accounts: Members, seen: Seen<Standing?>, email: Str) {
  seen.check_unchanged(
    accounts.by_name(email).map(it => standing_of(db, it.id)),
    message: "Someone has just changed this person's account. Check the list, and try again.",
  )
}

fn count_change(edit db: State, id: Str) {
  db.account_changes.put(id, standing_of(db, id).change_count + 1)
}

pub data Person {
  key id: Text,
  name: Text,
  email: Text,
  role: Role,
  is_invited: Bool,
  is_disabled: Bool,
  may_change: Bool,
  standing: Standing,
}

export query list(staff: Staff) -> List<Person> {
  database.members().list().items.map(member => Person {
    id: member.id,
    name: account.name_of(database.state(), member.id),
    email: member.name,
    role: roles.with_rank(member.role),
    is_invited: member.invited,
    is_disabled: member.disabled,
    may_change: member.role < staff.role
      or (member.role == staff.role and staff.role >= Role.admin.rank() and member.id != staff.id),
    standing: standing_of(database.state(), member.id),
  })
}

// Adds a member, and mails them a link. Until they've used it, inviting them again sends a new one.
// `seen` is none if the sender's screen had no account with that address.
//
// Checking the mail settings needs a port, which a transaction can't use. So this returns `After`,
// and Invitation's `save` is the transaction.
export mutation invite(
  _: Staff,
  seen: Seen<Standing?>,
  name: UserName,
  email: Text,
  role: Role,
) -> After<Invitation, ()> {
  account_mail.check_can_send()
  After(Invitation { seen, name, email, role })
}

data Invitation { seen: Seen<Standing?>, name: UserName, email: Text, role: Role }

Invitation is backend.Change {
  fn save(self, staff: Staff, edit db: State, edit tx: Tx) {
    if @role is not :student { roles.check_at_least(staff.role, :admin) }
    check_address(db, tx.members, @seen, @email)
    member = password_reset.invite(edit tx, @email, members.as_staff(staff), database)
    members.set_role(edit tx, member.id, @role.rank(), members.as_staff(staff), database)
    db.names.put(member.id, @name)
    count_change(edit db, member.id)
  }
}

// Removes someone who hasn't accepted, which ends their link and frees their address. Their count
// can go too, since a later invitation makes an account with another id.
export mutation withdraw(staff: Staff, edit db: State, edit tx: Tx, seen: Seen<Standing>) {
  id = check_person(db, seen)
  members.withdraw_invitation(edit tx, id, members.as_staff(staff), database)
  db.names.remove(id)
  db.account_changes.remove(id)
}

export mutation set_role(
  staff: Staff,
  edit db: State,
  edit tx: Tx,
  seen: Seen<Standing>,
  role: Role,
) {
  roles.check_at_least(staff.role, :admin)
  id = check_person(db, seen)
  members.set_role(edit tx, id, role.rank(), members.as_staff(staff), database)
  count_change(edit db, id)
}

// For someone who has left. They're signed out and can't sign in, and their rows stay.
export mutation set_disabled(
  staff: Staff,
  edit db: State,
  edit tx: Tx,
  seen: Seen<Standing>,
  is_disabled: Bool,
) {
  id = check_person(db, seen)
  if is_disabled {
    members.disable(edit tx, id, members.as_staff(staff), database)
  } else {
    members.enable(edit tx, id, members.as_staff(staff), database)
  }

  count_change(edit db, id)
}
