// What a director does to other people's accounts. Directors can demote or disable each other, but
// nobody can change their own account, so a director is always left.
//
// Nothing here sets a password or an address, since whoever can do that can sign in as anyone, and
// read what's private to them. People choose their own passwords, by a link that's mailed to them.
import calls { Edit }
import server/backend { After, Now, Staff, Tx, User }
import server/members
import ./access
import ./account { UserName }
import ./account_mail
import ./endings
import ./facts
import ./invitations
import ./roles { Role }
import ./state { database, State }

// If the role went to whoever joined first, a stranger could take over a new server. If no director
// can sign in, a new ADMIN_EMAIL adds another, who can then disable the old ones.
pub fn add_first_director() {
  members.add_admin_from_env_with(
    "ADMIN_EMAIL",
    "ADMIN_PASSWORD",
    database,
    Role.director.rank(),
    (draft, director) => {
      // The proof of the rule about names can't see this for itself.
      if not roles.is_director(draft.tx.role) { panic("this change is made as the new director") }
      draft.state.names.insert(director.id, free_director_name(draft.state))
    },
  )
}

fn free_director_name(db: State) -> UserName {
  var name: UserName = "Director", number = 1
  while db.count_named(name) > 0 {
    number += 1
    name = "Director {number}"
  }

  name
}

fn set_name(edit db: State, id: Str, name: UserName, field: Str? = none) {
  db.names.put(id, name)
  if db.count_named(name) > 1 {
    fail calls.invalid(
      "Someone else has that name. Add an initial to tell them apart.",
      field: field,
    )
  }
}

pub data Person {
  key id: Text,
  name: UserName,
  email: Text,
  role: Role,
  open_cases: Int,
  is_invited: Bool,
  has_invitation_ended: Bool,
  is_disabled: Bool,
  may_change: Bool,
}

export query list(staff: Staff, now: Now) -> List<Person> {
  db = database.state()
  files = access.visible_files(db.value, User.of_staff(staff))
  database.members().list().items.map(member => Person {
    id: member.id,
    name: account.name_of(db.value, member.id),
    email: member.name,
    role: roles.with_rank(member.role),
    open_cases: files.count(file => file.case.is_open and file.case.team.has(member.id)),
    is_invited: member.invited,
    has_invitation_ended: invitations.has_ended(db.value, member.id, now),
    is_disabled: member.disabled,
    may_change: member.id != staff.id,
  })
}

// Adds a member, and mails them a link. Until they've used it, inviting them again sends a new one.
// Checking the mail settings needs a port, which a transaction can't use. So this returns `After`,
// and Invitee's `save` is the transaction.
export mutation invite(_: Staff, name: UserName, email: Text, role: Role) -> After<Invitee, ()> {
  account_mail.check_can_send()
  After(Invitee { name, email, role })
}

data Invitee { name: UserName, email: Text, role: Role }

Invitee is backend.Change {
  fn save(self, staff: Staff, edit db: State, edit tx: Tx) {
    id = invitations.send(staff, edit db, edit tx, @email)
    give_role(staff, edit db, edit tx, id, @role)
    set_name(edit db, id, @name, field: "name")
  }
}

// Removes someone who hasn't accepted, which ends their link and frees their address.
export mutation withdraw(staff: Staff, edit db: State, edit tx: Tx, id: Text) {
  if db.cases.count_by(it => it.member, id) > 0 {
    fail calls.invalid("They're on a case. Give their place to someone else first.")
  }

  invitations.withdraw(staff, edit db, edit tx, id)
  db.names.remove(id)
  endings.keep_ended_and_copy_disabled(staff, edit db, tx, id)
}

export mutation rename(_: Staff, edit db: State, id: Text, change: Edit<UserName>) -> UserName {
  name =
    change.over(db.names.get(id) else fail calls.not_found("Their invitation has been withdrawn."))
  set_name(edit db, id, name)
  name
}

export mutation set_role(staff: Staff, edit db: State, edit tx: Tx, id: Text, role: Role) {
  give_role(staff, edit db, edit tx, id, role)
}

pub fn give_role(staff: Staff, edit db: State, edit tx: Tx, id: Text, role: Role) {
  claim if succeeds and role is not :director { invitations.are_revoked_from(old db, db, id) }
  claim if succeeds and (old tx).members.get(id)?.role != role.rank() {
    facts.fits_open_seats(old db, id, role)
  }

  is_change = tx.members.get(id)?.role != role.rank()
  members.set_role(edit tx, id, role.rank(), members.as_staff(staff), database)
  if is_change and not fits_open_seats(db, User.of_staff(staff), id, role) {
    fail calls.invalid(
      "{account.name_of(db, id)}'s seat on an open case isn't for a {role.name}. Replace them there first."
    )
  }

  if role is not :director { invitations.revoke_all_from(staff, edit db, edit tx, id) }
}

// Whether this role fits every seat that the person holds on an open case.
fn fits_open_seats(db: State, director: User, person_id: Str, role: Role) -> Bool {
  claim if succeeds { result == facts.fits_open_seats(db, person_id, role) }

  for id in db.case_ids_of(person_id) {
    held = access.file(db, director, id).case
    if held.is_open
        and held.team.seat_of(person_id) is some(seat)
        and not roles.fits_seat(role.rank(), seat) {
      return false
    }
  }

  true
}

// For someone who has left. They're signed out and can't sign in, and their answers end, as does
// their invitation if they haven't accepted it. Their rows and their seats stay.
export mutation set_disabled(
  staff: Staff,
  edit db: State,
  edit tx: Tx,
  id: Text,
  is_disabled: Bool,
) {
  claim if succeeds and is_disabled {
    every holder: Text {
      if holder == id and (old tx).members.get(id)?.invited == true {
        db.invitations.row(id)?.is_revoked == true
      } else {
        invitations.is_revoked_if_from(old db, db, holder, id)
      }
    }
  }

  claim if succeeds {
    facts.is_disabled(db, id) == roles.is_disabled(tx.members, id)
  }

  invitations.revoke_if_holder_disabled(edit db, tx, id, is_disabled)
  if is_disabled {
    members.disable(edit tx, id, members.as_staff(staff), database)
    invitations.revoke_all_from(staff, edit db, edit tx, id)
  } else {
    members.enable(edit tx, id, members.as_staff(staff), database)
  }

  endings.keep_ended_and_copy_disabled(staff, edit db, tx, id)
}
