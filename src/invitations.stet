// An invitation lasts for a week, unless it's revoked because its sender is no longer an enabled
// director or its holder is disabled. One that an earlier release sent may have no date or no row,
// and nothing is guessed about those.
import error
import server/backend { Staff, Tx }
import server/members
import server/password_reset
import ./state { Invitation, State, database }

pub const lifetime = 168h

pub fn has_ended(db: State, person_id: Str, now: Moment) -> Bool {
  sent = db.invitations.get(person_id) else return false
  sent.is_revoked or (sent.sent_at is some(at) and now - at >= lifetime)
}

// Adds an account unless this address is already invited, and mails it a link, which takes the
// place of any earlier one. Returns the account's id.
pub fn send(staff: Staff, edit db: State, edit tx: Tx, email: Str) -> Text {
  member = password_reset.invite(edit tx, email, members.as_staff(staff), database)
  db.invitations.put(member.id, Invitation { sender_id: tx.user_id, sent_at: tx.now })
  member.id
}

// This removes the account too, which ends its link and frees its address.
pub fn withdraw(staff: Staff, edit db: State, edit tx: Tx, person_id: Str) {
  members.withdraw_invitation(edit tx, person_id, members.as_staff(staff), database)
  db.invitations.remove(person_id)
}

// This runs whenever a link sets a password, and does nothing for someone who has already joined. A
// link is made as its mail is sent, so one can still come after its invitation has ended.
pub fn accept_if_invited(edit db: State, person_id: Str, now: Moment) {
  claim fails == has_ended(old db, person_id, now)

  if has_ended(db, person_id, now) {
    fail error.forbidden(
      "This invitation has ended. Ask a director to invite you again.",
      code: "bad-link",
    )
  }

  db.invitations.remove(person_id)
}

// ## Revoking

// Call this before an account is disabled or enabled. Enabling counts too, since an earlier release
// may have disabled its holder without recording that their invitation had ended.
pub fn revoke_if_holder_disabled(edit db: State, tx: Tx, person_id: Str, will_be_disabled: Bool) {
  holder = tx.members.get(person_id) else return
  if holder.invited and (holder.disabled or will_be_disabled) {
    sent = db.invitations.get(person_id) else Invitation { sender_id: "" }
    db.invitations.put(person_id, Invitation { ..sent, is_revoked: true })
  }
}

pub fn revoke_all_from(staff: Staff, edit db: State, edit tx: Tx, sender_id: Str) {
  claim if succeeds { are_revoked_from(old db, db, sender_id) }
  claim identical(db, State { ..old db, invitations: db.invitations })

  ids = db.invitations.all().keys()
  for done, id in ids {
    invariant every other: Text {
      if ids[..done].has(other) {
        is_revoked_if_from(old db, db, other, sender_id)
      } else {
        db.invitations.row(other) == (old db).invitations.row(other)
      }
    }

    sent = db.invitations.get(id) else continue
    if sent.sender_id != sender_id { continue }
    db.invitations.put(id, Invitation { ..sent, is_revoked: true })

    // This ends their link, and a password reset then mails them no other.
    members.end_sessions(edit tx, id, members.as_staff(staff), database)
  }
}

// Whether every invitation from this sender is revoked, and the others are as they were.
pub spec fn are_revoked_from(before: State, after: State, sender_id: Str) -> Bool {
  every id: Text { is_revoked_if_from(before, after, id, sender_id) }
}

pub spec fn is_revoked_if_from(before: State, after: State, id: Text, sender_id: Str) -> Bool {
  after.invitations.row(id) == before.invitations.row(id)
    .map(sent => Invitation { ..sent, is_revoked: sent.is_revoked or sent.sender_id == sender_id })
}
