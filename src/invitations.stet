// An invitation lasts for a week, while whoever sent it stays an enabled director and its holder
// isn't disabled. One that an earlier release sent may have no date or no row, and nothing is
// guessed about those.
import error
import server/backend { Staff, Tx }
import server/members
import ./state { Invitation, State, database }

pub const lifetime = 168h

pub fn has_ended(db: State, person_id: Str, now: Moment) -> Bool {
  sent = db.invitations.get(person_id) else return false
  sent.has_ended or (sent.sent_at is some(at) and now - at >= lifetime)
}

// Whether every invitation from this sender has ended, and the others are as they were.
pub spec fn are_ended_from(before: State, after: State, sender_id: Str) -> Bool {
  every id: Text { is_ended_if_from(before, after, id, sender_id) }
}

pub spec fn is_ended_if_from(before: State, after: State, id: Text, sender_id: Str) -> Bool {
  after.invitations.row(id) == before.invitations.row(id)
    .map(sent => Invitation { ..sent, has_ended: sent.has_ended or sent.sender_id == sender_id })
}

// This is for someone who hasn't accepted.
pub fn end_held_by(edit db: State, person_id: Str) {
  sent = db.invitations.get(person_id) else Invitation { sender_id: "" }
  db.invitations.put(person_id, Invitation { ..sent, has_ended: true })
}

pub fn end_all_from(staff: Staff, edit db: State, edit tx: Tx, sender_id: Str) {
  claim if succeeds { are_ended_from(old db, db, sender_id) }
  claim identical(db, State { ..old db, invitations: db.invitations })

  ids = db.invitations.all().keys()
  for done, id in ids {
    invariant every other: Text {
      if ids[..done].has(other) {
        is_ended_if_from(old db, db, other, sender_id)
      } else {
        db.invitations.row(other) == (old db).invitations.row(other)
      }
    }

    sent = db.invitations.get(id) else continue
    if sent.sender_id != sender_id { continue }
    db.invitations.put(id, Invitation { ..sent, has_ended: true })

    // This ends their link, and a password reset then mails them no other.
    members.end_sessions(edit tx, id, members.as_staff(staff), database)
  }
}

// This runs in the change that sets a password. A link is made as its mail is sent, so one can
// still come after its invitation has ended.
pub fn accept(edit db: State, person_id: Str, now: Moment) {
  claim fails == has_ended(old db, person_id, now)

  if has_ended(db, person_id, now) {
    fail error.forbidden(
      "This invitation has ended. Ask a director to invite you again.",
      code: "bad-link",
    )
  }

  db.invitations.remove(person_id)
}
