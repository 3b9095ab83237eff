// An invitation lasts only while whoever sent it stays an enabled director. One that an earlier
// release sent has no row, so nothing here ends it.
import error
import server/backend { Staff, Tx }
import server/members
import ./state { Invitation, State, database }

pub fn has_ended(db: State, person_id: Str) -> Bool {
  db.invitations.get(person_id)?.has_ended == true
}

// Whether every invitation from this sender has ended, and the others are as they were.
pub spec fn are_ended_from(before: State, after: State, sender_id: Str) -> Bool {
  every id: Text {
    after.invitations.row(id) == before.invitations.row(id)
      .map(sent => Invitation { ..sent, has_ended: sent.has_ended or sent.sender_id == sender_id })
  }
}

pub fn end_all_from(staff: Staff, edit db: State, edit tx: Tx, sender_id: Str) {
  claim if succeeds { are_ended_from(old db, db, sender_id) }
  claim identical(db, State { ..old db, invitations: db.invitations })

  for id in db.invitations.all().keys() {
    if db.invitations.get(id)?.sender_id != sender_id { continue }
    db.invitations.put(id, Invitation { sender_id, has_ended: true })

    // This ends their link, and a password reset then mails them no other.
    members.end_sessions(edit tx, id, members.as_staff(staff), database)
  }
}

// This runs in the change that sets a password. A link is made as its mail is sent, so one can
// still come after its invitation has ended.
pub fn accept(edit db: State, person_id: Str) {
  claim fails == has_ended(old db, person_id)

  if has_ended(db, person_id) {
    fail error.forbidden(
      "This invitation has ended. Ask a director to invite you again.",
      code: "bad-link",
    )
  }

  db.invitations.remove(person_id)
}
