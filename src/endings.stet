// An answer has ended while it doesn't fit its case or its author is disabled. Either can be
// undone, so the ending is made permanent just before a case or an account changes.
import server/backend { Staff, Tx, User }
import ./access { CaseFile }
import ./contents
import ./facts
import ./roles
import ./state { State }

// If this person's latest answer has ended, no later change will bring it back.
pub fn keep_ended(edit db: State, file: CaseFile, person_id: Str) {
  proved require file.is_as_saved(db)

  if contents.latest_answer(db, file, person_id) is some(latest) and latest.has_ended {
    db.ended_answers.put((file.id, latest.id), ())
  }
}

// The same, on each case that the person is on.
fn keep_all_ended(edit db: State, director: User, person_id: Str) {
  claim if succeeds {
    facts.has_kept_ended(old db, db, person_id, (old db).case_ids_of(person_id))
  }

  case_ids = db.case_ids_of(person_id)
  for done, id in case_ids {
    invariant facts.has_kept_ended(old db, db, person_id, case_ids[..done])

    keep_ended(edit db, access.file(db, director, id), person_id)
  }
}

// Call this once an account has been disabled, enabled or removed. `State.disabled` still has it as
// it was, so the answers that its being disabled had ended are kept ended before that's updated.
pub fn keep_ended_and_copy_disabled(staff: Staff, edit db: State, tx: Tx, id: Str) {
  claim if succeeds { facts.ends_answers_for_good(old db, db) }

  keep_all_ended(edit db, User.of_staff(staff), id)
  prove every key: (Text, Text) {
    facts.stands(db, key.0, key.1) == facts.stands(old db, key.0, key.1)
  }

  prove every key: (Text, Text) {
    if facts.is_latest_by(old db, key.0, key.1, id) and facts.is_on_case(old db, id, key.0) {
      facts.stands(old db, key.0, key.1) or db.ended_answers.row(key) is not none
    }
  }

  if roles.is_disabled(tx.members, id) { db.disabled.put(id, ()) } else { db.disabled.remove(id) }
}
