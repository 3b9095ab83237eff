// An answer has ended while it doesn't fit its case or its author is disabled. Either can be
// undone, so the ending is made permanent just before a case or an account changes.
import server/backend { User }
import ./access { CaseFile }
import ./contents
import ./facts
import ./state { State }

// If this person's latest answer has ended, no later change will bring it back.
pub fn keep_ended(edit db: State, file: CaseFile, person_id: Str) {
  proved require file.is_as_saved(db)

  if contents.latest_answer(db, file, person_id) is some(latest) and latest.has_ended {
    db.ended_answers.put((file.id, latest.id), ())
  }
}

// The same, on each case that the person is on.
pub fn keep_all_ended(edit db: State, director: User, person_id: Str) {
  claim if succeeds {
    facts.has_kept_ended(old db, db, person_id, (old db).case_ids_of(person_id))
  }

  case_ids = db.case_ids_of(person_id)
  for done, id in case_ids {
    invariant facts.has_kept_ended(old db, db, person_id, case_ids[..done])

    keep_ended(edit db, access.file(db, director, id), person_id)
  }
}
