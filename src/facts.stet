// What the saved rows say, in the words that claims use. None of this is built. It reads rows by
// key alone, with no walk or index, so that it can't share a mistake with the code that it checks.
import server/private_rows
import ./model/case { Case }
import ./model/deadline { Deadline, Entry }
import ./state { State }

pub spec fn saved_case(db: State, id: Text) -> Case? {
  db.cases.row(id)?.read(private_rows.read_as(id))
}

pub spec fn is_on_case(db: State, person_id: Text, case_id: Text) -> Bool {
  saved_case(db, case_id) is some(it) and it.team.has(person_id)
}

pub spec fn saved_deadline(db: State, case_id: Text, id: Text) -> Deadline? {
  db.deadlines.row((case_id, id))?.read(private_rows.read_as(case_id))
}

// Whether `next` is the earliest of the case's deadlines that aren't met, or none if it has none.
pub spec fn is_next_deadline(db: State, case_id: Text, next: Entry?) -> Bool {
  is_unmet = next is none or any id: Text {
    saved_deadline(db, case_id, id) is some(it) and not it.is_met and next == it.entry
  }

  is_unmet and every id: Text {
    if saved_deadline(db, case_id, id) is some(other) and not other.is_met {
      next is some(first) and first.due.day_number() <= other.entry.due.day_number()
    }
  }
}
