// What the saved rows say, in the words that claims use. None of this is built. It reads rows by
// key alone, with no walk or index, so that it can't share a mistake with the code that it checks.
import server/private_rows
import ./model/case { Case }
import ./state { State }

pub spec fn saved_case(db: State, id: Text) -> Case? {
  db.cases.row(id)?.read(private_rows.read_as(id))
}

pub spec fn is_on_case(db: State, person_id: Text, case_id: Text) -> Bool {
  saved_case(db, case_id) is some(it) and it.team.has(person_id)
}
