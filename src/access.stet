// Who may see and do what. Queries and mutations get a case's file from here, and don't test the
// user themselves. contents.stet has what's in a file.
import calls
import server/backend { User }
import server/private_rows { Private, Reader }
import ./contents
import ./facts
import ./model/answer
import ./model/case { Case }
import ./roles
import ./state { State }

// A case that the caller may see. Only `find_file` gives one out, and nothing else can look inside
// the rows that belong to the case.
pub check CaseFile { pub readonly id: Text, pub readonly case: Case, reader: Reader }

// package.stet lists the modules that may call this.
pub fn CaseFile.read<T: Copy + Owned>(self, stored: Private<T>) -> T {
  stored.read(@reader) else panic("the rules keep each row under its own case")
}

// Only the director and the people on a case can see it, and they always can.
pub fn find_file(db: State, user: User, id: Str) -> CaseFile? {
  spec saved = db.cases.get(id)?.read(private_rows.read_as(id))
  claim (result is not none)
    == (saved is some(it) and (roles.is_director(user.role) or it.team.has(user.id)))
  claim if result is some(it) { it.id == id and it.reader.owner == id and saved == it.case }

  found = try unchecked_file(db, id)
  if roles.is_director(user.role) or found.case.team.has(user.id) { found } else { none }
}

// A stranger gets the same refusal whether or not the case exists.
pub fn file(db: State, user: User, id: Str) -> CaseFile {
  claim succeeds == facts.may_see(db, user, id)
  claim if succeeds { result.id == id and result.is_as_saved(db) }

  find_file(db, user, id) else fail calls.not_found("There's no such case, or you aren't on it.")
}

pub fn file_to_work_on(db: State, user: User, id: Str) -> CaseFile {
  found = file(db, user, id)
  if not found.case.is_open { fail calls.invalid("The director has closed this case.") }
  found
}

pub fn file_to_answer(db: State, user: User, id: Str) -> CaseFile {
  found = file_to_work_on(db, user, id)
  if not found.case.team.has(user.id) {
    fail calls.forbidden("Only the people on a case can say whose move it is.")
  }

  found
}

pub fn file_to_follow_up(db: State, user: User, id: Str) -> CaseFile {
  found = file_to_work_on(db, user, id)
  if not roles.is_director(user.role) {
    fail calls.forbidden("Only a director can record a follow-up.")
  }

  found
}

// Every case that the user may see, oldest first.
pub fn visible_files(db: State, user: User) -> List<CaseFile> {
  claim every id: Text {
    (any found in result { found.id == id }) == facts.may_see(db, user, id)
  }

  claim are_as_saved(db, result)

  if not roles.is_director(user.role) { return own_files(db, user) }
  db.cases.all().keys().filter_map(id => find_file(db, user, id))
}

// The cases that the user is on, oldest first.
pub fn own_files(db: State, user: User) -> List<CaseFile> {
  claim every id: Text {
    (any found in result { found.id == id }) == facts.is_on_case(db, user.id, id)
  }

  claim are_as_saved(db, result)

  db.case_ids_of(user.id).filter_map(id => find_file(db, user, id))
}

pub spec fn CaseFile.is_as_saved(self, db: State) -> Bool {
  @reader.owner == @id and facts.saved_case(db, @id) == @case
}

// Each file has its case as it's saved, and they're in the order that they were opened.
pub spec fn are_as_saved(db: State, files: [CaseFile]) -> Bool {
  (every found in files { found.is_as_saved(db) }) and every j in 0..files.size {
    every i in 0..j { files[i].id < files[j].id }
  }
}

// This is for the morning's reminders, which have no caller, so it says nothing about any one case.
pub fn has_answer_due(db: State, person_id: Str, now: Moment) -> Bool {
  claim result == any id: Text { facts.is_to_answer(db, id, person_id, now) }

  db.case_ids_of(person_id).any(id => has_answer_due_on(db, id, person_id, now))
}

fn has_answer_due_on(db: State, id: Text, person_id: Str, now: Moment) -> Bool {
  claim result == facts.is_to_answer(db, id, person_id, now)

  found = unchecked_file(db, id) else return false
  answers = contents.latest_answers(db, found)
  due = answer.due(found.case.team, answers, now)
  proof facts.latest_answers_decide(db, id, found.case.team, answers, now)
  found.case.is_open and due.any(seat => found.case.team.at(seat) == person_id)
}

fn unchecked_file(db: State, id: Str) -> CaseFile? {
  reader = private_rows.read_as(id)
  stored = try db.cases.get(id)
  found = copy try stored.read(reader)
  CaseFile { id, case: found, reader }
}
