// Who may see and do what. Queries and mutations get their rows from here, and don't test the user
// themselves.
import server/backend { User }
import server/private_rows { Reader }
import ./model/case { Case }
import ./roles
import ./state { State }

// A case that the caller may see. Only `find_file` makes one, and nothing else can look inside the
// rows that belong to the case.
pub check CaseFile { pub readonly id: Text, pub readonly case: Case, reader: Reader }

// Only the director and the people on a case can see it, and they always can.
pub fn find_file(db: State, user: User, id: Str) -> CaseFile? {
  spec saved = db.cases.get(id)?.read(private_rows.read_as(id))
  claim (result is not none)
    == (saved is some(it) and (roles.is_director(user.role) or it.team.has(user.id)))
  claim if result is some(file) {
    file.id == id and file.reader.owner == id and saved == file.case
  }

  reader = private_rows.read_as(id)
  stored = try db.cases.get(id)
  found = copy try stored.read(reader)
  if not roles.is_director(user.role) and not found.team.has(user.id) { return none }
  CaseFile { id, case: found, reader }
}

// Every case that the user may see, oldest first.
pub fn visible_files(db: State, user: User) -> List<CaseFile> {
  if not roles.is_director(user.role) { return own_files(db, user) }
  db.cases.all().keys().filter_map(id => find_file(db, user, id))
}

// The cases that the user is on, oldest first.
pub fn own_files(db: State, user: User) -> List<CaseFile> {
  db.cases.all_with_key(it => it.member, user.id).keys().filter_map(id => find_file(db, user, id))
}
