// Reading the clinic's cases.
import server/backend { Now, ServerZone, User }
import ./access
import ./state { State }
import ./summary { Summary, by_deadline, summarize }

export query list(user: User, db: State, now: Now, zone: ServerZone) -> List<Summary> {
  access.visible_files(db, user).map(file => summarize(db, file, user.id, now, zone))
}

// The open cases that the user is on.
export query mine(user: User, db: State, now: Now, zone: ServerZone) -> List<Summary> {
  open_files = access.own_files(db, user).filter(file => file.case.is_open)
  by_deadline(open_files.map(file => summarize(db, file, user.id, now, zone)))
}

export query one(user: User, db: State, now: Now, zone: ServerZone, id: Text) -> Summary {
  summarize(db, access.file(db, user, id), user.id, now, zone)
}
