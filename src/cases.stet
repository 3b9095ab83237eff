// The clinic's cases.
import server/backend { User }
import ./access
import ./model/case { Details }
import ./state { State }

pub data Summary { key id: Text, details: Details }

export query list(user: User, db: State) -> List<Summary> {
  access.visible_files(db, user).map(file => Summary { id: file.id, details: file.case.details })
}
