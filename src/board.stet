// The director's view of the whole clinic.
import server/backend { Now, ServerZone, Staff, User }
import ./access
import ./state { State }
import ./summary { Summary, by_deadline, summarize }

// Every open case is in one of these lists.
pub data Board { stalled: List<Summary>, moving: List<Summary> }

export query overview(director: Staff, db: State, now: Now, zone: ServerZone) -> Board {
  open_files = access.visible_files(db, User.of_staff(director)).filter(file => file.case.is_open)
  arrange(open_files.map(file => summarize(db, file, director.id, now, zone)))
}

fn is_stalled(case: Summary) -> Bool { case.stances.status() is not :moving }

fn arrange(cases: [Summary]) -> Board {
  // No stalled case is left out, and none comes after one whose deadline is later.
  claim is_permutation(result.stalled, cases.filter(case => case.stances.status() is not :moving))
  claim summary.is_by_deadline(result.stalled)

  Board {
    stalled: by_deadline(cases.filter(is_stalled)),
    moving: by_deadline(cases.filter(case => not is_stalled(case))),
  }
}
