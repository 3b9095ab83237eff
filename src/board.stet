// The director's view of the whole clinic.
import server/backend { Now, ServerZone, Staff, User }
import ./access
import ./facts
import ./roles
import ./state { State }
import ./summary { Summary, by_deadline, summarize_open }

// Every open case is in one of these lists.
pub data Board { stalled: List<Summary>, moving: List<Summary> }

export query overview(director: Staff, db: State, now: Now, zone: ServerZone) -> Board {
  // Every open case is stalled, unless the current answer of someone on it claims the move. The
  // server lets in only directors, but a proof can't see that.
  claim succeeds
    and if roles.is_director(director.role) {
      every id: Text {
        summary.lists(result.stalled, id)
            == (facts.is_open(db, id) and not facts.is_claimed(db, id, now))
          and summary.lists(result.moving, id)
            == (facts.is_open(db, id) and facts.is_claimed(db, id, now))
      }
    }

  claim succeeds and summary.is_docket(result.stalled, db, now)
  claim succeeds and summary.is_docket(result.moving, db, now)

  files = access.visible_files(db, User.of_staff(director))
  arrange(summarize_open(db, files, director.id, now, zone))
}

fn is_stalled(case: Summary) -> Bool { case.stances.status() is not :moving }

fn arrange(cases: [Summary]) -> Board {
  // No stalled case is left out, and none comes after one whose deadline is later.
  claim is_permutation(result.stalled, cases.filter(case => case.stances.status() is not :moving))
  claim is_permutation(result.moving, cases.filter(case => case.stances.status() is :moving))
  claim summary.is_by_deadline(result.stalled) and summary.is_by_deadline(result.moving)
  claim if summary.is_by_age(cases) {
    summary.has_ties_by_age(result.stalled) and summary.has_ties_by_age(result.moving)
  }

  Board {
    stalled: by_deadline(cases.filter(is_stalled)),
    moving: by_deadline(cases.filter(case => not is_stalled(case))),
  }
}
