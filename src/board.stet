// The director's view of the whole clinic.
import server/backend { Now, ServerZone, Staff, User }
import ./access
import ./calendar
import ./facts
import ./review { Review }
import ./roles
import ./state { State }
import ./summary { Summary, by_deadline, summarize_open }

// Every open case is in one of these lists, and has a review.
pub data Board { stalled: List<Summary>, moving: List<Summary>, reviews: List<Review> }

export query overview(director: Staff, db: State, now: Now, zone: ServerZone) -> Board {
  // Every open case is stalled, unless the current answer of someone on it claims the move. The
  // server lets in only directors, but a proof can't see that.
  claim succeeds
    and if roles.is_director(director.role) {
      every id: Text {
        summary.lists(result.stalled, id)
            == (facts.is_open(db, id) and not facts.is_claimed(db, id, now))
          and summary.lists(result.moving, id)
            == (facts.is_open(db, id) and facts.is_claimed(db, id, now))
      }
    }

  claim succeeds and summary.is_docket(result.stalled, db, now, calendar.today(now, zone))
  claim succeeds and summary.is_docket(result.moving, db, now, calendar.today(now, zone))
  claim succeeds and every it in result.reviews { it.is_true(db, now, calendar.today(now, zone)) }
  claim succeeds
    and if roles.is_director(director.role) {
      every id: Text { review.lists(result.reviews, id) == facts.is_open(db, id) }
    }

  files = access.visible_files(db, User.of_staff(director))
  cases = summarize_open(db, files, director.id, now, zone)
  prove every case in cases { is_stalled(case) == not facts.is_claimed(db, case.id, now) }
  (stalled, moving) = arrange(cases)
  prove every id: Text {
    summary.lists(stalled, id) == (summary.lists(cases, id) and not facts.is_claimed(db, id, now))
  }

  prove every id: Text {
    summary.lists(moving, id) == (summary.lists(cases, id) and facts.is_claimed(db, id, now))
  }

  Board { stalled, moving, reviews: review.of_open(db, files, now, zone) }
}

fn is_stalled(case: Summary) -> Bool { case.stances.status() is not :moving }

// Returns the stalled cases, and then the moving ones.
fn arrange(cases: [Summary]) -> (List<Summary>, List<Summary>) {
  // No stalled case is left out, and none comes after one whose deadline is later.
  claim is_permutation(result.0, cases.filter(case => case.stances.status() is not :moving))
  claim is_permutation(result.1, cases.filter(case => case.stances.status() is :moving))
  claim summary.is_by_deadline(result.0) and summary.is_by_deadline(result.1)
  claim if summary.is_by_age(cases) {
    summary.has_ties_by_age(result.0) and summary.has_ties_by_age(result.1)
  }

  (by_deadline(cases.filter(is_stalled)), by_deadline(cases.filter(case => not is_stalled(case))))
}
