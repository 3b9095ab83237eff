// Reading the clinic's cases.
import server/backend { Now, ServerZone, User }
import ./access
import ./calendar
import ./facts
import ./review { Review }
import ./state { State }
import ./summary { Summary, by_deadline, summarize, summarize_open }

export query list(user: User, db: State, now: Now, zone: ServerZone) -> List<Summary> {
  claim succeeds and every id: Text { summary.lists(result, id) == facts.may_see(db, user, id) }
  claim succeeds
    and summary.are_true(result, db, now, calendar.today(now, zone))
    and summary.is_by_age(result)

  access.visible_files(db, user).map(file => summarize(db, file, user.id, now, zone))
}

// The open cases that the user is on.
export query mine(user: User, db: State, now: Now, zone: ServerZone) -> List<Summary> {
  claim succeeds and every id: Text {
    summary.lists(result, id) == (facts.is_open(db, id) and facts.is_on_case(db, user.id, id))
  }

  claim succeeds and summary.is_docket(result, db, now, calendar.today(now, zone))

  by_deadline(summarize_open(db, access.own_files(db, user), user.id, now, zone))
}

export query one(user: User, db: State, now: Now, zone: ServerZone, id: Text) -> Summary {
  claim succeeds == facts.may_see(db, user, id)
  claim if succeeds {
    result.id == id and result.is_true(db, now, calendar.today(now, zone))
  }

  summarize(db, access.file(db, user, id), user.id, now, zone)
}

export query review_of(user: User, db: State, now: Now, zone: ServerZone, id: Text) -> Review {
  claim succeeds == facts.may_see(db, user, id)
  claim if succeeds {
    result.id == id and result.is_true(db, now, calendar.today(now, zone))
  }

  review.of(db, access.file(db, user, id), now, zone)
}
