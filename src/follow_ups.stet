// Recording what a director did about a case.
import calls
import time
import server/backend { ServerZone, Tx, User }
import server/private_rows { Private }
import ../share/look_again { max_days_ahead }
import ./access
import ./model/concern { Concern }
import ./model/follow_up { FollowUp, FollowUpNote }
import ./review
import ./state { State }
import ./summary { days_until }

// `listed` is the concerns that the director's form showed them.
export mutation record(
  user: User,
  edit db: State,
  edit tx: Tx,
  zone: ServerZone,
  case_id: Text,
  listed: List<Concern>,
  note: FollowUpNote,
  look_again_on: time.Date,
) {
  file = access.file_to_follow_up(db, user, case_id)
  if not (0 <= days_until(look_again_on, tx.now, zone) <= max_days_ahead) {
    fail calls.invalid(
      "Choose a date from today to {max_days_ahead} days ahead.",
      field: "look_again_on",
    )
  }

  covers = review.of(db, file, tx.now, zone).concerns.map(shown => copy shown.concern)
  seen = Set.of(listed)
  if not covers.all(found => seen.has(found)) {
    fail calls.invalid("This case has a new concern. Read the list again, and then save.")
      .with_code("new_concern")
  }

  made = FollowUp {
    author_id: user.id,
    note,
    look_again_on,
    made_at: tx.now,
    covers,
    times_closed: file.case.times_closed,
  }

  db.follow_ups.insert((case_id, tx.new_id()), Private(case_id, made))
}
