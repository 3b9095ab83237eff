// Recording what a director did about a case.
import calls
import time
import server/backend { ServerZone, Tx, User }
import server/private_rows { Private }
import ../share/look_again { max_days_ahead }
import ./access
import ./calendar
import ./facts
import ./model/concern { Concern }
import ./model/follow_up { FollowUp, FollowUpNote }
import ./review
import ./roles
import ./state { State }

// `listed` is the concerns that the director's form showed them.
export mutation record(
  user: User,
  edit db: State,
  edit tx: Tx,
  zone: ServerZone,
  case_id: Text,
  listed: List<Concern>,
  note: FollowUpNote,
  look_again_on: time.Date,
) {
  spec today = calendar.today((old tx).now, zone)
  claim succeeds
    == (roles.is_director(user.role)
      and facts.is_open(old db, case_id)
      and 0 <= look_again_on.day_number() - today.day_number() <= 90
      and every found: Concern {
        if facts.has_concern(old db, case_id, found, tx.now, today) { listed.has(found) }
      })

  // It's saved as it was given, and covers just the concerns that the case has now.
  claim if succeeds {
    any id: Text {
      db.follow_ups.differs_only_at(old db.follow_ups, (case_id, id))
        and facts.saved_follow_up(old db, case_id, id) is none
        and facts.saved_follow_up(db, case_id, id) is some(made)
        and made.author_id == user.id
        and made.made_at == tx.now
        and made.times_closed == facts.saved_case(old db, case_id)?.times_closed
        and made.note == note
        and made.look_again_on == look_again_on
        and every found: Concern {
          made.covers.has(found) == facts.has_concern(old db, case_id, found, tx.now, today)
        }
    }
  }

  // It changes no case, answer or deadline, and so can't change which cases are stalled.
  claim identical(db, State { ..old db, follow_ups: db.follow_ups })
  claim every id: Text {
    facts.is_claimed(db, id, tx.now) == facts.is_claimed(old db, id, tx.now)
  }

  file = access.file_to_follow_up(db, user, case_id)
  if not (0 <= calendar.days_until(look_again_on, tx.now, zone) <= max_days_ahead) {
    fail calls.invalid(
      "Choose a date from today to {max_days_ahead} days ahead.",
      field: "look_again_on",
    )
  }

  covers = review.of(db, file, tx.now, zone).concerns.map(shown => copy shown.concern)
  prove every found: Concern {
    covers.has(found) == facts.has_concern(db, case_id, found, tx.now, today)
  }

  seen = Set.of(listed)
  if not covers.all(found => seen.has(found)) {
    fail calls.invalid("This case has a new concern. Read the list again, and then save.")
      .with_code("new_concern")
  }

  made = FollowUp {
    author_id: user.id,
    note,
    look_again_on,
    made_at: tx.now,
    covers,
    times_closed: file.case.times_closed,
  }

  db.follow_ups.insert((case_id, tx.new_id()), Private(case_id, made))
}
