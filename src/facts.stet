// What the saved rows say, in the words that claims use. None of this is built. It reads rows by
// key alone, with no walk or index, so that it can't share a mistake with the code that it checks.
import time
import server/backend { User }
import server/private_rows
import ../share/outsiders { Outsider }
import ../share/seats { Seat }
import ../share/waiting { Stances }
import ./model/answer { Answer, Latest, Move, Run, is_current, lasts_a_day, latest_by }
import ./model/case { Case, Team }
import ./model/concern { Concern }
import ./model/deadline { Change, Deadline, Entry }
import ./model/follow_up { FollowUp }
import ./roles { Role }
import ./state { State }

pub spec fn saved_case(db: State, id: Text) -> Case? {
  db.cases.row(id)?.read(private_rows.read_as(id))
}

pub spec fn is_on_case(db: State, person_id: Text, case_id: Text) -> Bool {
  saved_case(db, case_id) is some(it) and it.team.has(person_id)
}

pub spec fn may_see(db: State, user: User, case_id: Text) -> Bool {
  is_on_case(db, user.id, case_id)
    or (roles.is_director(user.role) and saved_case(db, case_id) is not none)
}

pub spec fn fits_open_seats(db: State, person_id: Text, role: Role) -> Bool {
  every case_id: Text {
    if saved_case(db, case_id) is some(it) and it.is_open and it.team.has(person_id) {
      (it.team.supervisor == person_id) == (role is :lawyer | :director)
    }
  }
}

pub spec fn saved_deadline(db: State, case_id: Text, id: Text) -> Deadline? {
  db.deadlines.row((case_id, id))?.read(private_rows.read_as(case_id))
}

pub spec fn saved_change(db: State, case_id: Text, id: Text) -> Change? {
  db.deadline_changes.row((case_id, id))?.read(private_rows.read_as(case_id))
}

// Whether each deadline that has been added, altered or removed has a new record.
pub spec fn records_each_change(before: State, after: State) -> Bool {
  every key: (Text, Text) {
    after.deadlines.row(key) == before.deadlines.row(key) or any id: Text {
      saved_change(before, key.0, id) is none
        and saved_change(after, key.0, id)?.deadline_id == key.1
    }
  }
}

// Whether `next` is the earliest of the case's deadlines that aren't met, or none if it has none.
pub spec fn is_next_deadline(db: State, case_id: Text, next: Entry?) -> Bool {
  opaque
  is_unmet = next is none or any id: Text {
    saved_deadline(db, case_id, id) is some(it) and not it.is_met and next == it.entry
  }

  is_unmet and every id: Text {
    if saved_deadline(db, case_id, id) is some(other) and not other.is_met {
      next is some(first) and first.due.day_number() <= other.entry.due.day_number()
    }
  }
}

// Whether the case has this deadline, and it's unmet and due today or later.
pub spec fn is_ahead(db: State, case_id: Text, id: Text, today: time.Date) -> Bool {
  saved_deadline(db, case_id, id) is some(it)
    and not it.is_met
    and today.day_number() <= it.entry.due.day_number()
}

// Whether `coming` is what to name beside an overdue deadline: the earliest that's ahead, and of
// two on one day the older. It's none if there's no such one, nothing is overdue or the case is
// closed.
pub spec fn is_coming_deadline(db: State, case_id: Text, today: time.Date, coming: Entry?) -> Bool {
  opaque
  is_behind = is_open(db, case_id) and any id: Text {
    saved_deadline(db, case_id, id) is some(it)
      and not it.is_met
      and it.entry.due.day_number() < today.day_number()
  }

  first = coming
    else return not is_behind or every id: Text { not is_ahead(db, case_id, id, today) }
  is_behind and any id: Text {
    is_ahead(db, case_id, id, today)
      and saved_deadline(db, case_id, id)?.entry == first
      and every other_id: Text {
        if is_ahead(db, case_id, other_id, today)
            and saved_deadline(db, case_id, other_id) is some(other) {
          first.due.day_number() < other.entry.due.day_number()
            or (first.due.day_number() == other.entry.due.day_number() and id <= other_id)
        }
      }
  }
}

// Whether someone who is told of just these deadlines can't be surprised by one of an open case's.
// If any is ahead, they hear of a date from today up to that one's.
pub spec fn hides_nothing_ahead(
  db: State,
  case_id: Text,
  today: time.Date,
  named: [Entry?],
) -> Bool {
  opaque
  every id: Text {
    if is_open(db, case_id)
        and is_ahead(db, case_id, id, today)
        and saved_deadline(db, case_id, id) is some(it) {
      any entry in named {
        entry is some(told)
          and today.day_number() <= told.due.day_number() <= it.entry.due.day_number()
      }
    }
  }
}

pub spec fn saved_answer(db: State, case_id: Text, id: Text) -> Answer? {
  db.answers.row((case_id, id))?.read(private_rows.read_as(case_id))
}

pub spec fn is_disabled(db: State, person_id: Text) -> Bool {
  db.disabled.row(person_id) is not none
}

// Whether the answer's case is open, its author is on the case and isn't disabled, and any teammate
// that it names is on the case.
pub spec fn is_in_place(db: State, case_id: Text, id: Text) -> Bool {
  saved_answer(db, case_id, id) is some(it)
    and is_open(db, case_id)
    and is_on_case(db, it.author_id, case_id)
    and not is_disabled(db, it.author_id)
    and if it.move is :teammate(named) { is_on_case(db, named, case_id) }
}

// Whether an answer hasn't ended.
pub spec fn stands(db: State, case_id: Text, id: Text) -> Bool {
  is_in_place(db, case_id, id) and db.ended_answers.row((case_id, id)) is none
}

// Whether a change ends just the latest answers that it leaves out of place, and brings none back.
// If every change does so, an answer stands exactly when it has been in place ever since it was
// given.
pub spec fn ends_answers_for_good(before: State, after: State) -> Bool {
  every case_id: Text {
    every id: Text {
      if saved_case(before, case_id) is not none
          and saved_answer(before, case_id, id) is some(it)
          and is_latest_by(before, case_id, id, it.author_id) {
        stands(after, case_id, id)
          == (stands(before, case_id, id) and is_in_place(after, case_id, id))
      }
    }
  }
}

// Whether all that has changed is that the person's latest answers on these cases are listed as
// ended, if they didn't stand.
pub spec fn has_kept_ended(before: State, after: State, person_id: Str, case_ids: [Text]) -> Bool {
  identical(after, State { ..before, ended_answers: after.ended_answers }) and every case_id: Text {
    every id: Text {
      (after.ended_answers.row((case_id, id)) is not none)
        == (before.ended_answers.row((case_id, id)) is not none
          or (case_ids.has(case_id)
            and is_latest_by(before, case_id, id, person_id)
            and not stands(before, case_id, id)))
    }
  }
}

// A saved answer, and whether it has ended.
pub spec fn as_latest(db: State, case_id: Text, id: Text) -> Latest? {
  Latest { id, given: try saved_answer(db, case_id, id), has_ended: not stands(db, case_id, id) }
}

pub spec fn is_answer_by(db: State, case_id: Text, id: Text, person_id: Str) -> Bool {
  saved_answer(db, case_id, id) is some(it) and it.author_id == person_id
}

// An answer's id sorts after those of all the answers that were saved before it.
pub spec fn is_latest_by(db: State, case_id: Text, id: Text, person_id: Str) -> Bool {
  is_answer_by(db, case_id, id, person_id) and every other: Text {
    if is_answer_by(db, case_id, other, person_id) { other <= id }
  }
}

// Whether `latest` is the person's latest answer on the case, or none if they've never given one.
pub spec fn is_latest_answer(db: State, case_id: Text, person_id: Str, latest: Latest?) -> Bool {
  opaque
  if latest is none {
    return every id: Text { not is_answer_by(db, case_id, id, person_id) }
  }

  any id: Text {
    is_latest_by(db, case_id, id, person_id) and as_latest(db, case_id, id) == latest
  }
}

// Whether this is what someone said in their latest answer on the case, and it's current.
pub spec fn says(db: State, case_id: Text, person_id: Str, move: Move, now: Moment) -> Bool {
  opaque
  any id: Text {
    is_latest_by(db, case_id, id, person_id)
      and as_latest(db, case_id, id) is some(it)
      and it.given.move == move
      and is_current(it, now)
  }
}

// Whether `stances` has just the claims and the waits that the team's current answers give.
pub spec fn are_stances(
  db: State,
  case_id: Text,
  team: Team,
  stances: Stances,
  now: Moment,
) -> Bool {
  every seat: Seat {
    (stances.at(seat) == :mine) == says(db, case_id, team.at(seat), :mine, now)
      and (stances.at(seat) == :outside)
        == (any outsider: Outsider { says(db, case_id, team.at(seat), :outsider(outsider), now) })
      and every other: Seat {
        (stances.at(seat) == :waits_on(other))
          == says(db, case_id, team.at(seat), :teammate(team.at(other)), now)
      }
  }
}

pub spec fn is_open(db: State, case_id: Text) -> Bool {
  saved_case(db, case_id) is some(it) and it.is_open
}

// Whether the current answer of someone who is on the case claims the next move.
pub spec fn is_claimed(db: State, case_id: Text, now: Moment) -> Bool {
  opaque
  saved_case(db, case_id) is some(it)
    and (says(db, case_id, it.team.first_student, :mine, now)
      or says(db, case_id, it.team.second_student, :mine, now)
      or says(db, case_id, it.team.supervisor, :mine, now))
}

// Whether the person has no answer that counts now and will still count in 24 hours.
pub spec fn is_due(db: State, case_id: Text, team: Team, person_id: Str, now: Moment) -> Bool {
  opaque
  every id: Text {
    if is_latest_by(db, case_id, id, person_id) and as_latest(db, case_id, id) is some(it) {
      not lasts_a_day(it, team, now)
    }
  }
}

pub spec fn is_to_answer(db: State, case_id: Text, person_id: Str, now: Moment) -> Bool {
  saved_case(db, case_id) is some(it)
    and it.is_open
    and it.team.has(person_id)
    and is_due(db, case_id, it.team, person_id, now)
}

// Nobody has two latest answers, so the ones that were found settle what the team says.
pub proof fn latest_answers_decide(
  db: State,
  case_id: Text,
  team: Team,
  found: [Latest],
  now: Moment,
) {
  require every seat: Seat {
    is_latest_answer(db, case_id, team.at(seat), latest_by(found, team.at(seat)))
  }

  claim every seat: Seat {
    every move: Move {
      says(db, case_id, team.at(seat), move, now)
        == (latest_by(found, team.at(seat)) is some(it)
          and it.given.move == move
          and is_current(it, now))
    }
  }

  claim every seat: Seat {
    is_due(db, case_id, team, team.at(seat), now)
      == if latest_by(found, team.at(seat)) is some(it) { not lasts_a_day(it, team, now) }
  }
}

// ## Runs, concerns and follow-ups

// Whether this answer, and all of its author's since, say what `latest` says and weren't ended.
pub spec fn is_in_run(db: State, case_id: Text, id: Text, latest: Answer) -> Bool {
  is_answer_by(db, case_id, id, latest.author_id) and every other: Text {
    if id <= other and is_answer_by(db, case_id, other, latest.author_id) {
      carries_on(db, case_id, other, latest)
    }
  }
}

pub spec fn carries_on(db: State, case_id: Text, id: Text, latest: Answer) -> Bool {
  saved_answer(db, case_id, id) is some(it)
    and db.ended_answers.row((case_id, id)) is none
    and it.move == latest.move
    and if it.move is :mine { it.note == latest.note }
}

// Whether `run` starts at an answer in the run that ends with `latest`, and has the earliest date
// from there on.
pub spec fn is_run_so_far(db: State, case_id: Text, latest: Answer, run: Run) -> Bool {
  run.author_id == latest.author_id
    and run.move == latest.move
    and is_in_run(db, case_id, run.first_id, latest)
    and (any id: Text {
      run.first_id <= id
        and saved_answer(db, case_id, id) is some(it)
        and it.author_id == latest.author_id
        and it.given_at == run.began_at
    })
    and every id: Text {
      if run.first_id <= id
          and saved_answer(db, case_id, id) is some(it)
          and it.author_id == latest.author_id {
        run.began_at <= it.given_at
      }
    }
}

// The same, and no earlier answer is in the run.
pub spec fn is_run(db: State, case_id: Text, latest: Answer, run: Run) -> Bool {
  opaque
  is_run_so_far(db, case_id, latest, run) and every id: Text {
    if is_in_run(db, case_id, id, latest) { run.first_id <= id }
  }
}

pub proof fn has_one_run(db: State, case_id: Text, latest: Answer) {
  claim every one: Run {
    every other: Run {
      if is_run(db, case_id, latest, one) and is_run(db, case_id, latest, other) { one == other }
    }
  }
}

// Whether this is the run of someone's current answer.
pub spec fn is_current_run(db: State, case_id: Text, run: Run, now: Moment) -> Bool {
  opaque
  any id: Text {
    is_latest_by(db, case_id, id, run.author_id)
      and as_latest(db, case_id, id) is some(it)
      and is_current(it, now)
      and is_run(db, case_id, it.given, run)
  }
}

pub spec fn is_claim(db: State, case_id: Text, id: Text) -> Bool {
  saved_answer(db, case_id, id) is some(it) and it.move is :mine
}

// Whether this is the id of the case's latest claim, or none if it has never had one.
pub spec fn is_last_claim(db: State, case_id: Text, last_id: Text?) -> Bool {
  opaque
  (if last_id is some(id) { is_claim(db, case_id, id) }) and every other: Text {
    if is_claim(db, case_id, other) { last_id is some(id) and other <= id }
  }
}

spec fn is_unmet(db: State, case_id: Text, id: Text, due: time.Date) -> Bool {
  saved_deadline(db, case_id, id) is some(it) and not it.is_met and it.entry.due == due
}

pub spec fn has_concern(
  db: State,
  case_id: Text,
  concern: Concern,
  now: Moment,
  today: time.Date,
) -> Bool {
  opaque
  team = saved_case(db, case_id)?.team else return false
  is_open(db, case_id) and match concern {
    :stalled(last_id) => not is_claimed(db, case_id, now) and is_last_claim(db, case_id, last_id)
    :unanswered => every seat: Seat {
      every move: Move { not says(db, case_id, team.at(seat), move, now) }
    }
    :unaware(person_id) => not says(db, case_id, person_id, :mine, now)
      and any seat: Seat { says(db, case_id, team.at(seat), :teammate(person_id), now) }
    :old_claim(person_id, run_id) => any run: Run {
      is_current_run(db, case_id, run, now)
        and run.author_id == person_id
        and run.first_id == run_id
        and run.move is :mine
        and now - run.began_at >= 504h
    }
    :overdue(id, due) => is_unmet(db, case_id, id, due) and due.day_number() < today.day_number()
    :due_soon(id, due) => not is_claimed(db, case_id, now)
      and is_unmet(db, case_id, id, due)
      and 0 <= due.day_number() - today.day_number() <= 7
  }
}

pub spec fn saved_follow_up(db: State, case_id: Text, id: Text) -> FollowUp? {
  db.follow_ups.row((case_id, id))?.read(private_rows.read_as(case_id))
}

// Whether it's the case's newest follow-up, the case hasn't been closed since, and its date hasn't
// begun.
pub spec fn holds(db: State, case_id: Text, id: Text, today: time.Date) -> Bool {
  saved_follow_up(db, case_id, id) is some(made)
    and (every other: Text {
      if db.follow_ups.row((case_id, other)) is not none { other <= id }
    })
    and saved_case(db, case_id) is some(on)
    and on.is_open
    and on.times_closed == made.times_closed
    and today.day_number() < made.look_again_on.day_number()
}

pub spec fn is_covered(db: State, case_id: Text, concern: Concern, today: time.Date) -> Bool {
  opaque
  any id: Text {
    holds(db, case_id, id, today)
      and saved_follow_up(db, case_id, id) is some(made)
      and made.covers.has(concern)
  }
}

// No follow-up can cover a stall that comes after a later claim, since that's another concern.
pub proof fn a_claim_makes_a_stall_new(before: State, after: State, case_id: Text, claim_id: Text) {
  require is_claim(after, case_id, claim_id) and every id: Text {
    if saved_answer(before, case_id, id) is not none { id < claim_id }
  }

  claim every last_id: Text? {
    not (is_last_claim(before, case_id, last_id) and is_last_claim(after, case_id, last_id))
  }
}

// The team's stances settle the concerns that are about who is waiting.
pub proof fn stances_decide(
  db: State,
  case_id: Text,
  team: Team,
  stances: Stances,
  now: Moment,
  today: time.Date,
) {
  require saved_case(db, case_id) is some(it) and it.is_open and it.team == team
  require are_stances(db, case_id, team, stances, now)
  claim (stances.status() is :moving) == is_claimed(db, case_id, now)
  claim (stances.status() is :silent) == has_concern(db, case_id, :unanswered, now, today)
  claim every id: Text {
    has_concern(db, case_id, :unaware(id), now, today)
      == any seat: Seat { stances.is_unaware(seat) and team.at(seat) == id }
  }

  prove every seat: Seat {
    every id: Text {
      if says(db, case_id, team.at(seat), :teammate(id), now) { team.has(id) }
    }
  }
}

// ## Clashes

// Whether two deadlines clash, and this person is on both of their cases. Each is given by its
// case's id and its own.
pub spec fn clash(
  db: State,
  one: (Text, Text),
  other: (Text, Text),
  person_id: Text,
  today: time.Date,
) -> Bool {
  one.0 != other.0
    and is_open(db, one.0)
    and is_open(db, other.0)
    and saved_deadline(db, one.0, one.1) is some(first)
    and saved_deadline(db, other.0, other.1) is some(second)
    and not first.is_met
    and not second.is_met
    and first.entry.due == second.entry.due
    and first.entry.due.day_number() >= today.day_number()
    and is_on_case(db, person_id, one.0)
    and is_on_case(db, person_id, other.0)
}
