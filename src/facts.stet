// What the saved rows say, in the words that claims use. None of this is built. It reads rows by
// key alone, with no walk or index, so that it can't share a mistake with the code that it checks.
import server/backend { User }
import server/private_rows
import ../share/outsiders { Outsider }
import ../share/seats { Seat }
import ../share/waiting { Stances }
import ./model/answer { Answer, Latest, Move, is_current, lasts_a_day, latest_by }
import ./model/case { Case, Team }
import ./model/deadline { Change, Deadline, Entry }
import ./roles { Role }
import ./state { State }

pub spec fn saved_case(db: State, id: Text) -> Case? {
  db.cases.row(id)?.read(private_rows.read_as(id))
}

pub spec fn is_on_case(db: State, person_id: Text, case_id: Text) -> Bool {
  saved_case(db, case_id) is some(it) and it.team.has(person_id)
}

pub spec fn may_see(db: State, user: User, case_id: Text) -> Bool {
  is_on_case(db, user.id, case_id)
    or (roles.is_director(user.role) and saved_case(db, case_id) is not none)
}

pub spec fn fits_open_seats(db: State, person_id: Text, role: Role) -> Bool {
  every case_id: Text {
    if saved_case(db, case_id) is some(it) and it.is_open and it.team.has(person_id) {
      (it.team.supervisor == person_id) == (role is :lawyer | :director)
    }
  }
}

pub spec fn saved_deadline(db: State, case_id: Text, id: Text) -> Deadline? {
  db.deadlines.row((case_id, id))?.read(private_rows.read_as(case_id))
}

pub spec fn saved_change(db: State, case_id: Text, id: Text) -> Change? {
  db.deadline_changes.row((case_id, id))?.read(private_rows.read_as(case_id))
}

// Whether each deadline that has been added, altered or removed has a new record.
pub spec fn records_each_change(before: State, after: State) -> Bool {
  every key: (Text, Text) {
    after.deadlines.row(key) == before.deadlines.row(key) or any id: Text {
      saved_change(before, key.0, id) is none
        and saved_change(after, key.0, id)?.deadline_id == key.1
    }
  }
}

// Whether `next` is the earliest of the case's deadlines that aren't met, or none if it has none.
pub spec fn is_next_deadline(db: State, case_id: Text, next: Entry?) -> Bool {
  opaque
  is_unmet = next is none or any id: Text {
    saved_deadline(db, case_id, id) is some(it) and not it.is_met and next == it.entry
  }

  is_unmet and every id: Text {
    if saved_deadline(db, case_id, id) is some(other) and not other.is_met {
      next is some(first) and first.due.day_number() <= other.entry.due.day_number()
    }
  }
}

pub spec fn saved_answer(db: State, case_id: Text, id: Text) -> Answer? {
  db.answers.row((case_id, id))?.read(private_rows.read_as(case_id))
}

pub spec fn is_disabled(db: State, person_id: Text) -> Bool {
  db.disabled.row(person_id) is not none
}

// Whether the answer's case is open, its author is on the case and isn't disabled, and any teammate
// that it names is on the case.
pub spec fn is_in_place(db: State, case_id: Text, id: Text) -> Bool {
  saved_answer(db, case_id, id) is some(it)
    and is_open(db, case_id)
    and is_on_case(db, it.author_id, case_id)
    and not is_disabled(db, it.author_id)
    and if it.move is :teammate(named) { is_on_case(db, named, case_id) }
}

// Whether an answer hasn't ended.
pub spec fn stands(db: State, case_id: Text, id: Text) -> Bool {
  is_in_place(db, case_id, id) and db.ended_answers.row((case_id, id)) is none
}

// Whether a change ends just the latest answers that it leaves out of place, and brings none back.
// If every change does so, an answer stands exactly when it has been in place ever since it was
// given.
pub spec fn ends_answers_for_good(before: State, after: State) -> Bool {
  every case_id: Text {
    every id: Text {
      if saved_case(before, case_id) is not none
          and saved_answer(before, case_id, id) is some(it)
          and is_latest_by(before, case_id, id, it.author_id) {
        stands(after, case_id, id)
          == (stands(before, case_id, id) and is_in_place(after, case_id, id))
      }
    }
  }
}

// Whether all that has changed is that the person's latest answers on these cases are listed as
// ended, if they didn't stand.
pub spec fn has_kept_ended(before: State, after: State, person_id: Str, case_ids: [Text]) -> Bool {
  identical(after, State { ..before, ended_answers: after.ended_answers }) and every case_id: Text {
    every id: Text {
      (after.ended_answers.row((case_id, id)) is not none)
        == (before.ended_answers.row((case_id, id)) is not none
          or (case_ids.has(case_id)
            and is_latest_by(before, case_id, id, person_id)
            and not stands(before, case_id, id)))
    }
  }
}

// A saved answer, and whether it has ended.
pub spec fn as_latest(db: State, case_id: Text, id: Text) -> Latest? {
  Latest { id, given: try saved_answer(db, case_id, id), has_ended: not stands(db, case_id, id) }
}

pub spec fn is_answer_by(db: State, case_id: Text, id: Text, person_id: Str) -> Bool {
  saved_answer(db, case_id, id) is some(it) and it.author_id == person_id
}

// An answer's id sorts after those of all the answers that were saved before it.
pub spec fn is_latest_by(db: State, case_id: Text, id: Text, person_id: Str) -> Bool {
  is_answer_by(db, case_id, id, person_id) and every other: Text {
    if is_answer_by(db, case_id, other, person_id) { other <= id }
  }
}

// Whether `latest` is the person's latest answer on the case, or none if they've never given one.
pub spec fn is_latest_answer(db: State, case_id: Text, person_id: Str, latest: Latest?) -> Bool {
  opaque
  if latest is none {
    return every id: Text { not is_answer_by(db, case_id, id, person_id) }
  }

  any id: Text {
    is_latest_by(db, case_id, id, person_id) and as_latest(db, case_id, id) == latest
  }
}

// Whether this is what someone said in their latest answer on the case, and it's current.
pub spec fn says(db: State, case_id: Text, person_id: Str, move: Move, now: Moment) -> Bool {
  opaque
  any id: Text {
    is_latest_by(db, case_id, id, person_id)
      and as_latest(db, case_id, id) is some(it)
      and it.given.move == move
      and is_current(it, now)
  }
}

// Whether `stances` has just the claims and the waits that the team's current answers give.
pub spec fn are_stances(
  db: State,
  case_id: Text,
  team: Team,
  stances: Stances,
  now: Moment,
) -> Bool {
  every seat: Seat {
    (stances.at(seat) == :mine) == says(db, case_id, team.at(seat), :mine, now)
      and (stances.at(seat) == :outside)
        == (any outsider: Outsider { says(db, case_id, team.at(seat), :outsider(outsider), now) })
      and every other: Seat {
        (stances.at(seat) == :waits_on(other))
          == says(db, case_id, team.at(seat), :teammate(team.at(other)), now)
      }
  }
}

pub spec fn is_open(db: State, case_id: Text) -> Bool {
  saved_case(db, case_id) is some(it) and it.is_open
}

// Whether the current answer of someone who is on the case claims the next move.
pub spec fn is_claimed(db: State, case_id: Text, now: Moment) -> Bool {
  opaque
  saved_case(db, case_id) is some(it)
    and (says(db, case_id, it.team.first_student, :mine, now)
      or says(db, case_id, it.team.second_student, :mine, now)
      or says(db, case_id, it.team.supervisor, :mine, now))
}

// Whether the person has no answer that counts now and will still count in 24 hours.
pub spec fn is_due(db: State, case_id: Text, team: Team, person_id: Str, now: Moment) -> Bool {
  opaque
  every id: Text {
    if is_latest_by(db, case_id, id, person_id) and as_latest(db, case_id, id) is some(it) {
      not lasts_a_day(it, team, now)
    }
  }
}

pub spec fn is_to_answer(db: State, case_id: Text, person_id: Str, now: Moment) -> Bool {
  saved_case(db, case_id) is some(it)
    and it.is_open
    and it.team.has(person_id)
    and is_due(db, case_id, it.team, person_id, now)
}

// Nobody has two latest answers, so the ones that were found settle what the team says.
pub proof fn latest_answers_decide(
  db: State,
  case_id: Text,
  team: Team,
  found: [Latest],
  now: Moment,
) {
  require every seat: Seat {
    is_latest_answer(db, case_id, team.at(seat), latest_by(found, team.at(seat)))
  }

  claim every seat: Seat {
    every move: Move {
      says(db, case_id, team.at(seat), move, now)
        == (latest_by(found, team.at(seat)) is some(it)
          and it.given.move == move
          and is_current(it, now))
    }
  }

  claim every seat: Seat {
    is_due(db, case_id, team, team.at(seat), now)
      == if latest_by(found, team.at(seat)) is some(it) { not lasts_a_day(it, team, now) }
  }
}
