// What's in a case's file. Each of these takes the file, which only access.stet gives out.
import time
import ../share/seats { Seat }
import ./access { CaseFile }
import ./facts
import ./model/answer { Answer, Latest }
import ./model/deadline { Change, Deadline }
import ./model/follow_up { FollowUp }
import ./state { State }

// The latest answer of each person who is on the case now.
pub fn latest_answers(db: State, file: CaseFile) -> List<Latest> {
  proved require file.is_as_saved(db)
  claim every seat: Seat {
    facts.is_latest_answer(
      db,
      file.id,
      file.case.team.at(seat),
      answer.latest_by(result, file.case.team.at(seat)),
    )
  }

  Seat.all.filter_map(seat => latest_answer(db, file, file.case.team.at(seat)))
}

pub fn latest_answer(db: State, file: CaseFile, person_id: Str) -> Latest? {
  proved require file.is_as_saved(db)
  claim facts.is_latest_answer(db, file.id, person_id, result)
  claim if result is some(it) { it.given.author_id == person_id }

  key: (Text, Text) = (file.id, person_id)
  newest = db.answers.all_with_key(it => it.case_and_author, key).reversed().limit(1).to_list()
  (found, stored) = try newest.first()
  given = file.read(stored)

  // The row is this person's, the index has all their answers, and none has a greater key.
  prove found.0 == file.id
  prove facts.saved_answer(db, file.id, found.1) == given
  prove given.author_id == person_id
  prove every other: Text {
    if facts.is_answer_by(db, file.id, other, person_id) {
      db.answers.rows_with(it => it.case_and_author, key).get((file.id, other)) is not none
    }
  }

  prove every other: (Text, Text) {
    if db.answers.rows_with(it => it.case_and_author, key).get(other) is not none {
      not (found < other)
    }
  }

  prove facts.is_latest_by(db, file.id, found.1, person_id)
  has_ended = db.ended_answers.has(found) or db.disabled.has(person_id) or not given.fits(file.case)
  Latest { id: found.1, given, has_ended }
}

// These three give each row with its id.
pub fn newest_answers(db: State, file: CaseFile, count: Int) -> List<(Text, Answer)> {
  db.answers.all()
    .under(file.id)
    .reversed()
    .limit(count)
    .map(row => (row.key().1, file.read(row.value())))
}

pub fn newest_changes(db: State, file: CaseFile, count: Int) -> List<(Text, Change)> {
  rows = db.deadline_changes.all().under(file.id).reversed().limit(count)
  rows.map(row => (row.key().1, file.read(row.value())))
}

pub fn newest_follow_ups(db: State, file: CaseFile, count: Int) -> List<(Text, FollowUp)> {
  rows = db.follow_ups.all().under(file.id).reversed().limit(count)
  rows.map(row => (row.key().1, file.read(row.value())))
}

pub fn holding_follow_up(db: State, file: CaseFile, today: time.Date) -> FollowUp? {
  proved require file.is_as_saved(db)
  claim (result is not none) == any id: Text { facts.holds(db, file.id, id, today) }
  claim every id: Text {
    if facts.holds(db, file.id, id, today) { result == facts.saved_follow_up(db, file.id, id) }
  }

  newest = db.follow_ups.all().under(file.id).reversed().limit(1).to_list()
  (key, stored) = try newest.first()
  made = file.read(stored)
  prove key.0 == file.id and facts.saved_follow_up(db, file.id, key.1) == made
  prove every other: Text {
    if db.follow_ups.row((file.id, other)) is not none { other <= key.1 }
  }

  prove facts.holds(db, file.id, key.1, today) == made.holds(file.case, today)
  if made.holds(file.case, today) { made } else { none }
}

// The latest answer that claimed the move, whether or not it still counts, with its id.
pub fn last_claim(db: State, file: CaseFile) -> (Text, Answer)? {
  proved require file.is_as_saved(db)
  claim every id: Text? { facts.is_last_claim(db, file.id, id) == (id == result?.0) }

  for row in db.answers.all().under(file.id).reversed() {
    invariant every id: Text {
      if facts.is_claim(db, file.id, id) { _rest.rows_left().get((file.id, id)) is not none }
    }

    given = file.read(row.value())
    prove row.key().0 == file.id and facts.saved_answer(db, file.id, row.key().1) == given
    prove every id: Text {
      if facts.is_claim(db, file.id, id) { id <= row.key().1 }
    }

    if given.move is :mine { return (row.key().1, given) }
  }

  none
}

// These are by id, in the order that they were added.
pub fn deadlines(db: State, file: CaseFile) -> Map<Text, Deadline> {
  proved require file.is_as_saved(db)
  claim every id: Text { result.get(id) == facts.saved_deadline(db, file.id, id) }
  claim every j in 0..result.size {
    every i in 0..j { result.keys()[i] < result.keys()[j] }
  }

  var found = Map<Text, Deadline>()
  for row in db.deadlines.all().under(file.id) {
    invariant every id: Text {
      found.get(id)
        == if _rest.rows_left().get((file.id, id)) is none {
          facts.saved_deadline(db, file.id, id)
        } else {
          none
        }
    }

    invariant every j in 0..found.size {
      every i in 0..j { found.keys()[i] < found.keys()[j] }
    }

    invariant every id: Text {
      every later: Text {
        if found.has(id) and _rest.rows_left().get((file.id, later)) is not none { id < later }
      }
    }

    found[row.key().1] = file.read(row.value())
  }

  found
}

pub fn deadline(db: State, file: CaseFile, id: Str) -> Deadline? {
  file.read(try db.deadlines.get((file.id, id)))
}
