// Who may see and do what. Queries and mutations get their rows from here, and don't test the user
// themselves.
import calls
import time
import server/backend { User }
import server/private_rows { Private, Reader }
import ../share/seats { Seat }
import ./facts
import ./model/answer { Answer, Latest, Run }
import ./model/case { Case }
import ./model/deadline { Change, Deadline, Entry }
import ./model/follow_up { FollowUp }
import ./roles { Role }
import ./state { State }

// A case that the caller may see. Only `find_file` gives one out, and nothing else can look inside
// the rows that belong to the case.
pub check CaseFile { pub readonly id: Text, pub readonly case: Case, reader: Reader }

// Only the director and the people on a case can see it, and they always can.
pub fn find_file(db: State, user: User, id: Str) -> CaseFile? {
  spec saved = db.cases.get(id)?.read(private_rows.read_as(id))
  claim (result is not none)
    == (saved is some(it) and (roles.is_director(user.role) or it.team.has(user.id)))
  claim if result is some(it) { it.id == id and it.reader.owner == id and saved == it.case }

  found = try unchecked_file(db, id)
  if roles.is_director(user.role) or found.case.team.has(user.id) { found } else { none }
}

// A stranger gets the same refusal whether or not the case exists.
pub fn file(db: State, user: User, id: Str) -> CaseFile {
  claim succeeds == facts.may_see(db, user, id)
  claim if succeeds { result.id == id and result.is_as_saved(db) }

  find_file(db, user, id) else fail calls.not_found("There's no such case, or you aren't on it.")
}

pub fn file_to_work_on(db: State, user: User, id: Str) -> CaseFile {
  found = file(db, user, id)
  if not found.case.is_open { fail calls.invalid("The director has closed this case.") }
  found
}

pub fn file_to_answer(db: State, user: User, id: Str) -> CaseFile {
  found = file_to_work_on(db, user, id)
  if not found.case.team.has(user.id) {
    fail calls.forbidden("Only the people on a case can say whose move it is.")
  }

  found
}

pub fn file_to_follow_up(db: State, user: User, id: Str) -> CaseFile {
  found = file_to_work_on(db, user, id)
  if not roles.is_director(user.role) {
    fail calls.forbidden("Only a director can record a follow-up.")
  }

  found
}

// Every case that the user may see, oldest first.
pub fn visible_files(db: State, user: User) -> List<CaseFile> {
  claim every id: Text {
    (any found in result { found.id == id }) == facts.may_see(db, user, id)
  }

  claim are_as_saved(db, result)

  if not roles.is_director(user.role) { return own_files(db, user) }
  db.cases.all().keys().filter_map(id => find_file(db, user, id))
}

// The cases that the user is on, oldest first.
pub fn own_files(db: State, user: User) -> List<CaseFile> {
  claim every id: Text {
    (any found in result { found.id == id }) == facts.is_on_case(db, user.id, id)
  }

  claim are_as_saved(db, result)

  case_ids_of(db, user.id).filter_map(id => find_file(db, user, id))
}

// Whether this role fits every seat that the person holds on an open case.
pub fn fits_open_seats(db: State, director: User, person_id: Str, role: Role) -> Bool {
  claim if succeeds { result == facts.fits_open_seats(db, person_id, role) }

  for id in case_ids_of(db, person_id) {
    held = file(db, director, id).case
    if held.is_open
        and held.team.seat_of(person_id) is some(seat)
        and not roles.fits_seat(role.rank(), seat) {
      return false
    }
  }

  true
}

fn case_ids_of(db: State, person_id: Text) -> List<Text> {
  claim every id: Text {
    if facts.is_on_case(db, person_id, id) { result.has(id) }
  }

  claim every id in result {
    if facts.saved_case(db, id) is some(it) { it.team.has(person_id) }
  }

  claim every j in 0..result.size {
    every i in 0..j { result[i] < result[j] }
  }

  db.cases.all_with_key(it => it.member, person_id).keys()
}

pub spec fn CaseFile.is_as_saved(self, db: State) -> Bool {
  @reader.owner == @id and facts.saved_case(db, @id) == @case
}

// Each file has its case as it's saved, and they're in the order that they were opened.
pub spec fn are_as_saved(db: State, files: [CaseFile]) -> Bool {
  (every found in files { found.is_as_saved(db) }) and every j in 0..files.size {
    every i in 0..j { files[i].id < files[j].id }
  }
}

// This is for the morning's reminders, which have no caller, so it says nothing about any one case.
pub fn has_answer_due(db: State, person_id: Str, now: Moment) -> Bool {
  claim result == any id: Text { facts.is_to_answer(db, id, person_id, now) }

  case_ids_of(db, person_id).any(id => has_answer_due_on(db, id, person_id, now))
}

fn has_answer_due_on(db: State, id: Text, person_id: Str, now: Moment) -> Bool {
  claim result == facts.is_to_answer(db, id, person_id, now)

  found = unchecked_file(db, id) else return false
  answers = found.latest_answers(db)
  due = answer.due(found.case.team, answers, now)
  proof facts.latest_answers_decide(db, id, found.case.team, answers, now)
  found.case.is_open and due.any(seat => found.case.team.at(seat) == person_id)
}

fn unchecked_file(db: State, id: Str) -> CaseFile? {
  reader = private_rows.read_as(id)
  stored = try db.cases.get(id)
  found = copy try stored.read(reader)
  CaseFile { id, case: found, reader }
}

// ## What's in a file

fn CaseFile.read<T: Copy + Owned>(self, stored: Private<T>) -> T {
  stored.read(@reader) else panic("the rules keep each row under its own case")
}

// The latest answer of each person who is on the case now.
pub fn CaseFile.latest_answers(self, db: State) -> List<Latest> {
  proved require @is_as_saved(db)
  claim every seat: Seat {
    facts.is_latest_answer(
      db,
      @id,
      @case.team.at(seat),
      answer.latest_by(result, @case.team.at(seat)),
    )
  }

  Seat.all.filter_map(seat => @latest_answer(db, @case.team.at(seat)))
}

fn CaseFile.latest_answer(self, db: State, person_id: Str) -> Latest? {
  proved require @is_as_saved(db)
  claim facts.is_latest_answer(db, @id, person_id, result)
  claim if result is some(it) { it.given.author_id == person_id }

  key: (Text, Text) = (@id, person_id)
  newest = db.answers.all_with_key(it => it.case_and_author, key).reversed().limit(1).to_list()
  (found, stored) = try newest.first()
  given = @read(stored)

  // The row is this person's, the index has all their answers, and none has a greater key.
  prove found.0 == @id
  prove facts.saved_answer(db, @id, found.1) == given
  prove given.author_id == person_id
  prove every other: Text {
    if facts.is_answer_by(db, @id, other, person_id) {
      db.answers.rows_with(it => it.case_and_author, key).get((@id, other)) is not none
    }
  }

  prove every other: (Text, Text) {
    if db.answers.rows_with(it => it.case_and_author, key).get(other) is not none {
      not (found < other)
    }
  }

  prove facts.is_latest_by(db, @id, found.1, person_id)
  has_ended = db.ended_answers.has(found) or db.disabled.has(person_id) or not given.fits(@case)
  Latest { id: found.1, given, has_ended }
}

// The run of each answer that's current.
pub fn CaseFile.current_runs(self, db: State, now: Moment) -> List<Run> {
  proved require @is_as_saved(db)
  claim every run: Run { result.has(run) == facts.is_current_run(db, @id, run, now) }

  Seat.all.filter_map(seat => @current_run(db, @case.team.at(seat), now))
}

fn CaseFile.current_run(self, db: State, person_id: Str, now: Moment) -> Run? {
  proved require @is_as_saved(db)
  claim every run: Run {
    (result == run) == (run.author_id == person_id and facts.is_current_run(db, @id, run, now))
  }

  latest = try @latest_answer(db, person_id)
  proof facts.has_one_run(db, @id, latest.given)
  if latest.counts(now) { @run_to(db, latest) } else { none }
}

// The run that ends with this answer. It began at the earliest of its dates, so that a first answer
// from a fast clock doesn't keep it young.
fn CaseFile.run_to(self, db: State, latest: Latest) -> Run {
  proved require @is_as_saved(db)
  proved require facts.is_latest_by(db, @id, latest.id, latest.given.author_id)
    and facts.as_latest(db, @id, latest.id) == latest
    and not latest.has_ended
  claim facts.is_run(db, @id, latest.given, result)

  Answer { author_id, move, given_at, .. } = latest.given
  key: (Text, Text) = (@id, author_id)
  var run = Run { author_id, move, first_id: latest.id, began_at: given_at }
  newest_first = db.answers.all_with_key(it => it.case_and_author, key).reversed()
  prove every id: Text {
    if facts.is_answer_by(db, @id, id, author_id) {
      db.answers.rows_with(it => it.case_and_author, key).get((@id, id)) is not none
    }
  }

  for row in newest_first {
    invariant facts.is_run_so_far(db, @id, latest.given, run)
    invariant every id: Text {
      if facts.is_answer_by(db, @id, id, author_id) {
        if _rest.rows_left().get((@id, id)) is none {
          run.first_id <= id
        } else {
          id <= run.first_id
        }
      }
    }

    given = @read(row.value())
    prove db.answers.rows_with(it => it.case_and_author, key).get(row.key()) is not none
    prove row.key().0 == @id
    prove facts.saved_answer(db, @id, row.key().1) == given
    prove given.author_id == author_id
    prove every id: Text {
      if facts.is_answer_by(db, @id, id, author_id) { id <= row.key().1 or run.first_id <= id }
    }

    if db.ended_answers.has(row.key()) or not given.repeats(latest.given) { return run }
    run.first_id = row.key().1
    run.began_at = min(run.began_at, given.given_at)
  }

  run
}

// If this person's latest answer has ended, no later change will bring it back.
pub fn CaseFile.keep_ended(self, edit db: State, person_id: Str) {
  proved require @is_as_saved(db)

  if @latest_answer(db, person_id) is some(latest) and latest.has_ended {
    db.ended_answers.put((@id, latest.id), ())
  }
}

// The same, on each case that the person is on.
pub fn keep_all_ended(edit db: State, director: User, person_id: Str) {
  claim if succeeds {
    facts.has_kept_ended(old db, db, person_id, case_ids_of(old db, person_id))
  }

  case_ids = case_ids_of(db, person_id)
  for done, id in case_ids {
    invariant facts.has_kept_ended(old db, db, person_id, case_ids[..done])

    file(db, director, id).keep_ended(edit db, person_id)
  }
}

// These three give each row with its id.
pub fn CaseFile.newest_answers(self, db: State, count: Int) -> List<(Text, Answer)> {
  db.answers.all().under(@id).reversed().limit(count).map(row => (row.key().1, @read(row.value())))
}

pub fn CaseFile.newest_changes(self, db: State, count: Int) -> List<(Text, Change)> {
  rows = db.deadline_changes.all().under(@id).reversed().limit(count)
  rows.map(row => (row.key().1, @read(row.value())))
}

pub fn CaseFile.newest_follow_ups(self, db: State, count: Int) -> List<(Text, FollowUp)> {
  rows = db.follow_ups.all().under(@id).reversed().limit(count)
  rows.map(row => (row.key().1, @read(row.value())))
}

pub fn CaseFile.holding_follow_up(self, db: State, today: time.Date) -> FollowUp? {
  proved require @is_as_saved(db)
  claim (result is not none) == any id: Text { facts.holds(db, @id, id, today) }
  claim every id: Text {
    if facts.holds(db, @id, id, today) { result == facts.saved_follow_up(db, @id, id) }
  }

  newest = db.follow_ups.all().under(@id).reversed().limit(1).to_list()
  (key, stored) = try newest.first()
  made = @read(stored)
  prove key.0 == @id and facts.saved_follow_up(db, @id, key.1) == made
  prove every other: Text {
    if db.follow_ups.row((@id, other)) is not none { other <= key.1 }
  }

  prove facts.holds(db, @id, key.1, today) == made.holds(@case, today)
  if made.holds(@case, today) { made } else { none }
}

// The latest answer that claimed the move, whether or not it still counts, with its id.
pub fn CaseFile.last_claim(self, db: State) -> (Text, Answer)? {
  proved require @is_as_saved(db)
  claim every id: Text? { facts.is_last_claim(db, @id, id) == (id == result?.0) }

  for row in db.answers.all().under(@id).reversed() {
    invariant every id: Text {
      if facts.is_claim(db, @id, id) { _rest.rows_left().get((@id, id)) is not none }
    }

    given = @read(row.value())
    prove row.key().0 == @id and facts.saved_answer(db, @id, row.key().1) == given
    prove every id: Text {
      if facts.is_claim(db, @id, id) { id <= row.key().1 }
    }

    if given.move is :mine { return (row.key().1, given) }
  }

  none
}

// These are by id, in the order that they were added.
pub fn CaseFile.deadlines(self, db: State) -> Map<Text, Deadline> {
  proved require @is_as_saved(db)
  claim every id: Text { result.get(id) == facts.saved_deadline(db, @id, id) }
  claim every j in 0..result.size {
    every i in 0..j { result.keys()[i] < result.keys()[j] }
  }

  var found = Map<Text, Deadline>()
  for row in db.deadlines.all().under(@id) {
    invariant every id: Text {
      found.get(id)
        == if _rest.rows_left().get((@id, id)) is none {
          facts.saved_deadline(db, @id, id)
        } else {
          none
        }
    }

    invariant every j in 0..found.size {
      every i in 0..j { found.keys()[i] < found.keys()[j] }
    }

    invariant every id: Text {
      every later: Text {
        if found.has(id) and _rest.rows_left().get((@id, later)) is not none { id < later }
      }
    }

    found[row.key().1] = @read(row.value())
  }

  found
}

pub fn CaseFile.deadline(self, db: State, id: Str) -> Deadline? {
  @read(try db.deadlines.get((@id, id)))
}

// Returns the next deadline, and then the one that's coming if the case is open and the next is
// overdue.
pub fn CaseFile.next_and_coming(self, db: State, today: time.Date) -> (Entry?, Entry?) {
  proved require @is_as_saved(db)
  claim facts.is_next_deadline(db, @id, result.0)
  claim facts.is_coming_deadline(db, @id, today, result.1)
  claim facts.hides_nothing_coming(db, @id, today, [result.0, result.1])

  saved = @deadlines(db)
  next = deadline.next(saved.values())?.entry
  is_behind = @case.is_open and next is some(it) and it.due.day_number() < today.day_number()
  (next, if is_behind { deadline.coming(saved, today).map(id => saved[id].entry) } else { none })
}
