// These tests break each rule in rules.stet on purpose, in its order. The mutations never do, so
// nothing else would notice if a rule were weakened or removed.
import time
import ./model/answer { Move }
import ./model/case { Details, Team }
import ./model/deadline { Action, Entry }

fn case_row(id: Str, is_open: Bool = true, second_student: Str = "ben") -> Private<Case> {
  team = Team { first_student: "ana", second_student, supervisor: "sam" }
  Private(id, Case {
    details: Details { title: "Ortiz" },
    team,
    is_open,
    times_closed: if is_open { 0 } else { 1 },
  })
}

// Ana, Ben and Sam are on two cases, whose ids are "open" and "closed". Ana has answered once, an
// answer on the closed case has ended, Ben has a name, and each case has a deadline that Sam added.
fn saved_clinic() -> State {
  var db = State {}
  db.cases.insert("open", case_row("open"))
  db.cases.insert("closed", case_row("closed", is_open: false))
  give(edit db, "ana", id: "first")
  db.ended_answers.insert(("closed", "first"), ())
  db.names.insert("ben", "Ben")
  for id in ["open", "closed"] { add_deadline(edit db, "sam", id, "trial") }
  db
}

// Returns the first rule that this edit would break. Dee is the director.
fn broken_rule(user_id: Str, make_edit: fn(edit State)) -> Text? {
  broken_rule_from(saved_clinic(), user_id, make_edit)
}

fn broken_rule_from(before: State, user_id: Str, make_edit: fn(edit State)) -> Text? {
  role: Role = match user_id {
    "dee" => :director
    "sam" => :lawyer
    else => :student
  }

  var after = copy before, tx = saved_state.fake_tx(user_id, Moment.epoch(), role.rank())
  make_edit(edit after)
  saved_state.run_rules(before, after, edit tx)
  tx.broken_rule.map(rule => "{rule.text()}")
}

fn is_allowed(user_id: Str, make_edit: fn(edit State)) -> Bool {
  broken_rule(user_id, make_edit) is none
}

// ## People

test "only a director sets a name" {
  expect is_allowed("dee", db => db.names.put("ana", "Ana"))
  expect not is_allowed(each("ana", "ben", "sam"), db => db.names.put("ana", "Ana"))
}

test "only a director changes or removes a name" {
  expect is_allowed("dee", db => db.names.put("ben", "Ana"))
  expect is_allowed("dee", db => db.names.remove("ben"))
  other = each("ben", "sam", "")
  expect not is_allowed(other, db => db.names.put("ben", "Ana"))
  expect not is_allowed(other, db => db.names.remove("ben"))
}

test "nobody is given a name that someone else has" {
  expect broken_rule("dee", db => db.names.put("dee", each("Ben", " BEN")))
    == "nobody is given a name that someone else has"
  expect is_allowed("dee", db => db.names.put("ben", "BEN"))
}

// These tests have no accounts, so nobody here is disabled.
test "who is disabled is copied from the accounts" {
  expect broken_rule(each("dee", "ana", ""), db => db.disabled.put("ben", ()))
    == "who is disabled is copied from the accounts"
}

fn invite_eve(edit db: State, sender_id: Str, sent_at: Moment? = Moment.epoch()) {
  db.invitations.put("eve", Invitation { sender_id, sent_at })
}

test "an invitation is from the director who sends it" {
  expect is_allowed("dee", db => invite_eve(edit db, "dee"))
  expect not is_allowed("dee", db => invite_eve(edit db, "dan"))
  other = each("ana", "sam", "")
  expect not is_allowed(other, db => invite_eve(edit db, other))
}

test "an invitation is dated when it's sent" {
  sent_at = each(none, some(Moment.epoch() + 1ms))
  expect broken_rule("dee", db => invite_eve(edit db, "dee", sent_at))
    == "an invitation is dated when it's sent"
}

// ## Cases

test "only a director opens or changes a case" {
  expect is_allowed("dee", db => db.cases.put("open", case_row("open", is_open: false)))
  id = each("new", "closed")
  expect broken_rule(each("ana", "sam", ""), db => db.cases.put(id, case_row(id)))
    == "only a director opens or changes a case"
}

test "a case is never deleted" {
  expect not is_allowed("dee", db => db.cases.remove("closed"))
  expect not is_allowed("dee", db => db.cases.put("closed", case_row("open")))
}

// These tests have no accounts, so nobody here is a student or a lawyer.
test "a case is given two students and a lawyer" {
  expect broken_rule("dee", db => db.cases.put("new", case_row("new")))
    == "a case is given two students and a lawyer"
  expect broken_rule("dee", db => db.cases.put("open", case_row("open", second_student: "cy")))
    == "a case is given two students and a lawyer"
}

test "a case is only reopened if its seats fit" {
  expect broken_rule("dee", db => db.cases.put("closed", case_row("closed")))
    == "a case is only reopened if its seats fit"
}

test "a case counts its closings" {
  saved = saved_case(saved_clinic(), "open") else panic("it's saved")
  (is_open, times_closed) = (each(true, false), each(0..3))
  changed = Private("open", Case { ..saved, is_open, times_closed })
  expect is_allowed("dee", db => db.cases.put("open", changed))
    == (times_closed == if is_open { 0 } else { 1 })
}

// ## Answers

fn give(
  edit db: State,
  author_id: Str,
  case_id: Str = "open",
  id: Str = "new",
  move: Move = :mine,
  after: Duration = 0s,
) {
  given = Answer { author_id, move, given_at: Moment.epoch() + after }
  db.answers.put((case_id, id), Private(case_id, given))
}

test "an answer is never edited or removed" {
  expect not is_allowed("ana", db => give(edit db, "ana", id: "first", move: :teammate("ben")))
  expect not is_allowed(each("ana", "dee"), db => db.answers.remove(("open", "first")))
}

test "nobody answers for someone else" {
  expect is_allowed("ana", db => give(edit db, "ana"))
  expect not is_allowed(each("ben", "sam", "dee", ""), db => give(edit db, "ana"))
}

test "an answer is dated when it's given" {
  expect not is_allowed("ana", db => give(edit db, "ana", after: 1h))
}

test "only the people on an open case answer on it" {
  outsider = each("cy", "dee")
  expect not is_allowed(outsider, db => give(edit db, outsider))
  expect not is_allowed("ana", db => give(edit db, "ana", case_id: each("closed", "missing")))
}

test "an answer names only a teammate" {
  expect is_allowed("ana", db => give(edit db, "ana", move: :teammate("sam")))
  expect not is_allowed("ana", db => give(edit db, "ana", move: :teammate(each("ana", "cy"))))
}

// Ana has answered once already.
test "a day's answers on a case are limited" {
  answers = each(49, 50)
  expect is_allowed("ana", db => {
    for id in 0..answers { give(edit db, "ana", id: "{id}") }
  }) == (answers == 49)
}

test "only a director ends an answer, and that's never undone" {
  ending = ("open", "first")
  expect is_allowed("dee", db => db.ended_answers.put(ending, ()))
  expect not is_allowed(each("ana", "sam", ""), db => db.ended_answers.put(ending, ()))
  expect not is_allowed(each("ana", "dee"), db => db.ended_answers.remove(("closed", "first")))
}

// ## Deadlines

const trial = Entry { title: "Trial", due: time.date(Moment.epoch()) }

fn deadline_row(case_id: Str, is_met: Bool = false, entry: Entry = trial) -> Private<Deadline> {
  Private(case_id, Deadline { entry, is_met })
}

fn record(
  edit db: State,
  author_id: Str,
  case_id: Str,
  deadline_id: Str,
  action: Action,
  after: Duration = 0s,
) {
  made = Change { author_id, deadline_id, action, made_at: Moment.epoch() + after }
  db.deadline_changes.insert((case_id, "{db.deadline_changes.size()}"), Private(case_id, made))
}

fn add_deadline(edit db: State, author_id: Str, case_id: Str, id: Str) {
  db.deadlines.put((case_id, id), deadline_row(case_id))
  record(edit db, author_id, case_id, id, :added(trial))
}

test "only its team and the director change a case's deadlines, and only while it's open" {
  (user_id, id) = (each("ana", "sam", "dee", "cy", ""), each("open", "closed"))
  may = id == "open" and user_id is "ana" | "sam" | "dee"
  expect is_allowed(user_id, db => add_deadline(edit db, user_id, id, "1")) == may
  expect broken_rule("ana", db => db.deadlines.put(("open", "1"), deadline_row("closed")))
    == "only its team and the director change a case's deadlines, and only while it's open"
}

test "the same goes for marking a deadline as met, and for removing one" {
  (user_id, id) = (each("ana", "sam", "dee", "cy", ""), each("open", "closed"))
  may = id == "open" and user_id is "ana" | "sam" | "dee"
  expect is_allowed(user_id, db => {
    db.deadlines.put((id, "trial"), deadline_row(id, is_met: true))
    record(edit db, user_id, id, "trial", :marked(trial, true))
  }) == may

  expect is_allowed(user_id, db => {
    db.deadlines.remove((id, "trial"))
    record(edit db, user_id, id, "trial", :removed(trial))
  }) == may
}

// The case has one deadline already.
test "a case's deadlines are limited" {
  deadlines = each(999, 1000)
  var before = saved_clinic()
  for id in 1..deadlines { add_deadline(edit before, "sam", "open", "{id}") }
  adding = broken_rule_from(before, "dee", db => add_deadline(edit db, "dee", "open", "new"))
  expect (adding is none) == (deadlines == 999)
}

test "every change to a deadline is recorded" {
  rule = "every change to a deadline is recorded"
  expect broken_rule(each("ana", "dee"), db => db.deadlines.remove(("open", "trial"))) == rule
  met = deadline_row("open", is_met: true)
  expect broken_rule("ana", db => db.deadlines.put(("open", each("trial", "new")), met)) == rule
  expect broken_rule("ana", db => {
    add_deadline(edit db, "ana", "open", "new")
    db.deadlines.remove(("open", "trial"))
  }) == rule
}

test "a deadline's record is never edited or removed" {
  rule = "a deadline's record is never edited or removed"
  user_id = each("sam", "dee")
  expect broken_rule(user_id, db => db.deadline_changes.remove(("open", "0"))) == rule
  made = Change {
    author_id: "ben",
    deadline_id: "trial",
    action: :added(trial),
    made_at: Moment.epoch(),
  }

  expect broken_rule(user_id, db => db.deadline_changes.put(("open", "0"), Private("open", made)))
    == rule
}

test "a record says who did what to a deadline, and when" {
  hearing = Entry { ..trial, title: "Hearing" }
  actions: List<Action> = [
    :edited(trial, hearing),
    :edited(hearing, hearing),
    :edited(trial, trial),
    :added(hearing),
    :marked(hearing, false),
    :removed(trial),
  ]

  (author_id, action, after) = (each("ana", "ben"), each(0..6), each(0s, 1h))
  expect is_allowed("ana", db => {
    db.deadlines.put(("open", "trial"), deadline_row("open", entry: hearing))
    record(edit db, author_id, "open", "trial", actions[action], after)
  }) == (author_id == "ana" and action == 0 and after == 0s)

  expect not is_allowed("ana", db => record(edit db, "ana", "open", "trial", actions[action]))
}

test "a day's changes to a case's deadlines are limited" {
  changes = each(200, 201)
  expect is_allowed("dee", db => {
    for id in 0..changes { add_deadline(edit db, "dee", "open", "{id}") }
  }) == (changes == 200)
}

// ## Follow-ups

const called = FollowUp {
  author_id: "dee",
  note: "Called the clerk",
  look_again_on: time.date(Moment.epoch()),
  made_at: Moment.epoch(),
  covers: [],
  times_closed: 0,
}

fn follow_up(edit db: State, made: FollowUp, case_id: Str = "open") {
  db.follow_ups.put((case_id, "first"), Private(case_id, made))
}

test "a follow-up is never edited or removed" {
  rule = "a follow-up is never edited or removed"
  var before = saved_clinic()
  follow_up(edit before, called)
  expect broken_rule_from(before, "dee", db => db.follow_ups.remove(("open", "first"))) == rule
  reworded = FollowUp { ..called, note: "Wrote" }
  expect broken_rule_from(before, "dee", db => follow_up(edit db, reworded)) == rule
}

test "only a director follows up an open case, as themselves and now" {
  expect is_allowed("dee", db => follow_up(edit db, called))
  other = each("ana", "sam", "")
  expect not is_allowed(other, db => follow_up(edit db, FollowUp { ..called, author_id: other }))
  for untrue in [
    FollowUp { ..called, author_id: "dan" },
    FollowUp { ..called, made_at: Moment.epoch() + 1h },
    FollowUp { ..called, times_closed: 1 },
  ] {
    expect not is_allowed("dee", db => follow_up(edit db, untrue))
  }

  for case_id in ["closed", "missing"] {
    expect not is_allowed(
      "dee",
      db => follow_up(edit db, FollowUp { ..called, times_closed: 1 }, case_id),
    )
  }
}
