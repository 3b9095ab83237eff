// These tests break each rule in rules.stet on purpose. The mutations never do, so nothing else
// would notice if a rule were weakened or removed.
import time
import ./model/answer { Move }
import ./model/case { Details, Team }
import ./model/deadline { Entry }

fn case_row(id: Str, is_open: Bool = true, second_student: Str = "ben") -> Private<Case> {
  team = Team { first_student: "ana", second_student, supervisor: "sam" }
  Private(id, Case { details: Details { title: "Ortiz" }, team, is_open })
}

fn deadline_row(case_id: Str, is_met: Bool = false) -> Private<Deadline> {
  Private(case_id, Deadline {
    entry: Entry { title: "Trial", due: time.date(Moment.epoch()) },
    is_met,
  })
}

// Returns the first rule that this edit would break. Dee is the director, and Ana, Ben and Sam
// are on two cases, whose ids are "open" and "closed". Ana has answered once, an answer on the
// closed case has ended, Ben has a name, and each case has a deadline.
fn broken_rule(user_id: Str, make_edit: fn(edit State)) -> Text? {
  var before = State {}
  before.cases.insert("open", case_row("open"))
  before.cases.insert("closed", case_row("closed", is_open: false))
  give(edit before, "ana", id: "first")
  before.ended_answers.insert(("closed", "first"), ())
  before.names.insert("ben", "Ben")
  for id in ["open", "closed"] { before.deadlines.insert((id, "trial"), deadline_row(id)) }
  role: Role = match user_id {
    "dee" => :director
    "sam" => :lawyer
    else => :student
  }

  var after = copy before, tx = saved_state.fake_tx(user_id, Moment.epoch(), role.rank())
  make_edit(edit after)
  saved_state.run_rules(before, after, edit tx)
  tx.broken_rule.map(rule => "{rule.text()}")
}

fn is_allowed(user_id: Str, make_edit: fn(edit State)) -> Bool {
  broken_rule(user_id, make_edit) is none
}

test "only a director sets a name" {
  expect is_allowed("dee", db => db.names.put("ana", "Ana"))
  expect not is_allowed(each("ana", "ben", "sam"), db => db.names.put("ana", "Ana"))
}

test "nobody is given a name that someone else has" {
  expect broken_rule("dee", db => db.names.put("dee", each("Ben", " BEN")))
    == "nobody is given a name that someone else has"
  expect is_allowed("dee", db => db.names.put("ben", "BEN"))
}

test "only a director changes or removes a name" {
  expect is_allowed("dee", db => db.names.put("ben", "Ana"))
  expect is_allowed("dee", db => db.names.remove("ben"))
  other = each("ben", "sam", "")
  expect not is_allowed(other, db => db.names.put("ben", "Ana"))
  expect not is_allowed(other, db => db.names.remove("ben"))
}

test "only a director opens or changes a case" {
  expect is_allowed("dee", db => db.cases.put("open", case_row("open", is_open: false)))
  id = each("new", "closed")
  expect broken_rule(each("ana", "sam", ""), db => db.cases.put(id, case_row(id)))
    == "only a director opens or changes a case"
}

// These tests have no accounts, so nobody here is a student or a lawyer.
test "a case is given two students and a lawyer" {
  expect broken_rule("dee", db => db.cases.put("new", case_row("new")))
    == "a case is given two students and a lawyer"
  expect broken_rule("dee", db => db.cases.put("open", case_row("open", second_student: "cy")))
    == "a case is given two students and a lawyer"
}

test "a case is only reopened if its seats fit" {
  expect broken_rule("dee", db => db.cases.put("closed", case_row("closed")))
    == "a case is only reopened if its seats fit"
}

test "a case is never deleted" {
  expect not is_allowed("dee", db => db.cases.remove("closed"))
  expect not is_allowed("dee", db => db.cases.put("closed", case_row("open")))
}

fn give(
  edit db: State,
  author_id: Str,
  case_id: Str = "open",
  id: Str = "new",
  move: Move = :mine,
  after: Duration = 0s,
) {
  given = Answer { author_id, move, given_at: Moment.epoch() + after }
  db.answers.put((case_id, id), Private(case_id, given))
}

test "nobody answers for someone else" {
  expect is_allowed("ana", db => give(edit db, "ana"))
  expect not is_allowed(each("ben", "sam", "dee", ""), db => give(edit db, "ana"))
}

test "an answer is never edited or removed" {
  expect not is_allowed("ana", db => give(edit db, "ana", id: "first", move: :teammate("ben")))
  expect not is_allowed(each("ana", "dee"), db => db.answers.remove(("open", "first")))
}

test "an answer is dated when it's given" {
  expect not is_allowed("ana", db => give(edit db, "ana", after: 1h))
}

test "only the people on an open case answer on it" {
  outsider = each("cy", "dee")
  expect not is_allowed(outsider, db => give(edit db, outsider))
  expect not is_allowed("ana", db => give(edit db, "ana", case_id: each("closed", "missing")))
}

test "an answer names only a teammate" {
  expect is_allowed("ana", db => give(edit db, "ana", move: :teammate("sam")))
  expect not is_allowed("ana", db => give(edit db, "ana", move: :teammate(each("ana", "cy"))))
}

test "only its team and the director change a case's deadlines, and only while it's open" {
  hearing = Deadline { entry: Entry { title: "Hearing", due: time.date(Moment.epoch()) } }
  (on_open, on_closed) = (Private("open", hearing), Private("closed", hearing))
  expect is_allowed(each("ana", "sam", "dee"), db => db.deadlines.put(("open", "1"), on_open))
  expect not is_allowed(each("cy", ""), db => db.deadlines.put(("open", "1"), on_open))
  expect not is_allowed(each("ana", "dee"), db => db.deadlines.put(("closed", "1"), on_closed))
  expect not is_allowed("ana", db => db.deadlines.put(("open", "1"), on_closed))
}

test "the same goes for marking a deadline as met, and for removing one" {
  (user_id, id) = (each("ana", "sam", "dee", "cy", ""), each("open", "closed"))
  may = id == "open" and user_id is "ana" | "sam" | "dee"
  met = deadline_row(id, is_met: true)
  expect is_allowed(user_id, db => db.deadlines.put((id, "trial"), met)) == may
  expect is_allowed(user_id, db => db.deadlines.remove((id, "trial"))) == may
}

// Ana has answered once already, and the case has one deadline.
test "a day's answers on a case are limited, and so are its deadlines" {
  answers = each(49, 50)
  expect is_allowed("ana", db => {
    for id in 0..answers { give(edit db, "ana", id: "{id}") }
  }) == (answers == 49)

  deadlines = each(999, 1000)
  expect is_allowed("dee", db => {
    for id in 0..deadlines { db.deadlines.put(("open", "{id}"), deadline_row("open")) }
  }) == (deadlines == 999)
}

// These tests have no accounts, so nobody here is disabled.
test "who is disabled is copied from the accounts" {
  expect broken_rule(each("dee", "ana", ""), db => db.disabled.put("ben", ()))
    == "who is disabled is copied from the accounts"
}

test "only a director ends an answer, and that's never undone" {
  ending = ("open", "first")
  expect is_allowed("dee", db => db.ended_answers.put(ending, ()))
  expect not is_allowed(each("ana", "sam", ""), db => db.ended_answers.put(ending, ()))
  expect not is_allowed(each("ana", "dee"), db => db.ended_answers.remove(("closed", "first")))
}

test "an invitation is from the director who sends it" {
  expect is_allowed("dee", db => db.invitations.put("eve", Invitation { sender_id: "dee" }))
  expect not is_allowed("dee", db => db.invitations.put("eve", Invitation { sender_id: "dan" }))
  other = each("ana", "sam", "")
  expect not is_allowed(other, db => db.invitations.put("eve", Invitation { sender_id: other }))
}
