// These tests break each rule in rules.stet on purpose. The mutations never do, so nothing else
// would notice if a rule were weakened or removed.
import ./model/case { Details, Team }

fn case_row(id: Str, is_open: Bool = true) -> Private<Case> {
  team = Team { first_student: "ana", second_student: "ben", supervisor: "sam" }
  Private(id, Case { details: Details { title: "Ortiz" }, team, is_open })
}

// Returns whether the rules let `user_id` make this edit. Dee is the director, and Ana, Ben and Sam
// are on two cases, whose ids are "open" and "closed".
fn is_allowed(user_id: Str, make_edit: fn(edit State)) -> Bool {
  var before = State {}
  before.cases.insert("open", case_row("open"))
  before.cases.insert("closed", case_row("closed", is_open: false))
  role: Role = match user_id {
    "dee" => :director
    "sam" => :lawyer
    else => :student
  }

  var after = copy before, tx = saved_state.fake_tx(user_id, Moment.epoch(), role.rank())
  make_edit(edit after)
  saved_state.run_rules(before, after, edit tx)
  tx.broken_rule is none
}

test "only a director sets someone else's name" {
  expect is_allowed(each("ana", "dee"), db => db.names.put("ana", "Ana"))
  expect not is_allowed(each("ben", "sam"), db => db.names.put("ana", "Ana"))
}

test "only a director opens or changes a case" {
  id = each("new", "closed")
  expect is_allowed("dee", db => db.cases.put(id, case_row(id)))
  expect not is_allowed(each("ana", "sam", ""), db => db.cases.put(id, case_row(id)))
}

test "a case is never deleted" {
  expect not is_allowed("dee", db => db.cases.remove("closed"))
  expect not is_allowed("dee", db => db.cases.put("closed", case_row("open")))
}
