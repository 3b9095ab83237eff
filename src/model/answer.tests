const team = Team { first_student: "ana", second_student: "ben", supervisor: "sam" }

fn said(author_id: Str, move: Move, after: Duration = 0s) -> Latest {
  Latest { id: "", given: Answer { author_id, move, given_at: Moment.epoch() + after } }
}

fn is_moving(answers: [Latest], after: Duration) -> Bool {
  stances(team, answers, Moment.epoch() + after).status() is :moving
}

test "a claim counts for a week, and not a moment longer" {
  expect is_moving([said("ana", :mine)], 168h - 1ms)
  expect not is_moving([said("ana", :mine)], 168h)
}

test "a newer answer replaces its author's claim, even in the same instant, and nobody else's" {
  expect not is_moving([said("ana", :mine), said("ana", :outsider(:court))], 1h)
  expect is_moving([said("ana", :mine), said("ben", :outsider(:court), after: 1m)], 1h)
}

test "an answer counts even if the clock has since been set back" {
  expect is_moving([said("ana", :mine, after: 1h)], 0s)
}

test "an answer that's dated more than an hour ahead doesn't count, and is due again" {
  answers = [said("ana", :mine, after: each(1h + 1ms, 24h, 365 * 24h))]
  expect not is_moving(answers, 0s) and due(team, answers, Moment.epoch()).has(:first_student)
}

test "an answer by someone who has left the case doesn't count, and nor does one that names them" {
  answers = [said("cy", :mine), said("ana", :teammate("cy"))]
  expect stances(team, answers, Moment.epoch()).status() is :silent
}
