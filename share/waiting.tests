const on_first: Stance = :waits_on(:first_student)
const on_second: Stance = :waits_on(:second_student)
const on_supervisor: Stance = :waits_on(:supervisor)

// The status, who is in a circle, and who is waited on without knowing it.
fn findings(
  first_student: Stance,
  second_student: Stance,
  supervisor: Stance,
) -> (Status, List<Seat>, List<Seat>) {
  stances = Stances { first_student, second_student, supervisor }
  in_circle = Seat.all.filter(seat => stances.is_in_circle(seat))
  (stances.status(), in_circle, Seat.all.filter(seat => stances.is_unaware(seat)))
}

const pair: List<Seat> = [:first_student, :second_student]
const everyone: List<Seat> = [:first_student, :second_student, :supervisor]

test "a case is moving if anyone claims the move" {
  expect findings(:mine, on_first, on_first) == (:moving, [], [])
  expect findings(:silent, :outside, :mine) == (:moving, [], [])
}

test "a moving case can still have a circle, or someone who doesn't know" {
  expect findings(on_second, on_first, :mine) == (:moving, pair, pair)
  expect findings(:mine, on_supervisor, on_first) == (:moving, [], [:supervisor])
}

test "a circle has two people or three, and not someone who only waits on it" {
  expect findings(on_second, on_first, on_first) == (:circle, pair, pair)
  expect findings(on_second, on_supervisor, on_first) == (:circle, everyone, everyone)
  expect findings(on_supervisor, on_first, on_second) == (:circle, everyone, everyone)
}

test "a chain that ends with someone who doesn't claim the move is a missed handoff" {
  expect findings(on_second, on_supervisor, each(:silent, :outside))
    == (:unaware, [], [:second_student, :supervisor])
}

test "a case is stalled if nobody has answered, or if everyone waits on an outsider" {
  expect findings(:silent, :silent, :silent) == (:silent, [], [])
  expect findings(:outside, :outside, each(:silent, :outside)) == (:outside, [], [])
}
