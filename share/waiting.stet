// Follows a team's answers, to find whether their case is moving and who is stuck waiting. The
// server and the page both use this, so a list and a drawing can't disagree.
import ./seats { Seat }

// What one person says about the next move. They're `silent` if they have no current answer.
pub type Stance = silent | mine | waits_on(Seat) | outside

pub data Stances { first_student: Stance, second_student: Stance, supervisor: Stance }

// Either a case is moving, or this is the most pressing reason that it's stalled.
pub table Status | label: Str {
  circle         | "Circle of waiting"
  unaware        | "Missed handoff"
  silent         | "No current answers"
  outside        | "Waiting outside"
  moving         | "Moving"
}

pub fn Stances.at(self, seat: Seat) -> Stance {
  match seat {
    :first_student => @first_student
    :second_student => @second_student
    :supervisor => @supervisor
  }
}

pub fn Stances.who_says(self, stance: Stance) -> List<Seat> {
  claim every seat: Seat { result.has(seat) == (@at(seat) == stance) }

  Seat.all.filter(seat => @at(seat) == stance)
}

fn Stances.anyone_says(self, stance: Stance) -> Bool { Seat.all.any(seat => @at(seat) == stance) }

// Whether following the answers from this person leads back to them.
pub fn Stances.is_in_circle(self, seat: Seat) -> Bool {
  claim result == any second: Seat {
    @at(seat) == :waits_on(second)
      and (@at(second) == :waits_on(seat) or any third: Seat {
        @at(second) == :waits_on(third) and @at(third) == :waits_on(seat)
      })
  }

  // The board relies on this to list a moving case that has a circle.
  claim if result { @is_unaware(seat) }

  :waits_on(second) = @at(seat) else return false
  :waits_on(third) = @at(second) else return false
  third == seat or @at(third) == :waits_on(seat)
}

// Whether this person is being waited on without knowing it.
pub fn Stances.is_unaware(self, seat: Seat) -> Bool {
  claim result == (@at(seat) != :mine and any other: Seat { @at(other) == :waits_on(seat) })

  @at(seat) != :mine and @anyone_says(:waits_on(seat))
}

pub fn Stances.status(self) -> Status {
  claim (result is :moving) == any seat: Seat { @at(seat) == :mine }
  claim (result is :silent) == every seat: Seat { @at(seat) == :silent }
  claim (result is :circle) == (result is not :moving and any seat: Seat { @is_in_circle(seat) })

  // An outsider is never blamed while someone is waiting on a teammate.
  claim if result is :outside {
    every seat: Seat { @at(seat) is :outside | :silent }
  }

  // If everyone is waiting on a teammate, that never goes unnoticed.
  claim if every seat: Seat { @at(seat) is :waits_on(_) } { result is :circle }

  if @anyone_says(:mine) { return :moving }
  if Seat.all.any(seat => @is_in_circle(seat)) { return :circle }
  if Seat.all.any(seat => @is_unaware(seat)) { return :unaware }
  if @anyone_says(:outside) { :outside } else { :silent }
}
