// A case, and the team that works on it. A form shows the message that follows each `where`.
import /share/seats { Seat }

pub type Title = Text
  where not it.is_blank() and it.char_count() <= 100, "Enter a name of up to 100 characters."

pub type Matter = Text where it.char_count() <= 200, "Keep this to 200 characters."

// `matter` says in a line what the case is about.
pub data Details { title: Title, matter: Matter = "" }

// Each field is the id of an account.
pub data Team { first_student: Text, second_student: Text, supervisor: Text }

// `revision` goes up with each change, so that a late Close can't undo a newer Reopen.
// `times_closed` goes up with each closing, so that a follow-up from before one can't hold again.
pub data Case {
  details: Details,
  team: Team,
  is_open: Bool = true,
  revision: Int = 0,
  times_closed: Int = 0,
} where team.is_three_people()

pub fn Team.at(self, seat: Seat) -> Str {
  match seat {
    :first_student => @first_student
    :second_student => @second_student
    :supervisor => @supervisor
  }
}

pub fn Team.seat_of(self, person_id: Str) -> Seat? {
  claim if result is some(seat) { @at(seat) == person_id }

  Seat.all.first_where(seat => @at(seat) == person_id)
}

pub fn Team.has(self, person_id: Str) -> Bool {
  claim result
    == (person_id == @first_student or person_id == @second_student or person_id == @supervisor)

  @seat_of(person_id) is not none
}

pub fn Team.is_three_people(self) -> Bool {
  claim result == every seat: Seat { @seat_of(@at(seat)) == seat }

  @first_student != @second_student
    and @first_student != @supervisor
    and @second_student != @supervisor
}

pub fn Team.are_teammates(self, one_id: Str, other_id: Str) -> Bool {
  claim result
    == (one_id != other_id
      and (any seat: Seat { @at(seat) == one_id })
      and any seat: Seat { @at(seat) == other_id })

  one_id != other_id and @has(one_id) and @has(other_id)
}
