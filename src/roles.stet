// Each account has one role, which is saved as its rank (`user.role`). An export that takes `Staff`
// in place of `User` refuses anyone but a director.
import server/members { Member, Members }
import ../share/seats { Seat }
import ./model/case { Team }

pub type Role = student | lawyer | director

// The gap is for roles that are added later, since a saved rank can't change its meaning.
pub table Role.rank(self) -> Int {
  :student  => 0
  :lawyer   => 1
  :director => 5
}

pub fn with_rank(rank: Int) -> Role {
  Role.all.filter(role => role.rank() <= rank).max_by(role => role.rank()) else :student
}

pub fn is_director(rank: Int) -> Bool { rank >= Role.director.rank() }

claim every role: Role { is_director(role.rank()) == (role is :director) }

pub fn is_disabled(accounts: Members, id: Str) -> Bool { accounts.get(id)?.disabled == true }

// A director is a lawyer too, and may supervise.
pub fn fits_seat(rank: Int, seat: Seat) -> Bool {
  (rank >= Role.lawyer.rank()) == (seat is :supervisor)
}

// The first seat whose holder's role doesn't fit it. Being disabled makes no difference to that.
pub fn misfit_seat(accounts: Members, team: Team) -> Seat? {
  claim (result is none) == every seat: Seat { has_role_for(accounts.get(team.at(seat)), seat) }

  Seat.all.first_where(
    seat => not (accounts.get(team.at(seat)) is some(it) and fits_seat(it.role, seat))
  )
}

// Whether an account may be given a seat on a case.
fn may_sit(account: Member?, seat: Seat) -> Bool {
  member = account else return false
  not member.disabled and fits_seat(member.role, seat)
}

// The first seat that `team` gives to someone who may not have it. Whoever keeps their seat isn't
// checked again, so a case can still be edited if they're disabled or a misfit.
pub fn misfilled_seat(accounts: Members, team: Team, previous: Team?) -> Seat? {
  // Nothing that happens to its team's accounts stops a case from being edited or closed.
  claim if previous is some(it) and it == team { result is none }

  Seat.all.first_where(seat => {
    is_kept = previous is some(it) and it.at(seat) == team.at(seat)
    not is_kept and not may_sit(accounts.get(team.at(seat)), seat)
  })
}

// The mutations and the rule about seats both call `misfilled_seat`, so they'd share its mistakes.
pub proof fn seats_go_by_role(accounts: Members, team: Team, previous: Team?) {
  claim (misfilled_seat(accounts, team, previous) is none) == every seat: Seat {
    (previous is some(it) and it.at(seat) == team.at(seat))
      or (has_role_for(accounts.get(team.at(seat)), seat)
        and accounts.get(team.at(seat))?.disabled == false)
  }
}

spec fn has_role_for(account: Member?, seat: Seat) -> Bool {
  account is some(it) and match seat {
    :first_student | :second_student => it.role <= Role.student.rank()
    :supervisor => it.role > Role.student.rank()
  }
}
