// Each account has one role, which is saved as its rank (`user.role`). An export that takes `Staff`
// in place of `User` refuses anyone but a director.
import server/members { Member, Members }
import ../share/seats { Seat }
import ./model/case { Team }

pub type Role = student | lawyer | director

// The gap is for roles that are added later, since a saved rank can't change its meaning.
pub table Role.rank(self) -> Int {
  :student  => 0
  :lawyer   => 1
  :director => 5
}

pub fn with_rank(rank: Int) -> Role {
  Role.all.filter(role => role.rank() <= rank).max_by(role => role.rank()) else :student
}

pub fn is_director(rank: Int) -> Bool { rank >= Role.director.rank() }

claim every role: Role { is_director(role.rank()) == (role is :director) }

pub fn is_disabled(accounts: Members, id: Str) -> Bool { accounts.get(id)?.disabled == true }

// Whether an account may be given a seat on a case. A director is a lawyer too, and may supervise.
fn may_sit(account: Member?, seat: Seat) -> Bool {
  member = account else return false
  not member.disabled and (member.role >= Role.lawyer.rank()) == (seat is :supervisor)
}

// The first seat that `team` gives to someone who may not have it. Whoever keeps their seat isn't
// checked again, so a case can still be edited after their role has changed.
pub fn misfilled_seat(accounts: Members, team: Team, previous: Team?) -> Seat? {
  // Nothing that happens to its team's accounts stops a case from being edited or closed.
  claim if previous is some(it) and it == team { result is none }

  Seat.all.first_where(seat => {
    is_kept = previous is some(it) and it.at(seat) == team.at(seat)
    not is_kept and not may_sit(accounts.get(team.at(seat)), seat)
  })
}

// The mutations and the rule about seats both call `misfilled_seat`, so they'd share its mistakes.
pub proof fn seats_go_by_role(accounts: Members, team: Team, previous: Team?) {
  claim (misfilled_seat(accounts, team, previous) is none) == every seat: Seat {
    (previous is some(it) and it.at(seat) == team.at(seat))
      or fits(accounts.get(team.at(seat)), seat)
  }
}

spec fn fits(account: Member?, seat: Seat) -> Bool {
  account is some(it) and not it.disabled and match seat {
    :first_student | :second_student => it.role <= Role.student.rank()
    :supervisor => it.role > Role.student.rank()
  }
}
