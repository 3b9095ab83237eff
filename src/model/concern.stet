// What can be wrong with an open case.
import time
import /share/seats { Seat }
import /share/waiting { Stances }
import ./answer { Run }
import ./case { Team }
import ./deadline { Deadline }

// Each holds what tells it from another of its kind. A stall has the id of the case's last claim,
// so that one which follows a later claim is a new stall.
pub type Concern =
  | stalled(last_claim_id: Text?)
  | unanswered
  | unaware(person_id: Text)
  | old_claim(person_id: Text, run_id: Text)
  | overdue(deadline_id: Text, due: time.Date)
  | due_soon(deadline_id: Text, due: time.Date)

const old_claim_days = 21
const soon_days = 7

pub fn missed_handoffs(team: Team, stances: Stances) -> List<Concern> {
  Seat.all.filter(seat => stances.is_unaware(seat)).map(seat => Concern.unaware(team.at(seat)))
}

// `runs` are those of the current answers.
pub fn old_claims(runs: [Run], now: Moment) -> List<Concern> {
  runs
    .filter(run => run.move is :mine and run.age_in_days(now) >= old_claim_days)
    .map(run => Concern.old_claim(run.author_id, run.first_id))
}

// `deadlines` are by id. The earliest comes first.
pub fn pressing_deadlines(
  deadlines: Map<Text, Deadline>,
  is_stalled: Bool,
  today: time.Date,
) -> List<Concern> {
  var found = List<(Int, Concern)>()
  for id, deadline in deadlines {
    due = deadline.entry.due
    days_left = time.days_between(today, due)
    if not deadline.is_met and days_left < 0 {
      found.push((days_left, :overdue(id, due)))
    } else if not deadline.is_met and is_stalled and days_left <= soon_days {
      found.push((days_left, :due_soon(id, due)))
    }
  }

  found.sorted_by(it => it.0).map(it => copy it.1)
}
