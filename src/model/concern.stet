// What can be wrong with an open case.
import time
import /share/seats { Seat }
import /share/waiting { Stances }
import ./answer { Run }
import ./case { Team }
import ./deadline { Deadline }

// Each holds what tells it from another of its kind. A stall has the id of the case's last claim,
// so that one which follows a later claim is a new stall.
pub type Concern =
  | stalled(last_claim_id: Text?)
  | unanswered
  | unaware(person_id: Text)
  | old_claim(person_id: Text, run_id: Text)
  | overdue(deadline_id: Text, due: time.Date)
  | due_soon(deadline_id: Text, due: time.Date)

const old_claim_days = 21
const soon_days = 7

pub fn missed_handoffs(team: Team, stances: Stances) -> List<Concern> {
  claim every found: Concern {
    result.has(found) == any seat: Seat {
      stances.is_unaware(seat) and found == :unaware(team.at(seat))
    }
  }

  Seat.all.filter(seat => stances.is_unaware(seat)).map(seat => Concern.unaware(team.at(seat)))
}

// `runs` are those of the current answers.
pub fn old_claims(runs: [Run], now: Moment) -> List<Concern> {
  claim every found: Concern {
    result.has(found) == any run in runs {
      run.move is :mine
        and now - run.began_at >= 504h
        and found == :old_claim(run.author_id, run.first_id)
    }
  }

  runs
    .filter(run => run.move is :mine and run.age_in_days(now) >= old_claim_days)
    .map(run => Concern.old_claim(run.author_id, run.first_id))
}

// `deadlines` are by id. The earliest comes first.
pub fn pressing_deadlines(
  deadlines: Map<Text, Deadline>,
  is_stalled: Bool,
  today: time.Date,
) -> List<Concern> {
  claim every found: Concern {
    result.has(found) == match found {
      :overdue(id, due) =>
        is_unmet(deadlines.get(id), due) and due.day_number() < today.day_number()
      :due_soon(id, due) => is_stalled
        and is_unmet(deadlines.get(id), due)
        and 0 <= due.day_number() - today.day_number() <= 7
      else => false
    }
  }

  deadlines.keys()
    .filter_map(id => pressing(id, try deadlines.get(id), is_stalled, today))
    .sorted_by(found => if found is :overdue(_, due) | :due_soon(_, due) {
      due.day_number()
    } else {
      0
    })
}

fn pressing(id: Str, deadline: Deadline, is_stalled: Bool, today: time.Date) -> Concern? {
  if deadline.is_met { return none }
  due = deadline.entry.due
  days_left = time.days_between(today, due)
  if days_left < 0 { return :overdue(id, due) }
  if is_stalled and days_left <= soon_days { :due_soon(id, due) } else { none }
}

spec fn is_unmet(deadline: Deadline?, due: time.Date) -> Bool {
  deadline is some(it) and not it.is_met and it.entry.due == due
}
