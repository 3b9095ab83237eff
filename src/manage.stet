// What only a director does to a case.
import calls
import server/backend { Staff, Tx }
import server/private_rows { Private }
import ./model/case { Case, Details, Team }
import ./roles
import ./state { State }

pub data Setup { details: Details, team: Team }

// Returns the new case's id.
export mutation open(_: Staff, edit db: State, edit tx: Tx, setup: Setup) -> Text {
  Setup { details, team } = setup
  check_team(tx, team, none)
  id = tx.new_id()
  db.cases.insert(id, Private(id, Case { details, team }))
  id
}

fn check_team(tx: Tx, team: Team, previous: Team?) {
  if not team.is_three_people() { fail calls.invalid("A team is three different people.") }

  if roles.misfilled_seat(tx.members, team, previous) is some(seat) {
    wanted = if seat is :supervisor { "a lawyer" } else { "a student" }
    fail calls.invalid("Choose {wanted} who is still at the clinic.", field: "team.{seat.name}")
  }
}
