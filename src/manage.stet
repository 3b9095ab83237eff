// What only a director does to a case.
import calls { Edit, Seen }
import server/backend { ServerZone, Staff, Tx, User }
import server/private_rows { Private }
import ../share/seats { Seat }
import ./access { CaseFile }
import ./account { name_of }
import ./calendar
import ./endings
import ./facts
import ./model/case { Case, Details, Team }
import ./model/deadline { Entry }
import ./roles
import ./state { State }
import ./summary { ShownDeadline }

pub data Setup { details: Details, team: Team }

// A case as the director saw it when they chose to close or reopen it. This has the deadlines that
// its summary names, so that they can't close a case without having been warned of those.
pub data SeenCase { id: Text, revision: Int, next_deadline: Entry?, coming_deadline: Entry? }

// This leaves out the days that are left, so that a day's passing alone changes nothing.
pub fn SeenCase.new(
  id: Str,
  revision: Int,
  next: ShownDeadline?,
  coming: ShownDeadline?,
) -> SeenCase {
  SeenCase { id, revision, next_deadline: next?.entry, coming_deadline: coming?.entry }
}

// Returns the new case's id.
export mutation open(_: Staff, edit db: State, edit tx: Tx, setup: Setup) -> Text {
  claim if succeeds {
    db.cases.differs_only_at(old db.cases, result)
      and facts.saved_case(old db, result) is none
      and facts.saved_case(db, result) is some(it)
      and it.team == setup.team
      and it.details == setup.details
      and it.is_open
  }

  Setup { details, team } = setup
  check_team(tx, team, none)
  id = tx.new_id()
  db.cases.insert(id, Private(id, Case { details, team }))
  id
}

// This works on a closed case too, so that someone can be taken off one.
export mutation update(
  director: Staff,
  edit db: State,
  edit tx: Tx,
  id: Text,
  change: Edit<Setup>,
) -> Setup {
  // The team that the director is shown is the one that can see the case from now on.
  claim if succeeds {
    db.cases.differs_only_at(old db.cases, id)
      and facts.saved_case(old db, id) is some(before)
      and facts.saved_case(db, id) is some(after)
      and after.team == result.team
      and after.details == result.details
      and after.is_open == before.is_open
      and after.times_closed == before.times_closed
  }

  file = access.file(db, User.of_staff(director), id)
  saved = file.case
  setup = change.over(Setup { details: saved.details, team: saved.team })
  check_team(tx, setup.team, saved.team)
  save(edit db, file, Case { ..saved, details: setup.details, team: setup.team })
  setup
}

export mutation set_open(
  director: Staff,
  edit db: State,
  edit tx: Tx,
  zone: ServerZone,
  seen: Seen<SeenCase>,
  is_open: Bool,
) {
  // This leaves the case's team and details alone, and every other case.
  claim if succeeds {
    db.cases.differs_only_at(old db.cases, seen.value.id)
      and facts.saved_case(db, seen.value.id) is some(after)
      and facts.saved_case(old db, seen.value.id) is some(before)
      and after.team == before.team
      and after.details == before.details
      and after.is_open == is_open
      and after.times_closed
        == before.times_closed + if before.is_open and not is_open { 1 } else { 0 }
  }

  // Nobody closes a case without having been told of the first deadline that's still to come.
  claim if succeeds {
    facts.hides_nothing_ahead(old db, seen.value.id, calendar.today(tx.now, zone), [
      seen.value.next_deadline,
      seen.value.coming_deadline,
    ])
  }

  file = access.file(db, User.of_staff(director), seen.value.id)
  (next, coming) = summary.next_and_coming(db, file, calendar.today(tx.now, zone))
  seen.check_unchanged(SeenCase(file.id, file.case.revision, next, coming))

  if is_open
      and not file.case.is_open
      and roles.misfit_seat(tx.members, file.case.team) is some(seat) {
    name = name_of(db, file.case.team.at(seat))
    fail calls.invalid(
      "{name}'s role no longer fits their seat. Edit the case to replace them first."
    )
  }

  times_closed = file.case.times_closed + if file.case.is_open and not is_open { 1 } else { 0 }
  save(edit db, file, Case { ..file.case, is_open, times_closed })
}

fn save(edit db: State, file: CaseFile, changed: Case) {
  proved require file.is_as_saved(db)

  for seat in Seat.all { endings.keep_ended(edit db, file, changed.team.at(seat)) }
  db.cases.put(file.id, Private(file.id, Case { ..changed, revision: changed.revision + 1 }))
}

fn check_team(tx: Tx, team: Team, previous: Team?) {
  if not team.is_three_people() { fail calls.invalid("A team is three different people.") }

  if roles.misfilled_seat(tx.members, team, previous) is some(seat) {
    wanted = if seat is :supervisor { "a lawyer" } else { "a student" }
    fail calls.invalid("Choose {wanted} who is still at the clinic.", field: "team.{seat.name}")
  }
}
