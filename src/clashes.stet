// Who is double-booked on the day of a deadline. Nothing is saved about that, and it only goes by
// the cases that the reader can see, since even a count would tell them that another case exists.
import time
import server/backend { User }
import ../share/seats { Seat }
import ./access { CaseFile }
import ./account { name_of }
import ./model/deadline { Deadline, Entry }
import ./state { State }

pub data OtherDeadline { case_id: Text, case_title: Text, id: Text, entry: Entry }

// This person has `count` other deadlines that day, of which `named` has the first few.
pub data Warning { key person_id: Text, name: Text, count: Int, named: List<OtherDeadline> }

const max_named = 3

// What someone has coming on their other cases. Each day has the older case first, and within a
// case, the deadline that was added first.
pub type Diary { person_id: Text, name: Text, days: Map<time.Date, List<OtherDeadline>> }

// One for each person on the case, in the order of their seats. A closed case has none.
pub fn diaries(db: State, user: User, file: CaseFile, today: time.Date) -> List<Diary> {
  if not file.case.is_open { return [] }
  others = access.visible_files(db, user).filter(it => it.case.is_open and it.id != file.id)
  Seat.all.map(seat => diary(db, others, file.case.team.at(seat), today))
}

fn diary(db: State, others: [CaseFile], person_id: Str, today: time.Date) -> Diary {
  theirs = others.filter(it => it.case.team.has(person_id)).flat_map(it => coming(db, it, today))
  Diary { person_id, name: name_of(db, person_id), days: theirs.group_by(it => it.entry.due) }
}

fn coming(db: State, file: CaseFile, today: time.Date) -> List<OtherDeadline> {
  var found = List<OtherDeadline>()
  for id, saved in file.deadlines(db) {
    if saved.is_met or saved.entry.due < today { continue }
    found.push(OtherDeadline {
      case_id: file.id,
      case_title: file.case.details.title,
      id,
      entry: saved.entry,
    })
  }

  found
}

// `team` has the diaries of the deadline's case.
pub fn warnings(team: [Diary], deadline: Deadline) -> List<Warning> {
  if deadline.is_met { return [] }
  team.filter_map(it => it.warning(deadline.entry.due))
}

fn Diary.warning(self, day: time.Date) -> Warning? {
  others = try @days.get(day)
  named = others[..min(others.size, max_named)]
  Warning { person_id: @person_id, name: @name, count: others.size, named }
}
