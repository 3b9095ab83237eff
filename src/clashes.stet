// Who is double-booked on the day of a deadline. Nothing is saved about that, and it only goes by
// the cases that the reader can see, since even a count would tell them that another case exists.
import time
import server/backend { User }
import ../share/seats { Seat }
import ./access { CaseFile }
import ./account { name_of }
import ./contents
import ./facts
import ./model/deadline { Deadline, Entry }
import ./state { RowKey, State }

pub data OtherDeadline { case_id: Text, case_title: Text, id: Text, entry: Entry }

// This person has `count` other deadlines that day, of which `named` has the first few.
pub data Warning { key person_id: Text, name: Text, count: Int, named: List<OtherDeadline> }

const max_named = 3

// What someone has ahead of them on their other cases, by day.
pub type Diary { person_id: Text, name: Text, days: Map<time.Date, List<OtherDeadline>> }

// One for each person on the case, in the order of their seats. A closed case has none.
pub fn diaries(db: State, user: User, file: CaseFile, today: time.Date) -> List<Diary> {
  proved require file.is_as_saved(db)
  claim are_diaries(result, db, user, file.id, today)

  if not file.case.is_open { return [] }
  others = other_open_files(db, user, file.id)
  Seat.all.map(seat => {
    person_id = file.case.team.at(seat)
    theirs = all_ahead(db, others.filter(it => it.case.team.has(person_id)), today)
    prove every it: OtherDeadline {
      theirs.has(it) == it.is_booking(db, user, file.id, person_id, today)
    }

    found = Diary { person_id, name: name_of(db, person_id), days: by_day(theirs) }
    prove found.is_true(db, user, file.id, today)
    found
  })
}

fn other_open_files(db: State, user: User, case_id: Text) -> List<CaseFile> {
  claim access.are_as_saved(db, result) and every id: Text {
    (any file in result { file.id == id })
      == (id != case_id and facts.is_open(db, id) and facts.may_see(db, user, id))
  }

  access.visible_files(db, user).filter(it => it.case.is_open and it.id != case_id)
}

fn by_day(all: [OtherDeadline]) -> Map<time.Date, List<OtherDeadline>> {
  proved require is_in_order(all)
  claim every it in all { result.has(it.entry.due) }
  claim every day: time.Date {
    if result.get(day) is some(group) {
      group.size > 0
        and is_in_order(group)
        and every it: OtherDeadline { group.has(it) == (all.has(it) and it.entry.due == day) }
    }
  }

  all.group_by(it => it.entry.due)
}

fn all_ahead(db: State, files: [CaseFile], today: time.Date) -> List<OtherDeadline> {
  proved require access.are_as_saved(db, files)
  claim is_in_order(result) and every it: OtherDeadline {
    result.has(it) == (it.is_ahead(db, today) and any file in files { file.id == it.case_id })
  }

  files.flat_map(it => ahead_on(db, it, today))
}

fn ahead_on(db: State, file: CaseFile, today: time.Date) -> List<OtherDeadline> {
  proved require file.is_as_saved(db)
  claim is_in_order(result) and every it: OtherDeadline {
    result.has(it) == (it.is_ahead(db, today) and it.case_id == file.id)
  }

  saved = contents.deadlines(db, file)
  saved.keys().filter_map(id => {
    found = try saved.get(id)
    if not found.is_ahead(today) { return none }
    OtherDeadline { case_id: file.id, case_title: file.case.details.title, id, entry: found.entry }
  })
}

// `team` has the diaries of the deadline's case.
pub fn warnings(team: [Diary], deadline: Deadline) -> List<Warning> {
  if deadline.is_met { return [] }
  team.filter_map(it => it.warning(deadline.entry.due))
}

fn Diary.warning(self, day: time.Date) -> Warning? {
  others = try @days.get(day)
  named = others[..min(others.size, max_named)]
  Warning { person_id: @person_id, name: @name, count: others.size, named }
}

// ## What the claims say

// Whether a deadline has one warning for each person who is double-booked, as far as the reader may
// know, and no other. They're in the order of their seats.
pub spec fn are_true(
  warnings: [Warning],
  db: State,
  reader: User,
  deadline: RowKey,
  today: time.Date,
) -> Bool {
  opaque
  team = facts.saved_case(db, deadline.0)?.team else return false
  (every it in warnings { it.is_true(db, reader, deadline, today) })
    and (every person_id: Text {
      every other: OtherDeadline {
        if other.is_clash(db, reader, deadline, person_id, today) {
          any it in warnings { it.person_id == person_id }
        }
      }
    })
    and every i in 1..warnings.size {
      team.seat_of(warnings[i - 1].person_id) is some(earlier)
        and team.seat_of(warnings[i].person_id) is some(later)
        and Int(earlier) < Int(later)
    }
}

// Whether this counts each of the person's clashes once and nothing else, and names the first
// three.
spec fn Warning.is_true(self, db: State, reader: User, deadline: RowKey, today: time.Date) -> Bool {
  opaque
  any all: List<OtherDeadline> {
    (every other: OtherDeadline {
      all.has(other) == other.is_clash(db, reader, deadline, @person_id, today)
    })
      and is_in_order(all)
      and @count == all.size > 0
      and @named == all[..min(all.size, 3)]
  }
}

spec fn OtherDeadline.is_clash(
  self,
  db: State,
  reader: User,
  deadline: RowKey,
  person_id: Text,
  today: time.Date,
) -> Bool {
  facts.clash(db, deadline, (@case_id, @id), person_id, today)
    and facts.may_see(db, reader, @case_id)
    and @is_as_saved(db)
}

spec fn OtherDeadline.is_as_saved(self, db: State) -> Bool {
  facts.saved_case(db, @case_id)?.details.title == @case_title
    and facts.saved_deadline(db, @case_id, @id)?.entry == @entry
}

// The older case comes first, and within a case, the deadline that was added first.
spec fn is_in_order(others: [OtherDeadline]) -> Bool {
  every j in 0..others.size {
    every i in 0..j {
      (others[i].case_id, others[i].id) < (others[j].case_id, others[j].id)
    }
  }
}

spec fn OtherDeadline.is_ahead(self, db: State, today: time.Date) -> Bool {
  @is_as_saved(db)
    and facts.saved_deadline(db, @case_id, @id)?.is_met == false
    and @entry.due.day_number() >= today.day_number()
}

// Whether it's ahead on another open case that the person is on, and that the reader can see.
spec fn OtherDeadline.is_booking(
  self,
  db: State,
  reader: User,
  case_id: Text,
  person_id: Text,
  today: time.Date,
) -> Bool {
  @is_ahead(db, today)
    and @case_id != case_id
    and facts.is_open(db, @case_id)
    and facts.is_on_case(db, person_id, @case_id)
    and facts.may_see(db, reader, @case_id)
}

spec fn Diary.is_true(self, db: State, reader: User, case_id: Text, today: time.Date) -> Bool {
  opaque
  (every it: OtherDeadline {
    if it.is_booking(db, reader, case_id, @person_id, today) { @days.has(it.entry.due) }
  })
    and every day: time.Date {
      if @days.get(day) is some(group) {
        group.size > 0 and is_in_order(group) and every it: OtherDeadline {
          group.has(it)
            == (it.entry.due == day and it.is_booking(db, reader, case_id, @person_id, today))
        }
      }
    }
}

pub spec fn are_diaries(
  team: [Diary],
  db: State,
  reader: User,
  case_id: Text,
  today: time.Date,
) -> Bool {
  opaque
  case = facts.saved_case(db, case_id) else return false
  team.size == (if case.is_open { 3 } else { 0 }) and every i, it in team {
    it.person_id == case.team.at(Seat.all[i]) and it.is_true(db, reader, case_id, today)
  }
}

// A true diary gives a true warning, or none if its owner has no clash.
proof fn diary_decides(
  diary: Diary,
  db: State,
  reader: User,
  key: RowKey,
  saved: Deadline,
  today: time.Date,
) {
  require diary.is_true(db, reader, key.0, today)
  require facts.is_open(db, key.0) and facts.is_on_case(db, diary.person_id, key.0)
  require facts.saved_deadline(db, key.0, key.1) == saved and not saved.is_met
  claim if diary.warning(saved.entry.due) is some(it) {
    it.person_id == diary.person_id and it.is_true(db, reader, key, today)
  } else {
    every other: OtherDeadline { not other.is_clash(db, reader, key, diary.person_id, today) }
  }

  prove every other: OtherDeadline {
    other.is_clash(db, reader, key, diary.person_id, today)
      == (other.entry.due == saved.entry.due
        and other.is_booking(db, reader, key.0, diary.person_id, today))
  }
}

pub proof fn diaries_decide(
  team: [Diary],
  db: State,
  reader: User,
  key: RowKey,
  saved: Deadline,
  today: time.Date,
) {
  require are_diaries(team, db, reader, key.0, today)
  require facts.saved_deadline(db, key.0, key.1) == saved
  claim are_true(warnings(team, saved), db, reader, key, today)
  claim names_only_visible(warnings(team, saved), db, reader)

  if not saved.is_met and facts.is_open(db, key.0) {
    diary_decides(team[0], db, reader, key, saved, today)
    diary_decides(team[1], db, reader, key, saved, today)
    diary_decides(team[2], db, reader, key, saved, today)
  }
}

pub spec fn names_only_visible(warnings: [Warning], db: State, reader: User) -> Bool {
  every warning in warnings {
    every other in warning.named { facts.may_see(db, reader, other.case_id) }
  }
}
