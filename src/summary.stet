// How a case stands, as it's sent to the page.
import time
import server/backend { ServerZone }
import ../share/seats { Seat }
import ../share/waiting { Stances }
import ./access { CaseFile }
import ./account { name_of }
import ./calendar
import ./contents
import ./facts
import ./model/answer { Answer, Move, Note }
import ./model/case { Details, Team }
import ./model/deadline { Entry }
import ./model/follow_up { FollowUp }
import ./state { State }

// `teammate` is the name of whoever `move` names, if anyone.
pub data ShownAnswer {
  author: Text,
  move: Move,
  teammate: Text,
  note: Note,
  given_at: Moment,
  expires_at: Moment,
}

pub data ShownFollowUp { author: Text, note: Text, look_again_on: time.Date, made_at: Moment }

// `latest` may no longer count. The case's stances say whether it does. The key is the person and
// not their seat, since Back puts an unsaved choice back in the row that has the same key.
pub data Member { seat: Seat, key id: Text, name: Text, is_disabled: Bool, latest: ShownAnswer? }

// `days_left` is below 0 if it's overdue.
pub data ShownDeadline { entry: Entry, days_left: Int }

// `members` is in the order of their seats, and `my_seat` is none for a director who isn't on the
// case. An open case whose next deadline is overdue may have a `coming_deadline` too. `follow_up`
// is the one that holds.
pub data Summary {
  key id: Text,
  details: Details,
  team: Team,
  is_open: Bool,
  revision: Int,
  members: List<Member>,
  my_seat: Seat?,
  stances: Stances,
  due: List<Seat>,
  last_claimed_at: Moment?,
  next_deadline: ShownDeadline?,
  coming_deadline: ShownDeadline?,
  follow_up: ShownFollowUp?,
}

// Whether this agrees with the saved rows.
pub spec fn Summary.is_true(self, db: State, now: Moment, today: time.Date) -> Bool {
  opaque
  facts.saved_case(db, @id) is some(saved)
    and @details == saved.details
    and @team == saved.team
    and @is_open == saved.is_open
    and facts.is_next_deadline(db, @id, @next_deadline?.entry)
    and facts.is_coming_deadline(db, @id, today, @coming_deadline?.entry)
    and facts.hides_nothing_ahead(db, @id, today, [@next_deadline?.entry, @coming_deadline?.entry])
    and facts.are_stances(db, @id, @team, @stances, now)
    and (@stances.status() is :moving) == facts.is_claimed(db, @id, now)
    and every seat: Seat {
      @due.has(seat) == facts.is_due(db, @id, @team, @team.at(seat), now)
    }
}

pub fn summarize(
  db: State,
  file: CaseFile,
  user_id: Str,
  now: Moment,
  zone: ServerZone,
) -> Summary {
  proved require file.is_as_saved(db)
  claim result.id == file.id and result.is_true(db, now, calendar.today(now, zone))

  (team, answers) = (file.case.team, contents.latest_answers(db, file))
  (next, coming) = next_and_coming(db, file, calendar.today(now, zone))
  proof facts.latest_answers_decide(db, file.id, team, answers, now)
  Summary {
    id: file.id,
    details: file.case.details,
    team,
    is_open: file.case.is_open,
    revision: file.case.revision,
    members: Seat.all.map(seat => Member {
      seat,
      id: team.at(seat),
      name: name_of(db, team.at(seat)),
      is_disabled: db.disabled.has(team.at(seat)),
      latest: answer.latest_by(answers, team.at(seat)).map(it => show_answer(db, it.given)),
    }),
    my_seat: team.seat_of(user_id),
    stances: answer.stances(team, answers, now),
    due: answer.due(team, answers, now),
    last_claimed_at: contents.last_claim(db, file).map(((_, given)) => given.given_at),
    next_deadline: next,
    coming_deadline: coming,
    follow_up: contents.holding_follow_up(db, file, calendar.today(now, zone))
      .map(made => show_follow_up(db, made)),
  }
}

// Returns the next deadline, and then the one that's coming if the case is open and the next is
// overdue.
pub fn next_and_coming(
  db: State,
  file: CaseFile,
  today: time.Date,
) -> (ShownDeadline?, ShownDeadline?) {
  proved require file.is_as_saved(db)
  claim facts.is_next_deadline(db, file.id, result.0?.entry)
  claim facts.is_coming_deadline(db, file.id, today, result.1?.entry)
  claim facts.hides_nothing_ahead(db, file.id, today, [result.0?.entry, result.1?.entry])

  by_id = contents.deadlines(db, file)
  saved = by_id.values()
  prove every i in 0..saved.size {
    facts.saved_deadline(db, file.id, by_id.keys()[i]) == saved[i]
  }

  prove every id: Text {
    if facts.is_ahead(db, file.id, id, today) {
      any i in 0..saved.size { by_id.keys()[i] == id and saved[i].is_ahead(today) }
    }
  }

  next = deadline.next(saved).map(it => show_deadline(it.entry, today))
  is_behind = file.case.is_open and next is some(it) and it.days_left < 0
  if not is_behind { return (next, none) }
  (next, deadline.coming(saved, today).map(it => show_deadline(it.entry, today)))
}

// This leaves out the cases that are closed.
pub fn summarize_open(
  db: State,
  files: [CaseFile],
  user_id: Str,
  now: Moment,
  zone: ServerZone,
) -> List<Summary> {
  proved require access.are_as_saved(db, files)
  claim every id: Text {
    lists(result, id) == (facts.is_open(db, id) and any file in files { file.id == id })
  }

  claim are_true(result, db, now, calendar.today(now, zone)) and is_by_age(result)

  files.filter(file => file.case.is_open).map(file => summarize(db, file, user_id, now, zone))
}

pub fn show_answer(db: State, saved: Answer) -> ShownAnswer {
  ShownAnswer {
    author: name_of(db, saved.author_id),
    move: saved.move,
    teammate: if saved.move is :teammate(id) { name_of(db, id) } else { "" },
    note: saved.note,
    given_at: saved.given_at,
    expires_at: saved.expires_at(),
  }
}

fn show_deadline(entry: Entry, today: time.Date) -> ShownDeadline {
  ShownDeadline { entry, days_left: time.days_between(today, entry.due) }
}

pub fn show_follow_up(db: State, saved: FollowUp) -> ShownFollowUp {
  ShownFollowUp {
    author: name_of(db, saved.author_id),
    note: saved.note,
    look_again_on: saved.look_again_on,
    made_at: saved.made_at,
  }
}

pub spec fn lists(cases: [Summary], id: Text) -> Bool {
  any case in cases { case.id == id }
}

pub spec fn are_true(cases: [Summary], db: State, now: Moment, today: time.Date) -> Bool {
  every case in cases { case.is_true(db, now, today) }
}

// Whether the nearest deadline comes first, and the cases that have none come last.
pub spec fn is_by_deadline(cases: [Summary]) -> Bool {
  every i in 1..cases.size {
    if cases[i].next_deadline is some(later) {
      cases[i - 1].next_deadline is some(earlier)
        and earlier.entry.due.day_number() <= later.entry.due.day_number()
    }
  }
}

// A case's id sorts after those of all the cases that were opened before it.
pub spec fn is_by_age(cases: [Summary]) -> Bool {
  opaque
  every j in 0..cases.size {
    every i in 0..j { cases[i].id < cases[j].id }
  }
}

// Whether the older comes first, of any two that are due on the same day or that have no deadline.
pub spec fn has_ties_by_age(cases: [Summary]) -> Bool {
  opaque
  every j in 0..cases.size {
    every i in 0..j {
      if cases[i].next_deadline?.entry.due == cases[j].next_deadline?.entry.due {
        cases[i].id < cases[j].id
      }
    }
  }
}

// A docket's cases agree with the saved rows, and go by their next deadlines and then by age.
pub spec fn is_docket(cases: [Summary], db: State, now: Moment, today: time.Date) -> Bool {
  are_true(cases, db, now, today) and is_by_deadline(cases) and has_ties_by_age(cases)
}

pub fn by_deadline(cases: [Summary]) -> List<Summary> {
  claim is_permutation(result, cases) and is_by_deadline(result)
  claim if is_by_age(cases) { has_ties_by_age(result) }

  cases.sorted_by(deadline_order)
}

fn deadline_order(case: Summary) -> Int {
  if case.next_deadline is some(next) { next.entry.due.day_number() } else { Int.max_value() }
}
