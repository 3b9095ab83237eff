// Keeping a case's deadlines, which its team and the director may all do. Each change is recorded.
import calls { Edit, Seen }
import server/backend { Now, ServerZone, Tx, User }
import server/private_rows { Private }
import ./access
import ./calendar
import ./clashes { Warning }
import ./contents
import ./facts
import ./model/deadline { Action, Change, Deadline, Entry }
import ./state { State, max_daily_changes, max_deadlines }

// A deadline as someone saw it when they chose to tick it off or remove it.
pub data SeenDeadline { id: Text, revision: Int }

pub data ListedDeadline {
  seen: SeenDeadline,
  entry: Entry,
  is_met: Bool,
  days_left: Int,
  warnings: List<Warning>,
}

// Those that haven't been met come first, with the earliest at the top.
export query list(
  user: User,
  db: State,
  now: Now,
  zone: ServerZone,
  case_id: Text,
) -> List<ListedDeadline> {
  claim succeeds == facts.may_see(db, user, case_id)
  claim if succeeds {
    every it in result {
      clashes.are_true(it.warnings, db, user, (case_id, it.seen.id), calendar.today(now, zone))
    }
  }

  // No warning gives away a case that its reader can't see.
  claim if succeeds {
    every it in result { clashes.names_only_visible(it.warnings, db, user) }
  }

  (file, today) = (access.file(db, user, case_id), calendar.today(now, zone))
  diaries = clashes.diaries(db, user, file, today)
  listed = contents.deadlines(db, file).map((id, saved) => {
    proof clashes.diaries_decide(diaries, db, user, (case_id, id), saved, today)
    ListedDeadline {
      seen: SeenDeadline { id, revision: saved.revision },
      entry: saved.entry,
      is_met: saved.is_met,
      days_left: calendar.days_until(saved.entry.due, now, zone),
      warnings: clashes.warnings(diaries, saved),
    }
  })

  listed.sorted_by(it => (it.is_met, it.days_left))
}

export mutation add(user: User, edit db: State, edit tx: Tx, case_id: Text, entry: Entry) {
  claim succeeds
    == (facts.may_see(old db, user, case_id)
      and facts.is_open(old db, case_id)
      and (old db).deadlines.count_under(case_id) < 1000
      and (old db).count_changes_today(case_id, user.id, tx.now) < 200)

  // It's a new row, so no deadline is lost to make room for it.
  claim if succeeds {
    any id: Text {
      db.deadlines.differs_only_at(old db.deadlines, (case_id, id))
        and facts.saved_deadline(old db, case_id, id) is none
        and facts.saved_deadline(db, case_id, id) is some(it)
        and it.entry == entry
        and not it.is_met
    }
  }

  file = access.file_to_work_on(db, user, case_id)
  if db.deadlines.count_under(file.id) >= max_deadlines {
    fail calls.invalid(
      "A case can have {max_deadlines.with_commas()} deadlines. Remove one that has been met."
    )
  }

  id = tx.new_id()
  record(edit db, edit tx, user, file.id, id, :added(entry))
  db.deadlines.insert((file.id, id), Private(file.id, Deadline { entry }))
}

export mutation update(
  user: User,
  edit db: State,
  edit tx: Tx,
  case_id: Text,
  id: Text,
  change: Edit<Entry>,
) -> Entry {
  claim if succeeds {
    db.deadlines.differs_only_at(old db.deadlines, (case_id, id))
      and facts.saved_deadline(old db, case_id, id) is some(before)
      and facts.saved_deadline(db, case_id, id) is some(after)
      and after.entry == result
      and after.is_met == before.is_met
  }

  saved = deadline_to_change(db, user, case_id, id)
  entry = change.over(saved.entry)
  if entry == saved.entry { return entry }
  record(edit db, edit tx, user, case_id, id, :edited(saved.entry, entry))
  save(edit db, case_id, id, Deadline { ..saved, entry })
  entry
}

export mutation set_met(
  user: User,
  edit db: State,
  edit tx: Tx,
  case_id: Text,
  seen: Seen<SeenDeadline>,
  is_met: Bool,
) {
  claim if succeeds {
    db.deadlines.differs_only_at(old db.deadlines, (case_id, seen.value.id))
      and facts.saved_deadline(old db, case_id, seen.value.id) is some(before)
      and facts.saved_deadline(db, case_id, seen.value.id) is some(after)
      and after.entry == before.entry
      and after.is_met == is_met
  }

  saved = unchanged_deadline(db, user, case_id, seen)
  if is_met == saved.is_met { return }
  record(edit db, edit tx, user, case_id, seen.value.id, :marked(saved.entry, is_met))
  save(edit db, case_id, seen.value.id, Deadline { ..saved, is_met })
}

export mutation remove(
  user: User,
  edit db: State,
  edit tx: Tx,
  case_id: Text,
  seen: Seen<SeenDeadline>,
) {
  claim if succeeds {
    db.deadlines.differs_only_at(old db.deadlines, (case_id, seen.value.id))
      and facts.saved_deadline(db, case_id, seen.value.id) is none
  }

  saved = unchanged_deadline(db, user, case_id, seen)
  record(edit db, edit tx, user, case_id, seen.value.id, :removed(saved.entry))
  db.deadlines.remove((case_id, seen.value.id))
}

fn deadline_to_change(db: State, user: User, case_id: Str, id: Str) -> Deadline {
  contents.deadline(db, access.file_to_work_on(db, user, case_id), id)
    else fail calls.not_found("That deadline has been removed.")
}

fn unchanged_deadline(db: State, user: User, case_id: Str, seen: Seen<SeenDeadline>) -> Deadline {
  saved = deadline_to_change(db, user, case_id, seen.value.id)
  seen.check_unchanged(SeenDeadline { id: seen.value.id, revision: saved.revision })
  saved
}

fn record(
  edit db: State,
  edit tx: Tx,
  user: User,
  case_id: Text,
  deadline_id: Text,
  action: Action,
) {
  if db.count_changes_today(case_id, user.id, tx.now) >= max_daily_changes {
    fail calls.invalid(
      "You've changed this case's deadlines {max_daily_changes} times today. Try again after midnight UTC."
    )
  }

  made = Change { author_id: user.id, deadline_id, action, made_at: tx.now }
  db.deadline_changes.insert((case_id, tx.new_id()), Private(case_id, made))
}

fn save(edit db: State, case_id: Str, id: Str, changed: Deadline) {
  db.deadlines.put((case_id, id), Private(case_id, Deadline {
    ..changed,
    revision: changed.revision + 1,
  }))
}
