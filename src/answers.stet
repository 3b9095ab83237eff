// Saying whose move it is, and reading a case's history. There's no parameter for who is answering,
// since that's always the caller.
import calls
import server/backend { Tx, User }
import server/private_rows { Private }
import ./access { CaseFile }
import ./account { name_of }
import ./contents
import ./facts
import ./model/answer { Answer, Move, Note }
import ./model/deadline { Action }
import ./reminders
import ./state { State, max_daily_answers }
import ./summary { ShownAnswer, ShownFollowUp, show_answer, show_follow_up }

export mutation give(
  user: User,
  edit db: State,
  edit tx: Tx,
  case_id: Text,
  move: Move,
  note: Note,
) {
  // Anyone on an open case may answer, and what's saved is what they said.
  spec is_clear = match move {
    :teammate(id) => id != user.id and facts.is_on_case(old db, id, case_id)
    :outsider(:other) => not note.is_blank()
    else => true
  }

  claim succeeds
    == (facts.is_open(old db, case_id)
      and facts.is_on_case(old db, user.id, case_id)
      and is_clear
      and (old db).count_answers_today(case_id, user.id, tx.now) < 50)
  claim if succeeds {
    any id: Text {
      db.answers.differs_only_at(old db.answers, (case_id, id))
        and facts.saved_answer(old db, case_id, id) is none
        and facts.saved_answer(db, case_id, id)
          == Answer { author_id: user.id, move, note, given_at: tx.now }
    }
  }

  file = access.file_to_answer(db, user, case_id)
  if move is :teammate(id) and not file.case.team.are_teammates(user.id, id) {
    fail calls.invalid("That person isn't one of your teammates on this case. Choose again.")
  }

  if move == :outsider(:other) and note.is_blank() {
    fail calls.invalid("Say who you're waiting on.", field: "note")
  }

  if db.count_answers_today(case_id, user.id, tx.now) >= max_daily_answers {
    fail calls.invalid(
      "You've answered {max_daily_answers} times on this case today. Try again tomorrow."
    )
  }

  if move is :teammate(id) and is_news_to(db, file, id, tx.now) {
    reminders.remind(edit tx, id, :waited_on)
  }

  given = Answer { author_id: user.id, move, note, given_at: tx.now }
  db.answers.insert((case_id, tx.new_id()), Private(case_id, given))
}

// It's no news that someone is waited on if they claim the move, or have been told already.
fn is_news_to(db: State, file: CaseFile, person_id: Str, now: Moment) -> Bool {
  proved require file.is_as_saved(db)

  seat = file.case.team.seat_of(person_id) else return false
  stances = answer.stances(file.case.team, contents.latest_answers(db, file), now)
  stances.at(seat) is not :mine and not stances.is_unaware(seat)
}

pub data ShownChange { author: Text, action: Action, made_at: Moment }

pub type HistoryEntry =
  | answer(ShownAnswer)
  | deadline_change(ShownChange)
  | follow_up(ShownFollowUp)

pub data History { entries: List<HistoryEntry>, has_more: Bool }

// The case's answers, follow-ups and changes to deadlines, starting with the newest. They go by
// their ids, which keep their order within one instant, and when the clock is set back.
export query history(user: User, db: State, case_id: Text, count: Size) -> History {
  claim succeeds == facts.may_see(db, user, case_id)

  file = access.file(db, user, case_id)
  var by_id = List<(Text, HistoryEntry)>()
  for (id, given) in contents.newest_answers(db, file, count + 1) {
    by_id.push((id, :answer(show_answer(db, given))))
  }

  for (id, made) in contents.newest_changes(db, file, count + 1) {
    shown = ShownChange {
      author: name_of(db, made.author_id),
      action: made.action,
      made_at: made.made_at,
    }

    by_id.push((id, :deadline_change(shown)))
  }

  for (id, made) in contents.newest_follow_ups(db, file, count + 1) {
    by_id.push((id, :follow_up(show_follow_up(db, made))))
  }

  var entries = by_id.sorted_by(it => it.0[..]).reversed().map(it => copy it.1)
  has_more = entries.size > count
  entries.truncate(count)
  History { entries, has_more }
}
