// How far back each current answer goes, which is what its age is counted from.
import ../share/seats { Seat }
import ./access { CaseFile }
import ./contents
import ./facts
import ./model/answer { Answer, Latest, Run }
import ./state { State }

// The run of each answer that's current.
pub fn current_runs(db: State, file: CaseFile, now: Moment) -> List<Run> {
  proved require file.is_as_saved(db)
  claim every run: Run {
    result.has(run) == facts.is_current_run(db, file.id, run, now)
  }

  Seat.all.filter_map(seat => current_run(db, file, file.case.team.at(seat), now))
}

fn current_run(db: State, file: CaseFile, person_id: Str, now: Moment) -> Run? {
  proved require file.is_as_saved(db)
  claim every run: Run {
    (result == run) == (run.author_id == person_id and facts.is_current_run(db, file.id, run, now))
  }

  latest = try contents.latest_answer(db, file, person_id)
  proof facts.has_one_run(db, file.id, latest.given)
  if latest.counts(now) { run_to(db, file, latest) } else { none }
}

// The run that ends with this answer. It began at the earliest of its dates, so that a first answer
// from a fast clock doesn't keep it young.
fn run_to(db: State, file: CaseFile, latest: Latest) -> Run {
  proved require file.is_as_saved(db)
  proved require facts.is_latest_by(db, file.id, latest.id, latest.given.author_id)
    and facts.as_latest(db, file.id, latest.id) == latest
    and not latest.has_ended
  claim facts.is_run(db, file.id, latest.given, result)

  Answer { author_id, move, given_at, .. } = latest.given
  key: (Text, Text) = (file.id, author_id)
  var run = Run { author_id, move, first_id: latest.id, began_at: given_at }
  newest_first = db.answers.all_with_key(it => it.case_and_author, key).reversed()
  prove every id: Text {
    if facts.is_answer_by(db, file.id, id, author_id) {
      db.answers.rows_with(it => it.case_and_author, key).get((file.id, id)) is not none
    }
  }

  for row in newest_first {
    invariant facts.is_run_so_far(db, file.id, latest.given, run)
    invariant every id: Text {
      if facts.is_answer_by(db, file.id, id, author_id) {
        if _rest.rows_left().get((file.id, id)) is none {
          run.first_id <= id
        } else {
          id <= run.first_id
        }
      }
    }

    given = file.read(row.value())
    prove db.answers.rows_with(it => it.case_and_author, key).get(row.key()) is not none
    prove row.key().0 == file.id
    prove facts.saved_answer(db, file.id, row.key().1) == given
    prove given.author_id == author_id
    prove every id: Text {
      if facts.is_answer_by(db, file.id, id, author_id) { id <= row.key().1 or run.first_id <= id }
    }

    if db.ended_answers.has(row.key()) or not given.repeats(latest.given) { return run }
    run.first_id = row.key().1
    run.began_at = min(run.began_at, given.given_at)
  }

  run
}
