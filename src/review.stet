// How old a case's answers are, and whether it needs the director's attention. That takes a walk
// back through its answers, so it's kept apart from the Summary, which every list of cases has.
import time
import server/backend { ServerZone }
import ../share/waiting { Stances }
import ./access { CaseFile }
import ./account { name_of }
import ./model/answer { Run }
import ./model/concern { Concern }
import ./state { State }
import ./summary

// `subject` is the name of the person or the deadline that it's about, if any.
pub data ShownConcern { concern: Concern, subject: Text, is_covered: Bool }

// `today` is the clinic's. `ages` has the age in days of each current answer, by its author's id.
pub data Review {
  key id: Text,
  today: time.Date,
  ages: Map<Text, Int>,
  concerns: List<ShownConcern>,
  needs_attention: Bool,
}

pub fn of(db: State, file: CaseFile, now: Moment, zone: ServerZone) -> Review {
  proved require file.is_as_saved(db)

  answers = file.latest_answers(db)
  stances = answer.stances(file.case.team, answers, now)
  runs = answers.filter(it => it.counts(now)).map(it => file.run_to(db, it))
  today = summary.today(now, zone)
  covered = Set.of(file.holding_follow_up(db, today)?.covers else [])
  concerns = find_concerns(db, file, stances, runs, now, today).map(found => ShownConcern {
    concern: found,
    subject: subject_of(db, file, found),
    is_covered: covered.has(found),
  })

  Review {
    id: file.id,
    today,
    ages: Map.of(runs, run => (run.author_id, run.age_in_days(now))),
    needs_attention: concerns.any(shown => not shown.is_covered),
    concerns,
  }
}

fn find_concerns(
  db: State,
  file: CaseFile,
  stances: Stances,
  runs: [Run],
  now: Moment,
  today: time.Date,
) -> List<Concern> {
  proved require file.is_as_saved(db)

  if not file.case.is_open { return [] }
  is_stalled = stances.status() is not :moving
  var found = List<Concern>()
  if is_stalled {
    found.push(:stalled(file.last_claim(db).map(((id, _)) => copy id)))
  }

  if stances.status() is :silent { found.push(:unanswered) }
  found
    + concern.missed_handoffs(file.case.team, stances)
    + concern.old_claims(runs, now)
    + concern.pressing_deadlines(file.deadlines(db), is_stalled, today)
}

fn subject_of(db: State, file: CaseFile, found: Concern) -> Text {
  match found {
    :stalled(_) | :unanswered => ""
    :unaware(id) | :old_claim(id, _) => name_of(db, id)
    :overdue(id, _) | :due_soon(id, _) =>
      file.deadline(db, id)?.entry.title else panic("the concern came from this deadline")
  }
}
