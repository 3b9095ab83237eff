// How old a case's answers are, and whether it needs the director's attention. That takes a walk
// back through its answers, so it's kept apart from the Summary, which every list of cases has.
import time
import server/backend { ServerZone }
import ./access { CaseFile }
import ./account { name_of }
import ./answer_runs
import ./calendar
import ./contents
import ./facts
import ./model/answer { Run }
import ./model/concern { Concern }
import ./state { State }

// `subject` is the name of the person or the deadline that it's about, if any.
pub data ShownConcern { concern: Concern, subject: Text, is_covered: Bool }

// `today` is the clinic's. `ages` has the age in days of each current answer, by its author's id.
pub data Review {
  key id: Text,
  today: time.Date,
  ages: Map<Text, Int>,
  concerns: List<ShownConcern>,
  needs_attention: Bool,
}

// Whether this agrees with the saved rows.
pub spec fn Review.is_true(self, db: State, now: Moment, today: time.Date) -> Bool {
  opaque

  // A follow-up never hides new trouble.
  @needs_attention == (any found: Concern {
    facts.has_concern(db, @id, found, now, today) and not facts.is_covered(db, @id, found, today)
  })
    and (every found: Concern {
      (any shown in @concerns { shown.concern == found })
        == facts.has_concern(db, @id, found, now, today)
    })
    and every shown in @concerns {
      shown.is_covered == facts.is_covered(db, @id, shown.concern, today)
    }
}

pub fn of(db: State, file: CaseFile, now: Moment, zone: ServerZone) -> Review {
  proved require file.is_as_saved(db)
  claim result.id == file.id and result.is_true(db, now, calendar.today(now, zone))

  // A stalled case is only let off by a follow-up that holds.
  claim if facts.is_open(db, file.id) and not facts.is_claimed(db, file.id, now) {
    result.needs_attention
      or any id: Text { facts.holds(db, file.id, id, calendar.today(now, zone)) }
  }

  claim every run: Run {
    if facts.is_current_run(db, file.id, run, now) {
      result.ages.get(run.author_id) == (now - run.began_at).ms() / 86_400_000
    }
  }

  runs = answer_runs.current_runs(db, file, now)
  today = calendar.today(now, zone)
  covered = Set.of(contents.holding_follow_up(db, file, today)?.covers else [])
  concerns = find_concerns(db, file, runs, now, today).map(found => ShownConcern {
    concern: found,
    subject: subject_of(db, file, found),
    is_covered: covered.has(found),
  })

  Review {
    id: file.id,
    today,
    ages: Map.of(runs, run => (run.author_id, run.age_in_days(now))),
    needs_attention: concerns.any(shown => not shown.is_covered),
    concerns,
  }
}

// This leaves out the cases that are closed.
pub fn of_open(db: State, files: [CaseFile], now: Moment, zone: ServerZone) -> List<Review> {
  proved require access.are_as_saved(db, files)
  claim every id: Text {
    lists(result, id) == (facts.is_open(db, id) and any file in files { file.id == id })
  }

  claim every it in result { it.is_true(db, now, calendar.today(now, zone)) }

  files.filter(file => file.case.is_open).map(file => of(db, file, now, zone))
}

pub spec fn lists(reviews: [Review], id: Text) -> Bool {
  any it in reviews { it.id == id }
}

fn find_concerns(
  db: State,
  file: CaseFile,
  runs: [Run],
  now: Moment,
  today: time.Date,
) -> List<Concern> {
  proved require file.is_as_saved(db)
  proved require every run: Run { runs.has(run) == facts.is_current_run(db, file.id, run, now) }
  claim every found: Concern {
    result.has(found) == facts.has_concern(db, file.id, found, now, today)
  }

  claim if file.case.is_open and not facts.is_claimed(db, file.id, now) { not result.is_empty() }

  if not file.case.is_open { return [] }
  (team, answers) = (file.case.team, contents.latest_answers(db, file))
  proof facts.latest_answers_decide(db, file.id, team, answers, now)
  stances = answer.stances(team, answers, now)
  proof facts.stances_decide(db, file.id, team, stances, now, today)
  is_stalled = stances.status() is not :moving
  stall: List<Concern> = if is_stalled {
    [:stalled(contents.last_claim(db, file).map(((id, _)) => copy id))]
  } else {
    []
  }

  silence: List<Concern> = if stances.status() is :silent { [:unanswered] } else { [] }
  handoffs = concern.missed_handoffs(team, stances)
  claims = concern.old_claims(runs, now)
  deadlines = concern.pressing_deadlines(contents.deadlines(db, file), is_stalled, today)
  prove is_stalled == not facts.is_claimed(db, file.id, now)
  prove every it: Concern {
    stall.has(it) == (it is :stalled(_) and facts.has_concern(db, file.id, it, now, today))
  }

  prove every it: Concern {
    silence.has(it) == (it is :unanswered and facts.has_concern(db, file.id, it, now, today))
  }

  prove every it: Concern {
    handoffs.has(it) == (it is :unaware(_) and facts.has_concern(db, file.id, it, now, today))
  }

  prove every it: Concern {
    claims.has(it) == (it is :old_claim(_, _) and facts.has_concern(db, file.id, it, now, today))
  }

  prove every it: Concern {
    deadlines.has(it)
      == (it is :overdue(_, _) | :due_soon(_, _) and facts.has_concern(db, file.id, it, now, today))
  }

  stall + silence + handoffs + claims + deadlines
}

fn subject_of(db: State, file: CaseFile, found: Concern) -> Text {
  match found {
    :stalled(_) | :unanswered => ""
    :unaware(id) | :old_claim(id, _) => name_of(db, id)
    :overdue(id, _) | :due_soon(id, _) =>
      contents.deadline(db, file, id)?.entry.title else panic("the concern came from this deadline")
  }
}
