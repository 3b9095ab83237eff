// How old a case's answers are. That takes a walk back through them, so it's kept apart from the
// Summary, which every list of cases has.
import ../share/seats { Seat }
import ./access { CaseFile }
import ./model/answer
import ./state { State }

// `ages` has the age in days of each current answer, by its author's id.
pub data Review { key id: Text, ages: Map<Text, Int> }

pub fn of(db: State, file: CaseFile, now: Moment) -> Review {
  proved require file.is_as_saved(db)

  (team, answers) = (file.case.team, file.latest_answers(db))
  stances = answer.stances(team, answers, now)
  var ages = Map<Text, Int>()
  for seat in Seat.all {
    if stances.at(seat) is not :silent
        and answer.latest_by(answers, team.at(seat)) is some(latest) {
      ages[team.at(seat)] = file.run_to(db, latest).age_in_days(now)
    }
  }

  Review { id: file.id, ages }
}
