// What people say at a check-in, and which of their answers count.
import /share/outsiders { Outsider }
import /share/seats { Seat }
import /share/waiting { Stance, Stances }
import ./case { Case, Team }

// Whose the next move is. A teammate is named by their account's id.
pub type Move = mine | teammate(Text) | outsider(Outsider)

pub type Note = Text where it.char_count() <= 300, "Keep the note to 300 characters."

pub data Answer { author_id: Text, move: Move, note: Note = "", given_at: Moment }

// Someone's latest answer on a case. If it has ended, it doesn't count, however new it is.
pub data Latest { id: Text, given: Answer, has_ended: Bool = false }

const week = 7 * 24h

// An answer that's dated further ahead than this was given while the server's clock was wrong, so
// nobody knows how old it is.
const clock_slack = 1h

pub fn Answer.expires_at(self) -> Moment { @given_at + week }

// Whether the case is open, and has the answer's author and any teammate that it names.
pub fn Answer.fits(self, case: Case) -> Bool {
  if @move is :teammate(id) and not case.team.has(id) { return false }
  case.is_open and case.team.has(@author_id)
}

pub fn Latest.counts(self, now: Moment) -> Bool {
  not @has_ended and now < @given.expires_at() and @given.given_at - now <= clock_slack
}

fn Latest.stance(self, team: Team, now: Moment) -> Stance {
  if not @counts(now) { return :silent }

  match @given.move {
    :mine => :mine
    :teammate(id) => :waits_on(team.seat_of(id) else return :silent)
    :outsider(_) => :outside
  }
}

// Here and below, `answers` has the oldest first.
pub fn latest_by(answers: [Latest], person_id: Str) -> Latest? {
  answers.last_where(answer => answer.given.author_id == person_id)
}

// Whether an answer hasn't ended, and was given less than a week ago, by a clock that was at most
// an hour ahead.
pub spec fn is_current(latest: Latest, now: Moment) -> Bool {
  not latest.has_ended and now < latest.given.given_at + 168h and latest.given.given_at - now <= 1h
}

// Whether an answer counts now, and will still count in 24 hours.
pub spec fn lasts_a_day(latest: Latest, team: Team, now: Moment) -> Bool {
  is_current(latest, now)
    and is_current(latest, now + 24h)
    and if latest.given.move is :teammate(id) { team.has(id) }
}

// Whether this is what someone said in their latest answer, and that answer is current.
spec fn currently_says(answers: [Latest], person_id: Str, move: Move, now: Moment) -> Bool {
  answers.last_where(answer => answer.given.author_id == person_id) is some(latest)
    and latest.given.move == move
    and is_current(latest, now)
}

pub fn stances(team: Team, answers: [Latest], now: Moment) -> Stances {
  require team.is_three_people()

  // A case is moving exactly when the current answer of someone on it claims the next move.
  claim (result.status() is :moving)
    == any seat: Seat { currently_says(answers, team.at(seat), :mine, now) }

  // Nobody is taken to claim the move, or to wait on a teammate, unless they say so.
  claim every seat: Seat {
    (result.at(seat) == :mine) == currently_says(answers, team.at(seat), :mine, now)
  }

  claim every seat: Seat {
    every other: Seat {
      (result.at(seat) == :waits_on(other))
        == currently_says(answers, team.at(seat), :teammate(team.at(other)), now)
    }
  }

  claim every seat: Seat {
    (result.at(seat) == :outside) == any outsider: Outsider {
      currently_says(answers, team.at(seat), :outsider(outsider), now)
    }
  }

  Stances {
    first_student: latest_by(answers, team.first_student)?.stance(team, now) else :silent,
    second_student: latest_by(answers, team.second_student)?.stance(team, now) else :silent,
    supervisor: latest_by(answers, team.supervisor)?.stance(team, now) else :silent,
  }
}

// Whatever their dates, answers that nobody renews hide a stall for a week at most. The extra hour
// is for a clock that has been set back.
pub proof fn no_answer_outlasts_its_week(
  team: Team,
  answers: [Latest],
  now: Moment,
  later: Moment,
) {
  require team.is_three_people() and later - now >= 169h
  claim every seat: Seat {
    stances(team, answers, now).at(seat) is :silent
      or stances(team, answers, later).at(seat) is :silent
  }
}

// Who should answer now. That includes anyone whose answer has less than a day left, or else a
// check-in that began a little earlier than last week's would find nothing to ask.
pub fn due(team: Team, answers: [Latest], now: Moment) -> List<Seat> {
  require team.is_three_people()
  claim every seat: Seat {
    result.has(seat)
      == if latest_by(answers, team.at(seat)) is some(latest) { not lasts_a_day(latest, team, now) }
  }

  (today, tomorrow) = (stances(team, answers, now), stances(team, answers, now + 24h))
  Seat.all.filter(seat => today.at(seat) is :silent or tomorrow.at(seat) is :silent)
}

// One person's unbroken run of answers that say the same thing. It's known by its first answer's
// id.
pub data Run { author_id: Text, move: Move, first_id: Text, began_at: Moment }

// Whether two answers by one person can be in the same run. A claim with a new note is a new step.
pub fn Answer.repeats(self, other: Answer) -> Bool {
  @move == other.move and (@move is not :mine or @note == other.note)
}

pub fn Run.age_in_days(self, now: Moment) -> Int { (now - @began_at).ms() / 24h.ms() }
