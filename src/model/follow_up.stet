// What a director did about a case's concerns.
import time
import ./case { Case }
import ./concern { Concern }

pub type FollowUpNote = Text
  where not it.is_blank() and it.char_count() <= 300, "Say what was done, in up to 300 characters."

// `covers` is the concerns that the case had when this was recorded, and `times_closed` is the
// case's own count then.
pub data FollowUp {
  author_id: Text,
  note: FollowUpNote,
  look_again_on: time.Date,
  made_at: Moment,
  covers: List<Concern>,
  times_closed: Int,
}

// This is for a case's newest follow-up, since no other holds.
pub fn FollowUp.holds(self, case: Case, today: time.Date) -> Bool {
  case.is_open
    and case.times_closed == @times_closed
    and time.days_between(today, @look_again_on) > 0
}
