// A case's deadlines, the record of changes to them, and which of them is next.
import time
import ./case { Title }

// What's due, and when.
pub data Entry { title: Title, due: time.Date }

// `revision` goes up with each change, so that a late "met" can't undo a newer "not met".
pub data Deadline { entry: Entry, is_met: Bool = false, revision: Int = 0 }

pub type Action =
  | added(Entry)
  | edited(before: Entry, after: Entry)
  | marked(Entry, is_met: Bool)
  | removed(Entry)

// The record of what someone did to a deadline.
pub data Change { author_id: Text, deadline_id: Text, action: Action, made_at: Moment }

// The earliest deadline that hasn't been met. One that has passed stays next until it's met, so a
// case never looks less urgent for having missed it.
pub fn next(deadlines: [Deadline]) -> Deadline? {
  claim if result is some(first) { deadlines.has(first) and not first.is_met }
  claim every other in deadlines {
    other.is_met
      or (result is some(first) and first.entry.due.day_number() <= other.entry.due.day_number())
  }

  deadlines.filter(it => not it.is_met).min_by(it => it.entry.due.day_number())
}

// The id of the earliest deadline that hasn't been met and is today or later. Of two on one day,
// it's the one that was added first, whose id sorts first.
pub fn coming(by_id: Map<Text, Deadline>, today: time.Date) -> Text? {
  by_id.keys()
    .filter(id => not by_id[id].is_met and by_id[id].entry.due.day_number() >= today.day_number())
    .min_by(id => (by_id[id].entry.due.day_number(), id[..]))
}
