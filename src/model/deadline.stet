// A case's deadlines, the record of changes to them, and which of them to name. Any number of them
// can be *ahead*, but only one is *next*, and only one is *coming*.
import time
import ./case { Title }

// What's due, and when.
pub data Entry { title: Title, due: time.Date }

// `revision` goes up with each change, so that a late "met" can't undo a newer "not met".
pub data Deadline { entry: Entry, is_met: Bool = false, revision: Int = 0 }

pub fn Deadline.is_ahead(self, today: time.Date) -> Bool {
  not @is_met and @entry.due.day_number() >= today.day_number()
}

pub type Action =
  | added(Entry)
  | edited(before: Entry, after: Entry)
  | marked(Entry, is_met: Bool)
  | removed(Entry)

// The record of what someone did to a deadline.
pub data Change { author_id: Text, deadline_id: Text, action: Action, made_at: Moment }

// Here and below, `deadlines` are in the order that they were added, and of two on one day the
// first is chosen.
//
// The earliest deadline that hasn't been met. One that has passed stays next until it's met, so a
// case never looks less urgent for having missed it.
pub fn next(deadlines: [Deadline]) -> Deadline? {
  claim if result is some(first) { deadlines.has(first) and not first.is_met }
  claim every other in deadlines {
    other.is_met
      or (result is some(first) and first.entry.due.day_number() <= other.entry.due.day_number())
  }

  deadlines.filter(it => not it.is_met).min_by(it => it.entry.due.day_number())
}

// The earliest deadline that's ahead. It's named beside a next one that's overdue.
pub fn coming(deadlines: [Deadline], today: time.Date) -> Deadline? {
  claim if result is some(first) {
    any i in 0..deadlines.size {
      deadlines[i] == first and first.is_ahead(today) and every j in 0..deadlines.size {
        if deadlines[j].is_ahead(today) {
          (first.entry.due.day_number(), i) <= (deadlines[j].entry.due.day_number(), j)
        }
      }
    }
  } else {
    every it in deadlines { not it.is_ahead(today) }
  }

  deadlines.filter(it => it.is_ahead(today)).min_by(it => it.entry.due.day_number())
}
