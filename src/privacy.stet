// Proves that being refused a case tells a user nothing about it. Nothing calls this code.
import calls { Edit, Seen }
import error
import time
import server/backend { Now, ServerZone, Tx, User }
import ./access
import ./answers
import ./cases
import ./deadlines { SeenDeadline }
import ./follow_ups
import ./model/answer { Move, Note }
import ./model/concern { Concern }
import ./model/deadline { Entry }
import ./model/follow_up { FollowUpNote }
import ./state { State }

// Each export that takes a case's id from someone who needn't be a director, with its other
// arguments. Add a case for each new one.
pub type Request =
  | read_case
  | read_review
  | read_history(count: Size)
  | give_answer(Move, Note)
  | list_deadlines
  | add_deadline(Entry)
  | update_deadline(id: Text, Edit<Entry>)
  | set_met(Seen<SeenDeadline>, is_met: Bool)
  | remove_deadline(Seen<SeenDeadline>)
  | follow_up(List<Concern>, FollowUpNote, time.Date)

pub data Attempt { user: User, now: Now, zone: ServerZone, case_id: Text, request: Request }

fn Attempt.make(self, edit db: State, edit tx: Tx) {
  match @request {
    :read_case => _ = cases.one(@user, db, @now, @zone, @case_id)
    :read_review => _ = cases.review_of(@user, db, @now, @zone, @case_id)
    :read_history(count) => _ = answers.history(@user, db, @case_id, count)
    :give_answer(move, note) => answers.give(@user, edit db, edit tx, @case_id, move, note)
    :list_deadlines => _ = deadlines.list(@user, db, @now, @zone, @case_id)
    :add_deadline(entry) => deadlines.add(@user, edit db, edit tx, @case_id, entry)
    :update_deadline(id, change) =>
      _ = deadlines.update(@user, edit db, edit tx, @case_id, id, change)
    :set_met(seen, is_met) => deadlines.set_met(@user, edit db, edit tx, @case_id, seen, is_met)
    :remove_deadline(seen) => deadlines.remove(@user, edit db, edit tx, @case_id, seen)
    :follow_up(listed, note, date) =>
      follow_ups.record(@user, edit db, edit tx, @zone, @case_id, listed, note, date)
  }
}

type Outcome = accepted | refused(calls.CallError) | failed(error.Error)

fn Attempt.outcome(self, take db: State, edit tx: Tx) -> Outcome {
  // allow(lost-edit): This is a dry run.
  @make(edit db, edit tx) catch failure {
    return match failure {
      calls.CallError(refusal) => :refused(refusal)
      error.Error(fault) => :failed(fault)
    }
  }

  :accepted
}

// Someone who may not see a case is refused just as they would be if nothing were saved at all.
pub fn refusal_tells_nothing(db: State, edit tx: Tx, attempt: Attempt) -> ProofOnly<Bool>
    fails nothing {
  claim result

  if access.find_file(db, attempt.user, attempt.case_id) is not none { return proof_only(true) }
  outcome = attempt.outcome(copy db, edit tx)
  outcome_if_empty = attempt.outcome(State {}, edit tx)
  proof_only(outcome is not :accepted and identical(outcome, outcome_if_empty))
}
