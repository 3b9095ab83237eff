// The rules that every change has to follow, whichever mutation or job makes it. If one is broken,
// nothing is saved. `stet prove` shows that no change can break one that's `proved`.
part of state

pub State is saved_state.Stored {
  keeps_members = true
  keeps_jobs = true
  staff_role = Role.director.rank()  // The lowest rank for an export that takes `Staff`.

  fn rules(before: State, after: State, edit tx: Tx) {
    // A new table won't compile until it's listed here. Give it a function below.
    State {
      names: _,
      disabled: _,
      invitations: _,
      cases: _,
      answers: _,
      ended_answers: _,
      deadlines: _,
      deadline_changes: _,
      follow_ups: _,
    } = after

    rules_for_names(before, after, edit tx)
    rules_for_disabled(before, after, edit tx)
    rules_for_invitations(before, after, edit tx)
    rules_for_cases(before, after, edit tx)
    rules_for_answers(before, after, edit tx)
    rules_for_ended_answers(before, after, edit tx)
    rules_for_deadlines(before, after, edit tx)
    rules_for_deadline_changes(before, after, edit tx)
    rules_for_follow_ups(before, after, edit tx)

    // This ties every answer to several tables, so it's proved and isn't tested as the server runs.
    // Keep it here, since the lines that those functions leave to be proved only reach each change
    // if this one leaves a line too.
    if not tx.skips_proof {
      proved require facts.ends_answers_for_good(before, after)
    }
  }
}

// ## People

fn rules_for_names(before: State, after: State, edit tx: Tx) {
  // Someone who could take a teammate's name could seem to answer for them.
  is_by_director =
    roles.is_director(tx.role) or after.names.all_changes(before.names, (_, _, _) => false)
  kept_by_director = tx.keeps_rule("only a director sets a name", is_by_director)
  proved require kept_by_director

  is_unique =
    after.names.all_new_values(before.names, name => name, name => after.count_named(name) <= 1)
  kept_unique = tx.keeps_rule("nobody is given a name that someone else has", is_unique)
  proved require kept_unique
}

fn rules_for_disabled(before: State, after: State, edit tx: Tx) {
  is_copied = after.disabled.all_changes(before.disabled, (id, _, row) => {
    (row is not none) == roles.is_disabled(tx.members, id)
  })

  kept_copied = tx.keeps_rule("who is disabled is copied from the accounts", is_copied)
  proved require kept_copied
}

fn rules_for_invitations(before: State, after: State, edit tx: Tx) {
  is_from_sender = after.invitations.all_changes(before.invitations, (_, _, row) => {
    sent = row else return true
    roles.is_director(tx.role) and (sent.is_revoked or sent.sender_id == tx.user_id)
  })

  kept_from_sender =
    tx.keeps_rule("an invitation is from the director who sends it", is_from_sender)
  proved require kept_from_sender

  is_dated = after.invitations.all_changes(before.invitations, (_, _, row) => {
    sent = row else return true
    sent.is_revoked or sent.sent_at == tx.now
  })

  kept_dated = tx.keeps_rule("an invitation is dated when it's sent", is_dated)
  proved require kept_dated
}

// ## Cases

fn rules_for_cases(before: State, after: State, edit tx: Tx) {
  is_by_director =
    roles.is_director(tx.role) or after.cases.all_changes(before.cases, (_, _, _) => false)
  kept_by_director = tx.keeps_rule("only a director opens or changes a case", is_by_director)
  proved require kept_by_director

  is_lasting = after.cases.all_changes(before.cases, (id, _, row) => contents(row, id) is not none)
  kept_lasting = tx.keeps_rule("a case is never deleted", is_lasting)
  proved require kept_lasting

  is_well_seated = after.cases.all_changes(before.cases, (id, old_row, row) => {
    team = contents(row, id)?.team else return true
    roles.misfilled_seat(tx.members, team, contents(old_row, id)?.team) is none
  })

  kept_well_seated = tx.keeps_rule("a case is given two students and a lawyer", is_well_seated)
  proved require kept_well_seated

  is_fit_to_reopen = after.cases.all_changes(before.cases, (id, old_row, row) => {
    saved = contents(row, id) else return true
    is_reopened = saved.is_open and contents(old_row, id)?.is_open == false
    not is_reopened or roles.misfit_seat(tx.members, saved.team) is none
  })

  kept_fit_to_reopen = tx.keeps_rule("a case is only reopened if its seats fit", is_fit_to_reopen)
  proved require kept_fit_to_reopen

  is_counted = after.cases.all_changes(before.cases, (id, old_row, row) => {
    was = contents(old_row, id) else return true
    saved = contents(row, id) else return true
    saved.times_closed == was.times_closed + if was.is_open and not saved.is_open { 1 } else { 0 }
  })

  kept_counted = tx.keeps_rule("a case counts its closings", is_counted)
  proved require kept_counted
}

// ## Answers

fn rules_for_answers(before: State, after: State, edit tx: Tx) {
  is_lasting = after.answers.all_old_rows(before.answers, _ => false)
  kept_lasting = tx.keeps_rule("an answer is never edited or removed", is_lasting)
  proved require kept_lasting

  is_own = all_new_answers(before, after, (given, _) => given.author_id == tx.user_id)
  kept_own = tx.keeps_rule("nobody answers for someone else", is_own)
  proved require kept_own

  is_dated = all_new_answers(before, after, (given, _) => given.given_at == tx.now)
  kept_dated = tx.keeps_rule("an answer is dated when it's given", is_dated)
  proved require kept_dated

  is_by_team =
    all_new_answers(before, after, (given, on) => on.is_open and on.team.has(given.author_id))
  kept_by_team = tx.keeps_rule("only the people on an open case answer on it", is_by_team)
  proved require kept_by_team

  is_within_team = all_new_answers(before, after, (given, on) => {
    :teammate(id) = given.move else return true
    on.team.are_teammates(given.author_id, id)
  })

  kept_within_team = tx.keeps_rule("an answer names only a teammate", is_within_team)
  proved require kept_within_team

  is_limited = after.answers.all_changes(before.answers, (key, _, _) => {
    after.count_answers_today(key.0, tx.user_id, tx.now) <= max_daily_answers
  })

  kept_limited = tx.keeps_rule("a day's answers on a case are limited", is_limited)
  proved require kept_limited
}

// Tests each answer that's being given, along with the case that it's on.
fn all_new_answers(before: State, after: State, holds: fn(Answer, Case) -> Bool) -> Bool {
  after.answers.all_changes(before.answers, (key, _, row) => {
    contents(row, key.0) is some(given)
      and saved_case(before, key.0) is some(on)
      and holds(given, on)
  })
}

fn rules_for_ended_answers(before: State, after: State, edit tx: Tx) {
  is_final = after.ended_answers.all_changes(before.ended_answers, (_, _, row) => {
    roles.is_director(tx.role) and row is not none
  })

  kept_final = tx.keeps_rule("only a director ends an answer, and that's never undone", is_final)
  proved require kept_final
}

// ## Deadlines

fn rules_for_deadlines(before: State, after: State, edit tx: Tx) {
  is_permitted = after.deadlines.all_changes(before.deadlines, (key, _, row) => {
    on = saved_case(before, key.0) else return false
    is_under_own_case = row is none or contents(row, key.0) is not none
    is_under_own_case and on.is_open and (roles.is_director(tx.role) or on.team.has(tx.user_id))
  })

  kept_permitted = tx.keeps_rule(
    "only its team and the director change a case's deadlines, and only while it's open",
    is_permitted,
  )
  proved require kept_permitted

  is_limited = after.deadlines.all_changes(before.deadlines, (key, old_row, _) => {
    old_row is not none or after.deadlines.count_under(key.0) <= max_deadlines
  })

  kept_limited = tx.keeps_rule("a case's deadlines are limited", is_limited)
  proved require kept_limited

  is_recorded =
    after.deadlines.all_changes(before.deadlines, (key, _, _) => has_new_record(before, after, key))

  // A proof can't follow `has_new_record`, so it's given the same rule in other words.
  tx.guard_rule("every change to a deadline is recorded", is_recorded)
  if not tx.skips_proof {
    proved require facts.records_each_change(before, after)
  }
}

// Whether exactly one of the records that are being added is about this deadline.
fn has_new_record(before: State, after: State, key: RowKey) -> Bool {
  added = after.deadline_changes.total_change(before.deadline_changes, row => {
    if contents(row, key.0)?.deadline_id == key.1 { 1 } else { 0 }
  })

  added == 1
}

fn rules_for_deadline_changes(before: State, after: State, edit tx: Tx) {
  is_lasting = after.deadline_changes.all_old_rows(before.deadline_changes, _ => false)
  kept_lasting = tx.keeps_rule("a deadline's record is never edited or removed", is_lasting)
  proved require kept_lasting

  is_true = after.deadline_changes.all_changes(before.deadline_changes, (key, _, row) => {
    made = contents(row, key.0) else return false
    changed: RowKey = (key.0, made.deadline_id)
    made.author_id == tx.user_id
      and made.made_at == tx.now
      and describes(
        made.action,
        contents(before.deadlines.get(changed), key.0),
        contents(after.deadlines.get(changed), key.0),
      )
  })

  kept_true = tx.keeps_rule("a record says who did what to a deadline, and when", is_true)
  proved require kept_true

  is_limited = after.deadline_changes.all_changes(before.deadline_changes, (key, _, _) => {
    after.count_changes_today(key.0, tx.user_id, tx.now) <= max_daily_changes
  })

  kept_limited = tx.keeps_rule("a day's changes to a case's deadlines are limited", is_limited)
  proved require kept_limited
}

// Whether the action is all that happened to a deadline. Nothing describes one that's unaltered.
fn describes(action: deadline.Action, before: Deadline?, after: Deadline?) -> Bool {
  match (action, before, after) {
    (:added(entry), none, some(saved)) => saved.entry == entry and not saved.is_met
    (:edited(from, to), some(was), some(saved)) =>
      was.entry == from and saved.entry == to and from != to and saved.is_met == was.is_met
    (:marked(entry, is_met), some(was), some(saved)) => was.entry == entry
      and saved.entry == entry
      and was.is_met != is_met
      and saved.is_met == is_met
    (:removed(entry), some(was), none) => was.entry == entry
    else => false
  }
}

// ## Follow-ups

fn rules_for_follow_ups(before: State, after: State, edit tx: Tx) {
  is_lasting = after.follow_ups.all_old_rows(before.follow_ups, _ => false)
  kept_lasting = tx.keeps_rule("a follow-up is never edited or removed", is_lasting)
  proved require kept_lasting

  is_by_director = after.follow_ups.all_changes(before.follow_ups, (key, _, row) => {
    made = contents(row, key.0) else return false
    on = saved_case(before, key.0) else return false
    roles.is_director(tx.role)
      and made.author_id == tx.user_id
      and made.made_at == tx.now
      and on.is_open
      and made.times_closed == on.times_closed
  })

  kept_by_director =
    tx.keeps_rule("only a director follows up an open case, as themselves and now", is_by_director)
  proved require kept_by_director
}

// ## Looking inside a row

fn saved_case(db: State, id: Str) -> Case? { contents(db.cases.get(id), id) }

// Returns none if there's no row, or if it belongs to another case. This tests nobody's access, so
// it has to stay private to the rules.
fn contents<T: Copy + Owned>(row: Private<T>?, case_id: Str) -> T? {
  (try row).read(private_rows.read_as(case_id))
}
