// The rules that every change has to follow, whichever mutation or job makes it. If one is broken,
// nothing is saved. `stet prove` shows that no change can break one that's `proved`.
part of state

pub State is saved_state.Stored {
  keeps_members = true
  keeps_jobs = true
  staff_role = Role.director.rank()  // The lowest rank for an export that takes `Staff`.

  fn rules(before: State, after: State, edit tx: saved_state.Tx) {
    // A new table won't compile until it's listed here.
    State {
      names,
      cases,
      answers,
      deadlines,
      deadline_changes,
      follow_ups,
      ended_answers,
      disabled,
      invitations,
    } = after

    is_director = roles.is_director(tx.role)

    // Someone who could take a teammate's name could seem to answer for them.
    kept_names = tx.keeps_rule(
      "only a director sets a name",
      is_director or names.all_changes(before.names, (_, _, _) => false),
    )
    proved require kept_names

    kept_names_apart = tx.keeps_rule(
      "nobody is given a name that someone else has",
      names.all_new_values(before.names, name => name, name => after.count_named(name) <= 1),
    )
    proved require kept_names_apart

    matches_accounts = disabled.all_changes(before.disabled, (id, _, row) => {
      (row is not none) == roles.is_disabled(tx.members, id)
    })

    kept_disabled = tx.keeps_rule("who is disabled is copied from the accounts", matches_accounts)
    proved require kept_disabled

    is_from_sender = invitations.all_changes(before.invitations, (_, _, row) => {
      sent = row else return true
      is_director and (sent.has_ended or sent.sender_id == tx.user_id)
    })

    kept_senders = tx.keeps_rule("an invitation is from the director who sends it", is_from_sender)
    proved require kept_senders

    is_dated = invitations.all_changes(before.invitations, (_, _, row) => {
      sent = row else return true
      sent.has_ended or sent.sent_at == tx.now
    })

    kept_sent_at = tx.keeps_rule("an invitation is dated when it's sent", is_dated)
    proved require kept_sent_at

    kept_directors_only = tx.keeps_rule(
      "only a director opens or changes a case",
      is_director or cases.all_changes(before.cases, (_, _, _) => false),
    )
    proved require kept_directors_only

    kept_cases = tx.keeps_rule(
      "a case is never deleted",
      cases.all_changes(before.cases, (id, _, row) => contents(row, id) is not none),
    )
    proved require kept_cases

    seats_fit = cases.all_changes(before.cases, (id, old_row, row) => {
      team = contents(row, id)?.team else return true
      roles.misfilled_seat(tx.members, team, contents(old_row, id)?.team) is none
    })

    kept_seats = tx.keeps_rule("a case is given two students and a lawyer", seats_fit)
    proved require kept_seats

    reopened_seats_fit = cases.all_changes(before.cases, (id, old_row, row) => {
      saved = contents(row, id) else return true
      is_reopened = saved.is_open and contents(old_row, id)?.is_open == false
      not is_reopened or roles.misfit_seat(tx.members, saved.team) is none
    })

    kept_reopening = tx.keeps_rule("a case is only reopened if its seats fit", reopened_seats_fit)
    proved require kept_reopening

    kept_answers = tx.keeps_rule(
      "an answer is never edited or removed",
      answers.all_old_rows(before.answers, _ => false),
    )
    proved require kept_answers

    is_own = all_new_answers(before, after, (given, _) => given.author_id == tx.user_id)
    kept_authors = tx.keeps_rule("nobody answers for someone else", is_own)
    proved require kept_authors

    is_dated_now = all_new_answers(before, after, (given, _) => given.given_at == tx.now)
    kept_dates = tx.keeps_rule("an answer is dated when it's given", is_dated_now)
    proved require kept_dates

    is_by_team =
      all_new_answers(before, after, (given, on) => on.is_open and on.team.has(given.author_id))
    kept_teams = tx.keeps_rule("only the people on an open case answer on it", is_by_team)
    proved require kept_teams

    names_teammate = all_new_answers(before, after, (given, on) => {
      :teammate(id) = given.move else return true
      on.team.are_teammates(given.author_id, id)
    })

    kept_teammates = tx.keeps_rule("an answer names only a teammate", names_teammate)
    proved require kept_teammates

    kept_endings = tx.keeps_rule(
      "only a director ends an answer, and that's never undone",
      ended_answers.all_changes(
        before.ended_answers,
        (_, _, row) => is_director and row is not none,
      ),
    )
    proved require kept_endings

    // This is about every answer, so it's proved and isn't tested as the server runs.
    if not tx.skips_proof {
      proved require facts.ends_answers_for_good(before, after)
    }

    has_few_answers = answers.all_changes(before.answers, (key, _, _) => {
      after.count_answers_today(key.0, tx.user_id, tx.now) <= max_daily_answers
    })

    kept_few_answers = tx.keeps_rule("a day's answers on a case are limited", has_few_answers)
    proved require kept_few_answers

    may_keep_deadlines = deadlines.all_changes(before.deadlines, (key, _, row) => {
      on = saved_case(before, key.0) else return false
      is_under_own_case = row is none or contents(row, key.0) is not none
      is_under_own_case and on.is_open and (is_director or on.team.has(tx.user_id))
    })

    kept_deadlines = tx.keeps_rule(
      "only its team and the director change a case's deadlines, and only while it's open",
      may_keep_deadlines,
    )
    proved require kept_deadlines

    has_few_deadlines = deadlines.all_changes(before.deadlines, (key, old_row, _) => {
      old_row is not none or deadlines.count_under(key.0) <= max_deadlines
    })

    kept_few_deadlines = tx.keeps_rule("a case's deadlines are limited", has_few_deadlines)
    proved require kept_few_deadlines

    is_recorded =
      deadlines.all_changes(before.deadlines, (key, _, _) => has_new_record(before, after, key))

    // A proof can't follow `has_new_record`, so it's given the same rule in other words.
    tx.guard_rule("every change to a deadline is recorded", is_recorded)
    if not tx.skips_proof {
      proved require facts.records_each_change(before, after)
    }

    kept_records = tx.keeps_rule(
      "a deadline's record is never edited or removed",
      deadline_changes.all_old_rows(before.deadline_changes, _ => false),
    )
    proved require kept_records

    are_records_true = deadline_changes.all_changes(before.deadline_changes, (key, _, row) => {
      made = contents(row, key.0) else return false
      changed: RowKey = (key.0, made.deadline_id)
      made.author_id == tx.user_id
        and made.made_at == tx.now
        and describes(
          made.action,
          contents(before.deadlines.get(changed), key.0),
          contents(deadlines.get(changed), key.0),
        )
    })

    kept_records_true =
      tx.keeps_rule("a record says who did what to a deadline, and when", are_records_true)
    proved require kept_records_true

    has_few_changes = deadline_changes.all_changes(before.deadline_changes, (key, _, _) => {
      after.count_changes_today(key.0, tx.user_id, tx.now) <= max_daily_changes
    })

    kept_few_changes =
      tx.keeps_rule("a day's changes to a case's deadlines are limited", has_few_changes)
    proved require kept_few_changes

    kept_follow_ups = tx.keeps_rule(
      "a follow-up is never edited or removed",
      follow_ups.all_old_rows(before.follow_ups, _ => false),
    )
    proved require kept_follow_ups

    is_by_director = follow_ups.all_changes(before.follow_ups, (key, _, row) => {
      made = contents(row, key.0) else return false
      on = saved_case(before, key.0) else return false
      is_director
        and made.author_id == tx.user_id
        and made.made_at == tx.now
        and on.is_open
        and made.times_closed == on.times_closed
    })

    kept_by_director = tx.keeps_rule(
      "only a director follows up an open case, as themselves and now",
      is_by_director,
    )
    proved require kept_by_director

    counts_closings = cases.all_changes(before.cases, (id, old_row, row) => {
      was = contents(old_row, id) else return true
      saved = contents(row, id) else return true
      saved.times_closed == was.times_closed + if was.is_open and not saved.is_open { 1 } else { 0 }
    })

    kept_closings = tx.keeps_rule("a case counts its closings", counts_closings)
    proved require kept_closings
  }
}

// Whether exactly one of the records that are being added is about this deadline.
fn has_new_record(before: State, after: State, key: RowKey) -> Bool {
  added = after.deadline_changes.total_change(before.deadline_changes, row => {
    if contents(row, key.0)?.deadline_id == key.1 { 1 } else { 0 }
  })

  added == 1
}

// Whether the action is all that happened to a deadline. Nothing describes one that's unaltered.
fn describes(action: deadline.Action, before: Deadline?, after: Deadline?) -> Bool {
  match (action, before, after) {
    (:added(entry), none, some(saved)) => saved.entry == entry and not saved.is_met
    (:edited(from, to), some(was), some(saved)) =>
      was.entry == from and saved.entry == to and from != to and saved.is_met == was.is_met
    (:marked(entry, is_met), some(was), some(saved)) => was.entry == entry
      and saved.entry == entry
      and was.is_met != is_met
      and saved.is_met == is_met
    (:removed(entry), some(was), none) => was.entry == entry
    else => false
  }
}

// Tests each answer that's being given, along with the case that it's on.
fn all_new_answers(before: State, after: State, holds: fn(Answer, Case) -> Bool) -> Bool {
  after.answers.all_changes(before.answers, (key, _, row) => {
    contents(row, key.0) is some(given)
      and saved_case(before, key.0) is some(on)
      and holds(given, on)
  })
}

fn saved_case(db: State, id: Str) -> Case? { contents(db.cases.get(id), id) }

// Returns none if there's no row, or if it belongs to another case. This tests nobody's access, so
// it has to stay private to the rules.
fn contents<T: Copy + Owned>(row: Private<T>?, case_id: Str) -> T? {
  (try row).read(private_rows.read_as(case_id))
}
