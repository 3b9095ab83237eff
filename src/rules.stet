// The rules that every change has to follow, whichever mutation or job makes it. If one is broken,
// nothing is saved. `stet prove` shows that no change can break one that's `proved`.
part of state

pub State is saved_state.Stored {
  keeps_members = true
  keeps_jobs = true
  staff_role = Role.director.rank()  // The lowest rank for an export that takes `Staff`.

  fn rules(before: State, after: State, edit tx: saved_state.Tx) {
    // A new table won't compile until it's listed here.
    State { names, cases } = after
    is_director = roles.is_director(tx.role)

    only_own_name = names.all_changes(before.names, (id, _, _) => id == tx.user_id)
    tx.guard_rule("only a director sets someone else's name", only_own_name or is_director)

    kept_directors_only = tx.keeps_rule(
      "only a director opens or changes a case",
      is_director or cases.all_changes(before.cases, (_, _, _) => false),
    )
    proved require kept_directors_only

    kept_cases = tx.keeps_rule(
      "a case is never deleted",
      cases.all_changes(before.cases, (id, _, row) => contents(row, id) is not none),
    )
    proved require kept_cases

    seats_fit = cases.all_changes(before.cases, (id, old_row, row) => {
      team = contents(row, id)?.team else return true
      roles.misfilled_seat(tx.members, team, contents(old_row, id)?.team) is none
    })

    kept_seats = tx.keeps_rule("a case is given two students and a lawyer", seats_fit)
    proved require kept_seats
  }
}

// Returns none if there's no row, or if it belongs to another case. This tests nobody's access, so
// it has to stay private to the rules.
fn contents<T: Copy + Owned>(row: Private<T>?, case_id: Str) -> T? {
  (try row).read(private_rows.read_as(case_id))
}
