// What the server does as it starts, to bring an earlier release's data up to date.
import server/rules
import ./roles
import ./state { database }

// That data may have disabled accounts that aren't in `State.disabled` yet.
pub fn add_missing_disabled() {
  (saved, accounts) = (database.state(), database.members())
  for member in accounts.list().items {
    if member.disabled and not saved.disabled.has(member.id) {
      database.change(rules.no_caller(), (db, tx) => {
        if roles.is_disabled(tx.members, member.id) { db.disabled.put(member.id, ()) }
      })
    }
  }
}
