// Scenes run the real main on a simulated network, disk and clock.
import server/members
import server/password_reset
import server/rules
import server/scenarios

// Starts the server and runs a scene.
pub fn play(scene: fn()) {
  settings: [Str] = [
    "ADMIN_EMAIL=director@example.com",
    "ADMIN_PASSWORD=a-password",
    "SMTP={scenarios.mail_relay_address("smtp")}",
    "TZ=EST5",
    "MAIL_FROM=app@example.com",
    "SITE_URL=https://app.example",
  ]

  scenarios.run(main_after_earlier_release, settings: settings, scene)
}

// A scene can change the accounts and nothing else, as an earlier release did, by starting with a
// setting such as WAS_DISABLED.
fn main_after_earlier_release() -> u8 {
  if Env.get("WAS_DISABLED") is some(id) {
    change_saved((_, tx) => members.disable(edit tx, id, members.allowed_by_app(), database))
  }

  if Env.get("WAS_MADE_STUDENT") is some(id) {
    change_saved((_, tx) => members.set_role(edit tx, id, 0, members.allowed_by_app(), database))
  }

  if Env.get("WAS_INVITED") is some(email) {
    change_saved((_, tx) => {
      _ = password_reset.invite(edit tx, email, members.allowed_by_app(), database)
    })
  }

  if Env.get("WAS_INVITED_AND_DISABLED") is some(email) {
    change_saved((_, tx) => {
      member = password_reset.invite(edit tx, email, members.allowed_by_app(), database)
      members.disable(edit tx, member.id, members.allowed_by_app(), database)
    })
  }

  main()
}

fn change_saved(change: saved_state.Edit<state.State>) {
  with saved_state.Store =
      (database.open(state.store_options) catch _ { panic("the store didn't open") }) {
    database.change(rules.no_caller(), change) catch _ { panic("the change was refused") }
  }
}
