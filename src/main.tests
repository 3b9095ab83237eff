// Scenes run the real main on a simulated network, disk and clock.
import error
import server/members
import server/rules
import server/scenarios

// Starts the server and runs a scene.
pub fn play(scene: fn()) {
  settings: [Str] = [
    "ADMIN_EMAIL=director@example.com",
    "ADMIN_PASSWORD=a-password",
    "SMTP={scenarios.mail_relay_address("smtp")}",
    "TZ=EST5",
    "MAIL_FROM=app@example.com",
    "SITE_URL=https://app.example",
  ]

  scenarios.run(main_after_earlier_release, settings: settings, scene)
}

// `start(["WAS_DISABLED=ID"])` first changes that account and nothing else, as earlier releases
// did.
fn main_after_earlier_release() -> u8 {
  if Env.get("WAS_DISABLED") is some(id) {
    change_accounts(tx => members.disable(edit tx, id, members.allowed_by_app(), database))
  }

  main()
}

fn change_accounts(change: pure fn(edit saved_state.Tx) fails error.Error) {
  {
    with saved_state.Store = database.open(state.store_options) {
      database.change(rules.no_caller(), (_, tx) => change(edit tx))
    }
  } catch _ {
    panic("the accounts couldn't be changed")
  }
}
