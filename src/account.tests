// Signing in, and the helpers that other scenes use for it.
import test_tabs { BrowserTab, open_tab }
import server/scenarios { Checkpoint, TestClient, anonymous, as_user, becomes_true, last_as_reply }
import ./main { play }
import ./people { invited }

// Ana Reyes is ana@example.com.
pub fn email_of(name: Str) -> Text { "{name.cut(' ').0.lower_ascii()}@example.com" }

// Returns the code in each mail to them that has one, oldest first. It ends the mail's first line.
pub fn mailed_codes(name: Str, since: Checkpoint) -> List<Text> {
  since.outgoing_calls("MAIL {email_of(name)}")
    .filter_map(mail => { Text(try last_as_reply([mail]).body.lines()[0].cut('#').1) })
}

// Waits for a mail that has a code, and returns the newest.
pub fn mailed_code(name: Str, since: Checkpoint) -> Text {
  expect becomes_true(20s, () => not mailed_codes(name, since).is_empty())
  mailed_codes(name, since).last() else panic("none has come")
}

// The settings in `play` add a director, who is `signed_in("director")`.
pub fn signed_in(name: Str) -> TestClient {
  signing_in = Server.account.sign_in(email_of(name), "a-password")
  as_user(name).with_login(anonymous().post_call(signing_in))
}

pub fn sign_in_by_form(tab: BrowserTab, name: Str, password: Str) {
  tab.type("Email", email_of(name))
  tab.type("Password", password)
  tab.click("Sign in")
}

test "signing in takes the right password, which its owner can change" with scenarios, test_tabs {
  play(() => {
    (_, tab) = (invited("ann"), open_tab("/"))
    sign_in_by_form(tab, "ann", "a-wrong-one")
    expect tab.is_visible("Those details don't match an account.")
    sign_in_by_form(tab, "ann", "a-password")
    tab.visit("/account")
    tab.type("Current password", "a-password")
    tab.type("New password", "another-password")
    tab.click("Change password")
    expect tab.is_visible("Your password has been changed.")
  })
}
