// The people in a scene: how they're invited and sign in, and what they do.
import calls { Edit, Seen }
import test_tabs { BrowserTab }
import server/scenarios {
  Checkpoint, TestClient, anonymous, as_user, becomes_true, checkpoint, last_as_reply,
}
import ./account
import ./answers
import ./deadlines { ListedDeadline }
import ./model/answer { Move, Note }
import ./model/deadline { Entry }
import ./people { Person }
import ./reset
import ./roles { Role }

pub data Colleague { id: Text, client: TestClient }

// Someone new, whom the director has invited, and who has accepted and signed in.
pub fn colleague(name: Str, role: Role = :student) -> Colleague {
  director = signed_in("director")
  use_link(send_invitation(director, name, role))
  Colleague { client: signed_in(name), id: id_of(director, name) }
}

// ## Accounts

// Ana Reyes is ana@example.com.
pub fn email_of(name: Str) -> Text { "{name.cut(' ').0.lower_ascii()}@example.com" }

// Returns the code in each mail to them that has one, oldest first. It ends the mail's first line.
pub fn mailed_codes(name: Str, since: Checkpoint) -> List<Text> {
  since.outgoing_calls("MAIL {email_of(name)}")
    .filter_map(mail => { Text(try last_as_reply([mail]).body.lines()[0].cut('#').1) })
}

// Waits for a mail that has a code, and returns the newest.
pub fn mailed_code(name: Str, since: Checkpoint) -> Text {
  expect becomes_true(20s, () => not mailed_codes(name, since).is_empty())
  mailed_codes(name, since).last() else panic("none has come")
}

// The settings in `play` add a director, who is `signed_in("director")`.
pub fn signed_in(name: Str) -> TestClient {
  signing_in = Server.account.sign_in(email_of(name), "a-password")
  as_user(name).with_login(anonymous().post_call(signing_in))
}

pub fn sign_in_by_form(tab: BrowserTab, name: Str, password: Str) {
  tab.type("Email", email_of(name))
  tab.type("Password", password)
  tab.click("Sign in")
}

// Returns the code in the link that they're mailed.
pub fn send_invitation(director: TestClient, name: Str, role: Role = :student) -> Text {
  since = checkpoint()
  director.send(Server.people.invite(name, email_of(name), role))
  mailed_code(name, since)
}

pub fn use_link(code: Str) {
  anonymous().send(Server.reset.set_password(code, "a-password"))
}

// What People is sent about them.
pub fn person_of(director: TestClient, name: Str) -> Person {
  everyone = director.send(Server.people.list())
  everyone.first_where(it => it.email == email_of(name)) else panic("not listed")
}

pub fn id_of(director: TestClient, name: Str) -> Text { person_of(director, name).id }

// ## On a case

pub fn Colleague.says(self, case_id: Str, move: Move, note: Note = "") {
  @client.send(Server.answers.give(case_id, move, note))
}

pub fn Colleague.adds(self, case_id: Str, entry: Entry) {
  @client.send(Server.deadlines.add(case_id, entry))
}

// The deadline that has this title, as they see it now. The next three act on that.
pub fn Colleague.sees(self, case_id: Str, title: Str) -> ListedDeadline {
  listed = @client.send(Server.deadlines.list(case_id))
  listed.first_where(it => it.entry.title == title) else panic("not listed")
}

pub fn Colleague.edits(self, case_id: Str, title: Str, to: Entry) {
  ListedDeadline { seen, entry, .. } = @sees(case_id, title)
  _ = @client.send(Server.deadlines.update(case_id, seen.id, Edit.of(entry, to)))
}

pub fn Colleague.marks(self, case_id: Str, title: Str, is_met: Bool = true) {
  @client.send(Server.deadlines.set_met(case_id, Seen.of(@sees(case_id, title).seen), is_met))
}

pub fn Colleague.removes(self, case_id: Str, title: Str) {
  @client.send(Server.deadlines.remove(case_id, Seen.of(@sees(case_id, title).seen)))
}
