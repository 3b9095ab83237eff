import server/scenarios { Checkpoint, checkpoint, kill, last_as_reply, set_peer, start, wait }
import ./colleagues { id_of }
import ./fixtures { play_ortiz, staffed_clinic, team_of }
import ./main { play }
import ./model/case { Team }
import ./people

with scenarios

// Each person's name, once for every mail that they've been sent.
fn mailed(since: Checkpoint) -> Text {
  names = ["ana", "ben", "cy", "sam", "director"]
  names
    .flat_map(name => since.outgoing_calls("MAIL {name}@example.com").map(_ => Text(name)))
    .join(" ")
}

test "someone is mailed once when teammates start waiting on them, and the mail names no case" {
  play(() => {
    clinic = staffed_clinic()
    (id, since) = (clinic.open("Ortiz"), checkpoint())
    for waiter in [clinic.ana, clinic.ana, clinic.sam] {
      waiter.says(id, :teammate(clinic.ben.id), "The lease")
      wait(1m)
    }

    expect mailed(since) == "ben"
    body = copy last_as_reply(since.outgoing_calls("MAIL ben@example.com")).body
    expect body.contains("is yours") and body.contains("https://app.example/check-in")
    expect not body.contains("Ortiz") and not body.contains("lease")
  })
}

test "someone who has already claimed the move isn't mailed" {
  play(() => {
    clinic = staffed_clinic()
    (id, since) = (clinic.open("Ortiz"), checkpoint())
    clinic.ben.says(id, :mine)
    clinic.ana.says(id, :teammate(clinic.ben.id))
    wait(1m)
    expect mailed(since) == ""
  })
}

test "on weekday mornings, everyone whose answer is due on an open case is reminded" {
  play(() => {
    clinic = staffed_clinic()
    clinic.close(clinic.open("Abbott", team_of(clinic.ana, clinic.cy, clinic.sam)))
    clinic.ana.says(clinic.open("Ortiz"), :mine)
    clinic.director.send(Server.people.set_disabled(clinic.sam.id, true))

    // This runs from Monday to the next Monday.
    for expected in ["ben", "ben", "ben", "ben", "ben", "", "", "ana ben"] {
      since = checkpoint()
      wait(24h)
      expect mailed(since) == expected
    }
  })
}

fn last_mail_to_ben(since: Checkpoint) -> Text {
  mail = last_as_reply(since.outgoing_calls("MAIL ben@example.com"))
  "{mail.header("subject")} | {mail.body.lines().filter(line => not line.is_blank()).join(" | ")}"
}

test "a reminder says just this, so it names no case and no person" {
  play(() => {
    clinic = staffed_clinic()
    (id, since) = (clinic.open("Ortiz"), checkpoint())
    clinic.ana.says(id, :teammate(clinic.ben.id), "The lease")
    wait(1m)
    expect last_mail_to_ben(since)
      == "A teammate is waiting on you | A teammate thinks that the next move on one of your cases is yours. | https://app.example/check-in"
    wait(5h)
    expect last_mail_to_ben(since)
      == "Whose move is it? | Your weekly answer is due on at least one of your cases. | https://app.example/check-in"
  })
}

test "someone who thinks that it's another's move is mailed, each time that a wait on them starts" {
  play(() => {
    clinic = staffed_clinic()
    (id, since) = (clinic.open("Ortiz"), checkpoint())
    clinic.ben.says(id, :outsider(:court))
    for expected in ["ben", "ben ben"] {
      clinic.ana.says(id, :mine)
      clinic.ana.says(id, :teammate(clinic.ben.id))
      wait(1m)
      expect mailed(since) == expected
    }
  })
}

// A scene starts at 04:00 in the clinic's zone.
test "the morning's reminder comes once, at 08:00, and to a director who supervises too" {
  play(() => {
    clinic = staffed_clinic()
    team = team_of(clinic.ana, clinic.ben, clinic.director_as_colleague())
    for title in ["Ortiz", "Wu"] { _ = clinic.open(title, team) }
    since = checkpoint()
    wait(4h - 1m)
    expect mailed(since) == ""
    wait(2m)
    expect mailed(since) == "ana ben director"

    kill()
    start([])
    wait(1h)
    expect mailed(since) == "ana ben director"
  })
}

test "someone who hasn't accepted their invitation isn't reminded" {
  play(() => {
    clinic = staffed_clinic()
    clinic.director.send(Server.people.invite("Eve", "eve@example.com", :student))
    wait(1m)
    (eve_id, since) = (id_of(clinic.director, "Eve"), checkpoint())
    team = Team { ..team_of(clinic.ana, clinic.ben, clinic.sam), second_student: eve_id }
    clinic.ana.says(clinic.open("Ortiz", team), :teammate(eve_id))
    wait(24h)
    expect mailed(since) == "sam" and since.outgoing_calls("MAIL eve@example.com").is_empty()
  })
}

test "while the relay is down, a reminder that's unsent stands in for any later one" {
  play_ortiz(ortiz => {
    set_peer("smtp", :down)
    ortiz.wait_until("03-02T09:00")
    ortiz.clinic.ana.says(ortiz.id, :teammate(ortiz.clinic.ben.id))
    ortiz.wait_until("03-02T10:00")
    since = checkpoint()
    set_peer("smtp", :ok)
    ortiz.wait_until("03-03T06:00")
    expect since.outgoing_calls("MAIL ben@example.com").map(mail => mail.header("subject"))
      == ["Whose move is it?"]
  })
}
