import server/scenarios { Checkpoint, checkpoint, last_as_reply, wait }
import ./fixtures { staffed_clinic, team_of }
import ./main { play }
import ./people

with scenarios

// Each person's name, once for every mail that they've been sent.
fn mailed(since: Checkpoint) -> Text {
  names = ["ana", "ben", "cy", "sam", "director"]
  names
    .flat_map(name => since.outgoing_calls("MAIL {name}@example.com").map(_ => Text(name)))
    .join(" ")
}

test "someone is mailed once when teammates start waiting on them, and the mail names no case" {
  play(() => {
    clinic = staffed_clinic()
    (id, since) = (clinic.open("Ortiz"), checkpoint())
    for waiter in [clinic.ana, clinic.ana, clinic.sam] {
      waiter.says(id, :teammate(clinic.ben.id), "The lease")
      wait(1m)
    }

    expect mailed(since) == "ben"
    body = copy last_as_reply(since.outgoing_calls("MAIL ben@example.com")).body
    expect body.contains("is yours") and body.contains("https://app.example/check-in")
    expect not body.contains("Ortiz") and not body.contains("lease")
  })
}

test "someone who has already claimed the move isn't mailed" {
  play(() => {
    clinic = staffed_clinic()
    (id, since) = (clinic.open("Ortiz"), checkpoint())
    clinic.ben.says(id, :mine)
    clinic.ana.says(id, :teammate(clinic.ben.id))
    wait(1m)
    expect mailed(since) == ""
  })
}

test "on weekday mornings, everyone whose answer is due on an open case is reminded" {
  play(() => {
    clinic = staffed_clinic()
    clinic.close(clinic.open("Abbott", team_of(clinic.ana, clinic.cy, clinic.sam)))
    clinic.ana.says(clinic.open("Ortiz"), :mine)
    clinic.director.send(Server.people.set_disabled(clinic.sam.id, true))

    // This runs from Monday to the next Monday.
    for expected in ["ben", "ben", "ben", "ben", "ben", "", "", "ana ben"] {
      since = checkpoint()
      wait(24h)
      expect mailed(since) == expected
    }
  })
}
