// These call the server directly, as anyone could.
import tasks
import server/scenarios { anonymous, kill, move_clock, start, wait }
import ./fixtures { staffed_clinic }
import ./main { play }

with scenarios

test "an answer is the caller's own, and lasts through a restart until it expires" {
  play(() => {
    clinic = staffed_clinic()
    (id, other_id) = (clinic.open("Ortiz"), clinic.open("Wu"))
    clinic.ben.says(id, :mine)
    expect clinic.summary(id).stances.who_says(:mine) == [:second_student]
    expect clinic.status(other_id) is :silent

    kill()
    wait(167h)
    start([])
    expect clinic.status(id) is :moving
    wait(1h)
    expect clinic.status(id) is :silent
  })
}

test "a claim that was dated by a fast clock doesn't keep its case moving once that's put right" {
  play(() => {
    clinic = staffed_clinic()
    id = clinic.open("Ortiz")
    move_clock(20 * 24h)
    clinic.ana.says(id, :mine)
    move_clock(-20 * 24h)
    wait(168h)
    expect clinic.status(id) is :silent and clinic.summary(id).due.has(:first_student)

    clinic.ana.says(id, :mine)
    expect clinic.status(id) is :moving
  })
}

test "only the people on a case answer on it, and not the director" {
  play(() => {
    clinic = staffed_clinic()
    id = clinic.open("Ortiz")
    claiming = Server.answers.give(id, :mine, "")
    expect anonymous().send(claiming) fails e and e.kind is :signed_out
    expect clinic.cy.client.send(claiming) fails e and e.kind is :not_found
    expect clinic.director.send(claiming) fails e
      and e.message == "Only the people on a case can say whose move it is."
    expect clinic.status(id) is :silent
  })
}

test "an answer can't name its author, someone off the case, or an outsider with no name" {
  play(() => {
    clinic = staffed_clinic()
    id = clinic.open("Ortiz")
    for named in [clinic.ana.id, clinic.cy.id, ""] {
      expect clinic.ana.says(id, :teammate(named)) fails e
        and e.message.contains("isn't one of your teammates")
    }

    for blank in [" ", "\u{200b}"] {
      expect clinic.ana.says(id, :outsider(:other), blank) fails e
        and e.message == "Say who you're waiting on."
    }

    clinic.ana.says(id, :outsider(:other), "The interpreter")
  })
}

test "three people who answer at once are all heard" {
  play(() => {
    clinic = staffed_clinic()
    (id, team) = (clinic.open("Ortiz"), [clinic.ana, clinic.ben, clinic.sam])
    simulate(only: [], () => {
      _ = tasks.map_index(3, i => team[i].says(id, :teammate(team[(i + 1) % 3].id)))
    })

    expect clinic.status(id) is :circle
  })
}

test "an answer that's sent again is saved once, even if the server crashes or its disk fails" {
  play(() => {
    clinic = staffed_clinic()
    id = clinic.open("Ortiz")
    same_call = clinic.ana.client.with_header("idempotency-key", "first-answer")
    _ = simulate(() => same_call.post_call(Server.answers.give(id, :mine, "")))
    same_call.send(Server.answers.give(id, :mine, ""))
    expect clinic.history(id).size == 1
  })
}
