import test_tabs { css }
import server/scenarios { checkpoint, wait }
import ../share/seats { Seat }
import ./answers
import ./fixtures { Ortiz, day, play_ortiz }

with scenarios, test_tabs

fn count_entries(ortiz: Ortiz) -> Int {
  ortiz.dan.client.send(Server.answers.history(ortiz.id, 100)).entries
    .count(it => it is :follow_up(_))
}

// ## Recording one

test "a follow-up needs a director, an open case and a date in the next 90 days" {
  play_ortiz(ortiz => {
    (clinic, listed) = (ortiz.clinic, ortiz.clinic.concerns(ortiz.id))
    for date in ["2027-02-28", "2027-05-31", "9999-12-31"] {
      expect ortiz.follow_up(date) fails e and e.kind is :invalid and e.field == "look_again_on"
    }

    recording = Server.follow_ups.record(ortiz.id, listed, "Called", day("2027-05-03"))
    for member in [clinic.ana, clinic.sam] {
      expect member.client.send(recording) fails e and e.kind is :forbidden
    }

    missing = Server.follow_ups.record("missing", listed, "Called", day("2027-05-03"))
    expect clinic.cy.client.send(recording) fails e and e.kind is :not_found
    expect clinic.cy.client.post_call(recording).body == clinic.cy.client.post_call(missing).body

    clinic.close(ortiz.id)
    expect ortiz.follow_up("2027-05-03") fails e
      and e.message == "The director has closed this case."
    expect count_entries(ortiz) == 0
  })
}

test "the server itself refuses a note that's blank or too long" {
  play_ortiz(ortiz => {
    ortiz.clinic.ana.says(ortiz.id, :mine)
    for (note, status) in [
      ("", 400),
      (" \u{a0}", 400),
      ("é".repeat(301), 400),
      ("é".repeat(300), 200),
    ] {
      body = "\{\"case_id\":\"{ortiz.id}\",\"listed\":[],\"note\":\"{note}\",\"look_again_on\":\"2027-05-03\"}"
      expect ortiz.dan.client.post("/_calls/follow_ups/record", body).status() == status
    }

    expect count_entries(ortiz) == 1
  })
}

test "a follow-up is in History among the answers, but it's no answer and sends no mail" {
  play_ortiz(ortiz => {
    wait(1m)
    (before, since) = (ortiz.clinic.summary(ortiz.id), checkpoint())
    ortiz.follow_up("2027-05-30")
    wait(1h)
    after = ortiz.clinic.summary(ortiz.id)
    expect after.due == Seat.all and after.stances == before.stances
    expect since.outgoing_calls("MAIL").is_empty()

    ortiz.clinic.ben.says(ortiz.id, :outsider(:court))
    ortiz.follow_up("2027-03-01", "Look again now")
    tab = ortiz.clinic.ana.client.open_tab("/cases/{ortiz.id}")
    expect tab.texts(css(".history div")) == [
      "Dan followed up, to look again on Mar 1, 2027 — Look again now",
      "Ben: Waiting on the court",
      "Dan followed up, to look again on May 30, 2027 — Decision reserved",
    ]

    expect tab.texts(css(".history small")).all(it => it.starts_with("Mar 1, 2027"))
    expect ortiz.dan.client.send(Server.answers.history(ortiz.id, 2)).has_more
  })
}

test "a follow-up is refused if the case has a concern that its form didn't list" {
  play_ortiz(ortiz => {
    (clinic, id) = (ortiz.clinic, ortiz.id)
    clinic.sam.says(id, :outsider(:court))
    stale = Server.follow_ups.record(id, clinic.concerns(id), "Called", day("2027-05-03"))
    if each(true, false) {
      clinic.ana.says(id, :teammate(clinic.ben.id))
    } else {
      clinic.ana.says(id, :mine)
      clinic.ana.says(id, :outsider(:court))
    }

    expect ortiz.dan.client.send(stale) fails e and e.code == "new_concern"
    expect count_entries(ortiz) == 0
  })
}
