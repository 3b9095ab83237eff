import test_tabs { css }
import server/scenarios { kill, start, wait }
import ./answers
import ./fixtures { Clinic, due_on, staffed_clinic, team_of }
import ./main { play }

with scenarios

fn next_of(clinic: Clinic, case_id: Str) -> Text {
  next = clinic.summary(case_id).next_deadline else return "none"
  "{next.entry.title} in {next.days_left}"
}

// A scene starts on March 1, at 04:00 in the clinic's zone.
test "the next deadline is the earliest that isn't met, even if it has passed" {
  play(() => {
    clinic = staffed_clinic()
    id = clinic.open("Ortiz")
    expect next_of(clinic, id) == "none"
    clinic.add_deadline(id, "Hearing", "2027-03-11")
    clinic.add_deadline(id, "Answer", "2027-02-26")
    expect next_of(clinic, id) == "Answer in -3"
    clinic.ana.marks(id, "Answer")
    expect next_of(clinic, id) == "Hearing in 10"

    wait(19h)  // It's March 2 in UTC, but not yet at the clinic.
    expect next_of(clinic, id) == "Hearing in 10"
    wait(1h)
    expect next_of(clinic, id) == "Hearing in 9"
  })
}

test "a deadline that has moved can't be met, removed or edited from a screen that's behind" {
  play(() => {
    clinic = staffed_clinic()
    (id, ana, ben) = (clinic.open("Ortiz"), clinic.ana.client, clinic.ben.client)
    clinic.add_deadline(id, "Hearing", "2027-03-11")
    ListedDeadline { seen, entry, .. } = clinic.ana.sees(id, "Hearing")
    _ = ana.send(Server.deadlines.update(id, seen.id, Edit.of(entry, Entry {
      ..entry,
      due: entry.due.with_day(4),
    })))

    renaming =
      Server.deadlines.update(id, seen.id, Edit.of(entry, Entry { ..entry, title: "Trial" }))
    expect ben.send(renaming) fails e and e.code == "changed_elsewhere"
    expect ben.send(Server.deadlines.set_met(id, Seen.of(seen), true)) fails e
      and e.code == "changed_elsewhere"
    expect ben.send(Server.deadlines.remove(id, Seen.of(seen))) fails e
      and e.code == "changed_elsewhere"
    expect next_of(clinic, id) == "Hearing in 3"
  })
}

test "someone who isn't on a case can't read or change its deadlines" {
  play(() => {
    clinic = staffed_clinic()
    (id, cy) = (clinic.open("Ortiz"), clinic.cy.client)
    clinic.add_deadline(id, "Hearing", "2027-03-11")
    ListedDeadline { seen, entry, .. } = clinic.ana.sees(id, "Hearing")
    expect cy.send(Server.deadlines.list(id)) fails e and e.kind is :not_found
    expect cy.send(Server.deadlines.add(id, entry)) fails e and e.kind is :not_found
    expect cy.send(Server.deadlines.update(id, seen.id, Edit.of(entry, entry))) fails e
      and e.kind is :not_found
    expect cy.send(Server.deadlines.set_met(id, Seen.of(seen), true)) fails e
      and e.kind is :not_found
    expect cy.send(Server.deadlines.remove(id, Seen.of(seen))) fails e and e.kind is :not_found
  })
}

test "a student adds, moves, ticks off and removes a deadline" with test_tabs {
  play(() => {
    clinic = staffed_clinic()
    id = clinic.open("Ortiz")
    clinic.add_deadline(id, "Hearing", "2027-03-11")
    tab = clinic.ana.client.open_tab("/cases/{id}")
    tab.click("Add a deadline")
    tab.type("What's due", "Brief")
    tab.type("Date", "2027-03-20")
    tab.set_network(:lost_reply(1))
    tab.click("Save deadline")
    wait(10s)
    (dates, hearing) = (css(".deadline small"), "Mar 11, 2027 · in 10 days")
    expect tab.texts(dates) == [hearing, "Mar 20, 2027 · in 19 days"]

    tab.click("More for Brief")
    tab.click("Edit")
    tab.type("Date", "2027-02-27")
    tab.click("Save deadline")
    expect tab.texts(dates) == ["Feb 27, 2027 · 2 days overdue", hearing]
    expect clinic.ben.client.open_tab("/check-in")
      .is_visible("Brief · Feb 27, 2027 · 2 days overdue")

    tab.click("Mark met: Brief")
    expect tab.texts(dates) == [hearing, "Feb 27, 2027 · met"]
    tab.click("Not met: Brief")
    expect next_of(clinic, id) == "Brief in -2"

    tab.click("More for Brief")
    tab.click("Remove")
    tab.click("Remove it")
    expect tab.texts(dates) == [hearing]
    expect clinic.history(id).size == 6
  })
}

test "a deadline that has been met stays met when it's corrected" {
  play(() => {
    clinic = staffed_clinic()
    (id, ana) = (clinic.open_due("Ortiz", "2027-03-11"), clinic.ana)
    ana.marks(id, "Hearing")
    ana.edits(id, "Hearing", due_on("Trial", "2027-03-11"))
    expect ana.sees(id, "Trial").is_met and next_of(clinic, id) == "none"
  })
}

test "a deadline can't be reached by way of another case" {
  play(() => {
    clinic = staffed_clinic()
    (id, cy) = (clinic.open_due("Ortiz", "2027-03-11"), clinic.cy.client)
    own_id = clinic.open("Wu", team_of(clinic.ana, clinic.cy, clinic.sam))
    ListedDeadline { seen, entry, .. } = clinic.ana.sees(id, "Hearing")
    expect cy.send(Server.deadlines.update(own_id, seen.id, Edit.of(entry, entry))) fails e
      and e.kind is :not_found
    expect cy.send(Server.deadlines.remove(own_id, Seen.of(seen))) fails e and e.kind is :not_found
    expect next_of(clinic, id) == "Hearing in 10"
  })
}

fn march(day: Int) -> Entry { due_on("Hearing", "2027-03-{day.zero_pad(2)}") }

test "the history has each change to a deadline, in order among the answers" with test_tabs {
  play(() => {
    clinic = staffed_clinic()
    (id, ana, ben, sam) = (clinic.open("Ortiz"), clinic.ana, clinic.ben, clinic.sam)
    ana.adds(id, march(12))
    ben.edits(id, "Hearing", march(19))
    sam.says(id, :outsider(:court))
    sam.marks(id, "Hearing")
    ana.marks(id, "Hearing", is_met: false)
    wait(48h)
    clinic.director_as_colleague().removes(id, "Hearing")
    _ = clinic.open_due("Wu", "2027-03-11")
    kill()
    start([])

    tab = ben.client.open_tab("/cases/{id}")
    expect tab.texts(css(".history div")) == [
      "Director removed the deadline “Hearing” (Mar 19, 2027)",
      "Ana marked the deadline “Hearing” (Mar 19, 2027) as not met",
      "Sam marked the deadline “Hearing” (Mar 19, 2027) as met",
      "Sam: Waiting on the court",
      "Ben changed the deadline “Hearing” (Mar 12, 2027) to “Hearing” (Mar 19, 2027)",
      "Ana added the deadline “Hearing” (Mar 12, 2027)",
    ]

    expect tab.texts(css(".history small"))[..2].map(it => it.cut(',').0) == ["Mar 3", "Mar 1"]
    expect not tab.is_visible("Show earlier entries")
    expect clinic.summary(id).due == [:first_student, :second_student]

    whole = copy ben.client.send(Server.answers.history(id, 6)).entries
    for count in 0..6 {
      page = ben.client.send(Server.answers.history(id, count))
      expect page.entries == whole[..count] and page.has_more
    }

    for asked in [id, "missing"] {
      expect clinic.cy.client.send(Server.answers.history(asked, 6)) fails e
        and e.kind is :not_found
        and e.message == "There's no such case, or you aren't on it."
    }
  })
}

test "a change that alters nothing leaves no entry" {
  play(() => {
    clinic = staffed_clinic()
    id = clinic.open_due("Ortiz", "2027-03-12")
    clinic.ana.edits(id, "Hearing", march(12))
    clinic.ana.marks(id, "Hearing", is_met: false)
    expect clinic.history(id).size == 1
    clinic.ana.edits(id, "Hearing", Entry { ..march(12), title: "Trial" })
    expect clinic.history(id).size == 2
  })
}

// A scene starts just after 09:00 UTC.
test "one person can change a case's deadlines 200 times in a day, from midnight UTC" {
  set_time_limit(5m)
  play(() => {
    clinic = staffed_clinic()
    (id, other_id, ana) = (clinic.open("Ortiz"), clinic.open("Wu"), clinic.ana)
    ana.adds(id, march(12))
    for moves in 1..=199 { ana.edits(id, "Hearing", march(12 + moves % 2)) }

    wait(14h + 50m)
    refusal = "You've changed this case's deadlines 200 times today. Try again after midnight UTC."
    expect ana.edits(id, "Hearing", march(20)) fails e and e.message == refusal
    expect ana.marks(id, "Hearing") fails e and e.message == refusal
    expect ana.removes(id, "Hearing") fails e and e.message == refusal
    expect ana.adds(id, march(2)) fails e and e.message == refusal
    ana.edits(id, "Hearing", march(13))  // This alters nothing.
    expect clinic.summary(id).next_deadline?.entry == march(13) and clinic.history(id).size == 200

    ana.says(id, :mine)
    ana.adds(other_id, march(12))
    clinic.ben.edits(id, "Hearing", march(20))
    wait(10m)
    ana.edits(id, "Hearing", march(21))
  })
}
