import test_tabs { css }
import server/scenarios { wait }
import ./fixtures { Clinic, staffed_clinic, team_of }
import ./main { play }

with scenarios

fn first_listed(clinic: Clinic, case_id: Str) -> ListedDeadline {
  clinic.director.send(Server.deadlines.list(case_id))[0]
}

fn next_of(clinic: Clinic, case_id: Str) -> Text {
  next = clinic.summary(case_id).next_deadline else return "none"
  "{next.entry.title} in {next.days_left}"
}

// A scene starts on March 1, at 04:00 in the clinic's zone.
test "the next deadline is the earliest that isn't met, even if it has passed" {
  play(() => {
    clinic = staffed_clinic()
    id = clinic.open("Ortiz")
    expect next_of(clinic, id) == "none"
    clinic.add_deadline(id, "Hearing", "2027-03-11")
    clinic.add_deadline(id, "Answer", "2027-02-26")
    expect next_of(clinic, id) == "Answer in -3"
    clinic.ana.client.send(
      Server.deadlines.set_met(id, Seen.of(first_listed(clinic, id).seen), true)
    )
    expect next_of(clinic, id) == "Hearing in 10"

    wait(19h)  // It's March 2 in UTC, but not yet at the clinic.
    expect next_of(clinic, id) == "Hearing in 10"
    wait(1h)
    expect next_of(clinic, id) == "Hearing in 9"
  })
}

test "a deadline that has moved can't be met, removed or edited from a screen that's behind" {
  play(() => {
    clinic = staffed_clinic()
    (id, ana, ben) = (clinic.open("Ortiz"), clinic.ana.client, clinic.ben.client)
    clinic.add_deadline(id, "Hearing", "2027-03-11")
    ListedDeadline { seen, entry, .. } = first_listed(clinic, id)
    _ = ana.send(Server.deadlines.update(id, seen.id, Edit.of(entry, Entry {
      ..entry,
      due: entry.due.with_day(4),
    })))

    renaming =
      Server.deadlines.update(id, seen.id, Edit.of(entry, Entry { ..entry, title: "Trial" }))
    expect ben.send(renaming) fails e and e.code == "changed_elsewhere"
    expect ben.send(Server.deadlines.set_met(id, Seen.of(seen), true)) fails e
      and e.code == "changed_elsewhere"
    expect ben.send(Server.deadlines.remove(id, Seen.of(seen))) fails e
      and e.code == "changed_elsewhere"
    expect next_of(clinic, id) == "Hearing in 3"
  })
}

test "someone who isn't on a case can't read or change its deadlines" {
  play(() => {
    clinic = staffed_clinic()
    (id, cy) = (clinic.open("Ortiz"), clinic.cy.client)
    clinic.add_deadline(id, "Hearing", "2027-03-11")
    ListedDeadline { seen, entry, .. } = first_listed(clinic, id)
    expect cy.send(Server.deadlines.list(id)) fails e and e.kind is :not_found
    expect cy.send(Server.deadlines.add(id, entry)) fails e and e.kind is :not_found
    expect cy.send(Server.deadlines.update(id, seen.id, Edit.of(entry, entry))) fails e
      and e.kind is :not_found
    expect cy.send(Server.deadlines.set_met(id, Seen.of(seen), true)) fails e
      and e.kind is :not_found
    expect cy.send(Server.deadlines.remove(id, Seen.of(seen))) fails e and e.kind is :not_found
  })
}

test "a student adds, moves, ticks off and removes a deadline" with test_tabs {
  play(() => {
    clinic = staffed_clinic()
    id = clinic.open("Ortiz")
    clinic.add_deadline(id, "Hearing", "2027-03-11")
    tab = clinic.ana.client.open_tab("/cases/{id}")
    tab.click("Add a deadline")
    tab.type("What's due", "Brief")
    tab.type("Date", "2027-03-20")
    tab.set_network(:lost_reply(1))
    tab.click("Save deadline")
    wait(10s)
    (dates, hearing) = (css(".deadline small"), "Mar 11, 2027 · in 10 days")
    expect tab.texts(dates) == [hearing, "Mar 20, 2027 · in 19 days"]

    tab.click("More for Brief")
    tab.click("Edit")
    tab.type("Date", "2027-02-27")
    tab.click("Save deadline")
    expect tab.texts(dates) == ["Feb 27, 2027 · 2 days overdue", hearing]
    expect clinic.ben.client.open_tab("/check-in")
      .is_visible("Brief · Feb 27, 2027 · 2 days overdue")

    tab.click("Mark met: Brief")
    expect tab.texts(dates) == [hearing, "Feb 27, 2027 · met"]
    tab.click("Not met: Brief")
    expect next_of(clinic, id) == "Brief in -2"

    tab.click("More for Brief")
    tab.click("Remove")
    tab.click("Remove it")
    expect tab.texts(dates) == [hearing]
  })
}

test "a deadline that has been met stays met when it's corrected" {
  play(() => {
    clinic = staffed_clinic()
    (id, ana) = (clinic.open_due("Ortiz", "2027-03-11"), clinic.ana.client)
    ListedDeadline { seen, entry, .. } = first_listed(clinic, id)
    ana.send(Server.deadlines.set_met(id, Seen.of(seen), true))
    correction = Edit.of(entry, Entry { ..entry, title: "Trial" })
    _ = ana.send(Server.deadlines.update(id, seen.id, correction))
    expect first_listed(clinic, id).entry.title == "Trial" and next_of(clinic, id) == "none"
  })
}

test "a deadline can't be reached by way of another case" {
  play(() => {
    clinic = staffed_clinic()
    (id, cy) = (clinic.open_due("Ortiz", "2027-03-11"), clinic.cy.client)
    own_id = clinic.open("Wu", team_of(clinic.ana, clinic.cy, clinic.sam))
    ListedDeadline { seen, entry, .. } = first_listed(clinic, id)
    expect cy.send(Server.deadlines.update(own_id, seen.id, Edit.of(entry, entry))) fails e
      and e.kind is :not_found
    expect cy.send(Server.deadlines.remove(own_id, Seen.of(seen))) fails e and e.kind is :not_found
    expect next_of(clinic, id) == "Hearing in 10"
  })
}
