import test_tabs { css }
import server/scenarios { becomes_true, wait }
import ./fixtures { staffed_clinic, team_of }
import ./main { play }
import ./cases
import ./people
import ./board

with scenarios

test "the director opens a case, and only its team sees it" with test_tabs {
  play(() => {
    clinic = staffed_clinic()
    tab = clinic.director.open_tab("/cases")
    tab.click("New case")
    tab.type("Case name", "Ortiz")
    tab.type("First student", "Ana (ana@example.com)")
    tab.type("Second student", "Ana (ana@example.com)")
    tab.type("Supervising lawyer", "Sam (sam@example.com)")
    tab.click("Open the case")
    expect tab.is_visible("A team is three different people.")
    tab.type("Second student", "Ben (ben@example.com)")
    tab.click("Open the case")
    expect tab.has_text(css("main"), "Ortiz")

    for member in [clinic.ana, clinic.ben, clinic.sam] {
      expect member.client.send(Server.cases.list()).size == 1
    }

    expect clinic.cy.client.send(Server.cases.list()).is_empty()
  })
}

test "a team is two students and a lawyer, who are all still at the clinic" {
  play(() => {
    clinic = staffed_clinic()
    (ana, ben, cy, sam) = (clinic.ana, clinic.ben, clinic.cy, clinic.sam)
    expect clinic.open("Ortiz", team_of(ana, ben, cy)) fails e
      and e.message == "Choose a lawyer who is still at the clinic."

    clinic.director.send(Server.people.set_disabled(cy.id, true))
    unknown = Team { ..team_of(ana, ben, sam), first_student: "nobody" }
    for team in [team_of(sam, ben, ana), team_of(ana, cy, sam), unknown] {
      expect clinic.open("Ortiz", team) fails e
        and e.message == "Choose a student who is still at the clinic."
    }
  })
}

test "nobody but a director can open a case" with test_tabs {
  play(() => {
    clinic = staffed_clinic()
    for member in [clinic.ana, clinic.sam] {
      expect not member.client.open_tab("/cases").is_visible("New case")
      expect member.client.send(Server.manage.open(clinic.setup("Ortiz"))) fails e
        and e.kind is :forbidden
    }
  })
}

test "nobody but a director can edit or close a case" with test_tabs {
  play(() => {
    clinic = staffed_clinic()
    (id, sam) = (clinic.open("Ortiz"), clinic.sam.client)
    tab = sam.open_tab("/cases/{id}")
    expect not tab.is_visible("Edit case") and not tab.is_visible("Close case")
    renaming = Server.manage.update(id, Edit.of(clinic.setup("Ortiz"), clinic.setup("Wu")))
    expect sam.send(renaming) fails e and e.kind is :forbidden
    expect sam.send(Server.manage.set_open(clinic.seen(id), false)) fails e and e.kind is :forbidden
  })
}

test "a student who is replaced loses the case at once, and their claim stops counting"
    with test_tabs {
  play(() => {
    clinic = staffed_clinic()
    id = clinic.open("Ortiz")
    clinic.ben.says(id, :mine)
    clinic.ana.says(id, :teammate(clinic.ben.id))
    (office, ben) =
      (clinic.director.open_tab("/cases/{id}"), clinic.ben.client.open_tab("/cases/{id}"))
    office.click("Edit case")
    office.type("Second student", "Cy (cy@example.com)")
    office.click("Save changes")
    expect office.is_visible("Ana, Cy, and Sam haven't checked in.")
    expect becomes_true(5s, () => not ben.screen().contains("Ortiz"))
    expect clinic.ben.says(id, :mine) fails e and e.kind is :not_found
    expect clinic.cy.client.send(Server.cases.mine()).size == 1

    ana = clinic.ana.client.open_tab("/check-in")
    expect ana.is_visible("Your answer of Mar 1 no longer counts")
      and not ana.is_visible("Still true")
  })
}

test "an answer is refused if the teammate that it names leaves while it's on its way"
    with test_tabs {
  play(() => {
    clinic = staffed_clinic()
    id = clinic.open("Ortiz")
    tab = clinic.ana.client.open_tab("/check-in")
    tab.click("Ben")
    tab.set_network(:late_request(2s))
    tab.click("Save answer")
    clinic.change_team(id, team_of(clinic.ana, clinic.cy, clinic.sam))
    expect becomes_true(10s, () => tab.screen().contains("That person isn't one of your teammates"))
  })
}

test "a closed case leaves the board and takes no changes, until it's reopened" with test_tabs {
  play(() => {
    clinic = staffed_clinic()
    id = clinic.open_due("Ortiz", "2027-03-11")
    office = clinic.director.open_tab("/cases/{id}")
    office.click("Close case")
    expect office.screen().contains("The deadline “Hearing” hasn't been met.")
    office.click("Close it")
    expect office.is_visible("Closed") and not office.is_visible("Add a deadline")
    expect clinic.director.send(Server.board.overview()).stalled.is_empty()
    expect clinic.ana.client.send(Server.cases.mine()).is_empty()
    expect not clinic.ana.client.open_tab("/cases/{id}").is_visible("Save answer")
    refusal = "The director has closed this case."
    expect clinic.ana.says(id, :mine) fails e and e.message == refusal
    expect clinic.add_deadline(id, "Brief", "2027-03-12") fails e and e.message == refusal

    office.click("Reopen case")
    clinic.ana.says(id, :mine)
  })
}

test "a case isn't closed from a screen that has missed a new deadline, or a reopening" {
  play(() => {
    clinic = staffed_clinic()
    id = clinic.open("Ortiz")
    unwarned = Server.manage.set_open(clinic.seen(id), false)
    clinic.add_deadline(id, "Appeal", "2027-03-11")
    expect clinic.director.send(unwarned) fails e and e.code == "changed_elsewhere"

    late = Server.manage.set_open(clinic.seen(id), false)
    clinic.close(id)
    clinic.director.send(Server.manage.set_open(clinic.seen(id), true))
    expect clinic.director.send(late) fails e and e.code == "changed_elsewhere"
  })
}

test "a closed case can still be read and edited, and stays closed" {
  play(() => {
    clinic = staffed_clinic()
    (id, ben) = (clinic.open_due("Ortiz", "2027-03-11"), clinic.ben.client)
    clinic.close(id)
    expect ben.send(Server.cases.one(id)).next_deadline?.entry.title == "Hearing"

    details = Details { title: "Ortiz v. Harbor", matter: "Eviction" }
    setup = Setup { details, team: team_of(clinic.ana, clinic.cy, clinic.sam) }
    _ = clinic.director.send(Server.manage.update(id, Edit.of(clinic.setup("Ortiz"), setup)))
    edited = clinic.cy.client.send(Server.cases.one(id))
    expect edited.details == details and not edited.is_open
    expect ben.send(Server.cases.one(id)) fails e and e.kind is :not_found
  })
}

test "an edit from a screen that's behind doesn't put back someone who was taken off" {
  play(() => {
    clinic = staffed_clinic()
    id = clinic.open("Ortiz")
    clinic.change_team(id, team_of(clinic.ana, clinic.cy, clinic.sam))
    renaming = Server.manage.update(id, Edit.of(clinic.setup("Ortiz"), clinic.setup("Wu")))
    expect clinic.director.send(renaming) fails e and e.code == "changed_elsewhere"
    expect clinic.ben.client.send(Server.cases.list()).is_empty()
  })
}

test "someone who is disabled keeps their seat when the case is edited" {
  play(() => {
    clinic = staffed_clinic()
    id = clinic.open("Ortiz")
    clinic.ana.says(id, :mine)
    clinic.director.send(Server.people.set_disabled(clinic.ana.id, true))
    clinic.change_team(id, team_of(clinic.ana, clinic.cy, clinic.sam))
    expect clinic.summary(id).team.first_student == clinic.ana.id
    expect clinic.ana.says(id, :mine) fails e and e.kind is :signed_out
    expect clinic.status(id) is :silent
  })
}
