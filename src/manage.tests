import test_tabs { css }
import server/scenarios
import ./fixtures { staffed_clinic, team_of }
import ./main { play }
import ./cases
import ./people

with scenarios

test "the director opens a case, and only its team sees it" with test_tabs {
  play(() => {
    clinic = staffed_clinic()
    tab = clinic.director.open_tab("/cases")
    tab.click("New case")
    tab.type("Case name", "Ortiz")
    tab.type("First student", "Ana (ana@example.com)")
    tab.type("Second student", "Ana (ana@example.com)")
    tab.type("Supervising lawyer", "Sam (sam@example.com)")
    tab.click("Open the case")
    expect tab.is_visible("A team is three different people.")
    tab.type("Second student", "Ben (ben@example.com)")
    tab.click("Open the case")
    expect tab.has_text(css("main"), "Ortiz")

    for member in [clinic.ana, clinic.ben, clinic.sam] {
      expect member.client.send(Server.cases.list()).size == 1
    }

    expect clinic.cy.client.send(Server.cases.list()).is_empty()
  })
}

test "a team is two students and a lawyer, who are all still at the clinic" {
  play(() => {
    clinic = staffed_clinic()
    (ana, ben, cy, sam) = (clinic.ana, clinic.ben, clinic.cy, clinic.sam)
    expect clinic.open("Ortiz", team_of(ana, ben, cy)) fails e
      and e.message == "Choose a lawyer who is still at the clinic."

    clinic.director.send(Server.people.set_disabled(cy.id, true))
    unknown = Team { ..team_of(ana, ben, sam), first_student: "nobody" }
    for team in [team_of(sam, ben, ana), team_of(ana, cy, sam), unknown] {
      expect clinic.open("Ortiz", team) fails e
        and e.message == "Choose a student who is still at the clinic."
    }
  })
}

test "nobody but a director can open a case" with test_tabs {
  play(() => {
    clinic = staffed_clinic()
    for member in [clinic.ana, clinic.sam] {
      expect not member.client.open_tab("/cases").is_visible("New case")
      expect member.client.send(Server.manage.open(clinic.setup("Ortiz"))) fails e
        and e.kind is :forbidden
    }
  })
}
