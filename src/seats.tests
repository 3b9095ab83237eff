// A seat has to fit its holder's role.
import test_tabs { css }
import server/scenarios { checkpoint, start, wait }
import ./account
import ./colleagues {
  colleague, email_of, id_of, mailed_codes, send_invitation, signed_in, use_link,
}
import ./fixtures { staffed_clinic, team_of }
import ./main { play }
import ./model/case { Team }
import ./people
import ./cases

with scenarios

test "a role has to fit someone's seats on open cases, and a case is reopened only if they all fit" {
  play(() => {
    (clinic, tom) = (staffed_clinic(), colleague("Tom", :lawyer))
    (id, ana, ben, sam) = (clinic.open("Ortiz"), clinic.ana, clinic.ben, clinic.sam)
    expect clinic.set_role(sam, :student) fails e
      and e.message.contains("Replace them there first.")
    expect clinic.set_role(ana, each(:lawyer, :director)) fails e and e.kind is :invalid
    expect not ana.client.send(Server.account.me()).is_director
    clinic.set_role(sam, :director)

    clinic.close(id)
    clinic.set_role(sam, :student)
    expect clinic.reopen(id) fails e and e.kind is :invalid
    clinic.change_team(id, team_of(ana, ben, tom))
    clinic.reopen(id)
    expect clinic.summary(id).is_open
  })
}

test "the page says to replace someone first" with test_tabs {
  play(() => {
    clinic = staffed_clinic()
    (id, office) = (clinic.open("Ortiz"), clinic.director.open_tab("/people"))
    office.click("Change sam@example.com")
    office.click("Make student")
    expect office.is_visible(
      "Sam's seat on an open case isn't for a student. Replace them there first."
    )

    clinic.close(id)
    clinic.set_role(clinic.sam, :student)
    office.visit("/cases/{id}")
    office.click("Reopen case")
    expect office.is_visible(
      "Sam's role no longer fits their seat. Edit the case to replace them first."
    )
  })
}

test "a new invitation can't give someone a role that doesn't fit their seat" {
  play(() => {
    clinic = staffed_clinic()
    (link, usual) =
      (send_invitation(clinic.director, "Flo"), team_of(clinic.ana, clinic.ben, clinic.sam))
    id = clinic.open("Ortiz", Team { ..usual, second_student: id_of(clinic.director, "Flo") })
    since = checkpoint()
    expect clinic.director.send(Server.people.invite("Flo", email_of("Flo"), :lawyer)) fails e
      and e.message.contains("Replace them there first.")
    wait(1m)
    expect mailed_codes("Flo", since).is_empty()
    use_link(link)
    expect signed_in("Flo").send(Server.cases.one(id)).my_seat == :second_student
  })
}

test "someone who is disabled still fits their seat" {
  play(() => {
    clinic = staffed_clinic()
    id = clinic.open("Ortiz")
    clinic.set_disabled(clinic.ana, true)
    expect clinic.set_role(clinic.ana, :lawyer) fails e and e.kind is :invalid
    clinic.close(id)
    clinic.reopen(id)
  })
}

test "an open case that an earlier release left with a misfit can be edited and closed" {
  play(() => {
    clinic = staffed_clinic()
    id = clinic.open("Ortiz")
    start(["WAS_MADE_STUDENT={clinic.sam.id}"])
    clinic.change_team(id, team_of(clinic.ana, clinic.cy, clinic.sam))
    clinic.set_role(clinic.sam, :student)  // This changes nothing.
    clinic.set_disabled(clinic.sam, true)
    clinic.close(id)
    expect clinic.reopen(id) fails e and e.kind is :invalid
    clinic.set_role(clinic.sam, :lawyer)
    clinic.reopen(id)
  })
}
