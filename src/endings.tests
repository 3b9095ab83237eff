// What ends an answer before its week is up.
import test_tabs { css }
import server/scenarios { start, wait }
import ./board
import ./fixtures { staffed_clinic }
import ./main { play }

with scenarios

test "disabling someone ends their claim at once, and an answer that names them still counts" {
  play(() => {
    clinic = staffed_clinic()
    id = clinic.open_due("Ortiz", "2027-02-28")
    clinic.ana.says(id, :mine)
    clinic.ben.says(id, :teammate(clinic.ana.id))
    clinic.set_disabled(clinic.ana, true)
    expect clinic.director.send(Server.board.overview()).stalled.map(case => copy case.id) == [id]

    case = clinic.summary(id)
    expect case.team.first_student == clinic.ana.id
    expect case.stances.second_student == :waits_on(:first_student)
    expect case.stances.is_unaware(:first_student)
  })
}

test "someone whom an earlier release disabled has no answer that counts" {
  play(() => {
    clinic = staffed_clinic()
    id = clinic.open("Ortiz")
    clinic.ana.says(id, :mine)
    clinic.sam.says(id, :outsider(:court))
    start(["WAS_DISABLED={clinic.ana.id}"])
    expect clinic.status(id) is :outside
  })
}

test "the board and the case's team mark whoever is disabled, until they're enabled"
    with test_tabs {
  play(() => {
    clinic = staffed_clinic()
    id = clinic.open_due("Ortiz", "2027-02-28")
    clinic.ana.says(id, :mine)
    clinic.ben.says(id, :teammate(clinic.ana.id))
    (office, ben) = (clinic.director.open_tab("/board"), clinic.ben.client.open_tab("/cases/{id}"))
    clinic.set_disabled(clinic.ana, true)
    wait(5s)
    expect office.texts(css(".stalled .findings li")) == [
      "Ben is waiting on Ana, who hasn't checked in.",
      "Sam hasn't checked in.",
      "Ana's account is disabled.",
    ]

    expect office.texts(css("#unaware li p")) == ["Ana Disabled"]
    expect office.texts(css("#silent li p")) == ["Ana Disabled", "Sam"]
    expect ben.texts(css(".people p:first-child"))
      == ["Ana · Student Disabled", "Ben · Student", "Sam · Supervising lawyer"]

    clinic.set_disabled(clinic.ana, false)
    wait(5s)
    for tab in [office, ben] { expect not tab.screen().lower_ascii().contains("disabled") }
  })
}
