// What ends an answer before its week is up.
import server/scenarios { start }
import ./board
import ./fixtures { staffed_clinic }
import ./main { play }

with scenarios

test "disabling someone ends their claim at once, and an answer that names them still counts" {
  play(() => {
    clinic = staffed_clinic()
    id = clinic.open_due("Ortiz", "2027-02-28")
    clinic.ana.says(id, :mine)
    clinic.ben.says(id, :teammate(clinic.ana.id))
    clinic.set_disabled(clinic.ana, true)
    expect clinic.director.send(Server.board.overview()).stalled.map(case => copy case.id) == [id]

    case = clinic.summary(id)
    expect case.team.first_student == clinic.ana.id
    expect case.stances.second_student == :waits_on(:first_student)
    expect case.stances.is_unaware(:first_student)
  })
}

test "someone whom an earlier release disabled has no answer that counts" {
  play(() => {
    clinic = staffed_clinic()
    id = clinic.open("Ortiz")
    clinic.ana.says(id, :mine)
    clinic.sam.says(id, :outsider(:court))
    start(["WAS_DISABLED={clinic.ana.id}"])
    expect clinic.status(id) is :outside
  })
}
