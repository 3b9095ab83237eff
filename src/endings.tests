// What ends an answer before its week is up.
import calls { Edit }
import test_tabs { css }
import server/scenarios { kill, start, wait }
import ../share/seats { Seat }
import ./answers
import ./board
import ./colleagues { signed_in }
import ./fixtures { staffed_clinic, team_of }
import ./manage
import ./main { play }

with scenarios

test "disabling someone ends their claim at once, and an answer that names them still counts" {
  play(() => {
    clinic = staffed_clinic()
    id = clinic.open_due("Ortiz", "2027-02-28")
    clinic.ana.says(id, :mine)
    clinic.ben.says(id, :teammate(clinic.ana.id))
    clinic.set_disabled(clinic.ana, true)
    expect clinic.director.send(Server.board.overview()).stalled.map(case => copy case.id) == [id]

    case = clinic.summary(id)
    expect case.team.first_student == clinic.ana.id
    expect case.stances.second_student == :waits_on(:first_student)
    expect case.stances.is_unaware(:first_student)
  })
}

test "someone whom an earlier release disabled has no answer that counts" {
  play(() => {
    clinic = staffed_clinic()
    id = clinic.open("Ortiz")
    clinic.ana.says(id, :mine)
    clinic.sam.says(id, :outsider(:court))
    start(["WAS_DISABLED={clinic.ana.id}"])
    expect clinic.status(id) is :outside
    clinic.set_disabled(clinic.ana, false)
    expect clinic.status(id) is :outside
  })
}

test "the board and the case's team mark whoever is disabled, until they're enabled"
    with test_tabs {
  play(() => {
    clinic = staffed_clinic()
    id = clinic.open_due("Ortiz", "2027-02-28")
    clinic.ana.says(id, :mine)
    clinic.ben.says(id, :teammate(clinic.ana.id))
    (office, ben) = (clinic.director.open_tab("/board"), clinic.ben.client.open_tab("/cases/{id}"))
    clinic.set_disabled(clinic.ana, true)
    wait(5s)
    expect office.texts(css(".stalled .findings li")) == [
      "Ben is waiting on Ana, who hasn't checked in.",
      "Sam hasn't checked in.",
      "Ana's account is disabled.",
    ]

    expect office.texts(css("#unaware li p")) == ["Ana Disabled"]
    expect office.texts(css("#silent li p")) == ["Ana Disabled", "Sam"]
    expect ben.texts(css(".people p:first-child"))
      == ["Ana · Student Disabled", "Ben · Student", "Sam · Supervising lawyer"]

    clinic.set_disabled(clinic.ana, false)
    wait(5s)
    for tab in [office, ben] { expect not tab.screen().lower_ascii().contains("disabled") }
  })
}

test "someone who is enabled again has to answer again, on each of their cases" {
  play(() => {
    clinic = staffed_clinic()
    ids = [clinic.open_due("Ortiz", "2027-02-28"), clinic.open("Wu")]
    for id in ids {
      clinic.ana.says(id, :mine)
      clinic.ben.says(id, :teammate(clinic.ana.id))
    }

    clinic.set_disabled(clinic.ana, true)
    clinic.set_disabled(clinic.ana, false)
    ana = signed_in("Ana")
    for id in ids {
      expect clinic.status(id) is :unaware
      expect clinic.summary(id).due == [:first_student, :supervisor]
      ana.send(Server.answers.give(id, :mine, ""))
      expect clinic.status(id) is :moving
      expect ana.send(Server.answers.history(id, 10)).entries.count(it => it is :answer(_)) == 3
    }
  })
}

test "putting someone back brings back neither their answer nor one that named them" {
  play(() => {
    clinic = staffed_clinic()
    (id, ana, ben, sam) = (clinic.open("Ortiz"), clinic.ana, clinic.ben, clinic.sam)
    ana.says(id, :mine)
    ben.says(id, :teammate(ana.id))
    sam.says(id, :outsider(:court))
    clinic.change_team(id, team_of(clinic.cy, ben, sam))
    clinic.change_team(id, team_of(ana, ben, sam))
    for _ in 0..2 {
      case = clinic.summary(id)
      expect case.stances.status() is :outside and case.due == [:first_student, :second_student]
      kill()
      start([])
    }
  })
}

test "swapping the students' seats ends no answer, and closing the case ends them all" {
  play(() => {
    clinic = staffed_clinic()
    (id, ana, ben, sam) = (clinic.open("Ortiz"), clinic.ana, clinic.ben, clinic.sam)
    ana.says(id, :mine)
    ben.says(id, :teammate(ana.id))
    sam.says(id, :outsider(:court))
    swapping = Edit.of(clinic.setup("Ortiz"), clinic.setup("Wu", team_of(ben, ana, sam)))
    _ = clinic.director.send(Server.manage.update(id, swapping))
    expect clinic.status(id) is :moving and clinic.summary(id).due.is_empty()

    since = Clock.now()
    clinic.close(id)
    clinic.reopen(id)
    expect clinic.status(id) is :silent and clinic.summary(id).due == Seat.all
    ana.says(id, :mine)
    expect Clock.now() - since < 1s and clinic.status(id) is :moving
  })
}

test "enabling an account or reopening a case ends nothing if it was so already" {
  play(() => {
    clinic = staffed_clinic()
    id = clinic.open("Ortiz")
    clinic.ana.says(id, :mine)
    clinic.set_disabled(clinic.ana, false)
    clinic.reopen(id)
    expect clinic.status(id) is :moving
  })
}
