// People who act on the same thing at the same time.
import calls { Edit, Seen }
import tasks
import time
import server/scenarios { kill, move_clock, start }
import ./account
import ./answers
import ./colleagues { colleague, signed_in }
import ./deadlines
import ./fixtures { day, play_ortiz, race, staffed_clinic }
import ./follow_ups
import ./main { play }
import ./manage
import ./model/answer { Move }
import ./model/deadline { Entry }
import ./people

with scenarios

test "of two answers from one person's devices, the one at the top of the history counts" {
  play(() => {
    clinic = staffed_clinic()
    (id, devices) = (clinic.open("Ortiz"), [clinic.ana.client, signed_in("Ana")])
    moves = [Move.mine, :outsider(:court)]
    racers = [0, 1].map(i => devices[i].new_call(Server.answers.give(id, moves[i], "")))
    expect race(racers) == [true, true]
    saved = clinic.history(id)
    expect saved.size == 2
      and saved[0] is :answer(top)
      and (clinic.status(id) is :moving) == (top.move is :mine)
  })
}

test "the answer that arrives last counts, even if the server's clock has been set back" {
  play(() => {
    clinic = staffed_clinic()
    id = clinic.open("Ortiz")
    clinic.ana.says(id, :mine)
    kill()
    move_clock(-1h)
    start([])
    clinic.ana.says(id, :outsider(:court))
    expect clinic.status(id) is :outside
  })
}

test "if a deadline is added just as its case is closed, only one of the two happens" {
  play(() => {
    clinic = staffed_clinic()
    id = clinic.open("Ortiz")
    appeal = Entry { title: "Appeal", due: time.date(Clock.now()) }
    racers = [
      clinic.director.new_call(Server.manage.set_open(clinic.seen(id), false)),
      clinic.ana.client.new_call(Server.deadlines.add(id, appeal)),
    ]

    accepted = race(racers)
    case = clinic.summary(id)
    expect accepted == [not case.is_open, case.next_deadline is not none]
    expect accepted[0] != accepted[1]
  })
}

test "of three people who move a deadline at once, one does, and the others are told" {
  play(() => {
    clinic = staffed_clinic()
    (id, team) = (clinic.open_due("Ortiz", "2027-03-11"), [clinic.ana, clinic.ben, clinic.sam])
    shown = copy clinic.director.send(Server.deadlines.list(id))[0]
    moved = [12, 13, 14].map(day => Entry { ..shown.entry, due: shown.entry.due.with_day(day) })
    outcomes = simulate(only: [], () => tasks.map_index(3, i => {
      moving = Server.deadlines.update(id, shown.seen.id, Edit.of(shown.entry, moved[i]))
      _ = team[i].client.send(moving) catch e { return Text(e.code else "failed") }
      Text("saved")
    }))

    expect outcomes.sorted() == ["changed_elsewhere", "changed_elsewhere", "saved"]
    expect clinic.summary(id).next_deadline?.entry == outcomes.find("saved").map(i => copy moved[i])
    expect clinic.history(id).size == 2
  })
}

test "deadlines that are put on one day at once are all saved, and each warns of the others" {
  play(() => {
    clinic = staffed_clinic()
    (ids, team) = (
      ["Ortiz", "Wu", "Baker"].map(title => clinic.open(title)),
      [clinic.ana, clinic.ben, clinic.sam],
    )
    hearing = Entry { title: "Hearing", due: day("2027-03-20") }
    racers = [0, 1, 2].map(i => team[i].client.new_call(Server.deadlines.add(ids[i], hearing)))
    expect race(racers) == [true, true, true]
    for id in ids {
      warnings = copy clinic.director.send(Server.deadlines.list(id))[0].warnings
      expect warnings.map(it => it.count) == [2, 2, 2]
      expect warnings[0].named.map(it => copy it.case_id) == ids.filter(other => other != id)
    }
  })
}

test "a director is left if two demote each other at once" {
  play(() => {
    directors = [staffed_clinic().director_as_colleague(), colleague("Dee", :director)]
    racers = [0, 1].map(
      i => directors[i].client.new_call(Server.people.set_role(directors[1 - i].id, :lawyer))
    )
    accepted = race(racers)
    expect accepted == directors.map(it => it.client.send(Server.account.me()).is_director)
    expect accepted[0] != accepted[1]
  })
}

test "a claim that's made just as its author is disabled never counts" {
  play(() => {
    clinic = staffed_clinic()
    id = clinic.open("Ortiz")
    racers = [
      clinic.director.new_call(Server.people.set_disabled(clinic.ana.id, true)),
      clinic.ana.client.new_call(Server.answers.give(id, :mine, "")),
    ]

    _ = race(racers)
    expect clinic.status(id) is :silent
    clinic.set_disabled(clinic.ana, false)
    expect clinic.status(id) is :silent
  })
}

test "if someone's role changes just as they're given a seat, only one of the two happens" {
  play(() => {
    clinic = staffed_clinic()
    racers = [
      clinic.director.new_call(Server.manage.open(clinic.setup("Ortiz"))),
      clinic.director.new_call(Server.people.set_role(clinic.sam.id, :student)),
    ]

    accepted = race(racers)
    expect accepted[0] != accepted[1]
  })
}

test "a follow-up that's saved just as a concern arises or the case closes doesn't cover that" {
  play_ortiz(ortiz => {
    (clinic, id, is_closing) = (ortiz.clinic, ortiz.id, each(true, false))
    clinic.sam.says(id, :outsider(:court))
    racers = [
      ortiz.dan.client.new_call(
        Server.follow_ups.record(id, clinic.concerns(id), "Rang", day("2027-05-03"))
      ),
      if is_closing {
        clinic.director.new_call(Server.manage.set_open(clinic.seen(id), false))
      } else {
        clinic.ana.client.new_call(Server.answers.give(id, :teammate(clinic.ben.id), ""))
      },
    ]

    accepted = race(racers)
    clinic.reopen(id)
    expect accepted[1] and ortiz.review().needs_attention
    expect (clinic.summary(id).follow_up is not none) == (accepted[0] and not is_closing)
  })
}

test "of two directors' follow-ups at once, both are kept, and the top one in History holds" {
  play_ortiz(ortiz => {
    (clinic, id) = (ortiz.clinic, ortiz.id)
    racers = [clinic.director, ortiz.dan.client].map(
      it => it.new_call(
        Server.follow_ups.record(id, clinic.concerns(id), "Rang", day("2027-05-03"))
      )
    )
    _ = race(racers)
    saved = clinic.history(id)
    expect saved.size == 2 and saved[0] is :follow_up(top) and clinic.summary(id).follow_up == top
  })
}
