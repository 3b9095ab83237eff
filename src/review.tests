import test_tabs { css }
import server/scenarios { kill, move_clock, start }
import ./colleagues { signed_in }
import ./fixtures { play_ortiz, team_of }
import ./model/answer { Move }

with scenarios, test_tabs

// ## Ages

test "the Team list gives each current answer's age, and a board row its oldest" {
  play_ortiz(ortiz => {
    ortiz.keep_saying([:second_student], :outsider(:court))
    ortiz.clinic.sam.says(ortiz.id, :outsider(:court))
    ortiz.wait_until("03-11T08:59")
    ortiz.clinic.ana.says(ortiz.id, :outsider(:court))
    ortiz.wait_until("03-12T09:00")
    tab = ortiz.dan.client.open_tab("/cases/{ortiz.id}")
    expect tab.texts(css(".people .age")) == ["1 day old", "11 days old"]
    tab.visit("/board")
    expect tab.texts(css(".oldest")) == ["The oldest current answer is 11 days old."]
  })
}

test "a run goes on through expiry, and a new note only breaks a run of claims" {
  play_ortiz(ortiz => {
    moves = [Move.mine, :teammate(ortiz.clinic.ben.id), :outsider(:other)]
    (move, note) = (moves[each(0..3)], each("The brief", "The lease"))
    ortiz.clinic.ana.says(ortiz.id, move, "The brief")
    ortiz.wait_until("03-10T08:59")
    expect ortiz.age_of(ortiz.clinic.ana) is none
    ortiz.clinic.ana.says(ortiz.id, move, note)
    expect ortiz.age_of(ortiz.clinic.ana)
      == if move is :mine and note == "The lease" { 0 } else { 8 }
  })
}

test "another teammate or outsider breaks a run, even for a moment" {
  play_ortiz(ortiz => {
    pairs = [
      (Move.teammate(ortiz.clinic.ben.id), Move.teammate(ortiz.clinic.sam.id)),
      (:outsider(:court), :outsider(:client)),
    ]

    (move, other) = pairs[each(0..2)]
    ortiz.clinic.ana.says(ortiz.id, move)
    ortiz.wait_until("03-03T09:00")
    for next in [other, move] {
      ortiz.clinic.ana.says(ortiz.id, next)
      expect ortiz.age_of(ortiz.clinic.ana) == 0
    }
  })
}

test "Claim the move gives no note and so starts a new run, while Still true keeps both" {
  (button, said, age) = each(
    ("Claim the move", "My move", "0 days old"),
    ("Still true", "My move — Draft the brief", "10 days old"),
  )
  play_ortiz(ortiz => {
    ortiz.clinic.ana.says(ortiz.id, :mine, "Draft the brief")
    ortiz.wait_until("03-11T09:01")
    ortiz.clinic.ben.says(ortiz.id, :teammate(ortiz.clinic.ana.id))
    tab = ortiz.clinic.ana.client.open_tab("/cases/{ortiz.id}")
    tab.click(button)
    expect tab.texts(css(".people li:first-child :is(.said, .age)")) == [said, age]
  })
}

type Upset = closed | disabled | author_left | named_left | seats_swapped

test "an ending breaks a run, even if the answer had expired" {
  play_ortiz(ortiz => {
    (id, upset) = (copy ortiz.id, Upset.all[each(0..5)])
    ortiz.clinic.ana.says(id, :teammate(ortiz.clinic.ben.id))
    ortiz.wait_until("03-10T09:00")
    clinic = copy ortiz.clinic
    (ana, ben, cy, sam) = (clinic.ana, clinic.ben, clinic.cy, clinic.sam)
    match upset {
      :closed => clinic.close(id)
      :disabled => clinic.set_disabled(ana, true)
      :author_left => clinic.change_team(id, team_of(cy, ben, sam))
      :named_left => clinic.change_team(id, team_of(ana, cy, sam))
      :seats_swapped => clinic.change_team(id, team_of(ben, ana, sam))
    }

    clinic.reopen(id)
    clinic.set_disabled(ana, false)
    clinic.change_team(id, team_of(ana, ben, sam))
    ortiz.clinic.ana.client = signed_in("Ana")
    ortiz.clinic.ana.says(id, :teammate(ben.id))
    expect ortiz.age_of(ana) == if upset is :seats_swapped { 9 } else { 0 }
  })
}

test "a run that began under a fast clock still grows old" {
  play_ortiz(ortiz => {
    move_clock(20 * 24h)
    ortiz.clinic.ana.says(ortiz.id, :mine)
    kill()
    move_clock(-20 * 24h)
    start([])
    ortiz.wait_until("03-02T09:00")
    ortiz.clinic.ana.says(ortiz.id, :mine)
    ortiz.wait_until("03-05T10:00")
    expect ortiz.age_of(ortiz.clinic.ana) == 3
  })
}

// ## Concerns

test "a claim needs attention at 21 days, until it names a new step" {
  play_ortiz(ortiz => {
    is_kept_up = each(true, false)
    if is_kept_up {
      ortiz.keep_saying([:first_student], :mine, "Draft the brief")
    } else {
      for when in ["03-01T09:00", "03-09T09:00", "03-17T09:00"] {
        if when != "03-01T09:00" { ortiz.wait_until(when) }
        ortiz.clinic.ana.says(ortiz.id, :mine, "Draft the brief")
      }
    }

    ortiz.wait_until("03-22T08:59")
    expect ortiz.row().is_empty()
    ortiz.wait_until("03-22T09:00")
    expect ortiz.clinic.status(ortiz.id) is :moving
    expect ortiz.row() == ["flagged", "Needs attention", "Ana's claim is 21 days old."]
    ortiz.clinic.ana.says(ortiz.id, :mine, "File the brief")
    expect ortiz.row().is_empty()
  })
}

test "every overdue deadline is a concern, and those of the next week too while it's stalled" {
  play_ortiz(ortiz => {
    for (title, date) in [
      ("Trial", "2027-03-09"),
      ("Reply", "2027-03-08"),
      ("Motion", "2027-03-01"),
      ("Notice", "2027-02-28"),
      ("Answer", "1969-12-31"),
    ] {
      ortiz.clinic.add_deadline(ortiz.id, title, date)
    }

    overdue: List<Text> = [
      "“Answer” is overdue. It was due on Dec 31, 1969.",
      "“Notice” is overdue. It was due on Feb 28, 2027.",
    ]

    expect ortiz.row()[..4]
      == ["stalled", "Needs attention", "The case is stalled.", "Nobody has a current answer."]
    expect ortiz.row()[4..]
      == overdue + [
        "“Motion” is due on Mar 1, 2027, and nobody has the move.",
        "“Reply” is due on Mar 8, 2027, and nobody has the move.",
      ]

    ortiz.clinic.ana.says(ortiz.id, :mine)
    expect ortiz.row()[..2] == ["flagged", "Needs attention"] and ortiz.row()[2..] == overdue
    ortiz.clinic.close(ortiz.id)
    expect ortiz.review().concerns.is_empty() and ortiz.review().ages.is_empty()
  })
}
