import test_tabs { BrowserTab, css }
import server/scenarios { checkpoint, kill, start, wait }
import ../share/seats { Seat }
import ./answers
import ./cases
import ./fixtures { Ortiz, day, due_on, play_ortiz, team_of }

with scenarios, test_tabs

// ## Recording one

test "a follow-up needs a director, an open case and a date in the next 90 days" {
  play_ortiz(ortiz => {
    (clinic, listed) = (ortiz.clinic, ortiz.clinic.concerns(ortiz.id))
    for date in ["2027-02-28", "2027-05-31", "9999-12-31"] {
      expect ortiz.follow_up(date) fails e and e.kind is :invalid and e.field == "look_again_on"
    }

    recording = Server.follow_ups.record(ortiz.id, listed, "Called", day("2027-05-03"))
    for member in [clinic.ana, clinic.sam] {
      expect member.client.send(recording) fails e and e.kind is :forbidden
    }

    missing = Server.follow_ups.record("missing", listed, "Called", day("2027-05-03"))
    expect clinic.cy.client.send(recording) fails e and e.kind is :not_found
    expect clinic.cy.client.post_call(recording).body == clinic.cy.client.post_call(missing).body

    clinic.close(ortiz.id)
    expect ortiz.follow_up("2027-05-03") fails e
      and e.message == "The director has closed this case."
    expect ortiz.clinic.follow_up_notes(ortiz.id).size == 0
  })
}

test "the server itself refuses a note that's blank or too long" {
  play_ortiz(ortiz => {
    ortiz.clinic.ana.says(ortiz.id, :mine)
    for (note, status) in [
      ("", 400),
      (" \u{a0}", 400),
      ("é".repeat(301), 400),
      ("é".repeat(300), 200),
    ] {
      body = "\{\"case_id\":\"{ortiz.id}\",\"listed\":[],\"note\":\"{note}\",\"look_again_on\":\"2027-05-03\"}"
      expect ortiz.dan.client.post("/_calls/follow_ups/record", body).status() == status
    }

    expect ortiz.clinic.follow_up_notes(ortiz.id).size == 1
  })
}

test "a follow-up is in History among the answers, but it's no answer and sends no mail" {
  play_ortiz(ortiz => {
    wait(1m)
    (before, since) = (ortiz.clinic.summary(ortiz.id), checkpoint())
    ortiz.follow_up("2027-05-30")
    wait(1h)
    after = ortiz.clinic.summary(ortiz.id)
    expect after.due == Seat.all and after.stances == before.stances
    expect since.outgoing_calls("MAIL").is_empty()

    ortiz.clinic.ben.says(ortiz.id, :outsider(:court))
    ortiz.follow_up("2027-03-01", "Look again now")
    tab = ortiz.clinic.ana.client.open_tab("/cases/{ortiz.id}")
    expect tab.texts(css(".history div")) == [
      "Dan followed up, to look again on Mar 1, 2027 — Look again now",
      "Ben: Waiting on the court",
      "Dan followed up, to look again on May 30, 2027 — Decision reserved",
    ]

    expect tab.texts(css(".history small")).all(it => it.starts_with("Mar 1, 2027"))
    expect ortiz.dan.client.send(Server.answers.history(ortiz.id, 2)).has_more
  })
}

test "a follow-up is refused if the case has a concern that its form didn't list" {
  play_ortiz(ortiz => {
    (clinic, id) = (ortiz.clinic, ortiz.id)
    clinic.sam.says(id, :outsider(:court))
    stale = Server.follow_ups.record(id, clinic.concerns(id), "Called", day("2027-05-03"))
    if each(true, false) {
      clinic.ana.says(id, :teammate(clinic.ben.id))
    } else {
      clinic.ana.says(id, :mine)
      clinic.ana.says(id, :outsider(:court))
    }

    expect ortiz.dan.client.send(stale) fails e and e.code == "new_concern"
    expect ortiz.clinic.follow_up_notes(ortiz.id).size == 0
  })
}

// ## What it covers, and for how long

const followed_up: List<Text> = ["stalled", "Followed up"]
const stalled: List<Text> = ["stalled", "Needs attention", "The case is stalled."]

fn needs(concern: Text) -> List<Text> { ["stalled", "Needs attention", concern] }

fn wait_on_the_court(edit ortiz: Ortiz) {
  ortiz.keep_saying(Seat.all, :outsider(:court))
  expect ortiz.row() == stalled
  ortiz.follow_up("2027-05-03")
  expect ortiz.row() == followed_up
}

test "a long wait on the court stays followed up until its date begins" {
  play_ortiz(ortiz => {
    wait_on_the_court(edit ortiz)
    shown: List<Text> = ["Decision reserved", "Dan followed up on Mar 1, to look again on May 3."]
    line = css(".follow-up q, .follow-up small")
    office = ortiz.dan.client.open_tab("/board")
    expect office.texts(line) == shown
    ana = ortiz.clinic.ana.client.open_tab("/check-in")
    expect ana.texts(line) == shown
    ana.visit("/cases/{ortiz.id}")
    expect ana.texts(line) == shown and ana.has_text(css(".history"), "Decision reserved")
    for tab in [office, ana] { tab.close() }

    ortiz.wait_until("05-02T23:59")
    kill()
    start([])
    expect ortiz.row() == followed_up and ortiz.review().ages.values() == [62, 62, 62]
    ortiz.wait_until("05-03T00:00")
    expect ortiz.row() == stalled
    expect ortiz.clinic.ana.client.open_tab("/check-in").texts(line).is_empty()
  })
}

test "a new concern shows through a follow-up, and a stall is new after any claim" {
  play_ortiz(ortiz => {
    wait_on_the_court(edit ortiz)
    (id, ana, ben) = (ortiz.id, ortiz.clinic.ana, ortiz.clinic.ben)
    ana.says(id, :teammate(ben.id))
    expect ortiz.row() == needs("Ben is being waited on without knowing it.")
    expect ortiz.dan.client.open_tab("/board").texts(css(".follow-up q")) == ["Decision reserved"]
    ana.says(id, :outsider(:court))
    expect ortiz.row() == followed_up
    ben.says(id, :mine)
    expect ortiz.row().is_empty()
    ben.says(id, :outsider(:court))
    expect ortiz.row() == stalled
  })
}

test "a follow-up goes on covering a person in a new circle, and doesn't cover another person" {
  play_ortiz(ortiz => {
    (id, ana, ben, sam) = (ortiz.id, ortiz.clinic.ana, ortiz.clinic.ben, ortiz.clinic.sam)
    ana.says(id, :teammate(ben.id))
    sam.says(id, :teammate(ana.id))
    ortiz.follow_up("2027-05-01")
    ben.says(id, :teammate(ana.id))
    expect ortiz.dan.client.open_tab("/board").texts(css(".entry .badge"))
      == ["Stalled · Circle of waiting"]
    expect ortiz.row() == followed_up
    ben.says(id, :teammate(sam.id))
    expect ortiz.row() == needs("Sam is being waited on without knowing it.")
  })
}

test "a hearing needs attention a week ahead, and again if it's moved or missed" {
  play_ortiz(ortiz => {
    ortiz.clinic.add_deadline(ortiz.id, "Hearing", "2027-03-20")
    wait_on_the_court(edit ortiz)
    ortiz.wait_until("03-12T23:59")
    expect ortiz.row() == followed_up
    ortiz.wait_until("03-13T00:00")
    expect ortiz.row() == needs("“Hearing” is due on Mar 20, 2027, and nobody has the move.")
    ortiz.follow_up("2027-05-03")

    ortiz.wait_until("03-14T09:00")
    if each(true, false) {
      ortiz.clinic.ben.edits(ortiz.id, "Hearing", due_on("Hearing", "2027-03-19"))
      expect ortiz.row() == needs("“Hearing” is due on Mar 19, 2027, and nobody has the move.")
      return
    }

    ortiz.wait_until("03-20T23:59")
    expect ortiz.row() == followed_up
    ortiz.wait_until("03-21T00:00")
    expect ortiz.row() == needs("“Hearing” is overdue. It was due on Mar 20, 2027.")
    ortiz.clinic.ben.marks(ortiz.id, "Hearing")
    expect ortiz.row() == followed_up
  })
}

test "following up a moving case's overdue deadline doesn't cover a later stall" {
  play_ortiz(ortiz => {
    ortiz.clinic.add_deadline(ortiz.id, "Reply", "2027-03-01")
    ortiz.clinic.ana.says(ortiz.id, :mine)
    ortiz.wait_until("03-01T23:59")
    expect ortiz.row().is_empty()
    ortiz.wait_until("03-02T00:00")
    expect ortiz.row()
      == ["flagged", "Needs attention", "“Reply” is overdue. It was due on Mar 1, 2027."]
    ortiz.follow_up("2027-05-03")
    ortiz.wait_until("03-08T08:59")
    expect ortiz.row() == ["flagged", "Followed up"]
    ortiz.wait_until("03-08T09:00")
    expect ortiz.row() == stalled + ["Nobody has a current answer."]
  })
}

test "silence shows through a follow-up, and reopening a case doesn't bring one back" {
  play_ortiz(ortiz => {
    ortiz.clinic.ana.says(ortiz.id, :outsider(:court))
    ortiz.follow_up("2027-05-03")
    ortiz.wait_until("03-08T09:00")
    expect ortiz.row() == needs("Nobody has a current answer.")
    (id, ana) = (ortiz.id, ortiz.clinic.ana)
    ana.says(id, :outsider(:court), "Rang the clerk")
    ortiz.clinic.reopen(id)  // It's open already.
    expect ortiz.row() == followed_up and ortiz.age_of(ana) == 7

    ortiz.clinic.close(id)
    expect ortiz.clinic.summary(id).follow_up is none
    ortiz.clinic.reopen(id)
    ana.says(id, :outsider(:court), "Rang the clerk")
    expect ortiz.row() == stalled
      and ortiz.age_of(ana) == 0
      and ortiz.clinic.follow_up_notes(ortiz.id).size == 1
    ortiz.follow_up("2027-05-03")
    expect ortiz.row() == followed_up
  })
}

test "a follow-up for today ends the one before it, and doesn't hold itself" {
  play_ortiz(ortiz => {
    ortiz.follow_up("2027-05-30")
    expect ortiz.row() == followed_up
    ortiz.follow_up("2027-03-01")
    expect ortiz.row() == stalled + ["Nobody has a current answer."]
      and ortiz.clinic.follow_up_notes(ortiz.id).size == 2
  })
}

test "a follow-up outlasts its author and the team, and covers a person and not their seat" {
  play_ortiz(ortiz => {
    (clinic, id) = (ortiz.clinic, ortiz.id)
    clinic.sam.says(id, :teammate(clinic.ben.id))
    ortiz.follow_up("2027-05-03")
    if each(true, false) {
      clinic.set_disabled(ortiz.dan, true)
    } else {
      clinic.set_role(ortiz.dan, :lawyer)
    }

    clinic.change_team(id, team_of(clinic.ben, clinic.cy, clinic.sam))
    expect not clinic.director.send(Server.cases.review_of(id)).needs_attention
    expect clinic.cy.client.send(Server.cases.mine())[0].follow_up?.author == "Dan"
    expect clinic.ana.client.send(Server.answers.history(id, 10)) fails e and e.kind is :not_found
    clinic.sam.says(id, :teammate(clinic.cy.id))
    expect clinic.director.send(Server.cases.review_of(id)).needs_attention
  })
}

test "an old claim stays covered through a lapse, and the next old claim doesn't" {
  play_ortiz(ortiz => {
    ortiz.clinic.ana.says(ortiz.id, :mine, "Draft")
    ortiz.wait_until("03-22T09:00")
    ortiz.clinic.ana.says(ortiz.id, :mine, "Draft")
    ortiz.follow_up("2027-06-01")
    ortiz.wait_until("03-30T09:00")
    ortiz.clinic.ana.says(ortiz.id, :mine, "Draft")
    expect ortiz.row() == ["flagged", "Followed up"]
    ortiz.clinic.ana.says(ortiz.id, :mine, "File")
    ortiz.wait_until("04-20T09:01")
    ortiz.clinic.ana.says(ortiz.id, :mine, "File")
    expect ortiz.row() == ["flagged", "Needs attention", "Ana's claim is 21 days old."]
  })
}

test "a concern that went before the form was saved isn't covered" {
  play_ortiz(ortiz => {
    (clinic, id) = (ortiz.clinic, ortiz.id)
    clinic.ana.says(id, :teammate(clinic.ben.id))
    listed = clinic.concerns(id)
    clinic.ana.says(id, :outsider(:court))
    ortiz.dan.client.send(Server.follow_ups.record(id, listed, "Called", day("2027-05-03")))
    clinic.ana.says(id, :teammate(clinic.ben.id))
    expect ortiz.row() == needs("Ben is being waited on without knowing it.")
  })
}

test "a follow-up's days are the clinic's, and not UTC's" {
  play_ortiz(ortiz => {
    start(["TZ=EST5"])
    ortiz.wait_until("03-02T04:59")
    expect ortiz.follow_up("2027-05-31") fails e and e.kind is :invalid
    ortiz.follow_up("2027-03-01")
    ortiz.follow_up("2027-03-02")
    expect not ortiz.review().needs_attention
    ortiz.wait_until("03-02T05:00")
    expect ortiz.review().needs_attention
  })
}

// ## The form

fn fill_in(tab: BrowserTab, note: Str, date: Str) {
  tab.type("What was done", note)
  tab.type("Look again on", date)
}

test "a form that missed a concern is refused, keeps its note, and saves once it lists that too" {
  set_time_limit(5m)
  play_ortiz(ortiz => {
    (clinic, id) = (ortiz.clinic, ortiz.id)
    clinic.sam.says(id, :outsider(:court))
    is_on_board = each(true, false)
    tab = ortiz.dan.client.open_tab(if is_on_board { "/board" } else { "/cases/{id}" })
    tab.click(if is_on_board { "Follow up on Ortiz" } else { "Follow up" })
    expect tab.is_visible("The team will read this note.")
    fill_in(tab, "Rang the clerk", "2027-05-03")
    clinic.ana.says(id, :teammate(clinic.ben.id))
    wait(1m)
    expect tab.texts(css(".listed li")) == ["The case is stalled."]

    tab.click("Save follow-up")
    expect tab.is_visible("This case has a new concern. Read the list again, and then save.")
    expect tab.value("What was done") == "Rang the clerk"
      and ortiz.clinic.follow_up_notes(ortiz.id).size == 0
    expect tab.texts(css(".listed li"))
      == ["The case is stalled.", "Ben is being waited on without knowing it. New"]

    tab.click("Save follow-up")
    expect tab.count(css("dialog")) == 0 and tab.texts(css(".follow-up q")) == ["Rang the clerk"]
    expect tab.has_text(css(".findings"), "Ana is waiting on Ben, who hasn't checked in.")
    expect ortiz.row() == followed_up
    expect ortiz.dan.client.open_tab("/board").texts(css("#unaware strong")) == ["Ben"]
  })
}

test "the form refuses a bad note or date, and only a director is offered it" {
  set_time_limit(5m)
  play_ortiz(ortiz => {
    expect not ortiz.clinic.sam.client.open_tab("/cases/{ortiz.id}").is_visible("Follow up")
    tab = ortiz.dan.client.open_tab("/cases/{ortiz.id}")
    tab.click("Follow up")
    for (note, date) in [
      (" ".repeat(3), "2027-05-03"),
      ("a".repeat(301), "2027-05-03"),
      ("a".repeat(300), "2027-02-28"),
      ("a".repeat(300), "2027-05-31"),
    ] {
      fill_in(tab, note, date)
      tab.click("Save follow-up")
      expect tab.count(css(".field-error")) == 1
        and ortiz.clinic.follow_up_notes(ortiz.id).size == 0
    }

    tab.type("Look again on", "2027-05-30")
    tab.set_network(:lost_reply(1))
    tab.click("Save follow-up")
    wait(1m)
    expect tab.count(css("dialog")) == 0 and ortiz.clinic.follow_up_notes(ortiz.id).size == 1
  })
}

test "the form keeps what was typed if its case's row goes" {
  set_time_limit(5m)
  play_ortiz(ortiz => {
    (tab, is_closed) = (ortiz.dan.client.open_tab("/board"), each(true, false))
    tab.click("Follow up on Ortiz")
    fill_in(tab, "Rang Ana", "2027-03-08")
    if is_closed { ortiz.clinic.close(ortiz.id) } else { ortiz.clinic.ana.says(ortiz.id, :mine) }
    wait(1m)
    expect tab.count(css(".entry")) == 0 and tab.value("What was done") == "Rang Ana"
    tab.click("Save follow-up")
    expect tab.is_visible("The director has closed this case.") == is_closed
    expect ortiz.clinic.follow_up_notes(ortiz.id).size == if is_closed { 0 } else { 1 }
  })
}
