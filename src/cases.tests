import test_tabs { css }
import server/scenarios { becomes_true, checkpoint, wait }
import ./fixtures { Clinic, staffed_clinic, team_of }
import ./main { play }

with scenarios, test_tabs

// The case's status and findings, as its screen words them.
fn findings(clinic: Clinic, id: Str) -> List<Text> {
  tab = clinic.director.open_tab("/cases/{id}")
  shown = tab.texts(css("hgroup .badge")) + tab.texts(css(".findings li"))
  tab.close()
  shown
}

test "a case's screen says who is waiting on whom" {
  play(() => {
    clinic = staffed_clinic()
    (id, ana, ben, sam) = (clinic.open("Ortiz"), clinic.ana, clinic.ben, clinic.sam)
    expect findings(clinic, id)
      == ["Stalled · No current answers", "Ana, Ben, and Sam haven't checked in."]

    ana.says(id, :teammate(sam.id))
    expect findings(clinic, id) == [
      "Stalled · Missed handoff",
      "Ana is waiting on Sam, who hasn't checked in.",
      "Ben hasn't checked in.",
    ]

    sam.says(id, :teammate(ben.id))
    ben.says(id, :teammate(ana.id))
    expect findings(clinic, id) == [
      "Stalled · Circle of waiting",
      "Ana is waiting on Sam, who is waiting on Ben, who is waiting on Ana.",
    ]

    ana.says(id, :teammate(ben.id))
    expect findings(clinic, id) == [
      "Stalled · Circle of waiting",
      "Ana and Ben are waiting on each other.",
      "Sam is waiting on Ben, who thinks it's someone else's move.",
    ]

    sam.says(id, :mine)
    expect findings(clinic, id)
      == ["Moving", "Sam has the next move.", "Ana and Ben are waiting on each other."]

    ana.says(id, :outsider(:court))
    ben.says(id, :outsider(:client))
    sam.says(id, :outsider(:court))
    expect findings(clinic, id) == [
      "Stalled · Waiting outside",
      "Ana and Sam are waiting on the court.",
      "Ben is waiting on the client.",
    ]
  })
}

test "a screen that's left open shows a claim expire" {
  play(() => {
    clinic = staffed_clinic()
    id = clinic.open("Ortiz")
    clinic.ben.says(id, :mine, "Drafting the motion")
    wait(168h - 30s)
    tab = clinic.ana.client.open_tab("/cases/{id}")
    expect tab.is_visible("Moving") and tab.has_text(css(".people"), "Counts until Mar 8")
    expect tab.texts(css(".people .said"))
      == ["No current answer", "My move — Drafting the motion", "No current answer"]
    expect becomes_true(40s, () => tab.is_visible("Stalled · No current answers"))
    expect not tab.has_text(css(".people"), "My move")
  })
}

test "to someone who isn't on it, a case's address looks like one that doesn't exist" {
  play(() => {
    clinic = staffed_clinic()
    for id in [clinic.open("Ortiz"), "missing"] {
      tab = clinic.cy.client.open_tab("/cases/{id}")
      expect tab.is_visible("There's no such case, or you aren't on it.")
      expect not tab.received_text().contains("Ortiz")
    }
  })
}

// Ana is at the bottom left, Ben at the bottom right, and Sam at the top.
test "the drawing has an arrow from each person to whoever they're waiting on" {
  play(() => {
    clinic = staffed_clinic()
    id = clinic.open("Ortiz")
    clinic.ana.says(id, :teammate(clinic.ben.id))
    clinic.ben.says(id, :teammate(clinic.ana.id))
    clinic.sam.says(id, :teammate(clinic.ben.id))
    tab = clinic.director.open_tab("/cases/{id}")
    expect tab.attribute(css(".diagram"), "aria-label")
      == "Ana waits on Ben. Ben waits on Ana. Sam waits on Ben."
    expect tab.texts(css(".diagram .name")) == ["Ana", "Ben", "Sam"]
    expect tab.texts(css(".diagram .caption")) == ["in a circle", "in a circle", "waiting"]
    expect tab.count(css(".arrow.tone-circle")) == 2
    expect tab.attribute(css(".arrow.tone-unaware"), "transform") == "translate(200 75) rotate(56)"

    clinic.ben.says(id, :outsider(:agency))
    clinic.sam.says(id, :mine)
    tab.reload()
    expect tab.texts(css(".diagram .caption")) == ["waiting", "doesn't know", "has the move"]
    expect tab.texts(css(".diagram .outsider")) == ["Agency"] and tab.count(css(".arrow")) == 2
    expect tab.attribute(css(".arrow.tone-unaware"), "transform") == "translate(115 200) rotate(0)"
  })
}

test "the history keeps every answer on the case, with the newest first" {
  play(() => {
    clinic = staffed_clinic()
    id = clinic.open("Ortiz")
    clinic.ben.says(id, :teammate(clinic.sam.id))
    for draft in 1..=6 { clinic.ana.says(id, :mine, "Draft {draft}") }
    clinic.sam.says(clinic.open("Wu"), :mine)
    tab = clinic.sam.client.open_tab("/cases/{id}")
    expect tab.texts(css(".history div")) == [6, 5, 4, 3, 2, 1].map(n => "Ana: My move — Draft {n}")
    tab.click("Show earlier entries")
    expect tab.texts(css(".history div"))[6..] == ["Ben: Waiting on Sam"]
    expect not tab.is_visible("Show earlier entries")
  })
}

test "the table has the stalled cases first and the closed ones last, and can be searched" {
  play(() => {
    clinic = staffed_clinic()
    clinic.close(clinic.open_due("Abbott", "2027-03-02"))
    clinic.ana.says(clinic.open_due("Wu", "2027-03-03"), :mine)
    _ = clinic.open("Diaz", team_of(clinic.cy, clinic.ben, clinic.sam))
    _ = clinic.open_due("Ortiz", "2027-03-11")
    tab = clinic.director.open_tab("/cases")
    expect tab.texts(css("tbody td, tbody th")).chunks(5).map(cells => cells.join(" | ")) == [
      "Ortiz | Stalled · No current answers | Ana and Ben | Sam | Mar 11, 2027 · in 10 days",
      "Diaz | Stalled · No current answers | Cy and Ben | Sam | None",
      "Wu | Moving | Ana and Ben | Sam | Mar 3, 2027 · in 2 days",
      "Abbott | Closed | Ana and Ben | Sam | None",
    ]

    tab.type(css("input[type=search]"), "cy")
    expect becomes_true(2s, () => tab.texts(css(".row-link")) == ["Diaz"])
    expect clinic.ana.client.open_tab("/cases").texts(css(".row-link")) == ["Ortiz", "Wu", "Abbott"]
  })
}

test "a circle is told in its own direction, and expired waits are left out" {
  play(() => {
    clinic = staffed_clinic()
    (id, ana, ben, sam) = (clinic.open("Ortiz"), clinic.ana, clinic.ben, clinic.sam)
    ana.says(id, :teammate(ben.id))
    ben.says(id, :teammate(sam.id))
    sam.says(id, :teammate(ana.id))
    expect findings(clinic, id)[1..]
      == ["Ana is waiting on Ben, who is waiting on Sam, who is waiting on Ana."]

    sam.says(id, :outsider(:court))
    wait(168h)
    expect findings(clinic, id)[1..] == ["Ana, Ben, and Sam haven't checked in."]
  })
}

test "a case's name, notes and deadlines stay out of the log, the mail and the page's title" {
  play(() => {
    (clinic, since) = (staffed_clinic(), checkpoint())
    id = clinic.open_due("Ortiz", "2027-03-11")
    clinic.ana.says(id, :teammate(clinic.ben.id), "The lease")
    for address in ["/board", "/cases", "/cases/{id}"] {
      tab = clinic.director.open_tab(address)
      expect tab.screen().contains("Ortiz") and not tab.title().contains("Ortiz")
      tab.close()
    }

    wait(24h)
    for secret in ["Ortiz", "The lease", "Hearing"] { expect since.places_reached(secret) == [] }
  })
}
