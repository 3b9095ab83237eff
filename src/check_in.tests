// Answering through the page.
import test_tabs { css }
import server/scenarios { becomes_true, wait }
import ./colleagues { sign_in_by_form }
import ./fixtures { play_ortiz, staffed_clinic, team_of }
import ./main { play }
import ./people

with scenarios, test_tabs

test "a student checks in, and their teammate is told at once who is waiting on them" {
  play(() => {
    clinic = staffed_clinic()
    id = clinic.open("Ortiz")
    (ana, ben) = (clinic.ana.client.open_tab("/check-in"), clinic.ben.client.open_tab("/check-in"))
    ana.click("Save answer")
    expect ana.is_visible("Choose whose move it is.")
    ana.click("Ben")
    ana.type("Note", "His draft")
    ana.click("Save answer")
    expect ana.is_visible("Waiting on Ben — His draft") and not ana.is_visible("Save answer")

    expect becomes_true(5s, () => ben.is_visible("Ana is waiting on you."))
    wait(1s)
    expect ben.texts(css(".waiting-on-you q")) == ["His draft"]
    ben.click("Claim the move")
    expect not ben.is_visible("Ana is waiting on you.") and clinic.status(id) is :moving

    ben.click("Change")
    ben.click("Court")
    ben.click("Save answer")
    expect ben.is_visible("Ana is waiting on you.") and not ben.is_visible("Save answer")

    ben.click("Change")
    ben.click("Claim the move")
    expect ben.is_visible("My move") and not ben.is_visible("Save answer")
  })
}

test "the check-in counts only a person's own cases, and only those that are due" {
  play(() => {
    clinic = staffed_clinic()
    expect clinic.ana.client.open_tab("/check-in")
      .has_text(css(".empty"), "You aren't on any open cases.")
    ids = ["Ortiz", "Wu", "Diaz"].map(title => clinic.open(title))
    _ = clinic.open("Not Ana's", team_of(clinic.cy, clinic.ben, clinic.sam))
    clinic.ana.says(ids[0], :outsider(:court))
    clinic.ben.says(ids[1], :mine)
    expect clinic.ana.client.open_tab("/check-in").is_visible("Your answer is due on 2 of 3 cases.")
    expect clinic.director.open_tab("/check-in").count(css("article")) == 0
    expect not clinic.director.open_tab("/cases/{ids[0]}").is_visible("Save answer")
  })
}

test "an answer is due again on its last day, and one press renews it for a week" {
  play(() => {
    clinic = staffed_clinic()
    id = clinic.open("Ortiz")
    clinic.ana.says(id, :mine)
    wait(144h - 30s)
    tab = clinic.ana.client.open_tab("/check-in")
    expect tab.has_text(css("main"), "You're up to date.")
    expect becomes_true(40s, () => tab.is_visible("Your answer is due on 1 of 1 case."))
    wait(1s)
    tab.click("Still true")
    tab.close()
    wait(167h)
    expect clinic.status(id) is :moving
  })
}

test "an answer that can't be sent stays in the form, and the page says why" {
  play(() => {
    clinic = staffed_clinic()
    id = clinic.open("Ortiz")
    tab = clinic.ana.client.open_tab("/cases/{id}")
    tab.click("Someone else")
    tab.click("Save answer")
    expect tab.is_visible("Say who you're waiting on.")

    tab.type("Note", "The interpreter")
    tab.set_network(:offline)
    tab.click("Save answer")
    wait(1m)
    expect tab.has_text(css("body"), "can't be reached") and tab.value("Note") == "The interpreter"
    expect tab.is_checked("Someone else") and clinic.status(id) is :silent
  })
}

test "Still true gives the same move and note afresh, even after they've expired" {
  play(() => {
    clinic = staffed_clinic()
    id = clinic.open("Ortiz")
    clinic.ana.says(id, :teammate(clinic.sam.id), "Her signature")
    wait(169h)
    tab = clinic.ana.client.open_tab("/check-in")
    tab.click("Still true")
    expect tab.is_visible("Waiting on Sam — Her signature") and clinic.status(id) is :unaware
  })
}

test "a note that hasn't been sent isn't kept on the device" {
  play(() => {
    clinic = staffed_clinic()
    _ = clinic.open("Ortiz")
    tab = clinic.ana.client.open_tab("/check-in")
    tab.type("Note", "The lease")
    wait(5s)
    tab.reload()
    expect tab.value("Note") == ""
  })
}

test "a session that ends hides the check-in, whose unsaved answer is there after signing in" {
  play_ortiz(ortiz => {
    ana = ortiz.clinic.ana
    tab = ana.client.open_tab("/check-in")
    tab.click("Ben")
    tab.type("Note", "He has the lease")
    ortiz.dan.client.send(Server.people.set_disabled(ana.id, true))
    expect becomes_true(1m, () => tab.is_visible("Your session has ended."))
    expect tab.title() == "Sign in again" and not tab.screen().contains("Ortiz")

    ortiz.dan.client.send(Server.people.set_disabled(ana.id, false))
    sign_in_by_form(tab, "Ana", "a-password")
    expect tab.is_visible("Ortiz") and tab.is_checked("Ben")
    expect tab.value("Note") == "He has the lease"
  })
}
