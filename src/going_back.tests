// Back and Forward put unsaved choices back in a form, whose people may have changed meanwhile.
import test_tabs { BrowserTab, css }
import server/scenarios { checkpoint, wait }
import ./answers
import ./fixtures { play_ortiz, team_of }

with scenarios, test_tabs

fn chosen_on(tab: BrowserTab) -> List<Text> { tab.texts(css(".choice:has(:checked)")) }

test "Back doesn't choose the student who has replaced the one that was chosen" {
  play_ortiz(ortiz => {
    clinic = ortiz.clinic
    tab = clinic.ana.client.open_tab("/check-in")
    tab.click("Ben")
    tab.type("Note", "He has the lease")
    tab.click("Ortiz")
    clinic.change_team(ortiz.id, team_of(clinic.ana, clinic.cy, clinic.sam))
    wait(5s)
    since = checkpoint()
    tab.back()
    wait(5s)
    expect chosen_on(tab).is_empty()

    tab.click("Save answer")
    expect tab.is_visible("Choose whose move it is.")
    wait(10m)
    expect clinic.director.send(Server.answers.history(ortiz.id, 10)).entries.is_empty()
    expect since.outgoing_calls("MAIL cy@example.com").is_empty()
  })
}
