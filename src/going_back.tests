// Back and Forward put unsaved choices back in a form, whose people may have changed meanwhile.
import calls { Edit }
import test_tabs { BrowserTab, css, in_row }
import server/scenarios { checkpoint, wait }
import ./colleagues { colleague }
import ./fixtures { Ortiz, play_ortiz, team_of }
import ./model/answer { Move }
import ./people
import ./cases

with scenarios, test_tabs

fn chosen_on(tab: BrowserTab) -> List<Text> { tab.texts(css(".choice:has(:checked)")) }

test "Back doesn't choose the student who has replaced the one that was chosen" {
  play_ortiz(ortiz => {
    clinic = ortiz.clinic
    tab = clinic.ana.client.open_tab("/check-in")
    tab.click("Ben")
    tab.type("Note", "He has the lease")
    tab.click("Ortiz")
    clinic.change_team(ortiz.id, team_of(clinic.ana, clinic.cy, clinic.sam))
    wait(5s)
    since = checkpoint()
    tab.back()
    wait(5s)
    expect chosen_on(tab).is_empty()

    tab.click("Save answer")
    expect tab.is_visible("Choose whose move it is.")
    wait(10m)
    expect clinic.history(ortiz.id).is_empty()
    expect since.outgoing_calls("MAIL cy@example.com").is_empty()
  })
}

// What happens while the person is on another screen.
type Meanwhile =
  | nothing
  | students_swap
  | ben_is_replaced
  | sam_is_replaced
  | ben_is_replaced_by_a_namesake
  | another_case_comes_first

fn happen(ortiz: Ortiz, change: Meanwhile) {
  (clinic, id) = (ortiz.clinic, ortiz.id)
  (ana, ben, cy, sam) = (clinic.ana, clinic.ben, clinic.cy, clinic.sam)
  match change {
    :nothing => {}
    :students_swap => clinic.change_team(id, team_of(ben, ana, sam))
    :ben_is_replaced => clinic.change_team(id, team_of(ana, cy, sam))
    :sam_is_replaced => clinic.change_team(id, team_of(ana, ben, colleague("Lou", :lawyer)))
    :ben_is_replaced_by_a_namesake => {
      _ = clinic.director.send(Server.people.rename(ben.id, Edit.of("Ben", "Ben Wu")))
      _ = clinic.director.send(Server.people.rename(cy.id, Edit.of("Cy", "Ben")))
      clinic.change_team(id, team_of(ana, cy, sam))
    }
    :another_case_comes_first => {
      other_id = clinic.open("Wu", team_of(ana, cy, colleague("Lou", :lawyer)))
      clinic.add_deadline(other_id, "Hearing", "2027-03-11")
    }
  }
}

// The tab came to its screen from /account. It leaves, and returns once the change has happened.
fn leave_and_return(tab: BrowserTab, ortiz: Ortiz, change: Meanwhile) {
  way = each("back", "forward")
  if way == "forward" { tab.back() } else { tab.click("Cases") }
  happen(ortiz, change)
  wait(5s)
  if way == "forward" { tab.forward() } else { tab.back() }
  wait(5s)
}

test "whatever changes meanwhile, an answer names the person who was chosen, or isn't saved" {
  set_time_limit(5m)
  play_ortiz(ortiz => {
    clinic = ortiz.clinic
    (name, person) = each(("Ben", clinic.ben), ("Sam", clinic.sam))
    tab = clinic.ana.client.open_tab("/account")
    tab.click("Check-in")
    if each(false, true) { tab.click("Ortiz") }
    tab.click(name)
    tab.type("Note", "He has the lease")
    leave_and_return(tab, ortiz, each(Meanwhile.all))

    is_chosen = not chosen_on(tab).is_empty()
    for case in clinic.ana.client.send(Server.cases.mine()) {
      is_listed = tab.address() == "/check-in"
      if is_listed { tab.click(in_row(case.details.title, "Save answer")) }
      if not is_listed and case.id == ortiz.id { tab.click("Save answer") }
      if is_chosen and case.id == ortiz.id {
        expect clinic.moves(case.id) == [Move.teammate(person.id)]
      } else {
        expect clinic.moves(case.id).is_empty()
      }
    }
  })
}

test "whatever changes meanwhile, a case's form has the person who was chosen, or a fresh start" {
  set_time_limit(5m)
  play_ortiz(ortiz => {
    (clinic, opener) = (ortiz.clinic, each("New case", "Edit case"))
    tab = ortiz.dan.client.open_tab("/account")
    tab.click("Board")
    if opener == "Edit case" { tab.click(css("h3 a")) }
    tab.click(opener)
    tab.type("Second student", "Cy (cy@example.com)")
    tab.back()
    happen(ortiz, each(Meanwhile.all))
    _ = colleague("Abe")  // He's listed before the others.
    wait(5s)
    tab.forward()
    wait(5s)
    if tab.count(css("dialog")) == 0 { tab.click(opener) }
    fresh = if opener == "Edit case" { clinic.summary(ortiz.id).team.second_student } else { "" }
    expect [clinic.cy.id, fresh].has(tab.value("Second student"))
  })
}
