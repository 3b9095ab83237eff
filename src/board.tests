import test_tabs { css }
import server/scenarios { wait }
import ./board
import ./fixtures { Clinic, day, staffed_clinic, team_of }
import ./follow_ups
import ./main { play }
import ./model/answer { Move }

with scenarios, test_tabs

// Six cases, whose order by deadline is neither their order by name nor by age.
fn busy_clinic() -> Clinic {
  clinic = staffed_clinic()
  (ana, ben, cy, sam) = (clinic.ana, clinic.ben, clinic.cy, clinic.sam)
  undated = clinic.open("Undated", team_of(cy, ben, sam))
  lapsed = clinic.open_due("Lapsed", "2028-01-05")
  ana.says(lapsed, :mine)
  wait(8 * 24h)  // It's now March 9.

  circle = clinic.open_due("Circle", "2027-01-01")
  clinic.director_as_colleague().marks(circle, "Hearing")
  clinic.add_deadline(circle, "Trial", "2027-03-20")
  ana.says(circle, :teammate(ben.id))
  ben.says(circle, :teammate(ana.id))

  court = clinic.open_due("Court", "2027-03-05")
  for member in [ana, ben, sam] { member.says(court, :outsider(:court)) }

  tangled = clinic.open_due("Tangled", "2027-03-10")
  sam.says(tangled, :mine)
  ana.says(tangled, :teammate(ben.id))
  ben.says(tangled, :teammate(ana.id))
  ben.says(undated, :teammate(cy.id))
  ben.says(clinic.open_due("Healthy", "2027-03-09"), :mine)
  clinic
}

test "the director sees the stalled cases in the order of their next deadlines" {
  play(() => {
    tab = busy_clinic().director.open_tab("/")
    expect tab.address() == "/board"
    expect tab.texts(css(".stalled h3")) == ["Court", "Circle", "Lapsed", "Undated"]
    expect tab.texts(css(".stalled .when strong")) == ["Mar 5", "Mar 20", "Jan 5"]
    expect tab.texts(css(".stalled .how-soon"))
      == ["4 days overdue", "in 11 days", "in 302 days", "No deadline"]
    expect tab.texts(css(".stalled .last-claim")).map(it => it.contains("last claimed"))
      == [false, false, true, false]
    expect tab.texts(css(".how-soon .danger")) == ["4 days overdue", "tomorrow"]
    expect tab.texts(css(".flagged h3")) == ["Tangled"]
  })
}

test "the board's figures and its lists of people cover moving cases too" {
  play(() => {
    tab = busy_clinic().director.open_tab("/board")
    expect tab.texts(css(".stats dd")) == ["5", "4 of 6", "2", "3", "10 of 18"]
    expect tab.texts(css("#unaware strong, #unaware a")).join(" ")
      == "Ana Circle Tangled Ben Circle Tangled Cy Undated"
    expect tab.texts(css("#silent strong, #silent a")).join(" ")
      == "Sam Circle Lapsed Undated Healthy Ana Lapsed Healthy Ben Lapsed Cy Undated"
  })
}

test "a check-in has the nearest deadline first too" {
  play(() => {
    tab = busy_clinic().ana.client.open_tab("/")
    expect tab.texts(css("article h2")) == ["Court", "Healthy", "Tangled", "Circle", "Lapsed"]
  })
}

test "the board says when there's nothing to worry about, and is only for the director" {
  play(() => {
    clinic = staffed_clinic()
    expect clinic.director.open_tab("/board").has_text(css(".empty"), "There are no open cases.")
    clinic.sam.says(clinic.open("Ortiz"), :mine)
    expect clinic.director.open_tab("/board").is_visible("Every open case is moving.")
    expect not clinic.sam.client.open_tab("/").is_visible("Board")
    expect clinic.sam.client.send(Server.board.overview()) fails e and e.kind is :forbidden
  })
}

test "a stalled case shows its latest claim, and not its first or a later answer" {
  play(() => {
    clinic = staffed_clinic()
    id = clinic.open("Ortiz")
    for move in [Move.mine, :mine, :outsider(:court)] {
      clinic.ana.says(id, move)
      wait(48h)
    }

    expect clinic.director.open_tab("/board").texts(css(".last-claim"))
      == ["The move was last claimed 4 days ago."]
  })
}

const only_attention = "Only cases that need attention"

fn follow_up_on(clinic: Clinic, titles: [Str]) {
  overview = clinic.director.send(Server.board.overview())
  for case in overview.stalled + overview.moving {
    if not titles.has(case.details.title) { continue }
    clinic.director.send(
      Server.follow_ups.record(
        case.id,
        clinic.concerns(case.id),
        "Rang the team",
        day("2027-05-03"),
      )
    )
  }
}

test "the switch hides the cases that are followed up, and counts them" {
  play(() => {
    clinic = busy_clinic()
    follow_up_on(clinic, ["Circle", "Tangled", "Healthy"])
    tab = clinic.director.open_tab("/board")
    expect tab.texts(css(".entry h3")) == ["Court", "Circle", "Lapsed", "Undated", "Tangled"]
    expect tab.texts(css(".verdict")).map(it => it == "Followed up")
      == [false, true, false, false, true]
    expect tab.is_visible("Hides 2 followed-up cases")

    tab.click(only_attention)
    expect tab.texts(css(".entry h3")) == ["Court", "Lapsed", "Undated"]
    expect tab.is_visible("Hiding 2 followed-up cases")
    expect tab.texts(css(".stats dd")) == ["3", "4 of 6", "2", "3", "10 of 18"]

    follow_up_on(clinic, ["Court", "Lapsed", "Undated"])
    wait(5s)
    expect tab.is_visible("No stalled case needs attention.")
    expect tab.is_visible("Hiding 5 followed-up cases")
  })
}

test "the switch is off whenever the board is opened" {
  play(() => {
    clinic = staffed_clinic()
    _ = clinic.open("Ortiz")
    follow_up_on(clinic, ["Ortiz"])
    tab = clinic.director.open_tab("/board")
    for way in 0..3 {
      expect not tab.is_checked(only_attention) and tab.count(css(".entry")) == 1
      tab.click(only_attention)
      expect tab.is_visible("Hiding 1 followed-up case") and tab.count(css(".entry")) == 0
      if way > 0 { tab.click("Cases") }
      match way {
        0 => tab.reload()
        1 => tab.back()
        else => tab.click("Board")
      }
    }

    expect not tab.is_checked(only_attention)
  })
}
