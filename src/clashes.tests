import test_tabs { BrowserTab, becomes_true, css }
import server/scenarios { checkpoint, start, wait }
import ./answers
import ./colleagues { Colleague, colleague }
import ./fixtures { Ortiz, due_on, play_ortiz, team_of }

with scenarios, test_tabs

// Ortiz has "Hearing" on 20 March. The scene also gets the id of Nguyen, which Sam supervises too.
fn play_two_cases(scene: fn(edit Ortiz, Text)) {
  play_ortiz(ortiz => {
    ortiz.clinic.add_deadline(ortiz.id, "Hearing", "2027-03-20")
    nguyen = ortiz.open_nguyen(ortiz.clinic.sam)
    scene(edit ortiz, nguyen)
  })
}

fn trial() -> Entry { due_on("Trial", "2027-03-20") }

fn dans_lines(ortiz: Ortiz, nguyen: Str) -> List<Text> {
  lines_for(ortiz.dan, ortiz.id) + lines_for(ortiz.dan, nguyen)
}

fn lines(tab: BrowserTab) -> List<Text> { tab.texts(css(".clashes p, .clashes ul li")) }

fn lines_for(reader: Colleague, case_id: Str) -> List<Text> {
  tab = reader.client.open_tab("/cases/{case_id}")
  expect tab.is_visible("Deadlines")
  found = lines(tab)
  tab.close()
  found
}

const under_hearing: List<Text> = ["Sam has 1 other deadline that day", "“Trial” in Nguyen"]
const under_trial: List<Text> = ["Sam has 1 other deadline that day", "“Hearing” in Ortiz"]

test "each of two deadlines that clash names the other, and links to its case" {
  play_two_cases((ortiz, nguyen) => {
    ortiz.clinic.sam.adds(nguyen, trial())
    for reader in [ortiz.dan, ortiz.clinic.sam] {
      tab = reader.client.open_tab("/cases/{ortiz.id}")
      expect lines(tab) == under_hearing
      tab.click("Nguyen")
      expect tab.texts(css("h1")) == ["Nguyen"] and lines(tab) == under_trial
    }
  })
}

test "the lines go when a deadline is moved, met or removed, and come back when that's undone" {
  play_two_cases((ortiz, nguyen) => {
    ortiz.clinic.sam.adds(nguyen, trial())
    ortiz.dan.edits(nguyen, "Trial", due_on("Trial", "2027-03-21"))
    expect dans_lines(ortiz, nguyen).is_empty()
    ortiz.dan.edits(nguyen, "Trial", trial())
    expect dans_lines(ortiz, nguyen) == under_hearing + under_trial
    ortiz.dan.marks(nguyen, "Trial")
    expect dans_lines(ortiz, nguyen).is_empty()
    ortiz.dan.marks(nguyen, "Trial", is_met: false)
    expect dans_lines(ortiz, nguyen) == under_hearing + under_trial
    ortiz.dan.removes(nguyen, "Trial")
    expect dans_lines(ortiz, nguyen).is_empty()
  })
}

test "the lines follow a closing, a reopening and a change of team, but not a disabling" {
  play_two_cases((ortiz, nguyen) => {
    clinic = ortiz.clinic
    clinic.sam.adds(nguyen, trial())
    clinic.close(nguyen)
    expect dans_lines(ortiz, nguyen).is_empty()
    clinic.reopen(nguyen)
    expect dans_lines(ortiz, nguyen) == under_hearing + under_trial
    clinic.set_disabled(clinic.sam, true)
    expect dans_lines(ortiz, nguyen) == under_hearing + under_trial
    clinic.change_team(nguyen, team_of(clinic.cy, clinic.person("Di"), colleague("Tom", :lawyer)))
    expect dans_lines(ortiz, nguyen).is_empty()
  })
}

test "a page that's open follows a change to the other case" {
  play_two_cases((ortiz, nguyen) => {
    tab = ortiz.dan.client.open_tab("/cases/{ortiz.id}")
    ortiz.clinic.sam.adds(nguyen, trial())
    expect becomes_true(3s, () => lines(tab) == under_hearing)
    ortiz.clinic.close(nguyen)
    expect becomes_true(3s, () => lines(tab).is_empty())
  })
}

test "there's a line for each person who is on both cases, in the order of the Team list" {
  play_two_cases((ortiz, _) => {
    clinic = ortiz.clinic
    baker = clinic.open("Baker", team_of(clinic.ben, clinic.ana, colleague("Tom", :lawyer)))
    clinic.add_deadline(baker, "Brief", "2027-03-20")
    expect lines_for(clinic.ana, ortiz.id) == [
      "Ana has 1 other deadline that day",
      "“Brief” in Baker",
      "Ben has 1 other deadline that day",
      "“Brief” in Baker",
    ]

    expect lines_for(clinic.ana, baker) == [
      "Ben has 1 other deadline that day",
      "“Hearing” in Ortiz",
      "Ana has 1 other deadline that day",
      "“Hearing” in Ortiz",
    ]
  })
}

test "two deadlines on one case don't clash" {
  play_two_cases((ortiz, _) => {
    ortiz.clinic.ben.adds(ortiz.id, due_on("Exhibits", "2027-03-20"))
    tab = ortiz.dan.client.open_tab("/cases/{ortiz.id}")
    expect tab.count(css(".deadline")) == 2 and tab.count(css(".clashes")) == 0
  })
}

test "the lines are under just the deadline that clashes" {
  play_two_cases((ortiz, nguyen) => {
    ortiz.clinic.add_deadline(ortiz.id, "Answer", "2027-03-19")
    ortiz.clinic.add_deadline(ortiz.id, "Appeal", "2027-03-21")
    ortiz.clinic.sam.adds(nguyen, trial())
    tab = ortiz.dan.client.open_tab("/cases/{ortiz.id}")
    expect [1, 2, 3].map(row => tab.count(css(".deadlines > li:nth-child({row}) .clashes")))
      == [0, 1, 0]
  })
}

test "three are named, by the age of their cases and then their own, and the rest are counted" {
  play_two_cases((ortiz, nguyen) => {
    clinic = ortiz.clinic
    baker = clinic.open("Baker", team_of(clinic.cy, clinic.person("Di"), clinic.sam))
    for title in ["Reply", "Brief", "Motion"] { clinic.add_deadline(baker, title, "2027-03-20") }
    expect lines_for(clinic.sam, ortiz.id) == [
      "Sam has 3 other deadlines that day",
      "“Reply” in Baker",
      "“Brief” in Baker",
      "“Motion” in Baker",
    ]

    for title in ["Trial", "Exhibits"] { clinic.add_deadline(nguyen, title, "2027-03-20") }
    expect lines_for(clinic.sam, ortiz.id) == [
      "Sam has 5 other deadlines that day",
      "“Trial” in Nguyen",
      "“Exhibits” in Nguyen",
      "“Reply” in Baker",
      "and 2 more",
    ]
  })
}

test "the lines go at the clinic's midnight, even from a page that's open" {
  play_two_cases((ortiz, nguyen) => {
    start(["TZ=EST5EDT,M3.2.0,M11.1.0"])  // New York's rule
    ortiz.clinic.sam.adds(nguyen, trial())
    ortiz.wait_until("03-21T03:59")  // That's half a minute before midnight there.
    tabs = [ortiz.id, nguyen].map(id => ortiz.dan.client.open_tab("/cases/{id}"))
    expect tabs.flat_map(lines) == under_hearing + under_trial
    wait(33s)
    for tab in tabs {
      expect lines(tab).is_empty()
      expect tab.texts(css(".deadline small")) == ["Mar 20, 2027 · 1 day overdue"]
    }
  })
}

test "a clash is no concern, makes no entry in History, and sends no mail" {
  play_two_cases((ortiz, nguyen) => {
    (clinic, dan) = (ortiz.clinic, ortiz.dan.client)
    clinic.ana.says(ortiz.id, :mine)
    clinic.cy.says(nguyen, :mine)
    (history, since) = (dan.send(Server.answers.history(ortiz.id, 10)), checkpoint())
    ortiz.clinic.sam.adds(nguyen, trial())
    wait(1h)
    expect dans_lines(ortiz, nguyen) == under_hearing + under_trial
    expect since.outgoing_calls("MAIL").is_empty()
    expect dan.send(Server.answers.history(ortiz.id, 10)) == history
    expect dan.open_tab("/cases/{nguyen}").texts(css(".history div"))
      == ["Sam added the deadline “Trial” (Mar 20, 2027)", "Cy: My move"]

    tab = dan.open_tab("/board")
    expect tab.count(css(".entry")) == 0 and tab.texts(css("#attention-count dd")) == ["0"]
  })
}

test "a reader is only warned of the cases that they can see" {
  play_two_cases((ortiz, nguyen) => {
    clinic = ortiz.clinic
    clinic.sam.adds(nguyen, trial())
    expect lines_for(clinic.ana, ortiz.id).is_empty() and lines_for(clinic.cy, nguyen).is_empty()

    baker = clinic.open("Baker", team_of(clinic.ana, clinic.cy, clinic.sam))
    clinic.add_deadline(baker, "Brief", "2027-03-20")
    anas: List<Text> = ["Ana has 1 other deadline that day", "“Brief” in Baker"]
    expect lines_for(clinic.ana, ortiz.id)
      == anas + ["Sam has 1 other deadline that day", "“Brief” in Baker"]
    expect lines_for(clinic.sam, ortiz.id)
      == anas + ["Sam has 2 other deadlines that day", "“Trial” in Nguyen", "“Brief” in Baker"]

    clinic.change_team(baker, team_of(clinic.person("Di"), clinic.cy, clinic.sam))
    expect lines_for(clinic.ana, ortiz.id).is_empty()
  })
}
