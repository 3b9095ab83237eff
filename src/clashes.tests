import calls { Edit, Seen }
import test_tabs { BrowserTab, becomes_true, css }
import server/scenarios { TestClient, checkpoint, start, wait }
import ./answers
import ./colleagues { Colleague, colleague, signed_in }
import ./deadlines { ListedDeadline }
import ./fixtures { Clinic, day, staffed_clinic, team_of }
import ./main { play }

with scenarios, test_tabs

// Ortiz has Ana, Ben and Sam, and "Hearing" on 20 March. Nguyen is newer, and has Cy, Di and Sam.
// Tom is another lawyer, and Dan is a director.
data TwoCases {
  clinic: Clinic,
  di: Colleague,
  tom: Colleague,
  dan: Colleague,
  ortiz: Text,
  nguyen: Text,
}

// A scene starts on Monday 1 March 2027, moments after 09:00 UTC.
fn two_cases(zone: Str = "UTC") -> TwoCases {
  start(["TZ={zone}"])
  clinic = staffed_clinic()
  (di, tom, dan) = (colleague("Di"), colleague("Tom", :lawyer), colleague("Dan", :director))
  ortiz = clinic.open_due("Ortiz", "2027-03-20")
  nguyen = clinic.open("Nguyen", team_of(clinic.cy, di, clinic.sam))
  TwoCases { clinic, di, tom, dan, ortiz, nguyen }
}

fn TwoCases.add_trial(self) {
  @clinic.sam.client.send(Server.deadlines.add(@nguyen, Entry {
    title: "Trial",
    due: day("2027-03-20"),
  }))
}

fn TwoCases.trial(self) -> ListedDeadline { @dan.client.send(Server.deadlines.list(@nguyen))[0] }

fn TwoCases.move_trial(self, date: Str) {
  ListedDeadline { seen, entry, .. } = @trial()
  moved = Edit.of(entry, Entry { ..entry, due: day(date) })
  _ = @dan.client.send(Server.deadlines.update(@nguyen, seen.id, moved))
}

fn TwoCases.mark_trial(self, is_met: Bool) {
  @dan.client.send(Server.deadlines.set_met(@nguyen, Seen.of(@trial().seen), is_met))
}

fn TwoCases.dans_lines(self) -> List<Text> { lines_for(@dan, @ortiz) + lines_for(@dan, @nguyen) }

fn lines(tab: BrowserTab) -> List<Text> { tab.texts(css(".clashes p, .clashes ul li")) }

fn lines_for(reader: Colleague, case_id: Str) -> List<Text> {
  tab = reader.client.open_tab("/cases/{case_id}")
  expect tab.is_visible("Deadlines")
  found = lines(tab)
  tab.close()
  found
}

const under_hearing: List<Text> = ["Sam has 1 other deadline that day", "“Trial” in Nguyen"]
const under_trial: List<Text> = ["Sam has 1 other deadline that day", "“Hearing” in Ortiz"]

test "each of two deadlines that clash names the other, and links to its case" {
  play(() => {
    both = two_cases()
    both.add_trial()
    for reader in [both.dan, both.clinic.sam] {
      tab = reader.client.open_tab("/cases/{both.ortiz}")
      expect lines(tab) == under_hearing
      tab.click("Nguyen")
      expect tab.texts(css("h1")) == ["Nguyen"] and lines(tab) == under_trial
    }
  })
}

test "the lines go when a deadline is moved, met or removed, and come back when that's undone" {
  play(() => {
    both = two_cases()
    both.add_trial()
    both.move_trial("2027-03-21")
    expect both.dans_lines().is_empty()
    both.move_trial("2027-03-20")
    expect both.dans_lines() == under_hearing + under_trial
    both.mark_trial(true)
    expect both.dans_lines().is_empty()
    both.mark_trial(false)
    expect both.dans_lines() == under_hearing + under_trial
    both.dan.client.send(Server.deadlines.remove(both.nguyen, Seen.of(both.trial().seen)))
    expect both.dans_lines().is_empty()
  })
}

test "the lines follow a closing, a reopening and a change of team, but not a disabling" {
  play(() => {
    both = two_cases()
    clinic = both.clinic
    both.add_trial()
    clinic.close(both.nguyen)
    expect both.dans_lines().is_empty()
    clinic.reopen(both.nguyen)
    expect both.dans_lines() == under_hearing + under_trial
    clinic.set_disabled(clinic.sam, true)
    expect both.dans_lines() == under_hearing + under_trial
    clinic.change_team(both.nguyen, team_of(clinic.cy, both.di, both.tom))
    expect both.dans_lines().is_empty()
  })
}

test "a page that's open follows a change to the other case" {
  play(() => {
    both = two_cases()
    tab = both.dan.client.open_tab("/cases/{both.ortiz}")
    both.add_trial()
    expect becomes_true(3s, () => lines(tab) == under_hearing)
    both.clinic.close(both.nguyen)
    expect becomes_true(3s, () => lines(tab).is_empty())
  })
}

test "there's a line for each person who is on both cases, in the order of the Team list" {
  play(() => {
    both = two_cases()
    clinic = both.clinic
    baker = clinic.open("Baker", team_of(clinic.ben, clinic.ana, both.tom))
    clinic.add_deadline(baker, "Brief", "2027-03-20")
    expect lines_for(clinic.ana, both.ortiz) == [
      "Ana has 1 other deadline that day",
      "“Brief” in Baker",
      "Ben has 1 other deadline that day",
      "“Brief” in Baker",
    ]

    expect lines_for(clinic.ana, baker) == [
      "Ben has 1 other deadline that day",
      "“Hearing” in Ortiz",
      "Ana has 1 other deadline that day",
      "“Hearing” in Ortiz",
    ]
  })
}

test "two deadlines on one case don't clash" {
  play(() => {
    both = two_cases()
    exhibits = Entry { title: "Exhibits", due: day("2027-03-20") }
    both.clinic.ben.client.send(Server.deadlines.add(both.ortiz, exhibits))
    tab = both.dan.client.open_tab("/cases/{both.ortiz}")
    expect tab.count(css(".deadline")) == 2 and tab.count(css(".clashes")) == 0
  })
}

test "the lines are under just the deadline that clashes" {
  play(() => {
    both = two_cases()
    both.clinic.add_deadline(both.ortiz, "Answer", "2027-03-19")
    both.clinic.add_deadline(both.ortiz, "Appeal", "2027-03-21")
    both.add_trial()
    tab = both.dan.client.open_tab("/cases/{both.ortiz}")
    expect [1, 2, 3].map(row => tab.count(css(".deadlines > li:nth-child({row}) .clashes")))
      == [0, 1, 0]
  })
}

test "three are named, by the age of their cases and then their own, and the rest are counted" {
  play(() => {
    both = two_cases()
    clinic = both.clinic
    baker = clinic.open("Baker", team_of(clinic.cy, both.di, clinic.sam))
    for title in ["Reply", "Brief", "Motion"] { clinic.add_deadline(baker, title, "2027-03-20") }
    expect lines_for(clinic.sam, both.ortiz) == [
      "Sam has 3 other deadlines that day",
      "“Reply” in Baker",
      "“Brief” in Baker",
      "“Motion” in Baker",
    ]

    for title in ["Trial", "Exhibits"] { clinic.add_deadline(both.nguyen, title, "2027-03-20") }
    expect lines_for(clinic.sam, both.ortiz) == [
      "Sam has 5 other deadlines that day",
      "“Trial” in Nguyen",
      "“Exhibits” in Nguyen",
      "“Reply” in Baker",
      "and 2 more",
    ]
  })
}

test "the lines go at the clinic's midnight, even from a page that's open" {
  play(() => {
    var both = two_cases(zone: "EST5EDT,M3.2.0,M11.1.0")  // New York's rule
    both.add_trial()
    wait((time.parse("2027-03-20T23:59:00-04:00") else panic("that isn't a time")) - Clock.now())
    both.dan.client = signed_in("Dan")
    tabs = [both.ortiz, both.nguyen].map(id => both.dan.client.open_tab("/cases/{id}"))
    expect tabs.flat_map(lines) == under_hearing + under_trial
    wait(1m + 3s)
    for tab in tabs {
      expect lines(tab).is_empty()
      expect tab.texts(css(".deadline small")) == ["Mar 20, 2027 · 1 day overdue"]
    }
  })
}

test "a clash is no concern, makes no entry in History, and sends no mail" {
  play(() => {
    both = two_cases()
    (clinic, dan) = (both.clinic, both.dan.client)
    clinic.ana.says(both.ortiz, :mine)
    clinic.cy.says(both.nguyen, :mine)
    (history, since) = (dan.send(Server.answers.history(both.ortiz, 10)), checkpoint())
    both.add_trial()
    wait(1h)
    expect both.dans_lines() == under_hearing + under_trial
    expect since.outgoing_calls("MAIL").is_empty()
    expect dan.send(Server.answers.history(both.ortiz, 10)) == history
    expect dan.open_tab("/cases/{both.nguyen}").texts(css(".history div"))
      == ["Sam added the deadline “Trial” (Mar 20, 2027)", "Cy: My move"]

    tab = dan.open_tab("/board")
    expect tab.count(css(".entry")) == 0 and tab.texts(css("#attention-count dd")) == ["0"]
  })
}

test "a reader is only warned of the cases that they can see" {
  play(() => {
    both = two_cases()
    clinic = both.clinic
    both.add_trial()
    expect lines_for(clinic.ana, both.ortiz).is_empty()
      and lines_for(clinic.cy, both.nguyen).is_empty()

    baker = clinic.open("Baker", team_of(clinic.ana, clinic.cy, clinic.sam))
    clinic.add_deadline(baker, "Brief", "2027-03-20")
    anas: List<Text> = ["Ana has 1 other deadline that day", "“Brief” in Baker"]
    expect lines_for(clinic.ana, both.ortiz)
      == anas + ["Sam has 1 other deadline that day", "“Brief” in Baker"]
    expect lines_for(clinic.sam, both.ortiz)
      == anas + ["Sam has 2 other deadlines that day", "“Trial” in Nguyen", "“Brief” in Baker"]

    clinic.change_team(baker, team_of(both.di, clinic.cy, clinic.sam))
    expect lines_for(clinic.ana, both.ortiz).is_empty()
  })
}
