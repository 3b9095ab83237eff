// A browser writes what's in a field to its own files, unless the field or its form says
// autocomplete="off". This finds the page's fields by pressing everything, so it covers new ones
// too.
import test_server
import test_tabs { BrowserTab, css, role }
import server/scenarios { TestClient }
import ./fixtures { staffed_clinic, team_of }
import ./main { play }

with scenarios, test_tabs

// Sign-in details are left to the browser, and a checkbox holds no words.
const kept_fields = `:is(input, textarea, select, [contenteditable])`
  + `:not([autocomplete=off], form[autocomplete=off] :not([autocomplete]))`
  + `:not([type=password], [autocomplete=username], [type=checkbox])`

// Each target that the screen offers, with a name by which it's tried only once. A link leads to
// the same place from any screen.
fn controls(tab: BrowserTab) -> List<(Text, Text)> {
  screen = tab.screen()

  // A control is written as [Label], or as [Label: what it shows].
  labels = screen.split('[').list()[1..].map(rest => Text(rest.cut(']').0.cut(':').0))
  labels.filter(label => label != "Sign out").flat_map(label => [
    (role(:link, label), Text("link {label}")),
    (role(:button, label), Text("button {label} at {screen.cut('\n').0}")),
    (role(:menuitem, label), Text("item {label} at {screen.cut('\n').0}")),
  ])
}

// No write gets through, so each path finds the clinic as it was.
fn follow(client: TestClient, path: [Text], browser: Str) -> BrowserTab {
  tab = client.open_tab("/", browser: browser)
  tab.set_network(:lost_request(test_server.every_time), optional: true)
  for target in path { tab.press_in(target, "enter") }
  tab
}

test "no field that any press leads to lets the browser keep what's typed in it" {
  set_time_limit(10m)
  play(() => {
    clinic = staffed_clinic()
    id = clinic.open("Ortiz", team_of(clinic.ana, clinic.ben, clinic.director_as_colleague()))
    clinic.add_deadline(id, "Hearing", "2027-03-11")

    var paths: List<List<Text>> = [[]], tried = Set<Text>(), at = 0
    var headings = Set<Text>(), exposed = Set<Text>()
    while at < paths.size {
      path = copy paths[at]
      tab = follow(clinic.director, path, "browser {at}")
      heading = tab.texts(css("h1, dialog h2")).last() else "no heading"
      headings.add(heading)
      if tab.count(css(kept_fields)) > 0 { exposed.add(heading) }
      for (target, name) in controls(tab) {
        if not tried.has(name) and tab.count(target) == 1 {
          tried.add(name)
          paths.push(path + [target])
        }
      }

      tab.close()
      at += 1
    }

    expect exposed.is_empty()

    // These are behind a link, a button and a menu, so they show that the search got everywhere.
    for heading in ["All cases", "Edit this case", "Rename ana@example.com", "Your account"] {
      expect headings.has(heading)
    }
  })
}
