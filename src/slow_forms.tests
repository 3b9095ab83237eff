// A follow-up's form on the board, when the replies that open it are slow.
import test_tabs { BrowserTab, css }
import server/scenarios { becomes_true, wait }
import ./colleagues { colleague }
import ./fixtures { play_ortiz }

with scenarios, test_tabs

// The open form's heading and its concerns, or nothing if none is open.
fn form_on(tab: BrowserTab) -> List<Text> { tab.texts(css("dialog h2, dialog .listed li")) }

// A page asks again after two seconds, and a scene can't hold that reply too. So a delay that's any
// longer counts as two seconds.
fn press(tab: BrowserTab, title: Str, delay: Duration) {
  tab.set_network(:late_reply(delay), only: "review_of", optional: true)

  // That step can take half a second, in which a form may open over the button.
  if form_on(tab).is_empty() { tab.click("Follow up on {title}") }
}

test "a note is saved on the case whose form it was typed in, whichever reply comes first" {
  set_time_limit(5m)
  (ortiz_delay, nguyen_delay) = each((1500ms, 1500ms), (5s, 1ms))
  play_ortiz(ortiz => {
    nguyen_id = ortiz.open_nguyen(colleague("Tom", :lawyer))
    tab = ortiz.dan.client.open_tab("/board")
    press(tab, "Ortiz", ortiz_delay)
    wait(1s)
    press(tab, "Nguyen", nguyen_delay)
    expect becomes_true(5s, () => not form_on(tab).is_empty())
    opened = form_on(tab)
    tab.type("What was done", "He will plead guilty")
    tab.type("Look again on", "2027-03-08")
    wait(10s)
    expect form_on(tab) == opened
    tab.click("Save follow-up")

    is_ortiz = opened[0] == "Follow up on Ortiz"
    expect ortiz.clinic.follow_up_notes(if is_ortiz { ortiz.id } else { nguyen_id })
      == ["He will plead guilty"]
    expect ortiz.clinic.follow_up_notes(if is_ortiz { nguyen_id } else { ortiz.id }).is_empty()

    other = if is_ortiz { "Nguyen" } else { "Ortiz" }
    wait(1s)
    tab.click("Follow up on {other}")
    expect form_on(tab)[0] == "Follow up on {other}"
    expect tab.value("What was done") == "" and tab.value("Look again on") == ""
  })
}

test "only the row that was pressed last shows that its form is on its way" {
  play_ortiz(ortiz => {
    _ = ortiz.open_nguyen(colleague("Tom", :lawyer))
    tab = ortiz.dan.client.open_tab("/board")
    busy_rows = css(".entry:has([aria-busy=true]) h3")
    for title in ["Ortiz", "Nguyen"] {
      press(tab, title, 1900ms)
      expect tab.texts(busy_rows) == [title]
    }

    wait(5s)
    tab.click("Cancel")
    expect tab.texts(busy_rows).is_empty()
  })
}

test "a row stops waiting if its form can't be fetched, and can be pressed again" {
  play_ortiz(ortiz => {
    tab = ortiz.dan.client.open_tab("/board")
    tab.set_network(:offline)
    tab.click("Follow up on Ortiz")
    expect tab.count(css(".entry [aria-busy=true]")) == 1
    wait(1m)
    expect tab.count(css(".entry [aria-busy=true]")) == 0 and form_on(tab).is_empty()
    expect tab.has_text(css("body"), "can't be reached")

    tab.set_network(:ok)
    wait(1m)
    tab.click("Follow up on Ortiz")
    expect form_on(tab)[0] == "Follow up on Ortiz"
  })
}

table Delay | time: Duration {
  brief     | 300ms
  long      | 1900ms
}

type Pick = first | second | third
type Step = press(Pick, Delay) | pause(Delay) | cancel
type Steps = List<Step> where it.size <= 12

// Each case has an overdue deadline that's named after it, so no two forms list the same concerns.
test "a form shows one case until it's closed, and then none opens unasked" (steps: Steps) {
  set_time_limit(5m)
  play_ortiz(ortiz => {
    titles: List<Text> = ["Ortiz", "Nguyen", "Wu"]
    for i, id in [ortiz.id, ortiz.clinic.open("Nguyen"), ortiz.clinic.open("Wu")] {
      ortiz.clinic.add_deadline(id, titles[i], "2027-02-01")
    }

    tab = ortiz.dan.client.open_tab("/board")
    var asked = List<Text>(), opened = List<Text>()
    for step in [Step.press(:first, :long)] + steps + [Step.pause(:long)] {
      match step {
        :press(pick, delay) => if opened.is_empty() {
          press(tab, titles[Int(pick)], delay.time)
          asked.push(titles[Int(pick)])
        }
        :pause(delay) => wait(delay.time)
        :cancel => if not opened.is_empty() {
          tab.click("Cancel")
          (asked, opened) = ([], [])
        }
      }

      shown = form_on(tab)
      if opened.is_empty() and not shown.is_empty() {
        expect asked.any(title => shown[0] == "Follow up on {title}" and lists_only(shown, title))
        tab.type("What was done", shown[0])
        opened = shown
      }

      expect shown == opened
      expect opened.is_empty() or tab.value("What was done") == opened[0]
    }

    expect asked.is_empty() == opened.is_empty()
  })
}

fn lists_only(form: [Text], title: Str) -> Bool {
  form.filter(line => line.contains("overdue"))
    == ["“{title}” is overdue. It was due on Feb 1, 2027."]
}
