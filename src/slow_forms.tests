// A follow-up's form on the board, when the replies that open it are slow.
import test_tabs { BrowserTab, css }
import server/scenarios { becomes_true, wait }
import ./answers
import ./fixtures { Ortiz, play_ortiz }

with scenarios, test_tabs

fn notes_on(ortiz: Ortiz, case_id: Str) -> List<Text> {
  ortiz.dan.client.send(Server.answers.history(case_id, 100)).entries
    .filter_map(entry => if entry is :follow_up(made) { copy made.note } else { none })
}

// The open form's heading and its concerns, or nothing if none is open.
fn form_on(tab: BrowserTab) -> List<Text> { tab.texts(css("dialog h2, dialog .listed li")) }

// A page asks again after two seconds, and a scene can't hold that reply too. So a delay that's any
// longer counts as two seconds.
fn press(tab: BrowserTab, title: Str, delay: Duration) {
  tab.set_network(:late_reply(delay), only: "review_of")
  tab.click("Follow up on {title}")
}

test "a note is saved on the case whose form it was typed in, whichever reply comes first" {
  set_time_limit(5m)
  (ortiz_delay, nguyen_delay) = each((1500ms, 1500ms), (5s, 1ms))
  play_ortiz(ortiz => {
    nguyen_id = ortiz.open_nguyen()
    tab = ortiz.dan.client.open_tab("/board")
    press(tab, "Ortiz", ortiz_delay)
    wait(1s)
    press(tab, "Nguyen", nguyen_delay)
    expect becomes_true(5s, () => not form_on(tab).is_empty())
    opened = form_on(tab)
    tab.type("What was done", "He will plead guilty")
    tab.type("Look again on", "2027-03-08")
    wait(10s)
    expect form_on(tab) == opened
    tab.click("Save follow-up")

    is_ortiz = opened[0] == "Follow up on Ortiz"
    expect notes_on(ortiz, if is_ortiz { ortiz.id } else { nguyen_id }) == ["He will plead guilty"]
    expect notes_on(ortiz, if is_ortiz { nguyen_id } else { ortiz.id }).is_empty()

    other = if is_ortiz { "Nguyen" } else { "Ortiz" }
    wait(1s)
    tab.click("Follow up on {other}")
    expect form_on(tab)[0] == "Follow up on {other}"
    expect tab.value("What was done") == "" and tab.value("Look again on") == ""
  })
}
