// What the check-in, the board and "Close case" name when a case's next deadline is overdue.
import test_tabs { BrowserTab, css }
import server/scenarios { start, wait }
import ./fixtures { Ortiz, due_on, play_ortiz }
import ./manage

with scenarios, test_tabs

const titles: List<Text> = ["Intake form", "Retainer", "Appeal", "Trial", "Exhibits"]

fn fall_behind(ortiz: Ortiz) {
  for i, date in ["01-22", "02-26", "03-20", "03-02", "03-02"] {
    ortiz.clinic.add_deadline(ortiz.id, titles[i], "2027-{date}")
  }

  ortiz.clinic.ana.says(ortiz.id, :mine)
}

fn ask_to_close(ortiz: Ortiz) -> BrowserTab {
  tab = ortiz.dan.client.open_tab("/cases/{ortiz.id}")
  tab.click("Close case")
  tab
}

// The whole text of Ana's card, of the row on Dan's board if there is one, and of his warning.
fn places(ortiz: Ortiz) -> List<Text> {
  (check_in, board) =
    (ortiz.clinic.ana.client.open_tab("/check-in"), ortiz.dan.client.open_tab("/board"))
  closing = ask_to_close(ortiz)
  found = check_in.texts(css("article")) + board.texts(css(".entry")) + closing.texts(css("dialog"))
  for tab in [check_in, board, closing] { tab.close() }
  found
}

fn named_in(text: Str) -> List<Text> { titles.filter(title => text.contains(title)) }

test "an overdue deadline doesn't hide tomorrow's" {
  play_ortiz(ortiz => {
    fall_behind(ortiz)
    shown = places(ortiz)

    // The board's row has "Retainer" among its concerns.
    expect shown.map(text => named_in(text))
      == [["Intake form", "Trial"], ["Intake form", "Retainer", "Trial"], ["Intake form", "Trial"]]
    expect shown.all(text => text.contains("Mar 2, 2027") and text.contains("tomorrow"))
    expect ortiz.row() == [
      "flagged",
      "Needs attention",
      "“Intake form” is overdue. It was due on Jan 22, 2027.",
      "“Retainer” is overdue. It was due on Feb 26, 2027.",
    ]
  })
}

test "of two that are overdue from one day the older is next, and today's is coming" {
  play_ortiz(ortiz => {
    for (title, date) in [("Retainer", "02-26"), ("Intake form", "02-26"), ("Trial", "03-01")] {
      ortiz.clinic.add_deadline(ortiz.id, title, "2027-{date}")
    }

    tab = ortiz.dan.client.open_tab("/board")
    expect tab.texts(css(".when > *")) == ["Feb 26", "3 days overdue", "Retainer"]
    expect tab.texts(css(".coming")) == ["Coming up: Trial · Mar 1, 2027 · today"]
    expect tab.texts(css(".concerns li")) == [
      "The case is stalled.",
      "Nobody has a current answer.",
      "“Retainer” is overdue. It was due on Feb 26, 2027.",
      "“Intake form” is overdue. It was due on Feb 26, 2027.",
      "“Trial” is due on Mar 1, 2027, and nobody has the move.",
    ]
  })
}

fn expect_coming(ortiz: Ortiz, title: Str, date: Str, how_soon: Str) {
  [card, row, warning] = places(ortiz) else panic("the case has no row")
  for text in [card, row] {
    expect text.contains("Coming up: {title} · {date} · {how_soon}")
  }

  expect warning.contains(
    "The deadline “Intake form” hasn't been met. Nor has “{title}”, which is due on {date}, {how_soon}."
  )
}

test "the deadline that's coming moves on with the clinic's days, until none is left" {
  play_ortiz(ortiz => {
    start(["TZ=EST5"])
    fall_behind(ortiz)
    ortiz.wait_until("03-03T04:59")
    expect_coming(ortiz, "Trial", "Mar 2, 2027", "today")
    ortiz.wait_until("03-03T05:00")
    expect_coming(ortiz, "Appeal", "Mar 20, 2027", "in 17 days")
    ortiz.dan.marks(ortiz.id, "Appeal")
    for text in places(ortiz) {
      expect ["Appeal", "Coming up", "Nor has"].all(words => not text.contains(words))
    }
  })
}

test "with nothing overdue, only the next deadline is named" {
  play_ortiz(ortiz => {
    fall_behind(ortiz)
    for title in ["Intake form", "Retainer"] { ortiz.dan.marks(ortiz.id, title) }
    shown = places(ortiz)
    expect shown.map(text => named_in(text)) == [["Trial"], ["Trial"]] and ortiz.row().is_empty()
    expect shown.all(text => text.split_text("Trial").list().size == 2)
  })
}

test "a case isn't closed if the deadline that's coming changes while the director is asked" {
  play_ortiz(ortiz => {
    fall_behind(ortiz)
    tab = ask_to_close(ortiz)
    ortiz.clinic.ben.adds(ortiz.id, due_on("Motion", "2027-03-01"))
    wait(each(0s, 1m))  // The page has heard of it after a minute.
    tab.click("Close it")
    expect ortiz.clinic.summary(ortiz.id).is_open

    wait(1s)
    tab.click("Close case")
    expect tab.has_text(css("dialog"), "“Intake form” hasn't been met. Nor has “Motion”")
    tab.click("Close it")
    expect not ortiz.clinic.summary(ortiz.id).is_open
  })
}

test "a day's passing can stop a closing, but not a reopening" {
  play_ortiz(ortiz => {
    fall_behind(ortiz)
    closing = Server.manage.set_open(ortiz.clinic.seen(ortiz.id), false)
    ortiz.wait_until("03-03T00:00")
    expect ortiz.dan.client.send(closing) fails e and e.code == "changed_elsewhere"

    ortiz.clinic.close(ortiz.id)
    reopening = Server.manage.set_open(ortiz.clinic.seen(ortiz.id), true)
    ortiz.wait_until("03-21T00:00")
    ortiz.dan.client.send(reopening)
  })
}

test "the longest name for a deadline that's coming fits a phone" {
  set_time_limit(5m)
  play_ortiz(ortiz => {
    fall_behind(ortiz)
    ortiz.clinic.add_deadline(ortiz.id, "W".repeat(100), "2027-03-01")
    for (tab, target) in [
      (ortiz.clinic.ana.client.open_tab("/check-in"), css(".coming")),
      (ortiz.dan.client.open_tab("/board"), css(".coming")),
      (ask_to_close(ortiz), css("dialog")),
    ] {
      tab.resize(320, 640)
      expect tab.has_text(target, "W".repeat(100)) and tab.has_text(target, "today")
      expect not tab.overflows_horizontally(target) and not tab.overflows_horizontally(css("html"))
    }
  })
}
