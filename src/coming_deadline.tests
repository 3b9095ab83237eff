// What the check-in, the board and "Close case" name when a case's next deadline is overdue.
import test_tabs { BrowserTab, css }
import server/scenarios { wait }
import ./fixtures { Ortiz, play_ortiz }

with scenarios, test_tabs

const titles: List<Text> = ["Intake form", "Retainer", "Appeal", "Trial", "Exhibits"]

fn fall_behind(ortiz: Ortiz) {
  for i, date in ["01-22", "02-26", "03-20", "03-02", "03-02"] {
    ortiz.clinic.add_deadline(ortiz.id, titles[i], "2027-{date}")
  }

  ortiz.clinic.ana.says(ortiz.id, :mine)
}

fn ask_to_close(ortiz: Ortiz) -> BrowserTab {
  tab = ortiz.dan.client.open_tab("/cases/{ortiz.id}")
  tab.click("Close case")
  tab
}

// The whole text of Ana's card, of the row on Dan's board if there is one, and of his warning.
fn places(ortiz: Ortiz) -> List<Text> {
  (check_in, board) =
    (ortiz.clinic.ana.client.open_tab("/check-in"), ortiz.dan.client.open_tab("/board"))
  closing = ask_to_close(ortiz)
  found = check_in.texts(css("article")) + board.texts(css(".entry")) + closing.texts(css("dialog"))
  for tab in [check_in, board, closing] { tab.close() }
  found
}

fn named_in(text: Str) -> List<Text> { titles.filter(title => text.contains(title)) }

test "an overdue deadline doesn't hide tomorrow's" {
  play_ortiz(ortiz => {
    fall_behind(ortiz)
    shown = places(ortiz)

    // The board's row has "Retainer" among its concerns.
    expect shown.map(text => named_in(text))
      == [["Intake form", "Trial"], ["Intake form", "Retainer", "Trial"], ["Intake form", "Trial"]]
    expect shown.all(text => text.contains("Mar 2, 2027") and text.contains("tomorrow"))
    expect ortiz.row() == [
      "flagged",
      "Needs attention",
      "“Intake form” is overdue. It was due on Jan 22, 2027.",
      "“Retainer” is overdue. It was due on Feb 26, 2027.",
    ]
  })
}
