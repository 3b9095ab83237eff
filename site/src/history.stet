// Every answer and follow-up on a case, and every change to its deadlines, starting with the
// newest.
import calls
import locale
import ../../src/answers { HistoryEntry }
import ../../src/model/deadline { Action, Entry }
import ./answer_text { AnswerText }

pub view History(case_id: Text) {
  var count: Size = 6
  live latest = Server.answers.history(case_id, @count)
  live shown = calls.keep_previous(@latest)

  history = @shown.value else return

  <section class="card stack">
    <h2>"History"</h2>
    if history.entries.is_empty() {
      <p class="muted">"Nobody has answered yet."</p>
    } else {
      <ol class="list history">
        for i, entry in history.entries key i { <HistoryRow entry={entry}/> }
      </ol>
    }
    if history.has_more {
      <div><button class="small" on.click={@count += 30}>"Show earlier entries"</button></div>
    }
  </section>
}

view HistoryRow(entry: HistoryEntry) {
  <li>
    match entry {
      :answer(answer) => {
        <div><strong>"{answer.author}: "</strong><AnswerText answer={answer}/></div>
        <small class="muted">{locale.date_time(answer.given_at)}</small>
      }
      :deadline_change(change) => {
        <div><strong>{change.author}</strong>" {action_text(change.action)}"</div>
        <small class="muted">{locale.date_time(change.made_at)}</small>
      }
      :follow_up(made) => {
        <div>
          <strong>{made.author}</strong>
          " followed up, to look again on {locale.date(made.look_again_on)}"
          <span class="muted">" — {made.note}"</span>
        </div>
        <small class="muted">{locale.date_time(made.made_at)}</small>
      }
    }
  </li>
}

fn action_text(action: Action) -> Text {
  match action {
    :added(entry) => "added the deadline {entry_text(entry)}"
    :edited(before, after) => "changed the deadline {entry_text(before)} to {entry_text(after)}"
    :marked(entry, true) => "marked the deadline {entry_text(entry)} as met"
    :marked(entry, false) => "marked the deadline {entry_text(entry)} as not met"
    :removed(entry) => "removed the deadline {entry_text(entry)}"
  }
}

fn entry_text(entry: Entry) -> Text { "“{entry.title}” ({locale.date(entry.due)})" }
