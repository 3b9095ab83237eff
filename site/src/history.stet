// Every answer that has been given on a case, starting with the newest.
import calls
import locale
import ../../src/answers
import ./answer_text { AnswerText }

pub view History(case_id: Text) {
  var count: Size = 6
  live latest = Server.answers.history(case_id, @count)
  live shown = calls.keep_previous(@latest)

  history = @shown.value else return

  <section class="card stack">
    <h2>"History"</h2>
    if history.answers.is_empty() {
      <p class="muted">"Nobody has answered yet."</p>
    } else {
      <ol class="list history">
        for i, answer in history.answers key i {
          <li>
            <div><strong>"{answer.author}: "</strong><AnswerText answer={answer}/></div>
            <small class="muted">{locale.date_time(answer.given_at)}</small>
          </li>
        }
      </ol>
    }
    if history.has_more {
      <div><button class="small" on.click={@count += 30}>"Show earlier answers"</button></div>
    }
  </section>
}
