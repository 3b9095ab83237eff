// Where someone on a case says whose move it is.
import calls
import icons { Icon }
import locale
import widgets/toasts
import /share/outsiders { Outsider }
import /share/seats { Seat }
import ../../src/answers
import ../../src/model/answer { Move, Note }
import ../../src/summary { ShownAnswer, Summary }
import ./answer_text { AnswerText }
import ./findings { names_at }

// `seat` is the user's own.
pub view AnswerPanel(case: Summary, seat: Seat) {
  live is_due = case.due.has(seat)
  var is_changing = false

  <div class="answer-panel stack" tabindex="-1">
    if case.stances.is_unaware(seat) {
      <WaitingOnYou
        case={case}
        seat={seat}
        on.claim={
          await give(case.id, :mine, "")
          @is_changing = false
        }
      />
    }
    if case.members[Int(seat)].latest is some(latest) {
      <div class="own-answer">
        <OwnAnswer answer={latest} is_current={case.stances.at(seat) is not :silent}/>
        if can_repeat(case, latest.move) and not @is_changing {
          <button class="small" on.click={await give(case.id, latest.move, latest.note)}>
            "Still true"
          </button>
        }
        if not @is_due and not @is_changing {
          <button class="small" on.click={@is_changing = true}>"Change"</button>
        }
      </div>
    }
    if @is_due or @is_changing {
      <AnswerForm case={case} seat={seat} can_cancel={not @is_due} on.close={@is_changing = false}/>
    }
  </div>
}

fn can_repeat(case: Summary, move: Move) -> Bool {
  :teammate(id) = move else return true
  case.members.any(member => member.id == id)
}

fn give(case_id: Text, move: Move, note: Note) {
  await Server.answers.give(case_id, move, note)
  toasts.show("Your answer counts for a week.", kind: :success)
}

view WaitingOnYou(case: Summary, seat: Seat, on.claim) {
  waiters = case.stances.who_says(:waits_on(seat))
  verb = if waiters.size == 1 { "is" } else { "are" }

  <div class="alert warning waiting-on-you">
    <Icon name={icons.bell_ring}/>
    <div>
      <strong>"{names_at(case, waiters)} {verb} waiting on you."</strong>
      for member in case.members if waiters.has(member.seat) {
        if member.latest is some(latest) and not latest.note.is_blank() { <q>{latest.note}</q> }
      }
    </div>
    <button class="small primary" on.click={await on.claim()}>"Claim the move"</button>
  </div>
}

view OwnAnswer(answer: ShownAnswer, is_current: Bool) {
  <p>
    <small class="muted">
      if is_current {
        "Your answer, until {locale.date_time(answer.expires_at, :month_and_day)}"
      } else {
        "Your answer of {locale.moment_date(answer.given_at, :month_and_day)} no longer counts"
      }
    </small>
    <span><AnswerText answer={answer}/></span>
  </p>
}

view AnswerForm(case: Summary, seat: Seat, can_cancel: Bool, on.close) {
  var chosen: Move? = none

  fn send(note: Note) {
    move = copy (@chosen else fail calls.invalid("Choose whose move it is."))
    await give(case.id, move, note)
  }

  // allow(unchecked-edit): The form starts blank, and only adds an answer.
  <form
    key={case.id}
    autocomplete="off"
    on.submit={
      await send(form)
      on.close()
    }
  >
    <fieldset>
      <legend>"Whose move is it?"</legend>
      <div class="choices">
        <small class="muted">"Our team"</small>
        <div>
          <Choice label="Mine" move={:mine} chosen={edit @chosen}/>
          for member in case.members if member.seat != seat {
            <Choice label={member.name} move={:teammate(member.id)} chosen={edit @chosen}/>
          }
        </div>
        <small class="muted">"Outside"</small>
        <div>
          for outsider in Outsider.all {
            <Choice label={outsider.label} move={:outsider(outsider)} chosen={edit @chosen}/>
          }
        </div>
      </div>
    </fieldset>
    <div class="finish">
      <div>
        <input name="note" aria-label="Note" placeholder={note_prompt(@chosen)}/>
      </div>
      if can_cancel {
        <button type="button" on.click={on.close()}>"Cancel"</button>
      }
      <button class.primary={@chosen is not none}>"Save answer"</button>
    </div>
  </form>
}

table note_prompt(chosen: Move?) -> Str {
  some(:mine)             => "What will you do? (optional)"
  some(:outsider(:other)) => "Who are you waiting on?"
  else                    => "What's the next step? (optional)"
}

view Choice(label: Str, move: Move, edit chosen: Move?) {
  <label class="choice">
    <input type="radio" name="choice" checked={@chosen == move} on.change={@chosen = move}/>
    {label}
  </label>
}
