// One person's answer, in words.
import ../../src/summary { ShownAnswer }

pub fn move_text(answer: ShownAnswer) -> Text {
  match answer.move {
    :mine => "My move"
    :teammate(_) => "Waiting on {answer.teammate}"
    :outsider(outsider) => "Waiting on {outsider.phrase}"
  }
}

pub fn age_text(days: Int) -> Text { "{days.with_noun("day", "days")} old" }

pub view AnswerText(answer: ShownAnswer) {
  {move_text(answer)}
  if not answer.note.is_blank() { <span class="muted">" — {answer.note}"</span> }
}
