// Whether a case needs the director's attention, and why.
import icons { Icon }
import locale
import ../../src/review { Review, ShownConcern }
import ./answer_text { age_text }

pub view Attention(review: Review) {
  <div class="attention tone-attention">
    <strong class="verdict with-icon"><Icon name={icons.flag}/>"Needs attention"</strong>
    <ul class="concerns">
      for i, shown in review.concerns key i { <li>{concern_text(shown, review)}</li> }
    </ul>
  </div>
}

pub fn concern_text(shown: ShownConcern, review: Review) -> Text {
  match shown.concern {
    :stalled(_) => "The case is stalled."
    :unanswered => "Nobody has a current answer."
    :unaware(_) => "{shown.subject} is being waited on without knowing it."
    :old_claim(id, _) => {
      days = review.ages.get(id) else panic("every current answer has an age")
      "{shown.subject}'s claim is {age_text(days)}."
    }
    :overdue(_, due) => "“{shown.subject}” is overdue. It was due on {locale.date(due)}."
    :due_soon(_, due) => "“{shown.subject}” is due on {locale.date(due)}, and nobody has the move."
  }
}
