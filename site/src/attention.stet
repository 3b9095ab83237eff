// Whether a case needs the director's attention, and what has been done about it.
import icons { Icon }
import locale
import ../../src/review { Review, ShownConcern }
import ../../src/summary { ShownFollowUp }
import ./answer_text { age_text }

// This is for a case that has a concern.
pub view Attention(review: Review) {
  if review.needs_attention {
    <div class="attention tone-attention">
      <strong class="verdict with-icon"><Icon name={icons.flag}/>"Needs attention"</strong>
      <ul class="concerns">
        for i, shown in review.concerns.filter(it => not it.is_covered) key i {
          <li>{concern_text(shown, review)}</li>
        }
      </ul>
    </div>
  } else {
    <p class="verdict with-icon muted"><Icon name={icons.check}/>"Followed up"</p>
  }
}

pub view FollowUpLine(made: ShownFollowUp) {
  <div class="follow-up with-icon">
    <Icon name={icons.notebook_pen}/>
    <div>
      <q>{made.note}</q>
      <small class="muted">
        "{made.author} followed up on {locale.moment_date(made.made_at, :month_and_day)}, "
        "to look again on {locale.date(made.look_again_on, :month_and_day)}."
      </small>
    </div>
  </div>
}

pub fn concern_text(shown: ShownConcern, review: Review) -> Text {
  match shown.concern {
    :stalled(_) => "The case is stalled."
    :unanswered => "Nobody has a current answer."
    :unaware(_) => "{shown.subject} is being waited on without knowing it."
    :old_claim(id, _) => {
      days = review.ages.get(id) else panic("every current answer has an age")
      "{shown.subject}'s claim is {age_text(days)}."
    }
    :overdue(_, due) => "“{shown.subject}” is overdue. It was due on {locale.date(due)}."
    :due_soon(_, due) => "“{shown.subject}” is due on {locale.date(due)}, and nobody has the move."
  }
}
