// Where a director records what they did about a case.
import time
import widgets/dialog
import widgets/toasts
import /share/look_again { max_days_ahead }
import ../../src/cases
import ../../src/follow_ups
import ../../src/model/concern { Concern }
import ../../src/model/follow_up { FollowUpNote }
import ../../src/review { Review }
import ./attention { concern_text }
import ./layout { Field }

// A case as it was when its form was opened. The form doesn't follow later changes, or a concern
// could join its list unread, and be covered.
pub data CaseSnapshot { title: Text, review: Review }

pub fn fetch_snapshot(case_id: Text, title: Text) -> CaseSnapshot {
  CaseSnapshot { title, review: await Server.cases.review_of(case_id) }
}

fn concerns_in(review: Review) -> List<Concern> { review.concerns.map(shown => copy shown.concern) }

pub view FollowUpDialog(snapshot: CaseSnapshot, on.close) {
  // These are vars, so that the form stays its first case's even if it's passed another.
  var title = snapshot.title
  var listed = snapshot.review
  var at_first = Set.of(concerns_in(snapshot.review))

  fn save(note: FollowUpNote, look_again_on: time.Date) {
    id = @listed.id
    await Server.follow_ups.record(id, concerns_in(@listed), note, look_again_on) catch refusal {
      if refusal.code == "new_concern" { @listed = await Server.cases.review_of(id) }
      fail refusal
    }

    toasts.show("Your follow-up is saved.", kind: :success)
  }

  <dialog.Dialog aria-label="Follow up" on.close={on.close()}>
    <form
      autocomplete="off"
      on.submit={
        await save(form)
        on.close()
      }
    >
      <h2>"Follow up on {@title}"</h2>
      if @listed.concerns.is_empty() {
        <p class="muted">"This case has no concerns."</p>
      } else {
        <div>
          <p>"These are covered until you look again. A new concern will still need attention."</p>
          <ul class="listed">
            for i, shown in @listed.concerns key i {
              <li>
                {concern_text(shown, @listed)}
                if not @at_first.has(shown.concern) { " " <span class="badge danger">"New"</span> }
              </li>
            }
          </ul>
        </div>
      }
      <div>
        <label>"What was done" <textarea name="note" rows="3" autofocus></textarea></label>
        <small class="muted">"The team will read this note."</small>
      </div>
      <Field
        label="Look again on"
        name="look_again_on"
        type="date"
        min="{@listed.today}"
        max={@listed.today.plus_days(max_days_ahead).map(last => "{last}")}
        required
      />
      <footer>
        <button type="button" on.click={on.close()}>"Cancel"</button>
        <button class="primary">"Save follow-up"</button>
      </footer>
    </form>
  </dialog.Dialog>
}
