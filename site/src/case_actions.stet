// The director's buttons on a case's screen.
import calls
import icons { Icon }
import locale
import widgets/dialog
import ../../src/manage { SeenCase }
import ../../src/summary { Summary }
import ./case_forms { EditCaseDialog }
import ./due { how_soon }
import ./follow_up_form { CaseSnapshot, FollowUpDialog, fetch_snapshot }

pub view CaseActions(case: Summary) {
  live decision = calls.deciding_on(as_seen(case))
  var is_editing = false
  var following_up: CaseSnapshot? = none

  fn close_case() {
    if await dialog.confirm("Close this case?", detail: closing_warning(case), accept: "Close it") {
      await Server.manage.set_open(@decision.seen, false)
    }
  }

  <div class="row">
    if case.is_open {
      // The board needs an action for this, since a press on another row can overtake a slow reply.
      // Here there's one button, which takes no second press while it waits.
      <button on.click={@following_up = await fetch_snapshot(case.id, case.details.title)}>
        <Icon name={icons.notebook_pen}/>"Follow up"
      </button>
    }
    <button on.click={@is_editing = true}><Icon name={icons.pencil}/>"Edit case"</button>
    if case.is_open {
      <button on.click={await close_case()}><Icon name={icons.archive}/>"Close case"</button>
    } else {
      <button on.click={await Server.manage.set_open(@decision.seen, true)}>"Reopen case"</button>
    }
  </div>
  if @is_editing {
    <EditCaseDialog case={case} on.close={@is_editing = false}/>
  }
  if @following_up is some(snapshot) {
    <FollowUpDialog snapshot={snapshot} on.close={@following_up = none}/>
  }
}

// This has to agree with the server's `SeenCase.new`, which a page can't call.
fn as_seen(case: Summary) -> SeenCase {
  SeenCase {
    id: case.id,
    revision: case.revision,
    next_deadline: case.next_deadline?.entry,
    coming_deadline: case.coming_deadline?.entry,
  }
}

fn closing_warning(case: Summary) -> Text {
  usual = "The case will leave the board and its team's check-ins. You can reopen it later."
  next = case.next_deadline else return usual
  unmet = "The deadline “{next.entry.title}” hasn't been met."
  coming = case.coming_deadline else return "{unmet} {usual}"
  when = "{locale.date(coming.entry.due)}, {how_soon(coming.days_left)}"
  "{unmet} Nor has “{coming.entry.title}”, which is due on {when}. {usual}"
}
