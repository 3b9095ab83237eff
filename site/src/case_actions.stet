// The director's buttons on a case's screen.
import calls
import icons { Icon }
import widgets/dialog
import ../../src/manage { SeenCase }
import ../../src/summary { Summary }
import ./case_forms { EditCaseDialog }

pub view CaseActions(case: Summary) {
  live decision = calls.deciding_on(SeenCase {
    id: case.id,
    revision: case.revision,
    next_deadline: case.next_deadline?.entry,
  })

  var is_editing = false

  fn close_case() {
    if await dialog.confirm("Close this case?", detail: closing_warning(case), accept: "Close it") {
      await Server.manage.set_open(@decision.seen, false)
    }
  }

  <div class="row">
    <button on.click={@is_editing = true}><Icon name={icons.pencil}/>"Edit case"</button>
    if case.is_open {
      <button on.click={await close_case()}><Icon name={icons.archive}/>"Close case"</button>
    } else {
      <button on.click={await Server.manage.set_open(@decision.seen, true)}>"Reopen case"</button>
    }
  </div>
  if @is_editing {
    <EditCaseDialog case={case} on.close={@is_editing = false}/>
  }
}

fn closing_warning(case: Summary) -> Text {
  usual = "The case will leave the board and its team's check-ins. You can reopen it later."
  next = case.next_deadline else return usual
  "The deadline “{next.entry.title}” hasn't been met. {usual}"
}
