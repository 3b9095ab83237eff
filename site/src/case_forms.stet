// The director's forms for a case's name and its team.
import editing { Draft }
import icons { Icon }
import router
import widgets/dialog
import ../../src/manage { Setup }
import ../../src/people { Person }
import ../../src/summary { Summary }
import ./layout { Field }

pub view NewCaseButton() {
  var is_open = false

  <button class="primary" on.click={@is_open = true}><Icon name={icons.plus}/>"New case"</button>
  if @is_open { <NewCaseDialog on.close={@is_open = false}/> }
}

view NewCaseDialog(on.close) {
  var draft = Draft<Setup>.blank()

  <dialog.Dialog aria-label="Open a case" on.close={on.close()}>
    <form
      edits={edit @draft}
      key={1}
      autocomplete="off"
      on.submit={
        id = await Server.manage.open(form)
        router.push("/cases/{id}")
      }
    >
      <h2>"Open a case"</h2>
      <SetupFields setup={edit @draft}/>
      <footer>
        <button type="button" on.click={on.close()}>"Cancel"</button>
        <button class="primary">"Open the case"</button>
      </footer>
    </form>
  </dialog.Dialog>
}

pub view EditCaseDialog(case: Summary, on.close) {
  var draft = Draft.of(Setup { details: case.details, team: case.team })

  <dialog.Dialog aria-label="Edit this case" on.close={on.close()}>
    <form
      edits={edit @draft}
      key={case.id}
      autocomplete="off"
      on.submit={
        await Server.manage.update(case.id, form)
        on.close()
      }
    >
      <h2>"Edit this case"</h2>
      <SetupFields setup={edit @draft}/>
      <p class="muted">"Someone you take off the case can no longer see it."</p>
      <footer>
        <button type="button" on.click={on.close()}>"Cancel"</button>
        <button class="primary">"Save changes"</button>
      </footer>
    </form>
  </dialog.Dialog>
}

view SetupFields(edit setup: Draft<Setup>) {
  live everyone = Server.people.list()

  <Field
    label="Case name"
    value={edit @setup.details.title}
    placeholder="Such as Ortiz v. Harbor Realty"
    required
    autofocus
  />
  <Field
    label="What it's about"
    value={edit @setup.details.matter}
    placeholder="Such as eviction defense"
  />
  if @everyone is some(everyone) {
    students = everyone.filter(person => person.role is :student)
    lawyers = everyone.filter(person => person.role is not :student)
    <SeatField
      label="First student"
      everyone={everyone}
      fitting={students}
      id={edit @setup.team.first_student}
    />
    <SeatField
      label="Second student"
      everyone={everyone}
      fitting={students}
      id={edit @setup.team.second_student}
    />
    <SeatField
      label="Supervising lawyer"
      everyone={everyone}
      fitting={lawyers}
      id={edit @setup.team.supervisor}
    />
    if students.size < 2 {
      <p class="alert">
        <span>"A case needs two students. " <a href="/people">"Invite them first."</a></span>
      </p>
    }
  }
}

// Whoever has the seat is offered too, even if they couldn't be given it today.
view SeatField(label: Str, everyone: [Person], fitting: [Person], edit id: Draft<Text>) {
  <div>
    <label>
      {label}
      <select value={edit @id} required>
        <option value="">"Choose someone"</option>
        for person in everyone
            if (fitting.has(person) and not person.is_disabled) or person.id == @id.text() {
          <option value={person.id}>"{person.name} ({person.email})"</option>
        }
      </select>
    </label>
  </div>
}
