// The director's forms for inviting someone and for correcting a name.
import editing { Draft }
import widgets/dialog
import widgets/toasts
import ../../src/people { Person }
import ../../src/roles { Role }
import ./layout { Field }

pub table role_label(role: Role) -> Str {
  :student  => "Student"
  :lawyer   => "Lawyer"
  :director => "Director"
}

// `again` fills in the form for someone who has been invited before.
pub view InviteDialog(again: Person? = none, on.close) {
  <dialog.Dialog aria-label="Invitation" on.close={on.close()}>
    // allow(unchecked-edit): This sends a new invitation, with just the name and role that it shows.
    <form
      autocomplete="off"
      on.submit={
        await Server.people.invite(form)
        toasts.show("The invitation is on its way.", kind: :success)
        on.close()
      }
    >
      <h2>"Invite someone"</h2>
      <Field label="Their name" name="name" value={again?.name else ""} required/>
      <Field label="Their email" name="email" type="email" value={again?.email else ""} required/>
      <label>
        "Their role"
        <select name="role" value={again?.role else :student}>
          for role in Role.all { <option value={role}>{role_label(role)}</option> }
        </select>
      </label>
      <p class="muted">
        "Students and lawyers see only the cases that they're on. A director sees every case, and can demote or disable you."
      </p>
      <footer>
        <button type="button" on.click={on.close()}>"Cancel"</button>
        <button class="primary">"Invite"</button>
      </footer>
    </form>
  </dialog.Dialog>
}

pub view RenameDialog(person: Person, on.close) {
  var draft = Draft.of(person.name)

  <dialog.Dialog aria-label="Rename" on.close={on.close()}>
    <form
      edits={edit @draft}
      key={person.id}
      autocomplete="off"
      on.submit={
        await Server.people.rename(person.id, form)
        on.close()
      }
    >
      <h2>"Rename {person.email}"</h2>
      <Field label="Their name" value={edit @draft} required/>
      <footer>
        <button type="button" on.click={on.close()}>"Cancel"</button>
        <button class="primary">"Save name"</button>
      </footer>
    </form>
  </dialog.Dialog>
}
