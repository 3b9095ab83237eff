// A case's deadlines, to add, edit, tick off and remove.
import calls
import editing { Draft }
import icons { Icon }
import locale
import widgets/dialog
import widgets/menus
import ../../src/deadlines { ListedDeadline }
import ../../src/model/deadline { Entry }
import ./clash_lines { ClashLines }
import ./due { DueDate }
import ./layout { Field }

pub view DeadlineList(case_id: Text, listed: [ListedDeadline], is_open: Bool) {
  var is_adding = false

  <section class="card stack" tabindex="-1">
    <div class="row">
      <h2>"Deadlines"</h2>
      if is_open and not @is_adding {
        <button class="small end" on.click={@is_adding = true}>
          <Icon name={icons.plus}/>"Add a deadline"
        </button>
      }
    </div>
    if @is_adding {
      <NewDeadlineForm case_id={case_id} on.close={@is_adding = false}/>
    }
    if listed.is_empty() {
      <p class="muted">"This case has no deadlines."</p>
    } else {
      <ul class="list deadlines">
        for deadline in listed key deadline.seen.id {
          <DeadlineRow case_id={case_id} deadline={deadline} is_open={is_open}/>
        }
      </ul>
    }
  </section>
}

view DeadlineRow(case_id: Text, deadline: ListedDeadline, is_open: Bool) {
  live title = deadline.entry.title
  live decision = calls.deciding_on(deadline.seen)
  var is_editing = false

  fn remove() {
    if await dialog.confirm("Remove “{@title}”?", accept: "Remove it", is_destructive: true) {
      await Server.deadlines.remove(case_id, @decision.seen)
    }
  }

  <li tabindex="-1">
    if @is_editing {
      <div>
        <DeadlineEditor case_id={case_id} deadline={deadline} on.close={@is_editing = false}/>
      </div>
    } else {
      <DeadlineText deadline={deadline}/>
      if is_open {
        verb = if deadline.is_met { "Not met" } else { "Mark met" }
        <button
          class="small"
          class.ghost={deadline.is_met}
          aria-label="{verb}: {@title}"
          on.click={await Server.deadlines.set_met(case_id, @decision.seen, not deadline.is_met)}
        >
          {verb}
        </button>
        <menus.Menu class="ghost icon small" aria-label="More for {@title}">
          view label() { <Icon name={icons.ellipsis}/> }
          <menus.MenuItem on.click={@is_editing = true}>"Edit"</menus.MenuItem>
          <menus.MenuItem on.click={await remove()}>"Remove"</menus.MenuItem>
        </menus.Menu>
      }
      if not deadline.warnings.is_empty() { <ClashLines warnings={deadline.warnings}/> }
    }
  </li>
}

view DeadlineText(deadline: ListedDeadline) {
  Entry { title, due } = deadline.entry

  <div class="deadline">
    if deadline.is_met {
      <s class="muted">{title}</s>
      <small>"{locale.date(due)} · met"</small>
    } else {
      {title}
      <small><DueDate due={due} days_left={deadline.days_left}/></small>
    }
  </div>
}

view NewDeadlineForm(case_id: Text, on.close) {
  var draft = Draft<Entry>.blank()

  <form
    edits={edit @draft}
    key={case_id}
    autocomplete="off"
    on.submit={
      await Server.deadlines.add(case_id, form)
      on.close()
    }
  >
    <EntryFields entry={edit @draft} on.cancel={on.close()}/>
  </form>
}

view DeadlineEditor(case_id: Text, deadline: ListedDeadline, on.close) {
  var draft = Draft.of(deadline.entry)

  <form
    edits={edit @draft}
    key={deadline.seen.id}
    autocomplete="off"
    on.submit={
      await Server.deadlines.update(case_id, deadline.seen.id, form)
      on.close()
    }
  >
    <EntryFields entry={edit @draft} on.cancel={on.close()}/>
  </form>
}

view EntryFields(edit entry: Draft<Entry>, on.cancel) {
  <Field label="What's due" value={edit @entry.title} required autofocus/>
  <Field label="Date" type="date" value={edit @entry.due} required/>
  <footer>
    <button type="button" on.click={on.cancel()}>"Cancel"</button>
    <button class="primary">"Save deadline"</button>
  </footer>
}
