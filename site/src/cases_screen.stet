// Every case that the user may see, including the closed ones, to search, sort and filter.
import fields
import time
import extra/data_table { DataTable }
import ../../src/account
import ../../src/cases
import ../../src/summary { Summary }
import ./case_forms { NewCaseButton }
import ./due { DueDate }
import ./findings { StatusBadge, name_at, names_at }
import ./layout { Shell, Unremembered }

// What the table sorts, filters and searches by.
data CaseRow {
  id: Text,
  title: Text,
  matter: Text,
  status: Text,
  students: Text,
  supervisor: Text,
  due: time.Date?,
}

CaseRow is fields.Fields

fn CaseRow.new(case: Summary) -> CaseRow {
  is_moving = case.stances.status() is :moving
  CaseRow {
    id: case.id,
    title: case.details.title,
    matter: case.details.matter,
    status: if not case.is_open { "Closed" } else if is_moving { "Moving" } else { "Stalled" },
    students: names_at(case, [:first_student, :second_student]),
    supervisor: name_at(case, :supervisor),
    due: if case.is_open { case.next_deadline?.entry.due } else { none },
  }
}

view CasesScreen() at "/cases" in Shell {
  live me = await Server.account.me()
  live summaries = await Server.cases.list()
  live by_id = Map.of(@summaries, case => (case.id, case))
  live rows = @summaries.map(case => CaseRow(case))
  live columns = [
    data_table.column("title", "Case", cell_class: "wrap", also_shows: ["matter"]),
    data_table.column("status", "Status", filter: true),
    data_table.column("students", "Students", cell_class: "wrap"),
    data_table.column("supervisor", "Supervisor", filter: true),
    data_table.column("due", "Next deadline"),
  ]
  live table = data_table.table(@rows, row => row.id, @columns, default_sort: "-status,due")

  <title>"Cases"</title>
  <header>
    <h1>
      if @me.is_director { "All cases" } else { "Your cases" }
    </h1>
    if @me.is_director { <NewCaseButton/> }
  </header>
  <Unremembered>
    <DataTable table={@table} label="Cases" empty="There are no cases yet.">
      view cell(row, field) {
        case = @by_id.get(row.id) else return
        match field {
          "title" => <TitleCell case={case}/>
          "status" => <StatusBadge case={case}/>
          "due" => <DueCell case={case}/>
          else => "{@table.cell_text(row, field)}"
        }
      }
    </DataTable>
  </Unremembered>
}

view TitleCell(case: Summary) {
  <div>
    <a class="row-link" href="/cases/{case.id}">{case.details.title}</a>
    <div><small class="muted">{case.details.matter}</small></div>
  </div>
}

view DueCell(case: Summary) {
  if case.is_open and case.next_deadline is some(next) {
    <span><DueDate due={next.entry.due} days_left={next.days_left}/></span>
  } else {
    <span class="muted">"None"</span>
  }
}
