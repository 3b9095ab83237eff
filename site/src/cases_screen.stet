// Every case that the user may see.
import ../../src/cases
import ./layout { Shell }

view CasesScreen() at "/" in Shell {
  live summaries = await Server.cases.list()

  <title>"Cases"</title>
  <h1>"Cases"</h1>
  if @summaries.is_empty() { <p class="empty">"There are no cases yet."</p> }
  <ul class="list">
    for summary in @summaries { <li>{summary.details.title}</li> }
  </ul>
}
