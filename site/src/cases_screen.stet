// Every case that the user may see.
import ../../src/account
import ../../src/cases
import ./case_forms { NewCaseButton }
import ./layout { Shell }

view CasesScreen() at "/cases" in Shell {
  live me = await Server.account.me()
  live summaries = await Server.cases.list()

  <title>"Cases"</title>
  <header>
    <h1>"Cases"</h1>
    if @me.is_director { <NewCaseButton/> }
  </header>
  if @summaries.is_empty() { <p class="empty">"There are no cases yet."</p> }
  <ul class="list">
    for summary in @summaries {
      <li><a href="/cases/{summary.id}">{summary.details.title}</a></li>
    }
  </ul>
}
