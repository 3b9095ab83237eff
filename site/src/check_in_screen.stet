// The weekly check-in, where someone answers for all of their cases in one place.
import icons { Icon }
import ../../src/cases
import ../../src/summary { Summary }
import ./answer_panel { AnswerPanel }
import ./attention { FollowUpLine }
import ./diagram { Diagram }
import ./due { DeadlineLine }
import ./findings { StatusBadge }
import ./layout { Shell }

view CheckInScreen() at "/check-in" in Shell {
  live mine = await Server.cases.mine()
  live due_count = @mine.count(is_due)

  <title>"Check-in"</title>
  <header>
    <hgroup>
      <h1>"Your weekly check-in"</h1>
      if @due_count > 0 {
        <p>"Your answer is due on {@due_count} of {@mine.size.with_noun("case", "cases")}."</p>
      } else if not @mine.is_empty() {
        <p>"You're up to date. Change an answer whenever the move changes hands."</p>
      }
    </hgroup>
  </header>
  if @mine.is_empty() {
    <div class="empty">
      <Icon name={icons.folder_open}/>
      <p>"You aren't on any open cases. They'll be here when the director assigns them."</p>
    </div>
  }
  for case in @mine { <CheckInCard case={case}/> }
}

fn is_due(case: Summary) -> Bool { case.my_seat is some(seat) and case.due.has(seat) }

view CheckInCard(case: Summary) {
  <article class="card check-in" class.due={is_due(case)}>
    <div class="stack">
      <hgroup>
        <h2><a class="case-link" href="/cases/{case.id}">{case.details.title}</a></h2>
        <p>{case.details.matter}</p>
      </hgroup>
      if case.next_deadline is some(next) { <DeadlineLine deadline={next}/> }
      if case.coming_deadline is some(coming) { <DeadlineLine deadline={coming} is_coming={true}/> }
      if case.follow_up is some(made) { <FollowUpLine made={made}/> }
      if case.my_seat is some(seat) { <AnswerPanel case={case} seat={seat}/> }
    </div>
    <aside>
      <StatusBadge case={case}/> <Diagram case={case}/>
    </aside>
  </article>
}
