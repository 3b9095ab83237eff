// One case: what its team's answers add up to, and what each of them said.
import avatar { Avatar }
import locale
import ../../src/account
import ../../src/cases
import ../../src/deadlines
import ../../src/summary { Member, Summary }
import ./answer_panel { AnswerPanel }
import ./answer_text { AnswerText, age_text }
import ./attention { FollowUpLine }
import ./case_actions { CaseActions }
import ./deadline_list { DeadlineList }
import ./diagram { Diagram }
import ./findings { Findings, StatusBadge }
import ./history { History }
import ./layout { Shell }

view CaseScreen(id: Text) at "/cases/{id}" in Shell {
  live me = await Server.account.me()
  live case = await Server.cases.one(id)
  live review = await Server.cases.review_of(id)
  live listed = await Server.deadlines.list(id)

  // A client's name is kept out of the title, which stays in the browser's history.
  <title>"Case"</title>
  <header>
    <hgroup>
      <h1>{@case.details.title}</h1>
      <p class="row"><StatusBadge case={@case}/>{@case.details.matter}</p>
    </hgroup>
    if @me.is_director { <CaseActions case={@case}/> }
  </header>
  <div class="with-aside">
    <div class="stack">
      if @case.is_open {
        <Standing case={@case}/>
      } else {
        <p class="alert">"This case is closed, so nobody checks in on it."</p>
      }
      <History case_id={id}/>
    </div>
    <div class="stack">
      <section class="card stack">
        <h2>"Team"</h2>
        <ul class="list people">
          for member in @case.members {
            <MemberRow member={member} case={@case} age={@review.ages.get(member.id)}/>
          }
        </ul>
      </section>
      <DeadlineList case_id={id} listed={@listed} is_open={@case.is_open}/>
    </div>
  </div>
}

view Standing(case: Summary) {
  <section class="card stack">
    <h2>"Who is waiting on whom"</h2>
    <Diagram case={case}/>
    <Findings case={case}/>
    if case.follow_up is some(made) { <FollowUpLine made={made}/> }
  </section>
  if case.my_seat is some(seat) {
    <section class="card stack">
      <h2>"Your check-in"</h2>
      <AnswerPanel case={case} seat={seat}/>
    </section>
  }
}

view MemberRow(member: Member, case: Summary, age: Int?) {
  <li>
    <Avatar name={member.name}/>
    <div>
      <p>
        <strong>{member.name}</strong><span class="muted">" · {member.seat.label}"</span>
        if member.is_disabled { " " <span class="badge warning">"Disabled"</span> }
      </p>
      if case.is_open
          and case.stances.at(member.seat) is not :silent
          and member.latest is some(latest) {
        <p class="said"><AnswerText answer={latest}/></p>
        <small>
          if age is some(days) { <span class="age">{age_text(days)}</span> " · " }
          "Counts until {locale.date_time(latest.expires_at, :month_and_day)}"
        </small>
      } else if case.is_open {
        <p class="said muted">"No current answer"</p>
      }
    </div>
  </li>
}
