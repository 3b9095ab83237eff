// The director's board, which has the stalled cases in the order of their next deadlines.
import icons { Icon }
import locale
import widgets/relative_time { RelativeTime }
import /share/seats { Seat }
import ../../src/board
import ../../src/review { Review }
import ../../src/summary { ShownDeadline, Summary }
import ./answer_text { age_text }
import ./attention { Attention, FollowUpLine }
import ./board_people { PeopleList, people_who }
import ./case_forms { NewCaseButton }
import ./diagram { Diagram }
import ./due { HowSoon, DeadlineLine }
import ./findings { Findings, StatusBadge }
import ./follow_up_form { CaseSnapshot, FollowUpDialog, fetch_snapshot }
import ./layout { Shell }

data Row { key id: Text, case: Summary, review: Review }

fn rows_of(cases: [Summary], reviews: Map<Text, Review>) -> List<Row> {
  cases.map(case => Row {
    id: case.id,
    case,
    review: reviews.get(case.id) else panic("every open case has a review"),
  })
}

fn shown(listed: [Row], hides_followed_up: Bool) -> List<Row> {
  listed.filter(row => row.review.needs_attention or not hides_followed_up)
}

type FollowUpForm = closed | opening(case_id: Text) | open(CaseSnapshot)

view BoardScreen() at "/board" in Shell {
  live overview = await Server.board.overview()
  live all = @overview.stalled + @overview.moving
  live reviews = Map.of(@overview.reviews, review => (review.id, review))
  live stalled = rows_of(@overview.stalled, @reviews)
  live flagged =
    rows_of(@overview.moving, @reviews).filter(row => not row.review.concerns.is_empty())
  live unaware = people_who(@all, (stances, seat) => stances.is_unaware(seat))
  live silent = people_who(@all, (stances, seat) => stances.at(seat) is :silent)
  var follow_up = FollowUpForm.closed
  live opening_id = if @follow_up is :opening(id) { some(id) } else { none }
  var hides_followed_up = false

  // Only the latest press opens a form, so no reply is still on its way once one is open.
  action open_follow_up(case: Summary) {
    restart if running

    @follow_up = :opening(case.id)
    snapshot = await fetch_snapshot(case.id, case.details.title) catch failure {
      @follow_up = :closed
      fail failure
    }

    @follow_up = :open(snapshot)
  }

  <title>"Board"</title>
  <header>
    <hgroup>
      <h1>"Stalled cases"</h1>
      <p>"Nobody claims the next move on these. The nearest deadline comes first."</p>
    </hgroup>
    <NewCaseButton/>

    // This isn't in the case's row, which may move or go while the director is typing.
    if @follow_up is :open(snapshot) {
      <FollowUpDialog snapshot={snapshot} on.close={@follow_up = :closed}/>
    }
  </header>
  if @all.is_empty() {
    <div class="empty">
      <Icon name={icons.scale}/>
      <p>
        "There are no open cases. "
        <a href="/people">"Invite your students and lawyers"</a>
        ", and then open one."
      </p>
    </div>
    return
  }
  <Figures
    all={@all}
    attention_count={@overview.reviews.count(review => review.needs_attention)}
    stalled_count={@overview.stalled.size}
    unaware_count={@unaware.size}
  />
  <div class="with-aside">
    <div class="stack">
      <AttentionSwitch
        is_on={edit @hides_followed_up}
        count={(@stalled + @flagged).count(row => not row.review.needs_attention)}
      />
      stalled_rows = shown(@stalled, @hides_followed_up)
      flagged_rows = shown(@flagged, @hides_followed_up)
      if stalled_rows.is_empty() {
        <div class="empty">
          <Icon name={icons.circle_check}/>
          <p>
            if @stalled.is_empty() {
              "Every open case is moving."
            } else {
              "No stalled case needs attention."
            }
          </p>
        </div>
      } else {
        <Docket
          kind="stalled"
          rows={stalled_rows}
          opening_id={@opening_id}
          on.follow_up={open_follow_up(value)}
        />
      }
      if not flagged_rows.is_empty() {
        <h2>"Moving, but with a concern"</h2>
        <Docket
          kind="flagged"
          rows={flagged_rows}
          opening_id={@opening_id}
          on.follow_up={open_follow_up(value)}
        />
      }
    </div>
    <aside class="stack">
      <PeopleList
        id="unaware"
        title="Waited on without knowing"
        people={@unaware}
        if_empty="Nobody is."
      />
      <PeopleList
        id="silent"
        title="Yet to check in"
        people={@silent}
        if_empty="Everyone has checked in."
      />
    </aside>
  </div>
}

view Figures(all: [Summary], attention_count: Int, stalled_count: Int, unaware_count: Int) {
  circles = all.count(case => Seat.all.any(seat => case.stances.is_in_circle(seat)))
  seats = all.size * Seat.all.size
  missing = all.sum(case => case.stances.who_says(:silent).size)

  <dl class="stats">
    <div id="attention-count"><dt>"Need attention"</dt><dd>{attention_count}</dd></div>
    <div><dt>"Cases stalled"</dt><dd>"{stalled_count} of {all.size}"</dd></div>
    <div><dt>"Circles of waiting"</dt><dd>{circles}</dd></div>
    <div><dt>"People who don't know"</dt><dd>{unaware_count}</dd></div>
    <div><dt>"Current answers"</dt><dd>"{seats - missing} of {seats}"</dd></div>
  </dl>
}

// `count` is how many rows it hides when it's on. It's a button, since Back would put a checkbox's
// tick back, and the board has to open with every case showing.
view AttentionSwitch(edit is_on: Bool, count: Int) {
  <div class="row">
    <button class="ghost switch" role="switch" aria-checked={@is_on} on.click={@is_on = not @is_on}>
      <span class="track"></span>"Only cases that need attention"
    </button>
    <small id="hidden-count" class="muted" role="status">
      "{if @is_on { "Hiding" } else { "Hides" }} {count.with_noun("followed-up case", "followed-up cases")}"
    </small>
  </div>
}

// `opening_id` is the case whose follow-up form is on its way, if any.
view Docket(kind: Literal, rows: [Row], opening_id: Text?, on.follow_up: Summary) {
  <ol class="card docket {kind}">
    for row in rows {
      <DocketEntry
        case={row.case}
        review={row.review}
        is_opening={row.id == opening_id}
        on.follow_up={on.follow_up(row.case)}
      />
    }
  </ol>
}

view DocketEntry(case: Summary, review: Review, is_opening: Bool, on.follow_up) {
  <li class="entry">
    <DeadlineColumn next={case.next_deadline}/>
    <div class="story">
      <div class="row">
        <h3><a class="case-link" href="/cases/{case.id}">{case.details.title}</a></h3>
        <StatusBadge case={case}/>
      </div>
      if case.coming_deadline is some(coming) { <DeadlineLine deadline={coming} is_coming={true}/> }
      <Attention review={review}/>
      if case.follow_up is some(made) { <FollowUpLine made={made}/> }
      <Findings case={case}/>
      <p class="timing">
        if review.ages.values().max() is some(days) {
          <small class="muted oldest">"The oldest current answer is {age_text(days)}."</small>
        }
        if case.stances.status() is not :moving { <LastClaim claimed_at={case.last_claimed_at}/> }
      </p>
      <div>
        <button
          class="small"
          aria-label="Follow up on {case.details.title}"
          aria-busy={is_opening}
          on.click={on.follow_up()}
        >
          "Follow up"
        </button>
      </div>
    </div>
    <div class="wide-only"><Diagram case={case} is_small={true}/></div>
  </li>
}

view DeadlineColumn(next: ShownDeadline?) {
  <div class="when">
    if next is some(deadline) {
      <strong>{locale.date(deadline.entry.due, :month_and_day)}</strong>
      <small class="how-soon"><HowSoon days_left={deadline.days_left}/></small>
      <small class="muted">{deadline.entry.title}</small>
    } else {
      <small class="muted how-soon">"No deadline"</small>
    }
  </div>
}

view LastClaim(claimed_at: Moment?) {
  <small class="muted last-claim">
    if claimed_at is some(at) {
      "The move was last claimed " <RelativeTime at={at} is_past={true}/> "."
    } else {
      "Nobody has claimed the move yet."
    }
  </small>
}
