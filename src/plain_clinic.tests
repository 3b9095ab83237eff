// A slow, plain clinic, written from NOTES.md alone. agreement.tests compares the server with it,
// so it mustn't call any of the server's code.
import ./roles { Role }

pub type Who = ana | ben | cy | sam | director
pub type Said = mine | waits_on(Who) | court
pub type PlainNote = draft | file

pub data PlainAnswer {
  author: Who,
  said: Said,
  note: PlainNote,
  hour: Int,
  has_ended: Bool = false,
}

// `day` counts from the day that the scene starts.
pub data PlainDeadline { title: Text, day: Int, is_met: Bool = false }

// A run is known by its place among the case's answers, and a deadline by its title.
pub type PlainConcern =
  | stalled
  | unanswered
  | unaware(Who)
  | old_claim(Who, run: Int)
  | overdue(title: Text, day: Int)
  | due_soon(title: Text, day: Int)

pub data PlainFollowUp { until_day: Int, covers: List<PlainConcern> }

// `team` is the two students and then the supervisor.
pub data PlainCase {
  id: Text,
  team: List<Who>,
  is_open: Bool = true,
  answers: List<PlainAnswer> = [],
  deadlines: List<PlainDeadline> = [],
  follow_up: PlainFollowUp? = none,
  history: List<Text> = [],
}

// `cases` has the oldest first. A scene starts at 04:00 in the clinic's zone.
pub data PlainClinic {
  roles: List<Role> = [:student, :student, :student, :lawyer, :director],
  disabled: List<Who> = [],
  cases: List<PlainCase> = [],
  hour: Int = 4,
}

// ## Who may do what

pub fn PlainClinic.directs(self, who: Who) -> Bool { @roles[Int(who)] is :director }

pub fn PlainClinic.sees(self, who: Who, case: PlainCase) -> Bool {
  @directs(who) or case.team.has(who)
}

fn suits(role: Role, seat: Int) -> Bool { (role is :student) == (seat < 2) }

pub fn PlainClinic.may_give(self, who: Who, role: Role) -> Bool {
  @cases.all(
    case => not (case.is_open and case.team.find(who) is some(seat) and not suits(role, seat))
  )
}

pub fn PlainClinic.may_reopen(self, case: PlainCase) -> Bool {
  [0, 1, 2].all(seat => suits(@roles[Int(case.team[seat])], seat))
}

pub fn PlainClinic.may_seat(self, team: [Who], previous: [Who]) -> Bool {
  [0, 1, 2].all(seat => {
    who = team[seat]
    previous.get(seat) == who or (suits(@roles[Int(who)], seat) and not @disabled.has(who))
  })
}

pub fn PlainCase.takes(self, author: Who, said: Said) -> Bool {
  if said is :waits_on(other) and (other == author or not @team.has(other)) { return false }
  @is_open and @team.has(author)
}

pub fn PlainCase.record(edit self, author: Who, said: Said, note: PlainNote, hour: Int) {
  @answers.push(PlainAnswer { author, said, note, hour })
  @history.push("{author.name} answered")
  if said is :mine and edit @follow_up is some(made) {
    made.covers.retain(it => it is not :stalled)
  }
}

pub fn PlainCase.follow(edit self, who: Who, days_ahead: Int, hour: Int) {
  @follow_up = PlainFollowUp { until_day: hour / 24 + days_ahead, covers: @concerns(hour) }
  @history.push("{who.name} followed up")
}

// `after` differs from the case's deadlines by one change at most.
pub fn PlainCase.keep_deadlines(edit self, who: Who, after: [PlainDeadline]) {
  was = @deadlines.first_where(it => not after.has(it))
  now = after.first_where(it => not @deadlines.has(it))
  line: Text = match (was, now) {
    (none, none) => return
    (none, some(added)) => "added {added.day}"
    (some(removed), none) => "removed {removed.day}"
    (some(from), some(to)) if from.day != to.day => "moved {from.day} to {to.day}"
    (some(_), some(marked)) => "marked {marked.day} {marked.is_met}"
  }

  @history.push("{who.name} {line}")
  @deadlines = after
}

// ## What ends an answer

fn PlainCase.end_answers(edit self, ends: fn(PlainAnswer) -> Bool) {
  for edit answer in @answers {
    if ends(answer) { answer.has_ended = true }
  }
}

pub fn PlainCase.reassign(edit self, team: [Who]) {
  @team = team
  @end_answers(answer => {
    not team.has(answer.author) or (answer.said is :waits_on(other) and not team.has(other))
  })
}

pub fn PlainCase.toggle_open(edit self) {
  if @is_open { @end_answers(_ => true) }
  @follow_up = none
  @is_open = not @is_open
}

pub fn PlainClinic.set_disabled(edit self, who: Who, is_disabled: Bool) {
  @disabled.retain(other => other != who)
  if not is_disabled { return }
  @disabled.push(who)
  for edit case in @cases { case.end_answers(answer => answer.author == who) }
}

// ## How a case stands

pub fn PlainCase.current(self, who: Who, hour: Int) -> Said? {
  var found: Said? = none
  for answer in @answers {
    if answer.author != who { continue }
    found = if hour - answer.hour >= 168 or answer.has_ended { none } else { answer.said }
  }

  found
}

pub fn PlainCase.is_moving(self, hour: Int) -> Bool {
  @team.any(who => @current(who, hour) is some(:mine))
}

pub fn PlainCase.next_day(self) -> Int? {
  @deadlines.filter(it => not it.is_met).map(it => it.day).min()
}

// The deadline to name as well, while the next one is overdue.
pub fn PlainCase.coming(self, hour: Int) -> PlainDeadline? {
  if not @is_open or (try @next_day()) >= hour / 24 { return none }
  var found: PlainDeadline? = none
  for it in @deadlines {
    if it.is_met or it.day < hour / 24 { continue }
    if found is some(earlier) and earlier.day <= it.day { continue }
    found = it
  }

  found
}

// Where the run of this person's latest answer starts among the case's answers.
fn PlainCase.run_start(self, who: Who) -> Int {
  var start = -1, previous: PlainAnswer? = none
  for i, answer in @answers {
    if answer.author != who { continue }
    goes_on = previous is some(last)
      and not last.has_ended
      and last.said == answer.said
      and not (answer.said is :mine and last.note != answer.note)
    if not goes_on { start = i }
    previous = answer
  }

  start
}

pub fn PlainCase.age(self, who: Who, hour: Int) -> Int? {
  _ = try @current(who, hour)
  (hour - @answers[@run_start(who)].hour) / 24
}

pub fn PlainCase.concerns(self, hour: Int) -> List<PlainConcern> {
  var found = List<PlainConcern>()
  if not @is_open { return found }
  if not @is_moving(hour) { found.push(:stalled) }
  if @team.all(who => @current(who, hour) is none) { found.push(:unanswered) }
  for who in @team {
    if @current(who, hour) is some(:mine) {
      if @age(who, hour) is some(21..) { found.push(:old_claim(who, @run_start(who))) }
    } else if @team.any(other => @current(other, hour) == Said.waits_on(who)) {
      found.push(:unaware(who))
    }
  }

  for it in @deadlines.filter(it => not it.is_met) {
    if it.day < hour / 24 { found.push(:overdue(it.title, it.day)) }
    if not @is_moving(hour) and it.day - hour / 24 is 0..=7 {
      found.push(:due_soon(it.title, it.day))
    }
  }

  found
}

pub fn PlainCase.holding(self, hour: Int) -> PlainFollowUp? {
  made = try @follow_up
  if hour < made.until_day * 24 { made } else { none }
}

pub fn PlainCase.is_covered(self, concern: PlainConcern, hour: Int) -> Bool {
  @holding(hour) is some(made) and made.covers.has(concern)
}

// The case's id and the title of each deadline that clashes with this one for `who`, as far as
// `reader` may know. Cases and their deadlines are kept in the order that they were added.
pub fn PlainClinic.clashes(
  self,
  reader: Who,
  case: PlainCase,
  deadline: PlainDeadline,
  who: Who,
) -> List<(Text, Text)> {
  var found = List<(Text, Text)>()
  for other_case in @cases {
    for other in other_case.deadlines {
      is_clash = other_case.id != case.id
        and case.is_open
        and other_case.is_open
        and not deadline.is_met
        and not other.is_met
        and deadline.day == other.day
        and deadline.day >= @hour / 24
        and case.team.has(who)
        and other_case.team.has(who)
      if is_clash and @sees(reader, other_case) { found.push((other_case.id, other.title)) }
    }
  }

  found
}

// The ids of the open cases that fit, in the board's order.
pub fn PlainClinic.docket(self, fits: fn(PlainCase) -> Bool) -> List<Text> {
  var order = List<(Bool, Int, Int)>()
  for age, case in @cases {
    if case.is_open and fits(case) {
      order.push((case.next_day() is none, case.next_day() else 0, age))
    }
  }

  order.sorted().map(it => copy @cases[it.2].id)
}
