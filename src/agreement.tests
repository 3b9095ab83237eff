// Takes generated steps on the server and on the plain clinic. They have to accept the same steps,
// and show everyone the same things after each one.
import calls { Edit, Seen }
import time
import server/scenarios { kill, start, wait }
import ../share/seats { Seat }
import ./answers { HistoryEntry }
import ./board
import ./cases
import ./colleagues { Colleague, signed_in }
import ./deadlines
import ./fixtures { Clinic, staffed_clinic, team_of }
import ./follow_ups
import ./main { play }
import ./manage
import ./model/answer { Move }
import ./model/case { Team }
import ./model/deadline { Entry }
import ./plain_clinic { PlainCase, PlainClinic, PlainConcern, PlainDeadline, PlainNote, Said, Who }
import ./review { Review, ShownConcern }
import ./roles { Role }
import ./summary { Summary }

with scenarios

// With so few of each, steps often meet on the same case, deadline or day.
type Pick = first | second | third

// These add up to just under, and exactly, the ages at which an answer is due, expires and is old.
table Span      | hours: Int {
  hour          | 1
  most_of_a_day | 23
  nearly_due    | 143
  due           | 144
  nearly_old    | 503
}

table Ahead | days: Int {
  yesterday | -1
  today     | 0
  tomorrow  | 1
  next_week | 8
  last_day  | 90
  too_far   | 91
}

table Lineup  | first: Who | second: Who | supervisor: Who {
  usual       | :ana       | :ben        | :sam
  without_ben | :ana       | :cy         | :sam
  swapped     | :ben       | :ana        | :director
}

type DeadlineStep = add(day: Pick) | move(Pick, day: Pick) | toggle_met(Pick) | remove(Pick)

type Step =
  | open(Lineup)
  | reassign(Pick, Lineup)
  | toggle_open(Pick)
  | answer(Who, Pick, Said, PlainNote)
  | check_in(Pick, Said, Said, Said)
  | keep_deadlines(Who, Pick, DeadlineStep)
  | follow_up(Who, Pick, Ahead)
  | set_role(Who, Role)
  | set_disabled(Who, Bool)
  | pass(Span)
  | restart

type Steps = List<Step> where it.size <= 40

data Twins { clinic: Clinic, people: List<Colleague>, plain: PlainClinic = PlainClinic {} }

test "the server agrees with a plain clinic" (steps: Steps) {
  set_time_limit(5m)
  compare_after_each(steps)
}

// Generated steps seldom undo each other while an answer is current.
test "they agree after any two changes to a case or to someone on it" {
  set_time_limit(5m)
  changes: List<Step> = [
    :reassign(:first, :usual),
    :reassign(:first, :without_ben),
    :reassign(:first, :swapped),
    :toggle_open(:first),
    :set_disabled(:ben, true),
    :set_disabled(:ben, false),
  ]

  compare_after_each([changes[each(0..6)], changes[each(0..6)]])
}

// Nor do they often make a claim old, or bring a concern back under a follow-up.
test "they agree after any two steps that follow a follow-up" {
  set_time_limit(5m)
  old_claim: List<Step> = [:pass(:nearly_old), :pass(:hour), :answer(:ben, :first, :mine, :draft)]
  stall: List<Step> = [:answer(:ben, :first, :court, :draft)]
  changes: List<Step> = [
    :answer(:ben, :first, :mine, :draft),
    :answer(:ben, :first, :mine, :file),
    :answer(:ben, :first, :waits_on(:ana), :draft),
    :keep_deadlines(:ana, :first, :move(:first, :second)),
    :reassign(:first, :swapped),
    :toggle_open(:first),
    :pass(:nearly_old),
  ]

  lead = [old_claim, stall][each(0..2)] + [Step.follow_up(:director, :first, :last_day)]
  compare_after_each([changes[each(0..7)], changes[each(0..7)]], lead)
}

// Nor do they often put more deadlines on one day than a warning names.
test "they agree after any two changes to a crowded day" {
  set_time_limit(5m)
  crowded: List<Step> = [
    :open(:swapped),
    :keep_deadlines(:ben, :third, :add(:second)),
    :keep_deadlines(:ben, :third, :add(:second)),
    :keep_deadlines(:cy, :second, :add(:second)),
  ]

  changes: List<Step> = [
    :keep_deadlines(:ana, :first, :move(:first, :second)),
    :keep_deadlines(:ana, :second, :toggle_met(:first)),
    :reassign(:second, :usual),
    :toggle_open(:second),
    :set_disabled(:ana, true),
    :pass(:nearly_due),
  ]

  compare_after_each([changes[each(0..6)], changes[each(0..6)]], crowded)
}

// Nor do they often leave a deadline overdue, with two on one day behind it.
test "they agree after any two changes to a case that's behind" {
  set_time_limit(5m)
  behind: List<Step> = [
    :keep_deadlines(:ben, :first, :add(:first)),
    :keep_deadlines(:ben, :first, :add(:second)),
  ]

  changes: List<Step> = [
    :keep_deadlines(:ana, :first, :move(:first, :second)),
    :keep_deadlines(:ana, :first, :toggle_met(:second)),
    :keep_deadlines(:ana, :first, :toggle_met(:third)),
    :toggle_open(:first),
    :pass(:due),
  ]

  compare_after_each([changes[each(0..5)], changes[each(0..5)]], behind)
}

fn compare_after_each(steps: [Step], lead: [Step] = []) {
  play(() => {
    clinic = staffed_clinic()
    people = [clinic.ana, clinic.ben, clinic.cy, clinic.sam, clinic.director_as_colleague()]
    var twins = Twins { clinic, people }
    for step in head_start + lead { twins.perform(step) }
    for step in steps {
      twins.perform(step)
      for who in twins.enabled() { twins.compare(who) }
    }
  })
}

// This gives even a short list of steps some answers and follow-ups to end, and deadlines to
// change.
const head_start: List<Step> = [
  :open(:usual),
  :open(:without_ben),
  :check_in(:first, :waits_on(:ben), :mine, :court),
  :keep_deadlines(:ana, :first, :add(:third)),
  :keep_deadlines(:ana, :first, :add(:second)),
  :keep_deadlines(:ana, :second, :add(:second)),
  :follow_up(:director, :first, :next_week),
  :follow_up(:director, :second, :last_day),
]

fn Lineup.members(self) -> List<Who> { [@first, @second, @supervisor] }

fn Twins.person(self, who: Who) -> Colleague { @people[Int(who)] }
fn Twins.enabled(self) -> List<Who> { Who.all.filter(who => not @plain.disabled.has(who)) }
fn Twins.index(self, pick: Pick) -> Int { Int(pick) % @plain.cases.size }

fn Twins.team(self, lineup: Lineup) -> Team {
  team_of(@person(lineup.first), @person(lineup.second), @person(lineup.supervisor))
}

fn Twins.perform(edit self, step: Step) {
  match step {
    :open(lineup) => if @plain.may_seat(lineup.members(), []) {
      id = @clinic.open("Ortiz", @team(lineup))
      @plain.cases.push(PlainCase { id, team: lineup.members() })
    } else {
      expect @clinic.open("Ortiz", @team(lineup)) fails e and e.kind is :invalid
    }
    :reassign(pick, lineup) => {
      at = @index(pick)
      if @plain.may_seat(lineup.members(), @plain.cases[at].team) {
        @clinic.change_team(@plain.cases[at].id, @team(lineup))
        @plain.cases[at].reassign(lineup.members())
      } else {
        expect @clinic.change_team(@plain.cases[at].id, @team(lineup)) fails e
          and e.kind is :invalid
      }
    }
    :toggle_open(pick) => {
      at = @index(pick)
      case = copy @plain.cases[at]
      toggling = Server.manage.set_open(@clinic.seen(case.id), not case.is_open)
      if case.is_open or @plain.may_reopen(case) {
        @clinic.director.send(toggling)
        @plain.cases[at].toggle_open()
      } else {
        expect @clinic.director.send(toggling) fails e and e.kind is :invalid
      }
    }
    :answer(who, pick, said, note) => @answer(who, @index(pick), said, note)
    :check_in(pick, first, second, third) => for seat, said in [first, second, third] {
      at = @index(pick)
      @answer(@plain.cases[at].team[seat], at, said, :draft)
    }
    :keep_deadlines(who, pick, change) => @keep_deadlines(who, @index(pick), change)
    :follow_up(who, pick, ahead) => @follow_up(who, @index(pick), ahead)
    :set_role(:director, _) => {}
    :set_role(who, role) => if @plain.may_give(who, role) {
      @clinic.set_role(@person(who), role)
      @plain.roles[Int(who)] = role
    } else {
      expect @clinic.set_role(@person(who), role) fails e and e.kind is :invalid
    }
    :set_disabled(who, is_disabled) => if who is not :director {
      @clinic.set_disabled(@person(who), is_disabled)
      @plain.set_disabled(who, is_disabled)
      if not is_disabled { @people[Int(who)].client = signed_in(who.name) }
    }
    :pass(span) => {
      wait(1h * span.hours)
      @plain.hour += span.hours

      // A session lasts for only 30 days.
      for who in @enabled() { @people[Int(who)].client = signed_in(who.name) }
      @clinic.director = @person(:director).client
    }
    :restart => {
      kill()
      start([])
    }
  }
}

fn Twins.answer(edit self, who: Who, at: Int, said: Said, note: PlainNote) {
  move: Move = match said {
    :mine => :mine
    :waits_on(other) => :teammate(@person(other).id)
    :court => :outsider(:court)
  }

  case = copy @plain.cases[at]
  if @plain.disabled.has(who) {
    expect @person(who).says(case.id, move) fails e and e.kind is :signed_out
  } else if case.takes(who, said) {
    @person(who).says(case.id, move, note.name)
    @plain.cases[at].record(who, said, note, @plain.hour)
  } else if @plain.sees(who, case) {
    expect @person(who).says(case.id, move) fails e and e.kind is :invalid | :forbidden
  } else {
    expect @person(who).says(case.id, move) fails e and e.kind is :not_found
  }
}

fn Twins.follow_up(edit self, who: Who, at: Int, ahead: Ahead) {
  (case, client) = (copy @plain.cases[at], copy @person(who).client)
  date = entry_for("Look again", @plain.hour / 24 + ahead.days).due
  recording = Server.follow_ups.record(case.id, @clinic.concerns(case.id), "Rang", date)
  if @plain.disabled.has(who) {
    expect client.send(recording) fails e and e.kind is :signed_out
  } else if not @plain.sees(who, case) {
    expect client.send(recording) fails e and e.kind is :not_found
  } else if case.is_open and not @plain.directs(who) {
    expect client.send(recording) fails e and e.kind is :forbidden
  } else if not case.is_open or ahead is :yesterday | :too_far {
    expect client.send(recording) fails e and e.kind is :invalid
  } else {
    client.send(recording)
    @plain.cases[at].follow(who, ahead.days, @plain.hour)
  }
}

// The first of these days has passed when the scene starts.
fn day_of(pick: Pick) -> Int { Int(pick) * 4 - 1 }

fn entry_for(title: Str, day: Int) -> Entry {
  Entry {
    title,
    due: time.Date.parse("2027-03-01")?.plus_days(day) else panic("that isn't a date"),
  }
}

fn Twins.keep_deadlines(edit self, who: Who, at: Int, change: DeadlineStep) {
  case = copy @plain.cases[at]
  if case.deadlines.is_empty() and change is not :add(_) { return }

  if @plain.disabled.has(who) {
    expect @change_deadline(who, case, change) fails e and e.kind is :signed_out
  } else if not @plain.sees(who, case) {
    expect @change_deadline(who, case, change) fails e and e.kind is :not_found
  } else if not case.is_open {
    expect @change_deadline(who, case, change) fails e and e.kind is :invalid
  } else {
    deadlines_after = @change_deadline(who, case, change)
    @plain.cases[at].keep_deadlines(who, deadlines_after)
  }
}

// Asks the server for the change, and returns what the plain case's deadlines become.
fn Twins.change_deadline(
  self,
  who: Who,
  case: PlainCase,
  change: DeadlineStep,
) -> List<PlainDeadline> {
  client = @person(who).client
  var plain = case.deadlines
  at = match change {
    :add(day) => {
      title: Text = "Added at {Clock.now()}"
      client.send(Server.deadlines.add(case.id, entry_for(title, day_of(day))))
      return plain + [PlainDeadline { title, day: day_of(day) }]
    }
    :move(pick, _) | :toggle_met(pick) | :remove(pick) => Int(pick) % plain.size
  }

  listed = @clinic.director.send(Server.deadlines.list(case.id))
  shown =
    copy (listed.first_where(it => it.entry.title == plain[at].title) else panic("not listed"))
  if change is :move(_, day) {
    plain[at].day = day_of(day)
    moved = Edit.of(shown.entry, entry_for(shown.entry.title, day_of(day)))
    _ = client.send(Server.deadlines.update(case.id, shown.seen.id, moved))
  } else if change is :toggle_met(_) {
    plain[at].is_met = not plain[at].is_met
    client.send(Server.deadlines.set_met(case.id, Seen.of(shown.seen), plain[at].is_met))
  } else {
    plain.remove(at)
    client.send(Server.deadlines.remove(case.id, Seen.of(shown.seen)))
  }

  plain
}

// ## Comparing

fn ids(listed: [Summary]) -> List<Text> { listed.map(case => copy case.id) }

fn day_in(entry: Entry) -> Int { time.days_between(entry_for("Start", 0).due, entry.due) }

fn plain_line(shown: HistoryEntry) -> Text {
  line: Text = match shown {
    :answer(given) => "{given.author} answered"
    :deadline_change(made) => match made.action {
      :added(entry) => "{made.author} added {day_in(entry)}"
      :edited(from, to) => "{made.author} moved {day_in(from)} to {day_in(to)}"
      :marked(entry, is_met) => "{made.author} marked {day_in(entry)} {is_met}"
      :removed(entry) => "{made.author} removed {day_in(entry)}"
    }
    :follow_up(made) => "{made.author} followed up"
  }

  line.lower_ascii()
}

fn Twins.compare(self, who: Who) {
  (client, hour) = (@person(who).client, @plain.hour)
  visible = @plain.cases.filter(case => @plain.sees(who, case))
  listed = client.send(Server.cases.list())
  expect ids(listed) == visible.map(case => copy case.id)
  for i, case in visible { @compare_case(who, listed[i], case) }

  expect ids(client.send(Server.cases.mine())) == @plain.docket(case => case.team.has(who))
  if @plain.directs(who) {
    overview = client.send(Server.board.overview())
    expect ids(overview.stalled) == @plain.docket(case => not case.is_moving(hour))
    expect ids(overview.moving) == @plain.docket(case => case.is_moving(hour))
    open = @plain.cases.filter(case => case.is_open)
    expect overview.reviews.size == open.size
    for i, case in open { @compare_review(overview.reviews[i], case) }
  } else {
    expect client.send(Server.board.overview()) fails e and e.kind is :forbidden
  }
}

fn Twins.compare_case(self, reader: Who, shown: Summary, case: PlainCase) {
  history = @person(reader).client.send(Server.answers.history(case.id, 1000))
  expect history.entries.map(plain_line).reversed() == case.history
  @compare_review(@person(reader).client.send(Server.cases.review_of(case.id)), case)
  @compare_warnings(reader, case)
  expect shown.follow_up?.look_again_on
    == case.holding(@plain.hour).map(made => entry_for("Look again", made.until_day).due)
  expect shown.is_open == case.is_open
  expect shown.my_seat.map(seat => Int(seat)) == case.team.find(reader)
  expect shown.next_deadline?.days_left == case.next_day().map(day => day - @plain.hour / 24)
  expect shown.coming_deadline.map(it => (Text(it.entry.title), it.days_left))
    == case.coming(@plain.hour).map(it => (it.title, it.day - @plain.hour / 24))
  for seat in Seat.all {
    who = case.team[Int(seat)]
    said: Said? = match shown.stances.at(seat) {
      :silent => none
      :mine => :mine
      :waits_on(other) => :waits_on(case.team[Int(other)])
      :outside => :court
    }

    expect shown.members[Int(seat)].name.lower_ascii() == who.name
    expect shown.members[Int(seat)].is_disabled == @plain.disabled.has(who)
    expect said == case.current(who, @plain.hour)
    expect shown.due.has(seat) == (case.current(who, @plain.hour + 24) is none)
  }
}

fn Twins.compare_warnings(self, reader: Who, case: PlainCase) {
  listed = @person(reader).client.send(Server.deadlines.list(case.id))
  for deadline in case.deadlines {
    shown = listed.first_where(it => it.entry.title == deadline.title) else panic("not listed")
    booked = case.team.filter(who => not @plain.clashes(reader, case, deadline, who).is_empty())
    expect shown.warnings.map(it => it.name.lower_ascii()) == booked.map(who => Text(who.name))
    for i, warning in shown.warnings {
      others = @plain.clashes(reader, case, deadline, booked[i])
      expect warning.count == others.size
      expect warning.named.map(it => (it.case_id, Text(it.entry.title)))
        == others[..min(others.size, 3)]
    }
  }
}

fn Twins.compare_review(self, shown: Review, case: PlainCase) {
  (hour, concerns) = (@plain.hour, case.concerns(@plain.hour))
  expect shown.id == case.id
  expect shown.needs_attention == concerns.any(it => not case.is_covered(it, hour))
  expect shown.concerns.map(it => (shown_words(it), it.is_covered)).sorted()
    == concerns.map(it => (plain_words(it), case.is_covered(it, hour))).sorted()
  for who in Who.all {
    expect shown.ages.get(@person(who).id) == case.age(who, hour)
  }
}

fn shown_words(shown: ShownConcern) -> Text {
  match shown.concern {
    :stalled(_) => "stalled"
    :unanswered => "unanswered"
    :unaware(_) => "{shown.subject.lower_ascii()} is unaware"
    :old_claim(_, _) => "{shown.subject.lower_ascii()} has an old claim"
    :overdue(_, due) => "{shown.subject} was due {due}"
    :due_soon(_, due) => "{shown.subject} is due {due}"
  }
}

fn plain_words(concern: PlainConcern) -> Text {
  match concern {
    :stalled => "stalled"
    :unanswered => "unanswered"
    :unaware(who) => "{who.name} is unaware"
    :old_claim(who, _) => "{who.name} has an old claim"
    :overdue(title, day) => "{title} was due {entry_for(title, day).due}"
    :due_soon(title, day) => "{title} is due {entry_for(title, day).due}"
  }
}
