// A small clinic for scenes to start from.
import calls { Edit, Seen }
import tasks
import test_tabs { css }
import time
import server/scenarios { Call, TestClient, start, wait }
import ../share/seats { Seat }
import ../share/waiting { Status }
import ./answers { HistoryEntry }
import ./cases
import ./colleagues { Colleague, colleague, id_of, signed_in }
import ./deadlines
import ./manage { SeenCase, Setup }
import ./model/answer { Move, Note }
import ./model/case { Details, Team, Title }
import ./model/concern { Concern }
import ./model/deadline { Entry }
import ./model/follow_up { FollowUpNote }
import ./follow_ups
import ./main { play }
import ./people
import ./review { Review }
import ./roles { Role }
import ./summary { Summary }

// Ana, Ben and Cy are students, and Sam is a lawyer.
pub data Clinic {
  director: TestClient,
  ana: Colleague,
  ben: Colleague,
  cy: Colleague,
  sam: Colleague,
}

pub fn staffed_clinic() -> Clinic {
  Clinic {
    director: signed_in("director"),
    ana: colleague("Ana"),
    ben: colleague("Ben"),
    cy: colleague("Cy"),
    sam: colleague("Sam", :lawyer),
  }
}

pub fn Clinic.director_as_colleague(self) -> Colleague {
  Colleague { id: id_of(@director, "director"), client: @director }
}

// Someone who has already joined, in a new session.
pub fn Clinic.person(self, name: Str) -> Colleague {
  Colleague { id: id_of(@director, name), client: signed_in(name) }
}

pub fn team_of(first: Colleague, second: Colleague, supervisor: Colleague) -> Team {
  Team { first_student: first.id, second_student: second.id, supervisor: supervisor.id }
}

// The team is Ana, Ben and Sam, unless another is given.
pub fn Clinic.setup(self, title: Title, team: Team? = none) -> Setup {
  Setup { details: Details { title }, team: team else team_of(@ana, @ben, @sam) }
}

// Returns the case's id.
pub fn Clinic.open(self, title: Title, team: Team? = none) -> Text {
  @director.send(Server.manage.open(@setup(title, team)))
}

pub fn Clinic.summary(self, case_id: Str) -> Summary { @director.send(Server.cases.one(case_id)) }

pub fn Clinic.status(self, case_id: Str) -> Status { @summary(case_id).stances.status() }

pub fn Clinic.add_deadline(self, case_id: Str, title: Title, date: Str) {
  @director.send(Server.deadlines.add(case_id, due_on(title, date)))
}

pub fn day(date: Str) -> time.Date { time.Date.parse(date) else panic("that isn't a date") }

pub fn due_on(title: Title, date: Str) -> Entry { Entry { title, due: day(date) } }

// The whole of it, starting with the newest.
pub fn Clinic.history(self, case_id: Str) -> List<HistoryEntry> {
  @director.send(Server.answers.history(case_id, 1000)).entries
}

pub fn Clinic.moves(self, case_id: Str) -> List<Move> {
  @history(case_id)
    .filter_map(entry => if entry is :answer(given) { copy given.move } else { none })
}

pub fn Clinic.follow_up_notes(self, case_id: Str) -> List<Text> {
  @history(case_id)
    .filter_map(entry => if entry is :follow_up(made) { copy made.note } else { none })
}

pub fn Clinic.concerns(self, case_id: Str) -> List<Concern> {
  @director.send(Server.cases.review_of(case_id)).concerns.map(shown => copy shown.concern)
}

pub fn Clinic.open_due(self, title: Title, date: Str) -> Text {
  id = @open(title)
  @add_deadline(id, "Hearing", date)
  id
}

pub fn Clinic.change_team(self, case_id: Str, team: Team) {
  case = @summary(case_id)
  setup = Setup { details: case.details, team: case.team }
  _ = @director.send(Server.manage.update(case_id, Edit.of(setup, Setup { ..setup, team })))
}

pub fn Clinic.seen(self, id: Str) -> Seen<SeenCase> {
  case = @summary(id)
  Seen.of(SeenCase(id, case.revision, case.next_deadline, case.coming_deadline))
}

pub fn Clinic.close(self, id: Str) { @director.send(Server.manage.set_open(@seen(id), false)) }
pub fn Clinic.reopen(self, id: Str) { @director.send(Server.manage.set_open(@seen(id), true)) }

pub fn Clinic.set_disabled(self, who: Colleague, is_disabled: Bool) {
  @director.send(Server.people.set_disabled(who.id, is_disabled))
}

pub fn Clinic.set_role(self, who: Colleague, role: Role) {
  @director.send(Server.people.set_role(who.id, role))
}

// Sends these at the same time, and says which were accepted. The test is run in several orders.
pub fn race(racers: [Call]) -> List<Bool> {
  simulate(only: [], () => tasks.map_index(racers.size, i => racers[i].send().status() == 200))
}

// ## One case, over weeks

// Ana, Ben and Sam are on the case `id`, which has no deadline. Dan is a director. Those who are in
// `repeating` say their move and note again every five days from the start.
pub data Ortiz {
  clinic: Clinic,
  dan: Colleague,
  id: Text,
  repeating: List<(Seat, Move, Note)> = [],
  next_repeat: Moment,
}

// Starts a scene on Monday 1 March 2027, moments after 09:00, in a clinic whose zone is UTC.
pub fn play_ortiz(scene: fn(edit Ortiz)) {
  play(() => {
    start(["TZ=UTC"])
    (clinic, dan) = (staffed_clinic(), colleague("Dan", :director))
    id = clinic.open("Ortiz")
    var ortiz = Ortiz { clinic, dan, id, next_repeat: Clock.now() + 5 * 24h }
    scene(edit ortiz)
  })
}

// Opens a second case, whose students are Cy and Di, and returns its id.
pub fn Ortiz.open_nguyen(self, supervisor: Colleague) -> Text {
  @clinic.open("Nguyen", team_of(@clinic.cy, colleague("Di"), supervisor))
}

pub fn Ortiz.keep_saying(edit self, seats: [Seat], move: Move, note: Note = "") {
  for seat in seats {
    @at(seat).says(@id, move, note)
    @repeating.push((seat, move, note))
  }
}

fn Ortiz.at(self, seat: Seat) -> Colleague { [@clinic.ana, @clinic.ben, @clinic.sam][Int(seat)] }

// `when` is in 2027, as in "03-22T09:00". This goes half a minute past it, since a scene's first
// answers are moments after 09:00.
pub fn Ortiz.wait_until(edit self, when: Str) {
  end = time.parse("2027-{when}:30Z") else panic("that isn't a time")
  while @next_repeat <= end {
    @pass_to(copy @next_repeat)
    for (seat, move, note) in @repeating { @at(seat).says(@id, move, note) }
    @next_repeat += 5 * 24h
  }

  @pass_to(end)
}

// A session lasts for only 30 days, so everyone signs in again.
fn Ortiz.pass_to(edit self, end: Moment) {
  wait(end - Clock.now())
  @clinic.director = signed_in("director")
  @clinic.ana.client = signed_in("Ana")
  @clinic.ben.client = signed_in("Ben")
  @clinic.sam.client = signed_in("Sam")
  @dan.client = signed_in("Dan")
}

pub fn Ortiz.review(self) -> Review { @dan.client.send(Server.cases.review_of(@id)) }
pub fn Ortiz.age_of(self, who: Colleague) -> Int? { @review().ages.get(who.id) }

// Dan does this, from a form that's up to date.
pub fn Ortiz.follow_up(self, until: Str, note: FollowUpNote = "Decision reserved") {
  @dan.client.send(Server.follow_ups.record(@id, @clinic.concerns(@id), note, day(until)))
}

// Which list the case is in on Dan's board, what its row says, and each uncovered concern. It's
// empty if the case has no row.
pub fn Ortiz.row(self) -> List<Text> {
  tab = @dan.client.open_tab("/board")
  lists = ["stalled", "flagged"].filter(list => tab.count(css(".{list} .entry")) > 0)
  row = lists.map(list => Text(list)) + tab.texts(css(".entry .verdict, .entry .concerns li"))
  expect tab.texts(css("#attention-count dd"))
    == [if row.has("Needs attention") { "1" } else { "0" }]
  tab.close()
  row
}
