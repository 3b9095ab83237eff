import calls { Edit }
import time
import server/access_test { Customer }
import server/scenarios { TestClient, anonymous }
import server/two_worlds
import ./colleagues { colleague, signed_in }
import ./fixtures { day, staffed_clinic, team_of }
import ./main { play }
import ./manage { Setup }
import ./model/case { Details, Team }
import ./model/concern { Concern }
import ./model/deadline { Entry }
import ./people
import ./roles { Role }
import ./deadlines
import ./answers
import ./cases
import ./follow_ups

// This fails if a user can see or change what's another's, or use what's only for a director. It
// finds each export by itself.
test "each route keeps users apart" with scenarios {
  set_time_limit(5m)
  access_test.run(play, set_up_users, [:shared("/_calls/reset/*")])
}

// These play a scene twice, changing only a secret, and fail if any route then sends an outsider
// something different.
test "only a director can tell what a member's email address is" with scenarios {
  set_time_limit(5m)
  two_worlds.run(play, worlds => {
    (director, bo) = (signed_in("director"), colleague("bo").client)
    _ = worlds.secretly_either(
      owner: director,
      outsiders: [bo, anonymous()],
      () => director.post_call(Server.people.invite("Ann", "ann@example.com", :student)),
      () => director.post_call(Server.people.invite("Ann", "amy@example.com", :student)),
    )
    try_to_open_a_case([bo, anonymous()])
  })
}

test "someone who isn't on a case can't tell that it exists" with scenarios {
  set_time_limit(5m)
  two_worlds.run(play, worlds => {
    (clinic, other_lawyer) = (staffed_clinic(), colleague("Tom", :lawyer))
    outsiders = [clinic.cy.client, other_lawyer.client, anonymous()]
    _ = worlds.secretly(owner: clinic.ana.client, outsiders: outsiders, () => {
      id = clinic.open_due("Ortiz", "2027-03-11")
      clinic.ana.client.post_call(Server.answers.give(id, :teammate(clinic.ben.id), "The lease"))
    })

    try_to_open_a_case(outsiders)
  })
}

test "someone who has been taken off a case learns nothing more about it" with scenarios {
  set_time_limit(5m)
  two_worlds.run(play, worlds => {
    clinic = staffed_clinic()
    id = clinic.open("Ortiz")
    clinic.ben.says(id, :mine)
    clinic.change_team(id, team_of(clinic.ana, clinic.cy, clinic.sam))
    _ = worlds.secretly(owner: clinic.ana.client, outsiders: [clinic.ben.client], () => {
      clinic.add_deadline(id, "Trial", "2027-03-11")
      clinic.director.send(
        Server.follow_ups.record(id, clinic.concerns(id), "Rang", day("2027-05-03"))
      )
      clinic.ana.client.post_call(Server.answers.give(id, :mine, "The settlement"))
    })

    try_to_open_a_case([clinic.ben.client])
  })
}

test "a clash with a teammate's other case tells nothing to someone who isn't on it"
    with scenarios {
  set_time_limit(5m)
  two_worlds.run(play, worlds => {
    (clinic, di) = (staffed_clinic(), colleague("Di"))
    _ = clinic.open_due("Ortiz", "2027-03-20")
    _ = clinic.open_due("Baker", "2027-03-20")  // So the outsiders have a count that could go up.
    outsiders = [clinic.ana.client, clinic.ben.client]
    _ = worlds.secretly(owner: clinic.sam.client, outsiders: outsiders, () => {
      id = clinic.open("Nguyen", team_of(clinic.cy, di, clinic.sam))
      trial = Entry { title: "Trial", due: day("2027-03-20") }
      clinic.sam.client.post_call(Server.deadlines.add(id, trial))
    })

    try_to_open_a_case(outsiders)
  })
}

// `two_worlds` can't make up this call's arguments.
fn try_to_open_a_case(outsiders: [TestClient]) {
  team = Team { first_student: "a", second_student: "b", supervisor: "c" }
  opening = Server.manage.open(Setup { details: Details { title: "Ortiz" }, team })
  for outsider in outsiders {
    expect outsider.send(opening) fails e and e.kind is :forbidden | :signed_out
  }
}

// This is called for each of two teams, on one server.
fn set_up_users(name: Str) -> Customer {
  (first, second) = (colleague(name), colleague("with-{name}"))
  (lawyer, signed_out) = (colleague("over-{name}", :lawyer), colleague("old-{name}"))
  expect signed_out.client.post("/_calls/sign_out", "").status() == 204
  (director, leaver) = (signed_in("director"), colleague("left-{name}", :director))
  for role in reverse Role.all { director.send(Server.people.set_role(signed_out.id, role)) }
  setup = Setup { details: Details { title: "In re {name}" }, team: team_of(first, second, lawyer) }
  case_id = director.send(Server.manage.open(setup))
  first.says(case_id, :teammate(second.id), "Ask {name}")
  add_and_edit_deadline(first.client, case_id, name)
  follow_up(director, case_id, name)
  Customer {
    people: [first.client, lawyer.client],
    staff: [copy director],  // They may see every user's data.
    staff_only: ["/_calls/people/*", "/_calls/manage/*", "/_calls/board/*", "/_calls/follow_ups/*"],
    refused: [(signed_out.client, "/_calls/account/me")],
    leavers: [(leaver.client, director.new_call(Server.people.set_disabled(leaver.id, true)))],
  }
}

fn add_and_edit_deadline(client: TestClient, case_id: Str, name: Str) {
  entry = Entry { title: "Hearing for {name}", due: time.date(Moment.epoch()) }
  client.send(Server.deadlines.add(case_id, entry))
  id = copy client.send(Server.deadlines.list(case_id))[0].seen.id
  _ = client.send(Server.deadlines.update(case_id, id, Edit.of(entry, entry)))
}

// A form may list concerns that have since gone, so this sends one of every kind.
fn follow_up(director: TestClient, case_id: Str, name: Str) {
  date = day("2027-05-03")
  gone: List<Concern> = [:unanswered, :old_claim("a", "b"), :due_soon("c", date)]
  listed = director.send(Server.cases.review_of(case_id)).concerns.map(it => copy it.concern)
  director.send(Server.follow_ups.record(case_id, gone + listed, "Rang {name}", date))
}
