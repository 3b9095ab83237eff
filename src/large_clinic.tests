// The other scenes have a few rows of each kind, so they wouldn't notice a list that stops early.
// These have more than anyone would choose as the size of a page.
import calls { Seen }
import test_tabs { css }
import time
import server/scenarios { checkpoint, wait }
import ./answers
import ./cases
import ./colleagues { colleague }
import ./deadlines
import ./fixtures { Clinic, day, play_ortiz, staffed_clinic, team_of }
import ./main { play }
import ./model/deadline { Entry }
import ./people
import ./summary { Summary }

with scenarios, test_tabs

const many = 260

// This takes each number below `many` to a different one, in no order.
fn shuffled(number: Int) -> Int { (number * 37 + 101) % many }

// Cases are numbered from the oldest. Their titles sort in another order.
fn title_of(number: Int) -> Text { "Case {shuffled(number)}" }
fn is_closed(number: Int) -> Bool { number % 11 == 5 }
fn is_claimed(number: Int) -> Bool { number % 3 == 2 }

// Cases share these four deadlines, so nearly every one ties with its neighbor on the board.
table due_date(remainder: Int) -> Str? {
  0    => "2027-04-01"
  1    => none
  2    => "9999-12-31"
  3    => "1969-12-31"
  else => "2027-03-31"
}

// Ana, Ben and Sam are on every case. Where Sam claims the move, Ana is waiting on Ben.
fn crowded_clinic() -> Clinic {
  clinic = staffed_clinic()
  for number in 0..many {
    id = clinic.open(title_of(number))
    if due_date(number % 5) is some(date) { clinic.add_deadline(id, "Hearing", date) }
    if is_claimed(number) {
      clinic.sam.says(id, :mine)
      clinic.ana.says(id, :teammate(clinic.ben.id))
    }

    if is_closed(number) { clinic.close(id) }
  }

  clinic
}

// The open cases that fit, with the earliest deadline first, and then the oldest case.
fn titles_by_deadline(fits: fn(Int) -> Bool) -> List<Text> {
  var found = List<Text>()
  for remainder in [3, 4, 0, 2, 1] {
    for number in remainder..many by 5 {
      if not is_closed(number) and fits(number) { found.push(title_of(number)) }
    }
  }

  found
}

fn titles(listed: [Summary]) -> List<Text> { listed.map(case => Text(case.details.title)) }

test "the board has every stalled case, and of two that are due on one day the older is first" {
  set_time_limit(5m)
  play(() => {
    tab = crowded_clinic().director.open_tab("/board")
    expect tab.texts(css(".stalled h3")) == titles_by_deadline(number => not is_claimed(number))
    expect tab.texts(css(".flagged h3")) == titles_by_deadline(is_claimed)
    expect tab.texts(css(".stats dd"))[..2] == ["236", "158 of 236"]
    expect tab.count(css("#unaware a")) == 78
  })
}

test "a check-in, the list of cases and a person's caseload leave out no case" {
  set_time_limit(5m)
  play(() => {
    clinic = crowded_clinic()
    expect clinic.ben.client.open_tab("/check-in").texts(css("article h2"))
      == titles_by_deadline(_ => true)
    for reader in [clinic.director, clinic.ben.client] {
      expect titles(reader.send(Server.cases.list())) == List.filled_by(many, title_of)
    }

    everyone = clinic.director.send(Server.people.list())
    expect everyone.first_where(person => person.id == clinic.sam.id)?.open_cases == 236
  })
}

test "a warning counts every one of many clashes, and names those of the oldest cases" {
  set_time_limit(5m)
  play(() => {
    clinic = crowded_clinic()
    id = clinic.open("Ortiz", team_of(clinic.cy, colleague("Di"), clinic.sam))
    for date in ["1969-12-31", "9999-12-31"] { clinic.add_deadline(id, "Trial", date) }

    // Of the 52 cases that are due on the later day, five are closed.
    expect clinic.sam.client.open_tab("/cases/{id}").texts(css(".clashes p, .clashes ul li"))
      == [Text("Sam has 47 other deadlines that day")]
        + [2, 7, 12].map(number => Text("“Hearing” in {title_of(number)}"))
        + [Text("and 44 more")]
  })
}

test "each of a case's many deadlines is the next one in its turn" {
  set_time_limit(5m)
  play(() => {
    clinic = staffed_clinic()
    id = clinic.open("Ortiz")
    for number in 0..many {
      due = time.date(Clock.now() + 24h * shuffled(number))

      // Neither may add them all in a day.
      adder = if number % 2 == 0 { clinic.director } else { clinic.sam.client }
      adder.send(Server.deadlines.add(id, Entry { title: "Day {shuffled(number)}", due }))
    }

    listed = clinic.ana.client.send(Server.deadlines.list(id))
    expect listed.map(it => it.days_left) == List.filled_by(many, day => day)
    tab = clinic.ana.client.open_tab("/cases/{id}")
    expect tab.count(css(".deadline")) == many
    tab.close()
    for day, deadline in listed {
      expect clinic.summary(id).next_deadline?.entry.title == "Day {day}"
      student = if day % 2 == 0 { clinic.ana } else { clinic.ben }
      student.client.send(Server.deadlines.set_met(id, Seen.of(deadline.seen), true))
    }

    expect clinic.summary(id).next_deadline is none
  })
}

test "a claim is still found under many later answers" {
  set_time_limit(5m)
  play(() => {
    clinic = staffed_clinic()
    id = clinic.open("Ortiz")
    clinic.ben.says(id, :mine)
    for number in 1..=many {
      clinic.ana.says(id, :outsider(:court), "Call {number}")
      wait(30m)  // This keeps her just under a day's limit.
    }

    (case, history) = (clinic.summary(id), clinic.director.send(Server.answers.history(id, 1000)))
    expect case.stances.status() is :moving
    expect case.members[0].latest?.note == "Call {many}"
    expect history.entries.size == many + 1 and not history.has_more
    expect history.entries[many] is :answer(oldest) and case.last_claimed_at == oldest.given_at
  })
}

test "the newest of many people is listed, and is reminded of the newest of their many cases" {
  set_time_limit(5m)
  play(() => {
    clinic = staffed_clinic()
    for number in 0..many {
      clinic.director.send(
        Server.people.invite("Student {number}", "student{number}@example.com", :student)
      )
    }

    wait(1h)
    zoe = colleague("Zoe")
    expect clinic.director.send(Server.people.list()).size == many + 6

    team = team_of(clinic.ana, zoe, clinic.sam)
    for number in 0..many { zoe.says(clinic.open(title_of(number), team), :mine) }
    _ = clinic.open("Unanswered", team)
    since = checkpoint()
    wait(24h)
    expect since.outgoing_calls("MAIL zoe@example.com").size == 1
  })
}

test "one student can't go on adding answers, and mailing a teammate with each" {
  set_time_limit(5m)
  play(() => {
    clinic = staffed_clinic()
    (id, other_id, since) = (clinic.open("Ortiz"), clinic.open("Wu"), checkpoint())
    for _ in 0..25 {
      clinic.ana.says(id, :mine)
      clinic.ana.says(id, :teammate(clinic.ben.id))
      wait(1s)
    }

    expect clinic.ana.says(id, :mine) fails e
      and e.message == "You've answered 50 times on this case today. Try again tomorrow."
    expect since.outgoing_calls("MAIL ben@example.com").size == 25

    clinic.ana.says(other_id, :mine)
    clinic.ben.says(id, :mine)
    wait(24h)
    clinic.ana.says(id, :mine)
  })
}

test "one student can't go on adding deadlines" {
  set_time_limit(5m)
  play(() => {
    clinic = staffed_clinic()
    (id, other_id, ana) = (clinic.open("Ortiz"), clinic.open("Wu"), clinic.ana.client)
    entry = Entry { title: "Hearing", due: time.date(Clock.now()) }
    for _day in 0..5 {
      for _ in 0..200 { ana.send(Server.deadlines.add(id, entry)) }
      wait(24h)
    }

    expect ana.send(Server.deadlines.add(id, entry)) fails e
      and e.message == "A case can have 1,000 deadlines. Remove one that has been met."
    ana.send(Server.deadlines.add(other_id, entry))

    listed = ana.send(Server.deadlines.list(id))
    ana.send(Server.deadlines.set_met(id, Seen.of(listed[0].seen), true))
    ana.send(Server.deadlines.remove(id, Seen.of(listed[1].seen)))
    ana.send(Server.deadlines.add(id, entry))
  })
}

test "a follow-up covers each of many overdue deadlines, and a long run goes back to its start" {
  set_time_limit(5m)
  play_ortiz(ortiz => {
    (clinic, id) = (ortiz.clinic, ortiz.id)
    for number in 0..many {
      student = if number % 2 == 0 { clinic.ana } else { clinic.ben }
      student.client.send(Server.deadlines.add(id, Entry {
        title: "Reply",
        due: day("2027-02-01"),
      }))

      clinic.sam.says(id, :mine)
      wait(30m)
    }

    expect ortiz.age_of(clinic.sam) == 5 and ortiz.review().concerns.size == many
    ortiz.follow_up("2027-05-03")
    expect ortiz.row() == ["flagged", "Followed up"]
    clinic.add_deadline(id, "Reply", "2027-02-01")
    expect ortiz.row().size == 3
  })
}
