import test_tabs { css, open_tab }
import server/scenarios { checkpoint, kill, start, wait }
import ./account
import ./colleagues { colleague, email_of, id_of, mailed_code, signed_in, use_link }
import ./fixtures { play_ortiz, staffed_clinic, team_of }
import ./main { play }
import ./model/case { Team }
import ./people
import ./answers

test "a director invites another, demotes them, and disables them" with scenarios, test_tabs {
  play(() => {
    (office, since) = (signed_in("director").open_tab("/account"), checkpoint())
    office.click("People")
    office.click("Invite someone")
    office.type("Their name", "ann")
    office.type("Their email", "ann@example.com")
    office.type("Their role", "Director")
    office.click("Invite")
    use_link(mailed_code("ann", since))

    ann = signed_in("ann")
    expect ann.send(Server.people.list()).size == 2
    office.click("Change ann@example.com")
    office.click("Make student")
    expect ann.send(Server.people.list()) fails e and e.kind is :forbidden
    office.click("Change ann@example.com")
    office.click("Disable")
    expect ann.send(Server.people.list()) fails e and e.kind is :signed_out
  })
}

test "only a director invites people, gives roles or disables an account" with scenarios {
  play(() => {
    (ann, bo) = (colleague("ann", each(:student, :lawyer)), colleague("bo"))
    inviting = Server.people.invite("cy", "cy@example.com", :student)
    expect ann.client.send(inviting) fails e and e.kind is :forbidden
    expect ann.client.send(Server.people.set_role(ann.id, :director)) fails e
      and e.kind is :forbidden
    expect ann.client.send(Server.people.set_disabled(bo.id, true)) fails e and e.kind is :forbidden
  })
}

test "a director can disable another, even the first, but not themselves" with scenarios {
  play(() => {
    (ann, first) = (colleague("ann", :director), signed_in("director"))
    ann.client.send(Server.people.set_disabled(id_of(ann.client, "director"), true))
    expect first.send(Server.people.list()) fails e and e.kind is :signed_out
    expect ann.client.send(Server.people.set_disabled(ann.id, true)) fails e
      and e.kind is :forbidden
  })
}

test "the list counts each person's open cases, and only the director can rename them"
    with scenarios, test_tabs {
  play(() => {
    clinic = staffed_clinic()
    clinic.close(clinic.open("Abbott"))
    _ = (clinic.open("Ortiz"), clinic.open("Diaz", team_of(clinic.cy, clinic.ben, clinic.sam)))
    office = clinic.director.open_tab("/people")

    // The rows are Ana, Ben, Cy, the director and Sam.
    expect office.texts(css("tbody td, tbody th")).chunks(6).map(cells => cells[3])
      == ["1", "2", "1", "0", "2"]
    office.click("Change ana@example.com")
    office.click("Rename")
    expect office.count(css("td dialog")) == 0  // There it would take the cell's alignment.
    office.type("Their name", "Ana Reyes")
    office.click("Save name")
    expect clinic.ana.client.send(Server.account.me()).name == "Ana Reyes"
    posing = Server.people.rename(clinic.ana.id, Edit.of("Ana Reyes", "Ben"))
    expect clinic.ana.client.send(posing) fails e and e.kind is :forbidden
  })
}

test "History and the board show someone's new name in what was said before"
    with scenarios, test_tabs {
  play_ortiz(ortiz => {
    (ana, ben, dan) = (ortiz.clinic.ana, ortiz.clinic.ben, ortiz.dan.client)
    ana.says(ortiz.id, :teammate(ben.id))
    ben.says(ortiz.id, :outsider(:court))
    _ = dan.send(Server.people.rename(ben.id, Edit.of("Ben", "Ben Wu")))
    expect dan.open_tab("/cases/{ortiz.id}").texts(css(".history div"))
      == ["Ben Wu: Waiting on the court", "Ana: Waiting on Ben Wu"]
    expect ortiz.row().has("Ben Wu is being waited on without knowing it.")
  })
}

test "a director can't answer under a teammate's name" with scenarios {
  play(() => {
    clinic = staffed_clinic()
    director = clinic.director_as_colleague()
    id = clinic.open("Ortiz", team_of(clinic.ana, clinic.ben, director))
    posing = Server.people.rename(director.id, Edit.of("Director", "Ana"))
    expect director.client.send(posing) fails e and e.kind is :invalid
    director.says(id, :mine)
    expect clinic.ben.client.send(Server.answers.history(id, 1)).entries[0] is :answer(given)
      and given.author == "Director"
  })
}

test "a name that's taken is refused in both forms, and nobody is invited"
    with scenarios, test_tabs {
  play(() => {
    clinic = staffed_clinic()
    (office, since) = (clinic.director.open_tab("/people"), checkpoint())
    refusal = "Someone else has that name. Add an initial to tell them apart."
    office.click("Invite someone")
    office.type("Their name", "ana ")
    office.type("Their email", "eve@example.com")
    office.click("Invite")
    wait(1m)
    expect office.is_visible(refusal) and since.outgoing_calls("MAIL").is_empty()
    expect clinic.director.send(Server.people.list()).size == 5
    office.click("Cancel")

    office.click("Change ben@example.com")
    office.click("Rename")
    office.type("Their name", "Ana")
    office.click("Save name")
    expect office.is_visible(refusal)
  })
}

test "someone keeps their own name when it's respelled, or when they're invited again"
    with scenarios {
  play(() => {
    director = signed_in("director")
    for _ in 0..2 {
      director.send(Server.people.invite("eve", "eve@example.com", :student))
    }

    respelling = Server.people.rename(id_of(director, "eve"), Edit.of("eve", "Eve"))
    expect director.send(respelling) == "Eve"
  })
}

test "a director who is added by a new ADMIN_EMAIL has a name of their own" with scenarios {
  play(() => {
    for name in ["dee", "eve"] {
      kill()
      start(["ADMIN_EMAIL={email_of(name)}"])
    }

    expect signed_in("eve").send(Server.people.list()).map(it => Text(it.name))
      == ["Director", "Director 2", "Director 3"]
  })
}

test "someone can be put on a case before they accept, and aren't withdrawn until they're off it"
    with scenarios {
  play(() => {
    clinic = staffed_clinic()
    clinic.director.send(Server.people.invite("Eve", "eve@example.com", :student))
    (eve_id, usual) = (id_of(clinic.director, "Eve"), team_of(clinic.ana, clinic.ben, clinic.sam))
    id = clinic.open("Ortiz", Team { ..usual, second_student: eve_id })
    clinic.ana.says(id, :teammate(eve_id))
    expect clinic.director.send(Server.people.withdraw(eve_id)) fails e
      and e.message.contains("They're on a case.")
    clinic.change_team(id, usual)
    clinic.director.send(Server.people.withdraw(eve_id))
    expect clinic.summary(id).members[0].latest?.teammate == "a former teammate"
  })
}

test "an invitation isn't withdrawn from someone who is on several cases, or only on a closed one"
    with scenarios {
  play(() => {
    clinic = staffed_clinic()
    clinic.director.send(Server.people.invite("Eve", "eve@example.com", :student))
    (eve_id, usual) = (id_of(clinic.director, "Eve"), team_of(clinic.ana, clinic.ben, clinic.sam))
    for title in ["Ortiz", "Wu"] {
      clinic.close(clinic.open(title, Team { ..usual, second_student: eve_id }))
      expect clinic.director.send(Server.people.withdraw(eve_id)) fails e
        and e.message.contains("They're on a case.")
    }
  })
}
