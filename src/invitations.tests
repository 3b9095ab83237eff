// When an invitation ends, and what People says of it.
import test_tabs { BrowserTab, css, open_tab }
import server/scenarios { anonymous, checkpoint, set_peer, start, wait }
import ./account
import ./colleagues {
  colleague, email_of, id_of, mailed_code, mailed_codes, person_of, send_invitation, signed_in,
  use_link,
}
import ./fixtures { play_ortiz, race, staffed_clinic, team_of }
import ./main { play }
import ./model/case { Team }
import ./people { Person }
import ./reset
import ./cases

with scenarios

fn link_works(code: Str) -> Bool {
  use_link(code) catch e {
    expect e.code == "bad-link"
    return false
  }

  true
}

fn listed(name: Str) -> Person { person_of(signed_in("director"), name) }

// This waits until it isn't too soon to ask, and then for the mail.
fn ask_reset(name: Str) {
  wait(11m)
  anonymous().send(Server.reset.send_link(email_of(name)))
  wait(1m)
}

fn reset_works(name: Str) -> Bool {
  since = checkpoint()
  ask_reset(name)
  mailed_codes(name, since).any(link_works)
}

test "a director's invitations end for good when they're disabled or demoted" {
  is_demoted = each(false, true)
  play(() => {
    (clinic, dee) = (staffed_clinic(), colleague("Dee", :director))
    (eves_link, flos_link) =
      (send_invitation(dee.client, "Eve", :director), send_invitation(dee.client, "Flo"))
    use_link(send_invitation(dee.client, "Gus"))
    (id, flo_id) = (clinic.open("Ortiz"), id_of(clinic.director, "Flo"))
    clinic.change_team(id, Team {
      ..team_of(clinic.ana, clinic.ben, clinic.sam),
      second_student: flo_id,
    })

    for is_back in [false, true] {
      if is_demoted {
        clinic.set_role(dee, if is_back { :director } else { :lawyer })
      } else {
        clinic.set_disabled(dee, not is_back)
      }

      expect not link_works(eves_link) and not link_works(flos_link)
      expect not reset_works("Eve") and not reset_works("Flo")
    }

    expect clinic.summary(id).team.second_student == flo_id
    expect signed_in("Gus").send(Server.account.me()).name == "Gus" and reset_works("Gus")

    new_link = send_invitation(clinic.director, "Flo")
    expect not link_works(flos_link) and link_works(new_link)
    expect signed_in("Flo").send(Server.cases.one(id)).my_seat == :second_student
    expect link_works(send_invitation(clinic.director, "Eve", :director))
  })
}

// Dan is the first director, and Dee is another.
type Step =
  | dan_invites
  | dee_invites
  | toggle_dee_disabled
  | toggle_dee_demoted
  | toggle_eve_disabled
  | ask_reset

test "someone can join exactly if whoever last invited them has been an enabled director ever since" {
  set_time_limit(5m)
  steps = [Step.dee_invites, each(Step.all), each(Step.all), each(Step.all)]
  play(() => {
    (dan, dee_id, since) = (signed_in("director"), colleague("Dee", :director).id, checkpoint())
    var is_disabled = false, is_demoted = false, is_eve_disabled = false
    var is_from_dee = false, may_join = false
    for step in steps {
      match step {
        :dan_invites | :dee_invites => {
          if is_eve_disabled or (step is :dee_invites and (is_disabled or is_demoted)) { continue }
          is_from_dee = step is :dee_invites
          may_join = true
          _ = send_invitation(if is_from_dee { signed_in("Dee") } else { dan }, "Eve", :director)
        }
        :toggle_dee_disabled => {
          is_disabled = not is_disabled
          dan.send(Server.people.set_disabled(dee_id, is_disabled))
        }
        :toggle_dee_demoted => {
          is_demoted = not is_demoted
          dan.send(Server.people.set_role(dee_id, if is_demoted { :student } else { :director }))
        }
        :toggle_eve_disabled => {
          is_eve_disabled = not is_eve_disabled
          may_join = false  // Disabling someone ends their own invitation too.
          dan.send(Server.people.set_disabled(id_of(dan, "Eve"), is_eve_disabled))
        }
        :ask_reset => ask_reset("Eve")
      }

      if is_from_dee and (is_disabled or is_demoted) { may_join = false }
    }

    dan.send(Server.people.set_disabled(id_of(dan, "Eve"), false))
    ask_reset("Eve")
    expect mailed_codes("Eve", since).count(link_works) == if may_join { 1 } else { 0 }
  })
}

test "an invitation ends even if its mail hasn't gone out yet" with test_tabs {
  play(() => {
    (clinic, dee, since) = (staffed_clinic(), colleague("Dee", :director), checkpoint())
    set_peer("smtp", :down)
    dee.client.send(Server.people.invite("Eve", email_of("Eve"), :director))
    clinic.set_disabled(dee, true)
    set_peer("smtp", :ok)
    wait(2h)
    (late_link, tab) = (mailed_code("Eve", since), open_tab("/"))
    tab.visit("/reset#{late_link}")
    tab.type("Password", "a-password")
    tab.click("Set password")
    expect tab.is_visible("This invitation has ended. Ask a director to invite you again.")
    expect anonymous().send(Server.account.sign_in(email_of("Eve"), "a-password")) fails _
    expect not reset_works("Eve")

    new_link = send_invitation(clinic.director, "Eve")
    expect not mailed_codes("Eve", since).filter(code => code != new_link).any(link_works)
    expect link_works(new_link)
  })
}

test "an invitation that an earlier release sent isn't ended, since it could be anyone's" {
  play(() => {
    (clinic, dee, since) = (staffed_clinic(), colleague("Dee", :director), checkpoint())
    start(["WAS_INVITED={email_of("Eve")}"])
    link = mailed_code("Eve", since)
    clinic.set_disabled(dee, true)
    expect link_works(link)
  })
}

test "an invitation that's sent just as its director is disabled or demoted never works" {
  is_demoted = each(false, true)
  play(() => {
    (clinic, dee, since) = (staffed_clinic(), colleague("Dee", :director), checkpoint())
    racers = [
      dee.client.new_call(Server.people.invite("Eve", email_of("Eve"), :director)),
      if is_demoted {
        clinic.director.new_call(Server.people.set_role(dee.id, :lawyer))
      } else {
        clinic.director.new_call(Server.people.set_disabled(dee.id, true))
      },
    ]

    _ = race(racers)
    ask_reset("Eve")
    expect not mailed_codes("Eve", since).any(link_works)
  })
}

test "People shows whose invitation has ended, and invites them again" with test_tabs {
  play(() => {
    (dan, dee) = (signed_in("director"), colleague("Dee", :director))
    _ = (send_invitation(dee.client, "Eve", :lawyer), send_invitation(dan, "Flo"))
    use_link(send_invitation(dee.client, "Gus"))
    office = dan.open_tab("/people")
    office.click("Change dee@example.com")
    office.click("Disable")

    // The rows are Dee, the director, Eve, Flo and Gus.
    cells = css("tbody td, tbody th")
    expect office.texts(cells).chunks(6).map(row => row[4])
      == ["Disabled", "Active", "Invitation ended", "Invited", "Active"]

    since = checkpoint()
    office.click("Change eve@example.com")
    office.click("Invite again")
    office.click("Invite")
    expect office.texts(cells).chunks(6).map(row => row[1..5].join(" "))[2]
      == "eve@example.com Lawyer 0 Invited"
    expect link_works(mailed_code("Eve", since))
  })
}

// ## Withdrawing one, and inviting an address twice

fn people_on(office: BrowserTab) -> List<Text> {
  wait(1m)
  office.texts(css("tbody td, tbody th")).chunks(6).map(row => row[1])
}

const used_link = "This link has been used or has expired."

test "a withdrawn invitation's link is refused, and its name and address are free again"
    with test_tabs {
  play_ortiz(ortiz => {
    office = ortiz.dan.client.open_tab("/people")
    others = people_on(office)
    link = send_invitation(ortiz.dan.client, "Eve")
    expect people_on(office).has(email_of("Eve"))
    for label in ["Change eve@example.com", "Withdraw invitation"] { office.click(label) }
    expect people_on(office) == others
    expect use_link(link) fails e and e.message == used_link

    use_link(send_invitation(ortiz.dan.client, "Eve", :lawyer))
    expect signed_in("Eve").send(Server.account.me()).name == "Eve"
    expect listed("Eve").role is :lawyer
  })
}

test "inviting an address again renames its holder, until they've accepted" with test_tabs {
  play_ortiz(ortiz => {
    (dan, address) = (ortiz.dan.client, email_of("Flo"))
    first_link = send_invitation(dan, "Flo")
    since = checkpoint()
    dan.send(Server.people.invite("Gus", address, :student))
    second_link = mailed_code("Flo", since)
    office = dan.open_tab("/people")
    expect office.has_text(css("tbody"), "Gus") and not office.has_text(css("tbody"), "Flo")
    expect not link_works(first_link) and link_works(second_link)

    expect dan.send(Server.people.invite("Hal", address, :director)) fails e
      and e.message == "That name or email address already has an account."
    expect listed("Flo").name == "Gus" and listed("Flo").role is :student
  })
}

// ## What People says

// What the person's row says of their account, and then "Invite again" if their menu offers that.
fn row_of(office: BrowserTab, name: Str) -> List<Text> {
  wait(1m)
  rows = office.texts(css("tbody td, tbody th")).chunks(6)
  cells = rows.first_where(row => row[1] == email_of(name)) else panic("not listed")
  office.click("Change {email_of(name)}")
  offers = office.texts(css("[role=menuitem]", text: "Invite again"))
  office.press("escape")
  [cells[4]] + offers
}

const invited: List<Text> = ["Invited", "Invite again"]
const active: List<Text> = ["Active"]
const ended: List<Text> = ["Invitation ended", "Invite again"]

test "People says when an invitation's week has run out, and a new one starts afresh"
    with test_tabs {
  play_ortiz(ortiz => {
    link = send_invitation(ortiz.dan.client, "Eve")
    ortiz.wait_until("03-08T08:54")
    office = ortiz.dan.client.open_tab("/people")
    before = row_of(office, "Eve")
    wait(9m)
    expect not link_works(link) and row_of(office, "Eve") == ended
    expect before == invited

    since = checkpoint()
    for label in ["Change eve@example.com", "Invite again", "Invite"] { office.click(label) }
    expect row_of(office, "Eve") == invited
    expect link_works(mailed_code("Eve", since)) and row_of(office, "Eve") == active
    office.close()
    wait(169h)
    expect row_of(ortiz.dan.client.open_tab("/people"), "Eve") == active and reset_works("Eve")
  })
}

test "People says that disabling someone ended their invitation, unless they'd accepted it"
    with test_tabs {
  play_ortiz(ortiz => {
    _ = send_invitation(ortiz.dan.client, "Eve")
    office = ortiz.dan.client.open_tab("/people")
    for (name, afterwards) in [("Eve", ended), ("Ben", active)] {
      for label in ["Change {email_of(name)}", "Disable"] { office.click(label) }
      expect row_of(office, name) == ["Disabled"]
      for label in ["Change {email_of(name)}", "Enable"] { office.click(label) }
      expect row_of(office, name) == afterwards
    }

    expect reset_works("Ben")
  })
}

test "disabling someone ends their invitation even if its mail hasn't gone out yet" {
  play(() => {
    (dan, since) = (signed_in("director"), checkpoint())
    set_peer("smtp", :down)
    dan.send(Server.people.invite("Eve", email_of("Eve"), :director))
    wait(30m)
    for is_disabled in [true, false] {
      dan.send(Server.people.set_disabled(id_of(dan, "Eve"), is_disabled))
    }

    set_peer("smtp", :ok)
    wait(2h)
    expect not link_works(mailed_code("Eve", since)) and listed("Eve").has_invitation_ended
  })
}

test "an invitation's week is 168 hours from the latest one" {
  play(() => {
    for _ in 0..2 {
      signed_in("director").send(Server.people.invite("Eve", email_of("Eve"), :student))
      wait(168h - 1s)
      expect not listed("Eve").has_invitation_ended
    }

    wait(1s)
    expect listed("Eve").has_invitation_ended
  })
}

test "an earlier release's invitation stays Invited, unless its holder is known to have been disabled"
    with test_tabs {
  play(() => {
    start(["WAS_INVITED={email_of("Eve")}", "WAS_INVITED_AND_DISABLED={email_of("Flo")}"])
    wait(169h)
    dan = signed_in("director")
    office = dan.open_tab("/people")
    for name in ["Eve", "Flo"] {
      dan.send(Server.people.set_disabled(id_of(dan, name), false))
    }

    expect row_of(office, "Eve") == invited and row_of(office, "Flo") == ended
    for is_disabled in [true, false] {
      dan.send(Server.people.set_disabled(id_of(dan, "Eve"), is_disabled))
    }

    expect row_of(office, "Eve") == ended
    expect link_works(send_invitation(dan, "Eve")) and row_of(office, "Eve") == active
  })
}

type Event =
  | step(Step)
  | enable_eve
  | change_eves_role
  | three_days
  | nearly_a_week
  | toggle_relay
  | restart

type Events = List<Event> where it.size <= 8

// This has no rule of its own about what ends an invitation. It tries every link that Eve can get.
test "whatever has happened, People lists someone as invited exactly if they can join" (
  events: Events,
) {
  set_time_limit(5m)
  play(() => {
    (dee_id, since) = (colleague("Dee", :director).id, checkpoint())
    _ = send_invitation(signed_in("Dee"), "Eve")
    var is_relay_up = true
    for event in events {
      (dan, dee, eve) = (signed_in("director"), listed("Dee"), listed("Eve"))
      inviting = Server.people.invite("Eve", eve.email, :student)
      match event {
        :step(:dan_invites) => if not eve.is_disabled { dan.send(inviting) }
        :step(:dee_invites) => if not eve.is_disabled
            and not dee.is_disabled
            and dee.role is :director {
          signed_in("Dee").send(inviting)
        }
        :step(:toggle_dee_disabled) =>
          dan.send(Server.people.set_disabled(dee_id, not dee.is_disabled))
        :step(:toggle_dee_demoted) => dan.send(
          Server.people.set_role(dee_id, if dee.role is :director { :lawyer } else { :director })
        )
        :step(:toggle_eve_disabled) =>
          dan.send(Server.people.set_disabled(eve.id, not eve.is_disabled))
        :step(:ask_reset) => ask_reset("Eve")
        :enable_eve => dan.send(Server.people.set_disabled(eve.id, false))
        :change_eves_role => dan.send(
          Server.people.set_role(eve.id, if eve.role is :student { :director } else { :student })
        )
        :three_days => wait(72h)
        :nearly_a_week => wait(165h)
        :toggle_relay => {
          is_relay_up = not is_relay_up
          set_peer("smtp", if is_relay_up { :ok } else { :down }, optional: true)
        }
        :restart => start([])
      }
    }

    set_peer("smtp", :ok)
    wait(2h)
    ask_reset("Eve")
    eve = listed("Eve")
    expect mailed_codes("Eve", since).any(link_works)
      == not (eve.is_disabled or eve.has_invitation_ended)
  })
}
