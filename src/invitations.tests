// What becomes of a director's invitations when they stop being one.
import server/scenarios { anonymous, checkpoint, wait }
import ./account { email_of, mailed_code, signed_in }
import ./fixtures { colleague, staffed_clinic, team_of }
import ./main { play }
import ./model/case { Team }
import ./people { id_of, send_invitation, use_link }
import ./reset
import ./cases

with scenarios

fn link_works(code: Str) -> Bool {
  use_link(code) catch e {
    expect e.code == "bad-link"
    return false
  }

  true
}

// Asks for a password reset, once that isn't too soon, and tries any link that comes.
fn reset_works(name: Str) -> Bool {
  wait(11m)
  since = checkpoint()
  anonymous().send(Server.reset.send_link(email_of(name)))
  wait(1m)
  not since.outgoing_calls("MAIL {email_of(name)}").is_empty()
    and link_works(mailed_code(name, since))
}

test "a director's invitations end for good when they're disabled or demoted" {
  is_demoted = each(false, true)
  play(() => {
    (clinic, dee) = (staffed_clinic(), colleague("Dee", :director))
    (eves_link, flos_link) =
      (send_invitation(dee.client, "Eve", :director), send_invitation(dee.client, "Flo"))
    use_link(send_invitation(dee.client, "Gus"))
    (id, flo_id) = (clinic.open("Ortiz"), id_of(clinic.director, "Flo"))
    clinic.change_team(id, Team {
      ..team_of(clinic.ana, clinic.ben, clinic.sam),
      second_student: flo_id,
    })

    for is_back in [false, true] {
      if is_demoted {
        clinic.set_role(dee, if is_back { :director } else { :lawyer })
      } else {
        clinic.set_disabled(dee, not is_back)
      }

      expect not link_works(eves_link) and not link_works(flos_link)
      expect not reset_works("Eve") and not reset_works("Flo")
    }

    expect clinic.summary(id).team.second_student == flo_id
    expect signed_in("Gus").send(Server.account.me()).name == "Gus" and reset_works("Gus")

    new_link = send_invitation(clinic.director, "Flo")
    expect not link_works(flos_link) and link_works(new_link)
    expect signed_in("Flo").send(Server.cases.one(id)).my_seat == :second_student
    expect link_works(send_invitation(clinic.director, "Eve", :director))
  })
}
