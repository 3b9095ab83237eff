// What a team's answers add up to, in sentences.
import icons { Icon }
import locale
import /share/outsiders { Outsider }
import /share/seats { Seat }
import /share/waiting { Status }
import ../../src/summary { Summary }

// A finding is colored like the status that it's a sign of.
data Finding { kind: Status, text: Text }

pub view Findings(case: Summary) {
  <ul class="findings">
    for i, finding in findings(case) key i {
      <li class="with-icon tone-{finding.kind.name}">
        <StatusIcon status={finding.kind}/><span>{finding.text}</span>
      </li>
    }
  </ul>
}

pub view StatusBadge(case: Summary) {
  live status = case.stances.status()

  if case.is_open {
    <span class="badge toned tone-{@status.name}">
      if @status is :moving { {@status.label} } else { "Stalled · {@status.label}" }
    </span>
  } else {
    <span class="badge">"Closed"</span>
  }
}

view StatusIcon(status: Status) {
  match status {
    :circle => <Icon name={icons.refresh_cw}/>
    :unaware => <Icon name={icons.eye_off}/>
    :silent => <Icon name={icons.circle_dashed}/>
    :outside => <Icon name={icons.landmark}/>
    :moving => <Icon name={icons.circle_check}/>
  }
}

fn findings(case: Summary) -> List<Finding> {
  claims(case)
    + circle(case)
    + missed_handoffs(case)
    + outside_waits(case)
    + silences(case)
    + disabled_accounts(case)
}

fn claims(case: Summary) -> List<Finding> {
  about(case, case.stances.who_says(:mine), :moving, ("has", "have"), "the next move")
}

fn circle(case: Summary) -> List<Finding> {
  seats = Seat.all.filter(seat => case.stances.is_in_circle(seat))
  if seats.size < 3 {
    return about(case, seats, :circle, ("is", "are"), "waiting on each other")
  }

  is_in_order = case.stances.at(seats[0]) == :waits_on(seats[1])
  names = seats.map(seat => name_at(case, seat))
  (second, third) = if is_in_order { (names[1], names[2]) } else { (names[2], names[1]) }
  [
    Finding {
      kind: :circle,
      text: "{names[0]} is waiting on {second}, who is waiting on {third}, who is waiting on {names[0]}.",
    },
  ]
}

// This leaves out the waits that the circle's sentence already tells of.
fn missed_handoffs(case: Summary) -> List<Finding> {
  Seat.all.filter(seat => case.stances.is_unaware(seat)).flat_map(seat => {
    waiters = case.stances.who_says(:waits_on(seat)).filter(it => not case.stances.is_in_circle(it))
    reason = if case.stances.at(seat) is :silent {
      "hasn't checked in"
    } else {
      "thinks it's someone else's move"
    }

    about(case, waiters, :unaware, ("is", "are"), "waiting on {name_at(case, seat)}, who {reason}")
  })
}

fn outside_waits(case: Summary) -> List<Finding> {
  Outsider.all.flat_map(outsider => {
    waiters = Seat.all.filter(seat => outsider_at(case, seat) == outsider)
    about(case, waiters, :outside, ("is", "are"), "waiting on {outsider.phrase}")
  })
}

fn silences(case: Summary) -> List<Finding> {
  silent = case.stances.who_says(:silent).filter(seat => not case.stances.is_unaware(seat))
  about(case, silent, :silent, ("hasn't", "haven't"), "checked in")
}

fn disabled_accounts(case: Summary) -> List<Finding> {
  case.members
    .filter(member => member.is_disabled)
    .map(member => Finding { kind: :silent, text: "{member.name}'s account is disabled." })
}

// One sentence about these people, or none if there aren't any. `verb` is singular and then plural.
fn about(case: Summary, seats: [Seat], kind: Status, verb: (Str, Str), rest: Str) -> List<Finding> {
  if seats.is_empty() { return [] }
  [
    Finding {
      kind,
      text: "{names_at(case, seats)} {if seats.size == 1 { verb.0 } else { verb.1 }} {rest}.",
    },
  ]
}

pub fn name_at(case: Summary, seat: Seat) -> Text { case.members[Int(seat)].name }

pub fn names_at(case: Summary, seats: [Seat]) -> Text {
  locale.list(seats.map(seat => name_at(case, seat)))
}

// The outsider whom this person is currently waiting on, if any.
pub fn outsider_at(case: Summary, seat: Seat) -> Outsider? {
  some(:outsider(outsider)) = case.members[Int(seat)].latest?.move else return none
  if case.stances.at(seat) is :outside { outsider } else { none }
}
