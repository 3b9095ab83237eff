// Draws a team as a triangle, with an arrow from each person to whoever they're waiting on.
import /share/outsiders { Outsider }
import /share/seats { Seat }
import /share/waiting { Stances, Status }
import ../../src/summary { Summary }
import ./findings { name_at, outsider_at }

data Point { x: F64, y: F64 }

table center(seat: Seat) -> Point {
  :first_student  => Point { x: 115.0, y: 200.0 }
  :second_student => Point { x: 285.0, y: 200.0 }
  :supervisor     => Point { x: 200.0, y: 75.0 }
}

table outsider_center(seat: Seat) -> Point {
  :first_student  => Point { x: 58.0, y: 121.0 }
  :second_student => Point { x: 342.0, y: 121.0 }
  :supervisor     => Point { x: 342.0, y: 75.0 }
}

// A small one is for a list, and leaves out the names and the outsiders.
pub view Diagram(case: Summary, is_small: Bool = false) {
  <svg
    class="diagram"
    class.thumbnail={is_small}
    viewBox={if is_small { "65 40 270 195" } else { "0 0 400 275" }}
    role="img"
    aria-label={Seat.all.map(seat => describe(case, seat)).join(" ")}
  >
    for seat in Seat.all {
      if case.stances.at(seat) is :waits_on(other) {
        <Arrow
          from={center(seat)}
          to={center(other)}
          kind={arrow_kind(case.stances, seat, other)}
          is_curved={case.stances.at(other) == :waits_on(seat)}
        />
      }
      if outsider_at(case, seat) is some(outsider) {
        <OutwardArrow seat={seat}/>
        if not is_small {
          <OutsiderTag at={outsider_center(seat)} outsider={outsider}/>
        }
      }
      <Person case={case} seat={seat} has_caption={not is_small}/>
    }
  </svg>
}

fn describe(case: Summary, seat: Seat) -> Text {
  name = name_at(case, seat)
  match case.stances.at(seat) {
    :silent => "{name} has no current answer."
    :mine => "{name} has the move."
    :waits_on(other) => "{name} waits on {name_at(case, other)}."
    :outside => "{name} waits on {outsider_at(case, seat)?.phrase else "an outsider"}."
  }
}

fn arrow_kind(stances: Stances, from: Seat, to: Seat) -> Status {
  if stances.is_in_circle(from) {
    :circle
  } else if stances.is_unaware(to) {
    :unaware
  } else {
    :moving
  }
}

// The color of a person's disk, and the words under their name.
fn appearance(stances: Stances, seat: Seat) -> (Status, Text) {
  if stances.is_in_circle(seat) { return (:circle, "in a circle") }
  if stances.is_unaware(seat) { return (:unaware, "doesn't know") }
  match stances.at(seat) {
    :mine => (:moving, "has the move")
    :silent => (:silent, "no answer")
    else => (:outside, "waiting")
  }
}

view Person(case: Summary, seat: Seat, has_caption: Bool) {
  Point { x, y } = center(seat)
  (kind, caption) = appearance(case.stances, seat)
  name = name_at(case, seat)
  name_y = if seat is :supervisor { y - 56.0 } else { y + 49.0 }

  <g class="person tone-{kind.name}">
    <circle cx={x} cy={y} r="28"/>
    <text class="initials" x={x} y={y}>{initials(name)}</text>
    if has_caption {
      <text class="name" x={x} y={name_y}>{shortened(name)}</text>
      <text class="caption" x={x} y={name_y + 18.0}>{caption}</text>
    }
  </g>
}

view OutwardArrow(seat: Seat) {
  // The supervisor's arrow meets the end of its tag, and a student's meets the side.
  end_gap = if seat is :supervisor { 61.0 } else { 24.0 }

  <Arrow from={center(seat)} to={outsider_center(seat)} kind={:outside} end_gap={end_gap}/>
}

view OutsiderTag(at: Point, outsider: Outsider) {
  <g class="outsider tone-outside">
    <rect x={at.x - 55.0} y={at.y - 15.0} width="110" height="30" rx="6"/>
    <text x={at.x} y={at.y}>{outsider.label}</text>
  </g>
}

// This is drawn along the x axis, and then turned to face `to`. Two curved arrows between the same
// people bend away from each other.
view Arrow(from: Point, to: Point, kind: Status, is_curved: Bool = false, end_gap: F64 = 36.0) {
  (dx, dy) = (to.x - from.x, to.y - from.y)
  tip = ((dx * dx + dy * dy).sqrt() - end_gap).round()
  (side, bend, head_angle) = if is_curved { (-9, -27, 20) } else { (0, 0, 0) }

  <g
    class="arrow tone-{kind.name}"
    transform="translate({from.x} {from.y}) rotate({dy.atan2(dx).to_degrees().round()})"
  >
    <path d="M 35 {side} Q {(35.0 + tip) / 2.0} {bend} {tip} {side}"/>
    <path d="M -9 -6 L 0 0 L -9 6" transform="translate({tip} {side}) rotate({head_angle})"/>
  </g>
}

fn initials(name: Str) -> Text {
  letters = name.trim().split(' ').list().map(word => first_chars(word, 1))
  if letters.size > 2 { letters[0] + letters[letters.size - 1] } else { letters.join("") }
}

// Text in an SVG doesn't wrap, so a long name would run into its neighbor's.
fn shortened(name: Str) -> Text {
  if name.char_count() > 18 { "{first_chars(name, 17)}…" } else { name }
}

fn first_chars(text: Str, count: Int) -> Text {
  var start = ""
  for char in text.chars {
    if start.char_count() < count { start.push_char(char) }
  }

  start
}

expect initials(" Élodie  van Dam") == "ÉD" and initials("Ana") == "A"
expect shortened("Maximiliana Oyelaran-Whitfield") == "Maximiliana Oyela…"
