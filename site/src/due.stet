// When a deadline falls, and how soon that is.
import icons { Icon }
import locale
import time
import ../../src/summary { ShownDeadline }

pub table how_soon(days_left: Int) -> Text {
  ..=-1 => "{(-days_left).with_noun("day", "days")} overdue"
  0     => "today"
  1     => "tomorrow"
  else  => "in {days_left} days"
}

expect [-1, 0, 1, 2].map(how_soon) == ["1 day overdue", "today", "tomorrow", "in 2 days"]

pub view HowSoon(days_left: Int) {
  <span class.danger={days_left <= 2} class.warning={2 < days_left <= 7}>
    {how_soon(days_left)}
  </span>
}

pub view DueDate(due: time.Date, days_left: Int) {
  "{locale.date(due)} · " <HowSoon days_left={days_left}/>
}

// `is_coming` marks the deadline that's named beside an overdue one.
pub view DeadlineLine(deadline: ShownDeadline, is_coming: Bool = false) {
  <p class="with-icon" class.coming={is_coming}>
    <Icon name={icons.calendar}/>
    <span>
      if is_coming { <strong>"Coming up: "</strong> }
      "{deadline.entry.title} · " <DueDate due={deadline.entry.due} days_left={deadline.days_left}/>
    </span>
  </p>
}
