// The clinic's calendar, which a deadline or a follow-up goes by, wherever its reader is.
import time
import server/backend { ServerZone }

pub fn today(now: Moment, zone: ServerZone) -> time.Date { zone.to_local(now).date }

pub fn days_until(day: time.Date, now: Moment, zone: ServerZone) -> Int {
  time.days_between(today(now, zone), day)
}
