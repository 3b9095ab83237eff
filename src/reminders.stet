// Mail that brings people back to their check-in. It names no case, client or teammate, since a
// mailbox is outside the clinic's control.
import error
import json { Json }
import logging
import smtp
import server/backend { ServerZone }
import server/jobs
import server/mail
import server/saved_state { Tx }
import ./access
import ./account_mail
import ./mail_settings { Mailer }
import ./state { database, State }

pub table Reminder | subject: Str                   | text: Str {
  waited_on        | "A teammate is waiting on you" | "A teammate thinks that the next move on one of your cases is yours."
  answer_due       | "Whose move is it?"            | "Your weekly answer is due on at least one of your cases."
}

Reminder is Json

data Letter { person_id: Text, reminder: Reminder }

Letter is Json { is_saved = true }

data Outbox {}

Outbox is jobs.Queue {
  name = "reminders"
  Value = Letter
}

// Every reminder leads to the same screen, so one that hasn't been sent yet is enough.
pub fn remind(edit tx: Tx, person_id: Str, reminder: Reminder) {
  outbox = Outbox {}
  if outbox.count_for(tx, person_id) == 0 {
    outbox.add(edit tx, person_id, Letter { person_id, reminder })
  }
}

// This runs until the server stops.
pub fn remind_each_morning() {
  zone = backend.server_zone() catch e {
    logging.warn("nobody will be reminded to check in: {e}")
    return
  }

  jobs.daily(
    database,
    "morning-reminders",
    zone,
    (db, tx) => remind_those_due(db, edit tx, zone),
    hour: 8,
  )
}

const friday = 5

fn remind_those_due(db: State, edit tx: Tx, zone: ServerZone) {
  if zone.to_local(tx.now).date.weekday() > friday { return }
  for id in db.names.all().keys() {
    if access.has_answer_due(db, id, tx.now) { remind(edit tx, id, :answer_due) }
  }
}

// This runs until the server stops. `account_mail.send_links` logs what's wrong with the settings.
pub fn send_queued() {
  (mailer, site_url) = account_mail.read_settings() catch _ { return }
  Outbox {}.run_calls(database, :one_peer, job => send(mailer, site_url, job))
}

fn send(mailer: Mailer, site_url: Href, job: jobs.Job<Letter>) {
  Letter { person_id, reminder } = job.value
  member = database.members().get(person_id) else return
  if member.disabled or member.invited { return }

  address =
    smtp.Address.parse_international(member.name) else fail jobs.give_up(error.other("bad address"))
  link: Href = "{site_url}/check-in"
  message = smtp.Mail {
    sender: smtp.Mailbox { name: "Whose Move Is It", address: mailer.sender },
    to: [smtp.Mailbox { name: "", address }],
    subject: reminder.subject,
    text: "{reminder.text}\n\n{link}\n",
  }

  jobs.require_sent(mail.try_send_smtp(mailer.relay, job.idempotency_key, message))
}
