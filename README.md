# Whose Move Is It

A law clinic's case board. Each week, the two students and the lawyer on a case say whose move it is: their own, a teammate's or an outsider's. The app follows those answers, draws who is waiting on whom, and flags circles of waiting and people who don't know that they're being waited on. The director sees the stalled cases, with the nearest deadline first. NOTES.md has the rules.

## Starting it
    stet build
    ADMIN_EMAIL=you@example.com ADMIN_PASSWORD=… SMTP=log TZ=America/New_York tmp/main

Open http://127.0.0.1:8080 and sign in with those details, as the director. Invite two students under People, and then open a case, which you can supervise yourself. With `SMTP=log`, each invitation's link is printed instead of mailed.

## What's proved and what's tested
`stet prove --thorough` proves that no mutation or job can break these, and the server also checks them at each change:
- Nobody answers for someone else. An answer comes from someone on an open case, is dated when it's given, and is never edited or removed.
- Only a director opens or changes a case, or sets a name. No case is deleted.
- Only its team and a director change a case's deadlines, and only while it's open.

These are proved of the functions that work them out. Fetching the rows for those functions, and showing their results, is only tested.
- A case is moving exactly when the latest answer of someone on it claims the move and is less than a week old.
- Someone is flagged as in a circle exactly when following the current answers leads back to them. They're flagged as not knowing exactly when a current answer names them and they don't claim the move.
- A case's next deadline is the earliest that hasn't been met.
- The board leaves out no stalled case, and puts them in the order of their next deadlines.
- The function that opens a case for a user does so for a director and for its team, and for nobody else. The compiler checks that only two others look inside a case: the rules above, and the one that asks whether someone is due a reminder.

The rest is only tested, by `stet test --thorough --scripts`. That includes everything on the page, the mail, the accounts, which roles fit which seats, that an answer names only a teammate, and that no reply tells an outsider that a case exists. The tests also cover screens that are out of date, people acting at once, lost replies, crashes and restarts. They need Node 22.15 or later.

## Reading the code
- share/waiting.stet follows a team's answers, and src/model/ has the saved types and says which answers count.
- src/state.stet has the tables, src/rules.stet what every change has to follow, and src/access.stet who may see what. Most other files in src/ export what the page calls.
- site/src/ is the page, which starts in app.stet.

The page uses Stet's look, data tables, dialogs, menus, toasts, avatars and icons. It leaves the combobox, since a clinic has few enough people for a plain select. No part draws a diagram, so that's SVG of its own.

## Putting it online
Stet's pages are experimental, and `stet doc KNOWN.pages` lists their known bugs.

For a hosting service, run `stet release --verify --target x86_64-linux-gnu` and then `stet deploy docker`, which adds a Dockerfile and out/backup. Ship everything in out/, and give it these settings. `stet doc DEPLOY BACKUPS` has the rest.
- HOST=0.0.0.0 serves other machines, and PORT is 8080 by default. HOSTS lists the names that people call it by, separated by commas, such as clinic.example.edu. The server refuses any other, apart from an address or a local name such as localhost.
- STET_BEHIND_PROXY=https says that a proxy in front of it handles TLS. With no proxy, as on a local network, set it to `none`. Passwords and cookies then travel unencrypted.
- DATA is the folder that it saves in, which has to be on a disk that lasts. After the first start, set DATA_THERE=1, so that it won't start empty if that disk is missing. Back it up with `out/backup --from FOLDER --to NEW_FOLDER`, and never with cp.
- ADMIN_EMAIL and ADMIN_PASSWORD add a director. Use an address that's yours, since its mail can reset the password. Directors can demote or disable each other. If none can sign in, a new address adds another.
- TZ is the clinic's time zone, which decides when a deadline is overdue and when reminders are sent. Without it the server uses its machine's, which is often UTC.
- SMTP is the mail relay's HOST:PORT, and SMTP_LOGIN is user:password@HOST if it needs a login. MAIL_FROM is the sender's address, and SITE_URL is where a mail's links lead.
