# Whose Move Is It

This is a case board for a law clinic. It finds the cases on which everyone is waiting on someone else.

Each week, the two students and the lawyer on a case say whose move it is: their own, a teammate's or an outsider's, such as the court's. A case is *moving* while someone claims the move, and is otherwise *stalled*. The app follows the answers, and flags circles of waiting and people who don't know that they're being waited on.

The director's board lists the stalled cases, with the nearest deadline first, and says which cases need attention. The director can record a follow-up, which quiets a case until a chosen date or a new concern. A case's page also warns when someone on it has a deadline on another case that same day. NOTES.md has the exact rules.

## Trying it
Run this in the project's folder. It builds the server, and starts it with its data in a new, empty folder.

    stet build
    DATA="$(mktemp -d)" ADMIN_EMAIL=dan@example.com ADMIN_PASSWORD=try-the-clinic SMTP=log TZ=America/New_York tmp/main

1. Open http://127.0.0.1:8080, and sign in as `dan@example.com` with the password `try-the-clinic`. You're now the director.
2. On People, press "Invite someone", and invite Ana at `ana@example.com` as a student. Do the same for Ben at `ben@example.com`. The server prints each mail, with its link, and doesn't send it.
3. On Board, press "New case", and name it Ortiz. Choose Ana and Ben as its students and Director as its supervising lawyer, and press "Open the case".
4. Open the link that was printed for Ana, and set her password to `try-the-clinic` too. Press "Sign in with it", and sign in as `ana@example.com`. At her check-in, choose Ben, and press "Save answer".
5. Do the same with Ben's link, but sign in as `ben@example.com` and choose Ana.
6. Choose "Sign out" in the account menu, and sign in as `dan@example.com` again.

The board now marks Ortiz "Stalled · Circle of waiting", and says "Ana and Ben are waiting on each other." Press Ctrl-C to stop the server. For a real clinic, see "Putting it online" below.

## Limits
- **Quitting the browser signs nobody out.** A session lasts for 30 days, so at a shared computer, choose "Sign out" in the account menu.
- The page stores nothing that's typed, and asks the browser not to. That has been tried only in Chromium, and another browser or an extension may ignore it. The browser can still keep sign-in details and the addresses of the pages that were visited, which have a case's id but not its name. The app has no say over the clipboard, a spelling checker, printouts, or memory that the computer writes to its disk. Nor can it erase what a browser kept under an earlier release, so clear the browsing data, with form entries and saved tabs, on each shared computer.
- Earlier releases didn't record when an invitation was sent, or that disabling its holder had ended it. So People can go on saying "Invited" of someone whose week has run out, or who was disabled and enabled before the upgrade. "Invite again" puts that right. The earliest releases recorded no sender either, so such an invitation outlives its director's leaving. After an upgrade, send each unaccepted one again, or withdraw it.
- A director is trusted with names and invitations, and so could pose as someone. Two names can look the same, as when one has a look-alike letter or a blank Braille pattern.
- A warning that someone is double-booked goes only by the cases that its reader can see. So a student isn't told that their lawyer is due elsewhere that day, unless they're on that case too.
- An answer that was dated by a fast clock may count once its date arrives. A follow-up that was recorded under one holds until its date, even if that's now over 90 days off, unless a newer one replaces it. Such a clock can also lose a later morning's reminders.
- A follow-up goes on covering someone who was already waited on without knowing it, even in a new circle or handoff.
- A moving case's deadline that's due today doesn't put the case on the board.
- A deadline that has been met stays met when it's moved, so after an adjournment, choose "Not met".
- A claim's age goes by its exact note, so even an extra space starts it afresh. "Claim the move" gives no note, while "Still true" keeps it.
- Someone who has claimed the move isn't mailed or alerted about a later wait on them.
- A click outside the follow-up form closes it, and loses its note.
- Inviting an address that's already invited renames that person, with no warning.

## What's proved and what's tested
`stet prove --thorough` proves rules about what the server saves and sends, however much data it has. These are the main ones, and the claims in the code give the rest.
- **Who sees a case.** Its team and the directors can read it, and nobody else can. In the ten calls that src/privacy.stet lists, anyone else is refused just as if it didn't exist. That says nothing of how long the refusal takes.
- **Who changes what.** Nobody answers for someone else. Only a director opens or changes a case, sets a name or records a follow-up. Only its team and the directors change a case's deadlines, and each change gets a true record. No answer, follow-up or record is ever edited or removed.
- **Which cases are stalled.** The board is sent every open case, in the order of their next deadlines. A case is moving exactly when someone on it has a current answer that claims the move.
- **Who is waiting.** Someone is in a circle exactly when following the current answers leads back to them. They don't know that they're waited on exactly when a current answer names them and they don't claim the move.
- **When an answer stops counting.** None counts for longer than a week and an hour by the server's clock. It ends early for just the reasons in NOTES.md, and never comes back.
- **What needs attention.** An open case needs attention exactly when it has a concern that no follow-up covers. A follow-up never changes whether a case is stalled.
- **Deadlines.** When an open case's next deadline is overdue, the page is also sent the one that's coming. A warning of a clash counts just the real clashes on the cases that its reader can see.
- **Roles and invitations.** A seat is only given to someone whose role fits it. Disabling or demoting a director ends every invitation that's recorded as theirs.

The compiler also checks that the page uses none of Stet's storage on the device, and that only the code that src/main.stet lists can open a case's rows. Any of the server's code can still learn who is on a case, who answered or changed its deadlines on which day, and which answers have ended. That none of this reaches an outsider is only tested.

The proofs don't rule out a panic or a full disk, and they trust Stet's store. They also rely on these things, which are only tested:
- The server passes in the real caller, the real time and the clinic's date, and keeps the board for directors.
- Whatever is saved later gets a later id, which is how the proofs tell older from newer.
- The app counts correctly who has a name, and how often someone has answered or changed a deadline in a day.
- People whom an earlier release disabled are still treated as disabled.

**Everything else is only tested,** by `stet test --thorough --scripts`, which needs Node 22.15 or later and Chromium. That includes all that the page shows and sends, that the browser keeps nothing that's typed, the mail, signing in, and that an invitation which has ended lets nobody join. It also includes the names, notes, ages and History that are sent about a case, and that a request which is sent twice is saved once.

The tests compare the server with a plain model on generated steps, and try 260 each of cases, deadlines, answers and people. They also cover screens that are out of date, lost replies, crashes and the example above. Each test of people acting at once tries about nine orders, and `stet test --for 5m` tries more.

## Reading the code
- To see who may see and do what, read src/access.stet. src/contents.stet and src/answer_runs.stet read the rows of a case that it has opened.
- src/state.stet has the tables, and src/rules.stet has the rules that every change to each table has to follow.
- src/model/ has the saved types, and says which answers count and which deadlines are next and coming. share/waiting.stet follows a team's answers.
- src/summary.stet says how a case stands, src/review.stet finds its ages and concerns, and src/clashes.stet finds who is double-booked. They go by the dates from src/calendar.stet.
- src/invitations.stet sends and ends invitations, and src/endings.stet keeps an answer that has ended from coming back. Most other files in src/ export what the page calls.
- src/facts.stet says what the saved rows mean, for the claims on those exports.
- site/src/ is the page, which starts in app.stet.

The page uses Stet's look, data tables, dialogs, menus, toasts, avatars and icons. It leaves the combobox, since a clinic has few enough people for a plain select. The board's switch is a button and not the look's checkbox, whose tick Back would put back. No part draws a diagram, so that's SVG of its own.

## Putting it online
Stet's pages are experimental, and `stet doc KNOWN.pages` lists their known bugs.

For a hosting service, run `stet release --verify --target x86_64-linux-gnu` and then `stet deploy docker`, which adds a Dockerfile and out/backup. Ship everything in out/, and give it these settings. `stet doc DEPLOY BACKUPS` has the rest.
- HOST=0.0.0.0 serves other machines, and PORT is 8080 by default. HOSTS lists the names that people call it by, separated by commas, such as clinic.example.edu. The server refuses any other, apart from an address or a local name such as localhost.
- STET_BEHIND_PROXY=https says that a proxy in front of it handles TLS. With no proxy, as on a local network, set it to `none`. Passwords and cookies then travel unencrypted.
- DATA is the folder that it saves in, which has to be on a disk that lasts. After the first start, set DATA_THERE=1, so that it won't start empty if that disk is missing. Back it up with `out/backup --from FOLDER --to NEW_FOLDER`, and never with cp. Take a backup before an upgrade, since an earlier release won't start on data that uses a newer one's tables or fields.
- ADMIN_EMAIL and ADMIN_PASSWORD add a director. Use an address that's yours, since its mail can reset the password. Directors can demote or disable each other. If none can sign in, a new address adds another.
- TZ is the clinic's time zone, which decides when a deadline is overdue and when reminders are sent. Without it the server uses its machine's, which is often UTC.
- SMTP is the mail relay's HOST:PORT, and SMTP_LOGIN is user:password@HOST if it needs a login. MAIL_FROM is the sender's address, and SITE_URL is where a mail's links lead.
