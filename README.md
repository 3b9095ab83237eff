# Whose Move Is It

This is a case board for a law clinic. It finds the cases on which everyone is waiting on someone else.

Each week, the two students and the lawyer on a case say whose move it is: their own, a teammate's or an outsider's, such as the court's. A case is *moving* while someone claims the move, and is otherwise *stalled*. The app follows the answers, and flags circles of waiting and people who don't know that they're being waited on.

The director's board lists the stalled cases, with the nearest deadline first, and says which cases need attention. The director can record a follow-up, which quiets a case until a chosen date or a new concern. A case's page also warns when someone on it has a deadline on another case that same day. NOTES.md has the exact rules.

## Trying it
Run this in the project's folder. It builds the server, and starts it with its data in a new, empty folder.

    stet build
    DATA="$(mktemp -d)" ADMIN_EMAIL=dan@example.com ADMIN_PASSWORD=try-the-clinic SMTP=log TZ=America/New_York tmp/main

1. Open http://127.0.0.1:8080, and sign in as `dan@example.com` with the password `try-the-clinic`. You're now the director.
2. On People, press "Invite someone", and invite Ana at `ana@example.com` as a student. Do the same for Ben at `ben@example.com`. The server prints each mail, with its link, and doesn't send it.
3. On Board, press "New case", and name it Ortiz. Choose Ana and Ben as its students and Director as its supervising lawyer, and press "Open the case".
4. Open the link that was printed for Ana, and set her password to `try-the-clinic` too. Press "Sign in with it", and sign in as `ana@example.com`. At her check-in, choose Ben, and press "Save answer".
5. Do the same with Ben's link, but sign in as `ben@example.com` and choose Ana.
6. Choose "Sign out" in the account menu, and sign in as `dan@example.com` again.

The board now marks Ortiz "Stalled · Circle of waiting", and says "Ana and Ben are waiting on each other." Press Ctrl-C to stop the server. For a real clinic, see "Putting it online" below.

## Limits
- **Quitting the browser signs nobody out.** A session lasts for 30 days, so at a shared computer, choose "Sign out" in the account menu.
- The page stores nothing that's typed, and asks the browser not to. That has been tried only in Chromium, and another browser or an extension may ignore it. The browser can still keep sign-in details and the addresses of the pages that were visited, which have a case's id but not its name. The app has no say over the clipboard, a spelling checker, printouts, or memory that the computer writes to its disk. Nor can it erase what a browser kept under an earlier release, so clear the browsing data, with form entries and saved tabs, on each shared computer.
- Earlier releases didn't record when an invitation was sent, or that disabling its holder had ended it. So People can go on saying "Invited" of someone whose week has run out, or who was disabled and enabled before the upgrade. "Invite again" puts that right. The earliest releases recorded no sender either, so such an invitation outlives its director's leaving. After an upgrade, send each unaccepted one again, or withdraw it.
- A director is trusted with names and invitations, and so could pose as someone. Two names can look the same, as when one has a look-alike letter or a blank Braille pattern.
- A warning that someone is double-booked goes only by the cases that its reader can see. So a student isn't told that their lawyer is due elsewhere that day, unless they're on that case too.
- An answer that was dated by a fast clock may count once its date arrives. A follow-up that was recorded under one holds until its date, even if that's now over 90 days off, unless a newer one replaces it. Such a clock can also lose a later morning's reminders.
- A follow-up goes on covering someone who was already waited on without knowing it, even in a new circle or handoff.
- A moving case's deadline that's due today doesn't put the case on the board.
- A deadline that has been met stays met when it's moved, so after an adjournment, choose "Not met".
- A claim's age goes by its exact note, so even an extra space starts it afresh. "Claim the move" gives no note, while "Still true" keeps it.
- Someone who has claimed the move isn't mailed or alerted about a later wait on them.
- A click outside the follow-up form closes it, and loses its note.
- Inviting an address that's already invited renames that person, with no warning.

## What's proved and what's tested
`stet prove --thorough` proves the rules below. They cover the server, and the code for finding circles and missed handoffs that the page shares with it. What the page shows and sends isn't proved. NOTES.md explains terms such as *concern*.

**What can be saved.** No request or background job can break these, and the server also checks them at each change:
- Nobody answers for someone else. An answer comes from someone on an open case, names no person but a teammate, is dated when it's given, and is never edited or removed.
- Only a director opens or changes a case, or sets a name. No case is deleted.
- Nobody is given a name that someone else has.
- A seat is only given to someone whose role fits it, and whose account isn't disabled. A case is only reopened if each seat fits its holder's role.
- Only its team and a director change a case's deadlines, and only while it's open.
- Every change to a deadline gets a record, which says truly who did what and when, and is never edited or removed. A change that alters nothing gets none.
- Only a director records a follow-up, on an open case, under their own name and dated when it's recorded. It's never edited or removed.
- In a day, nobody answers more than 50 times on a case, or changes its deadlines more than 200 times. No case is given more than 1,000 deadlines.

**What the page is sent.** These are proved all the way from the saved data to the server's reply, however much data there is:
- The director's board is sent every open case and no other. A case is moving if someone on it has a current answer that claims the move, and is otherwise stalled. An answer is current if it's its author's latest on the case, hasn't ended, is less than a week old and isn't dated over an hour ahead.
- Someone is taken to claim the move, or to wait on a teammate or an outsider, exactly when their current answer says so. They're due to answer exactly when they have no current answer that will last another 24 hours.
- A case's next deadline is the earliest of all its deadlines that haven't been met.
- If that one is overdue and the case is open, the page is also sent the earliest unmet deadline that's today or later, and of two on one day the older. So an overdue deadline never hides the one that's coming. That the page shows both is only tested.
- The stalled cases, the moving ones and a person's check-in each go by next deadline, and cases with none come last. Of two that are due on the same day, the older comes first.
- A check-in has just the open cases that the person is on. The list of cases has all those that they're on, or for a director, every case.
- An open case needs attention exactly when it has a concern that isn't covered. Its concerns are just those that NOTES.md lists. Only its newest follow-up can cover one, and only until the date to look again or the case's closing.
- A case, its history, its concerns and its deadlines can be read by its team and the directors, and by nobody else.
- A deadline has one warning for each person who is double-booked, in the order of the Team list, and no other. This goes only by the cases that the reader can see. A warning counts each of that person's clashes once, and correctly names the first three and their cases, with the older case first and then the older deadline.

**Answers, deadlines and follow-ups:**
- Within the limits above, a valid answer from someone on an open case is accepted, and saved as they gave it. So is a new deadline from its team or a director.
- Someone's latest answer ends early when its case is closed, its author leaves the case or is disabled, or the teammate that it names leaves. Nothing else ends it early, and nothing brings it back.
- Whatever its date, no answer counts for longer than a week and an hour by the server's clock. The hour is for a clock that has been set back.
- An answer's age is counted from when its author began to give that same answer, as NOTES.md describes. That the page is sent that age is only tested.
- Someone is in a circle exactly when following the current answers leads back to them. They don't know that they're waited on exactly when a current answer names them and they don't claim the move.
- Adding, editing, ticking off or removing a deadline changes no other. An edit leaves alone whether it's met, and a tick leaves its name and date.
- A follow-up with a valid note is accepted exactly when a director sends it for an open case, with a date from today to 90 days ahead and a list that has all of the case's concerns. It's saved as it was sent, and covers just the concerns that the case has then. That the form sends it for the case that the director meant is only tested.
- A follow-up changes no case, answer or deadline, so it never changes whether a case is stalled. A stalled case needs attention unless a follow-up holds. If someone claims the move after a follow-up and the case stalls again, that's a new concern.

**Cases and people:**
- Opening a case saves the name and the team that were asked for. Editing one doesn't close or reopen it, and closing or reopening one leaves its name and its team alone. None of these changes another case.
- If a case has an unmet deadline that's today or later, it's only closed by a request that names a date from today up to that one's. That the warning shows what the request names is only tested.
- A change of role is only accepted if it fits every seat that the person holds on an open case.
- Disabling or demoting a director ends every invitation that's recorded as sent by them. Disabling someone who hasn't accepted also ends their own, and neither ends any other. The check for joining refuses exactly those whose invitations count as ended. That each invitation is recorded, that it stays ended, that it ends after 168 hours, that People says so, and that choosing a password runs the check, are only tested.
- Someone who tries to read, answer on, follow up or change the deadlines of a case that they may not see is refused just as if it didn't exist. That covers the ten calls that src/privacy.stet lists, and says nothing of timing.

**The compiler also checks** which code can do what:
- Roles are changed in just one place, and so is who is disabled, so nothing gets round the rules above.
- None of the page's code uses Stet's storage on the device.
- Only the list of a case's deadlines looks for clashes. That a clash affects nothing else is only tested.
- Only these look inside a case: the function that opens it for a user who may see it, the checks on what can be saved, the function that asks who is due a reminder, and three indexes. Any of the server's code can learn who is on which case, who answered or changed its deadlines on which day, and which answers have ended. That none of this reaches an outsider is only tested.

**Where the proofs stop.** They don't rule out a panic or a full disk, and they trust Stet's store. That a team is three different people is checked whenever a case is saved. They also rely on these, which are only tested:
- The server passes in the real caller, the real time and the clinic's date, and keeps the board for directors.
- Whatever is saved later gets a later id, which is how they tell "older" from "newer".
- The app finds everyone who has a given name, and counts a person's answers and changes in a day correctly. The rules about names and daily limits go by those counts.
- People whom an earlier release disabled are still treated as disabled after an upgrade.

**The rest is only tested,** by `stet test --thorough --scripts`, which needs Node 22.15 or later and Chromium. That includes:
- everything on the page, such as which moving cases get a row, the switch, the words and links of a warning, and that a form sends what was chosen in it, even after a slow reply, Back or Forward
- that the browser keeps nothing that's typed. A scene presses every link and button in search of fields, and a script searches a real Chromium's profile
- the mail and the accounts, and that a follow-up sends no mail
- the rest of what's sent about a case, such as names, who is marked as disabled, notes, the days that are left, the last claim's time, the follow-up that's shown, the history, and the list of deadlines apart from its warnings
- that a request that's sent twice is saved once
- that an edit to a case or a deadline is what the person typed, and that a valid one is accepted
- that a role that fits is accepted, and so is a reopening whose seats fit
- that nothing else that an outsider is sent depends on a case

The tests compare the server with a plain model on generated steps, and try 260 each of cases, deadlines, answers and people. They also cover screens that are out of date, lost replies, crashes and restarts, and what can happen to an invitation before it's accepted. Each test of people acting at once tries about nine orders, and `stet test --for 5m` tries more.

## Reading the code
- share/waiting.stet follows a team's answers, and src/model/ has the saved types and says which answers count. src/review.stet finds a case's ages and concerns, and whether it needs attention. src/clashes.stet finds who is double-booked.
- src/state.stet has the tables, src/rules.stet what every change has to follow, src/access.stet who may see what, src/contents.stet what's in a case's file, and src/invitations.stet when an invitation ends. Most other files in src/ export what the page calls.
- src/facts.stet says what the saved rows mean, for the claims on those exports.
- site/src/ is the page, which starts in app.stet.

The page uses Stet's look, data tables, dialogs, menus, toasts, avatars and icons. It leaves the combobox, since a clinic has few enough people for a plain select. The board's switch is a button and not the look's checkbox, whose tick Back would put back. No part draws a diagram, so that's SVG of its own.

## Putting it online
Stet's pages are experimental, and `stet doc KNOWN.pages` lists their known bugs.

For a hosting service, run `stet release --verify --target x86_64-linux-gnu` and then `stet deploy docker`, which adds a Dockerfile and out/backup. Ship everything in out/, and give it these settings. `stet doc DEPLOY BACKUPS` has the rest.
- HOST=0.0.0.0 serves other machines, and PORT is 8080 by default. HOSTS lists the names that people call it by, separated by commas, such as clinic.example.edu. The server refuses any other, apart from an address or a local name such as localhost.
- STET_BEHIND_PROXY=https says that a proxy in front of it handles TLS. With no proxy, as on a local network, set it to `none`. Passwords and cookies then travel unencrypted.
- DATA is the folder that it saves in, which has to be on a disk that lasts. After the first start, set DATA_THERE=1, so that it won't start empty if that disk is missing. Back it up with `out/backup --from FOLDER --to NEW_FOLDER`, and never with cp. Take a backup before an upgrade, since an earlier release won't start on data that uses a newer one's tables or fields.
- ADMIN_EMAIL and ADMIN_PASSWORD add a director. Use an address that's yours, since its mail can reset the password. Directors can demote or disable each other. If none can sign in, a new address adds another.
- TZ is the clinic's time zone, which decides when a deadline is overdue and when reminders are sent. Without it the server uses its machine's, which is often UTC.
- SMTP is the mail relay's HOST:PORT, and SMTP_LOGIN is user:password@HOST if it needs a login. MAIL_FROM is the sender's address, and SITE_URL is where a mail's links lead.
