# Whose Move Is It

A law clinic's case board. Each week, the two students and the lawyer on a case say whose move it is: their own, a teammate's or an outsider's. The app follows those answers, draws who is waiting on whom, and flags circles of waiting and people who don't know that they're being waited on. The director sees the stalled cases, with the nearest deadline first, and which cases need attention. Recording a follow-up quiets a case until a chosen date, or until it has a new concern. A case's page warns when someone on it has a deadline on another case that same day. NOTES.md has the rules.

## Starting it
    stet build
    ADMIN_EMAIL=you@example.com ADMIN_PASSWORD=… SMTP=log TZ=America/New_York tmp/main

Open http://127.0.0.1:8080 and sign in with those details, as the director. Invite two students under People, and then open a case, which you can supervise yourself. With `SMTP=log`, each invitation's link is printed instead of mailed.

## Limits
- A director is trusted with names and invitations, and so could pose as someone.
- A warning that someone is double-booked goes only by the cases that its reader can see. So a student isn't told that their lawyer is due elsewhere that day, unless they're on that case too.
- An answer that was dated by a fast clock may count once its date arrives. A follow-up that was recorded under one holds until its date, even if that's now over 90 days off, unless a newer one replaces it.

## What's proved and what's tested
`stet prove --thorough` proves that no mutation or job can break these, and the server also checks them at each change:
- Nobody answers for someone else. An answer comes from someone on an open case, names no person but a teammate, is dated when it's given, and is never edited or removed.
- Only a director opens or changes a case, or sets a name. No case is deleted.
- Nobody is given a name that someone else has. Which spellings count as one name is only tested.
- A seat is only given to someone whose role fits it, and whose account isn't disabled. A case is only reopened if each seat fits its holder's role.
- Only its team and a director change a case's deadlines, and only while it's open.
- No deadline is added, altered or removed without a new record. A record says truly who did what and when, is never about a change that altered nothing, and is never edited or removed.
- Only a director records a follow-up, on an open case, under their own name and dated when it's recorded. It's never edited or removed. A case counts each time that it's closed, and a follow-up has the count as it was then.
- Nobody adds more than 50 answers to a case in a day, changes its deadlines more than 200 times in a day, or gives it more than 1,000 deadlines. That the daily counts go by case, person and day is only tested.

These are proved all the way from the saved rows to what the server's queries return, however many rows there are:
- The director's board has every open case and no other. It's moving if the latest answer of someone on it claims the move and is current, which means that it hasn't ended, is less than a week old and isn't dated over an hour ahead. Otherwise it's stalled.
- A case's next deadline is the earliest of all its deadlines that haven't been met.
- The board and the check-in go by next deadline, and cases with none come last. Of two that are due on the same day, the older comes first.
- A check-in has just the open cases that the person is on. The list of cases has all those that they're on, or for a director, every case.
- An open case needs attention exactly when it has a concern that no holding follow-up covers. Its concerns are exactly those that NOTES.md lists, and each is marked as covered exactly when the follow-up that holds covers it. That's the newest, if its date hasn't begun and the case hasn't been closed since.
- A case, its history, its concerns and its deadlines can be read by its team and the directors, and by nobody else.
- Each deadline that's listed has one warning for each person who is double-booked by a case that the reader can see, in the order of their seats, and no other. A warning counts each of that person's clashes on those cases once, and nothing else. It names the first three, with the older case first and then the older deadline, and gives their names and their cases' as they're saved.
- Someone is taken to claim the move, or to wait on a teammate or an outsider, exactly when their current answer says so. Their answer is due exactly when they have none that counts now and will still count in 24 hours.

These are proved too:
- Someone's latest answer has ended while its case is closed, its author is off the case or disabled, or the teammate that it names is off the case. No mutation or job brings it back afterward, or ends it for any other reason. This goes by the app's own list of who is disabled. Disabling or enabling someone is proved to copy their account's state to that list. That a start copies those whom an earlier release disabled is only tested.
- Disabling or demoting a director marks every invitation that's recorded as theirs as ended, and no other. The check for joining refuses exactly those who have such a mark. That each invitation is recorded, that the mark stays until they're invited again, and that choosing a password runs the check, are only tested.
- A change of role is only accepted if it fits every seat that the person holds on an open case. The compiler checks that the app has no other way to change a role, or to disable or enable someone.
- Someone is in a circle exactly when following the current answers leads back to them. They don't know that they're waited on exactly when a current answer names them and they don't claim the move.
- Whatever its date, no answer counts for longer than a week and an hour by the server's clock. The hour is for a clock that has been set back.
- Up to the limits on their number, a valid answer from someone on an open case is accepted, and saved once, as they gave it. So is a new deadline from its team or a director.
- Adding, editing, ticking off or removing a deadline changes no other. An edit leaves alone whether it's met, and a tick leaves its name and date.
- When a case's ages and concerns are worked out, each current answer's age goes by its run, and a stalled case needs attention unless a follow-up holds. A stall that follows a later claim is a different concern from any before that claim.
- A follow-up is accepted exactly when a director sends it for an open case, with a date from today to 90 days ahead and a list that has all of the case's concerns. It's saved once, as it was given, and covers just the concerns that the case has then. It changes no case, answer or deadline, and so never changes whether a case is stalled.
- Opening a case saves the name and the team that were asked for. An edit saves those that it returns, and doesn't close or reopen the case. Closing or reopening one leaves its name and its team alone. None of these changes another case.
- Someone who tries to read, answer on, follow up or change the deadlines of a case that they may not see is refused just as if it didn't exist. That covers the ten calls that src/privacy.stet lists, and says nothing of timing.
- The compiler checks that only the query for a case's deadlines calls the code that finds clashes. So no change, concern or mail goes by what it finds, unless it calls that query, which none does.
- The compiler checks that only these look inside a case: the function that opens it for a user, the rules above, the function that asks whether someone is due a reminder, and three indexes. Any of the server's code can search those indexes, which say who is on which case, and who answered or changed its deadlines on which day. It can also read the ids of the answers that have ended. That no query passes this on is only tested.

**Where the proofs stop.** They're about calls that return, so they don't rule out a panic or a full disk, and they take the store's word for how its tables work. They take "older", "later", "latest" and "newest" from the order of the rows' ids, and are given today's date. That a new row gets a later id is only tested, and so is that the server passes in the real caller, the real time and the clinic's date, and keeps the board for directors. That a team is three different people is checked at run time, whenever a case is saved.

**The rest is only tested,** by `stet test --thorough --scripts`, which needs Node 22.15 or later. That includes:
- everything on the page, such as which moving cases get a row, the switch, the words and links of a warning, and that a follow-up's form sends the concerns that it shows
- the mail and the accounts, and that a follow-up sends no mail
- the rest of what's sent about a case, such as names, who is marked as disabled, notes, the days that are left, the last claim's time, the follow-up that's shown, the history, the list of deadlines apart from its warnings, and the name of the person in a warning
- that an edit to a case or a deadline is what the person typed, and that a valid one is accepted
- that a role that fits is accepted, and so is a reopening whose seats fit
- that nothing else that an outsider is sent depends on a case

The tests compare the server with a plain model on generated steps, and try 260 each of cases, deadlines, answers and people. They also cover screens that are out of date, lost replies, crashes and restarts, and what can happen to an invitation's sender before it's accepted. Each test of people acting at once tries about nine orders, and `stet test --for 5m` tries more.

## Reading the code
- share/waiting.stet follows a team's answers, and src/model/ has the saved types and says which answers count. src/review.stet finds a case's ages and concerns, and whether it needs attention. src/clashes.stet finds who is double-booked.
- src/state.stet has the tables, src/rules.stet what every change has to follow, src/access.stet who may see what, and src/invitations.stet when an invitation ends. Most other files in src/ export what the page calls.
- src/facts.stet says what the saved rows mean, for the claims on those exports.
- site/src/ is the page, which starts in app.stet.

The page uses Stet's look, data tables, dialogs, menus, toasts, avatars and icons. It leaves the combobox, since a clinic has few enough people for a plain select. The board's switch is a button and not the look's checkbox, whose tick Back would put back. No part draws a diagram, so that's SVG of its own.

## Putting it online
Stet's pages are experimental, and `stet doc KNOWN.pages` lists their known bugs.

For a hosting service, run `stet release --verify --target x86_64-linux-gnu` and then `stet deploy docker`, which adds a Dockerfile and out/backup. Ship everything in out/, and give it these settings. `stet doc DEPLOY BACKUPS` has the rest.
- HOST=0.0.0.0 serves other machines, and PORT is 8080 by default. HOSTS lists the names that people call it by, separated by commas, such as clinic.example.edu. The server refuses any other, apart from an address or a local name such as localhost.
- STET_BEHIND_PROXY=https says that a proxy in front of it handles TLS. With no proxy, as on a local network, set it to `none`. Passwords and cookies then travel unencrypted.
- DATA is the folder that it saves in, which has to be on a disk that lasts. After the first start, set DATA_THERE=1, so that it won't start empty if that disk is missing. Back it up with `out/backup --from FOLDER --to NEW_FOLDER`, and never with cp. Take a backup before an upgrade, since an earlier release won't start on data that uses a newer one's tables or fields.
- ADMIN_EMAIL and ADMIN_PASSWORD add a director. Use an address that's yours, since its mail can reset the password. Directors can demote or disable each other. If none can sign in, a new address adds another.
- TZ is the clinic's time zone, which decides when a deadline is overdue and when reminders are sent. Without it the server uses its machine's, which is often UTC.
- SMTP is the mail relay's HOST:PORT, and SMTP_LOGIN is user:password@HOST if it needs a login. MAIL_FROM is the sender's address, and SITE_URL is where a mail's links lead.
