# Reviews

**Of the bugs below, only 5 and 7 are still open.** Of the points for the owner, an overdue deadline no longer hides the one that's coming, and it's settled that a warning of a clash goes only by the cases that its reader can see. The rest stand.

## 8 January 2027, of 8fc6a99

**Tried,** on the built server with Chromium, and in scenes where time had to pass:
- Strangers and visitors, odd ids, and open pages whose reader is demoted, disabled or taken off the case.
- Double clicks, slow and lost replies, two directors editing one case, and Back and links with a form half filled in.
- Odd names, addresses and dates (the years 0 to 9999), long text, and a phone's width.
- `kill -9`, a power loss with the clock set back, an upgrade from 3c8c863's data, and a relay that's down for four days or refuses a mail.
- Five people filling one case with 1,000 overdue deadlines at once, and a follow-up on it. With 1,000 more open cases, all clashing, the board took under 4 seconds.

The server got no case's state, order, concerns or clashes wrong, and showed no case to an outsider.

### Bugs, worst first
Dan is a director. Ortiz has Ana, Ben and Sam, and Nguyen has Cy, Di and Tom. Nobody has answered.

**1. A follow-up can be saved on the wrong case, whose team then reads it.**
- Input: Dan presses "Follow up" on Ortiz's row of the board, and the reply takes 5 seconds. Nothing has opened, so he presses it on Nguyen's. "Follow up on Nguyen" opens, and he types "Mr Nguyen will plead guilty" and a date. After Ortiz's reply has come, he saves.
- Right: the note is saved on Nguyen, whose form he filled in. Only the director and a case's people may see it (SPEC.md).
- Seen: the form's heading changed to "Follow up on Ortiz" as the reply came, and his text stayed. The note was saved on Ortiz, and Ana read it at her check-in. It can never be removed, and Nguyen got no follow-up.
- It also happens the other way round, with a steady 3 seconds of latency and presses 2 seconds apart. Ortiz's form became "Follow up on Nguyen", still listing an overdue deadline of Ortiz's, now marked "New". The note about Ortiz was saved on Nguyen, which then showed as "Followed up".

**2. Back can change which teammate an unsaved answer names.**
- Input: at her check-in, Ana chooses "Ben", types "He has the lease", and follows the link to Ortiz without saving. Dan replaces Ben with Cy. She goes Back, and presses "Save answer".
- Right: she's asked to choose again, as she is if she stays on the page. She never named Cy.
- Seen: her note came back with "Cy" chosen, and no message. "Waiting on Cy — He has the lease" was saved for good, and Cy was mailed.

**3. People says "Invited" of someone whose invitation has ended.**
- Input: Dan invites Eve, disables her before she accepts, and enables her.
- Right: "Invitation ended", with "Invite again", as for one that ended with its sender. Disabling her ended it (NOTES.md).
- Seen: her link is refused and "Forgot your password?" mails her nothing, but her row says "Invited" and has no "Invite again". It's the same after an invitation's week has run out. Typing her details into "Invite someone" does work.

**4. Disabling someone doesn't end an invitation whose mail is still unsent.**
- Input: the relay is down, and Dan invites Eve as a director. Half an hour later he disables her, and a minute after that he enables her. The relay comes back.
- Right: she needs a new invitation, since disabling someone ends their own (NOTES.md).
- Seen: the mail went out, and its link let her set a password.

**5. An invisible character gets round the rule against two people with one name.**
- Input: Dan invites someone as "Ana" followed by U+2800, the blank Braille pattern.
- Right: it's refused, "whatever its case, spacing or invisible characters" (NOTES.md).
- Seen: it was accepted, and People showed two names that look the same. Only a director can do this.

### For the owner to decide
The program follows README.md and NOTES.md in each of these. I tried each, and each could hurt someone.
- **A new circle of waiting can need no attention.** Ana waits on Ben and Sam on Ana, and Dan follows up until 1 May. Ben then waits on Ana. The row says "Circle of waiting" but stays "Followed up", and "Need attention" is 0.
- **Nor need a new missed handoff.** Dan follows up on Ana's wait for Ben, and Ben claims the move. Ten days later, Sam waits on Ben for something else, and Ben doesn't know. The old follow-up covers that.
- **A deadline that's due today can be off the board.** Ana claimed the move six days ago, nobody else has answered, and "Appeal" is due today and unmet. The case has no row until the deadline is overdue or her claim expires.
- **A met deadline stays met when it's moved.** "Hearing" is marked as met, and then edited to a month later, as after an adjournment. The case has no next deadline, and nothing asks whether that's meant.
- **A trailing space makes a claim new.** Ana claimed "Draft the brief" for 29 days, every other time with a space at the end. Its age was 5 days, and the case needed no attention.
- **Students aren't told that their lawyer is double-booked,** unless they're on both cases. This is the open question in NOTES.md.
- **A claim that was dated by a fast clock comes back.** One that was dated ten days ahead didn't count once the clock was put right. Ten days later it made the case moving, with no new answer.
- **Inviting an address that's already invited renames that person, with no warning.** Flo was invited and put on a case. Dan then invited "Gus" at Flo's address by mistake, and the case's team showed Gus.

## 8 January 2027, a second review, of abe5c63

The program is the same as above, so those five bugs are still open. This looks where that review didn't.

**Tried,** on the built server with Chromium, and in scenes where time had to pass:
- A shared computer: what stays in the browser's files, Back after signing out, signing out offline, a session that ends under an open form, and someone else signing in next.
- Rows that move under a half-typed answer or an open menu, a deadline that changes while "Remove it" or "Close it" is being asked, and nine windows at once.
- The board's rows, badges and waits for all 125 ways that a team can answer, and the Cases table's search and supervisor filter.
- Markup in names and notes, requests forged by another site, a script that's late or blocked, and readers in four other zones and languages.
- A real SMTP exchange with full mailboxes among good ones, the change to summer time, and a server that's down at 08:00.
- A wrong TZ, missing mail settings, an ADMIN_EMAIL that's taken, a journal cut short, a linked data folder, and two servers on one folder.
- Upgrades from 6483251 and 16d68bb with a page left open, and going back.
- 1,000 answers in quick turns over four cores. With 3,000 cases, 150 of them open, and 600 people, the board, Cases and People each opened in under half a second.

The server got no case's state wrong, and showed no case to an outsider. I couldn't try `stet deploy docker`, out/backup or the verifying in `stet release --verify`, which need tools that weren't installed.

### Bugs, worst first
The clinic is as above.

**6. What's typed about a client stays on the computer after signing out.**
- Input: in Chromium with a fresh profile, Dan does one of the things below, signs out, and quits the browser. Then search the profile's files for his words, some of which are in UTF-16.
  - He presses "Follow up" on Ortiz, types "Mr Ortiz will plead guilty", and after six seconds saves or cancels.
  - He opens a case named "Quillfeather v. Harbor", about "eviction after arrest".
  - He types a client's name in the search box on Cases, and goes to the board.
- Right: none of it is there. "What's typed isn't stored on the device" (NOTES.md), and site/src/layout.stet gives the reason: a clinic's computers are shared.
- Seen: each was in plain text in the profile's `Default/Sessions` folder, and the search was also in `Default/Web Data`. All were still there after the browser was started and quit again. It takes access to those files to read them, since Back didn't show them to the next person who signed in. An answer's note and a deadline's name weren't stored.

**7. A clock that was once fast loses a later morning's reminders.**
- Input: in a scene, nobody has answered on Ortiz. At 04:00 on Tuesday 2 March, the server's clock jumps 21 days ahead. An hour later it's put right.
- Right: Ana, Ben and Sam are mailed at 08:00 on every weekday while their answers are due (NOTES.md).
- Seen: nobody was mailed on Monday 22 March. They were on every other weekday up to 26 March.

### For the owner to decide
None of these breaks a rule in README.md or NOTES.md. I tried each, and each could hurt someone.
- **Closing the browser doesn't sign anyone out, for 30 days.** Ana quit Chromium without signing out. On starting it again I had her cases, and "Still true" answered as her. The sign-in form has no choice for a shared computer, and no warning.
- **An old deadline that nobody ticked off hides the next one.** Ortiz is moving, with "Intake form" 38 days overdue and "Trial" tomorrow. Ana's check-in and Dan's board name only the intake form. So does the warning on "Close case", so he can close it without hearing of the trial.
- **Someone who claims one step isn't told what else is wanted of them.** Ana claims "Draft the brief", and Ben then waits on her with "Serve the subpoena". She gets no mail, and her check-in draws his arrow but doesn't show his note.
- **"Claim the move" has no note, which can make a claim's age wrong either way.** Ana claimed "Draft the brief" for 26 days, and then let it lapse. Ben waited on her for the brief, and she pressed the button: her claim was 0 days old, and the case left the board. In another run she had claimed once with no note, four weeks before. Pressing it for a new handoff gave "Ana's claim is 28 days old" at once.
- **A click just outside the follow-up form throws its note away,** with no question, and no notice that quotes it.
- **A follow-up from a fast clock can quiet a case for a year, and looks as if it has run out.** One was recorded for a week, under a clock that was a year ahead. On 20 June the case was still "Followed up", "to look again on Mar 7", with no year shown.
- **An invitation from before senders were recorded outlives its sender.** On 6483251, the director Eve invited Flo as a director. After the upgrade Dan disabled Eve, and Flo then joined and saw every case. README.md's advice on upgrading doesn't say to withdraw such invitations.
