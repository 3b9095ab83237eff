# Reviews

## 8 January 2027, of 8fc6a99

**Tried,** on the built server with Chromium, and in scenes where time had to pass:
- Strangers and visitors, odd ids, and open pages whose reader is demoted, disabled or taken off the case.
- Double clicks, slow and lost replies, two directors editing one case, and Back and links with a form half filled in.
- Odd names, addresses and dates (the years 0 to 9999), long text, and a phone's width.
- `kill -9`, a power loss with the clock set back, an upgrade from 3c8c863's data, and a relay that's down for four days or refuses a mail.
- Five people filling one case with 1,000 overdue deadlines at once, and a follow-up on it. With 1,000 more open cases, all clashing, the board took under 4 seconds.

The server got no case's state, order, concerns or clashes wrong, and showed no case to an outsider.

### Bugs, worst first
Dan is a director. Ortiz has Ana, Ben and Sam, and Nguyen has Cy, Di and Tom. Nobody has answered.

**1. A follow-up can be saved on the wrong case, whose team then reads it.**
- Input: Dan presses "Follow up" on Ortiz's row of the board, and the reply takes 5 seconds. Nothing has opened, so he presses it on Nguyen's. "Follow up on Nguyen" opens, and he types "Mr Nguyen will plead guilty" and a date. After Ortiz's reply has come, he saves.
- Right: the note is saved on Nguyen, whose form he filled in. Only the director and a case's people may see it (SPEC.md).
- Seen: the form's heading changed to "Follow up on Ortiz" as the reply came, and his text stayed. The note was saved on Ortiz, and Ana read it at her check-in. It can never be removed, and Nguyen got no follow-up.
- It also happens the other way round, with a steady 3 seconds of latency and presses 2 seconds apart. Ortiz's form became "Follow up on Nguyen", still listing an overdue deadline of Ortiz's, now marked "New". The note about Ortiz was saved on Nguyen, which then showed as "Followed up".

**2. Back can change which teammate an unsaved answer names.**
- Input: at her check-in, Ana chooses "Ben", types "He has the lease", and follows the link to Ortiz without saving. Dan replaces Ben with Cy. She goes Back, and presses "Save answer".
- Right: she's asked to choose again, as she is if she stays on the page. She never named Cy.
- Seen: her note came back with "Cy" chosen, and no message. "Waiting on Cy — He has the lease" was saved for good, and Cy was mailed.

**3. People says "Invited" of someone whose invitation has ended.**
- Input: Dan invites Eve, disables her before she accepts, and enables her.
- Right: "Invitation ended", with "Invite again", as for one that ended with its sender. Disabling her ended it (NOTES.md).
- Seen: her link is refused and "Forgot your password?" mails her nothing, but her row says "Invited" and has no "Invite again". It's the same after an invitation's week has run out. Typing her details into "Invite someone" does work.

**4. Disabling someone doesn't end an invitation whose mail is still unsent.**
- Input: the relay is down, and Dan invites Eve as a director. Half an hour later he disables her, and a minute after that he enables her. The relay comes back.
- Right: she needs a new invitation, since disabling someone ends their own (NOTES.md).
- Seen: the mail went out, and its link let her set a password.

**5. An invisible character gets round the rule against two people with one name.**
- Input: Dan invites someone as "Ana" followed by U+2800, the blank Braille pattern.
- Right: it's refused, "whatever its case, spacing or invisible characters" (NOTES.md).
- Seen: it was accepted, and People showed two names that look the same. Only a director can do this.

### For the owner to decide
The program follows README.md and NOTES.md in each of these. I tried each, and each could hurt someone.
- **A new circle of waiting can need no attention.** Ana waits on Ben and Sam on Ana, and Dan follows up until 1 May. Ben then waits on Ana. The row says "Circle of waiting" but stays "Followed up", and "Need attention" is 0.
- **Nor need a new missed handoff.** Dan follows up on Ana's wait for Ben, and Ben claims the move. Ten days later, Sam waits on Ben for something else, and Ben doesn't know. The old follow-up covers that.
- **A deadline that's due today can be off the board.** Ana claimed the move six days ago, nobody else has answered, and "Appeal" is due today and unmet. The case has no row until the deadline is overdue or her claim expires.
- **A met deadline stays met when it's moved.** "Hearing" is marked as met, and then edited to a month later, as after an adjournment. The case has no next deadline, and nothing asks whether that's meant.
- **A trailing space makes a claim new.** Ana claimed "Draft the brief" for 29 days, every other time with a space at the end. Its age was 5 days, and the case needed no attention.
- **Students aren't told that their lawyer is double-booked,** unless they're on both cases. This is the open question in NOTES.md.
- **A claim that was dated by a fast clock comes back.** One that was dated ten days ahead didn't count once the clock was put right. Ten days later it made the case moving, with no new answer.
- **Inviting an address that's already invited renames that person, with no warning.** Flo was invited and put on a case. Dan then invited "Gus" at Flo's address by mistake, and the case's team showed Gus.
