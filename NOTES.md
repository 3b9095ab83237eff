# Notes

## Open questions
None.

## Rules that always hold
Who sees and does what:
- A **student** or a **supervising lawyer** sees the cases that they're on now, and can't tell that any other exists. On those cases they answer for themselves, and keep the deadlines.
- A **director** sees every case, and may keep any case's deadlines. Only a director opens, edits, closes or reopens a case, chooses its team, invites people and gives out roles. A director answers only on a case that they're on.
- A **visitor** sees only the forms for signing in. Nobody joins without an invitation.
- Nobody joins by the invitation of someone who has since been disabled or demoted.
- What's typed about a client isn't stored on the device.

Answers:
- Nobody answers for someone else, not even the director.
- A note or an answer is saved only on the case, and names only the person, that its author chose.
- An answer says that the next move is mine, a teammate's on that case, or an outsider's.
- An answer is dated when it's given, and is never edited or removed. A newer one takes its place.
- An answer expires after a week.

Cases:
- A case has two students and a supervising lawyer, who are three different people.
- A case is moving only when the current answer of someone on it claims the next move. Every other open case is stalled.
- A case is moving only by a claim from someone who, ever since making it, has been on the case and not disabled, with the case open throughout.
- People who are waiting on each other in a circle are flagged, and so is anyone who is being waited on without knowing it.
- The director sees every stalled case, in the order of their next deadlines.
- A case is never deleted. A closed one takes no answers, and its deadlines don't change.
- An overdue deadline never hides the next one that's coming, at the check-in, on the board or when closing a case.
- No deadline changes without a lasting record of who changed it.

Follow-ups:
- A follow-up never hides new trouble: an open case needs attention exactly when it has a concern that no holding follow-up covers.
- Only a director records a follow-up, and it never changes whether a case is stalled.
- A follow-up is never edited or removed, and is seen by just those who can see the case.

Clashes:
- Every deadline that a warning counts or names really does clash, for that person.
- A warning goes only by the cases that its reader can see.
- A clash never stops a change from being saved, and never changes whether a case is stalled or needs attention.

## Other rules
- A case is stalled even if its whole team agrees that it's an outsider's move. The director sees it with the other stalled cases, marked "Waiting outside".
- Someone knows that they're being waited on only when their own current answer claims the move. Having seen the warning isn't enough, and nor is saying that the move is someone else's.
- People see their teammates' answers before they give their own.
- A team is always three people, so a student who leaves a case is replaced by another.
- A director is trusted with names and invitations, and so could pose as someone. They can rename a name's owner first, use look-alike letters, or invite an address of their own. The history shows people's current names.
- A student's seat fits only a student, and the supervisor's a lawyer or a director. A change of role is refused if it wouldn't fit a seat that the person holds on an open case, also when it comes with a new invitation. The director is told to replace them first.
- A case can't be reopened while a seat doesn't fit its holder's role. Being disabled doesn't make a misfit, and disabling is never refused for a seat. An open case that already has a misfit can still be edited and closed.
- A week is 168 hours from the moment that an answer is given.
- An answer doesn't count while its date is more than an hour ahead, as it is after a fast clock has been put right. Its author is asked again. If it claimed the move, the board says that the move was last claimed "now". It may count once its date arrives.
- An answer ends for good when its author leaves the case or is disabled, when the teammate that it names leaves, or when the case is closed. It stays in the history, and its author is due to answer again. No other edit of a case ends an answer, even one that swaps the students' seats.
- An answer is due again in its last 24 hours, while it still counts. "Still true" gives the same answer afresh.
- An outsider is the court, the client, the other side, an agency, or someone else, whom the note has to name.
- Someone can answer on a case 50 times in a day, which for this limit runs from midnight UTC. A case can have 1,000 deadlines, including those that have been met.
- Each adding, editing, marking as met or not met, and removing of a deadline is an entry in the case's History, in order among the answers. It says who did it and when, with the deadline's name and date, before and after for an edit. An entry is never edited or removed, is no answer, and is seen by just those who can see the case.
- One person, even a director, can make 200 changes to a case's deadlines in a day, from midnight UTC. The next is refused, saying why. A change that's refused or alters nothing leaves no entry, and doesn't count. One that alters nothing isn't refused for the limit.
- Nothing that's typed in any field is stored on the device, apart from sign-in details. So a reload loses an unsaved form, and the browser suggests no earlier entries.
- After Back or Forward, a choice of a person in a form is that same person, or is empty. An unsaved note may be lost.
- A case's next deadline is the earliest one that hasn't been marked as met, even if it has passed. A past date may be entered. Editing a deadline doesn't change whether it's met.
- While an open case's next deadline is overdue, the check-in, the board and the warning on "Close case" also name the earliest unmet one that's today or later, with its date and how soon it is. Of two on one day, that's the one that was added first. It plays no part in the order of cases, the concerns or the list of cases.
- Closing a case is refused if either deadline that the warning names has changed meanwhile, even by a day's passing. The director can then try again.
- Days are counted in the server's time zone.
- On the board, cases with no deadline come last, and of two that are due on the same day the older case comes first.
- A circle or a missed handoff is flagged even on a case that's moving.
- A current answer's age is the whole 24-hour days since the first in an unbroken run of its author's answers on that case that give the same move, with the same teammate or outsider. Expiry doesn't break a run, but an answer's ending for good does. A note that differs at all breaks a run of claims, and no other run. If a wrong clock has put a run's dates out of order, the earliest counts. The Team list gives each current answer's age, and a board row gives its oldest.
- An open case can have any of these concerns, and a closed one has none:
  - It's stalled.
  - Nobody on it has a current answer.
  - Someone is waited on without knowing it: one for each person, whatever their seat.
  - A current claim is 21 days old or more: one for each run.
  - An unmet deadline is overdue: one for each deadline and date, whatever its name.
  - It's stalled, and an unmet deadline is due today or in the next seven days: one for each deadline and date.
- A director can follow up any open case, from its row on the board or its page. A follow-up has a note of what was done, not blank and up to 300 characters, and a date to look again, from today to 90 days ahead.
- If "Follow up" is pressed on several rows before a form has opened, only the last press opens one. A form stays its case's until it's closed.
- The form for a follow-up says that the team will read the note, and lists the concerns that the case had when it was opened. If the case has one that it didn't list, saving is refused, what was typed is kept, and the list is brought up to date. A stall is such a concern if someone has claimed the move meanwhile. A listed concern that has gone doesn't stop the save, and isn't covered.
- A follow-up holds until its date begins, a newer one is recorded, or the case is closed. So one for today never holds, and just ends the one before. Reopening doesn't bring it back. It outlasts a change of team, and its author's being disabled or demoted.
- While it holds, a follow-up covers just the concerns that the case had when it was recorded. One that goes and comes back is covered again, except that a stall is new if anyone has claimed the move since the follow-up.
- A follow-up is an entry in History, with who, when, the note and the date. While it holds, it's also shown at the team's check-in and on the case's page. It's no answer: it makes no case moving, changes nobody's being due, and sends no mail.
- Below the stalled cases, the board lists every moving case that has a concern, in the same order. A row says "Needs attention", with each uncovered concern in words, or else "Followed up", and either way shows a follow-up that holds. A figure counts the cases that need attention. A switch shows only those rows, says how many it hides, and is off whenever the board is opened. It leaves the figures and the lists of people alone.
- Two deadlines clash when they're on different open cases, neither has been met, they have the same date, which is today or later, and someone is on both cases, in any seat, even if they're disabled.
- On a case's page, a deadline has a line under it for each person who is double-booked, in the order of the Team list, such as "Sam has 2 other deadlines that day". Each line then names that person's other deadlines, with links to their cases: the older case first, and within a case the one that was added first. It names three at most, and then says how many are left. A case that the reader can't see is left out of all this, even the count.
- A clash is only a warning, on the case's page alone. It's no concern, makes no entry in History, and sends no mail.
- A closed case's team can still read it. The director can still edit it, so as to take someone off.
- Only a director changes a name. Nobody is given one that another account has, even a disabled one, whatever its case, its spacing or the invisible characters that Unicode says to ignore. Any other blank character, such as the blank Braille pattern, makes it a different name. A director added by ADMIN_EMAIL is "Director", or "Director 2" if that's taken.
- Someone who has been invited can be put on a case at once. Their invitation can't be withdrawn while they're on one.
- An invitation ends 168 hours after the person was last invited, even if its mail was late. People says "Disabled" of anyone who is, and otherwise "Invitation ended" if theirs has, for any reason. It offers "Invite again" for everyone who hasn't accepted and isn't disabled.
- When a director is disabled or demoted, their unaccepted invitations end for good, and a password reset doesn't get round that. Those invited keep their seats, People shows that their invitations have ended, and any director can invite them again. An invitation belongs to whoever sent it last. If its mail is still unsent when it ends, the mail goes out, and its link says that it has ended.
- Where data from an earlier release doesn't show what happened, nothing is guessed. Its invitations may have no sender, so that no director's leaving ends them, or no date, so that People goes on saying "Invited" after their week. An answer in it has ended if its reason still held at the upgrade, as when its author was disabled or off the case then, but not if they'd already been put back. Its answers have ages, and only an ending that it shows breaks a run. Its deadlines have no entries for earlier changes.
- Disabling someone ends their answers at once, and their own invitation if they haven't accepted it, even one whose mail is still unsent. They keep their seats until they're replaced, and a teammate's answer that names them still counts. The case's Team list and the board mark them as disabled.
- Someone is mailed when a teammate's new answer starts them being waited on without knowing it, and at 08:00 on weekdays while an answer of theirs is due. A clock that was once days fast can lose a later morning's reminders. No mail names a case or a person.
- Nobody is reminded before they accept their invitation, or while they're disabled. While one reminder to someone is still unsent, as when the mail relay is down, no other is added, even of the other kind.
- If someone answers from two devices at once, the answer that reaches the server last is the one that counts.
