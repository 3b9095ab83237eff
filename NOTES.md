# Notes

## Rules that always hold
Who sees and does what:
- A **student** or a **supervising lawyer** sees the cases that they're on now, and can't tell that any other exists, even from the count in a warning of a clash. On those cases they answer for themselves, and keep the deadlines.
- A **director** sees every case, and may keep any case's deadlines. Only a director opens, edits, closes or reopens a case, chooses its team, records a follow-up, invites people, changes a name and gives out roles. A director answers only on a case that they're on.
- A **visitor** sees only the forms for signing in. Nobody joins without an invitation that hasn't ended. One ends for good 168 hours after it's sent, when its sender is disabled or demoted, or when its holder is disabled. Neither a password reset nor a mail that goes out late gets round that.
- Nothing that's typed is stored on the device, apart from sign-in details. So a reload loses an unsaved form, and the browser suggests no earlier entries.

Answers:
- Nobody answers for someone else, not even the director.
- An answer says that the next move is mine, a teammate's on that case, or an outsider's.
- A note or an answer is saved only on the case, and names only the person, that its author chose. After Back or Forward, a choice of a person in a form is that same person or is empty, and an unsaved note may be lost.
- An answer is dated when it's given, and expires 168 hours later. Its author's next one takes its place. Of two from different devices, that's the one that reaches the server last.

Cases:
- A case always has two students and a supervising lawyer, who are three different people. So someone who leaves is replaced.
- A case is moving only when the current answer of someone on it claims the next move. Every other open case is stalled, even if its whole team is waiting on an outsider, when it's marked "Waiting outside".
- An answer ends for good when its author leaves the case or is disabled, when the teammate that it names leaves, or when the case is closed. Nothing else ends it early, and its author is then due to answer again.
- People who are waiting on each other in a circle are flagged, and so is anyone who is being waited on without knowing it, even on a case that's moving. Someone knows only when their own current answer claims the move.
- The director sees every stalled case, in the order of their next deadlines.
- An overdue deadline never hides the one that's coming, at the check-in, on the board or when closing a case.
- A case is never deleted. A closed one takes no answers, and its deadlines don't change.
- Every answer, follow-up and change to a deadline is an entry in the case's History, which says who made it and when. An entry is never edited or removed, and is seen by just those who can see the case.

Follow-ups and clashes:
- A follow-up never hides new trouble: an open case needs attention exactly when it has a concern that no holding follow-up covers.
- A follow-up is no answer. It never changes whether a case is stalled or who is due, and sends no mail.
- Every deadline that a warning counts or names really does clash, for that person.
- A clash is only a warning on the case's page. It never stops a change from being saved, changes whether a case is stalled or needs attention, makes an entry in History or sends mail.

## Other rules
Answers:
- People see their teammates' answers before they give their own.
- An outsider is the court, the client, the other side, an agency, or someone else, whom the note has to name.
- An answer is due again in its last 24 hours, while it still counts. "Still true" gives the same answer afresh.
- An answer doesn't count while its date is more than an hour ahead, as it is after a fast clock has been put right. Its author is asked again. If it claimed the move, the board says that the move was last claimed "now".
- A current answer's age is the whole 24-hour days since the first in an unbroken run of its author's answers on that case that give the same move, with the same teammate or outsider. Expiry doesn't break a run, but an answer's ending for good does. A new note breaks only a run of claims. If a wrong clock has put a run's dates out of order, the earliest counts. The Team list gives each current answer's age, and a board row gives its oldest.
- Someone can answer on a case 50 times in a day, from midnight UTC.

Deadlines:
- A case can have 1,000 deadlines, including those that have been met. A past date may be entered.
- A case's *next* deadline is the earliest that hasn't been marked as met, even if it has passed. While an open case's is overdue, the one that's *coming* is the earliest unmet one that's today or later, and it's named too, with its date and how soon it is. Of two on one day, the one that was added first comes first.
- Closing a case is refused if either deadline that its warning names has changed meanwhile, even by a day's passing. The director can then try again.
- History has each adding, editing, marking as met or not met, and removing of a deadline, in order among the answers. It gives the deadline's name and date, before and after for an edit.
- One person, even a director, can make 200 changes to a case's deadlines in a day, from midnight UTC. The next is refused, saying why. A change that's refused or alters nothing leaves no entry, and doesn't count. One that alters nothing isn't refused for the limit.
- Two deadlines clash when they're on different open cases, neither has been met, they have the same date, which is today or later, and someone is on both cases, in any seat, even if they're disabled.
- On a case's page, a deadline has a line under it for each person who is double-booked, in the order of the Team list, such as "Sam has 2 other deadlines that day". Each line then names that person's other deadlines, with links to their cases: the older case first, and within a case the one that was added first. It names three at most, and then says how many are left.

The board, concerns and follow-ups:
- Cases with no deadline come last, and of two that are due on the same day the older case comes first.
- Below the stalled cases, the board lists every moving case that has a concern, in the same order. A row says "Needs attention", with each uncovered concern in words, or else "Followed up", and either way shows a follow-up that holds. A figure counts the cases that need attention. A switch shows only their rows, says how many it hides, and is off whenever the board is opened.
- An open case can have any of these concerns, and a closed one has none:
  - It's stalled.
  - Nobody on it has a current answer.
  - Someone is waited on without knowing it: one for each person, whatever their seat.
  - A current claim is 21 days old or more: one for each run.
  - An unmet deadline is overdue: one for each deadline and date, whatever its name.
  - It's stalled, and an unmet deadline is due today or in the next seven days: one for each deadline and date.
- A director can follow up any open case, from its row on the board or its page. A follow-up has a note of what was done, not blank and up to 300 characters, and a date to look again, from today to 90 days ahead. History shows both.
- If "Follow up" is pressed on several rows before a form has opened, only the last press opens one. A form stays its case's until it's closed.
- The form says that the team will read the note, and lists the concerns that the case had when it was opened. If the case has one that it didn't list, saving is refused, what was typed is kept, and the list is brought up to date. A stall is such a concern if someone has claimed the move meanwhile. A listed concern that has gone doesn't stop the save, and isn't covered.
- A follow-up holds until its date begins, a newer one is recorded, or the case is closed. So one for today never holds, and just ends the one before. Reopening doesn't bring it back. It outlasts a change of team, and its author's being disabled or demoted.
- While it holds, a follow-up is shown at the team's check-in and on the case's page, and covers just the concerns that the case had when it was recorded. One that goes and comes back is covered again, except that a stall is new if anyone has claimed the move since the follow-up.

Teams and people:
- A student's seat fits only a student, and the supervisor's a lawyer or a director. A change of role is refused if it wouldn't fit a seat that the person holds on an open case, also when it comes with a new invitation. The director is told to replace them first.
- A case can't be reopened while a seat doesn't fit its holder's role. An open case that already has a misfit can still be edited and closed.
- Someone who is disabled can't be given a seat, but keeps and fits those that they have until they're replaced, and a teammate's answer that names them still counts. The case's Team list and the board mark them as disabled.
- A closed case's team can still read it. The director can still edit it, so as to take someone off.
- Nobody is given a name that another account has, even a disabled one, whatever its case, its spacing or the invisible characters that Unicode says to ignore. A director added by ADMIN_EMAIL is "Director", or "Director 2" if that's taken. History shows people's current names.
- Someone who has been invited can be put on a case at once, and keeps the seat if their invitation ends. It can't be withdrawn while they're on a case.
- People says "Disabled" of anyone who is, and otherwise "Invitation ended" if theirs has. Any director can "Invite again" anyone who hasn't accepted and isn't disabled, and is then the sender of a new invitation. A mail that's still unsent when its invitation ends goes out, and its link says that it has ended.

Mail, time and older data:
- Someone is mailed when a teammate's new answer starts them being waited on without knowing it, and at 08:00 on weekdays while an answer of theirs is due. No mail names a case or a person.
- Nobody is reminded before they accept their invitation, or while they're disabled. While one reminder to someone is still unsent, as when the mail relay is down, no other is added, even of the other kind.
- Apart from the daily limits, dates go by the server's time zone.
- Where data from an earlier release doesn't show what happened, nothing is guessed. An answer in it has ended if its reason still held at the upgrade, as when its author was disabled or off the case then, but not if they'd already been put back. Only an ending that it shows breaks a run, and its deadlines have no entries for earlier changes.
