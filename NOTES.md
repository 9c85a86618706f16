# Notes

## Open questions
There are none. The reviews' questions are settled as the program stands, and the rules below say how.

## Rules that always hold

### Who may do what
- **A visitor** can only join or sign in. Whoever joins is a student.
- **A student** sees the published routes and their own case, answers its questions, and writes to the office about it.
- **A clerk** also sees every case, writes to its student, checks their answers, and records final decisions.
- **The bursar** can do all that a clerk can, and also drafts and publishes the routes, reopens cases, gives out roles, and disables and enables accounts.
- Each email address counts as a different person, even if two reach one mailbox. So "my case" and "their own" mean that account's. Someone who joins twice has two cases, and a clerk can decide the case of their second account.

### Results
- I qualify when I meet every condition on one route.
- I don't qualify only when every route has a condition that I definitely fail.
- Until then I'm undecided. "Not sure" never counts as no, or as yes, and nor does a question that I haven't reached.
- I'm only asked about conditions on routes that are still open, and only if my answer could change the result.
- Once my result is settled, I'm asked nothing more.
- If the office has checked an answer of mine, the check counts in its place, in all of the above and everywhere else. "Couldn't confirm" counts as "not sure".

### Cases
- No other student can see my case, or tell that I have one.
- No clerk can lock me out of my case.
- Nobody but me can change my answers, and a check never does. Answering one question leaves my other answers as they were.
- The last answer that I press in a tab is the one that's saved, or I'm told that it wasn't. My own earlier press of that question in that tab never stops it, even after a reload, unless it took me to the daily limit.
- What I write is saved whole, or I'm told why it wasn't.
- Only a clerk or the bursar decides a case, and never their own.
- Only a settled case is decided, and the decision agrees with its result.
- No waiver is granted unless one route is wholly met, with each of its marked conditions checked.
- I'm never refused because of a check that differs from my answer until I've had seven days to object. Every route needs a definite failure that isn't open to objection, and a check is open to it for 168 hours after it's recorded or replaced, except while my own answer agrees with it. Those hours run even while my case is decided, its question is off the routes, or my account is disabled. Otherwise someone who has left could never be refused.
- Only staff check a case, and never their own. They can only check a question that I've answered and that's on the newest routes.
- No decision is recorded on my case while a message of mine is waiting for staff to reply to it or clear it.
- A clerk can't finalize answers that have changed since they saw them, even if they were changed back. The same goes if new routes have been published, or a check has been changed from any other screen.
- Nobody is granted a waiver by "Grant these" unless its confirmation listed them.
- A second press, or a lost reply, never gives me a second decision or a second line in my history.
- A decision is never edited, and the answers and checks behind it are locked. Only the bursar can reopen a case, and never their own. They have to give a reason.
- Every decision, reopening and changed answer has its line in the case's history, in the name of whoever made it. So does each check that's recorded, replaced or withdrawn.
- Nothing is ever changed in a case's history, or removed from it.
- A case that has once been in the spreadsheet is always in it, and its row says how it stands today.
- The spreadsheet gives a case's decisions in the order that they were made, whatever the clock said. That includes those from the first release.

### Routes
- Only the bursar sees the draft, changes it or publishes it.
- What's been published is never changed. A later change is a new edition, and a decided case keeps the edition that it was decided under.
- There's always at least one route in an edition, and at least one condition on a route.

## Other rules that a user would notice
- Anyone who confirms an email address is a student, and may choose any name. Clerks see that address on the case.
- There's one waiver, and each account has one case. Nobody applies again each year.
- The newest routes apply to every case that has no decision yet, even one that qualified before.
- A bursar who has a case may publish routes, even ones that make them qualify.
- A condition can be met by a no, as for "Does a sponsor pay your fees?". Routes that share a condition want the same answer to it.
- An answer belongs to the exact words of its question. A reworded question is asked afresh, but a new hint changes nothing. If the old words come back, so does the answer. A check belongs to those words in the same way, so rewording a question drops its checks, with no warning, unless the old words come back. A check is still there after a reopening.
- A check is Yes, No or Couldn't confirm, with a source. Any clerk or bursar can replace one, or withdraw it with a reason. A source or a reason has up to 500 characters, and can't be blank.
- A try at a check is refused, and says who changed it, if that check has changed since the clerk began, even if it was changed back. The try after that works. A change to the answer, or to another check, doesn't stop it.
- Replacing a check starts its 168 hours again, even if the finding is the same. A student who changes their answer doesn't start them again.
- A check that was being withdrawn when its question left the routes can still be withdrawn.
- Both sides see an answer beside its check, with the source, the author and the date. The student can still change the answer, and is told that the check counts instead. While a "Couldn't confirm" could change the result, they're told that the office needs proof.
- The bursar marks a condition "Must be checked" in the draft, and publishes that like any other change. A mark changes no result, so it adds no line and sends no mail.
- A student who qualifies but can't yet be granted is told that the office has checks to make. Their case is under "Needs checking" and not "Ready to decide", and its screen lists what's left to check on each wholly met route. A refusal needs no checks, and a grant doesn't wait for objections.
- A case that's waiting for objections is under "Ready to decide". Its row, its screen and the student's screen give the earliest time that it can be refused, to the second, until the server's clock reaches it. The student objects by writing.
- A check doesn't count as a reply, and doesn't move a case's "Last change".
- A question on an open route is skipped if another open route needs only some of the same facts, and not that one.
- Questions that bear on the most routes come first, and then those that are nearest to finishing one.
- A student can change any answer until the final decision, within the daily limit below. A first answer to a question that's no longer being asked is refused, even if it's their own last press that closed its routes.
- A press that would change an answer is refused if that question has been pressed in another tab since this screen was last brought up to date. That's so even if the other press changed nothing, or the answer was changed back. The tab says which answer wasn't saved, and the next try works.
- Pressing the saved answer adds no line, doesn't count toward the daily limit, and doesn't stop a clerk's decision.
- Long text wraps, even if it has no spaces, and never widens the page. Only one's own name in the top bar is cut short instead.
- There's no step to submit. A case begins with its first answer, and the office sees it from then on.
- A history shows messages, changed answers, checks, decisions, reopenings, and any change of result that new routes caused. The student sees all of it, and can still write after a decision. The first release's lines stay as they are.
- Once a student has sent 200 messages and changed answers in 24 hours, they have to wait before sending another, so that nobody can fill the disk. They can still answer a new question. The office isn't limited, and its lines don't count against them.
- When the office adds to a student's history, the app tries to email them. The mail never says what happened.
- Mail is never sent for what happened while an account was disabled. That's judged as the mail comes up to be sent, which is at once unless mail is being held up.
- Mail that's refused, as for a full mailbox, or that can't be sent for three days, is given up. The office isn't told, and a check's 168 hours run all the same.
- A message, a decision's note or a reopening's reason has up to 2,000 characters. Any text that's over its limit is refused, and stays in its field. A question is saved without the spaces at its ends.
- A student's message is under "Needs a reply" until a clerk replies or clears it. If it came after the clerk opened the case, their first try at either is refused and says so. The page doesn't let a clerk clear their own message, but a direct call does.
- A case that's under "Needs a reply" stays in its other pile too, and can be reopened. An open case's screen warns of the message once, by the decision if one is offered, and only until it's dealt with. A try that's already under way is refused with that same warning, and the clerk's note is kept.
- If a case gets a new answer, a change to its checks, new routes or a reopening while a clerk has its screen open, their next try at finalizing it is refused and says why, even if they watched it change. The try after that works. A try that's refused for a waiting message doesn't count as that one. A check that was made on that screen doesn't stop it.
- A pile that has been chosen, by its tab or by Back, says so until it has loaded. It never shows another pile's rows or button.
- "Grant these (N)", under "Ready to decide", grants the rows that say "Qualifies" on the page that's showing, as searched and sorted. There's no button if N is 0. Refusals are made one at a time.
- That button leaves out a case that has ever been reopened, since the bursar's reason has to be read first. It also leaves out the clerk's own case and one that needs a reply, which the rules above don't let them decide. It includes a disabled student, and doesn't point them out.
- Its confirmation lists each student's name and email address as they were when the button was pressed, and takes one optional note of up to 2,000 characters, which each of them gets. Cancelling changes nothing. Each grant is then like any other by that clerk.
- If a listed case has since been decided or reopened, or has a new answer, a changed check, new routes or a message that needs a reply, it's passed over and the rest are granted. The screen says how many were granted. It names each student who wasn't, and says why, until the clerk dismisses that or reloads the page.
- A reopening applies to the decision that's on the bursar's screen when they send it, even if that changed while they typed the reason. It's refused if the screen is out of date.
- A reopened case comes under the newest routes, and its history says so if they change its result. A clerk's screen from before the reopening can't finalize it.
- The spreadsheet has one row for each case that has ever been decided, and is offered once there's one. While a case is reopened, "Decision" is `reopened`, the date and "Decided by" are those of its latest reopening, and "Edition" is empty. "Earlier decisions" has each one that a reopening withdrew, oldest first, as in `granted; refused`.
- No two conditions have the same question, and no two routes the same name. For this, case is ignored, any run of spaces, tabs or line breaks counts as one space, and those at either end and characters with no width count for nothing.
- Twins that an earlier release saved stay until the bursar rewords or removes one. Until then, any other edit to either is refused.
- A condition can't be removed while a route has it.
- Discarding the draft also deletes its conditions that are on no route. It's refused if anything in the draft has changed since the bursar saw it.
- A student who becomes a clerk keeps their case, and the case of one who's been disabled can still be decided.
- Clerks can invite students, and withdraw an invitation that hasn't been accepted, which frees its address even if a bursar had disabled it. Any bursar can demote or disable another.
- An invitation outlasts its sender's account: it still works, with the role that it gave, after they're demoted or disabled. It expires after a week. That address then can't join until the invitation is sent again or withdrawn.
