# Notes

## Rules that always hold
SPEC.md says when a student qualifies, and when they fail. In these rules, "I" is a student.

### Who may do what
- **A visitor** can only join or sign in. Whoever joins is a student.
- **A student** sees the published routes and their own case, answers its questions, and writes to the office about it. No other student can see that case, or tell that they have one.
- **A clerk** also sees every case, writes to its student, checks their answers, and records final decisions. No clerk can lock a student out.
- **The bursar** can do all that a clerk can. Only the bursar sees, changes or publishes the draft, reopens cases, gives out roles, and disables and enables accounts.
- Nobody checks, decides or reopens their own case.
- A person is an account, even if two email addresses reach one mailbox. So someone who joins twice has two cases, and a clerk can decide the case of their second account.

### Answers and results
- "Not sure" never counts as no, or as yes, and nor does a question that I haven't reached.
- I'm only asked about conditions on routes that are still open, and only if my answer could change the result. Once my result is settled, I'm asked nothing more.
- Nobody but me can change my answers, and none is ever removed. Answering one question leaves the others as they were.
- The last answer that I press in a tab is the one that's saved, or I'm told that it wasn't.
- The office can only check a question that I've answered and that's on the newest routes. Its check never changes my answer, but counts in its place everywhere. "Couldn't confirm" counts as "not sure".
- What anyone writes is saved whole, or they're told why it wasn't.

### Decisions
- Only a settled case is decided, and the decision agrees with its result.
- No waiver is granted unless one route is wholly met, with each of its marked conditions checked.
- I'm never refused because of a check that differs from my answer until I've had seven days to object. Every route needs a definite failure that isn't open to objection. A check is open to it for 168 hours after it's recorded or replaced, even with the same finding, except while my own answer agrees with it.
- No decision is recorded on my case while a message of mine needs a reply.
- A clerk can't finalize a case that has changed since they saw it, even if it was changed back. A change is a new or changed answer, new routes, a reopening, or a change to a check from any other screen.
- Nobody is granted a waiver by "Grant these" unless its confirmation listed them.
- A second press, or a lost reply, never gives me a second decision or a second line in my history.
- A decision is never edited, and the answers and checks behind it are locked until the case is reopened, which takes a reason.

### Records
- Every decision, reopening and changed answer has its line in the case's history, in the name of whoever made it. So does each check that's recorded, replaced or withdrawn, and each change of result that new routes cause.
- Nothing is ever changed in a case's history, or removed from it.
- A case that has once been decided always has one row in the spreadsheet, which says how it stands today. The row gives its decisions in the order that they were made, whatever the clock said, and whichever release saved them.
- What's been published is never changed. A later change is a new edition, and a decided case keeps the edition that it was decided under.
- There's always at least one route in an edition, and at least one condition on a route.

## Other rules that a user would notice

### Accounts
- Whoever joins may choose any name. Clerks see their confirmed email address on the case.
- There's one waiver, and each account has one case, which it keeps if it becomes a clerk's. Nobody applies again each year.
- Any bursar can demote or disable another. A disabled student's case can still be decided.
- Clerks can invite students, and withdraw an invitation that hasn't been accepted, which frees its address even if a bursar had disabled it.
- An invitation still works, with the role that it gave, after its sender is demoted or disabled. It expires after a week. That address then can't join until the invitation is sent again or withdrawn.

### Routes
- The newest routes apply to every case that has no decision, even one that qualified before, one that's been reopened, or the publishing bursar's own.
- A condition can be met by a no, as for "Does a sponsor pay your fees?". Routes that share a condition want the same answer to it, and it can't be removed while a route has it.
- An answer and its check belong to the exact words of their question, which is saved without the spaces at its ends. A reworded question is asked afresh, and loses its check with no warning. Both come back if the old words do. A new hint changes nothing.
- No two conditions have the same question, and no two routes the same name. For this, case is ignored, any run of spaces, tabs or line breaks counts as one space, and those at either end and characters with no width count for nothing. If an earlier release saved such twins, the only edit that either accepts is rewording or removing it.
- The mark "Must be checked" is drafted and published like any other change. It changes no result, so it adds no line and sends no mail.
- Discarding the draft also deletes its conditions that are on no route. It's refused if anything in the draft has changed since the bursar saw it.

### Answering
- There's no step to submit. A case begins with its first answer, and the office sees it from then on.
- A question on an open route is skipped if another open route needs only some of the same facts, and not that one. Questions that bear on the most routes come first, and then those that are nearest to finishing one.
- Until the final decision, a student can press any answer to a question that they're being asked, or have answered and that's still on a route. Their own earlier press in that tab doesn't stop it, even after a reload. Only these do, and the tab says so:
  - It would change an answer, and another tab has pressed that question since this screen was last brought up to date. That's so even if the other press changed nothing, or was changed back. The next try works.
  - It's a first answer to a question that's become needless, even through their own last press.
  - It would change an answer, and they're at the daily limit, even through their own last press.
- The daily limit is 200 messages and changed answers in 24 hours, so that nobody can fill the disk. The office isn't limited, and its lines don't count against the student. Nor do first-release lines, which src/line_ids.stet explains.
- Pressing the saved answer adds no line, doesn't count toward the daily limit, and doesn't stop a clerk's decision.

### Checks
- A check is Yes, No or Couldn't confirm, with a source. Any clerk or bursar can replace one, or withdraw it with a reason, even if its question leaves the routes as they do so. It outlasts a reopening, and doesn't move the case's "Last change".
- Both sides see an answer beside its check, with the source, the author and the date. The student can still change the answer, and is told that the check counts instead. While a "Couldn't confirm" could change the result, they're told that the office needs proof.
- A student who qualifies but can't yet be granted is told that the office has checks to make. Their case is under "Needs checking" and not "Ready to decide", and its screen lists what's left to check on each wholly met route. A refusal needs no checks, and a grant doesn't wait for objections.
- A student objects by writing. A case that's waiting for objections is under "Ready to decide". Its row, its screen and the student's screen give the earliest time that it can be refused, to the second, until the server's clock reaches it.
- Changing the answer doesn't start a check's 168 hours again. They run even while the case is decided, the question is off the routes, the account is disabled or its mail is lost. Otherwise someone who has left could never be refused.

### Messages and mail
- The student sees all of their history, and can still write after a decision.
- A student's message needs a reply until a clerk replies or clears it, and a check does neither. Meanwhile the case is under "Needs a reply" as well as in its own pile, and can be reopened. An open case's screen warns of the message once, by the decision if one is offered. A decision that's already under way is refused with that same warning, and its note is kept. The page doesn't let a clerk clear their own message, but a direct call does.
- When the office adds to a student's history, the app tries to email them, without saying what happened. The mail is dropped if their account is disabled when it comes up to be sent, which is at once unless mail is being held up. So mail that's held up until the account is enabled again goes out. Mail that's refused, as for a full mailbox, or that can't be sent for three days, is given up, and the office isn't told.

### The office's screens
- If what a clerk is acting on has changed since they began, their next try is refused and says why, even if they watched it change or it was changed back. The try after that works.
  - For a decision, that's any change to the case, as above, since they opened it. A try that's refused for a message that needs a reply doesn't count as the one.
  - For a check, it's a change to that check, and the refusal says who made it. A change to the answer, or to another check, doesn't stop it.
  - For replying or clearing, it's a message that came after they opened the case.
  - A reopening is the exception. It applies to the decision that's on the bursar's screen when they send it, even if that changed while they typed the reason. It's refused if the screen is out of date.
- "Grant these (N)", under "Ready to decide", grants the rows that say "Qualifies" on the page that's showing, as searched and sorted. There's no button if N is 0, and refusals are made one at a time.
  - It leaves out the clerk's own case, one that needs a reply, and one that has ever been reopened, since the bursar's reason has to be read first. It includes a disabled student, and doesn't point them out.
  - Its confirmation lists each student's name and email address as they were when the button was pressed, and takes one optional note, which each of them gets.
  - A listed case that has since changed, been decided or come to need a reply is passed over, and the rest are granted. The screen says how many were granted. It names each student who wasn't, and says why, until the clerk dismisses that or reloads the page.
- A pile that has been chosen, by its tab or by Back, says so until it has loaded. It never shows another pile's rows or button.
- The spreadsheet is offered once it has a row. While a case is reopened, "Decision" is `reopened`, the date and "Decided by" are those of its latest reopening, and "Edition" is empty. "Earlier decisions" has each one that a reopening withdrew, oldest first, as in `granted; refused`.

### Text
- A message, a decision's note or a reopening's reason has up to 2,000 characters. A check's source, or the reason for withdrawing it, has up to 500, and can't be blank. Any text that's over its limit is refused, and stays in its field.
- Long text wraps, even if it has no spaces, and never widens the page. Only one's own name in the top bar is cut short instead.
