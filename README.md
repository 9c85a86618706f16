# Only What Decides It

A fee waiver questionnaire that accepts "not sure" as an answer, and chases only the missing facts that could change the result.

- **Students** answer one question at a time, and see at once whether they qualify, don't, or are still undecided. They get a list of what's worth finding out, and can write to the office.
- **Clerks** see which cases are settled and what's holding up the rest, reply to students, check their answers, and record final decisions, which they can download. They can grant a page of waivers at once.
- **The bursar** drafts the routes, marks the conditions that must be checked, tries them as a student, sees whose results would change, and publishes them.

NOTES.md has the rules. To admit only invited students, change share/joining.stet.

## Starting it
    ADMIN_EMAIL=bursar@example.com ADMIN_PASSWORD='choose a long one' stet run --watch

Open http://127.0.0.1:8081 and sign in as that bursar. Press **Start from an example**, then **Review and publish**, and invite clerks under **People**. Students create their own accounts. `stet run` prints the mail that it would send, including their codes. It needs Node 22.15 or later.

The checks are `stet prove --thorough` and `stet test --thorough --scripts`. One of the scripts needs Python 3.9, and one test needs Chromium.

## What's proved
About the functions in share/ that work out a result, for any routes and answers:
- A student qualifies exactly when one route is wholly met, and fails exactly when every route has a definite failure.
- However each "not sure" and each unanswered question turned out, a settled result would be the same.
- Every question that's picked is on an open route, and its answer alone could make the difference. A yes or a no to all of them always settles the case. None is picked once it's settled.

About the functions in share/checking.stet, for any routes, answers and checks:
- A check counts in the place of its answer, and of no other. Below, a result always means the one that this gives.
- A case can be granted exactly when one route is wholly met, with each of its marked conditions checked. What the student answered to the marked ones makes no difference to that.
- A case can be refused exactly when every route has a definite failure that isn't open to objection. The time that's worked out for it is the earliest at which that's true.
- A student who can be refused still wouldn't qualify if any or all of the checks from the last seven days were withdrawn.

About every change that the server can save (`State.rules`, in src/state.stet), which is also checked as each is made:
- Only its student changes a case, and not while it has a decision. Each change gets the next number, and no answer is ever removed.
- Only staff record a decision, and never on their own case. It agrees with a settled result, under the newest answers, checks and routes.
- A grant is only recorded on a case that can be granted, and a refusal on one that can be refused at that moment, as above.
- Only staff change a case's checks, never their own, and not while it has a decision. A new check is of a question that's been answered and is on the newest routes, and has the time and the author of its change. Each change gets the next number.
- A decision is never edited, and only a bursar can remove one, by reopening someone else's case. Each reopening adds one to that case's count, and nothing else changes the count.
- Each decision, reopening, changed answer and change to a check adds its line to the history, and so does a result that a reopening changes. A line names who made the change and when, and never tells of a decision, a reopening, an answer, a check or a result that the change didn't bring. The wording of the reason for a reopening or a withdrawal is only tested.
- A student's message is marked as needing a reply. Only staff clear that, and no decision is recorded on the case until they have.
- A student can't add a line once they've added 200 themselves in the last 24 hours, and nobody else's lines count toward that. The count goes back through the history until a line is a day old, and leaves out the first release's lines.
- Only a bursar changes the draft or publishes. Nothing published, and nothing in a history, is ever changed or removed.
- Only staff set someone else's name.

About what each call does with the saved data:
- **Answering** saves the answer that was sent, and leaves the student's others alone. On an open case, it's accepted if the question is being asked, or was answered before and is still on a route, and the screen showed the answer that's saved. A change also has to be within the daily limit. Anything else is refused, apart from repeating the saved answer.
- **Checking** is accepted exactly when the case is open and is someone else's, the question has been answered and is on the newest routes, and the number that was sent is that of the check's last change. **Withdrawing** is the same, but needs a check in place of such a question. Each saves what was sent as that check, leaves the others alone, and leaves a message needing its reply.
- **Finalizing** is accepted exactly when the case is open, needs no reply and is someone else's, it can be granted or refused as was asked, and the answers' number, the checks' number, the edition and the count of reopenings that were sent are the current ones. It saves the outcome and the note that were sent.
- **Granting a list** ("Grant these") grants exactly those cases in the list that was sent which finalizing would grant, and which have never been reopened. Each gets the clerk's name, the note, and just one line. No other decision or history changes, so a second call can't give anyone a second of either. The reply counts the new grants, and names every listed student who didn't get one. Which rows the button counts, that the page sends just those that its confirmation listed, and the reasons that are given are only tested.
- **Reopening** is accepted exactly when a bursar sends those numbers for someone else's decided case.
- A student who has begun is sent their saved answers and checks, and the routes that apply to them. A clerk is sent the same, with the numbers that belong to them. That the page shows these, and sends back the answer that was pressed and the numbers that it showed, is only tested. So are the name that's shown on a check, and that a screen's own checks don't stop its decision.
- Replying, or saying that no reply is needed, clears only the message that was sent as seen.
- A student who has begun can always write, unless they're at the daily limit. A message that's accepted is saved as it was sent, and what's published is the routes that the bursar sent as seen.
- **Publishing** adds a line to every open case whose result it changes.
- A case's row for **the spreadsheet** is made exactly when it has a decision or has ever been reopened, and gives that decision or says `reopened`. Its other cells, and putting the rows in the file, are only tested.
- Only one call **disables or enables an account**, and it refuses anyone but a bursar.

About what people can find out (src/privacy.stet, and src/access.stet):
- What a student is sent about their account, their case and the routes doesn't depend on the draft, on anyone else's case or checks, or on whether they have one. Nor does the reply when they answer, write a message, or ask for someone else's history.
- Each line that a student is sent of their own history is one that's saved there. That its paging and the ids of its lines give nothing away is only tested.
- A clerk's list of cases and their view of one don't depend on the draft, and nor does the refusal when they ask for the draft or its impact, or the test of whether one listed case is passed over.
- Apart from the store's rules, only one function can open saved answers, checks, decisions, histories, unread messages and counts of reopenings, and it only does so for their student or for staff. Any code can still see who has a case, checks, a decision or a history.

Where the proofs stop:
- They take Stet's store and sign-in on trust, including who the caller is, what the time is, and that a student can't call what's for staff.
- They say nothing of a call that panics or never ends, of how long a reply takes, or of rows that an earlier release saved. A history's lines from the first release have ids that count the other students whose results changed at the same time, and going back to that release puts new lines out of order.
- The proofs about what people can find out cover the calls that are named above, and not one that's added later.

## What's only tested
All that the screens show, the order of the questions, the office's lists and counts, the rest of the spreadsheet, mail, all else about accounts and roles, when a reply or a publication is accepted, and editing the draft and turning it into routes.
- src/privacy.tests looks for a leak in every route, including new ones. It varies whether a case exists, a changed answer, a message each way, clearing one, a decision, a grant from the list, a reopening, a check, its withdrawal, the draft and an email address.
- src/case_model.tests compares the server with a plain model of a case, on generated steps that include checks, marks, grants from the list, passing days and crashes.
- src/spreadsheet.tests compares the spreadsheet with a plain record, on generated days of decisions and reopenings.
- src/races.tests has two clerks decide, a student change an answer, and the bursar publish and reopen, in all 120 orders and also overlapping. A student also writes as two clerks decide, two checks race a grant, and two lists race each other, a single grant and a changed answer.
- The other tests include screens that are out of date, a case that changes while the clerk's dialog is open or their own message is being sent, and lost replies. One measures the list and its confirmation on a phone.

The office's list works out every case each time that anything is saved. For 10,000 cases, that took 35 ms under 8 routes, and 220 ms under 24. The spreadsheet reads the whole history of each case that's been reopened, which took 130 ms for 10,000 short ones. With up to four checks on each case, all with the longest source, the list of 10,000 took 56 ms. Granting the largest page, of 1,000, with the longest note took 0.3 s. test/busy_day.py takes `STUDENTS=10000`.

The daily limit reads back through a history's last day. After 100,000 lines from the office in one day, the student's message took 0.3 s, so some three million would take it past a request's 10 s.

## Where things are
- share/ has the logic that the server and the page both use. Start with verdict.stet and asking.stet, and then checking.stet.
- src/ is the server. state.stet has the saved data and its rules, and access.stet says who may do what. src/scenes/ tests the screens against the real server.
- site/ is the page, which starts in site/src/app.stet. After a change to a saved type, run `stet accept`.

The page uses Stet's look, data tables, tabs, dialogs, menus, toasts and icons. It leaves out these parts:
- `MultiSelect`, for a route's conditions. They're whole sentences, which read better as checkboxes than as chips.
- extra/sortable. The order of routes and conditions changes no result, and the app picks the order of the questions.
- The data table's checkboxes. "Grant these" takes the page that's showing, so there's nothing to select.
- Shortcuts. A stray key shouldn't be able to answer a question or decide a case.

## Putting it online
For a hosting service, run `stet release --verify --target x86_64-linux-gnu` and then `stet deploy docker`, which adds a Dockerfile and out/backup. Ship everything in out/, and give it these settings. `stet doc DEPLOY BACKUPS` has the rest.
- HOST=0.0.0.0 serves other machines, and PORT is 8080 by default. HOSTS lists the names that people call it by, separated by commas, such as notes.example.com or a router's nas.lan or nas.fritz.box. The server refuses any other, apart from an address or a local name such as localhost.
- STET_BEHIND_PROXY=https says that a proxy in front of it handles TLS. With no proxy, as on a local network, set it to `none`. Passwords and cookies then travel unencrypted.
- DATA is the folder that it saves in, which has to be on a disk that lasts. After the first start, set DATA_THERE=1, so that it won't start empty if that disk is missing. Back it up with `out/backup --from FOLDER --to NEW_FOLDER`, and never with cp.
- ADMIN_EMAIL and ADMIN_PASSWORD add a bursar. Use an address that's yours, since its mail can reset the password. If no bursar can sign in, a new address adds another.
- A release from before checks won't start on data that has a check or a mark, so going back to one takes a backup.
- SMTP is the mail relay's HOST:PORT, and SMTP_LOGIN is user:password@HOST if it needs a login. MAIL_FROM is the sender's address, and SITE_URL is where a mail's links lead.
