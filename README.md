# Only What Decides It

A fee waiver questionnaire that accepts "not sure" as an answer, and chases only the missing facts that could change the result.

- **Students** answer one question at a time, and see at once whether they qualify, don't, or are still undecided. They get a list of what's worth finding out, and can write to the office.
- **Clerks** see which cases are settled and what's holding up the rest, reply to students, check their answers, and record final decisions, which they can download. They can grant a page of waivers at once.
- **The bursar** drafts the routes, marks the conditions that must be checked, tries them as a student, sees whose results would change, and publishes them.

NOTES.md has the rules. To admit only invited students, change share/joining.stet.

## Starting it
    ADMIN_EMAIL=bursar@example.com ADMIN_PASSWORD='choose a long one' stet run --watch

Open http://127.0.0.1:8081 and sign in as that bursar. Press **Start from an example**, then **Review and publish**, and invite clerks under **People**. Students create their own accounts. `stet run` prints the mail that it would send, including their codes. It needs Node 22.15 or later.

The checks are `stet prove --thorough` and `stet test --thorough --scripts`. One of the scripts needs Python 3.9, and the tests that measure a screen need Chromium.

## What's proved
These are proved of the server, and of the logic in share/. What the page shows and sends is only tested.

A case is *open* while it has no decision. A *person* is an account, so someone with two email addresses is two people. A *check* is what the office found when it looked into an answer. A check that differs from the student's answer is *open to objection* for seven days.

**Results,** for any routes, answers and checks:
- A check counts in the place of its answer, and of no other.
- A student qualifies exactly when one route is wholly met, and fails exactly when every route has a definite failure.
- However each "not sure" and each unanswered question turned out, a settled result would be the same.
- A question is only asked if it's on a route that hasn't failed, and its answer could make the difference. A yes or a no to all those that are asked always settles the case, and none is asked after that.
- A case can be granted exactly when one route is wholly met, and the office has checked each condition on it that's marked "Must be checked". What the student answered to those makes no difference.
- A case can be refused exactly when every route has a definite failure that isn't open to objection. The earliest time of refusal that's worked out is the first moment at which that's true.
- A student who can be refused still wouldn't qualify if any or all of the last seven days' checks were withdrawn.

**Every change that the server saves** keeps these rules (`State.rules`, in src/state.stet), which are also checked as it's made:
- Only a student changes their own answers, and only while their case is open. No answer is ever removed. Nobody else changes the record of their presses.
- Only staff change a case's checks, and only on someone else's open case. A new check is of a question that's been answered and is on the newest routes, and records who made it and when.
- Only staff decide a case, and never their own. It has to be one that can be granted or refused at that moment, as above, under the newest answers, checks and routes.
- A student's message needs a reply until staff clear it, and the case can't be decided until then. This doesn't stop a clerk from clearing their own.
- A decision is never edited. Only a bursar can remove one, by reopening someone else's case.
- Each change to a case's answers or checks is counted, and so is each reopening. That's how the server can tell that a clerk's screen is out of date.
- Each decision, reopening, changed answer and change to a check adds a line to the history, and so does a result that a reopening changes. A line says who did it and when, and never tells of one of these that didn't happen. The words of the reason for a reopening or a withdrawal are only tested.
- A student who has added 200 lines to their history in the last 24 hours can't add another. Nobody else's lines count toward that, and nor do the first release's.
- Only a bursar changes the draft or publishes. Nothing published, and nothing in a history, is ever changed or removed.
- Only staff set someone else's name.

**What each call does:**
- **Answering** saves the answer that was sent, and leaves the student's others alone. It needs an open case, and a question that's being asked, or was answered before and is still on a route. It's then accepted, unless it's a change past the daily limit, or a change to a question that another tab has pressed since the student's screen was drawn. Every accepted press counts for that, and a tab's own never do. Sending the saved answer again leaves the case and its history as they were. That a tab sends each press in order, names its own earlier ones, and tells of a refusal is only tested.
- **Checking** is accepted exactly when the rule on checks above allows it, and that check hasn't changed since the clerk saw it. **Withdrawing** a check is the same, but works even if its question has left the routes. Each saves what was sent, leaves the other checks alone, and clears no message.
- **Finalizing** is accepted exactly when the case is open, the rules above allow that decision, and there's been no change to its answers, checks or routes, and no reopening, since the clerk saw it. It saves the outcome and the note that were sent.
- **"Grant these"** grants exactly those of the cases that it's sent which finalizing would grant, and which have never been reopened. Each gets the clerk's name, the note, and just one line. No other decision or history changes, so a second call can't give anyone a second of either. The reply counts the new grants, and names everyone who was sent and didn't get one. That it names nobody else, and the reasons that it gives, are only tested.
- **Reopening** is accepted exactly when a bursar asks for it on someone else's decided case, which hasn't changed since they saw it.
- **Opening a case** gives its saved answers and checks, the routes that apply to it, and whether it was granted or refused. The names, the email address, and the decision's note and date that come with those are only tested.
- **Reading a history** gives only lines that are saved in it. That it leaves none out and keeps their order is only tested.
- **Writing** always works for a student who has answered a question, unless they're at the daily limit. A message is saved as it was sent. Replying, or saying that no reply is needed, clears only the message that the clerk saw.
- **Publishing** gives students the routes that the bursar saw, and adds a line to every open case whose result it changes.
- **The spreadsheet's** row for a case is made exactly when it has a decision or has ever been reopened, and gives that decision or says `reopened`. Its other cells, and putting the rows in the file, are only tested.
- **Disabling or enabling an account** is done by one call, which refuses anyone but a bursar. That a clerk can't shut a student out in some other way, such as by removing their account, is only tested.

**What people can find out** (src/privacy.stet and src/access.stet):
- What a student is sent about their account, their case and the routes doesn't depend on the draft, on anyone else's case, or on whether anyone else has one. Nor does the reply when they answer, write a message, or ask for someone else's history. That the pages and ids of their own history give nothing away is only tested.
- The draft has no effect on a clerk's list of cases, their view of one, or whether "Grant these" passes one over. A clerk who asks for the draft, or for whose results it would change, learns nothing of it.
- Apart from the rules on saving, all code opens saved answers, presses, checks, decisions and histories through one function, which only lets in their student or staff. That doesn't cover what's done with them once they're open, who has any of them, who has a message waiting, or how often a case was reopened.

**Where the proofs stop:**
- Wherever these say what someone "saw", the server goes by what their page sends. It's only tested that the page sends what it showed and the answer that was pressed, and that a clerk's own checks don't stop their decision. So is which rows "Grant these" counts, and that it sends just those that its confirmation listed.
- The proofs about what people can find out cover only the calls that they name.
- They all take Stet's store and sign-in on trust, including who the caller is, what the time is, and that a student can't call what's for staff.
- They say nothing of a call that crashes or never ends, of how long a reply takes, or of what an earlier release saved. A history's lines from the first release have ids that count the other students whose results changed at the same time, and going back to that release puts new lines out of order on the screen, though not in the spreadsheet.

## What's only tested
All that the screens show, the order of the questions, the office's lists and counts, the rest of the spreadsheet, mail, all else about accounts and roles, when a reply or a publication is accepted, and editing the draft and turning it into routes.
- src/privacy.tests looks for a leak in every route, including new ones. It varies whether a case exists, a changed answer, a repeated one, a message each way, clearing one, a decision, a grant from the list, a reopening, a check, its withdrawal, the draft and an email address.
- src/case_model.tests compares the server with a plain model of a case, on generated steps that include presses from two tabs, checks, marks, grants from the list, passing days and crashes.
- src/scenes/pressing.tests presses answers in one tab and in two, on generated connections that delay, lose and repeat them.
- src/scenes/long_text.tests measures the screens and dialogs that show what people write, on a phone and in a narrow window, with each text at its longest and no spaces.
- src/scenes/writing.tests pastes the longest text, and one that's too long, into each field for a note, a message, a reason, a source, the draft or an invited name.
- src/spreadsheet.tests compares the spreadsheet with a plain record, on generated days of decisions and reopenings. It also checks their order on generated histories, with any times, and lines from the first release anywhere among them.
- src/races.tests has two clerks decide, a student change an answer, and the bursar publish and reopen, in all 120 orders and also overlapping. A student also writes as two clerks decide, two checks race a grant, and two lists race each other, a single grant and a changed answer.
- The other tests include screens that are out of date, a case that changes while the clerk's dialog is open or their own message is being sent, lost replies, and moving among the piles while offline. One measures the list and its confirmation on a phone.

The office's list works out every case each time that anything is saved. For 10,000 cases, that took 35 ms under 8 routes, and 220 ms under 24. The spreadsheet reads the whole history of each case that's been reopened, which took 130 ms for 10,000 short ones. With up to four checks on each case, all with the longest source, the list of 10,000 took 56 ms. Granting the largest page, of 1,000, with the longest note took 0.3 s. test/busy_day.py takes `STUDENTS=10000`.

The daily limit reads back through a history's last day. After 100,000 lines from the office in one day, the student's message took 0.3 s, so some three million would take it past a request's 10 s.

## Where things are
- share/ has the logic that the server and the page both use. Start with verdict.stet and asking.stet, and then checking.stet.
- src/ is the server. state.stet has the saved data and its rules, and access.stet says who may do what. src/scenes/ tests the screens against the real server.
- site/ is the page, which starts in site/src/app.stet. After a change to a saved type, run `stet accept`.

The page uses Stet's look, data tables, tabs, dialogs, menus, toasts and icons. It leaves out these parts:
- `MultiSelect`, for a route's conditions. They're whole sentences, which read better as checkboxes than as chips.
- extra/sortable. The order of routes and conditions changes no result, and the app picks the order of the questions.
- The data table's checkboxes. "Grant these" takes the page that's showing, so there's nothing to select.
- Shortcuts. A stray key shouldn't be able to answer a question or decide a case.

## Putting it online
For a hosting service, run `stet release --verify --target x86_64-linux-gnu` and then `stet deploy docker`, which adds a Dockerfile and out/backup. Ship everything in out/, and give it these settings. `stet doc DEPLOY BACKUPS` has the rest.
- HOST=0.0.0.0 serves other machines, and PORT is 8080 by default. HOSTS lists the names that people call it by, separated by commas, such as notes.example.com or a router's nas.lan or nas.fritz.box. The server refuses any other, apart from an address or a local name such as localhost.
- STET_BEHIND_PROXY=https says that a proxy in front of it handles TLS. With no proxy, as on a local network, set it to `none`. Passwords and cookies then travel unencrypted.
- DATA is the folder that it saves in, which has to be on a disk that lasts. After the first start, set DATA_THERE=1, so that it won't start empty if that disk is missing. Back it up with `out/backup --from FOLDER --to NEW_FOLDER`, and never with cp.
- ADMIN_EMAIL and ADMIN_PASSWORD add a bursar. Use an address that's yours, since its mail can reset the password. If no bursar can sign in, a new address adds another.
- A release from before presses were recorded won't start once a student has pressed an answer, so going back to one takes a backup. The same goes for one from before checks, once there's a check or a mark.
- SMTP is the mail relay's HOST:PORT, and SMTP_LOGIN is user:password@HOST if it needs a login. MAIL_FROM is the sender's address, and SITE_URL is where a mail's links lead.
