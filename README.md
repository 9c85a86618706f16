# Only What Decides It

This is a web app in which students apply to have their university fees waived. The bursar sets out several routes to a waiver, each a list of yes-or-no conditions. A student may answer "not sure", and is only asked for the missing facts that could change their result.

- **Students** answer one question at a time, and see at once whether they qualify, don't, or are still undecided. They get a list of what's worth finding out, and can write to the office.
- **Clerks** reply to students, check their answers, and record final decisions, which they can download as a spreadsheet. They can grant a page of waivers at once.
- **The bursar** drafts the routes, marks the conditions that must be checked, sees whose results would change, and publishes them. The bursar can also do a clerk's work, and reopen a case.

SPEC.md is the brief, and NOTES.md has the rest of the rules.

## An example
You need Stet, and Node 22.15 or later. Start the server from this folder. It saves in data/, and the steps below take that to be new.

    ADMIN_EMAIL=bursar@example.com ADMIN_PASSWORD='choose a long one' stet run --watch

1. Once it prints `ready`, open http://127.0.0.1:8081 and sign in with that address and password.
2. Press **Start from an example**, **Review and publish**, and then **Publish**.
3. Open the same address in a private window, and press **Create an account**. Enter ann@example.com, the name Ann and a long password, and press **Join**. The server prints its mail in the terminal, so copy the code from there, and press **Join** again.
4. As Ann, answer **Yes** to being enrolled, **No** to having a sponsor, and **Not sure** to having refugee status. She's "Still undecided", and that last question is under "Worth finding out".
5. Change that answer to **Yes**. The screen says "You qualify", and asks nothing more.
6. In the bursar's window, press **Cases**, **Ann**, **Grant the waiver**, and then **Grant**.
7. Press **All cases**, and then **Download decisions**. The file has her row, with the day's date:

       Student,Email,Decision,Date (UTC),Decided by,Edition,Earlier decisions
       "Ann","ann@example.com","granted","2027-01-09","The Bursar","1",""

The bursar invites clerks under **People**. To admit only invited students, change share/joining.stet.

## What's proved
`stet prove --thorough` proves these for every input. They're about the server and the logic in share/, and not about the page.

- **Results.** A student qualifies exactly when one route is wholly met, and fails exactly when every route has a definite failure. The office's check counts in the place of its answer. However each "not sure" turned out, a settled result would be the same.
- **Questions.** A question is only asked if its answer could make the difference, and a yes or a no to all those that are asked settles the case.
- **Answers.** Only the student changes their answers, and only while the case has no decision. A press that's accepted saves the answer that was sent, and leaves the others alone.
- **Decisions.** Only staff check or decide a case, and never their own. A grant needs a met route whose marked conditions are checked. No refusal depends on a check that's less than seven days old. A case isn't decided while it needs a reply, or if it has changed since the version that the clerk's page sent. Otherwise, a case's decision is accepted exactly when it has none yet, and this one agrees with its result.
- **"Grant these"** grants just those of the cases that it's sent which could be granted singly and have never been reopened. Nobody gets a second decision from it.
- **Records.** A decision is never edited, and only a bursar reopens a case. Each decision, reopening, changed answer and change to a check adds a line to the history, which says who did it and when. Only a bursar publishes. Nothing published, and nothing in a history, is ever changed or removed.
- **Privacy.** The answers, checks and decision that a student is sent, and the reply when they answer or write, don't depend on anyone else's case or on the draft. A clerk's list of cases, and their view of one, don't depend on the draft.

src/state/, src/privacy.stet and the `claim` lines in the code have the exact statements, and some others. The proofs take Stet's store, sign-in and clock on trust. They say nothing of a call that crashes or never ends, of how long a reply takes, or of what an earlier release saved.

## What's only tested
`stet test --thorough --scripts` runs the tests, some of which need Chromium or Python 3.9. They cover these, which aren't proved:

- **The page** is tested against the real server, on connections that delay, lose and repeat calls. That includes all that it shows, that it sends the version and the rows that it showed, and that it sends a student's presses in order or tells of a refusal.
- **The office's lists** and counts, the order of the questions, and the reasons that "Grant these" gives for passing someone over are only tested.
- **The spreadsheet's** names, dates and earlier decisions are only tested, and so is putting its rows in the file.
- **A history** is only tested to be shown whole and in order, and to give the reasons that were typed.
- **Mail, accounts and editing the draft** are only tested, including that a clerk can't shut a student out.
- **Privacy in the other calls,** including a student's own history, is tested by playing a scene twice, with one secret changed, and comparing every reply.

The tests also compare the server with a plain model of a case, and have several people act on one case at once.

## Bugs and limits
There's one known bug: sorting the cases by student puts Élise after Zoë.

The office's list works out every case each time that anything is saved. For 10,000 cases, that takes about 60 ms under the example's routes, and about 3 s with 20 more routes of 12 conditions, all with the longest text. test/busy_day.py measures this, and takes `STUDENTS=10000`.

The daily limit reads back through a history's last day, so some three million lines from the office in one day would take that student's next message past a request's 10 s.

## Putting it online
For a hosting service, run `stet release --verify --target x86_64-linux-gnu` and then `stet deploy docker`, which adds a Dockerfile and out/backup. Ship everything in out/, and give it these settings. `stet doc DEPLOY BACKUPS` has the rest.
- HOST=0.0.0.0 serves other machines, and PORT is 8080 by default. HOSTS lists the names that people call it by, separated by commas, such as notes.example.com or a router's nas.lan or nas.fritz.box. The server refuses any other, apart from an address or a local name such as localhost.
- STET_BEHIND_PROXY=https says that a proxy in front of it handles TLS. With no proxy, as on a local network, set it to `none`. Passwords and cookies then travel unencrypted.
- DATA is the folder that it saves in, which has to be on a disk that lasts. After the first start, set DATA_THERE=1, so that it won't start empty if that disk is missing. Back it up with `out/backup --from FOLDER --to NEW_FOLDER`, and never with cp.
- ADMIN_EMAIL and ADMIN_PASSWORD add a bursar. Use an address that's yours, since its mail can reset the password. If no bursar can sign in, a new address adds another.
- A release from before presses were recorded won't start once a student has pressed an answer, so going back to one takes a backup. The same goes for one from before checks, once there's a check or a mark. Going back to the first release puts the lines that it then adds to a history out of order on the screen, though not in the spreadsheet.
- SMTP is the mail relay's HOST:PORT, and SMTP_LOGIN is user:password@HOST if it needs a login. MAIL_FROM is the sender's address, and SITE_URL is where a mail's links lead.

## Where things are
- share/ has the logic that the server and the page both use. Start with verdict.stet and asking.stet, and then checking.stet.
- src/ is the server. state.stet has the saved data, state/ has the rules that each change must keep, and access.stet says who may do what. After a change to a saved type, run `stet accept`.
- site/ is the page, which starts in site/src/app.stet.
- The tests are beside the code that they test, apart from the screens', which are in src/scenes/. What they share is in src/helpers.tests and share/helpers.tests.

The page uses Stet's look, data tables, tabs, dialogs, menus, toasts and icons. It leaves out these parts:
- `MultiSelect`, for a route's conditions. They're whole sentences, which read better as checkboxes than as chips.
- extra/sortable. The order of routes and conditions changes no result, and the app picks the order of the questions.
- The data table's checkboxes. "Grant these" takes the page that's showing, so there's nothing to select.
- Shortcuts. A stray key shouldn't be able to answer a question or decide a case.
