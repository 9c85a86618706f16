# Only What Decides It

A fee waiver questionnaire that accepts "not sure" as an answer, and chases only the missing facts that could change the result.

- **Students** answer one question at a time, and see at once whether they qualify, don't, or are still undecided. They get a list of what's worth finding out, and can write to the office.
- **Clerks** see which cases are settled and what's holding up the rest, reply to students, and record final decisions, which they can download.
- **The bursar** drafts the routes, tries them as a student, sees whose results would change, and publishes them.

NOTES.md has the rules, and the questions that the brief left open.

## Starting it
    ADMIN_EMAIL=bursar@example.com ADMIN_PASSWORD='choose a long one' stet run --watch

Open http://127.0.0.1:8081 and sign in as that bursar. Press **Start from an example**, then **Review and publish**, and invite clerks under **People**. Students create their own accounts. `stet run` prints the mail that it would send, including their codes. It needs Node 22.15 or later.

The checks are `stet prove --thorough` and `stet test --thorough --scripts`. One of the scripts needs Python 3.9.

## What's proved
About the functions in share/ that work out a result, for any routes and answers:
- A student qualifies exactly when one route is wholly met, and fails exactly when every route has a definite failure.
- However each "not sure" and each unanswered question turned out, a settled result would be the same.
- Every question that's picked is on an open route, and its answer alone could make the difference. A yes or a no to all of them always settles the case. None is picked once it's settled.

About every change that the server can save (`State.rules`, in src/state.stet):
- Only its student changes a case, and not while it has a decision.
- Only staff record a decision, and never on their own case. It agrees with a settled result, under the newest answers and routes.
- A decision is never edited, and only a bursar can remove one, by reopening someone else's case.
- Only a bursar changes the draft or publishes. Nothing published, and nothing in a history, is ever changed or removed.

And about two checks:
- Each change to the answers gets a new number, and the check before a decision refuses any number or edition but the current one. That the page sends the numbers that it showed is only tested.
- Apart from the store's rules, only one function can look inside saved answers, decisions and histories, and it only does so for their student or for staff. That no reply gives them away, or shows that a case exists, is only tested.

These proofs take Stet's store and sign-in on trust.

## What's only tested
All that the screens show, the order of the questions, the office's lists and counts, the spreadsheet, mail, what gets written in a history, turning the draft into routes, and who can see the draft. So is that the answer which a student pressed is the one that's saved. The tests include screens that are out of date, people acting at once, lost replies and crashes.

The office's list works out every case each time. That took 15 ms for 3,000 cases, with `STUDENTS=3000` for test/busy_day.py.

## Where things are
- share/ has the logic that the server and the page both use. Start with verdict.stet and asking.stet.
- src/ is the server. state.stet has the saved data and its rules, and access.stet says who may do what. src/scenes/ tests the screens against the real server.
- site/ is the page, which starts in site/src/app.stet. After a change to a saved type, run `stet accept`.

The page uses Stet's look, data tables, tabs, dialogs, menus, toasts and icons. It leaves out these parts:
- `MultiSelect`, for a route's conditions. They're whole sentences, which read better as checkboxes than as chips.
- extra/sortable. The order of routes and conditions changes no result, and the app picks the order of the questions.
- Shortcuts. A stray key shouldn't be able to answer a question or decide a case.

## Putting it online
For a hosting service, run `stet release --verify --target x86_64-linux-gnu` and then `stet deploy docker`, which adds a Dockerfile and out/backup. Ship everything in out/, and give it these settings. `stet doc DEPLOY BACKUPS` has the rest.
- HOST=0.0.0.0 serves other machines, and PORT is 8080 by default. HOSTS lists the names that people call it by, separated by commas, such as notes.example.com or a router's nas.lan or nas.fritz.box. The server refuses any other, apart from an address or a local name such as localhost.
- STET_BEHIND_PROXY=https says that a proxy in front of it handles TLS. With no proxy, as on a local network, set it to `none`. Passwords and cookies then travel unencrypted.
- DATA is the folder that it saves in, which has to be on a disk that lasts. After the first start, set DATA_THERE=1, so that it won't start empty if that disk is missing. Back it up with `out/backup --from FOLDER --to NEW_FOLDER`, and never with cp.
- ADMIN_EMAIL and ADMIN_PASSWORD add a bursar. Use an address that's yours, since its mail can reset the password. If no bursar can sign in, a new address adds another.
- SMTP is the mail relay's HOST:PORT, and SMTP_LOGIN is user:password@HOST if it needs a login. MAIL_FROM is the sender's address, and SITE_URL is where a mail's links lead.
