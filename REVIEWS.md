# Reviews

## 2027-01-09, at 2658798

### What I tried
- **On the built server:** visitors and students calling what isn't theirs, borrowed history cursors, inviting addresses that are taken, two bursars demoting each other, and odd names, sources and twin questions. Two clerks granted the same 1,000 cases at once with the longest note, and sent that again after a kill. I also killed it during grants, had the mail relay refuse some addresses, and opened the first release's data.
- **On the page, in scenes:** slow and lost requests and replies, outages, Back, reloads, a demotion and colleagues' changes behind open dialogs, the end of the 168 hours, odd addresses, and a phone.

I saw no wrong grant, second decision, second history line, lost save or leak.

### Bugs, worst first
1. **On a slow connection, a student's correction loses to the slip that it corrects.**
   - Input: Ann qualifies. With `tab.set_network(:late_reply(1500ms))` on /my-case, she presses No for "Enrolled?" by mistake, and Yes a second later, in the same tab.
   - Right answer: Yes is saved, and she qualifies. NOTES.md says "The answer that I press is the one that's saved" and "A delayed answer loses to a later one".
   - What it did: No stays saved, and she doesn't qualify. Her Yes is refused with "You've answered that somewhere else meanwhile", which she hadn't. The same happens with `:late_request(1500ms)`, with six seconds offline, and on a question's first answer. After the offline try, a clerk's refusal was accepted at once.
   - It can also happen with no warning. Bo's saved answer is Not sure. He presses No in one tab, with `:late_request(1500ms)`, and then Not sure in another. Both are accepted, No is saved, and he doesn't qualify. He changed nothing and changed nothing back, so the exception in NOTES.md doesn't apply.
2. **"Grant these" shows, and works, on another pile until that pile has loaded.**
   - Input: Ann qualifies, and Bo is undecided. Cal is on "Ready to decide" and presses "Undecided (1)", while he's offline or the reply to `queue/list` is 1.5 s late.
   - Right answer: no button, and no row that says "Qualifies", under "Undecided". The ticket says that there's no button "on any other pile".
   - What it did: "Undecided (1)" is selected, with Ann's row, undimmed, and "Grant these (1)". Offline, that was still so a minute later. He pressed it, confirmed once the network was back, and Ann was granted. The confirmation did list her.
3. **Sorting the cases by student puts an accented initial after Z.**
   - Input: Ann, Élise, zed and Zoë have cases, and the list is sorted by "Student".
   - Right answer: Ann, Élise, zed, Zoë. The list under "People" does put Élise among the Es.
   - What it did: Ann, zed, Zoë, Élise. In a long list she's on the last page.

### For the owner to decide
I saw each of these. None is counted as a bug.
1. **Should "Grant these" take a disabled student?** It does. Her row and the confirmation don't say that she's disabled, so an account that the bursar shut as bogus is granted with the rest and reaches the spreadsheet.
2. **Should a student who's enabled again get the mail that they missed?** A grant made while Ann was disabled was never mailed. NOTES.md says that a student is emailed whenever the office adds to their history. This matters most for a check, whose 168 hours run meanwhile.
3. **Should a reopening be refused if the decision changed while its reason was being typed?** It usually is. But if the change reaches the screen with the reply to the bursar's own message, it isn't: the reason "Wrong grant" removed a refusal that had since replaced that grant. The screen did show the refusal by then. AGENTS.md warns of this for acts on a case.
4. **May a clerk clear their own message?** The page doesn't offer it, but a direct call to `history/mark_read` on their own case works, so it leaves "Needs a reply" with no colleague having read it.
5. **The gaps that README.md and NOTES.md name, and that could hurt someone, are as they say:**
   - A delayed No overwrites an answer that was meanwhile changed and changed back, which can turn "qualifies" into "doesn't".
   - A student who has sent 200 messages in a day can neither correct an answer nor write "wait".
   - After going back to the first release, what's written there is later shown below older lines, so a waiting message may not be at the top.

## 2027-01-09, a second look, at a206fff
The code is as it was for the review above, whose findings aren't repeated here.

### What I tried
- **In Chromium, against the built server:** double clicks and taps on an answer, two students sharing a computer, Back after signing out, ten tabs at once, typing during a slow send and through a restart, and a long history. Two bursars edited, discarded and published under each other's dialogs. I measured the main screens at 390 and 320 pixels, with long hints, names and routes.
- **On the built server:** 30,000 students, odd email addresses, formulas as names in the spreadsheet, changing ADMIN_EMAIL, each data file cut short or missing, and a mail relay that defers, has a quota or reports a full mailbox.
- **In scenes:** a full disk, a clock that's set back, a relay that's down for days, old invitations, and random steps on six screens.

I saw no wrong result, leak or panic. With 30,000 students, the list took 0.05 s, and publishing routes that changed every result took 0.4 s.

### Bugs, worst first
1. **On a phone, a link in a hint pushes "Not sure" off the screen.**
   - Input: under "How a student can find out", the bursar gives "Enrolled?" the hint `See https://www.example.ac.uk/students/registry/letters/enrolment/confirmation`, and publishes. Ann opens her case on a screen 390 pixels wide.
   - Right answer: she sees all three answers. SPEC.md has students "mark the rest as not sure", and a link is an ordinary thing to put in that field.
   - What it did: the page became 600 pixels wide. She sees just Yes and No, which fill the row as if they were the only answers. "Not sure" starts at pixel 403, and takes scrolling sideways to find. A student who guesses No instead closes the route.
   - A link of 53 characters is enough to cut that button off partway. An email address of 60 characters also widens the clerk's screen for that case, to 485 pixels.
2. **A long note on a single decision loses its end, with no warning.**
   - Input: on Ann's case, Cal enters a note of 2,019 characters in one go, as a paste does. It ends "Pay 1,250 pounds by 1 March." He grants the waiver and confirms.
   - Right answer: he's told that it's too long, and nothing is saved, as with "Grant these". That form doesn't mention a limit, and a decision is never edited.
   - What it did: the waiver was granted, with a note that ends "Pay 1,250".
3. **After the server's clock is set back, the spreadsheet gives the wrong earlier decision.**
   - Input: Cal grants Ann's waiver, and a minute later the bursar reopens it. The clock is then corrected, by `move_clock(0s - 5m)`. A minute later Ann changes "Enrolled?" to No, and Cal refuses her.
   - Right answer: "Decision" is `refused`, and "Earlier decisions" is `granted`. NOTES.md says that it has each one that a reopening withdrew. That's what it gives if the clock is left alone.
   - What it did: both cells say `refused`, so whoever adjusts the bills has no sign that there was a grant to undo. Her history is right. This takes a clock that goes back by more than the time between the two decisions.

### For the owner to decide
I saw each of these. None is counted as a bug.
1. **Should a mail that couldn't be sent be given up, with the office not told?** Cal overruled Ann's answer while the relay was down for 80 hours. She was never mailed, and his refusal was accepted once the 168 hours had run. After an outage of 48 hours she was mailed. A full mailbox (`552 5.2.2`) loses the mail at the first try, which only the server's log shows. NOTES.md says that a student is emailed whenever the office adds to their history.
2. **Should the bursar be warned that rewording a question drops its checks?** NOTES.md has the rule, but the dialog says only that students are asked afresh. Cal checked Ann's "Enrolled?" as No, and the bursar then added a space to that question. Ann answered Yes again, and "Grant these" granted her, with no sign of the check on her row.
3. **Should a second account for the same mailbox be pointed out?** Ann was refused after a check, joined again as `ann+2@`, and was granted. Cal joined as `cal+2@`, and granted that case himself. NOTES.md lets in anyone who confirms an address, but also says that each student has one case, and that nobody decides their own.
4. **Should disabling a bursar end the invitations that they sent?** Bea invited another address as a bursar, and was then disabled. That link still made a working bursar.
5. **Should an expired invitation stop a student from joining?** Eight days after Cal invited Di, she could neither join nor get a link to choose a password. She's told to ask for a new invitation, and "People" doesn't show that hers has expired.
