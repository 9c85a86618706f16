# Reviews

## 2027-01-09, at 2658798

### What I tried
- **On the built server:** visitors and students calling what isn't theirs, borrowed history cursors, inviting addresses that are taken, two bursars demoting each other, and odd names, sources and twin questions. Two clerks granted the same 1,000 cases at once with the longest note, and sent that again after a kill. I also killed it during grants, had the mail relay refuse some addresses, and opened the first release's data.
- **On the page, in scenes:** slow and lost requests and replies, outages, Back, reloads, a demotion and colleagues' changes behind open dialogs, the end of the 168 hours, odd addresses, and a phone.

I saw no wrong grant, second decision, second history line, lost save or leak.

### Bugs, worst first
1. **On a slow connection, a student's correction loses to the slip that it corrects.**
   - Input: Ann qualifies. With `tab.set_network(:late_reply(1500ms))` on /my-case, she presses No for "Enrolled?" by mistake, and Yes a second later, in the same tab.
   - Right answer: Yes is saved, and she qualifies. NOTES.md says "The answer that I press is the one that's saved" and "A delayed answer loses to a later one".
   - What it did: No stays saved, and she doesn't qualify. Her Yes is refused with "You've answered that somewhere else meanwhile", which she hadn't. The same happens with `:late_request(1500ms)`, with six seconds offline, and on a question's first answer. After the offline try, a clerk's refusal was accepted at once.
   - It can also happen with no warning. Bo's saved answer is Not sure. He presses No in one tab, with `:late_request(1500ms)`, and then Not sure in another. Both are accepted, No is saved, and he doesn't qualify. He changed nothing and changed nothing back, so the exception in NOTES.md doesn't apply.
2. **"Grant these" shows, and works, on another pile until that pile has loaded.**
   - Input: Ann qualifies, and Bo is undecided. Cal is on "Ready to decide" and presses "Undecided (1)", while he's offline or the reply to `queue/list` is 1.5 s late.
   - Right answer: no button, and no row that says "Qualifies", under "Undecided". The ticket says that there's no button "on any other pile".
   - What it did: "Undecided (1)" is selected, with Ann's row, undimmed, and "Grant these (1)". Offline, that was still so a minute later. He pressed it, confirmed once the network was back, and Ann was granted. The confirmation did list her.
3. **Sorting the cases by student puts an accented initial after Z.**
   - Input: Ann, Élise, zed and Zoë have cases, and the list is sorted by "Student".
   - Right answer: Ann, Élise, zed, Zoë. The list under "People" does put Élise among the Es.
   - What it did: Ann, zed, Zoë, Élise. In a long list she's on the last page.

### For the owner to decide
I saw each of these. None is counted as a bug.
1. **Should "Grant these" take a disabled student?** It does. Her row and the confirmation don't say that she's disabled, so an account that the bursar shut as bogus is granted with the rest and reaches the spreadsheet.
2. **Should a student who's enabled again get the mail that they missed?** A grant made while Ann was disabled was never mailed. NOTES.md says that a student is emailed whenever the office adds to their history. This matters most for a check, whose 168 hours run meanwhile.
3. **Should a reopening be refused if the decision changed while its reason was being typed?** It usually is. But if the change reaches the screen with the reply to the bursar's own message, it isn't: the reason "Wrong grant" removed a refusal that had since replaced that grant. The screen did show the refusal by then. AGENTS.md warns of this for acts on a case.
4. **May a clerk clear their own message?** The page doesn't offer it, but a direct call to `history/mark_read` on their own case works, so it leaves "Needs a reply" with no colleague having read it.
5. **The gaps that README.md and NOTES.md name, and that could hurt someone, are as they say:**
   - A delayed No overwrites an answer that was meanwhile changed and changed back, which can turn "qualifies" into "doesn't".
   - A student who has sent 200 messages in a day can neither correct an answer nor write "wait".
   - After going back to the first release, what's written there is later shown below older lines, so a waiting message may not be at the top.
