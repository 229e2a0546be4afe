# Reviews

## 2027-01-08, of 3b3bcdd
Three small bugs, all in the page. I found no lost data, leak, wrong count or panic.

### Bugs, worst first
1. **A change to a wait makes a lead's Withdraw be refused.**
   - Input: Ann's "Page" waits on Eli's "Keys", and then Bo's "API" waits on Eli's "Logs". Dana, a lead, disables Eli, offers both of his tasks to Cy, and opens Overview. Cy makes his "Docs" wait on "API", so "Logs" moves above "Keys" in the ranking. A minute later, Dana presses Withdraw beside "Logs".
   - Right answer: the offer is withdrawn. Neither the task nor its offer has changed, and NOTES.md says "A change to a wait doesn't count."
   - What it did: the offer stayed, and the page said "That wasn't saved, because this has changed since you opened it." A second press worked. Withdraw beside "Keys" was then refused in the same way. After a new wait that left the order alone, the first press worked.
2. **A Hebrew or Arabic title scrambles its line on Team.**
   - Input: Bo's "API" has waited for three days on a task of Cy's whose title is the Hebrew word מסך. Dana opens Team, 390 pixels wide.
   - Right answer: `Waiting on Cy's “TITLE” · 3 days`, as NOTES.md has it.
   - What it did: from left to right, the screen reads `Waiting on Cy's “3 · ”TITLE days`. At 1,280 pixels, with a two-word title in either script, it reads `Waiting on Cy's “”TITLE`, with `3 · days` below. A title with U+202E in it is accepted too, and turns the age into `ruoh na rednu`. The page's text is in the right order, so this only shows in a picture.
3. **Hand over finds nobody if there's a space after the name.**
   - Input: choose Hand over on a task, and type "Eli " with the space, as a phone's keyboard does when it completes a word.
   - Right answer: Eli is listed. He's on the team, and the search in Add a wait ignores such spaces.
   - What it did: "No matches". A space before the name does the same.

### For the owner to decide
- **An engineer's Team can make a stuck task look as if it's under way.** Bo's "API" waited on Cy's "Schema" and Eli's "Keys", and Eli's "Docs" waited on a fourth person's task. Cy's Team had only the line for "Schema", with no "more", and nothing under "Docs". The screen doesn't say that lines are left out, so Cy could think that finishing "Schema" frees Bo. This is the open question in NOTES.md. The hiding is also easy to get round: an engineer who waited on "API" for a moment saw its line.
- **Should the first press of Clear be refused?** Ann has her morning open when Bo finishes the task that she waits on. The wait is marked "Done", and its button becomes Clear. A minute later she presses that, and is told that it "has changed since you opened it", though the change is what she's answering. A second press works. Withdraw does the same after "Bo declined" appears. A test asks for this of Accept after a rename, so it may be meant.
- **Two limits in README.md, which you've accepted, can still hurt someone.** A lead disabled Bo, took his task, removed its wait, finished it and enabled him, and his morning said nothing of it. Ann renamed herself "Bo" with an invisible character, and then "Cy (has  left)" with two spaces. Team showed a second "Bo", and then "Cy (has left)".

### What I tried
All of this was on the built server, with the page in Chromium, apart from the three-day wait, which was a scene.
- 2,500 random steps by seven people, with waits, finishes, reopenings, deletes, handovers and leavers. After every 50, the circles, the ranking's people, who is behind each task and each reader's lines matched a separate model. So did a lead's open Team, and the number of arrows and circles on an open Overview.
- A visitor and an engineer on each query, a lead acting on an admin, repeated and disabled invitations, and two admins demoting each other at once, 100 times. An engineer's open Team was sent nothing when a wait outside their chains was added.
- Double clicks, two Undos, Undo with no room, typing during a slow save, and dialogs left open while their task moved or was handed over.
- Blank, longest, emoji, HTML and right-to-left titles and names.
- A kill and a restart, which lost nothing. With the data file cut short after a clean stop, the server refused to start, and said why.
- 40 people, 280 tasks and 3,720 waits: My morning, Team and Overview each opened in about half a second or less. 20,000 finished tasks didn't slow Team's query.

## 2027-01-08, of 4278e5c
A second look, at what the review above left out. Three more small bugs, and no lost data, leak, wrong count or panic. The code hasn't changed, so the three above are still open.

### Bugs, worst first
1. **A circle doesn't say who waits on whom if two of its tasks have the same title.**
   - Input: Ann and Cy each have a task called "Tests". Ann's waits on Bo's "API", which waits on both. Cy's waits on Eli's "Review", which waits on Ann's. Ann opens My morning.
   - Right answer: she can tell which task each wait is on, since the circle asks them to agree whose wait to remove. Team, "Comes down to" and the copied summary all name the owner.
   - What it did: under "API" it says `waits on “Tests” and “Tests”`, and under "Review" `waits on “Tests”`, with nothing to say whether that's hers or Cy's. Overview's circles read the same way.
2. **Saving a task with no change makes its recipient's Accept be refused.**
   - Input: Ann offers "Docs" to Cy, who has his morning open. She chooses Edit, types nothing and presses Save. Half a minute later, he presses Accept.
   - Right answer: the task becomes his. NOTES.md refuses that if the task or its offer has changed, and neither has.
   - What it did: "That wasn't saved, because this has changed since you opened it." A second press worked.
3. **A space at either end of a name or a title shows, and puts Team out of order.**
   - Input: Cy saves his name as "Cy " and adds the task "Schema ", each with the space that a phone's keyboard adds after a word. Bo's "API" waits on it. Cy then saves his name as " Cy".
   - Right answer: `Waiting on Cy's “Schema”`, and Cy between Bo and Dana. NOTES.md says that Team lists people by name, and such spaces are ignored when names are compared.
   - What it did: Team read `Waiting on Cy 's “Schema ”`. After the second rename it listed Cy, Admin, Ann, Bo and Dana, in that order, with no space to be seen.

### For the owner to decide
- **Should disabling someone end the invitations that they sent?** Al, an admin, invited a second address of his own as the admin "Sam". The first admin then disabled Al. Al used the link, signed in as Sam, and disabled the first admin. People doesn't say who sent an invitation, and a link lasts a week.
- **Should a lead be told that an invitation wasn't delivered?** The relay refused a mistyped address for good, and "zoë@example.com" couldn't be sent through a relay without SMTPUTF8. Both invitations succeeded and stayed listed as invited, like one that had arrived. Only the server's log said otherwise.

### What I tried
This was on the built server, with the page in Chromium, apart from the expired invitation, which was a scene.
- Sessions: being demoted with Overview open, being disabled in the middle of a dialog and signing in again, signing out in another tab, Back after signing out, a new password, and nine tabs at once.
- Accounts: odd addresses, 271 accounts, withdrawing an invitation that had just been accepted, a new link for a current and an expired invitation, and ADMIN_EMAIL set to an engineer's, an invited and a new address.
- Mail through a relay on this machine, with six values of SITE_URL. A mail that the relay put off survived a kill and came five minutes later, and those for a withdrawn and a disabled account weren't sent.
- The data folder reached through a link, missing, opened by a second server, and replaced while in use. Saves were then refused, and none that had succeeded was lost.
- 480 random steps under open screens. After every 12, each arrow joined the right two tasks and crossed no task, and an open morning matched a new one.
- One person offering, withdrawing, editing, finishing and undoing in turn, on each screen that allows it. None of it was refused as out of date.
- Every signed-in screen at 320, 390 and 800 pixels, Overview in the dark theme, a tap on the diagram, the ranking's pages, odd addresses for Overview, and plain HTTP under a local network's name. An open Team caught up after the server had been down, and after its tab was frozen and its clock moved on a week.
- A chain of 280 tasks with 2,598 waits and no circle, which is the deepest diagram. Overview opened in 1.4 seconds, and 40 mornings at once took 0.7.

I didn't try a real phone, another browser, or the release and backup commands.
