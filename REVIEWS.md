# Reviews

## 2027-01-08, of 3b3bcdd
Three small bugs, all in the page. I found no lost data, leak, wrong count or panic.

### Bugs, worst first
1. **A change to a wait makes a lead's Withdraw be refused.**
   - Input: Ann's "Page" waits on Eli's "Keys", and then Bo's "API" waits on Eli's "Logs". Dana, a lead, disables Eli, offers both of his tasks to Cy, and opens Overview. Cy makes his "Docs" wait on "API", so "Logs" moves above "Keys" in the ranking. A minute later, Dana presses Withdraw beside "Logs".
   - Right answer: the offer is withdrawn. Neither the task nor its offer has changed, and NOTES.md says "A change to a wait doesn't count."
   - What it did: the offer stayed, and the page said "That wasn't saved, because this has changed since you opened it." A second press worked. Withdraw beside "Keys" was then refused in the same way. After a new wait that left the order alone, the first press worked.
2. **A Hebrew or Arabic title scrambles its line on Team.**
   - Input: Bo's "API" has waited for three days on a task of Cy's whose title is the Hebrew word מסך. Dana opens Team, 390 pixels wide.
   - Right answer: `Waiting on Cy's “TITLE” · 3 days`, as NOTES.md has it.
   - What it did: from left to right, the screen reads `Waiting on Cy's “3 · ”TITLE days`. At 1,280 pixels, with a two-word title in either script, it reads `Waiting on Cy's “”TITLE`, with `3 · days` below. A title with U+202E in it is accepted too, and turns the age into `ruoh na rednu`. The page's text is in the right order, so this only shows in a picture.
3. **Hand over finds nobody if there's a space after the name.**
   - Input: choose Hand over on a task, and type "Eli " with the space, as a phone's keyboard does when it completes a word.
   - Right answer: Eli is listed. He's on the team, and the search in Add a wait ignores such spaces.
   - What it did: "No matches". A space before the name does the same.

### For the owner to decide
- **An engineer's Team can make a stuck task look as if it's under way.** Bo's "API" waited on Cy's "Schema" and Eli's "Keys", and Eli's "Docs" waited on a fourth person's task. Cy's Team had only the line for "Schema", with no "more", and nothing under "Docs". The screen doesn't say that lines are left out, so Cy could think that finishing "Schema" frees Bo. This is the open question in NOTES.md. The hiding is also easy to get round: an engineer who waited on "API" for a moment saw its line.
- **Should the first press of Clear be refused?** Ann has her morning open when Bo finishes the task that she waits on. The wait is marked "Done", and its button becomes Clear. A minute later she presses that, and is told that it "has changed since you opened it", though the change is what she's answering. A second press works. Withdraw does the same after "Bo declined" appears. A test asks for this of Accept after a rename, so it may be meant.
- **Two limits in README.md, which you've accepted, can still hurt someone.** A lead disabled Bo, took his task, removed its wait, finished it and enabled him, and his morning said nothing of it. Ann renamed herself "Bo" with an invisible character, and then "Cy (has  left)" with two spaces. Team showed a second "Bo", and then "Cy (has left)".

### What I tried
All of this was on the built server, with the page in Chromium, apart from the three-day wait, which was a scene.
- 2,500 random steps by seven people, with waits, finishes, reopenings, deletes, handovers and leavers. After every 50, the circles, the ranking's people, who is behind each task and each reader's lines matched a separate model. So did a lead's open Team, and the number of arrows and circles on an open Overview.
- A visitor and an engineer on each query, a lead acting on an admin, repeated and disabled invitations, and two admins demoting each other at once, 100 times. An engineer's open Team was sent nothing when a wait outside their chains was added.
- Double clicks, two Undos, Undo with no room, typing during a slow save, and dialogs left open while their task moved or was handed over.
- Blank, longest, emoji, HTML and right-to-left titles and names.
- A kill and a restart, which lost nothing. With the data file cut short after a clean stop, the server refused to start, and said why.
- 40 people, 280 tasks and 3,720 waits: My morning, Team and Overview each opened in about half a second or less. 20,000 finished tasks didn't slow Team's query.
