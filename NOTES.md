# Notes

## Open questions
None.

## Rules that always hold

### Who may see and do what
- A server has one team, and people join it only by invitation. A visitor sees only the sign-in form.
- A lead is an engineer who also sees every wait that counts, the diagram and the ranking, and who can invite and disable engineers. An admin is a lead who also gives out roles, and can demote or disable another admin.
- An engineer sees everyone's tasks and notes, but only the chains of waits that lead to or from their own tasks. Nothing that they're sent depends on any other wait: not a number, an order, a line or "and 2 more" on Team, the reply to a delete, or a task that's offered to them. By waiting on a task, even for a moment, they learn what it waits on, and that's allowed.
- An engineer's Team always says "You only see the waits that lead to or from your own tasks, so other tasks may be stuck too.", whether or not any is hidden. A lead's doesn't.
- On My morning, only someone who owns a task in a circle is sent its people. Anyone else whom it holds up, even a lead, gets its tasks and "This circle holds you up."
- A wait's reason is seen only by leads and by those who now own its two tasks, and never on Team.
- An offer is sent only to the task's owner, to leads, and to its recipient while it stands. No refusal tells anyone else of it.
- Someone has left exactly while their account is disabled.
- Disabling or demoting someone withdraws each unaccepted invitation that they sent last and could no longer send, and no other. That happens in the same change, just as by Withdraw invitation, and enabling or promoting them brings none back.

### Late requests
- A decision is refused if what it's about has changed since the person saw it, even if it was changed back. Adding a wait is no such decision, so a late one is accepted.
  - Finishing, reopening and deleting go by the task, and removing a wait goes by the wait. A handover is a change to the task, but an offer isn't.
  - Offering, withdrawing, declining and accepting go by the task and its offer, and not by its waits.
  - Enabling, disabling, giving a role, inviting from People and withdrawing an invitation go by whether any of those has been done to that address. So none undoes a newer change to someone's access. A new name doesn't count, and an invitation that a script sends with no revision isn't checked.

### Tasks and waits
- Only a task's owner can add, edit, finish, reopen or delete it, and only the waiting person can add or remove a wait. A lead can't, even for someone who has left.
- Nobody has more than seven current tasks.
- A wait begins between two different people's current tasks. If a handover gives both to one person, it stays and counts.
- A wait counts while both of its tasks are current and the waiting person hasn't left. Otherwise it's kept, but holds nobody up, and no chain passes through it. A leaver's task is on the board only while a wait that counts is on it.
- Deleting a task removes its own waits, and never one that's on it. A wait that counts stops the delete, and any other survives it. The deleted task then appears only in those waits, takes none of its owner's places, and can't be changed or waited on.

### Handing a task over
- A task changes hands only when its recipient accepts a standing offer, made by its owner or, for a leaver's, by a lead. Until then the offer moves nothing, and takes none of the recipient's places.
- Only a current task can be offered, and only to someone else on Team. It has one offer at most, which whoever may offer it can withdraw or replace. A lead's offer stands even if that lead is disabled or demoted.
- Only the recipient can accept or decline, and a declined offer can't be accepted.
- No offer or handover adds, removes or alters a wait. The new owner is the waiting person for the task's own waits, and the old one has no more rights or sight of it than any teammate.
- An offer, declined or not, ends for good when the task is finished or deleted, or when the account of its owner or its recipient is disabled, enabled or withdrawn.

### What the board says
- Whenever a screen counts or names the people whom a task or a circle holds up, that's true of the whole team's board.
- A person is behind a task if a chain of waits leads there from another current task of theirs. They count once behind each such task, even one of their own, and can be among those who could start as soon as it's finished.
- No screen or refusal calls someone their own teammate. My morning's headline counts only teammates, and Overview's leaves out someone who waits only on their own tasks.
- A circle is reported once, above the tasks, the ranking and the diagram. It has every task that's in it, and none that merely waits on it. Circles that share a task are one, and each task that's waited on is named with its owner.
- The ranking has every unblocked task and no blocked one, with the most people first.
- Every line on Team is a wait that counts, with the same task, owner and age as on the waiting person's morning. No wait has two lines, or is both a line and one of the "more".

## Other rules

### Text and names
- A title has up to 100 characters, and a note or a reason up to 200. Neither they nor a name can have a line break, or any other control character but a tab.
- A name is refused if another account has it, even an invited or disabled one, or if it ends in "(has left)", which is shown after a leaver's. An admin whom the server's settings add is never refused.
- Text and names that are already saved stay until they're changed.

### Invitations
- An invitation's link lasts for a week. After that the person is still listed as invited, and can be invited again.
- Whether a sender could still send an invitation goes by the role that the invited account has now. Changing that role withdraws nothing, and nor does giving the sender the same role or a higher one.
- A withdrawn address stays saved, so that a late invitation can be refused, but nobody is shown it.
- Whoever disables or demotes someone is told of any invitations that went, in alphabetical order: "Their invitations to ada, Sam and Una were withdrawn."

### Screens that are behind
- If a change to a task, a wait or an offer arrives on an open screen, the next press is stopped once, as Accept is after a rename, and Remove after a "Done" wait starts to count again. But a press that answers the change works the first time: Clear on a wait that's over, and Withdraw beside "Eli declined". A task's moving in the ranking, or being chosen in the diagram, is no such change.

### Tasks, waits and offers
- A finished task is listed for a week, and its owner can reopen it for as long, if they have room. It can't be edited or deleted.
- A task can be finished while it's still waiting, and a wait that closes a circle is accepted.
- A wait on a finished task stays on the waiting person's screen as "Done" until they clear it, and counts again if the task is reopened first. One on a deleted task stays as "Deleted", with its reason and the task's last title and owner.
- A delete that's stopped only by the owner's own wait tells them to remove that wait. If every wait is of that kind, Overview says "Nobody is waiting on a teammate".
- A rename or a note leaves an offer standing, and so does an Accept that's refused for lack of room.
- The owner sees "Offered to Eli", or "Eli declined" until that's withdrawn or replaced. Leads see the same in the ranking, on the diagram's chosen task, and on People, which lists every unfinished task of each leaver.

### What's shown, and in what order
- My morning begins with each circle that holds its reader up. Those in which they own a task come first, by most people. The others follow by most tasks, and then by most people in the reader's own chains.
- The offers to the reader come next, oldest first, and one that's made again goes to the end. Their tasks begin with the unblocked one that has the most people behind it, and go on by how many are behind each.
- A chain's route names someone once for a run of their own tasks.
- A wait's age stands out after 48 hours, weekends included.
- Team lists people by name, each with their current tasks and the last three that they finished in the past week.
- Below a current task's note, Team has a line for each task that it waits on directly, as in `Waiting on Cy's “Schema” · 3 days`. There are three at most, and then "and 2 more". The oldest comes first, and a tie goes by title, ignoring case and accents, and then by which task was added first.
- Overview's circles go by most people. In the ranking, a tie goes to the task that has been waited on for longer.

### The diagram
- The diagram leaves out a task that's part of no wait. The ranking lists those when the lead asks for them.
- In a window under 1,024 pixels wide, it opens at full size on the first circle, or else on the top-ranked task, in a frame that's shorter than the window. A circle that's too tall for that is shown from its top. A wider window opens on the whole diagram, and "Show all" fits the whole in any.
- It opens again, as it would in a new tab, when the window is turned, when a close-up's window changes width or becomes too short for its frame, and when a wide window becomes narrow. A teammate's change, or a phone's toolbar coming and going, doesn't undo a pan.
- A task that gets the keyboard's focus is panned into the frame, with no change of zoom. One that doesn't fit is shown from its top left. A click doesn't pan.
