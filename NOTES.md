# Notes

## Open questions
None.

## Rules that always hold

### Who may see and do what
- A visitor sees only the sign-in form. A server has one team, and people join it by invitation.
- An engineer sees everyone's tasks and notes, but only the chains of waits that lead to or from their own tasks. So by waiting on a task, even for a moment, they learn what that task waits on, and that's allowed.
- Nothing that an engineer is sent depends on a wait outside their own chains, not even a number, an order or the reply to a delete, and not even for a task that's offered to them.
- So on Team, an engineer's lines and "and 2 more" come only from the waits in their own chains. A lead's come from all of them. Nobody's have reasons.
- An engineer's Team always says, below its heading, "You only see the waits that lead to or from your own tasks, so other tasks may be stuck too." That's there whether or not any wait is hidden. A lead's or an admin's doesn't have it.
- On My morning, only someone who owns a task in a circle is sent its number of people and their names. Anyone else whom it holds up, even a lead, gets its tasks and "This circle holds you up."
- The reason for a wait is seen only by those who now own its two tasks, and by leads.
- An offer is sent only to the task's owner, to leads, and to its recipient while it stands. No refusal tells anyone else of it.
- A lead is an engineer who also sees the whole diagram and the ranking, and who can invite and disable engineers.
- An admin is a lead who also gives out roles.
- A late request never undoes a newer change to someone's access.
- Disabling or demoting someone leaves no unaccepted invitation that's known to be theirs and that they could no longer send. Each is withdrawn in the same change, just as by Withdraw invitation, and enabling or promoting them brings none back.
- That removes no account that has been accepted, and no invitation that someone else sent last.

### Tasks and waits
- Only a task's owner can add, edit, finish, reopen or delete it. A lead can't.
- Only the waiting person can add or remove a wait. A lead can't, and nor can the person who is waited on.
- Nobody gets rid of a wait by deleting the task that it's on. Only a wait that counts stops a delete, and any other survives it.
- A deleted task appears only in the waits that are on it. It takes none of its owner's places, and can't be edited, finished, reopened or waited on.
- A wait begins between two different people's current tasks. If a handover gives both to one person, it stays and counts.
- Nobody has more than seven current tasks. Finished tasks don't count.
- Someone has left exactly while their account is disabled.
- Nobody may finish the tasks or remove the waits of someone who has left. While their account is disabled, their waits are kept but not counted, and a task of theirs is on the board only while someone still waits on it.

### Handing a task over
- A task changes hands only when its recipient accepts a standing offer, made by its owner or, for a leaver's, by a lead.
- Only a current task can be offered, and only to someone on Team who isn't its owner. It has one offer at most, and whoever may offer it can withdraw or replace that.
- Only the recipient can accept or decline, and a declined offer can't be accepted.
- No offer or handover adds, removes or alters a wait. The new owner is the waiting person for the task's own waits, and the old one has no more rights or sight of it than any teammate.
- Until it's accepted, an offer moves nothing, takes none of its recipient's places, and adds nothing to their chains.
- An offer, declined or not, ends for good when the task is finished or deleted, or when the account of its owner or its recipient is disabled, enabled or withdrawn.
- A lead's offer stands if that lead is disabled or demoted, and any lead can withdraw it.
- Offering, withdrawing, declining and accepting are refused if the task or its offer has changed since the person saw it, even if it was changed back. A change to a wait doesn't count, and a handover is a change to the task.

### What the board says
- Whenever a screen says how many people a task or a circle holds up, or names them, that's true of the whole team's board.
- A person is behind a task if a chain of waits leads there from another current task that's theirs. They count once, however many chains or tasks of theirs lead there.
- Someone counts behind their own task, once, if another task of theirs waits on it, directly or through others. They can be among those who could start at once.
- No screen or refusal calls someone their own teammate. The headline of their morning view counts only teammates, and Overview's leaves out someone who waits only on their own tasks.
- Someone who waits on two tasks counts behind both. Beside each ranked task, the lead also sees how many people could start as soon as it's finished.
- A finished task holds nobody up, and no chain passes through it.
- A circle is reported once, with every task in it, and without the tasks that merely wait on it. Circles that share a task are one circle.
- Every task that a circle says is waited on is named with its owner, as in `waits on Ann's “Tests” and Cy's “Tests”`.
- Circles are shown first, above the tasks, the ranking and the diagram.
- The ranking has every unblocked task and no blocked one, with the most people first.
- Every line on Team is a wait that counts, with the same task, owner and age as on the waiting person's morning.
- No wait has two lines on Team, or is both a line and one of the "more".

## Other rules
- A title has up to 100 characters, and a note or a reason up to 200.
- A title, a note, a reason or a name that's entered can't have a line break, or any other control character but a tab. Text that's already saved stays until it's changed.
- An invitation or a rename is refused if another account has that name, even an invited or disabled one, or if it ends in "(has left)". Case and spaces at either end are ignored. A name that's already saved stays until it's changed, and an admin whom the server's settings add is never refused.
- A finished task is listed for a week, and its owner can reopen it for as long, if they have room. It can't be edited or deleted.
- Finishing, reopening or deleting a task, or removing a wait, is refused if it has changed since the person saw it, even if it was changed back.
- If such a change, or one to an offer, arrives on an open screen, the next press is stopped once, as Accept is after a rename, and Remove after a "Done" wait starts to count again. But a press that answers the change works the first time: Clear on a wait that's over, and Withdraw beside "Eli declined". A task's moving in the ranking, or being chosen in the diagram, is no such change.
- Enabling or disabling an account, changing its role or withdrawing its invitation is refused if it has been enabled, disabled, given another role or invited again since the person saw it, even if it was changed back. A new name doesn't count.
- An invitation from People is refused if its address has been invited, withdrawn or changed in one of those ways since the screen was drawn. So a withdrawn address stays saved, though nobody is shown it. One that a script sends with no revision isn't checked.
- An invitation's sender is whoever last invited that address. Whether they could still send it goes by the role that the invited account has now. Changing that role withdraws nothing, and nor does giving the sender the same role or a higher one.
- Whoever disables or demotes someone is told of any invitations that went, by name, in alphabetical order: "Their invitations to Sam and Una were withdrawn."
- An offer isn't a change to the task, so it doesn't make its owner's Finish or Delete out of date. A rename or a note leaves the offer standing.
- A morning lists the offers to its reader between the circles and their tasks, oldest first. One that's made again goes to the end. With seven current tasks, Accept is refused and the offer stays.
- The owner sees "Offered to Eli", or "Eli declined" until that's withdrawn or replaced. Leads see the same in the ranking, on the diagram's chosen task, and on People, which lists every unfinished task of each leaver and no others.
- A wait on a handed-over task that doesn't count is kept, and is hidden from the new owner until it counts again, as it was from the old one.
- A chain's route names someone once for a run of their own tasks.
- A delete that's stopped only by the owner's own wait tells them to remove that wait. If every wait is of that kind, Overview says "Nobody is waiting on a teammate".
- A delayed new wait is accepted, even if the same one has been added and removed since.
- In the ranking, a tie goes to the task that has been waited on for longer. Overview's circles are in order of how many people they hold up.
- A wait on a finished task stops counting, but stays on the waiting person's screen as "done" until they clear it. It counts again if the task is reopened first.
- An owner can finish a task that's still waiting. Its waits stop counting, and come back if it's reopened.
- Deleting a task removes its own waits. A wait on it from a finished task or a leaver's is shown again if that task is reopened or its owner is enabled, with its reason and the deleted task's last title and owner. It's marked "Deleted", blocks nothing, counts nowhere, and stays until they clear it.
- There's no quota on finished tasks or on waits.
- A wait that closes a circle is accepted.
- The morning view shows a circle to everyone whom it holds up. Those in which they own a task come first, by most people. The others follow by most tasks, and then by most people in the reader's own chains.
- The morning view's tasks begin with the unblocked one that has the most people behind it, and go on by how many are behind each.
- A leaver's name is shown with "(has left)" after it, and their avatar stays as it was.
- A wait's age stands out after 48 hours, weekends included.
- The Team screen lists people by name, each with their current tasks and the last three that they finished in the past week.
- Below a current task's note, Team has a line for each task that it waits on directly, as in `Waiting on Cy's “Schema” · 3 days`, even if both are one person's. There are three at most, and then "and 2 more". They're only for reading.
- The oldest of those waits comes first. Those that began at the same moment go by title, ignoring case and accents, and then by which task was added first.
- The diagram leaves out a task that's part of no wait. The ranking lists those when the lead asks for them.
- In a window under 1,024 pixels wide, the diagram opens at full size on the first circle, or else on the top-ranked task, in a frame that's shorter than the window. A circle that's too tall for that is shown from its top. A wider window opens on the whole diagram, and "Show all" fits the whole in any.
- The diagram opens again, as it would in a new tab, when the window is turned, when a close-up's window changes width or becomes too short for its frame, and when a wide window becomes narrow. A teammate's change, or a phone's toolbar coming and going, doesn't undo a pan.
- A task that gets the keyboard's focus is panned into the diagram's frame, with no change of zoom. One that doesn't fit is shown from its top left. A click doesn't pan.
