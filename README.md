# Who Is Waiting on Whom

A daily standup board for one team. Each engineer keeps a few tasks, and marks any that wait on a teammate's. The app follows those waits to the task that would free the most people.

- **My morning** shows who is held up behind you, which task to start with, and what your own waits come down to.
- **Team** shows what everyone is working on, and what each task is waiting on, for going round the room. A lead's Team has every wait. An engineer's has only those in their own chains, and says so. So go round from a lead's screen.
- **Overview** is for leads. It has the circles, then the unblocked tasks ranked by people waiting, and then the whole diagram.

To give a task away, choose **Hand over** in its menu. It stays yours until your teammate accepts it on their morning, and then goes to them with all of its waits. A lead can hand over the tasks of someone who has left, from People or Overview.

Open screens follow other people's changes. NOTES.md has the rules, which have these limits:
- There's no quota on finished tasks, which are kept for good, or on waits. A lead can disable whoever abuses that.
- A lead can't offer the task of a teammate who hasn't left. But they can still take it, by disabling its owner, offering it to themselves and accepting. The owner isn't told, and doesn't get it back on being enabled.
- Disabling or demoting someone withdraws the invitations that they could no longer send, but an account that has been accepted stays, even if it's a second one of their own. So does an invitation that was saved before senders were, since its sender isn't known. Look over People after removing an admin.
- A lead isn't told of an invitation that the mail relay refused. It stays listed as invited, and only the server's log shows it.
- Names that only look alike are accepted. Only case, spaces at either end and the way that an accent was typed are ignored. So "Bo" with an invisible character or a Cyrillic "о" is another name, and one that ends in "(has  left)" with two spaces is allowed.

## Starting it

    ADMIN_EMAIL=you@example.com ADMIN_PASSWORD=choose-a-long-one stet run --watch

Sign in at http://127.0.0.1:8081, set your name under your account, and invite the team from People. That's the only way to join, and `stet run` prints each invitation in place of mailing it. Admins give out roles, and can demote or disable each other. This command and the tests need Node 22.15 or later.

To check a change, run `stet prove --thorough` and `stet test --thorough --scripts`, which also needs Python 3.

## What's proved
These rules are proved of the server, and not of the page. They use a few words in a fixed way:
- A task is *current* until it's finished or deleted, and a *leaver* is someone whose account is disabled.
- A wait *counts* while both of its tasks are current and the waiting person hasn't left.
- An engineer may see the waits of their own current tasks, and those that count in a chain to or from one of those. Any other wait is *hidden* from them.
- An offer *stands* until it's accepted, declined or ended.
- A *revision* is a number that goes up when a task or someone's access changes, so that a late request can be noticed.

For every change that's saved (src/state.stet):
- Only a task's owner can add, change, finish or delete it, apart from a handover.
- A task changes hands only when its recipient accepts a standing offer. That changes nothing else about it but its revision, which goes up.
- An offer is made by the task's owner, or for a leaver's task by a lead. It's of a current task, to someone else who is on the team, and only they can decline it.
- An offer ends when its task is finished, deleted or handed over, and when its owner or its recipient leaves, comes back or has their invitation withdrawn. One that has ended or been declined only stands again if it's made again.
- No offer or handover adds, removes or alters a wait.
- Only the waiting person can add or remove a wait, and no task is deleted from under one that counts.
- A deleted task's last title and owner are kept for as long as a wait is on it. Finding such a wait is only tested.
- A wait begins between two different people's current tasks.
- Nobody adds, reopens or accepts a task that would give them more than seven current ones.
- Only a lead or an admin can say who has left.
- No name is changed to another account's, or to one that ends in "(has left)". Nor is a new account given such a name, unless it's "Admin". How names and that ending are compared is only tested, and so is that only the server's settings can add a second "Admin".
- No new or changed title, note, reason or name has a line break or a control character, apart from tabs. Which characters those are is tested against Unicode's list.
- The revision of someone's access never goes down.
- Nobody but the person who is making a change is saved as an invitation's sender, and a sender is only forgotten once the invited person's name has been removed too.

For what the queries return, whatever is saved:
- **The board** has exactly the waits that count. It has the current tasks of those on the team, and a leaver's only while one of those waits is on it.
- **Overview** is always given to leads and admins, and to nobody else. It has that board's tasks and waits, and each person who waits on someone else's task, once.
- **The people behind a task** are exactly the owners of the other tasks whose chains lead there. Each is listed once, with each of those tasks of theirs.
- **Each circle** is reported once, with all of its tasks and no others, and with everyone whom it holds up, once each. On Overview, those with the most people come first.
- **The ranking** has every unblocked task and no blocked one. The most people come first, and a tie goes to the older wait, to the millisecond. Those who "could start at once" are exactly the owners of tasks that wait on that one alone.
- **My morning** has the reader's current tasks, and exactly the circles that hold them up. The people behind each task, in the headline and in a circle are those of the whole team's board. The task to start with is an unblocked one of theirs with the most people behind it, if any has someone.
- **A morning's circle** comes with its people exactly when the reader owns a task in it. Those circles come first, by most people, and then the others, by most tasks.
- **The offers on a morning** are exactly the standing ones to its reader, each with its saved task and whoever made it. Finding them is proved, and passing that list on to the morning is only tested.
- **The list of offers for leads** is given to nobody else. It has exactly the current tasks that have an offer or are a leaver's.
- **Team** has everyone who hasn't left, once, with their current tasks. That includes someone who has only been invited.
- **Each line on Team** is a wait that counts, with its saved start, and the awaited task's saved title and owner. That the waiting person's morning shows the same is only tested.
- **Each wait that the reader may see** has one line on Team, or else is one of the "more". A lead may see every wait that counts, and an engineer only those that aren't hidden. Of those, each task's three oldest have the lines, oldest first.
- **An engineer is sent no hidden wait,** even of a task that's offered to them. They're sent a wait's reason only if they own one of its two tasks, and an offer only if they own the task or it stands and is to them. Nothing else about waits or offers changes their replies for My morning, Team, the task picker or their own account, or how they're refused Overview and the leads' list of offers (src/privacy.stet).

For single changes:
- Editing, finishing or reopening a task changes nothing else about it but its revision, and no other task (src/my_tasks.stet).
- The reply to editing, finishing, reopening or deleting a task, or to adding or removing a wait, doesn't depend on a hidden wait or reason (src/privacy.stet).
- The reply to making, withdrawing, accepting or declining an offer doesn't depend on those either, or on an offer that the person may not see (src/privacy.stet).
- The server lets someone make, withdraw, accept or decline an offer just when they have the right to, and their request has the task and its offer as they are now. An offer also needs a teammate to go to, and accepting needs room. Accepting changes no other task, and every wait that counted still does. The other three change nothing but that task's offer (src/access.stet).
- Disabling an account makes that person a leaver, and enabling it or withdrawing its invitation undoes that. Nobody else leaves or comes back, apart from those whose invitations go with their sender's access. No other mutation can disable, enable or remove an account, except that lowering a role withdraws invitations too (src/people.stet and main.stet).
- Inviting an address, even again, saves who did it. Only an admin can invite a lead or an admin (src/people.stet).
- Disabling someone, or lowering their role, withdraws exactly the unaccepted invitations that they're saved as having sent last and that they could no longer send. Enabling or promoting someone, or giving them the same role, withdraws none and brings none back (src/people.stet and invitation_rules.stet). The names that the person is told are only tested.
- Enabling, disabling, changing a role and withdrawing an invitation only succeed on the revision of the account that the person saw, and each gives it a higher one. No other mutation but an invitation gives out a role (src/people.stet and main.stet).
- The owner of a current task can make it wait on any current task of someone else on the team, once, and can remove any of its waits. Neither changes another wait. They can delete the task just when no wait on it counts, and that changes no other task (src/access.stet).

### Where the proofs stop
- They end at the value that the server returns. Signing in, what the page sends and how it draws a reply aren't proved. So the page can refuse a press that the server would accept.
- The rules marked src/access.stet are about the function that makes each change. The steps before it are only tested: passing the request on, checking a reason's text, and refusing to delete a task or remove a wait from a screen that's out of date.
- They cover calls that return. They don't rule out a panic, as when a task's owner has no name, and say nothing of how long a reply takes.
- The proof about hidden waits covers the calls that src/privacy.stet lists, one at a time. By adding a wait, an engineer brings others into their own chains (see NOTES.md).
- The limit of seven tasks and the roles' ranks come from the code, so only tests would notice a change to those.
- They take Stet's word for what its store does, for which accounts have been accepted, and that its calls to disable, enable and withdraw an account do just that.
- The rules in src/state.stet, and the claims about leavers, are about this build's changes. Rows that were saved earlier aren't checked again.

## What's checked at run time
A change isn't saved if it breaks one of the proved rules in src/state.stet, or one of these, which aren't proved:
- Only a lead or an admin can set someone else's name.
- Whoever is added to the leavers has a disabled account, and whoever is taken off has an enabled one, unless they have none.
- Whoever is given a role, or joins or leaves the leavers, gets a new revision of their access.

## What's only tested
- On My morning: each task's title, note and standing, its own waits and what they come down to, the order of the tasks, and a tie between two circles that the reader is only behind. src/morning_drawn.tests compares generated teams' standings and waits with a slow model, and their people and circles too.
- Whom "Offered to" and "declined" name, that offers are listed oldest first, and that a change to an account ends nobody else's offers. src/morning_drawn.tests compares generated offers and handovers with the slow model.
- That an answer is refused after an offer was withdrawn and made again, which rests on each offer's having a new id (src/late_offers.tests).
- That no screen or refusal calls someone their own teammate (src/own_waits.tests).
- The route and the wait that are shown for each person behind a task, the order of those people, and the order of the tasks in a circle.
- That an owner's screens after a delete are as if no hidden wait had been on the task, and that a deleted task is no longer saved once the last wait on it has gone.
- That Team's lines agree with the waiting person's morning, and that waits which began at the same moment go by title. src/team_waits_drawn.tests compares generated teams' lines with the mornings and the slow model. The page gets the lines and the tasks from two queries, and src/team_lines.tests checks how it puts them together.
- The lists of finished tasks, and Team's names, its order, and that it lists no task twice.
- That the other mutations accept valid requests, save the words that were typed and the time that a wait began, and refuse a decision that's out of date. Also that adding a task or changing an account doesn't tell of a hidden wait or reason. src/access.tests compares what an engineer is sent with a secret and without it.
- The whole page, including the diagram's layout, where it opens on a phone, and how it follows a turn and Tab. Scenes read its figures back, and cover stale screens, people acting at once, lost replies, restarts, long words and the keyboard.
- Which presses the page stops once, and which work the first time. src/first_press.tests tries short histories of a wait and of an offer, and generated runs in which Overview's tasks move.
- That a circle names the owner of each task that's waited on, and that an engineer's Team says that waits are left out.
- That data from before offers, before senders were saved, or before the rules about names and line breaks, still opens, and can be worked on (src/old_data.tests).
- Speed. test/large_team.py gives the built server 40 people, 280 tasks, up to 4,200 waits and 273 offers to one person, and each query about the board has to answer within two seconds. It also disables an admin who has 2,000 invitations out, and slow/many_invitations.sh one who has 20,000, which takes about 2.5 of the 10 seconds that a request may use.
- Accounts, invitations and roles. On generated runs of disabling, enabling, inviting, withdrawing and restarting, Team has to list just the enabled accounts. src/late_access.tests delays each change that People can make, behind newer ones. That a late invitation is refused is only tested.
- That a withdrawn invitation's link stops working, and that an invitation which is sent or accepted just as its sender is removed ends up one way or the other (src/invitations.tests). src/invitations_drawn.tests compares generated runs of invitations and changes of access with a slow model.

## Finding your way
src/ is the server. Start at state.stet, which has the data and its rules, and access.stet, which says who may see and do what. site/src/ is the page, with a file for each screen.

The files whose names end in _rules.stet define the words that the claims use, so compare those with NOTES.md. Those that end in _lemmas.stet, and own_chains.stet, only serve the proofs.

The page uses Stet's look, data_table, zoomable, combobox, dialog, menus, toasts, tooltips, relative_time, avatar and icons. It leaves out two parts that might seem to fit:
- tree_view, because chains meet and go round, so a tree would show someone once for each chain. Who is held up is listed by person.
- panes, because the diagram needs the window's whole width. The chosen task floats over it.

## Putting it online
Stet's pages are experimental, and `stet doc KNOWN.pages` lists their known bugs.

For a hosting service, run `stet release --verify --target x86_64-linux-gnu` and then `stet deploy docker`, which adds a Dockerfile and out/backup. Ship everything in out/, and give it these settings. `stet doc DEPLOY BACKUPS` has the rest.
- HOST=0.0.0.0 serves other machines, and PORT is 8080 by default. HOSTS lists the names that people call it by, separated by commas, such as notes.example.com or a router's nas.lan or nas.fritz.box. The server refuses any other, apart from an address or a local name such as localhost.
- STET_BEHIND_PROXY=https says that a proxy in front of it handles TLS. With no proxy, as on a local network, set it to `none`. Passwords and cookies then travel unencrypted.
- DATA is the folder that it saves in, which has to be on a disk that lasts. After the first start, set DATA_THERE=1, so that it won't start empty if that disk is missing. Back it up with `out/backup --from FOLDER --to NEW_FOLDER`, and never with cp.
- ADMIN_EMAIL and ADMIN_PASSWORD add an admin. Use an address that's yours, since its mail can reset the password. If no admin can sign in, a new address adds another.
- SMTP is the mail relay's HOST:PORT, and SMTP_LOGIN is user:password@HOST if it needs a login. MAIL_FROM is the sender's address, and SITE_URL is where a mail's links lead.
