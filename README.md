# Who Is Waiting on Whom

A daily standup board for one team. Each engineer keeps a few tasks, and marks any that wait on a teammate's. The app follows those waits to the task that would free the most people.

- **My morning** shows who is held up behind you, which task to start with, and what your own waits come down to.
- **Team** shows what everyone is working on, for going round the room.
- **Overview** is for leads. It has the circles, then the unblocked tasks ranked by people waiting, and then the whole diagram.

Open screens follow other people's changes. NOTES.md has the rules.

## Starting it

    ADMIN_EMAIL=you@example.com ADMIN_PASSWORD=choose-a-long-one stet run --watch

Sign in at http://127.0.0.1:8081, set your name under your account, and invite the team from People. That's the only way to join, and `stet run` prints each invitation in place of mailing it. Admins give out roles, and can demote or disable each other. This command and the tests need Node 22.15 or later.

To check a change, run `stet prove --thorough` and `stet test --thorough --scripts`, which also needs Python 3.

## What's proved
For every mutation, in src/state.stet:
- Only a task's owner can add, change, finish or delete it, and it never changes hands.
- Only the waiting person can add or remove a wait, and no task is deleted from under one.
- A wait begins between two different people's current tasks.
- Nobody adds or reopens a task that would give them more than seven current ones.

For any tasks and waits, in src/chains.stet, board.stet, circles.stet and ranking.stet:
- The people behind a task are exactly the owners of the other tasks whose chains lead there, and each counts once.
- Every task that's in a circle is reported, and each reported circle has all of its tasks and none of the board's others.
- The ranking has every unblocked task and no blocked one, with the most people first.

The function that hands out the whole board is also proved to do so just for leads and admins. The one that lists a morning's circles is proved to give a circle's people exactly when the reader owns a task in it.

## What's only tested
- Choosing which saved tasks and waits go on the board: leaving out finished tasks and people who have left, and narrowing it to an engineer's own chains.
- That an engineer isn't sent other people's reasons, or waits outside their own chains. The table of waits is private to src/state.stet and src/access.stet, and tests compare an engineer's replies with a secret and without it. On generated teams, each morning has to be the same with all the waits outside its reader's chains removed.
- That the people on someone's morning are those of the whole team's board, and the order of their circles. src/morning_drawn.tests compares both with a slow model.
- That a circle is reported only once, how many people it holds up, the order of ties, "could start at once", the headlines' totals and the route shown for each person.
- The whole page, including the diagram's layout and where it opens on a phone. Scenes read its figures back, and cover stale screens, people acting at once, lost replies and restarts. test/large_team.py runs 40 people and 280 tasks through the built server.
- Accounts, invitations and roles.

## Finding your way
src/ is the server. Start at state.stet, which has the data and its rules, and access.stet, which says who may see and do what. site/src/ is the page, with a file for each screen.

The page uses Stet's look, data_table, zoomable, combobox, dialog, menus, toasts, tooltips, relative_time, avatar and icons. It leaves out two parts that might seem to fit:
- tree_view, because chains meet and go round, so a tree would show someone once for each chain. Who is held up is listed by person.
- panes, because the diagram needs the window's whole width. The chosen task floats over it.

## Putting it online
Stet's pages are experimental, and `stet doc KNOWN.pages` lists their known bugs.

For a hosting service, run `stet release --verify --target x86_64-linux-gnu` and then `stet deploy docker`, which adds a Dockerfile and out/backup. Ship everything in out/, and give it these settings. `stet doc DEPLOY BACKUPS` has the rest.
- HOST=0.0.0.0 serves other machines, and PORT is 8080 by default. HOSTS lists the names that people call it by, separated by commas, such as notes.example.com or a router's nas.lan or nas.fritz.box. The server refuses any other, apart from an address or a local name such as localhost.
- STET_BEHIND_PROXY=https says that a proxy in front of it handles TLS. With no proxy, as on a local network, set it to `none`. Passwords and cookies then travel unencrypted.
- DATA is the folder that it saves in, which has to be on a disk that lasts. After the first start, set DATA_THERE=1, so that it won't start empty if that disk is missing. Back it up with `out/backup --from FOLDER --to NEW_FOLDER`, and never with cp.
- ADMIN_EMAIL and ADMIN_PASSWORD add an admin. Use an address that's yours, since its mail can reset the password. If no admin can sign in, a new address adds another.
- SMTP is the mail relay's HOST:PORT, and SMTP_LOGIN is user:password@HOST if it needs a login. MAIL_FROM is the sender's address, and SITE_URL is where a mail's links lead.
