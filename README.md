# Who Is Waiting on Whom

This is a daily standup board for one team. Each engineer keeps a few tasks, and marks any that wait on a teammate's. The app follows those waits to the task that would free the most people.

- **My morning** shows who is held up behind you, which task to start with, and what your own waits come down to.
- **Team** shows what everyone is working on and waiting on. An engineer only sees the waits in their own chains, so go round the room from a lead's screen.
- **Overview** is for leads. It shows any circles of tasks that wait on each other, then the unblocked tasks ranked by people waiting, and then the whole diagram.
- **People** is where leads invite and disable engineers, and admins give out roles. An invitation is the only way to join.

Open screens follow other people's changes. NOTES.md has the rules in full.

## An example

Start the server from this folder. You need Stet, and Node 22.15 or later.

    ADMIN_EMAIL=admin@example.com ADMIN_PASSWORD=choose-a-long-one stet run

1. Open http://127.0.0.1:8080, and sign in with that address and password. You're called Admin until you change that under your account.
2. On **People**, invite Ann at ann@example.com, and Bo at bo@example.com. The server prints each invitation in place of mailing it, with a link that begins `http://127.0.0.1:8080/reset#`.
3. On **My morning**, add the task "Schema".
4. Open Bo's link in another browser or a private window, set a password, and sign in as Bo. Add the task "API", press **Add a wait**, choose "Schema", and press **Mark as waiting**.
5. Do the same with Ann's link, but add "Page", and have it wait on "API".

Ann's "Page" now waits on Bo's "API", which waits on your "Schema". Under her wait, Ann's morning says "Comes down to Admin's “Schema”". Yours says:

> 2 teammates are held up behind you\
> That's Ann and Bo, directly or through others.\
> Start with “Schema”. 2 people are waiting on it.

Your Overview says:

> 2 people are waiting on a teammate\
> 3 current tasks: 2 blocked and 1 unblocked\
> Admin's “Schema” would free the most people. It holds up Ann and Bo.

Press **Finish** on "Schema", and Bo's morning marks "API" as "Ready to go".

To give a task away, choose **Hand over** in its menu. It stays yours until your teammate accepts it on their morning, and then goes to them with all of its waits. A lead can hand over the tasks of someone who has left, from People or Overview.

## Limits
- There's no quota on waits, or on finished tasks, which are kept for good. A lead can disable whoever abuses that.
- Invitations have no quota either, so someone with many tens of thousands out may take too long to disable.
- A lead can't offer the task of a teammate who hasn't left. But they can still take it, by disabling its owner, offering it to themselves and accepting. The owner isn't told, and doesn't get it back on being enabled.
- Disabling or demoting someone withdraws the invitations that they could no longer send, but an account that has been accepted stays, even if it's a second one of their own. So does an invitation that was saved before senders were, since its sender isn't known. Look over People after removing an admin.
- A lead isn't told of an invitation that the mail relay refused. It stays listed as invited, and only the server's log shows it.
- Names that only look alike are accepted. Only case, spaces at either end and the way that an accent was typed are ignored. So "Bo" with an invisible character or a Cyrillic "о" is another name, and one that ends in "(has  left)" with two spaces is allowed.
- A space at either end of a name or a title shows, and a leading one puts that person first on Team.
- Hand over's search finds nobody if there's a space before or after the name.
- A Save that changes nothing makes the recipient's first Accept be refused.
- A Hebrew or Arabic title can scramble its line on Team.

## What's proved
These rules are proved of the server. `stet prove --list-claims` gives their exact words.

- **The board** has exactly the waits between unfinished tasks, apart from those of someone who has left. Each person who is behind a task is counted once, and nobody else is. Each circle is reported once, with all of its tasks.
- **The ranking** has every unblocked task and no other, with the most people first. Only leads and admins are given it.
- **My morning** has the reader's current tasks and the circles that hold them up. The people whom it says are held up are those of the whole team's board, and no unblocked task of the reader's has more behind it than the one to start with.
- **Team** has everyone who hasn't left, with their current tasks. Each of its lines is a wait on the board, and it shows or counts every one that the reader may see.
- **Only a task's owner** can change, finish or delete it, apart from a handover, or add and remove its waits. Nobody can take on an eighth current task, or delete one that holds somebody up.
- **A task changes hands** only when its recipient accepts an offer from its owner, or from a lead if the owner has left. No handover changes a wait. An offer ends when its task is finished or deleted, or when its owner or recipient leaves or comes back.
- **An engineer is told nothing** of a wait outside their own chains, or of a reason or an offer that they aren't a party to, even by a number, an order or a refusal. That covers the calls that src/privacy.stet lists, one at a time.
- **A late request** to enable or disable someone, change their role or withdraw their invitation is refused if their access has changed since it was seen.
- **Disabling or demoting someone** withdraws exactly the unaccepted invitations that they're saved as having sent, and could no longer send. Only an admin can invite a lead or an admin.
- **A new name** isn't another account's, unless it's "Admin", and no new text has a line break. How names are compared, and which characters are line breaks, is only tested.

The proofs end at the value that the server returns, and say nothing of panics, of speed, or of rows that an earlier build saved. They trust Stet's store and accounts, and take the limit of seven tasks and the roles' ranks from the code.

Three more rules aren't proved, but are checked before every change is saved. Only a lead can set someone else's name, someone has left just while their account is disabled, and each change to someone's access is numbered, so that a late request can be noticed.

## What's only tested
- The whole page is only tested, including what it sends, the diagram, phones, the keyboard, and which presses it stops once. So are signing in, mail and the links in it.
- On My morning, each task's standing, its own waits, what they come down to, and the routes to it are compared with a slow model on generated teams. So are the offers that it lists, and whether Team's lines agree with it.
- Scenes check the lists of finished tasks, the order of people and of a morning's tasks, and the names in messages.
- Scenes also check that what was typed is what's saved, and that a late finish, delete, removal of a wait or invitation is refused. They cover people acting at once, lost replies, restarts, and data from earlier builds.
- test/large_team.py gives the built server 40 people, 280 tasks and up to 4,200 waits, and each query about the board has to answer within two seconds. slow/many_invitations.sh disables an admin who has 20,000 invitations out, which takes 2.5 to 4 of the 10 seconds that a request may use.

## Changing it
src/ is the server, and site/src/ is the page. AGENTS.md says where things go. To check a change, run `stet prove --thorough` and `stet test --thorough --scripts`, which also needs Python 3.

The page uses Stet's look, data_table, zoomable, combobox, dialog, menus, toasts, tooltips, relative_time, avatar and icons. It leaves out tree_view because chains meet and go round, so a tree would show someone once for each chain. It leaves out panes because the diagram needs the window's whole width.

## Putting it online
Stet's pages are experimental. For a hosting service, run `stet release --verify --target x86_64-linux-gnu` and then `stet deploy docker`, which adds a Dockerfile and out/backup. Ship everything in out/, and give it these settings.
- HOST=0.0.0.0 serves other machines, and PORT is 8080 by default. HOSTS lists the names that people call it by, separated by commas, such as notes.example.com or a router's nas.lan or nas.fritz.box. The server refuses any other, apart from an address or a local name such as localhost.
- STET_BEHIND_PROXY=https says that a proxy in front of it handles TLS. With no proxy, as on a local network, set it to `none`. Passwords and cookies then travel unencrypted.
- DATA is the folder that it saves in, which has to be on a disk that lasts. After the first start, set DATA_THERE=1, so that it won't start empty if that disk is missing. Back it up with `out/backup --from FOLDER --to NEW_FOLDER`, and never with cp.
- ADMIN_EMAIL and ADMIN_PASSWORD add an admin. Use an address that's yours, since its mail can reset the password. If no admin can sign in, a new address adds another.
- SMTP is the mail relay's HOST:PORT, and SMTP_LOGIN is user:password@HOST if it needs a login. MAIL_FROM is the sender's address, and SITE_URL is where a mail's links lead.
