# Change One Thing

A cooking course notebook. A teacher sets a dish and a few things to vary. Each student copies an earlier attempt, changes their choices, cooks it and rates it. The app finds every pair of their attempts that differs in just one choice, shows what that change did, and suggests what to cook next. The teacher comments, and sees who has tested every variable and what the class preferred.

    ADMIN_EMAIL=you@example.com ADMIN_PASSWORD=a-long-password stet run --watch

Open http://127.0.0.1:8081, sign in with those, and choose "Set a dish", which offers an example. Anyone else joins as a student, with a code that's mailed to them, and `stet run` prints that mail. An admin is a teacher who also gives out roles, and can demote or disable any other admin. To admit only the people that a teacher invites, edit share/joining.stet.

It's written in Stet, and needs Node 22.15 or later. Its tests need Chromium and Python too.

    stet prove --thorough
    stet test --thorough --scripts

## What's proved
- **Experiments.** Given a notebook, the app finds every pair of rated attempts that differ in exactly one choice, once each, and no other pair. A variable is tested just when there's such a pair for it. So it never is if another variable always changed with it, or if only one attempt has been rated. Each experiment has its own two attempts' options and ratings.
- **Notebooks.** The attempts that the server fetches as a notebook are all one student's, at one dish. That none is left out is only tested.
- **Attempts.** No call can add, edit or delete an attempt in someone else's notebook, or record one as a copy of anything but the starting recipe or the same student's attempt at that dish. Attempts only change while their dish is open, and only take the teacher's options. What one was copied from never changes, and isn't deleted.
- **Dishes.** Only a teacher changes a dish. Once it has an attempt, its variables stay as they are, and it isn't deleted or hidden.
- **Comments.** Only a teacher or the attempt's student adds one, in their own name. It's never edited, and is only removed by its author or with its attempt.
- **Privacy.** A query can only get at saved choices, ratings, notes and comments through one function, which refuses everyone but their student and the teachers.

The rules for attempts, dishes and comments are also checked on every save. The proofs take Stet's store and sign-in on trust.

## What's only tested
- That the calls which should work do work, and that refusals say why.
- That a student learns nothing of a draft dish, or of another's notebook, from any reply.
- The averages, the class's figures and votes, the advice on what to cook, and all that the page draws. These are compared with answers that were worked out by hand.
- Lost replies, races, screens that are out of date, crashes and restarts.

## Where things are
Start with NOTES.md, which has the rules in words, and share/experiments.stet, which has the idea. In src/, state.stet has the saved data and its rules, access.stet says who may see and do what, and most other files export what the screens in site/src/ call.

The page uses Stet's look, data_table, tree_view, dialog, menus, toasts, avatar, relative_time and icons. It leaves these parts:
- **tabs,** since a dish's sections have addresses of their own, and so are links.
- **sortable,** since a teacher types at most six options, in the order that she wants them.
- **diff_view,** which compares texts, and not choices.
- **uploads,** since a photo from someone's kitchen may say where they live, and this copy of Stet lacks the packages that remove that.

## Putting it online
Stet's pages are experimental, and `stet doc KNOWN.pages` lists their known bugs.

Run `stet accept` after any change to the saved types. For a hosting service, run `stet release --verify --target x86_64-linux-gnu` and then `stet deploy docker`, which adds a Dockerfile and out/backup. Ship everything in out/, and give it these settings. `stet doc DEPLOY BACKUPS` has the rest.
- HOST=0.0.0.0 serves other machines, and PORT is 8080 by default. HOSTS lists the names that people call it by, separated by commas, such as notes.example.com or a router's nas.lan or nas.fritz.box. The server refuses any other, apart from an address or a local name such as localhost.
- STET_BEHIND_PROXY=https says that a proxy in front of it handles TLS. With no proxy, as on a local network, set it to `none`. Passwords and cookies then travel unencrypted.
- DATA is the folder that it saves in, which has to be on a disk that lasts. After the first start, set DATA_THERE=1, so that it won't start empty if that disk is missing. Back it up with `out/backup --from FOLDER --to NEW_FOLDER`, and never with cp.
- ADMIN_EMAIL and ADMIN_PASSWORD add an admin. Use an address that's yours, since its mail can reset the password. If no admin can sign in, a new address adds another.
- SMTP is the mail relay's HOST:PORT, and SMTP_LOGIN is user:password@HOST if it needs a login. MAIL_FROM is the sender's address, and SITE_URL is where a mail's links lead.
