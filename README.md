# Change One Thing

A cooking course notebook. A teacher sets a dish and a few things to vary. Each student copies an earlier attempt, changes their choices, cooks it and rates it. The app finds every pair of their attempts that differs in just one choice, shows what that change did, and suggests what to cook next, until they have a recipe to keep and print. Plans that they've given up can be cleared in one go. The teacher comments, and sees who has tested every variable, who has a recipe to keep, and what the class preferred.

    ADMIN_EMAIL=you@example.com ADMIN_PASSWORD=a-long-password stet run --watch

Open http://127.0.0.1:8081, sign in with those, and choose "Set a dish", which offers an example. Anyone else joins as a student, with a code that's mailed to them, and `stet run` prints that mail. An admin is a teacher who also gives out roles, and can demote or disable any other admin. To admit only the people that a teacher invites, edit share/joining.stet.

It's written in Stet, and needs Node 22.15 or later. Its tests need Chromium and Python too.

    stet prove --thorough
    stet test --thorough --scripts

## What's proved
What people are shown:
- **Experiments.** Given a notebook, the app finds every pair of rated attempts that differ in exactly one choice, once each, and no other pair. A variable is tested just when there's such a pair for it. So it never is if another variable always changed with it, or if only one attempt has been rated. Each experiment has its own two attempts' options and ratings.
- **Notebooks.** The notebook that the server sends has every one of that student's attempts at that dish, as they were saved, and no others. They're in the order of their ids, which the store says is oldest first. An attempt's own screen is sent that attempt as it was saved, and all of its comments, each with its own words and author.
- **Ticks.** In what the server sends for the class's table and the first screen, a variable is ticked just when two of that student's saved, rated attempts at that dish differ in it and in nothing else. The class has everyone who has started and isn't disabled, once each, and nobody else. The first screen rightly counts those of them who have started and finished.
- **What beat what.** An option's lead over another is the difference between their ratings, added up over all of the notebook's experiments between the two. So it never leads unless it was rated higher in one of them. Each of those experiments is counted once, for the option that it rated higher or as a tie. Calling a verdict mixed from those counts is only tested.
- **Votes.** Each student in that class who has compared two options has one vote between them, which goes by that lead in their own notebook. Nobody else has one.
- **Plans.** A plan is called an experiment just when it repeats no attempt, and differs from one in a single choice.
- **Tried options.** The untried options are just those that are on neither side of an experiment on their variable, in the teacher's order.
- **The best version.** A notebook has one as soon as it has a rating. Its total and count are those of all its ratings, and no version has a higher average, compared exactly. Ties go to more ratings, and then to the rated attempt that's latest in the notebook. That this is the highest-numbered one rests on the store's order of ids.
- **The recipe to keep.** It's the best version, just when every option is tried and that version has two ratings or more. So it was rated at least twice in that notebook, and nothing there scores higher. The best version and untried options that the class's table is sent for each person are those of their own saved attempts at that dish.
- **The advice.** Each step is only given when it's the first that applies, and any attempt that it says to copy is the best version's latest rated one. It asks for no new attempt in a full notebook, and only says that one is full when it has no plan to cook and no recipe to keep. Each change that it suggests, once rated, is an experiment that tries an untried option. That the form opens with that change is only tested.
- **The advice ends.** Whatever the rating, each step that's followed leaves fewer attempts to cook, or else fewer untried options, or else fewer versions with one rating, and adds to none that comes earlier in that list. So it ends in a recipe to keep, unless the notebook fills.
- **What's new.** A comment is only listed for someone that it was written to, and a student's list has their newest. An attempt only waits for a teacher if it's rated, someone else's, and has no comment but its student's since it was last rated afresh. Their words and ratings are the saved ones. Neither of a teacher's lists has anything from a disabled person's notebook. That a teacher's two lists have the newest, or anything at all, is only tested.

What's saved, whichever call saves it:
- **Attempts.** No call can add, edit or delete an attempt in someone else's notebook, or record one as a copy of anything but the starting recipe or the same student's attempt at that dish. Attempts only change while their dish is open, and only take the teacher's options. Which attempt it was copied from never changes, and that one isn't deleted, though its student can still correct it. A new one's number is one more than the highest in its notebook, and none is added past 100.
- **Dishes.** Only a teacher changes a dish. Once it has an attempt, its variables stay as they are, and it isn't deleted or hidden. It's never given two variables of the same name, or two such options of one. Which names count as the same is only tested.
- **Comments.** Only a teacher or the attempt's student adds one, in their own name, and none is added past 200 on an attempt. Nobody adds one to their own notebook once 200 of their own are counted there, though the counting is only tested. A comment is never edited, and is only removed by its author or with its attempt.
- **Answers.** When an attempt is rated, for the first time or afresh, none of the comments that it already has answers it. A correction changes nothing about which do.
- **Nothing is left dangling.** Every comment's attempt exists, and so does every attempt's dish, which isn't a draft. So what's new is never refused for a row that's missing.

Clearing plans:
- **The list.** It has only the caller's own unrated attempts at that dish, as they're saved, in the order of their ids. A plan is only left out if it has a copy that's left out too. That every plan on it can go is only tested.
- **All or none.** A clearing that's refused changes nothing. One that's accepted deletes just the plans that the page sent back, and just their comments. Each of them still had the choices, notes, time of saving, count of comments and last comment that were sent. That the page sends the list which it showed, and that an unchanged list is accepted, are only tested.
- **Results stay.** Whatever list is sent, no rated attempt is deleted or changed, and no attempt loses the one that it was copied from. That the findings, the best version and the recipe to keep then read the same is only tested.

Who sees what:
- **Access.** A notebook, an attempt or its comments is given to its student and to teachers, and to nobody else. Only teachers get a draft, the class's ticks and votes, or the address that goes atop a notebook. A recipe to keep isn't saved and has no query of its own. It's worked out from the notebook or the class, so these proofs cover it.
- **Private rows.** A query can only get at saved choices, ratings, notes and comments through one function, which refuses everyone but their student and the teachers.
- **Nothing shows through.** Adding, changing or removing drafts, other people's attempts, or the comments on those, makes no difference to what a student gets from the nine queries in src/privacy.stet, even in a count or a refusal. Those are all the ones that a student may call and that read those rows. Nor do people's addresses, or who is disabled, make a difference to them.

### Where the proofs stop
- They take Stet's store and sign-in on trust, and are about calls that don't panic.
- The queries for the class and the first screen fetch the saved rows and the accounts themselves. Each is proved to work from what the store has just given it, and to send its caller the proved answer or refusal unchanged. The rows and the accounts are two reads, one straight after the other.
- They end at what the server sends and what share/ works out. What the page draws from that is only tested, and so is whatever else is sent, such as students' names, whose address is whose, and which buttons to offer.
- That a notebook, an attempt, the class or the first screen's dishes is given, and not refused, assumes that each account has a name. That's only tested.
- "Nothing shows through" doesn't cover a mutation's reply, a query that's added later, or how long a reply takes. An open page is refreshed at each save, so a student can tell when somebody has saved something.
- The rules for what's saved would also hold if every change were refused, or if a student's own rating or words were saved wrongly.

## What's checked as it runs
- Each rule for what's saved is also checked on every save. A new release checks that nothing dangles in the rows that it starts with, but doesn't check them against the other rules.
- That only a teacher sets someone else's name, or records a change to an account, is checked on every save, and isn't proved.
- A rating's range, the numbers of variables and options, and the length of each text are checked as a call is read.

## What's only tested
- That the changes which should be saved are, and that refusals say why. Generated calls are compared with a plain model, one at a time and racing one another.
- That a student can't tell from any reply, a mutation's included, whether there's a draft, another's attempt or a comment on it, or what those say. Nor can they tell a member's email address.
- That a result waits whenever it should. Generated histories of ratings, comments and restarts are compared with a plain model.
- That disabling someone hides just what deleting their attempts would, and that enabling them brings it all back.
- That names which read the same are refused, and that others aren't.
- That no generated request panics or breaks a rule. The search gets every mutation to save, withdrawing an invitation included, but for setting a password, which needs the code from a mail.
- Joining, signing in, and who may give roles.
- That following the advice from a dozen attempts or fewer reaches a recipe to keep before the notebook fills, on generated dishes and ratings.
- That plans make no difference to a recipe to keep.
- That clearing plans leaves just what deleting them one at a time would, in generated notebooks, and says rightly how many went and which stay.
- The verdicts' averages, how a score is rounded, the class's other figures and its counts of recipes to keep, who hasn't started, and all that the page draws, such as a recipe's notes. These are compared with answers that were worked out by hand.
- Lost replies, requests that arrive late, screens that are out of date, crashes and restarts.
- That unsaved typing comes back after a reload or a link, and that two teachers' edits keep the starting option that was marked.
- That each screen fits a phone, with the longest words, the deepest family tree and the longest list of plans, and that a recipe to keep prints without menus or buttons.

## Names that look alike
Two variables' names, or two options of one variable, are compared without regard to case, to how an accented letter was typed, or to white space at either end. Any run of white space counts as one space. The characters that Unicode calls default-ignorable are left out, which include the zero-width space, the joiners and the soft hyphen. So two emoji that differ only by those, such as the flags of Scotland and Wales, count as the same.

These still get through:
- Letters and signs that only resemble one another, such as a Latin and a Cyrillic "a", "l" and "I", "-" and "–", or full-width letters.
- A blank that Unicode doesn't count as white space or as ignorable, such as the empty Braille pattern or a control character.
- Text that's typed backward behind a right-to-left override.
- One name that's wholly invisible, though not two.
- Whatever a dish was already saved with.

## How much one account can save
Anyone may join, and a student can save about 2.4 MB at each dish that's been opened: 100 attempts' notes and 200 comments, each of 2,000 characters of up to 4 bytes. Nothing limits how many accounts someone with many addresses makes. A teacher's comments in other people's notebooks are only limited to 200 on each attempt.

Stet also remembers an account's saves for a day, so that none is done twice. That stops at 100,000 saves, which took about 95 MB in a trial. On a server with less room, that account was refused first, and others could still save.

## Where things are
Start with NOTES.md, which has the rules in words, and share/experiments.stet, which has the idea. Beside it, versions.stet, keeping.stet and advice.stet lead from there to a recipe to keep. In src/, state.stet has the saved data and its rules, access.stet says who may see and do what, ticks.stet and privacy.stet hold only proofs, and most other files export what the screens in site/src/ call.

The page uses Stet's look, data_table, tree_view, dialog, menus, toasts, drafts, avatar, relative_time and icons. It leaves these parts:
- **data_table,** for the plans to clear alone, which are a list to read in one order, with nothing to sort or pick.
- **tabs,** since a dish's sections have addresses of their own, and so are links. The chart's variable is picked with the same radio buttons as an attempt's options, which wrap on a phone.
- **sortable,** since a teacher types at most six options, in the order that she wants them.
- **diff_view,** which compares texts, and not choices.
- **uploads,** since a photo from someone's kitchen may say where they live, and this copy of Stet lacks the packages that remove that.

## Putting it online
Stet's pages are experimental, and `stet doc KNOWN.pages` lists their known bugs.

Run `stet accept` after any change to the saved types. For a hosting service, run `stet release --verify --target x86_64-linux-gnu` and then `stet deploy docker`, which adds a Dockerfile and out/backup. Ship everything in out/, and give it these settings. `stet doc DEPLOY BACKUPS` has the rest.
- HOST=0.0.0.0 serves other machines, and PORT is 8080 by default. HOSTS lists the names that people call it by, separated by commas, such as notes.example.com or a router's nas.lan or nas.fritz.box. The server refuses any other, apart from an address or a local name such as localhost.
- STET_BEHIND_PROXY=https says that a proxy in front of it handles TLS. With no proxy, as on a local network, set it to `none`. Passwords and cookies then travel unencrypted.
- DATA is the folder that it saves in, which has to be on a disk that lasts. After the first start, set DATA_THERE=1, so that it won't start empty if that disk is missing. Back it up with `out/backup --from FOLDER --to NEW_FOLDER`, and never with cp.
- ADMIN_EMAIL and ADMIN_PASSWORD add an admin. Use an address that's yours, since its mail can reset the password. If no admin can sign in, a new address adds another.
- SMTP is the mail relay's HOST:PORT, and SMTP_LOGIN is user:password@HOST if it needs a login. MAIL_FROM is the sender's address, and SITE_URL is where a mail's links lead.
