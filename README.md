# Change One Thing

A cooking course notebook. A teacher sets a dish and a few things to vary. Each student copies an earlier attempt, changes their choices, cooks it and rates it. The app finds every pair of their attempts that differs in just one choice, shows what that change did, and suggests what to cook next, until they have a recipe to keep and print. Plans that they've given up can be cleared in one go. The teacher comments, and sees who has tested every variable, who has a recipe to keep, and what the class preferred.

    ADMIN_EMAIL=you@example.com ADMIN_PASSWORD=a-long-password stet run --watch

Open http://127.0.0.1:8081, sign in with those, and choose "Set a dish", which offers an example. Anyone else joins as a student, with a code that's mailed to them, and `stet run` prints that mail. An admin is a teacher who also gives out roles, and can demote or disable any other admin. To admit only the people that a teacher invites, edit share/joining.stet.

It's written in Stet, and needs Node 22.15 or later. Its tests need Chromium and Python too.

    stet prove --thorough
    stet test --thorough --scripts

## What's proved
A notebook is one student's attempts at one dish. A plan is an attempt with no rating, and a version is a set of choices that has been rated.

What a notebook shows:
- **Experiments.** The app finds every pair of rated attempts that differ in exactly one choice, once each, and no other pair. Each is given its own two attempts' options and ratings.
- **Tested variables.** A variable is tested just when there's an experiment on it. So it never is if another variable always changed with it, or if only one attempt has been rated.
- **Tried options.** An option is tried just when it's on either side of an experiment on its variable. The rest are listed in the teacher's order.
- **What beat what.** One option's lead over another is the difference in their ratings, added up over all the experiments between them. So it never leads unless it was once rated higher. Each of those experiments is counted once, as a win for one option or as a tie. Calling a verdict mixed is only tested.
- **Before cooking.** New choices are called an experiment just when they repeat no attempt, and differ from some attempt, rated or not, in a single choice.
- **The best version.** A notebook has one as soon as it has a rating. It's scored by all of its ratings, and no version has a higher average. Ties go to more ratings, and then to the newest rated attempt.
- **The recipe to keep.** The best version is the recipe to keep just when every option is tried and that version has two ratings or more.
- **The advice.** It gives the first step in NOTES.md that applies, and asks for no new attempt in a full notebook. What it says to copy is the best version's newest rated attempt. Each change that it suggests, once rated, is an experiment that tries an untried option. Which plan it says to cook, which option a change moves on to, and that the form opens with that change are only tested.
- **The advice ends.** Following it leads to a recipe to keep, whatever the ratings, unless the notebook fills first.

What the server sends:
- **Notebooks.** A notebook has all of that student's attempts at that dish, as they were saved, oldest first, and no others. An attempt's own screen gets that attempt, and all of its comments, each with its own words and author.
- **The class.** Everyone who has started a dish and isn't disabled is listed once, with the ticks, untried options and best version of their own notebook. Adding those who haven't started is only tested.
- **Votes.** Each of those people who has compared two options has one vote between them, which goes by the lead in their own notebook. Nobody else has one.
- **The first screen.** Its ticks are those of your own notebooks. For a teacher, it rightly counts who has started each open dish, and who has tested every variable.
- **What's new.** A comment is only listed for someone that it was written to, and a student's list has their newest. A result only waits for a teacher if it's someone else's, and no teacher's comment has answered it. Both lists have the saved words and ratings, and nothing from a disabled person's notebook. That a teacher's lists have the newest, or anything at all, is only tested.

What can be saved, by any call:
- **Attempts.** Nobody adds, edits or deletes an attempt in someone else's notebook. Attempts only change while their dish is open, and only take the teacher's options. A new one's number is one more than the highest in its notebook. None is added once 100 are counted there, though the counting is only tested.
- **Copies.** An attempt is a copy of the starting recipe, or of the same student's attempt at that dish, and which one never changes. An attempt isn't deleted while copies of it are found, though finding them is only tested.
- **Dishes.** Only a teacher changes a dish. Once it has an attempt, its variables stay as they are, and it isn't deleted or hidden. It's never given two variables of the same name, or two such options of one. Which names count as the same is only tested.
- **Comments.** Only a teacher or the attempt's student adds one, in their own name, and none is added past 200 on an attempt. Nobody adds one to their own notebook once 200 of their own are counted there, though the counting is only tested. A comment is never edited, never outlasts its attempt, and is otherwise only removed by its author.
- **Answers.** No comment that was saved before an attempt was rated answers that result, and correcting a result doesn't change which comments answer it. An attempt's screen is sent how often it has been rated afresh, and a comment is saved with the count that's sent back, which is never that of a result to come. That the page sends back the count which it showed, so that a late comment answers nothing newer, is only tested.
- **Decisions about people.** Nobody is invited, withdrawn, given a role, disabled or enabled until a check of what the sender saw has passed. That it checks the right person, and that each decision is counted against later ones, are only tested.

Clearing plans:
- **The list.** It has only your own plans at that dish, as they're saved, oldest first. A plan is only left out if a rated attempt came from it, directly or through other plans.
- **All or none.** A clearing that's refused changes nothing. One that's accepted deletes just the plans that the page sent back, and their comments. It's refused unless each of those is still unrated, and has the same choices, notes, time of saving, count of comments and last comment. That the page sends the list which it showed, and that an unchanged list is accepted, are only tested.
- **Results stay.** Whatever list is sent, no rated attempt is deleted or changed, and no attempt loses the one that it was copied from. That the findings, the best version and the recipe to keep then read the same is only tested.

Who sees what:
- **Access.** A notebook, with its attempts, comments and recipe to keep, is given to its student and to teachers, and to nobody else. Only teachers get a draft, the class's ticks and votes, or the email address that goes atop a notebook.
- **Nothing shows through.** Drafts, other people's attempts and the comments on those make no difference to what a student is sent, even in a count or a refusal. Nor do people's addresses, or who is disabled. This covers the nine queries in src/privacy.stet, which are all those that a student may call and that read dishes, attempts or comments.
- **Later queries.** Any query, even one that's added later, can only read saved choices, ratings, notes and comments through one function, which refuses everyone but their student and the teachers.

### Where the proofs stop
- They trust Stet's store and sign-in, and are about calls that don't panic. "Oldest" and "newest" go by the store's order of ids.
- They take each person's role as given. Who gets a role is only tested.
- They end at what the server sends and what share/ works out. What the page draws from that is only tested, and so is whatever else is sent, such as students' names, whose address is whose, and which buttons to offer.
- The rules for what can be saved only forbid changes. That an allowed change is saved, with the choices, rating or words that were entered, is only tested.
- That nobody is refused a notebook, an attempt, the class or the first screen that they may see assumes that each account has a name, which is only tested.
- The class and the first screen read the notebooks and then the accounts, so those two may be a moment apart.
- "Nothing shows through" doesn't cover the reply to a save, a query that's added later, or how long a reply takes. An open page is refreshed at each save, so a student can tell when somebody has saved something.

## What's checked as it runs
- Each rule for what's saved is also checked on every save. A new release checks that each comment's attempt and each attempt's dish exist in the rows that it starts with, but doesn't check those rows against the other rules.
- That only a teacher sets someone else's name, or records a change to an account, is checked on every save, and isn't proved.
- A rating's range, the numbers of variables and options, and the length of each text are checked as a call is read.

## What's only tested
- That the changes which should be saved are, and that refusals say why. Generated calls are compared with a plain model, one at a time and racing one another.
- That a student can't tell from any reply, a mutation's included, whether there's a draft, another's attempt or a comment on it, or what those say. Nor can they tell a member's email address.
- That a result waits whenever it should. Generated histories of ratings, comments that may be held up, and restarts are compared with a plain model.
- That disabling someone hides just what deleting their attempts would, and that enabling them brings it all back.
- That names which read the same are refused, and that others aren't.
- That no generated request panics or breaks a rule. With `--thorough`, the search gets every mutation to save, withdrawing an invitation included, but for setting a password, which needs the code from a mail.
- Joining, signing in, and who may give roles.
- That a decision about someone which is held up is refused just if another about them came first. Inviting, withdrawing, giving a role and disabling are each tried behind each.
- That following the advice from a dozen attempts or fewer reaches a recipe to keep before the notebook fills, on generated dishes and ratings.
- That plans make no difference to a recipe to keep.
- That clearing plans leaves just what deleting them one at a time would, in generated notebooks, and says rightly how many went and which stay.
- The verdicts' averages, how a score is rounded, the class's other figures and its counts of recipes to keep, who hasn't started, and all that the page draws, such as a recipe's notes. These are compared with answers that were worked out by hand.
- Lost replies, requests that arrive late, screens that are out of date, crashes and restarts.
- That unsaved typing comes back after a reload or a link, and that two teachers' edits keep the starting option that was marked.
- That Tab reaches each group of radio buttons in Chromium, and that arrow keys stay within it.
- That a new attempt's form keeps its picks through Back, Forward and reloads. Long random walks are compared with a plain model of the tab's history.
- That each right-to-left name is set apart on every screen, and that a change, a best version and the votes are drawn in order.
- That each screen fits a phone, with the longest words, the deepest family tree and the longest list of plans, and that a recipe to keep prints without menus or buttons.

## Names that look alike
Two variables' names, or two options of one variable, are compared without regard to case, to how an accented letter was typed, or to white space at either end. Any run of white space counts as one space. The characters that Unicode calls default-ignorable are left out, which include the zero-width space, the joiners and the soft hyphen. So two emoji that differ only by those, such as the flags of Scotland and Wales, count as the same.

These still get through:
- Letters and signs that only resemble one another, such as a Latin and a Cyrillic "a", "l" and "I", "-" and "–", or full-width letters.
- A blank that Unicode doesn't count as white space or as ignorable, such as the empty Braille pattern or a control character.
- Text that's typed backward behind a right-to-left override.
- One name that's wholly invisible, though not two.
- Whatever a dish was already saved with.

## Names that run from right to left
Each name takes its direction from its first letter, and is set apart from what's around it. That doesn't cover longer texts, such as notes, comments and a method, or the typing that Stet's own notices quote. A name with an unpaired one of Unicode's invisible isolates (U+2066 to U+2069) can still disturb the rest of its line.

## How much one account can save
Anyone may join, and a student can save about 2.4 MB at each dish that's been opened: 100 attempts' notes and 200 comments, each of 2,000 characters of up to 4 bytes. Nothing limits how many accounts someone with many addresses makes. A teacher's comments in other people's notebooks are only limited to 200 on each attempt.

Stet also remembers an account's saves for a day, so that none is done twice. That stops at 100,000 saves, which took about 95 MB in a trial. On a server with less room, that account was refused first, and others could still save.

## Where things are
Start with NOTES.md, which has the rules in words, and share/experiments.stet, which has the idea. Beside it, versions.stet, keeping.stet and advice.stet lead from there to a recipe to keep. In src/, state.stet has the saved data and its rules, access.stet says who may see and do what, ticks.stet and privacy.stet hold only proofs, and most other files export what the screens in site/src/ call.

The page uses Stet's look, data_table, tree_view, dialog, menus, toasts, drafts, avatar, relative_time and icons. It leaves these parts:
- **data_table,** for the plans to clear alone, which are a list to read in one order, with nothing to sort or pick.
- **tabs,** since a dish's sections have addresses of their own, and so are links. The chart's variable is picked with the same radio buttons as an attempt's options, which wrap on a phone.
- **sortable,** since a teacher types at most six options, in the order that she wants them.
- **diff_view,** which compares texts, and not choices.
- **uploads,** since a photo from someone's kitchen may say where they live, and this copy of Stet lacks the packages that remove that.

## Putting it online
Stet's pages are experimental, and `stet doc KNOWN.pages` lists their known bugs.

Run `stet accept` after any change to the saved types. For a hosting service, run `stet release --verify --target x86_64-linux-gnu` and then `stet deploy docker`, which adds a Dockerfile and out/backup. Ship everything in out/, and give it these settings. `stet doc DEPLOY BACKUPS` has the rest.
- HOST=0.0.0.0 serves other machines, and PORT is 8080 by default. HOSTS lists the names that people call it by, separated by commas, such as notes.example.com or a router's nas.lan or nas.fritz.box. The server refuses any other, apart from an address or a local name such as localhost.
- STET_BEHIND_PROXY=https says that a proxy in front of it handles TLS. With no proxy, as on a local network, set it to `none`. Passwords and cookies then travel unencrypted.
- DATA is the folder that it saves in, which has to be on a disk that lasts. After the first start, set DATA_THERE=1, so that it won't start empty if that disk is missing. Back it up with `out/backup --from FOLDER --to NEW_FOLDER`, and never with cp.
- ADMIN_EMAIL and ADMIN_PASSWORD add an admin. Use an address that's yours, since its mail can reset the password. If no admin can sign in, a new address adds another.
- SMTP is the mail relay's HOST:PORT, and SMTP_LOGIN is user:password@HOST if it needs a login. MAIL_FROM is the sender's address, and SITE_URL is where a mail's links lead.
