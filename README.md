# Change One Thing

This is a notebook for a cooking course. A teacher sets a dish and a few things to vary, such as resting time and flour. Each student copies an earlier attempt, changes their choices, cooks it and rates it from 1 to 10. The app finds every pair of their attempts that differs in just one choice, and shows what that change did. It then suggests what to cook next, until they have a recipe to keep and print. The teacher comments, and sees who has tested every variable, who has a recipe to keep, and what the class preferred.

A *notebook* is one student's attempts at one dish. A *plan* is an attempt with no rating, and a *result* is one that has been rated. A *version* is a set of choices that has been rated.

## Try an experiment
You need Stet, and Node 22.15 or later. Start the app from this folder, where it saves in data/.

    ADMIN_EMAIL=you@example.com ADMIN_PASSWORD=a-long-password stet run --watch

1. **Set a dish.** Open http://127.0.0.1:8081, and sign in with that address and password. Press "Set a dish", "Fill in an example" and "Save draft". Only teachers see a draft, so press "Open to students".
2. **Join as a student.** Open the same address in a private window, and press "Create an account". Enter ann@example.com, the name Ann and the password another-password, and press "Join". The terminal prints the mail with her code, under "Your code to join". Enter the code, and press "Join" again.
3. **Rate a first attempt.** As Ann, open "Everyday crêpes". Press "Start your first attempt" and "Start this attempt". Pick 5, and press "Save".
4. **Change one thing.** Press "Copy and change one thing", pick "30 minutes", and press "Start this attempt". Pick 7, and press "Save".
5. **Read the verdict.** Press "Everyday crêpes" to go back to her notebook. It says "1 of 3 tested" and "Next to test: Flour", and its card for Resting time has this:

       30 minutes beat No rest by 2
       No rest → 30 minutes
       Attempt 1 got 5, attempt 2 got 7
       +2
       Untried: Overnight

6. **Read the class.** In the teacher's window, press "Class". Ann's row says "1 of 3 tested", that she has tried 2 of 8 options, and that her best score is 7. "What the class found" has her vote, as "No rest: 0" and "30 minutes: 1".

Anyone may join, and starts as a student. To admit only the people that a teacher invites, edit share/joining.stet. At "People", a teacher invites and disables students. An admin is a teacher who also gives out roles, and can demote or disable any other admin.

## What's proved
These are proved for every input:
- **Findings.** The app finds every pair of a notebook's rated attempts that differ in exactly one choice, once each, and no other pair. A variable is tested, and an option is tried, just when there's an experiment on it. One option's lead over another is the difference in their ratings, added up over the experiments between them.
- **The recipe to keep.** No version has a higher average than the best one, which is the recipe to keep just when every option is tried and it has two ratings or more. Following the advice leads to such a recipe, unless the notebook fills first.
- **What's sent.** A notebook has all of that student's attempts at that dish, as they were saved, and no others. The class has everyone who has started and isn't disabled, each with the tested variables, best version and votes of their own notebook. A comment is only listed for someone that it was written to, and a result only waits if no teacher has answered it.
- **Attempts.** Nobody adds, edits or deletes an attempt in someone else's notebook. An attempt is a copy of the starting recipe or of the same student's attempt, takes only the teacher's options, and only changes while its dish is open. Clearing plans deletes all of those that the page sent or none, and never a rated attempt.
- **Dishes and comments.** Only a teacher changes a dish, and its variables are fixed once it has an attempt. Only a teacher or its student comments on an attempt, in their own name, and a comment is never edited. No comment that was saved before a rating answers it.
- **Privacy.** A notebook is only given to its student and to teachers. Drafts, other people's work and their addresses make no difference to the nine queries in src/privacy.stet, when a student calls them.

The proofs trust Stet's store and sign-in, take each person's role as given, and are about calls that don't panic. They end at what the server sends and what share/ works out, and the rules about saving only forbid changes. The notebooks and the accounts may be read a moment apart. The proof of privacy doesn't cover the reply to a save, a query that's added later, or how long a reply takes.

The rules about saving are also checked on every save. That only a teacher sets someone else's name or records a change to an account is checked there, and isn't proved.

## What's only tested
- Everything that the page draws is only tested, including the verdicts' averages, the keyboard, right-to-left names, phones, printing, and what survives Back or a reload. So is the example above.
- That allowed changes are saved is tested against a plain model, with calls that race one another. Other tests lose replies, hold up requests, and crash the server.
- Joining, signing in and who may give roles are only tested. It's proved that a check comes before each decision about a person, but that it refuses just the late ones is only tested.
- That a result waits whenever it should, that a late comment answers nothing newer, and that a teacher's lists have the newest are only tested.
- Finding an attempt's copies, counting a notebook's attempts and comments, and telling which names look alike are only tested.
- That the reply to a save tells a student nothing of anyone else's work is only tested.

These two commands run it all. The tests need Chromium and Python too.

    stet prove --thorough
    stet test --thorough --scripts

## Putting it online
Run `stet accept` after any change to the saved types. For a hosting service, run `stet release --verify --target x86_64-linux-gnu` and then `stet deploy docker`, which adds a Dockerfile and out/backup. Ship everything in out/, and give it these settings. `stet doc DEPLOY BACKUPS` has the rest.
- HOST=0.0.0.0 serves other machines, and PORT is 8080 by default. HOSTS lists the names that people call it by, separated by commas, such as notes.example.com. The server refuses any other, apart from an address or a local name such as localhost.
- STET_BEHIND_PROXY=https says that a proxy in front of it handles TLS. With no proxy, as on a local network, set it to `none`. Passwords and cookies then travel unencrypted.
- DATA is the folder that it saves in, which has to be on a disk that lasts. After the first start, set DATA_THERE=1, so that it won't start empty if that disk is missing. Back it up with `out/backup --from FOLDER --to NEW_FOLDER`, and never with cp.
- ADMIN_EMAIL and ADMIN_PASSWORD add an admin. Use an address that's yours, since its mail can reset the password. If no admin can sign in, a new address adds another.
- SMTP is the mail relay's HOST:PORT, and SMTP_LOGIN is user:password@HOST if it needs a login. MAIL_FROM is the sender's address, and SITE_URL is where a mail's links lead.

## Known limits
A student may meet these:
- A plan that a rated attempt came from can't be cleared, and the advice goes on saying to cook it. If it's the only plan, "Clear my plans" isn't offered, and nothing says why.
- The list of plans to clear says "No notes" for a plan whose notes were typed but not saved.
- "Your best so far" names the best version's newest rated attempt, even if that one was rated lowest.
- If a teacher rewrites the ingredients or the method, attempts from before and after are still compared, and a recipe to keep shows the new words beside its old score.

A teacher may meet these:
- There's one known bug. If an option that had votes is removed while the class's screen is left, returning to it shows "Something went wrong." before the right screen is drawn. Nothing is lost.
- One plan from anyone fixes a dish's variables and keeps it from being deleted, even once that person is disabled. It also drops a teacher's unsaved changes to the variables, with no notice if she's on another screen. Her other typing stays.
- A student can fill an attempt's 200 comments. A teacher can then neither comment nor delete theirs, so that result goes on waiting.
- One student's eight comments push everyone else's off the first screen. Correcting a waiting result moves it to the top, which can push a newer one off too.
- Inviting someone again sets their role afresh, and the form starts at "student". So resending a teacher's link can demote them with no warning.
- The class's table forgets its search, filters and page when it's left or reloaded. A reload also empties an invitation that has an address in it.
- Two options can still look alike, as with a Latin and a Cyrillic "a", or "-" and "–", and one can be wholly invisible. Two emoji that differ only by invisible characters, such as the flags of Scotland and Wales, count as the same.

These apply to the whole site:
- A dish has 1 to 6 variables, each with 2 to 6 options, and a notebook holds 100 attempts.
- A student can save about 2.4 MB at each dish, and Stet remembers up to 100,000 of an account's saves for a day, which took about 95 MB in a trial. Nothing limits how many accounts someone with many addresses makes.
- An open page is refreshed at each save, so a student can tell when somebody has saved something.
- Right-to-left names are set apart from the English around them, but notes, comments and methods aren't. A name with an unpaired one of Unicode's isolates can still disturb its line.
- Stet's pages are experimental, and `stet doc KNOWN.pages` lists their known bugs.

## Changing it
NOTES.md has the rules in words, and AGENTS.md says where things are.

The page uses Stet's look, data_table, tree_view, dialog, menus, toasts, drafts, avatar, relative_time and icons. It leaves these parts:
- The plans to clear aren't a **data_table,** since they have nothing to sort or pick.
- A dish's sections aren't **tabs,** since each has an address. The chart's variable is picked with radio buttons, which wrap on a phone.
- Options aren't **sortable,** since a teacher types at most six, in the order that she wants.
- Changes aren't shown in a **diff_view,** which compares texts and not choices.
- There are no **uploads,** since a kitchen photo may say where someone lives, and this copy of Stet can't remove that.
