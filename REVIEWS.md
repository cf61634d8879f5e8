# Reviews

## 2027-01-09, at 1cd028c
Three bugs were found. The first two need a request that's held up for a few seconds. None loses saved work or gives a wrong finding.

### What was tried
- **The built server,** with 129 students and random notebooks of up to 100 attempts. The ticks, votes, counts of tried options and best versions matched a separate model, before and after clearing plans. The class was the same after a `kill -9`.
- **Strangers and odd calls:** another student's attempt, a visitor, made-up lists of plans, and choices and ratings out of range. All were refused. In 150 races between a clearing and a rating, just one was saved each time.
- **Scenes:** two tabs on one attempt, two teachers on one dish, double presses, lost and late requests, restarts, drafts after a reload, odd text and addresses, changes of role, and random steps.
- **Chromium:** the class's search, sorts and recipe filter, a full notebook, a phone's screen, and a four-page recipe printed from dark mode.

Data that was saved by an earlier release wasn't tried.

### Bugs
The dish is the example.

**1. A late invitation undoes a newer demotion.**
- **Input:** Tess and Zed are admins. Cy has been invited as a teacher, and hasn't accepted. Tess invites him again as a teacher, to send a new link, and her request is held up (`set_network(:late_request(5s))`). A second later Zed chooses "Make student" for Cy, which is saved.
- **Right answer:** Cy stays a student. NOTES.md says that giving a role is refused if another such decision about that person has come since the screen was drawn.
- **What it did:** Cy became a teacher again, and neither admin got a notice. He accepted, and read Ann's attempt. It fails the other way round too: making Cy an admin, from a screen that was drawn before a new invitation changed his role, was accepted.

**2. A comment that was sent on a plan can answer its result.**
- **Input:** Tess opens Ann's unrated attempt 3, and sends "Good plan, go ahead" while her connection is down (`set_network(:offline)`). Five seconds later Ann rates it 2. Five seconds after that Tess is back online, and her page sends the comment again by itself. `:late_request(1s)` does the same.
- **Right answer:** Attempt 3 is under "Waiting for your comment". NOTES.md says that a comment on an unrated attempt never counts as answering its result, and Tess sent hers before there was a rating.
- **What it did:** The comment was saved, and attempt 3 wasn't among the results that wait.

**3. After Back or a reload, a new attempt's form has only the first variable that was changed.**
- **Input:** Ann rates No rest/Plain/Medium 5 and 30 minutes/Plain/Medium 7. "Plan this experiment" opens with Buckwheat. She picks High and then Plain, and the form says "Tests Pan heat". She opens "Recipe", and goes Back or reloads.
- **Right answer:** The form has 30 minutes/Plain/High. NOTES.md says that what's typed for an attempt is kept until it's saved, canceled or discarded.
- **What it did:** It had 30 minutes/Buckwheat/High, which she never chose, and "Start this attempt" saved that. The forecast changed to "Not an experiment", but nothing said that a pick was lost. In Chromium too, picking Overnight, Buckwheat and High on a copy of the starting recipe brought back only Overnight.

### For the owner to decide
Each of these was seen. They follow NOTES.md or README.md, or are left open there, but could hurt someone.
- **A plan that can't be cleared keeps the advice stuck.** Ann takes back the rating of attempt 1, which rated attempt 2 was copied from. The advice is "Attempt 1 is ready to cook", and "Clear my plans" isn't offered, with no word of why. This is the open question in NOTES.md.
- **The list says "No notes" for a plan with unsaved notes.** Ann picks 8 and types notes, but doesn't press Save, and then clears her plans. The attempt goes. Her typing can only be read by going Back to its address.
- **A rewritten recipe keeps its old score.** After Tess replaced the ingredients with "500 g rice", Ann's recipe to keep showed those beside "7.5/10 from 2 ratings". Nothing says that she cooked something else.
- **Any stranger can lock a dish's variables.** One plan is enough. Once its owner is disabled the class shows nobody, but Tess still can't edit an option, or delete the dish.
- **A student can fill an attempt's 200 comments.** Tess can then neither comment nor delete one, so that result goes on waiting for her.
- **Inviting someone again sets their role afresh.** The form starts at "student", so an admin who only resends a teacher's link demotes them, with no warning.
- **Options can still look alike.** "Plain" with a Latin and a Cyrillic "a", "1-2 min" and "1–2 min", and an option that's only a soft hyphen were all accepted.

## 2027-01-09, again, at f1516b0
This looked where the review above didn't. The code is the same, so that review's bugs stand, and the numbers go on from them. Five more were found. None shows anyone's work to the wrong person.

### What was tried
- **Data from earlier releases,** saved by 16159c5 and by 0190a86, and upgraded directly and in two steps. Sessions, starting options, old ratings and their answers, look-alike options and a notebook with 300 comments all followed NOTES.md. Going back to 16159c5 refused to start, and lost nothing.
- **Accounts:** joining with a reload, an expired code or an invitation, a session that ends under a form or a dialog, and each way of setting ADMIN_EMAIL. In 150 races between two admins who demoted each other, one was always left.
- **Size:** with 300 students and 36,000 answered attempts, the teacher's slowest query took 0.6 s. A notebook of 100 plans was cleared with notes full of control characters.
- **Scenes:** hidden tabs, drafts whose dish or attempt changed or went, and two teachers removing the last options between them.
- **Chromium:** the keyboard, right-to-left names, and the release build over plain http by a LAN name, with two tabs on one draft.

Backups weren't tried, since this copy of Stet lacks the tool that `stet deploy docker` needs.

### Bugs
The dish is the example, unless it says otherwise.

**4. An arrow key in one row of options changes another row.**
- **Input:** Ann rates No rest/Buckwheat/Medium 5 and 30 minutes/Buckwheat/Medium 7. In Chromium she presses Edit on attempt 2, picks 9, presses the right arrow twice, and then Enter.
- **Right answer:** Only the rating changes. Arrow keys stay within one group of radio buttons, as any owner would expect.
- **What it did:** The second press went from 10 to "No rest", at the top of the form, and picked it. Attempt 2 was saved as No rest/Buckwheat/Medium 10, so her experiment went, and Resting time was no longer tested. In a new attempt's form, the right arrow from Overnight changed Flour from Buckwheat to Plain. In a teacher's form, the down arrow ran on from one variable's "Start" to the next's, and moved its starting option.

**5. A change between two Arabic options is drawn backward.**
- **Input:** A dish has the variable Spice, with زعتر (za'atar) and سماق (sumac). Ann rates za'atar 4 and then sumac 9, and opens her notebook in Chromium.
- **Right answer:** The arrow points from za'atar to sumac, beside "+5". NOTES.md says that a change is shown from the earlier attempt to the later.
- **What it did:** The arrow pointed from sumac to za'atar, beside "+5", which says that the worse option gained 5. The verdict above it was right. The best version, sumac and "1%", was drawn with the 1 on one side of sumac and the % on the other. The page's text is in the right order, so only a screenshot shows this.

**6. A teacher's unsaved variables are erased, with no notice, if a student starts while she's away.**
- **Input:** Tess edits an open dish that nobody has started. She adds the variable Milk, with Whole and Oat, and opens "People" without saving. Ann starts an attempt, and Tess goes Back. She leaves again, Ann clears her plan, and Tess goes Back again.
- **Right answer:** She can still read what she typed, and has it back once the variables are free. NOTES.md says that what's typed for a dish is kept until it's saved, canceled or discarded.
- **What it did:** Both times Milk, Whole and Oat were nowhere on the screen. It said that the variables were fixed, but not that her typing had gone. If she stays on the form, a notice does quote it. A comment in the code says that dropping it is meant, so the owner may prefer to change the rule.

**7. A late invitation undoes a newer withdrawal.**
- **Input:** As in bug 1, Tess invites Cy again as a teacher, and her request is held up (`set_network(:late_request(5s))`). Meanwhile Zed chooses "Withdraw the invitation".
- **Right answer:** Cy stays out, or an admin is told. NOTES.md refuses a role that's given after a newer decision about that person.
- **What it did:** Cy was back in the list as an invited teacher, with no notice to either admin. It's listed apart from bug 1 because he comes back as a new account, so a cure for that one may miss it.

**8. The class's screen panics when it's returned to after an option was removed.**
- **Input:** Tess tries the dish herself, rating No rest/Plain/Medium 5 and Overnight/Plain/Medium 7, and opens "Class". In another tab she deletes both attempts, removes Overnight from the dish, and saves. She goes back to the first tab.
- **Right answer:** The class is shown, with nobody in it.
- **What it did:** The page panicked with "index out of range" at class_votes.stet:39. Chromium said "Something went wrong.", and then drew the right screen, so nothing was lost. In a scene, going Back to the class after those changes panicked too.

### For the owner to decide
Each of these was seen, and none breaks a rule in NOTES.md.
- **One student can push everyone's questions off the teacher's first screen.** Ann asked a question under an answered result, and Bo then wrote eight comments. Tess's list had only Bo's. Nothing else tells her of Ann's, short of opening that notebook.
- **"Your best so far" can name the worst attempt.** Ann rated one version 9 and then 2, and another 5. The advice said "Attempt 3 is your best so far" of the one that got 2, since it's the best version's latest.
- **Correcting a waiting result moves it to the top.** Ann edited the notes of the oldest of nine, which then came first and pushed out a newer one. NOTES.md doesn't say what "newest" goes by.
- **The class's table forgets its search and its page.** Tess opened a notebook from page 2, or from a search, and Back took her to page 1 of everyone.
