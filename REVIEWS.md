# Reviews

## 2027-01-09, at 1cd028c
Three bugs were found. The first two need a request that's held up for a few seconds. None loses saved work or gives a wrong finding.

### What was tried
- **The built server,** with 129 students and random notebooks of up to 100 attempts. The ticks, votes, counts of tried options and best versions matched a separate model, before and after clearing plans. The class was the same after a `kill -9`.
- **Strangers and odd calls:** another student's attempt, a visitor, made-up lists of plans, and choices and ratings out of range. All were refused. In 150 races between a clearing and a rating, just one was saved each time.
- **Scenes:** two tabs on one attempt, two teachers on one dish, double presses, lost and late requests, restarts, drafts after a reload, odd text and addresses, changes of role, and random steps.
- **Chromium:** the class's search, sorts and recipe filter, a full notebook, a phone's screen, and a four-page recipe printed from dark mode.

Data that was saved by an earlier release wasn't tried.

### Bugs
The dish is the example.

**1. A late invitation undoes a newer demotion.**
- **Input:** Tess and Zed are admins. Cy has been invited as a teacher, and hasn't accepted. Tess invites him again as a teacher, to send a new link, and her request is held up (`set_network(:late_request(5s))`). A second later Zed chooses "Make student" for Cy, which is saved.
- **Right answer:** Cy stays a student. NOTES.md says that giving a role is refused if another such decision about that person has come since the screen was drawn.
- **What it did:** Cy became a teacher again, and neither admin got a notice. He accepted, and read Ann's attempt. It fails the other way round too: making Cy an admin, from a screen that was drawn before a new invitation changed his role, was accepted.

**2. A comment that was sent on a plan can answer its result.**
- **Input:** Tess opens Ann's unrated attempt 3, and sends "Good plan, go ahead" while her connection is down (`set_network(:offline)`). Five seconds later Ann rates it 2. Five seconds after that Tess is back online, and her page sends the comment again by itself. `:late_request(1s)` does the same.
- **Right answer:** Attempt 3 is under "Waiting for your comment". NOTES.md says that a comment on an unrated attempt never counts as answering its result, and Tess sent hers before there was a rating.
- **What it did:** The comment was saved, and attempt 3 wasn't among the results that wait.

**3. After Back or a reload, a new attempt's form has only the first variable that was changed.**
- **Input:** Ann rates No rest/Plain/Medium 5 and 30 minutes/Plain/Medium 7. "Plan this experiment" opens with Buckwheat. She picks High and then Plain, and the form says "Tests Pan heat". She opens "Recipe", and goes Back or reloads.
- **Right answer:** The form has 30 minutes/Plain/High. NOTES.md says that what's typed for an attempt is kept until it's saved, canceled or discarded.
- **What it did:** It had 30 minutes/Buckwheat/High, which she never chose, and "Start this attempt" saved that. The forecast changed to "Not an experiment", but nothing said that a pick was lost. In Chromium too, picking Overnight, Buckwheat and High on a copy of the starting recipe brought back only Overnight.

### For the owner to decide
Each of these was seen. They follow NOTES.md or README.md, or are left open there, but could hurt someone.
- **A plan that can't be cleared keeps the advice stuck.** Ann takes back the rating of attempt 1, which rated attempt 2 was copied from. The advice is "Attempt 1 is ready to cook", and "Clear my plans" isn't offered, with no word of why. This is the open question in NOTES.md.
- **The list says "No notes" for a plan with unsaved notes.** Ann picks 8 and types notes, but doesn't press Save, and then clears her plans. The attempt goes. Her typing can only be read by going Back to its address.
- **A rewritten recipe keeps its old score.** After Tess replaced the ingredients with "500 g rice", Ann's recipe to keep showed those beside "7.5/10 from 2 ratings". Nothing says that she cooked something else.
- **Any stranger can lock a dish's variables.** One plan is enough. Once its owner is disabled the class shows nobody, but Tess still can't edit an option, or delete the dish.
- **A student can fill an attempt's 200 comments.** Tess can then neither comment nor delete one, so that result goes on waiting for her.
- **Inviting someone again sets their role afresh.** The form starts at "student", so an admin who only resends a teacher's link demotes them, with no warning.
- **Options can still look alike.** "Plain" with a Latin and a Cyrillic "a", "1-2 min" and "1–2 min", and an option that's only a soft hyphen were all accepted.
