# Notes

## Open questions
- **Does "Back or a reload loses no pick" reach beyond cooking and setting a dish?** For now it covers the options, the rating, the "Start" marks and the chart's variable. The class's table still forgets its filters, and a reload empties an invitation that has an address in it, since the address is kept off the device.

## Rules that must always hold
Who may do what:
- A visitor sees only the sign-in screen. Anyone may join, and starts as a student.
- A student sees the dishes that have been opened, their own attempts, and the comments on those. Students can't read each other's notebooks.
- A teacher sets dishes, reads every notebook, comments, and sees who has tested every variable.
- An admin is a teacher who also gives out roles.
- No decision about a person that arrives late undoes a newer one.
- A student is never sent anyone else's email address.

Experiments:
- Two attempts are an experiment when they're the same student's, at the same dish, both rated, and differ in exactly one choice.
- Only rated attempts count in experiments.
- The starting recipe isn't a student's attempt. A student who wants it as a baseline copies it unchanged and cooks it.
- Every such pair is found, whether or not one was copied from the other.
- A variable counts as tested only when the student has an experiment on it.
- An option counts as tried only when it's on either side of an experiment on its variable. Cooking it isn't enough.

The recipe to keep:
- A recipe to keep was rated at least twice by its own student, who has tried every option and has no version that scores higher.
- Following the advice always ends in a recipe to keep, whatever the ratings, unless the notebook fills. Each change that it suggests is an experiment that tries an untried option.
- Only its student and teachers learn anything about a recipe to keep.

Attempts:
- Every attempt starts from the teacher's starting recipe, or from an earlier attempt of the same student's at the same dish.
- Nobody adds, edits or deletes an attempt in someone else's notebook, not even a teacher.
- An attempt has one of the teacher's options for each variable.
- An attempt that has been copied can't be deleted while a copy of it remains, and what an attempt was copied from never changes.
- Attempts are only added, edited or deleted while their dish is open.
- An attempt's number is one more than the highest in its notebook, so deleting the newest frees its number.
- A notebook holds 100 attempts, and an attempt 200 comments.

Clearing plans:
- Clearing plans never deletes or changes a rated attempt, so the findings, the best version and any recipe to keep stay as they were.
- Only plans that the student was shown are cleared, and either all of those go or none does.

Dishes:
- Only a teacher sets, edits, opens, closes or deletes a dish.
- Once a dish has an attempt, its variables and their options are fixed, and it can't be deleted or hidden.
- No two variables have the same name, and nor do two options of one variable. Case, white space at either end and invisible characters make no difference, and any run of white space counts as one space. A dish that was already saved with such names still works, and its words can be edited, but a change to its variables has to mend them.

Comments:
- Only a teacher, or the student whose attempt it is, comments on an attempt, and only in their own name.
- A comment is never edited. It goes only when its author deletes it, or with its attempt, which it never outlasts.
- Nobody adds a comment to their own notebook once it holds 200 of their own, over all of its attempts. Teachers' comments in other people's notebooks don't count.
- A comment never answers a result that its teacher's screen didn't show when she sent it. The exceptions are from before the app recorded that (January 2027). An older comment answers the result that its attempt had when it arrived, and any teacher's older comment answers a rating from before ratings were counted.

Picking:
- Picking one thing never changes another.
- Back or a reload loses no pick of an option, a rating, a "Start" mark or the chart's variable.

People who are disabled:
- A disabled person has no effect on the class's table, figures, votes or counts of recipes to keep, or on the first screen's counts, and loses nothing that they saved. Enabling them brings everything back.

## Other rules
- A rating is a whole number from 1 to 10. A student may correct an attempt's choices, rating or notes, or take its rating back, and their experiments follow.
- A student may correct an attempt that has been copied. Its copies are then shown as changed from the corrected choices.
- A teacher may rewrite the ingredients and method at any time, and attempts from before and after are still compared.
- On an attempt that isn't rated yet, canceling an edit takes back only the choices. The rating and notes stay in its form.
- A plan is an attempt with no rating, including one whose rating was taken back. "Clear my plans" is offered in a person's own notebook, while its dish is open and there's a plan that can go.
- A plan stays if a rated attempt came from it, directly or through other plans. The advice still says to cook it, and its student can cook it or edit it. One whose copies are all cleared goes with them.
- "Clear my plans" asks first. It lists the plans that will go, in order of number, each with its choices, whether it has notes and any count of comments, and names those that stay. The list doesn't change while it's open. Confirming deletes the listed plans with their notes and comments, and says how many.
- Nothing is cleared if a listed plan has since been rated, edited, deleted or copied, or its comments aren't the same ones. The list then closes, and the student is told to check it again. A comment that was written and deleted meanwhile makes no difference, and nor does a plan that was started from anything else, which stays.
- An attempt may change any number of choices. The page warns when it wouldn't be an experiment, but allows it.
- A change is shown from the attempt that was started first to the one that was started later. Several experiments between the same two options are averaged.
- A name in a right-to-left script reads as it does alone, on every screen and in print, and leaves the names, numbers and signs around it in place. So a change's arrow always points from the earlier option, on the left, to the later. That goes for the names of dishes, variables, options and people, and a field for one takes its direction. The app stays in English.
- A verdict with experiments that favor each of its two options is marked "Mixed", with how many favor each and how many tie. That changes no lead or vote.
- A verdict with more than three experiments has them folded away until they're asked for. With more than 12 experiments, the chart draws one variable's lines at a time, which the reader picks from those that have any.
- Each variable's findings name its untried options.
- A version is one set of choices that a student has rated in a notebook. Its score is the average of those ratings. Scores are compared exactly, and shown to one decimal, with a half rounded up and no ".0".
- The best version has the highest score. Ties go to more ratings, and then to the highest-numbered rated attempt. The notebook shows it, and suggestions copy its highest-numbered rated attempt.
- The recipe to keep is the best version, once every option is tried and that version has at least two ratings. It follows every correction and deletion, so it can change or go. Plans don't affect it.
- Its page has the dish's title, the choices, the score, the ingredients, the method, and the notes of that version's rated attempts, and prints without menus or buttons. The notebook links to it, even once the dish is closed. Without a recipe to keep, the page says what's missing.
- The advice is the first of these that applies:
  1. Cook the newest plan, begin, or test the first untested variable by moving the best version on to its next option.
  2. Try the first untried option, in the teacher's order of variables and options. If the best version already has it, change to the next option, wrapping round.
  3. Cook the best version again, if it has one rating.
  4. See the recipe to keep. Students may go on cooking.
- Where the advice needs a new attempt and the notebook is full, it says so instead. A full notebook's findings suggest no new attempt either.
- The class's table has each person's count of tried options, their best version's score and a link to any recipe to keep, and can be filtered to those with or without one. The class's screen counts those recipes, and how many of them use each option.
- In what the class found, each student has one vote between two options, for the one that they rated higher on average. Only teachers see it.
- A new dish is a draft, which only teachers see. Once opened, it can be closed and reopened, and its words can always be edited. Comments go on after it's closed.
- Opening or closing a dish, inviting someone, withdrawing an invitation, giving a role, and disabling or enabling someone are refused, with a notice, if another such decision about that dish or person has come since the screen was drawn, even one that was then undone.
- A refused invitation changes nothing, sends no mail, and stays in the form to be sent again. An invitation goes by the list of people as it's shown when Invite is pressed. An address that had no account there, and has none when the request arrives, can always be invited.
- A comment that there's no room for is refused with the limit, and what was typed stays. Deleting a comment, or its attempt, makes room. A notebook that was already over the limit keeps its comments.
- There's one course, and every teacher may change every dish.
- A teacher may keep a notebook too. A dish's class is everyone who has started it and isn't disabled, and every other student who can sign in.
- What's in a disabled person's notebooks is left out of teachers' two lists, which fill up with the next newest. Their attempts still fix a dish's variables, and a teacher can still open them, and their recipe to keep, from a link.
- A disabled teacher's comments in other people's notebooks stay listed, and still count as answers.
- People may share a name. So teachers see each person's email address with their name, in the class's table and atop their notebook, and the table's search finds it.
- A dish has 1 to 6 variables, each with 2 to 6 options.
- After Back, Forward or a reload, a new attempt's form has every pick as it was left, apart from an option that the teacher has since removed. A link opens it afresh. Its picks are in its address, and Cancel drops them.
- An arrow key picks only within its own group: one variable's options, one variable's "Start" marks, the rating, or the chart's variables. Tab reaches each group.
- What's typed for a dish, an attempt or a comment is kept on that device until it's saved, canceled or discarded. It stays through a sign-out, and only its own account is shown it. But a teacher's unsaved changes to a dish's variables are dropped once someone starts it. Her other typing stays.
- The first screen lists the newest 8 comments that were written to you. Those are the teachers' in your notebooks, and for a teacher, also what other people write in their own.
- For a teacher, it also lists the newest 8 of other people's results that are waiting.
- A rated attempt waits until a teacher, other than its student, sends a comment from a screen that shows that result. A comment that arrives late is still saved and shown, once. Correcting its rating, notes or choices doesn't make it wait again. Taking the rating back and rating it afresh does, and so does deleting the only such comment.
