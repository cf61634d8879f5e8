# Notes

## Open questions
There are none.

## Rules that must always hold
Who may do what:
- A visitor sees only the sign-in screen. A student sees the dishes that have been opened, their own notebooks and the comments in those, and learns nothing of anyone else's work or email address.
- Only teachers change a dish, read other people's notebooks, and see the class. Only admins give out roles.
- Nobody adds, edits or deletes an attempt in someone else's notebook, not even a teacher.

Experiments and the recipe to keep:
- Two attempts are an experiment when they're the same student's, at the same dish, both rated, and differ in exactly one choice. Every such pair is found, whether or not one was copied from the other. The starting recipe isn't an attempt.
- A variable is tested only when the student has an experiment on it, and an option is tried only when it's on either side of one.
- The recipe to keep is the best version, once every option is tried and that version has at least two ratings. Plans don't affect it.
- Following the advice always ends in a recipe to keep, whatever the ratings, unless the notebook fills. Each change that it suggests is an experiment that tries an untried option.

Attempts and dishes:
- Every attempt is a copy of the starting recipe, or of the same student's earlier attempt at that dish. Which one never changes, and an attempt can't be deleted while a copy of it remains.
- An attempt has one of the teacher's options for each variable, and is only added, edited or deleted while its dish is open.
- An attempt's number is one more than the highest in its notebook, so deleting the newest frees its number.
- Clearing plans never deletes or changes a rated attempt. It clears only plans that the student was shown, and either all of those or none.
- Once a dish has an attempt, its variables and their options are fixed, and it can't be deleted or hidden.
- No two variables of a dish have the same name, and nor do two options of one variable. Case, how an accent was typed, white space at either end and invisible characters make no difference, and any run of white space counts as one space. A dish that was already saved with such names still works, and its words can be edited, but a change to its variables has to mend them.
- A notebook holds 100 attempts, and an attempt 200 comments. Nobody adds a comment to their own notebook once it holds 200 of their own, though one that was already over that keeps them.

Comments:
- Only a teacher, or the student whose attempt it is, comments on an attempt, and only in their own name.
- A comment is never edited. It goes only when its author deletes it, or with its attempt, which it never outlasts.
- A result waits until a teacher, other than its student, sends a comment from a screen that shows it. A comment that arrives late is still saved, once, but answers no newer result. Correcting a rating, notes or choices leaves it the same result. It waits again if it's taken back and rated afresh, or if its only answer is deleted. A comment from before January 2027 answers the result that its attempt had when it arrived, and any teacher's comment from then answers a rating from before ratings were counted.

Decisions and picks:
- No decision that arrives late undoes a newer one. Opening or closing a dish, inviting someone, withdrawing an invitation, giving a role, and disabling or enabling someone are refused, with a notice, if another about that dish or person has come since the screen was drawn, even one that was then undone.
- A disabled person's notebooks have no effect on the class's screen, or on the first screen's counts and lists. They lose nothing that they saved, and enabling them brings everything back.
- Picking one thing never changes another. So an arrow key picks only within its own group of radio buttons, and Tab reaches each group.
- Back, Forward or a reload loses no pick of an option, a rating, a "Start" mark or the chart's variable, apart from an option that the teacher has since removed. That covers nothing else. A link opens a new attempt's form afresh, and Cancel drops its picks.

## Other rules
Dishes:
- There's one course, and every teacher may change every dish, and keep a notebook too.
- Once a dish has been opened, it can be closed and reopened. Its words can always be edited, and comments go on while it's closed.

Attempts:
- An attempt may change any number of choices. The page warns when it wouldn't be an experiment, but allows it.
- A student may correct an attempt's choices, rating or notes, or take its rating back, which makes it a plan again. The findings and any recipe to keep follow, and its copies are shown as changed from the corrected choices.
- What's typed for a dish, an attempt or a comment is kept on that device until it's saved, canceled or discarded, apart from changes to the variables of a dish that someone then starts. It stays through a refusal or a sign-out, and only its own account is shown it. Canceling an edit of a plan takes back only the choices.
- "Clear my plans" is offered in a person's own notebook while there's a plan that can go. It asks first, with a list in order of number that doesn't change while it's open, and names the plans that stay because a rated attempt came from them, directly or through other plans. The others go with their notes and comments.
- Nothing is cleared if a listed plan has since been rated, edited, deleted or copied, or its comments aren't the same ones, and the student is told to check the list again. A plan that has since been started from anything else just stays.

Findings and advice:
- A change is shown from the attempt that was started first to the one that was started later. A verdict averages the experiments between two options. If some favor each, it's marked "Mixed", which changes no lead or vote.
- A verdict with more than three experiments has them folded away. With more than 12 experiments, the chart draws one variable's at a time, which the reader picks from those that have any.
- A version's score is the average of its ratings. Scores are compared exactly, and shown to one decimal, with a half rounded up and no ".0". The best version has the highest, and ties go to more ratings, and then to the newest rated attempt.
- The advice is the first of these that applies. It copies the best version's newest rated attempt, and where that needs room in a full notebook, it says so instead. Such a notebook's findings suggest no new attempt either.
  1. Cook the newest plan, begin, or test the first untested variable by moving the best version on to its next option.
  2. Try the first untried option, in the teacher's order of variables and options. If the best version already has it, change to the next option, wrapping round.
  3. Cook the best version again, if it has one rating.
  4. See the recipe to keep. Students may go on cooking.
- The page of a recipe to keep has its choices, score, ingredients and method, and the notes of that version's rated attempts. It prints without menus or buttons, and can be opened once the dish is closed. Until there is one, it says what's missing.

The class and the first screen:
- A dish's class is everyone who has started it and isn't disabled, and every other student who can sign in. Teachers see each person's email address with their name, since people may share a name, and can search for it.
- The class's table has each person's tried options, best score and any recipe to keep, and can be filtered by progress or by having one. The figures and the counts of each option's recipes to keep always cover the whole class.
- In what the class found, each person has one vote between two options, for the one that they rated higher on average.
- The first screen lists the newest 8 comments that were written to you. Those are the teachers' in your notebooks, and for a teacher, also what other people write in their own. For a teacher, it also lists the 8 waiting results that were saved last.

People:
- An invitation goes by the list of people as it's shown when Invite is pressed. An address that had no account there, and has none when the request arrives, can always be invited. One that's refused changes nothing, sends no mail, and stays in the form to be sent again.
- A teacher can still open a disabled person's attempts and recipe to keep from a link. A disabled teacher's comments in other people's notebooks stay listed, and still count as answers.
- The name of a dish, a variable, an option or a person takes its direction from its first letter, on every screen, in print and in its field, and leaves what's around it in place. So a change's arrow always points from the earlier option, on the left, to the later. The app stays in English.
