# Notes

## Open questions
- **Does an attempt count before it's cooked?** The brief only says that two attempts must differ in one choice. Here both must also be rated, since a plan shows nothing about what the change did.
- **Does the starting recipe count as an attempt?** Not here. It's the teacher's, and the brief asks for two of the same student's attempts. A student who wants it as a baseline copies it unchanged and cooks it.
- **May students read each other's notebooks?** The brief only forbids copying and editing. Here they can't read them either.

## Rules that must always hold
Who may do what:
- A visitor sees only the sign-in screen. Anyone may join, and starts as a student.
- A student sees the dishes that have been opened, their own attempts, and the comments on those.
- A teacher sets dishes, reads every notebook, comments, and sees who has tested every variable.
- An admin is a teacher who also gives out roles.

Experiments:
- Two attempts are an experiment when they're the same student's, at the same dish, both rated, and differ in exactly one choice.
- Every such pair is found, whether or not one was copied from the other.
- A variable counts as tested only when the student has an experiment on it.

Attempts:
- Every attempt starts from the teacher's starting recipe, or from an earlier attempt of the same student's at the same dish.
- Nobody adds, edits or deletes an attempt in someone else's notebook, not even a teacher.
- An attempt has one of the teacher's options for each variable.
- An attempt that has been copied can't be deleted, and what an attempt was copied from never changes.
- Attempts are only added, edited or deleted while their dish is open.

Dishes:
- Only a teacher sets, edits, opens, closes or deletes a dish.
- Once a dish has an attempt, its variables and their options are fixed, and it can't be deleted or hidden.

Comments:
- Only a teacher, or the student whose attempt it is, comments on an attempt, and only in their own name.
- A comment is never edited. It goes only when its author deletes it, or with its attempt.
