# Notes

## Open questions
The brief leaves these open. Each says what the program does until the owner decides.

1. **Does a prerequisite bind a hire who isn't in its audience?** Yes. It joins their path, since
   skipping it would offer a task before its prerequisite.
2. **What if a task is longer than any of the hire's days?** It's offered in parts, and the hire logs
   the time that they spend on it. Otherwise it could never be planned.
3. **When does finished work "still apply" after a transfer?** Whenever the same task is on the new
   path. Work that has to be redone at each site needs a task for each site.
4. **How soon do managers and technicians do their parts?** The projection supposes that they start
   on the first weekday that they can, and give each task eight hours a day, whatever else they have.

## Rules that must always hold
1. I'm never offered a task, and nobody can finish one for me, before its prerequisites are finished.
2. My path has every task that I need, and each only once, however many reasons there are for it.
3. A transfer or a new start date never costs me work that I've finished.
4. My plan for a day, with what I've already done that day, never takes more minutes than I have.
5. Only the person who's responsible for a task can finish it.
6. Only I, my manager and personnel can see my onboarding. A technician sees just their part of it.
7. No task waits forever on itself, or on a task that doesn't exist.
