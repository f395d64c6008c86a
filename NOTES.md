# Notes

## Open questions
The brief leaves these open. Each says what the program does until the owner decides.

1. **Does a prerequisite bind a hire who isn't in its audience?** Yes. It joins their path, since
   skipping it would offer a task before its prerequisite.
2. **What if a task is longer than any of the hire's days?** It's offered in parts, and the hire
   logs the time that they spend on it. Otherwise it could never be planned.
3. **When does finished work "still apply" after a transfer?** Whenever the same task is on the new
   path. Work that has to be redone at each site needs a task for each site.
4. **How soon do managers and technicians do their parts?** The projection supposes that they start
   on the first weekday that they can, and give each task eight hours a day, whatever else they
   have.
5. **Does an edit of the tasks reach hires who have already begun, or finished?** Yes, at once,
   until personnel erase their onboarding. What they've finished stays finished.
6. **How does an invitation reach someone?** By hand, as the service sends no mail. So personnel
   could use a code themselves, or issue a new one, and act as anyone, even as one of their own whom
   they demote first. An account that they took that way is still theirs after they leave, until
   it's disabled or invited again.
7. **Does a new prerequisite of a finished task block the tasks after that one?** No. The finished
   task stays finished, so those that wait for it are still offered, and can be finished, ahead of
   the new one. That joins the path, and the hire isn't ready without it, but it doesn't take their
   urgency. To make them wait, personnel list it among their prerequisites too.
8. **Should `held_up_by` name everything that sets the ready date?** It's one chain. If a laptop and
   a badge are both projected for the same day, it names only one, and hurrying that one gains
   nothing. It can also miss a task that matters only through how the days get packed.
9. **Is a task that reuses a deleted task's id the same task?** Yes. Those who finished the old one
   have finished the new one, whoever is responsible for it, and logged time counts toward it.
10. **What if nobody can do a task,** because its team is misspelled or empty, or the manager is
    disabled? It's accepted, it's in nobody's queue, and the projection still has it start at once.
    So the ready date slips by a day each day, with no warning.
11. **May a technician learn which tasks stand in their way?** Yes. If they can't finish their part
    or take it back, the refusal has those tasks' ids, and so shows whether they're finished.
12. **Can time that was logged on an earlier day be corrected?** No, not even by personnel. If it
    was too much, the plan and the projection give that task too little from then on.

## Rules that must always hold
1. I'm never offered a task, and nobody can finish one for me, before its prerequisites are
   finished. Those are the ones that it lists (question 7).
2. My path has every task that I need, and each only once, however many reasons there are for it.
3. A transfer or a new start date never costs me work that I've finished.
4. My plan for a day, with what I've already done that day, never takes more minutes than I have.
5. Only the person who's responsible for a task can finish it.
6. Only I, my manager and personnel can see my onboarding. A technician sees just their part of it.
7. No task waits forever on itself, or on a task that doesn't exist.
8. Only whoever is responsible, or personnel, can take back work that's been finished for me, and
   nobody can rewrite it.
9. My invitation works only while whoever issued it is personnel, and isn't disabled. So nobody who
   has left can get back in as me with a code that they kept.

## Other rules
- A task's deadline is the earliest due day of itself and the unfinished tasks that wait for it. The
  earliest comes first, then the task with the longest chain of work behind it, and then by id.
- A task that doesn't fit in what's left of the day is passed over for a smaller one.
- Finishing one of the hire's tasks uses up its unlogged minutes that day, and taking it back
  returns them. A task that has overrun still counts as one minute.
- A plan is advice. The hire may finish any open task of theirs, even before they start.
- Managers' and technicians' tasks are open before the start date, and use none of the hire's
  minutes.
- A hire can't be their own manager, or do a team's task for themselves.
- A technician's part includes the hire's name, site and start date, and the day that it's needed
  by.
- A task can't be taken back while a finished task has it as a prerequisite.
- A task can't be deleted while another has it as a prerequisite.
- Finished work that leaves the path is remembered, and counts again if its task comes back.
- Nobody is ready before their start date, or before the date on any finished task of their path. A
  finish keeps its date when the hire moves to another time zone.
- In the projection, the hire does the first task of their plan, and then asks again.
- In the projection, a manager's or a technician's task starts today if it's open now, and otherwise
  no sooner than the day after its prerequisites. It's handed over at the end of a day.
- The work queue has what's needed soonest first, and then parts with no deadline, by start date. A
  tie goes to the hire who was invited first, and then by urgency.
- `held_up_by` goes back from the last task to be finished. A colleague's task waits for its last
  prerequisite. A hire's task waits for all that they've finished since their last wait, and before
  that for the colleague who ended it. They wait when they have time, but neither that task nor a
  more urgent one that they do first is open. Less urgent work doesn't end a wait.
- There's no `ready_on` if it's more than about five years of work away. `held_up_by` then has the
  tasks that were still under way.
- A change to a hire's `week` keeps the minutes of the days that it leaves out.
- Task ids, jobs, sites, contracts and teams are lower-case letters, digits, hyphens and
  underscores.
- Personnel can't take away their own access. One of them can be invited again only once another has
  made them an ordinary member. An invitation lasts a week.
- Disabling someone ends their code, and they can't be given another until they're enabled. It
  leaves their onboarding, and their hires, as they were. A hire whose manager is disabled needs a
  new one before any other term can change.
- There can be 1,000 tasks and 10,000 hires. A task has up to 50 prerequisites and 50 groups, and a
  hire up to 1,000 special days.
