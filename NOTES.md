# Notes

## Open questions
None.

## Rules that must always hold
1. I'm never offered a task, and nobody can finish one for me, before its prerequisites are
   finished. Those are the ones that it lists.
2. My path has every task that I need, and each only once, however many reasons there are for it.
3. A transfer or a new start date keeps all of my work that still applies, and erases none. If I'm
   moved straight back, my finishes and minutes are as they were.
4. My plan for a day, with what I've already done that day, never takes more minutes than I have.
5. Only the person who's responsible for a task can finish it.
6. Only I, my manager and personnel can see my onboarding. A technician sees just their part of it.
7. No task waits forever on itself, or on a task that doesn't exist.
8. Only whoever is responsible, or personnel, can take back work that's been finished for me, and
   nobody can rewrite it.
9. My invitation works only while whoever issued it is personnel, and isn't disabled. So nobody who
   has left can get back in as me with a code that they kept.
10. Nobody but personnel can change who is personnel or who is disabled, or give anyone a new code.
11. A new task never starts out finished or part done for me, unless personnel asked to restore it.
12. Correcting one day's time changes no other day's minutes, and no finish.
13. A task that's once per job, site or contract never counts as finished or part done for me
    through work that I did in another.
14. A request that's sent with `?preview=true` never changes anything, on any route.
15. Straight after a rename, no hire's terms and no task's audience has the old name in that field.
16. A refused rename changes nothing.
17. A refusal's `tasks` has only ids of tasks, and its message has no blank that's left unfilled.

## Other rules
These add to the ones in README.md. A position is a job, site and contract, and a colleague is a
manager or a technician.

### Tasks
- A prerequisite joins the path of a hire who isn't in its audience. A task can't be deleted while
  another lists it. The `tasks` of an `unknown_prerequisite` has the listed id that no task has.
- An edit of the tasks reaches every hire at once, even one who has finished, until personnel erase
  their onboarding. What they've finished stays finished, unless a new `once_per` reopens it.
- A task is blocked only by the prerequisites that it lists, and only while it's unfinished itself.
  So one that has to be redone leaves finished tasks finished. A new prerequisite of a finished task
  joins the path, and the hire isn't ready without it, but it neither blocks the tasks after that
  one nor takes their urgency.
- A deleted id has work under it while any hire has a finish or logged minutes there, in any
  position. Saving it without `restore` gets 409 `id_has_work`. Restored work counts whoever is now
  responsible. Any new task under a deleted id inherits that id's restarted clocks.

### Work
- Each finish and logged minute takes the position that the hire has when it's recorded, even a
  correction of a day before a move. Work from before there were positions takes the one that the
  hire had at the upgrade.
- Only work that applies finishes or shortens a task. Work that doesn't, or whose task has left the
  path, is kept and counts again if the hire or the task comes back. It still uses up its day.
- If several finishes apply, the one recorded last is the task's `finished`. `earlier` goes by the
  order of recording too. A finish keeps its date when the hire changes time zone.
- Finishing one of the hire's tasks uses up its unlogged minutes that day, and taking it back
  returns them. A task that has overrun still counts as one minute.
- Taking a task back removes all of its finishes that apply, and no others. It's refused while a
  finished task has it as a prerequisite, unless that task's `finished` was recorded in a position
  where none of them would apply.
- Logging or correcting time replaces all of that date's minutes that apply, and no others, and
  `logged` adds up those that apply. A hire may correct a day whenever they could log today's time.
  A date that's out of range gets 400, but anyone else gets their usual refusal, so that they learn
  nothing of the hire's time zone.

### Plans and the work queue
- A task's deadline is the earliest due date of itself and the unfinished tasks that wait for it.
  The earliest comes first, then the task with the longest chain of work behind it, and then by id.
- A task that doesn't fit in what's left of the day is passed over for a smaller one. One that's
  longer than any of the hire's days is offered in parts, and the hire logs their time on it.
- A plan is advice, and any open task may be finished, even before the start date. A colleague's
  task uses none of the hire's minutes.
- The work queue has what's needed soonest first, and then parts with no deadline, by start date. A
  tie goes by the hire's id, and then by urgency.
- A technician's part includes the hire's name, site and start date, and the day that it's needed
  by. If they can't finish it or take it back, the refusal names the tasks in their way.

### Transfers and renames
- A move restarts a clock even if the task is finished or has no `due_day` yet, but only on the new
  path, and nothing else restarts one. The date is the one in the hire's new time zone. From a
  restart, a negative `due_day` counts as 0.
- A transfer's `added`, `dropped` and `kept` have prerequisites first. `redo` has the new path's
  tasks that were finished before it and aren't after it, even those that weren't on the old path.
  Its `ready_on` is left out if the outlook has none.
- A change to a hire's `week` keeps the minutes of the days that it leaves out.
- A preview neither uses up an `idempotency-key` nor looks at one.
- A deleted task's work holds a name against a rename, but work that was taken back or set back to 0
  doesn't. A name that only old work has can be renamed, with no `hires` and no `tasks`, and is then
  free, as any old name is. Whoever is given a freed name is in another job, site or contract.

### The outlook
- In the projection, the hire does the first task of their plan, and then asks again. A colleague
  gives each task eight hours on each weekday, whatever else they have. They start today if it's
  open now, and otherwise no sooner than the day after its prerequisites, and hand it over at the
  end of a day.
- Nobody is ready before their start date, or before the date on any finished task of their path.
  There's no `ready_on` if it's more than about five years of work away, and `held_up_by` then has
  the tasks that were still under way.
- `held_up_by` goes back from the last task to be finished. A colleague's task waits for its last
  prerequisite. A hire's task waits for all that they've finished since their last wait, and before
  that for the colleague who ended it. They wait when they have time, but neither that task nor a
  more urgent one that they do first is open. Less urgent work doesn't end a wait.
- `also_held_up_by` has the path's unfinished tasks outside that chain that tie with it, each once,
  by projected day and then by id. It's empty if the chain is, or if there's no ready date. Both
  lists can miss a task that matters only through how the days get packed. A tie is any of these:
  - A colleague's task that's projected for the same day as the chain's last task.
  - A colleague's task that's projected for the same day as a colleague's task in the chain, where
    one task in the chain lists both as prerequisites.
  - An unfinished prerequisite of a colleague's task in either list, if none of that task's other
    unfinished prerequisites is projected for a later day.
- A task that nobody can do is accepted, and is projected like any other. `team_is_empty` says that
  its team has no enabled member, and someone who is invited and hasn't joined counts as one.
  `nobody_can_do` has the path's unfinished tasks, open or blocked, that are for a disabled manager,
  or for a team with no enabled member besides the hire.

### People
- A hire can't be their own manager, or do a team's task for themselves.
- An invitation lasts a week, and is passed on by hand, as the service sends no mail. So personnel
  could use a code themselves, or issue a new one, and act as anyone, even as one of their own whom
  they demote first. An account that they took that way is still theirs after they leave, until it's
  disabled or invited again.
- Personnel can't take away their own access. One of them can be invited again only once another has
  made them an ordinary member.
- Disabling someone ends their code, and they can't be given another until they're enabled. It
  leaves their onboarding, and their hires, as they were. A hire whose manager is disabled needs a
  new one before any other term can change.
- A person's name is their login. It can't be changed, and isn't freed when they're disabled.

### Limits on requests
- A write's unknown query parameter is refused as `unknown_name`, like one in a body. That comes
  before the caller is checked, but a request that matches no route still gets its 404 or 405.
- Task ids, jobs, sites, contracts and teams are 1 to 64 lower-case letters, digits, hyphens and
  underscores.
- A password needs at least 8 characters and at most 4,096 bytes, and can't be a common one. Any
  other gets 400 `bad_password`, with a message that says which.
- There can be 1,000 tasks and 10,000 hires, a hire has up to 1,000 special days, and a page has 1
  to 200 items. A task has up to 50 prerequisites and 50 groups, a `title` of 200 characters,
  `details` of 4,000 bytes, 100,000 `minutes`, and a `due_day` from -365 to 1,825.
