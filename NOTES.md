# Notes

## Open questions
None.

## Rules that must always hold
1. I'm never offered a task, and nobody can finish one for me, before its prerequisites are
   finished. Those are the ones that it lists.
2. My path has every task that I need, and each only once, however many reasons there are for it.
3. A transfer or a new start date keeps all of my work that still applies, and erases none. If I'm
   moved straight back, my finishes and minutes are as they were.
4. My plan for a day, with what I've already done that day, never takes more minutes than I have.
5. Only the person who's responsible for a task can finish it.
6. Only I, my manager and personnel can see my onboarding. A technician sees just their part of it.
7. No task waits forever on itself, or on a task that doesn't exist.
8. Only whoever is responsible, or personnel, can take back work that's been finished for me, and
   nobody can rewrite it.
9. My invitation works only while whoever issued it is personnel, and isn't disabled. So nobody who
   has left can get back in as me with a code that they kept.
10. Nobody but personnel can change who is personnel or who is disabled, or give anyone a new code.
11. A new task never starts out finished or part done for me, unless personnel asked to restore it.
12. Correcting one day's time changes no other day's minutes, and no finish.
13. A task that's once per job, site or contract never counts as finished or part done for me
    through work that I did in another.
14. A request that's sent with `?preview=true` never changes anything, on any route.
15. Straight after a rename, no hire's terms and no task's audience has the old name in that field.
16. A refused rename changes nothing.
17. A refusal's `tasks` has only ids of tasks, and its message has no blank that's left unfilled.

## Other rules
- A prerequisite joins the path of a hire who isn't in its audience.
- A task that's longer than any of the hire's days is offered in parts, and the hire logs the time
  that they spend on it.
- A position is a job, site and contract, and a move is a change to any of them. Each finish and
  each logged minute remembers the hire's position when it was recorded, even a correction of a day
  before a move. Work from before there were positions takes the one that the hire had at the
  upgrade.
- Work applies while the hire matches its position in every field of the task's `once_per`. A task
  is finished just when it has a finish that applies, and only minutes that apply shorten it.
- Other work is kept, and applies again if the hire moves back. It still uses up the day on which it
  was done, and still holds a deleted task's id.
- Logging or correcting time replaces all of that date's minutes that apply, and no others. `logged`
  shows only those that apply, added up by date.
- If several finishes apply, the one recorded last is the task's `finished`. `earlier` goes by the
  order of recording too, even if a change of time zone gave a later finish an earlier date.
- A task that has to be redone blocks the unfinished tasks that list it. Finished ones stay
  finished.
- A move restarts the clock of each task that it adds to the path, and of each task on the new path
  whose `once_per` names a field that changed, even if it's finished or has no `due_day` yet.
  Nothing else restarts one. If the move changes the time zone too, the date is the one in the new
  zone.
- A task whose clock was restarted is due on the later of the start date plus its `due_day`, and the
  date of its last restart plus its `due_day`, with a negative one counted as 0.
- A transfer's `redo` has the new path's tasks that were finished before it and aren't after it,
  even those that weren't on the old path. Its `ready_on` is left out if the outlook has none.
- A preview neither uses up an `idempotency-key` nor looks at one.
- A write's unknown query parameter is refused as `unknown_name`, like one in a body. That comes
  before the caller is checked, but a request that matches no route still gets its 404 or 405.
- A transfer's `kept` is in the path's order.
- A new task under a deleted id inherits that id's restarted clocks.
- A rename isn't a move. It restarts no clock, and all work applies just where it did before.
- To a rename, a name is in use if it's in a hire's terms, a task's audience, or the position of a
  finish or of some logged minutes, even a deleted task's. Work that was taken back or set back to 0
  doesn't count. So a `from` that only old work has is renamed, with no `hires` and no `tasks`. A
  `to` that only old work has gets 409 `name_in_use`, until personnel rename that one too.
- After a rename, the old name is free. Whoever is given it is in another job, site or contract.
- An edit of the tasks reaches every hire at once, even one who has finished, until personnel erase
  their onboarding. What they've finished stays finished, unless a new `once_per` reopens it.
- A new prerequisite of a finished task doesn't block the tasks after that one. It joins the path,
  and the hire isn't ready without it, but it doesn't take their urgency. To make them wait,
  personnel list it among their prerequisites too.
- A task's deadline is the earliest due date of itself and the unfinished tasks that wait for it.
  The earliest comes first, then the task with the longest chain of work behind it, and then by id.
- A task that doesn't fit in what's left of the day is passed over for a smaller one.
- Finishing one of the hire's tasks uses up its unlogged minutes that day, and taking it back
  returns them. A task that has overrun still counts as one minute.
- A plan is advice. The hire may finish any open task of theirs, even before they start.
- Managers' and technicians' tasks are open before the start date, and use none of the hire's
  minutes.
- A hire can't be their own manager, or do a team's task for themselves.
- A technician's part includes the hire's name, site and start date, and the day that it's needed
  by. If they can't finish it or take it back, the refusal names the tasks in their way.
- Taking a task back removes all of its finishes that apply, and no others. It's refused while a
  finished task has it as a prerequisite, unless that task's `finished` was recorded in a position
  where none of them would apply.
- The `tasks` of an `unknown_prerequisite` has the id that was listed, though no task has it yet.
- A task can't be deleted while another has it as a prerequisite.
- Finished work that leaves the path is remembered, and counts again if its task comes back.
- While any hire has a finish or some logged minutes under a deleted task's id, saving a task under
  it gets 409 `id_has_work`. `?restore=true` saves it, and that work counts again, whoever is now
  responsible. On any other id, `restore` makes no difference.
- A hire can replace the time that they logged on a task for their today or one of the 60 days
  before it, whenever they could log today's. Any other date gets 400, though someone who may not
  log the time at all gets their usual refusal, so that they learn nothing of the hire's time zone.
- A task that nobody can do is accepted, and is projected like any other. `team_is_empty` says that
  its team has no enabled member, and someone who is invited and hasn't joined counts as one.
  `nobody_can_do` has the path's unfinished tasks, open or blocked, that are for a disabled manager,
  or for a team with no enabled member besides the hire.
- Nobody is ready before their start date, or before the date on any finished task of their path. A
  finish keeps its date when the hire moves to another time zone.
- In the projection, the hire does the first task of their plan, and then asks again.
- In the projection, a colleague (a manager or a technician) gives each task eight hours on each
  weekday, whatever else they have. It starts today if it's open now, and otherwise no sooner than
  the day after its prerequisites. It's handed over at the end of a day.
- The work queue has what's needed soonest first, and then parts with no deadline, by start date. A
  tie goes by the hire's id, and then by urgency.
- `held_up_by` goes back from the last task to be finished. A colleague's task waits for its last
  prerequisite. A hire's task waits for all that they've finished since their last wait, and before
  that for the colleague who ended it. They wait when they have time, but neither that task nor a
  more urgent one that they do first is open. Less urgent work doesn't end a wait.
- `also_held_up_by` has the path's unfinished tasks outside that chain that tie with it, each once,
  by projected day and then by id. It's empty if the chain is, or if there's no ready date. Both
  lists can miss a task that matters only through how the days get packed. A tie is any of these:
  - A colleague's task that's projected for the same day as the chain's last task.
  - A colleague's task that's projected for the same day as a colleague's task in the chain, where
    one task in the chain lists both as prerequisites.
  - An unfinished prerequisite of a colleague's task in either list, if none of that task's other
    unfinished prerequisites is projected for a later day.
- There's no `ready_on` if it's more than about five years of work away. `held_up_by` then has the
  tasks that were still under way.
- A change to a hire's `week` keeps the minutes of the days that it leaves out.
- Task ids, jobs, sites, contracts and teams are lower-case letters, digits, hyphens and
  underscores.
- An invitation is passed on by hand, as the service sends no mail. So personnel could use a
  code themselves, or issue a new one, and act as anyone, even as one of their own whom they demote
  first. An account that they took that way is still theirs after they leave, until it's disabled or
  invited again.
- A password needs at least 8 characters and at most 4,096 bytes, and can't be a common one. Any
  other gets 400 `bad_password`, with a message that says which.
- Personnel can't take away their own access. One of them can be invited again only once another has
  made them an ordinary member. An invitation lasts a week.
- Disabling someone ends their code, and they can't be given another until they're enabled. It
  leaves their onboarding, and their hires, as they were. A hire whose manager is disabled needs a
  new one before any other term can change.
- There can be 1,000 tasks and 10,000 hires. A task has up to 50 prerequisites and 50 groups, and a
  hire up to 1,000 special days.
