# First Weeks at Work

An HTTP service for onboarding new hires. Personnel describe tasks. Each hire gets a path of them
from their job, site and contract, and a plan for each day. Managers and technicians do their own
parts, and the manager sees when the hire will be ready and what holds that up.

## Running it

    stet build
    ADMIN_NAME=pat ADMIN_PASSWORD='a long password' tmp/main

It listens on 127.0.0.1:8080 (`HOST`, `PORT`) and keeps its data in data/ (`DATA`). The two `ADMIN_`
settings add the first of personnel, who invites everyone else. Try it from another shell:

```sh
api() { curl -s -X "$2" "127.0.0.1:8080$3" -H "Authorization: Bearer $1" ${4:+--json "$4"}; echo; }
field() { python3 -c "import json, sys; print(json.load(sys.stdin)['$1'])"; }
log_in() { curl -s 127.0.0.1:8080/login -d "name=$1&password=$2" | field token; }

pat=$(log_in pat 'a long password')
api $pat PUT /tasks/laptop '{"title": "Set up a laptop", "minutes": 60, "audience": [],
  "responsible": {"team": "it"}}'
api $pat PUT /tasks/safety '{"title": "Safety video", "minutes": 45, "responsible": "hire",
  "audience": [{"job": "nurse"}, {"site": "leeds"}]}'
api $pat PUT /tasks/records '{"title": "Learn the records system", "minutes": 90, "due_day": 4,
  "responsible": "hire", "audience": [{"job": "nurse"}], "prerequisites": ["laptop", "safety"]}'

invitation=$(api $pat POST /people '{"name": "ann"}')
id=$(echo "$invitation" | field id)
api $pat POST /hires '{"id": "'$id'", "manager": "'$(api $pat GET /me | field id)'",
  "job": "nurse", "site": "leeds", "contract": "permanent", "start": "'$(date -u +%F)'",
  "week": {"mon": 120, "tue": 120, "wed": 120, "thu": 120, "fri": 120}}'

curl -s 127.0.0.1:8080/join --json '{"code": "'$(echo "$invitation" | field code)'",
  "password": "another long password"}'
ann=$(log_in ann 'another long password')
api $ann GET /hires/$id/plan                        # on a weekday, the safety video
api $ann PUT /hires/$id/tasks/safety/done
api $pat PATCH "/hires/$id?preview=true" '{"site": "york"}'
api $pat PATCH /hires/$id '{"site": "york"}'        # which keeps the video, as the preview said
api $pat GET /hires/$id/outlook                     # held up by the laptop
```

## Routes

| Route | Who | What |
|-|-|-|
| `POST /login`, `POST /join` | anyone | Log in with `name` and `password`, or accept an invitation with `code` and `password` |
| `GET /me`, `POST /logout`, `POST /me/password` | signed in | The last takes `old_password` and `new_password` |
| `GET /people`, `POST /people` | personnel | Invite a `name`, with any `teams`. Hand them the reply's `code` |
| `PATCH /people/:id` | personnel | Set `teams`, `is_personnel` or `is_disabled` |
| `POST /people/:id/invitation` | personnel | Replace a lost code or password |
| `GET /tasks`, `GET PUT DELETE /tasks/:id` | personnel | Describe tasks. A reply says whether the `team_is_empty`. To reuse a deleted id that has work under it, add `?restore=true` |
| `POST /hires`, `PATCH DELETE /hires/:id` | personnel | Start, transfer or erase an onboarding. A transfer lists the tasks `added`, `dropped`, `kept` and to `redo`, and gives `ready_on`. With `?preview=true`, it saves nothing |
| `POST /renames` | personnel | Rename a job, site or contract everywhere, given its `field`, `from` and `to`. The reply counts the `hires` whose terms changed, and lists the `tasks` whose audience did |
| `GET /hires`, `GET /hires/:id` | hire, manager, personnel | Their terms, and in the list their `ready_on` |
| `PUT DELETE /hires/:id/days/:date` | hire, manager, personnel | Set the `minutes` of a holiday or another special day |
| `GET /hires/:id/path` | hire, manager, personnel | Every task, with its status, why it's required, its `logged` minutes by date, and its `earlier` finishes that don't apply |
| `GET /hires/:id/plan` | hire, manager, personnel | What to do today. Ask again after finishing a task |
| `GET /hires/:id/outlook` | hire, manager, personnel | `ready_on`, the chain of tasks that it's `held_up_by`, those that tie with them in `also_held_up_by`, what will be `late`, and what `nobody_can_do` |
| `GET /work` | manager, technician | Their open parts for all hires, with the most urgent first |
| `PUT /hires/:id/tasks/:task/done` | whoever is responsible | Finish a task |
| `DELETE /hires/:id/tasks/:task/done` | the same, or personnel | Take that back |
| `PUT /hires/:id/tasks/:task/time` | hire | Log `minutes_today` on a task that isn't finished yet |
| `PUT /hires/:id/tasks/:task/time/:date` | hire | Replace its `minutes` for today or one of the 60 days before |

- A task's `responsible` is `"hire"`, `"manager"` or `{"team": NAME}`. Its `audience` is a list of
  groups, and a hire is in a group if they match each `job`, `site` and `contract` that it gives. So
  `[{}]` is everyone, and `[]` is a task that's only ever a prerequisite. `due_day` counts calendar
  days from the start date, and may be negative. `details` is free text.
- A task's `once_per` may list `job`, `site` and `contract`. Work on it then applies only while the
  hire has the same ones as when it was recorded. A move that adds a task to the path, or changes
  something that it's once per, restarts its clock: its `due_day` counts from that day, if that
  gives a later date.
- A rename isn't a move, so nothing has to be redone. It gets 404 if no terms, audience or recorded
  work has `from` in that field, and 409 `name_in_use` if any has `to`.
- A hire's `week` has the minutes that they can give to onboarding. "Today" is in their `time_zone`,
  such as `Europe/Berlin`, which is UTC by default.
- Lists take `limit`, and `from` with the last page's `next`. `/work` takes `limit`, and a
  `skip` of up to 10,000.
- Only a transfer takes `preview`, and only saving a task takes `restore`. Each has to be exactly
  `true` or `false`. A `POST`, `PUT`, `PATCH` or `DELETE` with any other query parameter or value
  gets 400, and changes nothing. The `field` names that parameter, or the first of several that it
  doesn't take. A `GET` ignores parameters that it doesn't know.
- A refusal has an `error` code and a `message`, and any `field` or `tasks` at fault, each once.

NOTES.md has the finer rules.

Data from before `once_per` is upgraded as it's opened. Going back to an older build then takes a
backup. So does going back to a build without renames, once one has been made.

## How it's checked

A hire's position is their job, site and contract. The proofs cover calls that return, and take the
store and the standard library at their word. They rely on three things that are only tested:
- Finding a hire's date in their time zone.
- Turning the names in a request into the keys that positions and audiences are saved under, and
  turning those back for the reply.
- That a route calls the proved function with the right caller, hire and date, and puts its answer
  in the reply. The rules that are proved of every route don't rely on this.

**Proved,** for every catalog and hire:
- **Paths.** A path has exactly the tasks whose audience has the hire's job, site and contract, and
  their prerequisites, each once and as it was saved.
- **What applies.** Work applies if it was done in a position that matches the hire's in each field
  of the task's `once_per`. A task is finished just if it has a finish that applies, and only logged
  minutes that apply shorten it. So a move keeps a task's progress, unless the task is once per
  something that changed.
- **Due dates.** A transfer restarts the clocks of just the tasks that it adds to the path, and
  those on the new path that are once per something that changed. A task's `due_day` counts from the
  start date or from its last restart, whichever gives the later date. It's never due before that
  restart.
- **What's offered.** A plan has only unfinished tasks from the hire's path that are theirs to do,
  each once, and every prerequisite that they list is finished.
- **A day's minutes.** A plan fits in the minutes of that weekday or special day, less all that the
  hire has finished or logged that day, in any position. It's empty before the start date. Each task
  is given all the minutes that it still takes, unless it's longer than any day of the hire's week
  and is marked as a part. That a part takes the whole rest of the day is only tested.
- **Urgency.** A task's deadline is the earliest due date of itself and the unfinished work that
  waits for it. A plan has the earliest first, and then the task with the longest chain of work
  behind it. An open task is left out only if it doesn't fit beside those that are at least as
  urgent.
- **The ready date,** if there is one, is the latest of the start date and the days on which the
  path's tasks were finished or are projected to be. No task is projected before today, or before
  its unfinished prerequisites. Which day each one gets, and that there is a date, are only tested.
- **What holds it up** is only unfinished tasks of the path. If there's a ready date and work is
  projected for the start date or later, the chain ends with a task that's finished on the last such
  day. The choice of its other links is only tested.
- **What ties with it** is only unfinished tasks of the path that aren't in the chain, each once, by
  day and then by id. If there's a ready date, the two lists have every manager's and technician's
  task that's projected for the chain's last day. Which other tasks tie is only tested.
- **Reused ids.** The check of a new task's id refuses it just if some hire has a finish or logged
  minutes under it, in any position. `?restore=true` skips that check.
- **Previews.** A transfer that's read as a preview saves nothing, and the check of a request's
  query refuses `preview` on every other write. That every request goes through that check with its
  own route and query is only tested. So are reading `?preview=true`, refusing other parameters, and
  that a preview's reply is the real transfer's.
- **Renames.** A rename succeeds just if some terms, audience or work has the old name in that
  field, and none has the new one. If it's refused, nothing changes. Otherwise all that had the old
  name has the new one, and every other name in use stays. No two sites ever share a name, nor do
  two jobs or two contracts, though a site and a job may. The reply's `hires` and `tasks`, and which
  refusal is given, are only tested.
- **Privacy.** Looking up a hire by id gives their onboarding to them, their manager and personnel,
  and nobody else. Anyone else is refused just as if there were no such hire, unless they name a
  task of their own team. What `GET /hires` and `GET /work` show to each caller is only tested.

**Proved of every route,** and also checked on every change to the data:
- Only personnel change teams, tasks and terms, or add or erase a hire.
- An edit of teams, tasks or terms alters no recorded work, so a move back finds it all again. An
  edit of a task's `once_per` can still change which of that work applies.
- Only a move restarts a clock.
- Only personnel rename. A rename edits no saved task or hire, so it touches no work and no clock.
- A task is finished only by whoever is responsible, after the prerequisites that it lists. The
  record names them, has the hire's date and position, and counts the task's unlogged minutes if
  it's the hire's own.
- A finish is never rewritten. Short of erasing the hire, it goes only if whoever is responsible, or
  personnel, takes the task back. That removes all of the task's finishes that apply, and no others.
- A task can't be taken back while a finished task lists it as a prerequisite, unless that later
  task was finished in a position where the work being taken back wouldn't apply.
- Only the hire changes the time that they've logged, and doing so changes no finish. Only they,
  their manager and personnel set special days.

**Proved of every route,** though not checked again as it runs: the calls that set someone's role,
disable or enable them, wipe their password or give them a code are made only in a change by
personnel. The first of personnel comes from the settings. That signing in gives a caller their own
role, and that personnel's routes change just whom they name, are only tested.

**Proved of the functions that change work:** taking a task back touches no other work, and gives
back just the minutes that its removed finishes took. Logging or correcting time replaces that
task's minutes that apply on that date, and no others, and records the position with them. That the
routes change nothing more, and the limit of 60 days, are only tested.

**Only checked at run time:** no task waits on itself or on a missing task (on every change to the
tasks), and sorting the tasks loses none (each time that they're loaded).

**Only tested:** that the routes accept valid requests, what will be `late`, which tasks nobody can
do, the work queue, the lists in a refusal or a transfer's reply, a step's `earlier` and `logged`,
the upgrade of older data, the rest of accounts, the limits on sizes, and what survives a crash.
- Random runs compare the server with a plain model in src/model.tests. It has two hires, and varies
  positions, time zones, weeks, special days, a team and the catalog. It checks paths, plans, queues
  and their order, redone work, due dates, previews, renames, reused ids, corrected time, empty
  teams and the outlook. Nobody in it is disabled, so only examples check what `nobody_can_do` then.
- On thousands of catalogs, a hire who follows their real plans has to finish each task on the day
  that was projected. On thousands more, a hire is said to wait for a colleague only if they have
  some time before that task is done.
- Every route that writes is sent drawn query parameters and values, and has to refuse those that it
  doesn't take. Each is also sent odd bodies, and no refusal may have a blank in its message, or
  anything but tasks in `tasks`.
- Random histories of invitations, demotions and disablings check when a code works.
- Two scenes are each run with a secret and without it. An outsider's replies mustn't show that
  someone is a hire, nor a technician's how unrelated parts of an onboarding are going.
- test/largest.py runs the built server on the largest catalog that it allows, fills it with hires,
  and renames a job that they all have. Only two of those hires have any work.
- Checking a new task's id may not copy a hire's work. It was timed once, by hand, on 10,000 hires
  with 990 finishes each.
