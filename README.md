# First Weeks at Work

This is an HTTP service for onboarding new hires. Personnel describe the tasks that newcomers have
to get through. Each hire gets a path of those tasks from their job, site and contract, and a plan
for each day. Managers and technicians do their own parts, and the manager sees when the hire will
be ready and what holds that up. If the hire is transferred, they keep the work that still applies.

## Running it

    stet build
    ADMIN_NAME=pat ADMIN_PASSWORD='a long password' tmp/main

The server listens on 127.0.0.1:8080 and keeps its data in data/. Set `HOST`, `PORT` or `DATA` to
change those.

The two `ADMIN_` settings add the first of personnel, who invites everyone else. On a later start,
the same `ADMIN_NAME` changes nothing, so a new `ADMIN_PASSWORD` doesn't reset their password. A new
`ADMIN_NAME` adds another of personnel with that password, and the earlier ones stay.

## Onboarding someone

Run this in another shell. Pat describes three tasks and hires Ann, who joins and asks for her plan.

```sh
api() { curl -s -X "$2" "127.0.0.1:8080$3" -H "Authorization: Bearer $1" ${4:+--json "$4"}; echo; }
field() { python3 -c "import json, sys; print(json.load(sys.stdin)['$1'])"; }
log_in() { curl -s 127.0.0.1:8080/login -d "name=$1&password=$2" | field token; }

pat=$(log_in pat 'a long password')
api $pat PUT /tasks/laptop '{"title": "Set up a laptop", "minutes": 60, "audience": [],
  "responsible": {"team": "it"}}'
api $pat PUT /tasks/safety '{"title": "Safety video", "minutes": 45, "responsible": "hire",
  "audience": [{"job": "nurse"}, {"site": "leeds"}]}'
api $pat PUT /tasks/records '{"title": "Learn the records system", "minutes": 90, "due_day": 4,
  "responsible": "hire", "audience": [{"job": "nurse"}], "prerequisites": ["laptop", "safety"]}'

invitation=$(api $pat POST /people '{"name": "ann"}')
id=$(echo "$invitation" | field id)
api $pat POST /hires '{"id": "'$id'", "manager": "'$(api $pat GET /me | field id)'",
  "job": "nurse", "site": "leeds", "contract": "permanent", "start": "'$(date -u +%F)'",
  "week": {"mon": 120, "tue": 120, "wed": 120, "thu": 120, "fri": 120, "sat": 120, "sun": 120}}'

curl -s 127.0.0.1:8080/join --json '{"code": "'$(echo "$invitation" | field code)'",
  "password": "another long password"}'
ann=$(log_in ann 'another long password')
api $ann GET /hires/$id/plan
```

The plan offers just the safety video, since the records have to wait for that and for the laptop.
The replies here are shortened, and are from Thursday 7 January 2027.

```json
{"date": "2027-01-07", "minutes_available": 120,
 "tasks": [{"task": "safety", "minutes": 45, "needed_by": "2027-01-11", "unblocks": "records"}]}
```

Ann watches the video. Pat then moves her to York, which keeps that work, and asks for the outlook.

```sh
api $ann PUT /hires/$id/tasks/safety/done
api $pat PATCH /hires/$id '{"site": "york"}'
api $pat GET /hires/$id/outlook
```

She can be ready tomorrow if the laptop comes today, but nobody is on the team `it` yet.

```json
{"ready_on": "2027-01-08",
 "held_up_by": [{"task": "laptop", "status": "open", "projected": "2027-01-07"},
                {"task": "records", "status": "blocked", "projected": "2027-01-08"}],
 "nobody_can_do": ["laptop"]}
```

## Routes

| Route | Who | What |
|-|-|-|
| `GET /healthz` | anyone | Answers 200 while the server is up |
| `POST /login`, `POST /join` | anyone | Log in with `name` and `password`, or accept an invitation with `code` and `password` |
| `GET /me`, `POST /logout`, `POST /me/password` | signed in | The last takes `old_password` and `new_password` |
| `GET /people`, `POST /people` | personnel | Invite a `name`, with any `teams`. Hand them the reply's `code` |
| `PATCH /people/:id` | personnel | Set `teams`, `is_personnel` or `is_disabled` |
| `POST /people/:id/invitation` | personnel | Replace a lost code or password |
| `GET /tasks`, `GET PUT DELETE /tasks/:id` | personnel | Describe tasks. A reply says whether the `team_is_empty`. To reuse a deleted id that has work under it, add `?restore=true` |
| `POST /hires`, `PATCH DELETE /hires/:id` | personnel | Start, transfer or erase an onboarding. A transfer lists the tasks `added`, `dropped`, `kept` and to `redo`, and gives `ready_on`. With `?preview=true`, it saves nothing |
| `POST /renames` | personnel | Rename a job, site or contract everywhere, given its `field`, `from` and `to`. The reply counts the `hires` whose terms changed, and lists the `tasks` whose audience did |
| `GET /hires`, `GET /hires/:id` | hire, manager, personnel | Their terms, and in the list their `ready_on` |
| `PUT DELETE /hires/:id/days/:date` | hire, manager, personnel | Set the `minutes` of a holiday or another special day |
| `GET /hires/:id/path` | hire, manager, personnel | Every task, with its status, why it's required, its `logged` minutes by date, and its `earlier` finishes that don't apply |
| `GET /hires/:id/plan` | hire, manager, personnel | What to do today. Ask again after finishing a task |
| `GET /hires/:id/outlook` | hire, manager, personnel | `ready_on`, the chain of tasks that it's `held_up_by`, those that tie with them in `also_held_up_by`, what will be `late`, and what `nobody_can_do` |
| `GET /work` | manager, technician | Their open parts for all hires, with the most urgent first |
| `PUT /hires/:id/tasks/:task/done` | whoever is responsible | Finish a task |
| `DELETE /hires/:id/tasks/:task/done` | the same, or personnel | Take that back |
| `PUT /hires/:id/tasks/:task/time` | hire | Log `minutes_today` on a task that isn't finished yet |
| `PUT /hires/:id/tasks/:task/time/:date` | hire | Replace its `minutes` for today or one of the 60 days before |

- A task's `responsible` is `"hire"`, `"manager"` or `{"team": NAME}`. Its `audience` is a list of
  groups, and a hire is in a group if they match each `job`, `site` and `contract` that it gives. So
  `[{}]` is everyone, and `[]` is a task that's only ever a prerequisite. `due_day` counts calendar
  days from the start date, and may be negative. `details` is free text.
- A task's `once_per` may list `job`, `site` and `contract`. Work on it then applies only while the
  hire has the same ones as when it was recorded. A move is a change to any of the three. One that
  adds a task to the path, or changes something that it's once per, restarts its clock: its
  `due_day` counts from that day, if that gives a later date.
- A rename isn't a move, so nothing has to be redone. It gets 404 if no terms, audience or recorded
  work has `from` in that field, and 409 `name_in_use` if any has `to`.
- A hire's `week` has the minutes that they can give to onboarding. "Today" is in their `time_zone`,
  such as `Europe/Berlin`, which is UTC by default.
- Lists take `limit`, and `from` with the last page's `next`. `/work` takes `limit`, and a
  `skip` of up to 10,000.
- Only a transfer takes `preview`, and only saving a task takes `restore`. Each has to be exactly
  `true` or `false`. A `POST`, `PUT`, `PATCH` or `DELETE` with any other query parameter or value
  gets 400, and changes nothing. The `field` names that parameter, or the first of several that it
  doesn't take. A `GET` ignores parameters that it doesn't know.
- A refusal has an `error` code and a `message`, and any `field` or `tasks` at fault, each once.

NOTES.md has the finer rules.

Data from before `once_per` is upgraded as it's opened. Going back to an older build then takes a
backup. So does going back to a build without renames, once one has been made.

## How it's checked

`stet prove --thorough` checks the proofs, and `stet test --thorough --scripts` runs the tests. The
proofs cover calls that return, and take the store and the standard library at their word.

### Proved
These hold of the functions that work out the answers, for every catalog and hire:
- A path has exactly the tasks that are meant for the hire, and their prerequisites, each once.
- A plan offers only the hire's own unfinished tasks whose listed prerequisites are finished. It has
  the most urgent first, fits in what's left of the day, and leaves such a task out only for lack of
  room.
- A move keeps a task's progress unless the task is once per something that changed, and then that
  work doesn't count. Clocks restart and due dates fall as described above.
- A ready date, if there is one, is the latest of the start date and the days on which the path's
  tasks were finished or are projected to be. Only unfinished tasks of the path hold it up.
- A rename succeeds just if the old name is in use and the new one isn't. It changes that name
  everywhere, and no other that's in use. A transfer that's read as a preview saves nothing.
- Unless it's restored, a new task's id is refused if any hire has work under it.
- Looking up a hire by id shows their onboarding only to them, their manager and personnel.

These hold of every route:
- Only personnel change teams, tasks, terms and names, and none of those edits alters recorded work.
  Only they set someone's role, disable them or give them a code, once the settings have added the
  first of personnel.
- A task is finished only by whoever is responsible, after its listed prerequisites. A finish is
  never rewritten, and only whoever is responsible, or personnel, can remove it.
- Only the hire changes their logged time. Only they, their manager and personnel set special days.

### Checked as it runs
Each change to the tasks is refused if one of them would wait on itself or on a missing task. The
server also checks that sorting the tasks loses none, each time that it loads them.

### Only tested
- Tests check that each route accepts a valid request, gives the proved functions the right caller,
  hire, date and names, and replies with their answers. They also check the reading of queries.
- They check which day each task is projected for, the choice of tasks in `held_up_by` and
  `also_held_up_by`, `late`, `nobody_can_do`, the work queue, and the lists in other replies.
- They check signing in, invitations, what `GET /hires` and `GET /work` show to each caller, the
  limits on sizes, the upgrade of older data, and what survives a crash.

Besides examples, random runs compare the server with a plain model in src/model.tests, and
test/largest.py runs the built server with the most tasks and hires that it allows.
