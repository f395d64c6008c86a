# First Weeks at Work

An HTTP service for onboarding new hires. Personnel describe tasks. Each hire gets a path of them
from their job, site and contract, and a plan for each day. Managers and technicians do their own
parts, and the manager sees when the hire will be ready and what holds that up.

## Running it

    stet build
    ADMIN_NAME=pat ADMIN_PASSWORD='a long password' tmp/main

It listens on 127.0.0.1:8080 (`HOST`, `PORT`) and keeps its data in data/ (`DATA`). The two `ADMIN_`
settings add the first of personnel, who invites everyone else. Try it from another shell:

```sh
api() { curl -s -X "$2" "127.0.0.1:8080$3" -H "Authorization: Bearer $1" ${4:+--json "$4"}; echo; }
field() { python3 -c "import json, sys; print(json.load(sys.stdin)['$1'])"; }
log_in() { curl -s 127.0.0.1:8080/login -d "name=$1&password=$2" | field token; }

pat=$(log_in pat 'a long password')
api $pat PUT /tasks/laptop '{"title": "Set up a laptop", "minutes": 60, "audience": [],
  "responsible": {"team": "it"}}'
api $pat PUT /tasks/safety '{"title": "Safety video", "minutes": 45, "responsible": "hire",
  "audience": [{"job": "nurse"}, {"site": "leeds"}]}'
api $pat PUT /tasks/records '{"title": "Learn the records system", "minutes": 90, "due_day": 4,
  "responsible": "hire", "audience": [{"job": "nurse"}], "prerequisites": ["laptop", "safety"]}'

invitation=$(api $pat POST /people '{"name": "ann"}')
id=$(echo "$invitation" | field id)
api $pat POST /hires '{"id": "'$id'", "manager": "'$(api $pat GET /me | field id)'",
  "job": "nurse", "site": "leeds", "contract": "permanent", "start": "'$(date -u +%F)'",
  "week": {"mon": 120, "tue": 120, "wed": 120, "thu": 120, "fri": 120}}'

curl -s 127.0.0.1:8080/join --json '{"code": "'$(echo "$invitation" | field code)'",
  "password": "another long password"}'
ann=$(log_in ann 'another long password')
api $ann GET /hires/$id/plan                        # on a weekday, the safety video
api $ann PUT /hires/$id/tasks/safety/done
api $pat PATCH /hires/$id '{"site": "york"}'        # which a transfer keeps
api $pat GET /hires/$id/outlook                     # held up by the laptop
```

## Routes

| Route | Who | What |
|-|-|-|
| `POST /login`, `POST /join` | anyone | Log in with `name` and `password`, or accept an invitation with `code` and `password` |
| `GET /me`, `POST /logout`, `POST /me/password` | signed in | The last takes `old_password` and `new_password` |
| `GET /people`, `POST /people` | personnel | Invite a `name`, with any `teams`. Hand them the reply's `code` |
| `PATCH /people/:id` | personnel | Set `teams`, `is_personnel` or `is_disabled` |
| `POST /people/:id/invitation` | personnel | Replace a lost code or password |
| `GET /tasks`, `GET PUT DELETE /tasks/:id` | personnel | Describe tasks |
| `POST /hires`, `PATCH DELETE /hires/:id` | personnel | Start, transfer or erase an onboarding. A transfer lists the tasks `added`, `dropped` and `kept` |
| `GET /hires`, `GET /hires/:id` | hire, manager, personnel | Their terms, and in the list their `ready_on` |
| `PUT DELETE /hires/:id/days/:date` | hire, manager, personnel | Set the `minutes` of a holiday or another special day |
| `GET /hires/:id/path` | hire, manager, personnel | Every task, with its status and why it's required |
| `GET /hires/:id/plan` | hire, manager, personnel | What to do today. Ask again after finishing a task |
| `GET /hires/:id/outlook` | hire, manager, personnel | `ready_on`, the chain of tasks that it's `held_up_by`, and what will be `late` |
| `GET /work` | manager, technician | Their open parts for all hires, with the most urgent first |
| `PUT /hires/:id/tasks/:task/done` | whoever is responsible | Finish a task |
| `DELETE /hires/:id/tasks/:task/done` | the same, or personnel | Take that back |
| `PUT /hires/:id/tasks/:task/time` | hire | Log `minutes_today` on a task that isn't finished yet |

- A task's `responsible` is `"hire"`, `"manager"` or `{"team": NAME}`. Its `audience` is a list of
  groups, and a hire is in a group if they match each `job`, `site` and `contract` that it gives. So
  `[{}]` is everyone, and `[]` is a task that's only ever a prerequisite. `due_day` counts calendar
  days from the start date, and may be negative. `details` is free text.
- A hire's `week` has the minutes that they can give to onboarding. "Today" is in their `time_zone`,
  such as `Europe/Berlin`, which is UTC by default.
- Lists take `limit`, and `from` with the last page's `next`. `/work` takes `limit` and `skip`.
- A refusal has an `error` code and a `message`, and any `field` or `tasks` at fault.

NOTES.md has the finer rules, and the questions that the brief leaves open.

## How it's checked

**Proved,** for every catalog and hire:
- A plan has only unfinished tasks from the hire's path that are theirs to do, each once, and all of
  their prerequisites are finished. Nor can a task be finished before its prerequisites are.
- A plan fits in the day's minutes less those already spent, and it's empty before the start date or
  on a special day of 0 minutes. Working out the day's minutes and those spent is only tested.
- A path has exactly the tasks meant for the hire's position and their prerequisites, each once.
  Loading the saved tasks, and that any one group of an audience is enough, are only tested.
- No change to a hire's terms, by any route, alters the record of their work.
- The lookups that the routes use give a hire's onboarding only to them, their manager or personnel,
  and a task to finish only to whoever is responsible. That each route uses them is only tested.

**Checked on every change** to the data: only personnel change people, tasks and terms; no task waits
on itself or on a missing task; and a task is finished only by whoever is responsible, after its
prerequisites.

**Only tested:** the order of urgency, that a plan has all the work that would fit, the ready date
and what holds it up, the work queue, and what survives a crash. Paths, plans, queues and ready
dates are also compared with a plain model over random runs. test/largest.py runs the built server on the largest
catalog that it allows.
