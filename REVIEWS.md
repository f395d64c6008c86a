# Reviews

## 2027-01-07, of commit 17dd69c

I found two small bugs, and no lost data, leak or wrong answer about anyone's work.

### Bugs
1. **Near the limits on size, personnel can't add a task.**
   - Input: 990 tasks with ids like `site-induction-safety-module-0001`, each for everyone, done by
     `it`, once per site and due on day 5. There are 10,000 hires, each of whom was moved from
     `leeds` to `york`, and then had all 990 finished. Personnel send `PUT /tasks/new` with
     `{"title": "x", "minutes": 30, "audience": [], "responsible": "hire"}`.
   - Right answer: 201. NOTES.md allows 1,000 tasks and 10,000 hires, and that id has no work.
   - What it did: 18 of 24 tries on an idle server took about a second and got 422 `over_cpu`, which
     says to "ask for less at once". It works with `?restore=true`, but that gives up rule 11.
   - With 500 finishes each it took 0.7 s and succeeded, so a slower machine would fail sooner. To
     save hours, I recorded the finishes in bulk with a scratch build that still checked the store's
     rules. The committed build then opened that data, and gave these answers.
2. **`preview` takes words other than `true` and `false`.**
   - Input: `PATCH /hires/ID?preview=0` with `{"site": "york"}`.
   - Right answer: 400, and no move. NOTES.md says "A `preview` that isn't `true` or `false` gets
     400".
   - What it did: 200, and the hire was moved. So it was with `off` and `no`, while `1`, `on`, `yes`
     and `TRUE` gave a preview. Each was read as it was meant, so the note may be what's wrong.

### For the owner to decide
I ran each of these. All but the first follow NOTES.md.
- **A misspelled preview is a real move.** `?Preview=true`, `?previw=true` and `?dry_run=true` are
  ignored, and the reply looks just like a preview's. Moving the hire back doesn't undo it: Bob's
  `exits` was 40 days overdue, and was then due in two days and no longer `late`.
- **A rename can be refused for a name that's shown nowhere** (the open question in NOTES.md). Bob's
  `badge`, which isn't once per site, was finished in `york`, and he moved to `hull`. No hire, task
  or path then shows `york`, but renaming `hull` to `york` gets 409. The ticket would allow it.
- **A rename that was begun by hand can't be finished.** Once one hire has been transferred to
  `leeds-general`, renaming `leeds` to it gets 409, as the ticket asks.
- **An old name is taken for a new site, with no warning.** After `leeds` is renamed, saving a copy
  of `parking` from before takes it off Ann's path. Sending her old terms again moves her, and she
  has to redo `exits`.
- **The ready date ignores a colleague's load.** With 20 open tasks of eight hours each for one
  manager, `ready_on` is today.
- **A disabled hire stays in the work queue,** unmarked, so a technician would still make a badge
  for someone who has been shut out.
- **An account that personnel took outlasts them.** Quinn invited Uma and used the code. Once Quinn
  was disabled, that password still signed in as Uma.
- **A finished task's new prerequisite blocks nothing after it.** If `b` needs the finished `a`, and
  `a` is then made to need `check`, `b` stays open though `check` isn't done.

### Tried, with no bug
- 12,000 random steps against a model of my own, with 533 renames and 49 kills of the server. They
  mixed edited, deleted and restored tasks, moves and previews, time zones, finishes, taking back
  and corrected time, and compared paths, due dates, `earlier`, `logged`, minutes and the queue.
- The order of a rename's refusals, a repeat with and without an idempotency key, and 300 races of
  two renames and a change of terms.
- Data from the build before `once_per`, opened by this one and then renamed.
- A stranger on a hire's routes, a replaced code, two of personnel demoting each other at once, and
  restarts after the first of personnel was demoted or disabled.
- Odd names, nulls, cursors and time zones, and dates in the years 0, 1900, 2999 and 9999.
- A damaged journal, with which it won't start. With one that's cut in half it starts from what's
  left, and the store logs only the torn last line.
- 1,000 tasks with 10,000 hires, each in a different position. `/work` took 4.6 s, and a page of 200
  hires 3.1 s. On the data of bug 1, a rename took 0.2 s.

## 2027-01-07, a second review, of commit c4cd93e

The code is the same as above, so I looked at what that review didn't: the clock, the projection and
accounts. I found two more small bugs, and no lost data, leak or wrong ready date.

### Bugs
1. **The outlook blames a colleague whom the hire never waits for.**
   - Input: today is Thursday 7 January. `laptop` (`it`, 60 minutes) and `records` (the hire's, 60
     minutes, after `laptop`) are the only tasks. Ann started on Monday, and has 120 minutes on each
     weekday. She's on leave, with special days of 0 minutes from today to the 24th. Her manager
     asks for `GET /hires/ID/outlook`.
   - Right answer: `held_up_by` is just `records`. NOTES.md says that hires "wait when they have
     time", and she has none until the 25th, long after the laptop is ready. That's the chain that
     she gets if she starts on the 25th instead.
   - What it did: `held_up_by` was `laptop` (7 January) and then `records` (25 January). With a
     manager's `badge` as a second prerequisite, that was in `also_held_up_by`. Finishing both at
     once left `ready_on` at the 25th, so the manager would chase two tasks for nothing.
   - It doesn't take leave: a hire who only has time on Wednesdays got the same chain. It came up in
     65 of 4,000 random onboardings. A comment in src/outlook.stet and the tests' model both count a
     hire with no minutes today as waiting, so they and NOTES.md disagree.
2. **Someone who picks a short password isn't told how long it has to be.**
   - Input: `POST /join` with a good code and the password `kitten7`. `POST /me/password` with that
     as the `new_password` does the same.
   - Right answer: 400, with a message that says 8 characters, and no `tasks`. README.md says that a
     refusal's `tasks` are those at fault.
   - What it did: 400, with `"message": "The password is too short. It needs at least {count}
     characters."` and `"tasks": ["8"]`. A password that's too long got `{count}` too, with
     `"tasks": ["4096"]`, and one that's too common got `"tasks": []`.

### For the owner to decide
I ran each of these, and none breaks a rule in NOTES.md.
- **A new task reaches people who were onboarded long ago, already overdue.** Ann started 400 days
  ago and had finished. A new manager's task that's due on day 1 was at once `late` for her, and was
  in the work queue as needed 399 days ago, which ranks it ahead of a real new hire's. The only way
  to close her onboarding is to erase it, with the record of what she did.
- **Finishing a long task without logging it takes the whole day.** Ann marked a 600-minute course
  done. All 600 were counted today, so her plan was empty though a 5-minute task was overdue. To log
  the earlier days, she has to take the finish back first.
- **A hire's own tick can stand for a technician's.** Ann finished `laptop` while it was hers, and
  personnel then gave it to `it`. It stayed finished. The other way round, she could take back what
  the technician had finished, and the technician no longer could.
- **A person's name is also their login, and can't be changed or freed.** A second `John Smith` gets
  409 even after the first is disabled, and a misspelled name stays in the work queue.
- **A ready date is given for someone who can't get there.** A disabled hire is projected to work as
  usual, and `nobody_can_do` is empty. If it's the manager who is disabled, the outlook flags their
  task, but `GET /hires` shows the date with no flag.
- **The first of personnel can't reset a forgotten password from the settings.** A new
  `ADMIN_PASSWORD` is ignored, and the server starts as usual. A new `ADMIN_NAME` does add another
  of personnel, which README.md doesn't say.

### Tried, with no bug
- 4,000 random onboardings against a projection of my own, with uneven weeks, special days, part-done
  work and starts before and after today. Ready dates, projected days, `late` and the ties agreed.
- The clock, in scenes on a copy that I didn't commit: a code an hour before and after it expires, a
  new one 400 days later, midnight in New York on both sides of the change to summer time, the 60th
  and 61st day back, a keyed retry across midnight, and a clock that's set back. Then a full disk
  and a power failure.
- Six callers writing to one hire at once, through 12 kills and SIGTERMs. Every finish and logged
  minute that was acknowledged was kept.
- Names in several scripts, each invited twice, eight uses of one code at once, eight invitations of
  one name at once, and a keyed repeat by someone who had since been demoted. The code, password and
  token that I looked for were in neither the log nor the data.
- Misspelled, null and repeated fields, a repeated or empty `preview`, a manager's pages of hires,
  deleting tasks between pages, a second server on the same data, and data reached through a link.
- Five catalogs of 1,000 tasks that were made to be slow to project. An outlook or a transfer took
  at most 0.02 s, and a page of 200 hires 2.1 s.
