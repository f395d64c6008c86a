# Reviews

## 2027-01-07, of commit 17dd69c

I found two small bugs, and no lost data, leak or wrong answer about anyone's work.

### Bugs
1. **Near the limits on size, personnel can't add a task.**
   - Input: 990 tasks with ids like `site-induction-safety-module-0001`, each for everyone, done by
     `it`, once per site and due on day 5. There are 10,000 hires, each of whom was moved from
     `leeds` to `york`, and then had all 990 finished. Personnel send `PUT /tasks/new` with
     `{"title": "x", "minutes": 30, "audience": [], "responsible": "hire"}`.
   - Right answer: 201. NOTES.md allows 1,000 tasks and 10,000 hires, and that id has no work.
   - What it did: 18 of 24 tries on an idle server took about a second and got 422 `over_cpu`, which
     says to "ask for less at once". It works with `?restore=true`, but that gives up rule 11.
   - With 500 finishes each it took 0.7 s and succeeded, so a slower machine would fail sooner. To
     save hours, I recorded the finishes in bulk with a scratch build that still checked the store's
     rules. The committed build then opened that data, and gave these answers.
2. **`preview` takes words other than `true` and `false`.**
   - Input: `PATCH /hires/ID?preview=0` with `{"site": "york"}`.
   - Right answer: 400, and no move. NOTES.md says "A `preview` that isn't `true` or `false` gets
     400".
   - What it did: 200, and the hire was moved. So it was with `off` and `no`, while `1`, `on`, `yes`
     and `TRUE` gave a preview. Each was read as it was meant, so the note may be what's wrong.

### For the owner to decide
I ran each of these. All but the first follow NOTES.md.
- **A misspelled preview is a real move.** `?Preview=true`, `?previw=true` and `?dry_run=true` are
  ignored, and the reply looks just like a preview's. Moving the hire back doesn't undo it: Bob's
  `exits` was 40 days overdue, and was then due in two days and no longer `late`.
- **A rename can be refused for a name that's shown nowhere** (the open question in NOTES.md). Bob's
  `badge`, which isn't once per site, was finished in `york`, and he moved to `hull`. No hire, task
  or path then shows `york`, but renaming `hull` to `york` gets 409. The ticket would allow it.
- **A rename that was begun by hand can't be finished.** Once one hire has been transferred to
  `leeds-general`, renaming `leeds` to it gets 409, as the ticket asks.
- **An old name is taken for a new site, with no warning.** After `leeds` is renamed, saving a copy
  of `parking` from before takes it off Ann's path. Sending her old terms again moves her, and she
  has to redo `exits`.
- **The ready date ignores a colleague's load.** With 20 open tasks of eight hours each for one
  manager, `ready_on` is today.
- **A disabled hire stays in the work queue,** unmarked, so a technician would still make a badge
  for someone who has been shut out.
- **An account that personnel took outlasts them.** Quinn invited Uma and used the code. Once Quinn
  was disabled, that password still signed in as Uma.
- **A finished task's new prerequisite blocks nothing after it.** If `b` needs the finished `a`, and
  `a` is then made to need `check`, `b` stays open though `check` isn't done.

### Tried, with no bug
- 12,000 random steps against a model of my own, with 533 renames and 49 kills of the server. They
  mixed edited, deleted and restored tasks, moves and previews, time zones, finishes, taking back
  and corrected time, and compared paths, due dates, `earlier`, `logged`, minutes and the queue.
- The order of a rename's refusals, a repeat with and without an idempotency key, and 300 races of
  two renames and a change of terms.
- Data from the build before `once_per`, opened by this one and then renamed.
- A stranger on a hire's routes, a replaced code, two of personnel demoting each other at once, and
  restarts after the first of personnel was demoted or disabled.
- Odd names, nulls, cursors and time zones, and dates in the years 0, 1900, 2999 and 9999.
- A damaged journal, with which it won't start. With one that's cut in half it starts from what's
  left, and the store logs only the torn last line.
- 1,000 tasks with 10,000 hires, each in a different position. `/work` took 4.6 s, and a page of 200
  hires 3.1 s. On the data of bug 1, a rename took 0.2 s.
