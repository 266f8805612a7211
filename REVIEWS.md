# Reviews

## 2027-01-07, at 5006171

### What was tried
The built program was run against scripted services.

- **Figures:** 240 random sets of pages, with ties, gaps and new versions, against a separate model that goes second by second. The log's zones, the dry run's totals and the reports all agreed with it, in 11 time zones, some of which change their clocks at midnight or skip a date.
- **Input:** odd times, heart rates, ids, cursors, JSON, options and time zone names. Waits in every form, broken and hanging replies, and pages in a circle.
- **The folder:** 105 kills at random moments, six syncs at once, allowances over several runs, files cut short, links, one folder inside another, and folders deleted during a run.
- **Size:** 20,000 workouts in 200 pages took 32 seconds. Three years of all-day workouts that join into one session took 19.

### Bugs
**1. If the folder is deleted and synced again while a run is waiting, that run wakes and spoils the new folder.**

- Input: the watch has five workouts, one on each page, and the strap has none. Start a sync with allowances of `2/4s`, so that it waits after two pages. A second later, delete all of `data`, and run a sync with `1000/1s`. That pulls all five, and exits with 0. Then let the first run wake.
- Right answer: the log still has all five, since a position is never past what's in the log (SPEC.md, and rule 3). Two runs shouldn't both write to one folder (NOTES.md).
- What it did: the first run replaced the log with one of only the first three workouts, and then exited with 3. The position stayed after the fifth. The next sync mends that log.
- The harm lasts if the first run was for the wrong account, which is a reason to start over. Its third workout is saved among the right account's. The next sync exits with 0 and says nothing of it, and the log and a report then have six sessions where there should be five.

**2. A sync keeps the old log if no saved workouts are left and neither service answers.** This one is minor.

- Input: sync one 60-minute workout from the watch and none from the strap, with `--max-heart-rate 200`. Delete data/watch. Sync with `--max-heart-rate 180`, while both services answer 401 or refuse the connection.
- Right answer: a log with no sessions and a maximum of 180. README.md says that each sync makes the log afresh "even if neither service answers", and NOTES.md that the log names a deleted folder's workouts only until the next sync. That's what happens if the strap has a saved workout.
- What it did: it exited with 1, and the log still had the 60:00 session and a maximum of 200. A report on the same folder had no sessions.

### For the owner to decide
README.md or NOTES.md allows each of these. All were tried, and could hurt.

- **A bad new version erases a good workout.** A saved 60-minute workout came again with one of its 720 readings as `"150"`. The session left the log, and its readings are gone from the folder. The sync says that it's set aside, and exits with 0. A dry run does show it coming.
- **Changes to the saved workouts go unnoticed, with exit code 0.** One flipped bit turned a 60:00 session into 128:16, and another made it vanish. A removed file drops its workout for good. A copy of `HASH.workout` named `HASH_old.workout` brought the old version back after a newer one was pulled.
- **Leaving out `--max-heart-rate` once changes the whole log.** After a sync with 200, one without it moved an hour at 155 from zone 3 to zone 4, and said nothing. Reports then go by 190 too. Another sync with 200 undoes it.
- **A wait can be missed.** Ctrl-C while the body of a 429 with `Retry-After: 3600` was arriving let the next run call a second later. The retry also came within a second after `Retry-After: 3, 4`, after a date that ends in `-0000` in place of `GMT`, and after a redirect whose body broke off.
- **An allowance can be exceeded.** With `1/1h`, a second request went at once from another folder, after the -requests.json files were deleted, and after their dates were moved back an hour, to stand for a clock that's set ahead. Deleting that file is also NOTES.md's way to drop a mistaken wait. With `2/7d`, a run sent a fourth request, since a run with `9/1s` had forgotten two that were 25 hours old.
- **A mistaken wait has no useful limit.** A Unix time in `Retry-After` made that run and the next wait until 2058, and they say so. A waiting run holds the folder, so no later run can sync the other service either.
- **A dry run can pass where the sync fails.** With a folder in the place of log.json, the dry run exited with 0 and the sync with 3.

## 2027-01-07, second review, at 444f992

The code is the same as in the review above, so its bugs and gaps still stand, and aren't repeated.

### What was tried
The built program was run against scripted services.

- **Runs that meet:** a run that's refused while another is waiting or suspended, after a service's folder is deleted.
- **Upgrades:** 50 random folders that were synced by two earlier releases (57b0008 and d31ecaa). Each then gave the same log and report as a new folder.
- **The calendar:** each day's length in 22 years between 1969 and 2100, in all 598 named zones, against Python's. All agreed, as did eight forms of `TZ`.
- **Waits:** a 429 that arrives while the run is suspended for 65 seconds or busy with a long page, or whose body hangs or trickles past the timeout. Each wait was obeyed.
- **Replies:** repeated keys, deep nesting, half an emoji, 20,000 shuffled readings, 1xx replies, huge headers, gzip in two parts, and certificates that are untrusted or for another host.
- **Settings and the machine:** odd URLs, tokens, allowances and folder names, limits on file size and open files, and outputs that are full, closed or not being read.
- **Size:** a 318 MB page of 7-day workouts took 3 seconds and 1 GB. Ten years from both services took 20 seconds at ten workouts a page, and 126 at one a page. Workouts that are sent again are in bug 2.

### Bugs
**1. If a service's folder is deleted during a sync, and a second run is then refused, workouts can be lost or wrong ones kept, for good.** This differs from bug 1 above: only data/watch is deleted, which README.md allows during a run, and the lock holds.

- Input A: the watch has five workouts, one on each page, and the strap has none. Start a sync for the wrong account with allowances of `2/4s`, so that it waits after two pages. A second later, delete data/watch, and run a sync or a dry run for the right account. That exits with 3, since the folder is in use. Let the first run end, and sync the right account's five.
- Input B: the watch's first page has 200 one-hour workouts on different days, and a cursor. Suspend the first sync (SIGSTOP, for Ctrl-Z) when about 100 are saved. Delete data/watch, and run a sync, which is refused in the same way. Resume the first run, and sync again when it ends.
- Right answer: the first run "stops with 3, and the next starts over" (README.md), so the log has just the right five in A, and all 200 in B (rule 3). That's what happens without the refused run: in A, and in 30 of 30 tries of B.
- What it did in A: the first run exited with 3, but the wrong account's third workout stayed. The next sync exited with 0 and said nothing of it, and the log and a report had six sessions.
- What it did in B, in 9 of 30 tries: the first run printed `watch: 200 workouts pulled` and exited with 0. The next pulled none, and exited with 0 with nothing on standard error. In one try its log had 99 of the 200, and the position was past them all.

**2. A sync takes minutes if workouts in one long session are sent again.**

- Input: for 1,825 days, the watch has a workout from each 07:00 to the next, with a reading every 10 minutes. The strap has one from 06:00 to 08:00 each day, with one every minute, so they all join. Sync them, at 100 a page, which takes 20 seconds. The watch then sends its 1,825 again, unchanged. Sync again.
- Right answer: the same log, in seconds. With the strap's two hours later, so that the days don't join, the second sync takes 6 seconds.
- What it did: it wrote the same log, but took 209 seconds, and 201 in a release build. That build took 3 seconds for one year, and 47 for three.
- If each service has three such years on a single page with no cursor, they're pulled again by every sync. The first took 3 seconds, and the next 89, with nothing new.

**3. One `null` among a workout's readings sets the whole workout aside.** This one is minor.

- Input: a 60-minute workout with 720 readings of 150, in which `heart_rate[100]` is `null`.
- Right answer: a session of 60:00, since NOTES.md says that "a reading that's null" is ignored. If that means only `"bpm": null`, which is ignored, then it's NOTES.md that misleads.
- What it did: it said `set aside as unreadable: heart_rate[100] is null`, exited with 0, and logged no session.

**4. Two ids that differ only in half an emoji are taken for one.** It's unlikely, but nothing warns of it.

- Input: a page with `"id": "run\ud83c"` from 07:00 to 08:00, and `"id": "run\ud83d"` from 09:00 to 09:30.
- Right answer: both sessions, or, if those ids aren't usable, a stop before that page with exit code 1. No workout may be lost (rule 3).
- What it did: it printed `watch: 2 workouts pulled`, and exited with 0 with nothing on standard error. The log had only the 30:00 session, and nothing in its lists.

### For the owner to decide
NOTES.md allows this. It was tried, and could hurt.

- **One bad byte in a field that's never used stops its service for good.** With a Latin-1 `é` in one workout's `title`, or a bare `NaN` in another extra field, both of two syncs exited with 1, and the good workout after it never reached the log. The user can't correct the page, and no option gets past it.
