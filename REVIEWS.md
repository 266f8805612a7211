# Reviews

## 2027-01-07, at 5006171

### What was tried
The built program was run against scripted services.

- **Figures:** 240 random sets of pages, with ties, gaps and new versions, against a separate model that goes second by second. The log's zones, the dry run's totals and the reports all agreed with it, in 11 time zones, some of which change their clocks at midnight or skip a date.
- **Input:** odd times, heart rates, ids, cursors, JSON, options and time zone names. Waits in every form, broken and hanging replies, and pages in a circle.
- **The folder:** 105 kills at random moments, six syncs at once, allowances over several runs, files cut short, links, one folder inside another, and folders deleted during a run.
- **Size:** 20,000 workouts in 200 pages took 32 seconds. Three years of all-day workouts that join into one session took 19.

### Bugs
**1. If the folder is deleted and synced again while a run is waiting, that run wakes and spoils the new folder.**

- Input: the watch has five workouts, one on each page, and the strap has none. Start a sync with allowances of `2/4s`, so that it waits after two pages. A second later, delete all of `data`, and run a sync with `1000/1s`. That pulls all five, and exits with 0. Then let the first run wake.
- Right answer: the log still has all five, since a position is never past what's in the log (SPEC.md, and rule 3). Two runs shouldn't both write to one folder (NOTES.md).
- What it did: the first run replaced the log with one of only the first three workouts, and then exited with 3. The position stayed after the fifth. The next sync mends that log.
- The harm lasts if the first run was for the wrong account, which is a reason to start over. Its third workout is saved among the right account's. The next sync exits with 0 and says nothing of it, and the log and a report then have six sessions where there should be five.

**2. A sync keeps the old log if no saved workouts are left and neither service answers.** This one is minor.

- Input: sync one 60-minute workout from the watch and none from the strap, with `--max-heart-rate 200`. Delete data/watch. Sync with `--max-heart-rate 180`, while both services answer 401 or refuse the connection.
- Right answer: a log with no sessions and a maximum of 180. README.md says that each sync makes the log afresh "even if neither service answers", and NOTES.md that the log names a deleted folder's workouts only until the next sync. That's what happens if the strap has a saved workout.
- What it did: it exited with 1, and the log still had the 60:00 session and a maximum of 200. A report on the same folder had no sessions.

### For the owner to decide
README.md or NOTES.md allows each of these. All were tried, and could hurt.

- **A bad new version erases a good workout.** A saved 60-minute workout came again with one of its 720 readings as `"150"`. The session left the log, and its readings are gone from the folder. The sync says that it's set aside, and exits with 0. A dry run does show it coming.
- **Changes to the saved workouts go unnoticed, with exit code 0.** One flipped bit turned a 60:00 session into 128:16, and another made it vanish. A removed file drops its workout for good. A copy of `HASH.workout` named `HASH_old.workout` brought the old version back after a newer one was pulled.
- **Leaving out `--max-heart-rate` once changes the whole log.** After a sync with 200, one without it moved an hour at 155 from zone 3 to zone 4, and said nothing. Reports then go by 190 too. Another sync with 200 undoes it.
- **A wait can be missed.** Ctrl-C while the body of a 429 with `Retry-After: 3600` was arriving let the next run call a second later. The retry also came within a second after `Retry-After: 3, 4`, after a date that ends in `-0000` in place of `GMT`, and after a redirect whose body broke off.
- **An allowance can be exceeded.** With `1/1h`, a second request went at once from another folder, after the -requests.json files were deleted, and after their dates were moved back an hour, to stand for a clock that's set ahead. Deleting that file is also NOTES.md's way to drop a mistaken wait. With `2/7d`, a run sent a fourth request, since a run with `9/1s` had forgotten two that were 25 hours old.
- **A mistaken wait has no useful limit.** A Unix time in `Retry-After` made that run and the next wait until 2058, and they say so. A waiting run holds the folder, so no later run can sync the other service either.
- **A dry run can pass where the sync fails.** With a folder in the place of log.json, the dry run exited with 0 and the sync with 3.
