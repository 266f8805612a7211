# Notes

## Rules that must always hold
1. No minute is counted twice or left out: a session's zone minutes add up to exactly the time that its workouts cover, and no two sessions overlap.
2. It doesn't matter which workout arrives first: merging two sessions gives the same result in either order.
3. No workout is lost: a service's saved position moves only after every workout before it is in the written log, in a session or in one of its lists, and a workout is never replaced by one that was sent with a different id.
4. Neither service gets more requests in any window than its allowance, even over several syncs and dry runs. If the allowance changes, no request is sent that would exceed the run's own, counting all that were sent from that folder in the last 24 hours.
5. A service that asks for a wait isn't called until the wait is over, even by the next sync or dry run.
6. A second is measured just when some workout has a heart rate for it, and the workout named for it then has a reading within 60 seconds of it.
7. A workout that's set aside changes no session: the sessions are those that the other workouts alone would give.
8. Every second of every session within a report's range is in exactly one row, in the zone that the whole session gives it. So over all dates, the totals are the same by day, week or month and in any time zone, and are the sums of the log that a sync would write from those workouts and that maximum.
9. A report calls no service, changes nothing in the folder, and never makes a sync fail or wait.
10. A dry run gives the figures that a sync would from the same replies. It leaves the log, the saved workouts and both positions as they were, even if it fails or is killed.
11. Deleting a folder to start over never loses a workout or keeps one from before, whatever other runs are waiting or refused.

README.md has the limits of rules 4, 5 and 11, under "Limits" and "Starting over".

## Other rules

### Workouts and sessions
- Times are rounded down to whole seconds. A workout that then doesn't end after it starts is in no session, and the log lists it under `workouts_without_length`.
- The 7-day limit is on a workout's length in those whole seconds, and not on a session's. A workout that's both too long and unreadable is `unreadable`.
- A reading that's null, has a null `bpm`, is outside its workout, or is in the same second as one that's listed before it is ignored. A `bpm` that's neither a number nor null, even `"139"`, makes its workout unreadable.
- Two workouts that overlap are merged even if they're from the same service.
- A session is cut into stretches where a workout starts or ends, at both ends of a gap of over a minute in a workout's readings, and where a reading runs out. Readings are counted over the whole stretch, however long that is. The strap wins a tie, and then the earlier workout.
- A workout whose id comes again from the same service replaces the old version, whichever of them is set aside.
- The log orders ids by their bytes, so `w10` comes before `w9`.
- A workout that an earlier release saved is set aside without a message, since it isn't pulled. That release kept only the first reading of each second, so if that one is above 300, the second has none. An id or a position that it saved may have U+FFFD in place of half an emoji, and is used as it was saved.

### Pages and requests
- Pages that go round in a circle stop their service, and so does a JSON syntax error anywhere in a page, even inside a workout. When a service stops, its position stays before the page that it couldn't use.
- If the last page has no cursor, the next run pulls that page again.
- A page is tried five times after a 408, a 425, a 429, a 499, a 5xx, no answer or one that may have been cut short, and once after any other refusal. Each try has 60 seconds and up to 1 GiB. Redirects aren't followed.
- Every try counts against the allowance, from when it ended. One that may still be on its way, as after an error, counts for 60 seconds longer. One that a killed run left open counts from 60 seconds after the next run starts, however much later that is.
- A run sleeps through any wait, however long, and says so on standard error if it's 5 seconds or more. To drop a wait that a service asked for by mistake, delete its `-requests.json` file.

### The folder
- A sync or a dry run that finds the folder in use doesn't wait for it, and changes nothing on disk.
- If there's no log yet and no workout is saved, a sync writes none until it gets a page.
- A folder that's moved away, as to the trash, counts as deleted. A run that's waiting notices before it sends another request. A sync that has finished with a service doesn't stop if that service's folder is deleted.
- After a service's folder is deleted, the log names its workouts until the next sync. A report leaves them out and exits with 0, and a dry run's first figures leave them out too.
- A dry run makes the folder, and an empty one for each service, if they're missing. It goes by the workouts and positions that were saved when it began, so it doesn't notice if those or the log can't be written, or if only a service's folder is deleted while it runs.

### Reports
- A report doesn't read positions or the record of requests, and a damaged log doesn't stop it if `--max-heart-rate` is given.
- A report during a sync has every workout that was in the log when it began, or a later version, and may have newer ones.
- A day starts at the first second that shows its date, and lasts until the next day starts, even if the clocks go back over midnight. A date that the clocks skip altogether is a day with no seconds, and still has a row.
- A report's range defaults to the days of the first session's first second and the last session's last second. If that leaves no range, there's only the heading and any `total` row.
- A local date just outside the years 0 to 9999 is reported too, as `-0001-12-31` or `10000-01-01`.
- A time zone's name is case-sensitive. Its rules are the machine's, or the program's own copy if the machine has none for it. Without `--time-zone`, a `TZ` that's unknown exits with 2.
