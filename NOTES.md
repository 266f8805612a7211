# Notes

## Open questions
None.

## Rules that must always hold
1. No minute is counted twice or left out: a session's zone minutes add up to exactly the time that its workouts cover, and no two sessions overlap.
2. It doesn't matter which workout arrives first: merging two sessions gives the same result in either order.
3. No workout is lost: a service's saved position moves only after every workout before it is in the written log, in a session or in one of its lists.
4. Neither service gets more requests in any window than its allowance, even over several runs. If the allowance changes, no request is sent that would exceed the run's own, counting all that were sent from that folder in the last 24 hours.
5. A service that asks for a wait isn't called until the wait is over, even by the next run.
6. No second is counted as measured unless the workout named for it has a reading within 60 seconds of it.
7. No second is unmeasured while any workout has a heart rate for it.
8. A workout that's set aside changes no session: the sessions are those that the other workouts alone would give.
9. Every second of every session within a report's range is in exactly one row, in the zone that the whole session gives it. So over all dates, the totals are the same by day, week or month and in any time zone, and are the sums of the log that a sync would write from those workouts and that maximum.
10. A report calls no service, changes nothing in the folder, and never makes a sync fail or wait.
11. A dry run leaves the log, the saved workouts and both positions as they were, even if it fails or is killed.
12. A dry run's figures are those that a sync would give from the same replies.
13. Deleting a folder to start over never loses a workout or keeps one from before, whatever other runs are waiting or refused.
14. A workout is never replaced by one that was sent with a different id.

Rules 4 and 5 cover dry runs too, so a dry run saves the record of requests. They trust the machine's date between runs. README.md says when a later run can call too early, and when a wait is missed.

## Other rules
- Times are rounded down to whole seconds. Workouts that only touch aren't merged. Two that overlap are, even from the same service.
- A session is cut into stretches where a workout starts or ends, at both ends of a gap of over a minute in a workout's readings, and where a reading runs out. Only workouts that have a heart rate in a stretch compete for it, and the one with more readings in the whole stretch wins, however long that is. The strap wins a tie, and then the earlier workout.
- A reading that's null, has a null `bpm`, is outside its workout, or is in the same second as one that's listed before it is ignored.
- A workout whose id comes again from the same service replaces the old version, whichever of them is set aside.
- A workout that doesn't end after it starts is in no session. The log lists it under `workouts_without_length`.
- The 7-day limit is on a workout's length in those whole seconds, and not on a session's. A workout that's both too long and unreadable is `unreadable`.
- A workout that an earlier release saved is set aside without a message, since it isn't pulled. That release kept only the first reading of each second, so if that one is above 300, the second now has none.
- A usable id is a string that isn't empty, and has no surrogate without its pair, as half an emoji is. A page whose `next_cursor` has one can't be read. An id or a position that an earlier release saved with U+FFFD in place of one stays so.
- The log orders ids by their bytes, so `w10` comes before `w9`.
- A `bpm` that's neither a number nor null, even `"139"`, makes its workout unreadable.
- A run's maximum heart rate applies to the whole log, including earlier sessions.
- A page that isn't valid JSON can't be read, wherever the error is, even inside a workout.
- A page that can't be read or has a workout with no usable id, or pages that go round in a circle, stop that service, and its position stays before them. If the last page has no cursor, the next run pulls that page again.
- A page is tried five times after a 408, a 425, a 429, a 499, a 5xx, no answer or one that may have been cut short, and once after any other refusal. Each try has 60 seconds and up to 1 GiB. Redirects aren't followed.
- Every try counts against the allowance, from when it ended. One that may still be on its way, as after an error, counts for 60 seconds longer. One that a killed run left open counts from 60 seconds after the next run starts, however much later that is.
- A run sleeps through any wait, however long, and says so on standard error if it's 5 seconds or more. To drop a wait that a service asked for by mistake, delete its `-requests.json` file.
- A second sync or dry run on the same folder is refused, and doesn't wait for the first, whichever kind that is. Two at once could exceed an allowance. The one that's refused changes nothing on disk.
- A folder that's moved away, as to the trash, counts as deleted. A run that's waiting notices when it wakes, before it sends another request. A sync that has finished with a service doesn't stop if that service's folder is deleted.
- A dry run makes the folder, and an empty one for each service, if they're missing.
- A dry run goes by the workouts and positions that were saved when it began. It doesn't try to write those or the log, so it doesn't notice if they can't be written, or if only a service's folder is deleted while it runs.
- A report during a sync has every workout that was in the log when it began, or a later version, and may have newer ones.
- A day starts at the first second that shows its date, and lasts until the next day starts, even if the clocks go back over midnight. A date that the clocks skip altogether is a day with no seconds, and still has a row.
- A report's range defaults to the days of the first session's first second and the last session's last second. If that leaves no range, there's only the heading and any `total` row.
- A local date just outside the years 0 to 9999 is reported too, as `-0001-12-31` or `10000-01-01`.
- A report needs the log to exist, and the saved workouts. It doesn't read positions or the record of requests, and a damaged log doesn't stop it if `--max-heart-rate` is given.
- If there's no log yet and no workout is saved, a sync writes none until it gets a page.
- After a service's folder is deleted, the log names its workouts until the next sync. A report goes by the saved workouts, so it leaves them out and exits with 0. A dry run's first figures leave them out too.
- A time zone's name is case-sensitive. Its rules are the machine's, or the program's own copy if the machine has none for it. Without `--time-zone`, a `TZ` that's unknown exits with 2.
