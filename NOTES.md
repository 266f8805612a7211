# Notes

## Open questions
None.

## Rules that must always hold
1. No minute is counted twice or left out: a session's zone minutes add up to exactly the time that its workouts cover, and no two sessions overlap.
2. It doesn't matter which workout arrives first: merging two sessions gives the same result in either order.
3. No workout is lost: a service's saved position moves only after every workout before it is in the written log.
4. Neither service gets more requests in any window than its allowance, even over several runs.
5. A service that asks for a wait isn't called until the wait is over, even by the next run.
6. No second is counted as measured unless the workout named for it has a reading within 60 seconds of it.
7. No second is unmeasured while any workout has a heart rate for it.

Rules 4 and 5 trust the machine's date between runs. README.md says when a later run can call too early.

## Other rules
- Times are rounded down to whole seconds. Workouts that only touch aren't merged. Two that overlap are, even from the same service.
- A session is cut into stretches where a workout starts or ends, at both ends of a gap of over a minute in a workout's readings, and where a reading runs out. Only workouts that have a heart rate in a stretch compete for it, and the one with more readings in it wins. The strap wins a tie, and then the earlier workout.
- A reading of 0 or null, outside its workout, or in the same second as an earlier one is ignored.
- A workout whose id comes again from the same service replaces the old version.
- A workout that doesn't end after it starts is in no session. The log lists it under `workouts_without_length`.
- A run's maximum heart rate applies to the whole log, including earlier sessions.
- A page that can't be read, or pages that go round in a circle, stop that service, and its position stays before them. If the last page has no cursor, the next run pulls that page again.
- A page is tried five times after a 429, a 408, a 5xx, no answer or one that may have been cut short, and once after any other refusal. Each try has 60 seconds and up to 1 GiB. Redirects aren't followed.
- Every try counts against the allowance, from when it ended. One that may still be on its way, as after an error or a kill, counts for 60 seconds longer.
- A run sleeps through any wait, however long, and says so on standard error if it's 5 seconds or more. To drop a wait that a service asked for by mistake, delete its `-requests.json` file.
- A second run on the same folder is refused, and doesn't wait for the first.
