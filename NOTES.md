# Notes

## Open questions
- **What do the services' APIs look like?** SPEC.md names no service. Both are taken to speak the one API that README.md describes.
- **Who states an allowance?** The user does, for each service, on the command line.
- **Which zone gets time with no heart rate?** The zones have to add up to the whole session, so a stretch in which no workout has any reading counts as zone 1. The log also reports it as unmeasured.

## Rules that must always hold
1. No minute is counted twice or left out: a session's zone minutes add up to exactly the time that its workouts cover, and no two sessions overlap.
2. It doesn't matter which workout arrives first: merging two sessions gives the same result in either order.
3. No workout is lost: a service's saved position moves only after every workout before it is in the written log.
4. Neither service gets more requests in any window than its allowance, even over several runs.
5. A service that asks for a wait isn't called until the wait is over, even by the next run.
