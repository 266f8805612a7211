# workout-sync

If you wear a watch on runs and a chest strap in the gym, two tracker services can end up recording the same workout. This command pulls your new workouts from both services, and merges those that overlap into one session. It writes a log of each session's minutes in five heart-rate zones, and counts no minute twice.

You can stop it whenever you like, and the next run picks up from there. It can also show what a sync would do before doing it, and report your minutes by day, week or month.

## Trying it

This example needs Python 3, but no account, since example/services.py stands in for both services. Build the program in the project's folder, which takes a few minutes the first time:

    stet release -o out/workout-sync

Then start the stand-in, and sync its workouts into the folder tmp/example:

    $ python3 example/services.py 8321 &
    $ export WATCH_URL=http://127.0.0.1:8321/watch WATCH_TOKEN=example
    $ export STRAP_URL=http://127.0.0.1:8321/strap STRAP_TOKEN=example
    $ out/workout-sync tmp/example --watch-allowance 100/15m --strap-allowance 5/1s --max-heart-rate 200
    watch: 2 workouts pulled
    strap: 1 workout pulled

The result is in tmp/example/log.json, and a report sums it up:

    $ out/workout-sync tmp/example --report day --time-zone UTC
    day         sessions  minutes  zone_1  zone_2  zone_3  zone_4  zone_5  unmeasured
    2027-01-05         1    70:00    0:00   30:00    0:00   40:00    0:00        0:00
    2027-01-06         1    30:00   30:00    0:00    0:00    0:00    0:00        0:00
    total              2   100:00   30:00   30:00    0:00   40:00    0:00        0:00

On January 5, the watch recorded 07:00 to 07:45 in zone 2, and the strap recorded 07:30 to 08:10 in zone 4. That makes one session of 70 minutes, and not 85. The 15 minutes that they share go by the strap, since it has more readings. The third workout is a walk on the next day.

If you run the sync again, it pulls nothing, since nothing is new. The stand-in stops by itself ten minutes after its last request.

## Syncing your own workouts

Set `WATCH_URL`, `WATCH_TOKEN`, `STRAP_URL` and `STRAP_TOKEN` to your services' addresses and tokens, and name a new folder. The rest of this page calls that folder data.

| Option | Meaning |
|-|-|
| `--watch-allowance N/TIME`, `--strap-allowance N/TIME` | How often each service may be called. Both are needed. `100/15m` means at most 100 requests in any 15 minutes |
| `--max-heart-rate BPM` | Your maximum heart rate, which is 190 by default. It applies to the whole log, including earlier sessions |
| `--dry-run` | Show what the sync would do, and keep none of the workouts |

A sync prints how many workouts it pulled from each service, and its exit code says how it went. Reports and dry runs can exit with 101 and 141 as well.

| Exit code | Meaning |
|-|-|
| 0 | Both services are up to date |
| 1 | A service failed. The other is still synced |
| 2 | An option or a setting is wrong |
| 3 | The folder is in use, is damaged, was deleted during the run, or can't be written |
| 101 | All that failed is writing the output, as on a full disk. The sync itself is saved |
| 141 | The same, where the output is a pipe whose reader has gone |

## Reading the log

data/log.json lists the `sessions` in order. Minutes are written as minutes:seconds, so that they add up exactly.

| Field | Meaning |
|-|-|
| `start`, `end`, `minutes` | When the session was, in UTC, and its length, such as `"61:35"` |
| `zone_minutes`, `zone_seconds` | The time in zones 1 to 5, such as `["0:00", "1:35", "0:00", "60:00", "0:00"]` |
| `unmeasured_minutes` | The part of zone 1 for which there was no heart rate |
| `workouts` | The workouts that were merged |
| `heart_rate_from` | Which workout's heart rates were used when. Unmeasured time is left out |

Zones 2 to 5 start at 60, 70, 80 and 90% of the maximum heart rate. Anything lower is zone 1.

A `bpm` is rounded down, and is ignored if it's then below 1 or above 300. A reading holds until its workout's next, but for 60 seconds at most. A workout's first reading also stands for the time before it if that's 60 seconds or less, and otherwise for none of it. Time for which no workout has a heart rate is unmeasured, and counts in zone 1. So a strap that slips off leaves unmeasured time, and so does a tracker that reads less often than every 60 seconds.

A workout is set aside as `too_long` if it lasts more than 7 days, and as `unreadable` if it has an id but anything else in it can't be read. It's then in no session, and the sync goes on past it. The run that pulls it counts it, says what's wrong on standard error, and doesn't exit with 1 for it. `workouts_set_aside` lists each one's `service`, `id` and `reason` until a usable version replaces it, with the watch's first and then by id.

Each sync makes the log afresh from data/watch/ and data/strap/, which hold each service's workouts and position. So it corrects earlier sessions without pulling them again, even if neither service answers or no workouts are left.

## Reports

A report adds up the sessions by day, week or month, as in the example above.

| Option | Meaning |
|-|-|
| `--report day`, `week` or `month` | A row for each, even if you rested. A week starts on Monday, and is named by that date |
| `--time-zone NAME` | The IANA zone that dates are in. By default it's the machine's |
| `--from DATE`, `--to DATE` | The first and last days to count, as YYYY-MM-DD. By default the report covers every session |
| `--max-heart-rate BPM` | The maximum for this report alone. By default it's the log's |
| `--csv` | CSV with whole seconds, and no `total` row |

A session counts under `sessions` in the row where it starts, and its time is split among the rows that it crosses. `unmeasured` is part of zone 1. If any workouts are set aside, standard error says how many.

A report goes by the saved workouts. It needs no URLs, tokens or allowances, and can run during a sync. It exits with 0, or with 2 for a bad option or an unknown time zone, and with 3 if the folder is missing, has no log yet, or what it needs there is damaged or can't be read.

## Dry runs

Add `--dry-run` to your usual command to see what it would do, and then run it again without. With the example's stand-in and a new folder, it prints this:

    $ out/workout-sync tmp/preview --watch-allowance 100/15m --strap-allowance 5/1s --dry-run
    watch: 2 workouts to pull
    strap: 1 workout to pull
    sessions: 0 -> 2
    minutes: 0:00 -> 100:00

The counts include new versions, and workouts that would be set aside. The last two lines give the number of sessions and their whole length, from the saved workouts and then as they'd be after the sync. Messages and exit codes are a sync's. If a service fails, the lines count what came before that.

A dry run fetches every new page, but leaves the log, the saved workouts and the positions alone, and works before the first sync too. Its requests are real, so they count against the allowances, and the sync that follows may have to wait for them, or for a wait that a service asked for. It can't share the folder with a sync or another dry run. `--max-heart-rate` changes nothing in it, and `--report` is refused.

## Starting over

To pull everything from a service again, delete its folder, which is data/watch or data/strap. A sync that's still pulling from it then stops with 3, once any wait is over, and saves nothing in a new folder of that name. The next sync starts over. The same goes for a sync or a dry run if you delete all of data.

Delete the folder itself, and not just its files, or a running sync may add to it. If that fails because a sync has just added a file, delete it again.

## What a service has to offer

A service has to answer `GET URL/workouts?cursor=…` with a page like this one. The token is sent as a bearer token, and the first request has no cursor.

    {
      "workouts": [{
        "id": "w17", "start": "2027-01-05T07:00:00Z", "end": "2027-01-05T07:45:00Z",
        "heart_rate": [{"time": "2027-01-05T07:00:00Z", "bpm": 96}]
      }],
      "next_cursor": "c18",
      "has_more": false
    }

A page that isn't JSON, isn't like this outside its workouts, or has a workout with no usable id stops that service, since the log couldn't name what was lost. An id isn't usable if it isn't a string, is empty or has half an emoji, such as `"run\ud83c"`, and nor is a cursor that has such a half.

The last page's `next_cursor` is where the next run starts. A service asks for a wait with `Retry-After`, in seconds or as an HTTP date. A date goes by the clock in the reply's `Date` header, or by the machine's if there's none. Of several waits, the longest is obeyed.

## Limits

**A later run can call a service too early.** Allowances and waits carry over from one run to the next by the machine's date, in data/watch-requests.json and data/strap-requests.json. A run counts every request of the last 24 hours that falls in its window, whatever allowance it was sent under. So it can be too early if:

- the date has been set ahead since the earlier requests
- its window is over 24 hours, and an earlier run with a shorter one has forgotten requests that were over 24 hours old
- it's given another folder, or those files were deleted
- the earlier run was killed, or stopped with 3, while a reply that asked it to wait was arriving, which can take up to 60 seconds

**A wait can be missed.** That happens if `Retry-After` is neither seconds nor an HTTP date, if the reply's headers are malformed, or if the wait comes with a redirect whose body breaks off.

**Changes to the folder can go unnoticed.** The workouts' files aren't for editing by hand, and the program doesn't notice if they're changed. A workout whose file is removed drops out of the log, and isn't pulled again. A position is read just before it's replaced, so a backup that's put back in that instant isn't noticed.

**A log that's a link can reach a new folder.** Starting over is safe even if you delete the folder in the instant before a save, unless you've made log.json a link. That one save of the log can then reach the new folder, until the next sync replaces it.

**Workouts that are sent again are slow if they're in one very long session.** Pulling three years of all-day workouts again took 27 to 60 seconds when they joined into one session, and 3 at most when they didn't.

## What's proved

The compiler proves the rules in this section. The proofs about figures start from workouts that have been read, and stop before the log's JSON, a report's table or its CSV is written. The next section lists the work around them that's only tested.

**The log.**

- A session's seconds in the five zones add up to exactly the time that its workouts cover. No two sessions overlap, workouts that only touch aren't merged, and no workout is in the log twice.
- Each measured second is credited to one workout: of those that have a heart rate for it, the one with the most readings in that stretch of the session. NOTES.md says how a session is cut into stretches, and who wins a tie.
- Each measured second goes by the reading that holds then in that workout, and is in that reading's zone for the run's maximum heart rate. No second is above zone 1 unless a reading within 60 seconds of it is in that zone.
- No second is counted as measured unless the workout named for it has a reading within 60 seconds of it. The unmeasured time is exactly the seconds for which no workout has a heart rate, and is in zone 1.
- No session has a workout of over 7 days or a heart rate above 300, and no workout that was read and lasts 7 days or less is set aside. The sessions are those that the workouts which aren't set aside would give alone.
- Merging two sessions gives the same session in either order. The whole log depends only on the latest version of each workout and the maximum heart rate, whatever order the workouts arrive in.
- No workout can make the adding up of a session crash or run forever, short of using up memory.
- If a workout has several readings in one second, just one of them is kept.

**Reports.**

- Every second of every session is in exactly one row if it's in the range, and otherwise in none. A row has each such second in the zone that the whole session gives it, and counts the sessions that start in it and the time that's unmeasured. The total is the sum of the rows.
- Without `--from` and `--to`, the totals are the sums of the log that the same workouts and maximum give, by any period and in any time zone.
- A report uses no network, and only reads files. It takes no lock.

That no row ends before it starts isn't proved, but is checked on every report.

**Dry runs.**

- However it ends, a dry run saves no workout, log or position. The most it does to the folder is to make missing folders, take the lock and save the two -requests.json files.
- It runs the same code as a sync. Its `sessions` and `minutes`, before and after, are those of the log that the same workouts would give, whatever the maximum heart rate.
- What's proved below of allowances and waits holds of a dry run too.

**The saved position.**

- The position moves past a page only after the page's workouts are saved, and then the log. That log has the latest version of every workout so far, once each, in a session or in one of its lists.
- A position is saved only if, when it's read just before, the folder still has the one that the page started from.
- Each page is asked for from where the one before it ended. That no page is skipped between being pulled and being saved isn't proved, but is checked on every page: the run would stop before saving one that's out of order.
- A saved workout's bytes read back as the same workout, and a run starts with a version of every workout that it read.

**Allowances and waits.**

- The record of requests keeps each one for 24 hours, or for the run's window if that's longer, including one that a killed run left open, and keeps the wait that was last asked for.
- No request is sent, not even a retry, until that record shows that the allowance has room and any wait is over. The record is saved before each request, and again after it with any new wait.
- That's enough, however requests are delayed or lost and runs are killed. No request exceeds the allowance that it's sent under, counting all those of the last 24 hours, and none comes during a wait that was recorded. If the allowance stays the same, this holds for a window of over 24 hours too. This rule is proved of a model, in which one run goes at a time, the date doesn't jump, and a request arrives within 60 seconds or never.

These proofs trust the standard library's limiter to wait as long as it's told to, and its HTTP client to send a request once.

## What's only tested

- **The command.** The proofs rely on your options reaching the proved code as you gave them, and on a lock keeping a second sync or dry run out of the folder. Both are only tested. So are the messages, the exit codes, the command as a whole, and that a refused run changes nothing.
- **Talking to the services.** The tests cover reading their JSON and `Retry-After`, putting a cursor in a URL, and retries. They also cover which workouts can be read, that no two ids read alike, and that the first of several readings in one second is the one that's kept.
- **The log.** The tests cover writing its JSON, and that each sync makes it afresh. For a workout that's set aside, they cover the reason that's given, the message, and the order of `workouts_set_aside`.
- **Reports.** The calendar is only tested: when each day starts, which days a row has, its name, and which rows there are by default. So are writing the table and the CSV, reading the folder and the log's maximum heart rate, and that a report during a sync misses no workout of the log.
- **Dry runs.** It's only tested that a sync then gets the same workouts from the same replies, and that the names of the two -requests.json files can't clash with another file's. So are the counts of workouts and the printing of the four lines.
- **The saved files.** It's only tested that a page keeps all its workouts between being pulled and being saved. So are writing the files, getting them back after a kill or a power cut, reading an earlier release's files, and stopping when a folder is deleted.
- **Allowances and waits.** It's only tested that a run waits no longer than it has to, that the next run reads the record back, and that a jump in the date doesn't make a run forget its own requests or waits.

## Where the tests are

`stet prove --thorough` proves the claims, whose lemmas are in src/proofs/. `stet test --thorough --scripts` runs all of the tests.

- Each module's tests are beside it. Those in src/logbook.tests compare the log and a report's figures with a model that goes second by second.
- The tests in src/command/ run the whole command on a simulated machine. There's a file for each subject, and they all use src/command/helpers.tests. Its fake services check each request's route, token and allowance, while runs are killed, lose power, fill the disk and lose replies. A dry run is compared with the sync that follows it, on generated pages, and folders are deleted before each file operation of a run.
- The scripts in test/ run the built program, and share test/helpers.py. test/sync.py runs it on a year of daily workouts, and test/starting_over.py deletes its folder halfway through a page. test/framing.py gives it pages that are cut short, over http and https, and needs openssl. test/readme.py runs the examples on this page.

## Time and memory

These figures are for ten years of daily workouts from both services, which test/sync.py runs with `DAYS=3650`.

| Run | Time | Memory |
|-|-|-|
| A sync, which takes 160 MB of disk | Under a minute | 400 MB |
| A dry run of all ten years | 40 seconds | 380 MB |
| A report | About a second | 340 MB |
| The longest report, with a row for each day of 10,000 years | 6 seconds | 730 MB |
