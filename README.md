# workout-sync

Pulls new workouts from two tracker services, a watch's and a chest strap's, and merges those that overlap into one session. It writes each session's minutes in five heart-rate zones, and counts no minute twice. Stop it whenever you like: the next run picks up from there.

## Running it

    stet release -o out/workout-sync

    export WATCH_URL=https://watch.example/v1 WATCH_TOKEN=your-watch-token
    export STRAP_URL=https://strap.example/v1 STRAP_TOKEN=your-strap-token
    out/workout-sync data --watch-allowance 100/15m --strap-allowance 5/1s --max-heart-rate 185

`100/15m` means at most 100 requests in any 15 minutes. Zones 2 to 5 start at 60, 70, 80 and 90% of the maximum heart rate, which is 190 by default. Anything lower is zone 1.

A reading holds until its workout's next, but for 60 seconds at most. A workout's first reading also stands for the time before it if that's 60 seconds or less, and otherwise for none of it. Time for which no workout has a heart rate is unmeasured, and counts in zone 1. So a strap that slips off leaves unmeasured time, and so does a tracker that reads less often than every 60 seconds.

Allowances and waits carry over from one run to the next by the machine's date, in data/watch-requests.json and data/strap-requests.json. So a later run can call a service too early if:

- the date has been set ahead since the earlier requests
- it's given a longer window than the earlier run was
- it's given another folder, or those files were deleted
- the earlier run was killed, or couldn't save, just as a service asked it to wait

It exits with 0 if both services are up to date, 1 if one failed (the other is still synced), 2 for a bad option or setting, and 3 if the folder is in use, damaged or can't be written.

## The log

data/log.json lists the `sessions` in order. Minutes are written as minutes:seconds, so that they add up exactly.

| Field | Meaning |
|-|-|
| `start`, `end`, `minutes` | When the session was, in UTC, and its length, such as `"61:35"` |
| `zone_minutes`, `zone_seconds` | The time in zones 1 to 5, such as `["0:00", "1:35", "0:00", "60:00", "0:00"]` |
| `unmeasured_minutes` | The part of zone 1 for which there was no heart rate |
| `workouts` | The workouts that were merged |
| `heart_rate_from` | Which workout's heart rates were used when. Unmeasured time is left out |

Each run makes the log afresh from data/watch/ and data/strap/, which hold each service's workouts and position. So it corrects earlier sessions without pulling them again, even if neither service answers. To pull everything from a service again, delete its folder.

## What a service has to offer

`GET URL/workouts?cursor=…`, with the token as a bearer token and no cursor the first time, returns a page:

    {
      "workouts": [{
        "id": "w17", "start": "2027-01-05T07:00:00Z", "end": "2027-01-05T07:45:00Z",
        "heart_rate": [{"time": "2027-01-05T07:00:00Z", "bpm": 96}]
      }],
      "next_cursor": "c18",
      "has_more": false
    }

The last page's `next_cursor` is where the next run starts. A service asks for a wait with `Retry-After`.

## What's proved

- A session's seconds in the five zones add up to exactly the time that its workouts cover. No two sessions in the log overlap, and no workout is in it twice.
- Merging two sessions gives the same session in either order.
- No second is counted as measured unless the workout named for it has a reading within 60 seconds of it. The unmeasured time is exactly the seconds for which no workout has a heart rate, and zone 1 has at least that much.
- Of the workouts that have a heart rate in a stretch, one with the most readings in it is chosen, and a heart rate is given the right zone. Ties, where the stretches are cut, and which reading holds at each second are only tested.
- A page's position is saved only after its workouts, and a log that lists them all, have been saved. That pages are recorded in order, and that the next run reads them back, is only tested.
- Going by the record of earlier requests, the time that's chosen for the next has room in the allowance and is after any wait. If it could be sent at once, it's given no later time. Keeping that record and waiting until that time are only tested.

## What's only tested

Besides those: reading the services' JSON, writing the log's, and the command as a whole. Fake services check their allowances while runs are killed, lose power, fill the disk and lose replies. test/sync.py runs the built program on a year of daily workouts. With ten years (`DAYS=3650`), it took under a minute, 400 MB of memory and 160 MB of disk.
