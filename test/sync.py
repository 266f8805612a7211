#!/usr/bin/env python3
# Runs the built program over real sockets, on DAYS days of hour-long workouts that both services
# recorded. It's killed partway and run again, with a dry run before that, and reports during it and
# after it.
import csv
import functools
import gzip
import json
import os
import pathlib
import subprocess
import threading
import time

from helpers import PROGRAM, logged_sessions, snapshot, start_services, sync_command, timestamp

DAYS = int(os.environ.get("DAYS", 365))
PAGE_SIZE = 20
ALLOWANCE = 5  # requests a second
FIRST_DAY = 1_483_228_800

# Each service's first and last second of the day, its seconds between readings, and its heart rate.
SERVICES = {"watch": (28_800, 32_400, 2, 130), "strap": (28_895, 32_495, 1, 165)}
requests = {name: [] for name in SERVICES}
halfway = threading.Event()


@functools.cache
def workout_template(name):
    start, end, step, bpm = SERVICES[name]
    readings = [{"time": timestamp(at), "bpm": bpm} for at in range(start, end, step)]
    return json.dumps({"id": timestamp(0), "start": timestamp(start), "end": timestamp(end), "heart_rate": readings})


def page(name, first):
    days = range(first, min(first + PAGE_SIZE, DAYS))
    dates = (timestamp(FIRST_DAY + day * 86_400)[:10] for day in days)
    workouts = ",".join(workout_template(name).replace("1970-01-01", date) for date in dates)
    has_more = json.dumps(days.stop < DAYS)
    return f'{{"workouts": [{workouts}], "next_cursor": "{days.stop}", "has_more": {has_more}}}'.encode()


def respond(name, first, request):
    requests[name].append((time.monotonic(), first))
    if name == "strap" and len(requests[name]) == 2:
        return request.reply(429, b"", ("Retry-After", "2"))
    if name == "strap" and first >= DAYS // 2:
        halfway.set()
    request.reply(200, gzip.compress(page(name, first), 1), ("Content-Encoding", "gzip"))


start_services(respond)
command = sync_command(per_second=ALLOWANCE)


def report_command(options):
    return [PROGRAM, "data", "--report", *options.split()]


def report_totals(options):
    run = subprocess.run(report_command(f"{options} --csv"), check=True, timeout=300, capture_output=True, text=True)
    assert run.stderr == "", run.stderr
    _, *rows = csv.reader(run.stdout.splitlines())
    return [sum(int(row[column]) for row in rows) for column in range(1, 9)]


def files_but_ledgers(folder):
    return {path: digest for path, digest in snapshot(folder).items() if digest and "-requests.json" not in path.name}


def check_dry_run(folder, to_pull, sessions, seconds):
    before = files_but_ledgers(folder)
    dry_command = [*sync_command(folder, ALLOWANCE), "--dry-run"]
    run = subprocess.run(dry_command, check=True, timeout=300, stdout=subprocess.PIPE, text=True)
    minutes = [f"{length // 60}:{length % 60:02}" for length in (seconds, DAYS * 3695)]
    assert run.stdout.splitlines() == [
        *(f"{name}: {count:,} workout{'' if count == 1 else 's'} to pull" for name, count in zip(SERVICES, to_pull)),
        f"sessions: {sessions} -> {DAYS}",
        f"minutes: {minutes[0]} -> {minutes[1]}",
    ], run.stdout
    assert files_but_ledgers(folder) == before


with subprocess.Popen(command) as first_run:
    reached_halfway = halfway.wait(120)
    first_run.kill()
assert reached_halfway

positions = [int(json.loads(pathlib.Path(f"data/{name}/position.json").read_text())["cursor"]) for name in SERVICES]
check_dry_run("data", [DAYS - position for position in positions], *report_totals("week")[:2])

with subprocess.Popen(command) as second_run:
    try:
        for _ in range(5):
            logged = logged_sessions()
            count, seconds, *_ = report_totals("week")
            assert count >= len(logged) and seconds >= sum(sum(session["zone_seconds"]) for session in logged)
        assert second_run.wait(300) == 0
    finally:
        second_run.kill()

sessions = logged_sessions()
assert len(sessions) == DAYS, len(sessions)
for session in sessions:
    assert session["minutes"] == "61:35", session
    assert session["zone_minutes"] == ["0:00", "1:35", "0:00", "60:00", "0:00"], session

for name, heard in requests.items():
    times = [at for at, _ in heard]
    assert all(later - earlier >= 1 for earlier, later in zip(times, times[ALLOWANCE:])), (name, times)
    assert [first for _, first in heard].count(0) == 1, f"{name} started over"
assert requests["strap"][2][0] - requests["strap"][1][0] >= 2, "the wait wasn't obeyed"

rerun = subprocess.run(command, check=True, timeout=300, capture_output=True, text=True)
assert rerun.stdout == "watch: 0 workouts pulled\nstrap: 0 workouts pulled\n", rerun.stdout

# The longest dry run is the one before the first sync.
check_dry_run("unsynced", [DAYS, DAYS], 0, 0)

# In winter, midnight in Anchorage is at 09:00 in UTC, which splits each session.
for options in ("day --time-zone America/Anchorage", "week --time-zone America/Anchorage", "month --time-zone UTC"):
    assert report_totals(options) == [DAYS * each for each in (1, 3695, 0, 95, 0, 3600, 0, 0)], options

# The longest report has a row for each day of 10,000 years.
with subprocess.Popen(report_command("day --from 0000-01-01 --to 9999-12-31"), stdout=subprocess.PIPE) as longest:
    for count, line in enumerate(longest.stdout, 1):
        pass
assert longest.returncode == 0 and count == 3_652_425 + 2, count
assert line.split()[:2] == [b"total", str(DAYS).encode()], line

# Output that can't be written has an exit code of its own.
if os.path.exists("/dev/full"):
    with open("/dev/full", "w") as full:
        for words in command, [*command, "--dry-run"], report_command("month"):
            assert subprocess.run(words, timeout=300, stdout=full, stderr=subprocess.DEVNULL).returncode == 101, words

# So does a pipe whose reader has gone, as a shell gives it.
reader, writer = os.pipe()
os.close(reader)
for words in command, report_command("day"):
    assert subprocess.run(["sh", "-c", '"$@"; exit $?', "sh", *words], timeout=300, stdout=writer).returncode == 141, words
