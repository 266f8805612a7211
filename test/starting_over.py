#!/usr/bin/env python3
# Suspends the built program halfway through saving a page, and deletes its folder from a real disk.
import json
import os
import pathlib
import shutil
import signal
import subprocess

from helpers import logged_sessions, run_sync, snapshot, start_services, sync_command, timestamp

TRIES = int(os.environ.get("TRIES", 10))
WORKOUTS = 200
FIRST_START = 1_799_132_400


def workout(day):
    start = FIRST_START + day * 86_400
    readings = [{"time": timestamp(at), "bpm": 150} for at in range(start, start + 3600, 5)]
    return {"id": f"w{day}", "start": timestamp(start), "end": timestamp(start + 3600), "heart_rate": readings}


def page(count):
    return json.dumps({"workouts": [workout(day) for day in range(count)], "next_cursor": "1", "has_more": False}).encode()


FULL_PAGE, EMPTY_PAGE = page(WORKOUTS), page(0)


def respond(name, cursor, request):
    request.reply(200, FULL_PAGE if (name, cursor) == ("watch", 0) else EMPTY_PAGE)


def sync_everything():
    run = run_sync()
    assert (run.returncode, run.stdout) == (0, "watch: 200 workouts pulled\nstrap: 0 workouts pulled\n"), run
    assert len(logged_sessions()) == WORKOUTS


def saved_count():
    return len(list(pathlib.Path("data/watch").glob("[!.]*.workout")))


# Returns a first sync that's suspended with about half of its workouts saved. On a busy machine it
# may get to the end before it's caught, and is then run again.
def suspended_halfway():
    for _ in range(20):
        shutil.rmtree("data", ignore_errors=True)
        first = subprocess.Popen(sync_command(), stdout=subprocess.DEVNULL, stderr=subprocess.PIPE, text=True)
        while first.poll() is None and saved_count() < WORKOUTS // 2:
            pass
        first.send_signal(signal.SIGSTOP)
        if first.returncode is None:
            os.waitid(os.P_PID, first.pid, os.WSTOPPED | os.WEXITED | os.WNOWAIT)
        if 0 < saved_count() < WORKOUTS:
            return first
        first.kill()
        first.communicate()
    raise AssertionError("the sync was never caught halfway")


def resume(first, *deleted):
    first.send_signal(signal.SIGCONT)
    _, stderr = first.communicate(timeout=120)
    assert first.returncode == 3, (first.returncode, stderr)
    assert stderr.endswith(tuple(f"workout-sync: can't save: {name} was deleted or moved during the run\n" for name in deleted)), stderr


def delete_service_folder(first):
    shutil.rmtree("data/watch")
    assert run_sync().returncode == 3
    resume(first, "data/watch")
    sync_everything()


def delete_whole_folder(first):
    shutil.rmtree("data")
    sync_everything()
    before = snapshot()
    resume(first, "data", "data/watch", "data/strap")
    assert snapshot() == before


start_services(respond)
for start_over in TRIES * [delete_service_folder, delete_whole_folder]:
    first = suspended_halfway()
    try:
        start_over(first)
    finally:
        first.kill()
