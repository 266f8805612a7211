#!/usr/bin/env python3
# Runs the built program on pages that end in every way, over http and https. The simulated network
# can't show them all, since its TLS always closes cleanly. Python's sends no close_notify.
import gzip
import itertools
import json
import os
import ssl
import subprocess

from helpers import run_sync, start_services

subprocess.run(
    "openssl req -x509 -newkey rsa:2048 -nodes -keyout ca.key -out ca.pem -subj /CN=test-ca"
    " && openssl req -x509 -newkey rsa:2048 -nodes -keyout server.key -out server.pem -subj /CN=test"
    " -CA ca.pem -CAkey ca.key -addext subjectAltName=IP:127.0.0.1 -addext basicConstraints=CA:FALSE",
    shell=True, check=True, capture_output=True,
)
os.environ["SSL_CERT_FILE"] = os.path.abspath("ca.pem")
tls = ssl.SSLContext(ssl.PROTOCOL_TLS_SERVER)
tls.load_cert_chain("server.pem", "server.key")


# There's a page for each way to mark a body's end, with and without gzip. Each is cut short at first.
PAGES = list(itertools.product(["length", "chunks", "hang-up"], ["identity", "gzip"]))


def reply(number):
    framing, coding = PAGES[number]
    workout = {"id": str(number), "start": "2027-01-05T07:00:00Z", "end": "2027-01-05T07:45:00Z"}
    page = {"workouts": [workout], "next_cursor": str(number + 1), "has_more": number + 1 < len(PAGES)}
    body = json.dumps(page).encode()
    if coding == "gzip":
        body = gzip.compress(body)

    head = f"HTTP/1.1 200 OK\r\nConnection: close\r\nContent-Encoding: {coding}\r\n"
    if framing == "length":
        head += f"Content-Length: {len(body)}\r\n"
    if framing == "chunks":
        head += "Transfer-Encoding: chunked\r\n"
        body = b"%x\r\n%s\r\n0\r\n\r\n" % (len(body), body)
    return head.encode() + b"\r\n" + body


asked_for = {"watch": [], "strap": []}


def respond(name, number, request):
    is_retry = number in asked_for[name]
    asked_for[name].append(number)
    request.wfile.write(reply(number) if is_retry else reply(number)[:-20])


start_services(respond, watch_tls=tls)
run = run_sync()
assert (run.returncode, run.stdout) == (0, "watch: 6 workouts pulled\nstrap: 6 workouts pulled\n"), run
for numbers in asked_for.values():
    assert numbers == sorted(2 * list(range(len(PAGES)))), numbers
