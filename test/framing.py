#!/usr/bin/env python3
# Runs the built program against servers that end a reply by hanging up. The simulated network can't
# show this over https, since its TLS always closes cleanly. Python's sends no close_notify.
import http.server
import json
import os
import ssl
import subprocess
import threading

subprocess.run(
    "openssl req -x509 -newkey rsa:2048 -nodes -keyout ca.key -out ca.pem -subj /CN=test-ca"
    " && openssl req -x509 -newkey rsa:2048 -nodes -keyout server.key -out server.pem -subj /CN=test"
    " -CA ca.pem -CAkey ca.key -addext subjectAltName=IP:127.0.0.1 -addext basicConstraints=CA:FALSE",
    shell=True, check=True, capture_output=True,
)
os.environ["SSL_CERT_FILE"] = os.path.abspath("ca.pem")
tls = ssl.SSLContext(ssl.PROTOCOL_TLS_SERVER)
tls.load_cert_chain("server.pem", "server.key")


class Service(http.server.BaseHTTPRequestHandler):
    def do_GET(self):
        workout = {"id": "0", "start": "2027-01-05T07:00:00Z", "end": "2027-01-05T07:45:00Z"}
        body = json.dumps({"workouts": [workout], "next_cursor": "1", "has_more": False}).encode()
        self.wfile.write(b"HTTP/1.1 200 OK\r\nConnection: close\r\n\r\n" + body)


for name, scheme in ("WATCH", "https"), ("STRAP", "http"):
    server = http.server.HTTPServer(("127.0.0.1", 0), Service)
    if scheme == "https":
        server.socket = tls.wrap_socket(server.socket, server_side=True)
    threading.Thread(target=server.serve_forever, daemon=True).start()
    os.environ[f"{name}_URL"] = f"{scheme}://127.0.0.1:{server.server_port}"
    os.environ[f"{name}_TOKEN"] = "placeholder"

command = [os.environ["PROGRAM"], "data", "--watch-allowance", "99/1s", "--strap-allowance", "99/1s"]
run = subprocess.run(command, timeout=120, capture_output=True, text=True)
assert (run.returncode, run.stdout) == (0, "watch: 1 workout pulled\nstrap: 1 workout pulled\n"), run
