# What the scripts in this folder share: fake services on real sockets, the sync's command line, and
# ways to read its folder.
import hashlib
import http.server
import json
import os
import pathlib
import subprocess
import threading
import time
import urllib.parse

PROGRAM = os.environ["PROGRAM"]


class Request(http.server.BaseHTTPRequestHandler):
    def do_GET(self):
        name = self.server.service_name
        url = urllib.parse.urlparse(self.path)
        if url.path != f"/{name}/workouts":
            return self.reply(404)
        if self.headers["Authorization"] != f"Bearer placeholder-{name}":
            return self.reply(401)
        cursor = int(urllib.parse.parse_qs(url.query).get("cursor", ["0"])[0])
        self.server.respond(name, cursor, self)

    def reply(self, status, body=b"", *headers):
        try:
            self.send_response(status)
            for header in (("Content-Length", str(len(body))), *headers):
                self.send_header(*header)
            self.end_headers()
            self.wfile.write(body)
        except ConnectionError:
            pass  # The program was killed.

    def log_message(self, *_):
        pass


# Starts both services, and sets their URLs and tokens for the program. A request with the right route
# and token goes to respond(name, cursor, request), where the cursor is a number that starts at 0.
# With `watch_tls`, the watch's service uses https.
def start_services(respond, watch_tls=None):
    for name, tls in ("watch", watch_tls), ("strap", None):
        server = http.server.ThreadingHTTPServer(("127.0.0.1", 0), Request)
        server.service_name, server.respond = name, respond
        if tls:
            server.socket = tls.wrap_socket(server.socket, server_side=True)
        threading.Thread(target=server.serve_forever, daemon=True).start()
        os.environ[f"{name.upper()}_URL"] = f"{'https' if tls else 'http'}://127.0.0.1:{server.server_port}/{name}"
        os.environ[f"{name.upper()}_TOKEN"] = f"placeholder-{name}"


def timestamp(second):
    return time.strftime("%Y-%m-%dT%H:%M:%SZ", time.gmtime(second))


def sync_command(folder="data", per_second=1000):
    allowances = ["--watch-allowance", f"{per_second}/1s", "--strap-allowance", f"{per_second}/1s"]
    return [PROGRAM, folder, *allowances, "--max-heart-rate", "200"]


def run_sync():
    return subprocess.run(sync_command(), timeout=120, capture_output=True, text=True)


def logged_sessions():
    return json.loads(pathlib.Path("data/log.json").read_text())["sessions"]


# Each path in the folder, with a hash of its bytes if it's a file, or else False.
def snapshot(folder="data"):
    paths = pathlib.Path(folder).rglob("*")
    return {path: path.is_file() and hashlib.sha256(path.read_bytes()).digest() for path in paths}
