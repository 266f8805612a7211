# Stands in for both tracker services, so that README.md's example needs no account. It takes any
# token, and stops by itself once it has had no request for ten minutes.
#   python3 example/services.py PORT
import datetime
import http.server
import json
import sys
import urllib.parse


def workout(name, start, minutes, seconds_apart, bpm):
    def time(second):
        return (datetime.datetime.fromisoformat(start) + datetime.timedelta(seconds=second)).isoformat() + "Z"

    readings = [{"time": time(second), "bpm": bpm} for second in range(0, minutes * 60, seconds_apart)]
    return {"id": name, "start": time(0), "end": time(minutes * 60), "heart_rate": readings}


WORKOUTS = {
    "/watch/workouts": [workout("run", "2027-01-05T07:00", 45, 5, 130), workout("walk", "2027-01-06T18:00", 30, 5, 100)],
    "/strap/workouts": [workout("gym", "2027-01-05T07:30", 40, 1, 165)],
}


# A cursor is the number of workouts that have been sent.
class Request(http.server.BaseHTTPRequestHandler):
    def do_GET(self):
        url = urllib.parse.urlparse(self.path)
        if url.path not in WORKOUTS:
            return self.send_error(404)
        workouts = WORKOUTS[url.path]
        sent = int(urllib.parse.parse_qs(url.query).get("cursor", ["0"])[0])
        body = json.dumps({"workouts": workouts[sent:], "next_cursor": str(len(workouts)), "has_more": False}).encode()
        self.send_response(200)
        self.send_header("Content-Length", str(len(body)))
        self.end_headers()
        self.wfile.write(body)

    def log_message(self, *_):
        pass


class Server(http.server.HTTPServer):
    timeout = 600

    def handle_timeout(self):
        sys.exit()


server = Server(("127.0.0.1", int(sys.argv[1])), Request)
while True:
    server.handle_request()
