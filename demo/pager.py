"""A small paging server to try the command against. The script in test/ uses it too.

`python3 demo/pager.py PORT FILE` serves a team of five for ten minutes, and writes some sample leave to FILE.
"""
import datetime
import http.server
import json
import sys
import threading
import time


def serve(port, schedule, after_write=lambda: None):
    """Serves `schedule`, which is the body of GET /schedule, in the background."""

    class Handler(http.server.BaseHTTPRequestHandler):
        def do_GET(self):
            self.reply(200, schedule)

        def write(self):
            body = self.rfile.read(int(self.headers.get("Content-Length", 0)))
            if self.headers["If-Match"] != f'"{schedule["version"]}"':
                return self.reply(412, {})

            overrides = schedule["overrides"]
            if self.command == "POST":
                id = f"o{schedule['version']}"
                overrides.append({**json.loads(body), "id": id})
            else:
                id = self.path.removeprefix("/overrides/")
                at = next((at for at, each in enumerate(overrides) if each["id"] == id), None)
                if at is None:
                    return self.reply(404, {})
                overrides[at : at + 1] = [{**json.loads(body), "id": id}] if self.command == "PUT" else []

            schedule["version"] += 1
            after_write()
            self.reply(200, {"id": id, "version": schedule["version"]})

        do_POST = do_PUT = do_DELETE = write

        def reply(self, status, value):
            body = json.dumps(value).encode()
            self.send_response(status)
            self.send_header("Content-Length", str(len(body)))
            self.end_headers()
            self.wfile.write(body)

        def log_message(self, *_):
            pass

    server = http.server.HTTPServer(("127.0.0.1", port), Handler)
    threading.Thread(target=server.serve_forever, daemon=True).start()
    return server


def rotations(start, shift_minutes, people):
    """Returns a schedule with no overrides, whose backup is two turns ahead of its primary."""
    return {
        "version": 1,
        "time_zone": "UTC",
        "primary": {"start": start, "shift_minutes": shift_minutes, "people": people},
        "backup": {"start": start, "shift_minutes": shift_minutes, "people": people[2:] + people[:2]},
        "overrides": [],
    }


if __name__ == "__main__":
    today = datetime.date.today()
    day = lambda n: today + datetime.timedelta(days=n - today.weekday())  # Day 0 is this week's Monday.
    serve(int(sys.argv[1]), rotations(f"{day(0)}T09:00:00Z", 7 * 24 * 60, ["ann", "bob", "cat", "dan", "eve"]))
    with open(sys.argv[2], "w") as file:
        file.write("person,first_day,last_day,status\n")
        file.write(f"bob,{day(9)},{day(11)},approved\neve,{day(15)},{day(16)},approved\n")
    time.sleep(600)
