# What the scripts share: local servers, and a check of the recording that the built program leaves.
import contextlib
import datetime
import http.server
import json
import os
import subprocess
import threading

TIP_OFF = datetime.datetime(2027, 4, 20, 1, 0, tzinfo=datetime.timezone.utc)


def date(ms):
    return (TIP_OFF + datetime.timedelta(milliseconds=ms)).isoformat(timespec="milliseconds")


def footage(source, start, length, size=0):
    return f"{length} ms from {start}, by {source}\n".encode().ljust(size, b"\xff")


class Handler(http.server.BaseHTTPRequestHandler):
    protocol_version = "HTTP/1.1"
    disable_nagle_algorithm = True

    def reply(self, body, status=200, headers=(), claimed_size=None):
        self.send_response(status)
        self.send_header("Content-Length", str(claimed_size or len(body)))
        for name, value in headers:
            self.send_header(name, value)
        self.end_headers()
        with contextlib.suppress(ConnectionError):
            self.wfile.write(body)

    def log_message(self, *_):
        pass


def record(main_handler, backup_handler, timeout, options=()):
    """Runs the program against two servers, and returns its exit code."""
    for offset, handler in enumerate([main_handler, backup_handler]):
        port = int(os.environ["PORT"]) + offset
        server = http.server.ThreadingHTTPServer(("127.0.0.1", port), handler)
        threading.Thread(target=server.serve_forever, daemon=True).start()
    return run(timeout, options)


def run(timeout, options=()):
    """Runs the program against the servers that `record` started, and returns its exit code."""
    command = [os.environ["PROGRAM"], "--out", "game", *options]
    for offset, name in enumerate(["main", "backup"]):
        port = int(os.environ["PORT"]) + offset
        command += [f"--{name}", f"http://127.0.0.1:{port}/list.m3u8?key=1"]
    return subprocess.run(command, timeout=timeout).returncode


def audit(size=0, start=0):
    """Checks the timeline against the files, and returns its runs as [label, start, end]."""
    with open("game/timeline.json") as file:
        timeline = json.load(file)

    runs, reached, totals = [], start, {"recorded": 0, "break": 0, "gap": 0}
    for entry in timeline["entries"]:
        assert entry["start"] == date(reached).replace("+00:00", "Z"), entry
        length = entry["duration_ms"]
        if entry["kind"] == "recorded":
            with open(f"game/{entry['file']}", "rb") as file:
                assert file.read() == footage(entry["source"], reached, length, size), entry

        label = entry.get("source") or entry["kind"]
        if not runs or runs[-1][0] != label:
            runs.append([label, reached, reached])
        reached += length
        runs[-1][2] = reached
        totals[entry["kind"]] += length

    assert list(totals.values()) == [timeline[f"{k}_ms"] for k in ("recorded", "omitted", "gap")]
    assert reached - start == timeline["broadcast_ms"]
    return runs
