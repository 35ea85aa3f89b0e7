#!/usr/bin/env python3
# Records the game in example/, and checks that README.md shows what comes of it.
import functools
import http.server
import os
import pathlib
import subprocess
import textwrap
import threading

project = pathlib.Path(__file__).resolve().parent.parent
port = int(os.environ["PORT"])
handler = functools.partial(http.server.SimpleHTTPRequestHandler, directory=project / "example")
server = http.server.ThreadingHTTPServer(("127.0.0.1", port), handler)
threading.Thread(target=server.serve_forever, daemon=True).start()

command = [os.environ["PROGRAM"], "--out", "game"]
for name in ["main", "backup"]:
    command += [f"--{name}", f"http://127.0.0.1:{port}/{name}/live.m3u8"]
run = subprocess.run(command, capture_output=True, text=True, timeout=100)
assert run.returncode == 1 and run.stderr == "", run

readme = (project / "README.md").read_text()
last_gap = pathlib.Path("game/gaps.txt").read_text().splitlines(keepends=True)[-1]
for shown in [run.stdout, last_gap]:
    assert f"\n\n{textwrap.indent(shown, '    ')}\n" in readme, shown
