#!/usr/bin/env python3
# Records a window of a channel that never ends, by this machine's own clock. The command starts
# before the servers come on, by more than its patience.
import datetime
import os
import sys
import time

sys.dont_write_bytecode = True
import stage
from stage import Handler, audit, date, footage, record, run

LENGTH = 1000
on_air = int(time.time()) + 12
stage.TIP_OFF = datetime.datetime.fromtimestamp(on_air, datetime.timezone.utc)
asked_for = set()


def encoder(source):
    class Encoder(Handler):
        def do_GET(self):
            if not self.path.startswith("/list"):
                start = int(self.path[1:-3])
                asked_for.add(start)
                return self.reply(footage(source, start, LENGTH))

            starts = range(0, int((time.time() - on_air) * 1000) - LENGTH + 1, LENGTH)
            lines = ["#EXTM3U", f"#EXT-X-PROGRAM-DATE-TIME:{date(0)}"]
            lines += [f"#EXTINF:{LENGTH / 1000},\n{start}.ts" for start in starts]
            self.reply("\n".join(lines).encode(), 200 if starts else 404)

    return Encoder


assert run(100, ["--from", "2026-05-01T20:00:00"]) == 2 and not os.path.exists("game")

options = ["--from", date(1500), "--until", date(4500), "--patience", "10s"]
assert record(encoder("main"), encoder("backup"), 100, options) == 0
assert audit(start=1000) == [["main", 1000, 5000]]
assert asked_for == {1000, 2000, 3000, 4000}, asked_for
