#!/usr/bin/env python3
# Records a short live broadcast over real sockets. The lists are redirected and compressed, the
# segments are large, the backup compresses them unasked, and the main server cuts one of them short.
import gzip
import sys
import time

sys.dont_write_bytecode = True
from stage import Handler, audit, date, footage, record

GAME_MS, SIZE = 9009, 4 << 20
CUES = {6006: "#EXT-X-CUE-OUT:3.003"}
began = time.monotonic()


def encoder(source, length, cut_short=None):
    class Encoder(Handler):
        def do_GET(self):
            if self.path == "/list.m3u8?key=1":
                return self.reply(b"", 302, [("Location", "/edge/list.m3u8")])
            if self.path == "/edge/list.m3u8":
                return self.reply(gzip.compress(self.listing()), 200, [("Content-Encoding", "gzip")])

            start = int(self.path.removeprefix("/edge/").removesuffix(".ts"))
            body = footage(source, start, length, SIZE)
            if source == "backup":
                return self.reply(gzip.compress(body), 200, [("Content-Encoding", "gzip")])

            self.close_connection = start == cut_short
            self.reply(body[:1000] if start == cut_short else body, claimed_size=SIZE)

        def listing(self):
            now = min(int((time.monotonic() - began) * 1000), GAME_MS)
            lines = ["#EXTM3U"]
            for start in range(0, now - length + 1, length):
                # The broken segment slides off at the end, or the program would keep trying it.
                if now == GAME_MS and cut_short is not None and start <= cut_short:
                    continue
                lines += [f"#EXT-X-PROGRAM-DATE-TIME:{date(start)}", CUES.get(start, "")]
                lines += [f"#EXTINF:{length / 1000},", f"{start}.ts"]
            return "\n".join(lines + ["#EXT-X-ENDLIST"] * (now == GAME_MS)).encode()

    return Encoder


assert record(encoder("main", 1001, cut_short=1001), encoder("backup", 3003), timeout=100) == 0
runs = audit(SIZE)
assert runs == [["backup", 0, 3003], ["main", 3003, 6006], ["break", 6006, 9009]], runs
