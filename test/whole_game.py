#!/usr/bin/env python3
# Records a five-hour game, all listed at once: 9,000 segments on the main server and 6,000 on the
# backup. Every ten minutes has a break, a hole that the backup fills, and one that it can't. It's
# then trimmed, widened again, and run with and without its commercials.
import sys

sys.dont_write_bytecode = True
from stage import Handler, audit, date, footage, record, run

GAME_MS, PERIOD = 5 * 3_600_000, 600_000
CUES = {480_000: "#EXT-X-CUE-OUT:120"}


def encoder(source, length, is_missing):
    lines = ["#EXTM3U", f"#EXT-X-PROGRAM-DATE-TIME:{date(0)}"]
    for start in range(0, GAME_MS, length):
        lines += [CUES.get(start % PERIOD, ""), "#EXT-X-GAP" * is_missing(start % PERIOD)]
        lines += [f"#EXTINF:{length / 1000},", f"{start}.ts"]
    listing = "\n".join(lines + ["#EXT-X-ENDLIST"]).encode()

    class Encoder(Handler):
        def do_GET(self):
            if self.path.startswith("/list"):
                return self.reply(listing)
            self.reply(footage(source, int(self.path[1:-3]), length))

    return Encoder


def both_lack(at):
    return 120_000 <= at < 126_000 or 540_000 <= at < 546_000


def repeated(pattern):
    return [
        [label, base + start * 1000, base + end * 1000]
        for base in range(0, GAME_MS, PERIOD)
        for label, start, end in pattern
    ]


main = encoder("main", 2000, lambda at: at in (62_000, 512_000) or both_lack(at))
backup = encoder("backup", 3000, both_lack)
assert record(main, backup, timeout=300) == 1

pattern = [("main", 0, 60), ("backup", 60, 66), ("main", 66, 120), ("gap", 120, 126)]
whole = repeated(pattern + [("main", 126, 480), ("break", 480, 600)])
assert audit() == whole

# The window opens in the first break, and closes in the middle of a segment.
assert run(300, ["--from", date(500_500), "--until", date(GAME_MS - PERIOD + 31_000)]) == 1
last = ["main", GAME_MS - PERIOD, GAME_MS - PERIOD + 32_000]
assert audit(start=500_500) == [["break", 500_500, PERIOD]] + whole[6:-6] + [last]

assert run(300) == 1
assert audit() == whole

# Each break has the same two kinds of hole. Its end runs on into the next period's play.
pattern += [("main", 126, 510), ("backup", 510, 516), ("main", 516, 540), ("break", 540, 546)]
as_aired = repeated(pattern)
for entry in as_aired[len(pattern) :: len(pattern)]:
    entry[1] -= 54_000
as_aired.append(["main", GAME_MS - 54_000, GAME_MS])

for options, expected in [(["--keep-breaks"], as_aired), ([], whole), (["--keep-breaks"], as_aired)]:
    assert run(300, options) == 1
    assert audit() == expected
