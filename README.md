# Unbroken Playoff Recording

Records a live HLS broadcast from a main and a backup server. It polls both lists, fetches the
segments that are nearest expiry first, omits marked commercial breaks, fills the main server's holes
from the backup, and accounts for every millisecond.

    stet release -o out/unbroken
    out/unbroken --main http://localhost:8001/live.m3u8 --backup http://localhost:8002/live.m3u8 --out game7

Each URL is a media playlist whose segments are dated by `EXT-X-PROGRAM-DATE-TIME`. The command runs
until both lists have ended, or until neither server has had anything new for `--patience` (10m by
default). Ctrl-C stops it with its reports up to date. After a stop or a crash, the same command
carries on. Give each game a folder of its own.

Both servers must share a clock. A segment's date is all that identifies its moment, and a server
whose clock is wrong isn't noticed.

| In the folder | What it is |
|-|-|
| `timeline.json` | Each recorded segment, break and gap, in order, with the totals |
| `gaps.txt` | The totals, and each gap with its cause and any spare footage of it |
| `recording.m3u8` | The recording, for a player |
| `segments/` | The segments, byte for byte. Any that the timeline doesn't name aren't part of the recording |
| `catalog.json` | What the next run needs to carry on |

It exits with 0 if the broadcast ended with no gaps, 1 if there are gaps or its end wasn't seen, 2 if
it couldn't start, and 3 if the final reports couldn't be saved.

## What's proved
Whatever segments have been noted from the two lists, the timeline that's made from them keeps these
rules:
- Its entries run from the first noted moment to the last, each starting just where the one before
  ends. So no moment is in it twice or out of order.
- Recorded time, breaks and gaps add up to that length exactly.
- Each recorded entry is one whole segment that's noted as saved from that server.
- Wherever the recording changes server, there's a moment between the two segments that's inside no
  noted segment of either server.
- Each moment that's called a break is in a noted segment that has neither server's `CUE-IN` strictly
  inside it, and that ends at most half a second after the end that its own server last stated for
  that break. Marks with no length don't move that end, unless they start at or after it.

## What's only tested
- Reading the lists and their marks, and dating their segments.
- The rest of finding the breaks: that each begins at a mark, that marked commercials are omitted,
  and where a break stops at a hole, after a `CUE-IN`, or if its own server states no length.
- That no allowed recording from the saved segments has more play. It's compared with a slow model.
- What's fetched and when, that a saved file has the right moment's bytes, and writing the timeline
  to its files. The whole command runs against fake servers that stall, fail and restart, with kills,
  power cuts and full disks. The built program records a live broadcast and a five-hour game.

It's checked at run time that the command reaches only the two servers and its own folder.
