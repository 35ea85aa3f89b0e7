# Reviews

## 2027-01-08, at eea8862
I read the code and its claims, and ran the built program against local servers, comparing each
recorded file with its moment's footage. Times are in seconds from 2026-05-02T00:00:00Z, and segments
last 6.

These went as README.md and NOTES.md say: a live game with 6 s and 4 s segments, 404s, outages, a
second run and a kill, then reported with its breaks, without them and trimmed; downloads that drip,
stall or are cut short; Ctrl-C during one; `nohup`; odd addresses, dates and windows; a linked folder;
a catalog that's cut short; and one with a week of segments. I didn't try HTTPS or a real full disk.

### Bugs
Both need an unusual moment at one server. Both put the wrong bytes in the recording, with exit 0 and
no warning, though the backup has the right ones.

**1. A reused address is missed if its later segment has no date yet, so play appears twice.**
The main server has restarted its numbering, and dates only the top of its list. `0.ts` now holds the
footage of 18 to 24:

    #EXTM3U
    #EXT-X-PROGRAM-DATE-TIME:2026-05-02T00:00:00Z
    #EXTINF:6,
    0.ts
    #EXTINF:6,
    1.ts
    #EXTINF:6,
    2.ts
    #EXT-X-DISCONTINUITY
    #EXTINF:6,
    0.ts

The backup lists and serves 0 to 24, and has ended. Run with a new folder and `--patience 3s`.
- Right: 0 to 6 comes from the backup, as it does if the last segment is given a date. NOTES.md says
  that an address that one list gives to several moments is fetched only for the last. See also its
  rules 1 and 4. README.md's limit doesn't cover this, since every list comes and has the address,
  spelled the same.
- Seen: 0 to 6 is recorded from the main server, and its file has the footage of 18 to 24, which is
  recorded again in its own place. It's the same if the lists slide on and end, with no `--patience`.

**2. A list that's cut short in its last address has some other page recorded as that segment.**
Both servers have 0 to 30, and the main one's addresses are `/live/0.ts` to `/live/24.ts`. For the
first 1.5 s, its list comes with `Connection: close` and no length, and the connection drops just
after the first `/` of `/live/24.ts`. After that the list is whole, and has ended. `/` is a welcome
page, with status 200.
- Right: 24 to 30 has its own footage (rule 4). Both servers serve it, and every whole list gives its
  true address. A segment that's cut short in this way isn't trusted.
- Seen: the file for 24 to 30 is `<html>Welcome</html>`, and `/live/24.ts` never replaces it.
- With addresses such as `seg?n=131`, cut to `seg?n=13`, on a server that still has that one, its old
  footage is recorded as moment 131. That's play out of order.

### For the owner to decide
I saw each of these. They follow README.md or NOTES.md, or look deliberate, but could hurt.

Play is lost, with exit 0:
- A break's stated length has no limit. `CUE-OUT:2700000` at 12 (30 s, in 90 kHz ticks) with no
  `CUE-IN` omitted all the rest, 12 to 600. That play isn't fetched, so it can't be got back.
- With `CUE-OUT:120` at 12, and `CUE-IN` and then `CUE-OUT:0` at 30, all of 12 to 132 is omitted.
- If the backup has a `CUE-IN` at 24 while the main server marks on to 48, 24 to 48 is omitted.
- Once one server has ended its list and stays that way, the other's next encoder restart ends the
  run, however much later it comes, unless `--until` is given.
- An undated segment before a discontinuity, at the start of the first list, isn't counted or warned of.

The wrong bytes are recorded, with exit 0:
- A segment that redirects to an error page on the same server has that page recorded.
- An address is reused and the next list never comes, or one list spells its two uses with different
  tokens. The earlier moment gets the later footage.
- A backup whose dates are 30 s ahead has the last 30 s recorded twice.
- A saved file that has been emptied still counts, even while it's still listed.
- An old folder's one-hour segment still counts as an hour that's recorded.

Play is lost or spoiled, but it's reported:
- One run while `segments/` is moved away turns the whole game into a gap, and putting it back doesn't
  help. It can't be moved to another disk and linked, either: that run is refused.
- Ctrl-C just after some downloads leaves them as a gap with "no copy was saved", though the files are
  there. If the servers then go, that's for good.
- One bad length, such as `EXTINF:-0.04`, makes its whole list unreadable. In both servers' last lists,
  it cost the 42 s of good play after it, which the reports don't count. NOTES.md doesn't give this rule.
- With 6.006 listed as 6, and the servers' lists dated from different segments, they never agreed on a
  boundary, so the backup didn't fill the main server's hole.
- Without a window, anything else that's listed joins the game, with a gap between: yesterday's list
  on the backup, one segment dated in the year 1, or the next programme when README.md's
  `--patience 1s` run is made later. `--from` and `--until` trim it off.

Commercials:
- A 20 ms hole at a discontinuity, between a `CUE-OUT:30` and its `CUE-IN`, is a gap (exit 1), and the
  rest of the break is recorded as play. This is NOTES.md's open question, but its rule on drift
  doesn't say that so short a hole counts at a discontinuity.
- A break that's one 90 s segment is a gap, in spite of rule 12.
- With `--keep-breaks`, a spot on another host is missing with exit 0. So is the first airing of one
  whose address repeats, and that has no warning.
