# Reviews

Since these were written, bugs 1 and 2 of each review have been fixed. So have two of the things for
the owner to decide: a break's length with no limit, and a segment that's dated in the year 1.

## 2027-01-08, at eea8862
I read the code and its claims, and ran the built program against local servers, comparing each
recorded file with its moment's footage. Times are in seconds from 2026-05-02T00:00:00Z, and segments
last 6.

These went as README.md and NOTES.md say: a live game with 6 s and 4 s segments, 404s, outages, a
second run and a kill, then reported with its breaks, without them and trimmed; downloads that drip,
stall or are cut short; Ctrl-C during one; `nohup`; odd addresses, dates and windows; a linked folder;
a catalog that's cut short; and one with a week of segments. I didn't try HTTPS or a real full disk.

### Bugs
Both need an unusual moment at one server. Both put the wrong bytes in the recording, with exit 0 and
no warning, though the backup has the right ones.

**1. A reused address is missed if its later segment has no date yet, so play appears twice.**
The main server has restarted its numbering, and dates only the top of its list. `0.ts` now holds the
footage of 18 to 24:

    #EXTM3U
    #EXT-X-PROGRAM-DATE-TIME:2026-05-02T00:00:00Z
    #EXTINF:6,
    0.ts
    #EXTINF:6,
    1.ts
    #EXTINF:6,
    2.ts
    #EXT-X-DISCONTINUITY
    #EXTINF:6,
    0.ts

The backup lists and serves 0 to 24, and has ended. Run with a new folder and `--patience 3s`.
- Right: 0 to 6 comes from the backup, as it does if the last segment is given a date. NOTES.md says
  that an address that one list gives to several moments is fetched only for the last. See also its
  rules 1 and 4. README.md's limit doesn't cover this, since every list comes and has the address,
  spelled the same.
- Seen: 0 to 6 is recorded from the main server, and its file has the footage of 18 to 24, which is
  recorded again in its own place. It's the same if the lists slide on and end, with no `--patience`.

**2. A list that's cut short in its last address has some other page recorded as that segment.**
Both servers have 0 to 30, and the main one's addresses are `/live/0.ts` to `/live/24.ts`. For the
first 1.5 s, its list comes with `Connection: close` and no length, and the connection drops just
after the first `/` of `/live/24.ts`. After that the list is whole, and has ended. `/` is a welcome
page, with status 200.
- Right: 24 to 30 has its own footage (rule 4). Both servers serve it, and every whole list gives its
  true address. A segment that's cut short in this way isn't trusted.
- Seen: the file for 24 to 30 is `<html>Welcome</html>`, and `/live/24.ts` never replaces it.
- With addresses such as `seg?n=131`, cut to `seg?n=13`, on a server that still has that one, its old
  footage is recorded as moment 131. That's play out of order.

### For the owner to decide
I saw each of these. They follow README.md or NOTES.md, or look deliberate, but could hurt.

Play is lost, with exit 0:
- A break's stated length has no limit. `CUE-OUT:2700000` at 12 (30 s, in 90 kHz ticks) with no
  `CUE-IN` omitted all the rest, 12 to 600. That play isn't fetched, so it can't be got back.
- With `CUE-OUT:120` at 12, and `CUE-IN` and then `CUE-OUT:0` at 30, all of 12 to 132 is omitted.
- If the backup has a `CUE-IN` at 24 while the main server marks on to 48, 24 to 48 is omitted.
- Once one server has ended its list and stays that way, the other's next encoder restart ends the
  run, however much later it comes, unless `--until` is given.
- An undated segment before a discontinuity, at the start of the first list, isn't counted or warned of.

The wrong bytes are recorded, with exit 0:
- A segment that redirects to an error page on the same server has that page recorded.
- An address is reused and the next list never comes, or one list spells its two uses with different
  tokens. The earlier moment gets the later footage.
- A backup whose dates are 30 s ahead has the last 30 s recorded twice.
- A saved file that has been emptied still counts, even while it's still listed.
- An old folder's one-hour segment still counts as an hour that's recorded.

Play is lost or spoiled, but it's reported:
- One run while `segments/` is moved away turns the whole game into a gap, and putting it back doesn't
  help. It can't be moved to another disk and linked, either: that run is refused.
- Ctrl-C just after some downloads leaves them as a gap with "no copy was saved", though the files are
  there. If the servers then go, that's for good.
- One bad length, such as `EXTINF:-0.04`, makes its whole list unreadable. In both servers' last lists,
  it cost the 42 s of good play after it, which the reports don't count. NOTES.md doesn't give this rule.
- With 6.006 listed as 6, and the servers' lists dated from different segments, they never agreed on a
  boundary, so the backup didn't fill the main server's hole.
- Without a window, anything else that's listed joins the game, with a gap between: yesterday's list
  on the backup, one segment dated in the year 1, or the next programme when README.md's
  `--patience 1s` run is made later. `--from` and `--until` trim it off.

Commercials:
- A 20 ms hole at a discontinuity, between a `CUE-OUT:30` and its `CUE-IN`, is a gap (exit 1), and the
  rest of the break is recorded as play. This is NOTES.md's open question, but its rule on drift
  doesn't say that so short a hole counts at a discontinuity.
- A break that's one 90 s segment is a gap, in spite of rule 12.
- With `--keep-breaks`, a spot on another host is missing with exit 0. So is the first airing of one
  whose address repeats, and that has no warning.

## 2027-01-08, at d9142ec
A second review of the same code, which looked where the first didn't. So the two bugs above still
stand. I used the built program and local servers, and times are as above.

These went as README.md and NOTES.md say: HTTPS with a good, an untrusted and a misnamed certificate;
IPv6; signed addresses; a redirect to the other server; chunked and gzip bodies, whole and cut short; a
600 MiB body; one server given as both; one game's folder inside another's; a log that can't be written;
a catalog that the disk refuses, by a limit on file size; and five-hour lists of 1 s and 2 s segments,
with nearly all of the main server's expired. I didn't try a real full disk, or a machine that sleeps.

### Bugs
**1. The backup's last play before a long break isn't fetched, so a later hole can't be filled.**
Both servers list the last minute, live, from 63 until they end at 210. The backup's boundaries are all
20 ms later than the main server's, and it publishes 2 s sooner. Each has `CUE-OUT:90` on its segment
at 90, and `CUE-IN` on its segment at 180. The only fault is that the main server answers 404 for 186
to 192. Run from the start, with `--from` at 66 and `--until` at 204.
- Right: all the play comes from the backup, with no change of server, and exit 0. The backup served
  everything, so this is rule 7. That's also what happens with `--keep-breaks`, with no break, with a
  30 s break, or if the two publish together. So NOTES.md's line on boundaries that never agree doesn't
  explain it.
- Seen: the backup is never asked for 84.02 to 90.02, which expires during the break. 84.02 to 90 is a
  `boundaries_differ` gap, with exit 1, though both servers had that play. The main server's copy is a
  spare.
- There's a gap too without a window, or with boundaries 3 s apart and a 5 s lead. With a 1 s lead, two
  segments were passed over, and the gap was 186 to 192, of which no copy was saved at all.

**2. A run that's paused for longer than `--patience` quits as it resumes, and blames the servers.**
Both servers are live and healthy throughout. Run with `--from` at 0, `--until` at 720 and the default
patience. Stop the process at 20 (SIGSTOP, much as Ctrl-Z does), and continue it 605 s later.
- Right: it reports what expired as a gap, and records from about 564 to 720. README.md says that it
  runs until neither server has had anything new for `--patience`, and both had a new segment every 6 s.
- Seen: it exits within 10 ms, with 1, and says "The servers went silent without ending the broadcast".
  All of 18 to 720 is a gap, so the rest of the game is lost unless someone runs it again.
- It's the same with `--patience 30s`, no window and a 35 s pause, when nothing had even expired.

**3. An old list that had ended makes a recording that was cut off look complete.**
Both servers list and serve 0 to 60, and haven't ended. Then the backup answers 503 for good, and the
main server goes back to a list of 0 to 30 with `EXT-X-ENDLIST`, as a cache might that kept one from an
encoder restart. Run with `--patience 6s`.
- Right: "The servers went silent", and exit 1, as when both answer 503. By NOTES.md, that list ends at
  30, and it's the broadcast's end only if neither server has listed anything later.
- Seen: "The broadcast ended.", 0 to 60 with no gaps, and exit 0.

**4. Over HTTPS, a reply with no stated length is always refused if the server just closes.**
The server sends whole segments with `Connection: close` and no length, and closes without TLS's
`close_notify`, as Python's own server does. curl takes them without complaint. The backup is down.
- Right: they're recorded. NOTES.md says that such a segment is downloaded twice, and counts if the
  copies match. It does over HTTP, or with `close_notify`.
- Seen: every try fails, and the whole game is a gap, with exit 1. A list that's sent that way can't be
  read. The warning says to "set Request.allow_close_delimited", which a user can't do.

**5. A discontinuity is lost unless it's in the first list that dates its segment.**
A list has 0 to 18. Two seconds later it also has `EXT-X-DISCONTINUITY` before 12, and has ended.
- Right: recording.m3u8 has one at 12. NOTES.md says "wherever the server's own list had one".
- Seen: it has none, with exit 0, so a player isn't warned.
- It's the same if the tag comes first, on a segment with no date yet, and has become
  `EXT-X-DISCONTINUITY-SEQUENCE:1` by the time that segment is dated, at the top of the list.

### For the owner to decide
I saw each of these too.
- If saved files are removed during a run, or the folder is replaced by one with an empty `segments/`,
  the run still calls that time recorded, with exit 0 and no warning. They were still listed, so it
  could have fetched them again. Only the start of a run looks for them.
- A segment that's sent with `Content-Encoding: deflate`, `br` or `gzip, gzip`, unasked, is saved still
  compressed and counts as recorded, with exit 0. A single `gzip` is undone.
- A `CUE-IN` after a list's last segment, just before `EXT-X-ENDLIST`, is dropped. So the unmarked part
  of a final break with no length is recorded as play.
- A server that needs a cookie from its list, or that redirects from `http` to `https`, can't be
  recorded. The warnings say only "answered 403" and "answered 301".
- `--main http://HOST//live.m3u8` is accepted, but never called: "it isn't on this server". A URL with
  `user:password@`, a `#` or `/../` is refused as one that "isn't an http or https URL".
- An untrusted certificate adds a line to the log at every poll, where other trouble is told once.
- Standard output that can't be written, as on a full disk, gives exit 101, which README.md
  doesn't list. The reports are saved.
