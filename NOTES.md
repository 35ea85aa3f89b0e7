# Notes

## Open questions
- **What is a segment list?** SPEC.md names no format. It's taken to be an HLS media playlist whose
  segments are dated by `EXT-X-PROGRAM-DATE-TIME`.
- **Do both servers date the same moment alike?** They have to. The bytes are opaque and the numbers
  differ, so the date is all that identifies a moment. A server with a wrong clock isn't noticed.
- **Do boundaries "agree" where one server lists nothing?** Here they do. Otherwise a main server
  that died on a boundary of its own would cost the rest of the game. Whatever lies between the last
  segment of one server and the first of the other is reported as a gap.
- **How long is the broadcast?** From the first moment that either server was seen to list, to the
  last. What slid off both lists before the command started isn't known, and isn't counted.
- **What if only one server marks a break?** It's a break.
- **Should a hole be filled even if the boundaries never agree?** Not here. It's reported as a gap,
  and the other server's segments are kept as spares, for an editor.

## Rules that must always hold
1. No moment of play appears twice or out of order.
2. The recording changes server only where the two agree on a boundary: never in the middle of a
   segment that either has listed.
3. Recorded time, omitted breaks and reported gaps add up to the broadcast's length, to the
   millisecond.
4. What the timeline calls recorded is on the disk, whole, and is the footage of that moment.
5. Play is never thrown away as a commercial, and a lost moment is never passed off as one.
6. Trouble at one server doesn't cost play that the other can supply within rule 2.

## Other rules
Lists
- Sequence numbers are ignored. Each list is polled every second, even after it has ended.
- A list with encryption, byte ranges, an initialization section or other playlists can't be read.
- No date is carried across a discontinuity. A segment there waits until its list dates it.
- A server's dates may drift by 100 ms between polls or neighbors. Two servers' boundaries agree if
  they're within 2 ms, and the first that was seen is used.
- A segment that overlaps a different, earlier one from the same server is ignored.

Breaks
- A break is marked by `EXT-X-CUE-OUT` or `EXT-X-CUE-OUT-CONT`. Other marks, such as
  `EXT-X-DATERANGE`, are ignored, so those commercials are recorded.
- It carries on through unmarked segments until the first of: either server's `EXT-X-CUE-IN`, its
  stated length plus half a second, five minutes if it states none, or a hole in the list.
- A segment that's partly play is recorded whole, and all of it counts as recorded time.

Fetching
- Between two agreed boundaries, the recording uses the server with more play saved, or the main one
  if they're level.
- A backup segment is held back for a quarter of its remaining life, and at most 15 s, unless the
  main list can't be read. It isn't fetched if the main server has by then made it needless.
- Each server has four downloads at once, and none starts while its list can't be read. A call is
  given up after 5 s of silence, a minute in all or 256 MiB.
- A segment that fails, or that the disk refuses, is tried every 2 s while it's listed. Once both
  lists have ended, that stops after a minute without progress.
- Segments and redirects have to stay at their list's scheme, host and port.
- A segment with no stated length is downloaded twice, and counts only if both copies match.
- A download doesn't count if the server's next list gives the same address to another moment.

Saving
- The reports and the catalog are saved about every 5 s, so a kill forgets at most the last few
  seconds' downloads. The next run fetches them again if they're still listed.
- Nothing in the folder is ever removed, and only one run can use it at a time.
- If only one list ends, the broadcast counts as ended once `--patience` has run out, provided that
  the other server listed nothing later.
