# Notes

## Open questions
- **Should a commercial that has begun be stopped as soon as any play is listed?** Here it's stopped
  only when play needs its place, since otherwise a link with room to spare might never finish a
  backlog of commercials. Until then it shares the link. So if that's too slow for the game itself,
  play can fall a segment or two further behind than without `--keep-breaks`, and expire sooner.

## Rules that must always hold
1. No moment of play appears twice or out of order.
2. The recording changes server only where the two agree on a boundary: never in the middle of a
   segment that either has listed, unless that one is ignored.
3. Recorded time, omitted breaks and reported gaps add up to the broadcast's length, to the
   millisecond.
4. What the timeline calls recorded is on the disk, whole, and is the footage of that moment, within
   the limits that README.md gives.
5. Play is never thrown away as a commercial: no moment is omitted past the end that its break's
   marks give, apart from the half second allowed.
6. Play that was lost is reported as a gap, never as a break.
7. Trouble at one server doesn't cost play that the other can supply within rule 2.
8. Unmarked time is never omitted unless its server has given the break an end, by a length or a
   `CUE-IN`.
9. Play in the window that a server was seen to list and date is recorded, or is reported as a gap.
10. When a run ends by itself, every moment of the window is recorded, a break or a reported gap, and
    nothing wholly outside it is in the recording.
11. Narrowing the window and widening it again loses nothing.
12. A missing commercial is never reported as a gap. But time that neither server listed is a gap,
    even within a break's stated length, since it may have hidden the return to play.
13. Running without `--keep-breaks` and then with it again loses nothing.
14. No one mark omits more than ten minutes and half a second.
15. An address that's cut off, or that its list gives again later, never puts other bytes in the
    recording.
16. Commercials never keep play waiting until it expires.

## Other rules
The window
- Without `--from`, it starts at the first moment that either server was seen to list, so what slid
  off both lists before the command started isn't counted. Without `--until`, it ends at the last.
- A time is RFC 3339, and is rounded to the nearest millisecond, as the lists' dates are. An invalid
  one, or an `--until` that isn't later than `--from`, is refused before the folder is touched.
- A segment with no play inside the window isn't fetched or recorded, unless it has break time there
  and `--keep-breaks` is given. It's still noted, its marks still count, and it's still warned of if
  it's ignored.
- Breaks and gaps are cut at the window's edges. Time in it that neither server listed is a
  `not_listed` gap.
- Until a run ends by itself, its reports stop at the last moment listed in the window, even if
  something after the window has been listed. An ignored segment's time counts as listed.
- If that leaves no time at all, no reports are written, any earlier ones stay as they are, and the
  run ends as when neither server lists a segment. Whatever was listed is still saved in the catalog.

Lists
- Sequence numbers are ignored. Each list is polled every second, even after it has ended.
- A list with encryption, byte ranges, an initialization section or other playlists can't be read.
- If a list comes with no stated length, and stops in an address with no line ending, that segment is
  noted but isn't fetched until a list gives its address whole. Such a list hasn't ended, and isn't
  finished unless that segment starts at or after `--until`.
- No date is carried across a discontinuity, or across a segment that's listed as longer than 60
  seconds. A segment there waits until its list dates it, and until then isn't counted or warned of.
- A date outside the years 2000 to 2090, in UTC, counts as no date, so its segment is dated from a
  neighbor or waits in the same way. That goes by the segment's start, even one that's carried. A list
  whose only dates are such can still be read, and has no segments. Each run warns once per server,
  giving the first such date.
- A server's dates may drift by 100 ms from where a segment, or its neighbor, was first noted. Two
  servers' boundaries agree if they're within 2 ms, and the first that was seen is used.
- Drift is taken for an error in the dates. If it's real, up to 200 ms of footage can appear twice at
  a join, or be missing there with no gap reported.
- Where one server lists nothing, any boundary of the other counts as agreed. Whatever lies between
  the last segment of one and the first of the other is a gap.
- A segment is ignored if it's listed as longer than 60 seconds, or if it overlaps a different,
  earlier one from the same server. The rest of its list is used.
- An ignored segment's listed time counts as broadcast, up to its first 60 seconds. Any of that which
  no other segment covers is a `not_listed` gap, in later runs too. It doesn't stop the other server
  from filling that time. So one that's too long, in the last minute, leaves a gap after the real end.
- Each run warns once of each ignored segment, with its server, its date and the reason. That includes
  those that earlier runs saw. One that's listed again within 100 ms is the same one.

Breaks
- A break is marked by `EXT-X-CUE-OUT` or `EXT-X-CUE-OUT-CONT`. Other marks, such as
  `EXT-X-DATERANGE`, are ignored, so those commercials are recorded. What only one server marks is
  a break.
- It carries on through unmarked segments until the first of: either server's `EXT-X-CUE-IN`, its
  stated length plus half a second, five minutes from its first mark if it states none, or a hole in
  the list.
- Until its own server states a length, its unmarked segments are omitted only if that server's next
  mark is an `EXT-X-CUE-IN`, with no hole before it, at most five minutes after the mark before them.
  They're fetched like any play until that's seen. A length that comes later doesn't reach back.
- A segment that's partly play is recorded whole, and all of it counts as recorded time. So a marked
  segment isn't a break if it ends more than half a second after the stated end, or if either
  server's `EXT-X-CUE-IN` falls strictly inside it.
- An end that one server states holds for the other's breaks too, unless a `CUE-IN` or a new length
  from the same server comes before it. No segment is omitted on its own server's word if it ends
  more than half a second after the first such end that's later than its latest mark. So a server
  that marks the break again, at or after that end, is believed from there on.
- A mark that states a length sets the break's end afresh.
- A mark that leaves more than ten minutes of its break is doubted, in an existing folder too. A
  moment is omitted only if it's a break both with all such lengths and without any of them.
- A mark that states none belongs to a running break if its segment starts before the stated end,
  even after a hole, and doesn't lengthen it. At or after that end, it begins a new break. That's so
  even if the other server has returned to play.
- If a segment is ignored, or has no length or date, its `EXT-X-CUE-IN` passes to the next segment,
  unless that has a mark of its own. One with no length passes on its break marks too, if the next
  starts at the same moment.
- If polls mark one segment differently, the mark that ends the break soonest stands.
- An `EXT-X-CUE-IN` that's followed by a break mark on the same segment counts only as that mark.
- With `--keep-breaks`, the marks are read in the same way, but a break's segments are fetched after
  any play, and are retried, given up and recorded like it. Only the break time that isn't recorded
  is reported as a break, and it has no cause or spares.

Fetching
- Between two agreed boundaries, the recording uses the server with more of the window's play saved.
  If they're level, with `--keep-breaks` it uses the one with more of the window's break time saved.
  Otherwise it uses the main one. So no play is given up for a commercial (rule 7).
- If the boundaries never agree, a hole stays a gap, and the other server's segments are kept as
  spares, for an editor.
- A backup segment is held back for a quarter of the time that it's sure to have to spare, and at
  most 15 s, unless the main list can't be read. So a list's first segment isn't held at all. It
  isn't fetched if the main server has by then made it needless, as far as an agreed boundary that
  both lists have reached.
- Each server has four downloads at once, and none starts while its list can't be read. A call is
  given up after 5 s of silence, a minute in all or 256 MiB.
- A commercial's download doesn't start while any play from that server is being fetched, or could
  be. A segment that's partly play in the window counts as play.
- If play finds all four downloads busy, the commercial that expires last is stopped, with no warning,
  and starts again in its turn. That goes for a segment that's found to be a commercial on the way.
- A segment that fails, or that the disk refuses, is tried every 2 s while it's listed. Once both
  lists are finished, that stops after a minute without progress.
- From a server's failed download until its next good one, its segments take turns, and don't go by
  expiry: first those that haven't been tried, and then the one that failed longest ago. Play still
  comes before any commercial.
- Segments and redirects have to stay at their list's scheme, host and port.
- A segment with no stated length is downloaded twice, and counts only if both copies match.
- A download doesn't count if the server's next list gives the same address to another moment, or to
  a segment with no date or length. So it isn't in the reports or the catalog until that list has
  come or has failed, and Ctrl-C may leave the downloads since the last list for the next run to
  fetch again.
- If one list gives an address to several segments, it's fetched only for the last in the list,
  whatever their dates, and not at all if that one has no date or length, or is an `EXT-X-GAP`. That
  goes for a repeated slate too. Any earlier one that isn't saved comes from the other server, or is
  a gap.

Saving
- The catalog is saved as soon as a list changes it, and with the reports about every 5 s. So a kill
  forgets only a list that was still being saved, and the downloads that no list had yet vouched for.
  The next run fetches those again if they're still listed, and otherwise they're a gap.
- Each run works out the breaks again from the saved marks. Time that's no longer a break is used if
  it's saved, is fetched if it's still listed, and is otherwise a gap.
- A saved segment whose file is missing when a run starts is fetched again if it's still listed, and
  is otherwise lost. Putting the file back afterward doesn't restore it to the timeline.
- `recording.m3u8` has a discontinuity at each change of server, after each gap or unrecorded break,
  and wherever the server's own list had one.
- A segment that's already in a folder's catalog stays there, whatever its length or date.
- Nothing in the folder is ever removed, and only one run can use it at a time.

Stopping
- The run ends once both servers' latest lists are finished, and nothing in the window is left to
  fetch. That doesn't wait for this machine's clock to reach `--from`.
- With `--until`, a list is finished if it has a segment that ends at or after that time and isn't
  ignored. Whether the list has ended makes no difference.
- Without `--until`, a list is finished if it has ended, later than any `--from`. It ends with its
  last segment that isn't ignored, or if it has none, with its server's last. If the server has none
  either, it isn't later than `--from`.
- Otherwise `--patience` ends the run. It begins to run once this machine's clock reaches `--from`. A
  run that starts before then says so, once.
- A segment that's noted or ignored for the first time counts as something new, for `--patience`,
  unless it starts at or after `--until`. So one before `--from` does count.
- A `--patience` of under a minute doesn't end the recording while a list that can be read has
  something left to fetch. That takes a minute without progress.
- Time in which the command is paused for more than half a second doesn't count toward `--patience`,
  or toward a minute without progress. After a pause, a `--patience` of under a minute also waits
  until each list has been asked for again, and has come or has failed.
- Once `--patience` has run out, the broadcast counts as ended if either server has reached `--until`,
  in any run. It also does if a list has ended, later than any `--from`, and neither server has
  listed anything later.
