# Notes

## Rules that must always hold
1. No moment of play appears twice or out of order.
2. The recording changes server only where the two agree on a boundary: never in the middle of a
   segment that either has listed, unless that one is ignored.
3. Recorded time, omitted breaks and reported gaps add up to the broadcast's length, to the
   millisecond.
4. What the timeline calls recorded is on the disk, whole, and is the footage of that moment, even
   if its address was cut off or its list gives that address again later. README.md gives the
   limits.
5. Play is never thrown away as a commercial. Unmarked time is omitted only if its server has given
   the break an end, by a length or a `CUE-IN`. Nothing is omitted more than half a second past the
   end that the marks give, and no one mark omits more than ten minutes and half a second.
6. Play in the window that a server was seen to list and date is recorded or reported as a gap,
   never as a break. When a run ends by itself, its reports account for every moment of the window,
   and nothing wholly outside it is in the recording.
7. A missing commercial is never reported as a gap. But time that neither server listed is a gap,
   even within a break's stated length, since it may have hidden the return to play. So is time that
   only an ignored segment covers.
8. Trouble at one server doesn't cost play that the other can supply within rule 2.
9. Commercials never keep play waiting until it expires.
10. Narrowing the window, or running without `--keep-breaks`, loses nothing that a later run can
    use.

## Other rules
The window
- Without `--from`, it starts at the first moment that either server was seen to list, so what slid
  off both lists before the command started isn't counted. Without `--until`, it ends at the last.
- A time is RFC 3339, and is rounded to the nearest millisecond, as the lists' dates are. An invalid
  one, or an `--until` that isn't later than `--from`, is refused before the folder is touched.
- A segment with no play inside the window isn't fetched or recorded, unless it has break time there
  and `--keep-breaks` is given. All that's listed outside the window goes in the catalog, even if
  the broadcast is empty, so its marks count and an ignored segment there is warned of.
- Breaks and gaps are cut at the window's edges. Time in it that neither server listed has the cause
  `not_listed`.
- Until a run ends by itself, its reports stop at the last moment listed in the window, even if
  something after the window has been listed.

Lists
- Sequence numbers are ignored. Each list is polled every second, even after it has ended.
- If a list comes with no stated length, and stops in an address with no line ending, that segment
  is noted but isn't fetched until a list gives its address whole. Such a list hasn't ended, and
  isn't finished unless that segment starts at or after `--until`.
- No date is carried across a discontinuity, or across a segment that's listed as longer than 60
  seconds. A segment there waits until its list dates it, and until then isn't counted or warned of.
- Whether a date is in the years 2000 to 2090 goes by its segment's start in UTC, even one that's
  carried from a neighbor. A list whose only dates are outside them can be read, and has no
  segments. Each run warns once per server, giving the first such date.
- A server's dates may drift by 100 ms from where a segment, or its neighbor, was first noted.
  That's taken for an error in the dates. If it's real, up to 200 ms of footage can appear twice at
  a join, or be missing there with no gap reported.
- Two servers' boundaries agree if they're within 2 ms, and the first that was seen is used. Where
  one server lists nothing, any boundary of the other counts as agreed, and whatever lies between
  the last segment of one and the first of the other is a gap.
- A segment is ignored if it's listed as longer than 60 seconds, or if it overlaps a different,
  earlier one from the same server. The rest of its list is used, and the other server may fill its
  time. Up to its first 60 seconds count as listed, and any of that which no other segment covers is
  a `not_listed` gap. So one that's too long, in the last minute, leaves a gap after the real end.
- Each run warns once of each ignored segment, with its server, its date and the reason. That
  includes those that earlier runs saw. One that's listed again within 100 ms is the same one.

Breaks
- What only one server marks is a break. It carries on through unmarked segments until the first of:
  either server's `CUE-IN`, its stated length plus half a second, five minutes from its first mark
  if it states none, or a hole in the list.
- Until its own server states a length, its unmarked segments are omitted only if that server's next
  mark is a `CUE-IN`, with no hole before it, at most five minutes after the mark before them.
  They're fetched like any play until that's seen. A length that comes later doesn't reach back.
- A segment that's partly play is fetched as play and recorded whole, and all of it counts as
  recorded time. So a marked segment isn't a break if it ends more than half a second after the
  stated end, or if either server's `CUE-IN` falls strictly inside it.
- An end that one server states holds for the other's breaks too, unless a `CUE-IN` or a new length
  from the same server comes before it. No segment is omitted on its own server's word if it ends
  more than half a second after the first such end that's later than its latest mark. So a server
  that marks the break again, at or after that end, is believed from there on.
- A mark that states a length sets the break's end afresh. One that states none belongs to a running
  break if its segment starts before the stated end, even after a hole, and doesn't lengthen it. At
  or after that end, it begins a new break. That's so even if the other server has returned to play.
- A mark that leaves more than ten minutes of its break is doubted. A moment is omitted only if it's
  a break both with all such lengths and without any of them.
- If a segment is ignored, or has no length or date, its `CUE-IN` passes to the next segment, unless
  that has a mark of its own. One with no length passes on its break marks too, if the next starts
  at the same moment.
- If polls mark one segment differently, the mark that ends the break soonest stands.
- A `CUE-IN` that's followed by a break mark on the same segment counts only as that mark.
- Each run works out the breaks again from the saved marks. Time that's no longer a break is used if
  it's saved, is fetched if it's still listed, and is otherwise a gap.

Fetching
- Between two agreed boundaries, the recording uses the server with more of the window's play saved.
  If they're level, with `--keep-breaks` it uses the one with more of the window's break time saved.
  Otherwise it uses the main one. A break in the reports has no cause or spares.
- A backup segment is held back for a quarter of the time that it's sure to have to spare, and at
  most 15 s, unless the main list can't be read. So a list's first segment isn't held at all. It
  isn't fetched if the main server has by then made it needless, as far as an agreed boundary that
  both lists have reached.
- Each server has four downloads at once, and none starts while its list can't be read. A call is
  given up after 5 s of silence, a minute in all or 256 MiB.
- A commercial's download doesn't start while any play from that server is being fetched, or could
  be. If play finds all four downloads busy, the commercial that expires last is stopped, with no
  warning, and starts again in its turn. That goes for one that's found to be a commercial on the
  way.
- A segment that fails, or that the disk refuses, is tried every 2 s while it's listed. From a
  server's failed download until its next good one, its segments take turns, and don't go by expiry:
  first those that haven't been tried, and then the one that failed longest ago.
- A segment with no stated length is downloaded twice, and counts only if both copies match. Over
  HTTPS, a segment or a list with no stated length is refused if its server just closes the
  connection, without TLS's `close_notify`.
- An address is fetched only for the last segment that its list gives it to, whatever their dates,
  even if it's a repeated slate. It isn't fetched at all if that one has no date or length, or is an
  `EXT-X-GAP`, or if the same is true of the last with some other spelling of it. A download doesn't
  count if the server's next list gives its address to another segment in this way, so it isn't in
  the reports or the catalog until that list has come or has failed.

Saving
- The catalog is saved as soon as a list changes it, and with the reports about every 5 s. So a kill
  forgets only a list that was still being saved. A kill or Ctrl-C also forgets the downloads that
  no list had yet vouched for.
- A segment whose download was forgotten, or whose file is missing when a run starts, is fetched
  again if it's still listed, and is otherwise lost.
- `recording.m3u8` has a discontinuity at each change of server, after each gap or unrecorded break,
  and wherever the server had one in the first list that dated that segment. One that's only in an
  earlier or a later list is lost.
- Only one run can use a folder at a time.

Stopping
- The run ends once both servers' latest lists are finished, and either nothing in the window is
  left to fetch or a minute has passed without progress. That doesn't wait for this machine's clock
  to reach `--from`.
- With `--until`, a list is finished if it has a segment that ends at or after that time and isn't
  ignored.
- Without `--until`, a list is finished if it has ended, later than any `--from`. It ends with its
  last segment that isn't ignored, or if it has none, with its server's last. If the server has none
  either, it isn't later than `--from`.
- Otherwise `--patience` ends the run. It begins to run once this machine's clock reaches `--from`.
  A run that starts before then says so, once.
- Progress is a segment that's saved, or one that's noted or ignored for the first time and doesn't
  start at or after `--until`. So one before `--from` does count.
- A pause of more than half a second doesn't count as time without progress.
- A `--patience` of under a minute waits for a minute without progress while a list that can be read
  has something left to fetch, or until each list that's asked for after a pause has come or failed.
- Once `--patience` has run out, the broadcast counts as ended if either server has reached
  `--until`, in any run. It also does if a list has ended, later than any `--from`, and neither
  server has listed anything beyond the furthest that that list's server had by then. So an older
  list that had ended counts as ending where its server's newer ones stopped.
