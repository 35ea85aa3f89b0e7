# Unbroken Playoff Recording

This command keeps a master recording of a live game. The game is published over HLS by a main and a
backup server, as small files called segments, which disappear after about a minute. The command
follows both servers' lists of segments, saves the play, leaves out the commercial breaks, and fills
the main server's holes from the backup. It then reports exactly what was lost, if anything was.

## Which feeds it can record
Each server must give an HLS media playlist whose segments are dated by `EXT-X-PROGRAM-DATE-TIME`.
The two must share a clock, because a segment's date and length are all that identify its moment.

These feeds can't be recorded:
- A master playlist lists other playlists, so give the address of one of those instead.
- A list is refused if it uses encryption, byte ranges or an initialization section, as fMP4 does.
- Segments and redirects are followed only within their list's scheme, host and port. That rules out
  a server that redirects from `http` to `https`.
- No cookies are sent, so a server that needs one won't work.

A commercial break is read from `EXT-X-CUE-OUT`, `EXT-X-CUE-OUT-CONT` and `EXT-X-CUE-IN`, on either
server. Other marks, such as `EXT-X-DATERANGE`, are ignored, so those commercials are recorded.

## Try it
The folder `example/` holds both servers' copies of a 36-second game, with lines of text in place of
video. The game has a 12-second break. The main server lacks two segments, and the backup has only
one of those. With Stet and Python 3 installed, run this from the top of the project:

    stet build
    python3 -m http.server 8000 --bind 127.0.0.1 --directory example >/dev/null 2>&1 &
    sleep 1
    tmp/main --main http://127.0.0.1:8000/main/live.m3u8 \
      --backup http://127.0.0.1:8000/backup/live.m3u8 --out tmp/game
    kill $!

After the build's own messages, it prints this:

    Broadcast 0:00:36.000  from 2026-05-02T00:00:00.000Z to 2026-05-02T00:00:36.000Z
    Recorded  0:00:18.000
    Breaks    0:00:12.000
    Gaps      0:00:06.000
    The broadcast ended.

The last line of `tmp/game/gaps.txt` says what was lost:

    Gap of 0:00:06.000 at 0:00:24.000 (2026-05-02T00:00:24.000Z): it was listed, but no copy was saved

## Recording a game
Build a release, and give it the addresses of the two lists. Give each game a folder of its own.

    stet release -o out/unbroken
    out/unbroken --main "$MAIN" --backup "$BACKUP" --out game7

The command runs until both lists have ended, or until neither server has had anything new for
`--patience`, which is `10m` by default. Time in which it's paused doesn't count. Ctrl-C stops it
with its reports up to date. After a stop or a crash, the same command carries on.

| In the folder | What it is |
|-|-|
| `recording.m3u8` | The recording, for a player |
| `gaps.txt` | The totals, and each gap with its cause and any spare footage of it |
| `timeline.json` | Each recorded segment, break and gap, in order, with the totals |
| `segments/` | The segments, byte for byte. Any that the timeline doesn't name aren't part of the recording |
| `catalog.json` | What the next run needs to carry on |

| Exit code | What it means |
|-|-|
| 0 | The broadcast ended, and there are no gaps. |
| 1 | There are gaps, or the broadcast's end wasn't seen. |
| 2 | The command couldn't start, as when an option is wrong or the catalog is damaged. |
| 3 | The final reports couldn't be saved. |
| 101 | Standard output couldn't be written, though the reports are saved. A bug in the program also gives 101. |
| 130 | Ctrl-C stopped the command. |

### A scheduled window
`--from` and `--until`, each optional, give the *window* to record, by the segments' dates. A time
needs its zone. Start this at any time before the game:

    out/unbroken --main "$MAIN" --backup "$BACKUP" --out game7 \
      --from 2026-05-01T20:00:00-04:00 --until 2026-05-01T23:00:00-04:00

`--patience` doesn't run before `--from`, and a list that ended by then is taken for an earlier
game's. With `--until`, the command stops once both lists reach that time, or `--patience` runs out,
and not when the lists end sooner. Time in the window that neither server listed is a gap. A segment
that crosses an edge is kept whole, so the reported broadcast may be a little wider than the window.

The folder doesn't remember the window, and each run makes the reports for its own. For overtime,
run again at once with a later `--until`. To trim to the real tip-off and final buzzer, even after
the servers are gone:

    out/unbroken --main "$MAIN" --backup "$BACKUP" --out game7 --patience 1s \
      --from 2026-05-02T00:07:12.250Z --until 2026-05-02T02:41:30Z

A trim removes nothing, so a later run can widen the window again. If a run's broadcast is empty, as
when `--from` is later than all that was listed, it writes no reports and exits with 1. Any reports
in the folder then stay as an earlier run left them, and describe that run.

### With the commercials
`--keep-breaks` records the game as it aired. Give it during the game, since a commercial is gone a
minute later. The folder doesn't remember the option, and each run writes over the reports, so copy
them to keep both versions:

    out/unbroken --main "$MAIN" --backup "$BACKUP" --out game7 --keep-breaks
    for name in recording.m3u8 timeline.json gaps.txt; do cp game7/$name game7/as-aired-$name; done
    out/unbroken --main "$MAIN" --backup "$BACKUP" --out game7 --patience 1s

The last run omits the breaks, even after the servers are gone, and removes nothing. A later one
with `--keep-breaks` uses the commercials that are saved, and fetches any others that are still
listed. `--from` and `--until` apply to them as they do to play.

Play comes first, even where a commercial expires sooner, so a slow link loses commercials instead.

A recorded commercial counts as recorded time. One that can't be recorded is still a break, and
doesn't change the exit code, so look at the `Breaks` total to see whether any is missing. But time
that neither server listed is a gap, even within a break's stated length. The backup supplies the
commercials that the main server lacks, unless their boundaries differ and changing server would
lose play.

## Limits
### The wrong footage is recorded, with exit 0
- A wrong date within the years 2000 to 2090 is believed, and so is a wrong length of 60 seconds or
  less. A backup whose clock is 30 seconds ahead has the last 30 seconds recorded twice.
- Segments aren't inspected. One that redirects to an error page has that page recorded, and one
  that's sent compressed, other than by a single `gzip`, is saved still compressed.
- If a server restarts its numbering just before a download, only its next list can show that. The
  wrong footage counts if that list never comes, can't be read, doesn't have the address yet or
  breaks off before it. It also counts if the two uses of the address have different tokens.
- A list whose length is stated is taken to be whole, even if its server had written only part of
  it.
- A saved file that's changed or emptied still counts. One that's removed counts until the next run.
- If an earlier release noted a segment of more than 60 seconds, its folder still calls all that
  time recorded, and ignores that server's later segments in it. A folder keeps wrongly dated
  segments too.

### Play is lost, with exit 0
- Wrong break marks omit play. A stated length of up to ten minutes is believed. So is a server that
  goes on marking a break after the other's `CUE-IN`.
- A `CUE-IN` is lost if a break mark follows it on the same segment, even `CUE-OUT:0`. The earlier
  break may then run to its stated length.
- If both lists have ended at once, as at an encoder restart, the command stops and must be run
  again. That's so even if one of them ended long before. `--until` prevents it.
- If the servers go silent, and one goes back to an older list that had ended, the recording is
  reported as complete.
- A segment that's never dated isn't counted or warned of, so at the start of the game it leaves no
  gap.

### Play is lost, and the run says so
- If the servers' boundaries never agree, a hole stays a gap, and the other server's footage is kept
  as a spare. Rounded lengths, such as 6.006 listed as 6, can cause that.
- A segment that's listed as longer than 60 seconds is ignored, and a date outside the years 2000 to
  2090 counts as no date. Each has a warning.
- One invalid length or date makes its whole list unreadable. Play that only such lists showed, at
  the end of the game, is missing from the totals too.
- Over HTTPS, a reply with no stated length is refused if its server just closes the connection. The
  warning names a setting that a user can't change.
- Ctrl-C leaves the last second or so of downloads for the next run to fetch again. If the servers
  have gone by then, they stay a gap, though their files are there.
- One run while the files in `segments/` are moved away turns the game into a gap, and putting them
  back doesn't help. That folder can't be a link to another disk, either.
- A commercial that has begun is stopped only when play needs its place, and shares the link until
  then. On a link that's too slow for the game, that can leave the play a segment or two further
  behind.

### Commercials or playback go wrong
- A break's length is doubted if it leaves more than ten minutes, so a real break that's longer may
  be recorded as play. So may the rest of a break after a hole in the list, even one of 20 ms at a
  discontinuity.
- A `CUE-IN` that follows a list's last segment isn't read, so a final break with no length may be
  recorded as play.
- A break that's one segment of more than 60 seconds is reported as a gap.
- With `--keep-breaks`, a commercial on another host is missing. So is the first airing of one whose
  address the list repeats, and that has no warning.
- A discontinuity is lost unless it's in the first list that dates its segment, so a player may not
  be warned of it.
- Without a window, anything else that's listed joins the game, such as yesterday's list or the next
  program. `--from` and `--until` trim it off.

### A message is unhelpful
- A URL with `user:password@`, a `#` or `/../` is refused as not being an http or https URL. One
  whose path begins with `//` is accepted, but is never called, because "it isn't on this server".
- A missing cookie or a refused redirect shows only as a status, such as "answered 403".
- An untrusted certificate adds a line to the log at every poll.

## What's proved
The three promises of SPEC.md are proved of the timeline, for any window, and with or without
`--keep-breaks`. The proofs start from lists that have been read, and take their dates on trust.

1. **No moment of play appears twice or out of order.** Each entry of the timeline starts just where
   the one before it ends, and each recorded entry is one whole saved segment. A segment may be
   placed up to 100 ms from its listed dates, to allow for drift, so two may really overlap by
   200 ms.
2. **The recording changes server only where the boundaries agree.** At each change, there's a
   moment that no segment of either server runs across. Segments that are ignored, because they're
   too long or overlap another, don't count.
3. **Recorded time, breaks and gaps add up to the broadcast's length, to the millisecond.** So do
   the rows of `timeline.json`. The broadcast takes in all of the window's listed time, apart from
   that drift and anything past a segment's first minute.

These are proved too:
- No other choice of the saved segments that keeps those promises would lose less of the window's
  play. With `--keep-breaks`, none would have more of its commercials without losing more play.
- Time is called a break only if a break mark leads up to it. Unmarked time is omitted only if its
  server has given the break an end, and no one mark omits more than ten minutes and half a second.
- A segment counts as saved only once the bytes from its listed address have been written to the
  disk.
- Nothing that's wholly outside the window is fetched or recorded. No commercial's download starts
  while that server has play that's being fetched, or is ready to be.
- The recording doesn't end by itself while a list that can be read has something left to fetch,
  unless a minute has passed without progress.
- No file is removed or renamed, and each is replaced whole or not at all.

`stet prove --list-claims` gives every claim in its exact words.

## What's only tested
- Reading the options and the lists is only tested. That includes dating the segments, reading their
  marks, and noticing an address that's cut off.
- That a saved file has its own moment's footage is only tested. That depends on its name, on
  noticing a download that was cut short, and on taking one back when its address is reused.
- The proofs on fetching and stopping cover what the command decides. That it then acts on those
  decisions, and fetches segments before they expire, is only tested. So are the retries, the wait
  for the main server, and stopping a commercial to make room for play.
- What counts as progress, noticing a pause, and whether the broadcast is said to have ended are
  only tested.
- The warnings, the exit codes and the text of the reports are only tested, including all of
  `recording.m3u8`. So are carrying on after a kill, and getting the same reports back after a trim.

The tests run the whole command against fake servers that stall, fail, restart, cut their lists off
and share a slow link, with pauses, kills, power cuts and full disks. The built program also records
the example above, a live broadcast, a window by the real clock, and a five-hour game.

A few things are checked as the command runs. It can reach only the two servers and its own folder.
It refuses a catalog in which one server's segments overlap or are out of order, and it begins by
checking that the saved segments' files are there.

## Working on it
`stet prove --thorough` checks the proofs, and `stet test --thorough --scripts` runs all the tests.
NOTES.md has the rules that this page doesn't give.

A list is read by `src/playlist.stet`, and its segments are noted in `src/catalog.stet`. Then
`src/schedule.stet` decides what to fetch and when to stop, and `src/recorder.stet` carries that
out. The reports come from the catalog by way of `src/breaks.stet`, `src/splice.stet` and
`src/timeline.stet`.

Each module's tests are beside it. The tests of the whole command are in `src/scenes/`, with a file
for each subject, and their fake servers and helpers are in `src/stage/`. The scripts in `test/` run
the built program.
