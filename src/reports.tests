import ./playlist
import ./samples { add_segment, drawn }
import ./window { Window }

fn timeline_of(known: Catalog) -> Timeline {
  Timeline.of(known, Window {}, is_final: true) else panic("something is listed")
}

expect clock_text(9_667_250) == "2:41:07.250"

test "the timeline lists each segment, break and gap" {
  text = timeline_json(timeline_of(drawn("x-2-x--", "S-")), :ended)
  expect json.decode<TimelineFile>(text) == TimelineFile {
    status: "ended",
    start: "1970-01-01T00:00:00.000Z",
    end: "1970-01-01T00:00:07.000Z",
    broadcast_ms: 7000,
    recorded_ms: 2000,
    omitted_ms: 2000,
    gap_ms: 3000,
    entries: [
      TimelineRow {
        kind: "recorded",
        start: "1970-01-01T00:00:00.000Z",
        duration_ms: 2000,
        source: :backup,
        file: "segments/19700101T000000.000Z-backup.ts",
      },
      TimelineRow { kind: "break", start: "1970-01-01T00:00:02.000Z", duration_ms: 2000 },
      TimelineRow {
        kind: "gap",
        start: "1970-01-01T00:00:04.000Z",
        duration_ms: 3000,
        cause: "not_fetched",
      },
    ],
  }
}

test "the gap report gives each gap's place, cause and spare footage" {
  known = drawn(" S-S-x-S-   S-", "  x-S-S-")
  expect gap_report(timeline_of(known), :ended, known) == """
    Broadcast 0:00:13.000  from 1970-01-01T00:00:01.000Z to 1970-01-01T00:00:14.000Z
    Recorded  0:00:08.000
    Breaks    0:00:00.000
    Gaps      0:00:05.000
    The broadcast ended.

    Gap of 0:00:02.000 at 0:00:04.000 (1970-01-01T00:00:05.000Z): a copy was saved, but its boundaries don't agree with the recording's
      spare: segments/19700101T000004.000Z-backup.ts
      spare: segments/19700101T000006.000Z-backup.ts

    Gap of 0:00:03.000 at 0:00:08.000 (1970-01-01T00:00:09.000Z): neither server was seen to list it

    """
}

test "a player is warned of each switch and each jump in time" {
  known = drawn("S-S-x-", "    S-1S--")
  expect playback_list(timeline_of(known), known) == """
    #EXTM3U
    #EXT-X-VERSION:3
    #EXT-X-TARGETDURATION:3
    #EXT-X-PROGRAM-DATE-TIME:1970-01-01T00:00:00.000Z
    #EXTINF:2.000,
    segments/19700101T000000.000Z-main.ts
    #EXT-X-PROGRAM-DATE-TIME:1970-01-01T00:00:02.000Z
    #EXTINF:2.000,
    segments/19700101T000002.000Z-main.ts
    #EXT-X-DISCONTINUITY
    #EXT-X-PROGRAM-DATE-TIME:1970-01-01T00:00:04.000Z
    #EXTINF:2.000,
    segments/19700101T000004.000Z-backup.ts
    #EXT-X-DISCONTINUITY
    #EXT-X-PROGRAM-DATE-TIME:1970-01-01T00:00:07.000Z
    #EXTINF:3.000,
    segments/19700101T000007.000Z-backup.ts
    #EXT-X-ENDLIST

    """
}

type Length = Int where 201 <= it <= 7000
type Lengths = List<(Length, Bool)> where it.size <= 8

// Each length, in milliseconds, comes with whether that segment is saved.
test "a player gets each recorded segment once, at its own time and from a file of its own" (
  main: Lengths,
  backup: Lengths,
) {
  var known = Catalog {}, files = Set<Text>()
  for source in Source.all {
    var reached = 946_684_800_000  // A list can't be read with dates before 2000.
    for (length, is_saved) in if source is :main { main } else { backup } {
      add_segment(
        edit known,
        source,
        Span { start: reached, end: reached + length },
        :unmarked,
        is_saved,
      )
      reached += length
    }

    for segment in known.track(source).segments { files.add(segment_name(source, segment.span)) }
  }

  expect files.size == main.size + backup.size

  timeline = Timeline.of(known, Window {}, is_final: true) else return
  expected = timeline.entries.filter_map(entry => if entry.fate is :recorded(source) {
    (entry.span, "segments/{segment_name(source, entry.span)}")
  } else {
    none
  })

  text = playback_list(timeline, known)
  items = playlist.parse(text).items
  expect items.map(item => (item.span, "{item.address else ""}")) == expected

  target =
    text.lines()[2].trim_prefix("#EXT-X-TARGETDURATION:").to_int() else panic("it's a number")
  expect items.all(item => item.span.length() <= target * 1000)
}
