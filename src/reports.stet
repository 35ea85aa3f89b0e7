// The files that describe a recording.
import json { Json }
import ./catalog { Catalog, Source }
import ./spans { Span, date_text }
import ./timeline { Entry, Timeline }

// Where the recording stands.
pub table Status | explanation: Str {
  recording      | "The recording is under way, or was killed. The broadcast may go on past this point."
  ended          | "The broadcast ended."
  went_silent    | "The servers went silent without ending the broadcast. Anything later is lost."
  interrupted    | "The recording was interrupted. The broadcast may go on past this point."
}

// Says whether the run has ended by itself.
pub fn Status.is_final(self) -> Bool { self is :ended | :went_silent }

// A name comes from the segment's time, since a server may use the same address twice.
pub fn segment_name(source: Source, span: Span) -> Text {
  "{date_text(span.start).replace(":", "").replace("-", "")}-{source.name}.ts"
}

fn segment_path(source: Source, span: Span) -> Text { "segments/{segment_name(source, span)}" }

pub data TimelineFile is Json {
  status: Text,
  start: Text,
  end: Text,
  broadcast_ms: Int,
  recorded_ms: Int,
  omitted_ms: Int,
  gap_ms: Int,
  entries: List<TimelineRow>,
}

pub data TimelineRow is Json {
  kind: Text,
  start: Text,
  duration_ms: Int,
  source: Source? = none,
  file: Text? = none,
  cause: Text? = none,
}

pub fn timeline_json(timeline: Timeline, status: Status) -> Text {
  "{json.pretty(json.encode(timeline_file(timeline, status)))}\n"
}

spec fn total_ms(rows: [TimelineRow], kind: Str) -> Int {
  rows.sum(row => if row.kind == kind { row.duration_ms } else { 0 })
}

spec fn describes(row: TimelineRow, entry: Entry) -> Bool {
  row.duration_ms == entry.span.end - entry.span.start and match entry.fate {
    :recorded(source) => row.kind == "recorded" and row.source == source
    :omitted => row.kind == "break" and row.file is none
    :gap(cause) => row.kind == "gap" and row.file is none and row.cause == cause.name
  }
}

fn timeline_file(timeline: Timeline, status: Status) -> TimelineFile {
  claim result.entries.size == timeline.entries.size
  claim every at, entry in timeline.entries { describes(result.entries[at], entry) }
  claim result.broadcast_ms == timeline.end - timeline.start
  claim result.recorded_ms + result.omitted_ms + result.gap_ms == result.broadcast_ms
  claim result.recorded_ms == total_ms(result.entries, "recorded")
  claim result.omitted_ms == total_ms(result.entries, "break")
  claim result.gap_ms == total_ms(result.entries, "gap")

  totals = timeline.totals()
  TimelineFile {
    status: status.name,
    start: date_text(timeline.start),
    end: date_text(timeline.end),
    broadcast_ms: totals.broadcast_ms,
    recorded_ms: totals.recorded_ms,
    omitted_ms: totals.omitted_ms,
    gap_ms: totals.gap_ms,
    entries: timeline.entries.map(entry => timeline_row(entry)),
  }
}

fn timeline_row(entry: Entry) -> TimelineRow {
  start = date_text(entry.span.start)
  duration_ms = entry.span.length()
  match entry.fate {
    :recorded(source) => TimelineRow {
      kind: "recorded",
      start,
      duration_ms,
      source,
      file: segment_path(source, entry.span),
    }
    :omitted => TimelineRow { kind: "break", start, duration_ms }
    :gap(cause) => TimelineRow { kind: "gap", start, duration_ms, cause: cause.name }
  }
}

pub fn summary(timeline: Timeline, status: Status) -> Text {
  totals = timeline.totals()
  """
    Broadcast {clock_text(totals.broadcast_ms)}  from {date_text(timeline.start)} to {date_text(timeline.end)}
    Recorded  {clock_text(totals.recorded_ms)}
    Breaks    {clock_text(totals.omitted_ms)}
    Gaps      {clock_text(totals.gap_ms)}
    {status.explanation}

    """
}

// Each gap is followed by any saved segments that have its footage, for an editor to cut in by
// hand.
pub fn gap_report(timeline: Timeline, status: Status, catalog: Catalog) -> Text {
  var report = summary(timeline, status)
  for entry in timeline.entries {
    :gap(cause) = entry.fate else continue
    gap = entry.span
    report.add("\nGap of {clock_text(gap.length())} at {clock_text(gap.start - timeline.start)}")
    report.add(" ({date_text(gap.start)}): {cause.explanation}\n")
    for source in Source.all {
      for segment in catalog.track(source).overlapping(gap) {
        if segment.is_saved {
          report.add("  spare: {segment_path(source, segment.span)}\n")
        }
      }
    }
  }

  report
}

// Returns an HLS playlist that plays the recording.
pub fn playback_list(timeline: Timeline, catalog: Catalog) -> Text {
  var body = "", longest_ms = 1, previous: Entry? = none
  for entry in timeline.entries {
    :recorded(source) = entry.fate else continue
    if previous is some(last) {
      runs_on = last.fate == entry.fate
        and last.span.end == entry.span.start
        and not catalog.track(source).follows_discontinuity(entry.span)
      if not runs_on { body.add("#EXT-X-DISCONTINUITY\n") }
    }

    length = entry.span.length()
    body.add("#EXT-X-PROGRAM-DATE-TIME:{date_text(entry.span.start)}\n")
    body.add("#EXTINF:{length / 1000}.{(length % 1000).zero_pad(3)},\n")
    body.add("{segment_path(source, entry.span)}\n")
    longest_ms = max(longest_ms, length)
    previous = entry
  }

  target = longest_ms.ceil_div(1000)
  "#EXTM3U\n#EXT-X-VERSION:3\n#EXT-X-TARGETDURATION:{target}\n{body}#EXT-X-ENDLIST\n"
}

// Writes a length of time as in 2:41:07.250.
fn clock_text(ms: Int) -> Text {
  minutes = (ms / 60_000 % 60).zero_pad(2)
  seconds = (ms / 1000 % 60).zero_pad(2)
  "{ms / 3_600_000}:{minutes}:{seconds}.{(ms % 1000).zero_pad(3)}"
}
