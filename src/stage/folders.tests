// Leaves a folder as an earlier run would have, and checks what the next run makes of it.
//
// The catalog is written by hand, and not by the program's encoder, so that these tests also show
// that an old folder still opens.
import time
import server/scenarios { CommandResult, write_file }
import ../catalog { Source }
import ../reports
import ../spans { Span, date_text }
import ./arena { footage }
import ./results { clock }

// Such a folder's game starts at this time, unless it's given another `origin`.
pub const may_first = time.parse("2026-05-01T23:59:40Z") else panic("it's a date")

// What one server listed. Each segment has a word in `cues`: "-" for no mark, "in", "out", or the
// milliseconds left of a break. It lasts six seconds, unless the word gives its milliseconds, as
// "in/30000" does. Two more words take a length in the same way: "skip" moves on, or back,
// without a segment, and "ignored" is one that was ignored because it overlaps another.
pub data Drawing {
  cues: Text,
  saved: List<Int> = [],  // the second at which each saved segment starts
}

// Both servers listed the same segments, and only the main server's were saved.
pub fn leave_game(cues: Str, saved: [Int], has_ended: Bool = true, origin: Moment = may_first) {
  leave_tracks(Drawing { cues, saved }, Drawing { cues }, has_ended, origin)
}

pub fn leave_tracks(
  main: Drawing,
  backup: Drawing,
  has_ended: Bool = true,
  origin: Moment = may_first,
) {
  (main_track, main_end) = leave_track(:main, main, origin.ms())
  (backup_track, backup_end) = leave_track(:backup, backup, origin.ms())
  end: Text = if has_ended { "{max(main_end, backup_end)}" } else { "null" }
  write_file(
    "game/catalog.json",
    "\{\"main\":{main_track},\"backup\":{backup_track},\"declared_end\":{end}}",
  )
}

// Writes the files of the saved segments, and returns the track's JSON and its end.
fn leave_track(source: Source, drawing: Drawing, origin: Int) -> (Text, Int) {
  var rows = List<Text>(), ignored = List<Text>(), reached = 0
  for word in drawing.cues.words() {
    (mark, digits) = word.cut('/')
    length = (digits else "6000").to_int() else panic("it's a number")
    start = replace(edit reached, reached + length)
    if mark == "skip" { continue }

    span = Span { start: origin + start, end: origin + reached }
    if mark == "ignored" {
      ignored.push("\{{span_field(span)},\"flaw\":\"overlaps\"}")
      continue
    }

    is_saved = drawing.saved.has(start / 1000)
    rows.push("\{{span_field(span)},\"cue\":{cue_json(mark)},\"is_saved\":{is_saved}}")
    if is_saved {
      write_file(
        "game/segments/{reports.segment_name(source, span)}",
        footage(source.name, start, length),
      )
    }
  }

  ignored_field: Text = if ignored.is_empty() { "" } else { ",\"ignored\":[{ignored.join(",")}]" }
  ("\{\"segments\":[{rows.join(",")}]{ignored_field}}", origin + reached)
}

fn span_field(span: Span) -> Text { "\"span\":\{\"start\":{span.start},\"end\":{span.end}}" }

fn cue_json(mark: Str) -> Text {
  match mark {
    "-" => `"unmarked"`
    "in" => `"back_to_play"`
    "out" => `{"in_break":null}`
    else => "\{\"in_break\":{mark}}"
  }
}

// Checks the output and the exit code for a broadcast that has ended, and that began `start`
// seconds after `may_first`. `totals` has the seconds that are recorded, in breaks and in gaps.
pub fn expect_ended(run: CommandResult, start: Int, totals: (Int, Int, Int)) {
  (recorded, omitted, lost) = totals
  length = recorded + omitted + lost
  first = may_first.ms() + start * 1000
  summary = """
    Broadcast {clock(length)}  from {date_text(first)} to {date_text(first + length * 1000)}
    Recorded  {clock(recorded)}
    Breaks    {clock(omitted)}
    Gaps      {clock(lost)}
    The broadcast ended.

    """
  expect run.stdout == summary
  expect run.exit_code == if lost == 0 { 0 } else { 1 }
}
