// Reads and checks what a run has left in its folder.
import json
import time
import server/scenarios { CommandResult, read_file }
import ../playlist
import ../reports { TimelineFile }
import ./arena { footage, tip_off }

pub fn saved_text(name: Str) -> Text { read_file("game/{name}") else panic("it was saved") }

pub fn saved_timeline() -> TimelineFile { json.decode<TimelineFile>(saved_text("timeline.json")) }

// The catalog and the three reports.
pub fn saved_files() -> List<Text?> {
  ["catalog.json", "timeline.json", "gaps.txt", "recording.m3u8"].map(
    name => read_file("game/{name}")
  )
}

// `file` is as the reports give it.
fn saved_footage(file: Str) -> Text {
  read_file("game/segments/{file.trim_prefix("segments/")}") else panic("it was saved")
}

// What a player gets from the recording's own list.
pub fn played() -> List<Text> {
  saved_text("recording.m3u8")
    .lines()
    .filter(line => not line.starts_with("#"))
    .map(line => saved_footage(line))
}

// Says of each segment in the recording's own list whether it follows a discontinuity.
pub fn played_discontinuities() -> List<Bool> {
  playlist.parse(saved_text("recording.m3u8")).items.map(item => item.follows_discontinuity)
}

// Checks the saved timeline against the rules and the files, and describes it in a line, such as
// "main 0-12, break 12-24, not_listed 24-30".
pub fn audit(origin: Moment = tip_off) -> Text {
  saved = saved_timeline()
  expect saved.recorded_ms + saved.omitted_ms + saved.gap_ms == saved.broadcast_ms

  var runs = List<(Text, Int, Int)>(), reached = game_ms(saved.start, origin)
  for row in saved.entries {
    expect game_ms(row.start, origin) == reached
    if row.source is some(source) {
      expect saved_footage(row.file else "") == footage(source.name, reached, row.duration_ms)
    }

    label: Text = if row.source is some(source) { source.name } else { row.cause else row.kind }
    if runs.last()?.0 != label { runs.push((label, reached, reached)) }
    reached += row.duration_ms
    runs[runs.size - 1].2 = reached
  }

  expect reached - game_ms(saved.start, origin) == saved.broadcast_ms
  runs.map(((label, start, end)) => "{label} {start / 1000}-{end / 1000}").join(", ")
}

fn game_ms(date: Str, origin: Moment) -> Int {
  ((time.parse(date) else panic("it's a date")) - origin).ms()
}

// Checks that the three reports describe the broadcast that was printed, and returns its audit.
pub fn audit_reports(run: CommandResult, origin: Moment = tip_off) -> Text {
  saved = saved_timeline()
  expect run.stdout.lines()[0].ends_with("from {saved.start} to {saved.end}")
  expect saved_text("gaps.txt").starts_with(run.stdout)

  list = playlist.parse(saved_text("recording.m3u8"))
  expect list.items.filter_map(item => item.address) == saved.entries.filter_map(row => row.file)
  audit(origin)
}

// A length of under an hour, as the reports write it.
pub fn clock(seconds: Int) -> Text {
  "0:{(seconds / 60).zero_pad(2)}:{(seconds % 60).zero_pad(2)}.000"
}
