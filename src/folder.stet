// The folder that holds a recording. Nothing in it is ever removed.
import io
import ./catalog { Catalog, Source }
import ./reports { Status }
import ./spans { Span }
import ./timeline { Timeline }

pub type Folder { path: Path }

pub fn open(path: Path) -> Folder {
  io.make_folders("{path}/segments")
  Folder { path }
}

pub fn Folder.save_segment(self, source: Source, span: Span, bytes: [u8]) {
  io.save("{@path}/segments/{reports.segment_name(source, span)}", bytes)
}

// Saves the reports, and returns the timeline that they describe.
pub fn Folder.save_progress(self, catalog: Catalog, status: Status) -> Timeline? {
  timeline = try Timeline.of(catalog)
  io.save("{@path}/timeline.json", reports.timeline_json(timeline, status))
  io.save("{@path}/gaps.txt", reports.gap_report(timeline, status, catalog))
  io.save("{@path}/recording.m3u8", reports.playback_list(timeline))
  timeline
}
