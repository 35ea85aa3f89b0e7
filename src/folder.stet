// The folder that holds a recording. Nothing in it is ever removed.
import io
import json
import ./catalog { Catalog, Source }
import ./reports { Status }
import ./spans { Span }
import ./timeline { Timeline }
import ./window { Window }

pub type Folder { path: Path, lock: io.Lock }
pub data Unusable { reason: Text }

pub Unusable is Shown {
  fn text(self) -> Text { @reason }
}

// Other runs are kept out of the folder for as long as the result lives.
pub fn open(path: Path) -> Folder {
  io.make_folders("{path}/segments")
  lock = io.lock("{path}/", 0s) catch io.Error { reason: :busy, .. } {
    fail Unusable { reason: "another run is recording to this folder" }
  }

  Folder { path, lock }
}

// Returns what earlier runs knew, so that this one can carry on from there.
pub fn Folder.load_catalog(self) -> Catalog {
  saved = io.read("{@path}/catalog.json") catch io.Error { reason: :missing, .. } {
    return Catalog {}
  }

  var catalog = json.decode_strict<Catalog>(saved) catch e {
    fail Unusable { reason: "catalog.json is damaged: {e}" }
  }

  missing = @forget_missing(edit catalog)
  if missing > 0 {
    Log.line("unbroken: saved files that are missing from segments/: {missing}")
  }

  catalog
}

// A segment whose file has gone is no longer saved. Returns how many there were.
fn Folder.forget_missing(self, edit catalog: Catalog) -> Int {
  names = Set.of(io.list_names("{@path}/segments"))
  var missing = 0
  for source in Source.all {
    for segment in copy catalog.track(source).segments {
      if segment.is_saved and not names.has(reports.segment_name(source, segment.span)) {
        catalog.track(source).set_saved(segment.span, false)
        missing += 1
      }
    }
  }

  missing
}

pub fn Folder.save_segment(self, source: Source, span: Span, bytes: [u8]) {
  claim if succeeds {
    any io.save(_, saved) returned _ { saved == bytes }
  }

  io.save("{@path}/segments/{reports.segment_name(source, span)}", bytes)
}

pub fn Folder.save_catalog(self, catalog: Catalog) {
  io.save("{@path}/catalog.json", json.encode(catalog))
}

// Saves the catalog and its reports, and returns the timeline that they describe. The catalog goes
// first, since the rest can be made again from it.
pub fn Folder.save_progress(self, catalog: Catalog, window: Window, status: Status) -> Timeline? {
  made = Timeline.of(catalog, window, status.is_final())

  // A later run may need what's outside the window, even if there's nothing in it to report.
  if made is not none or catalog != Catalog {} { @save_catalog(catalog) }

  timeline = try made
  io.save("{@path}/timeline.json", reports.timeline_json(timeline, status))
  io.save("{@path}/gaps.txt", reports.gap_report(timeline, status, catalog))
  io.save("{@path}/recording.m3u8", reports.playback_list(timeline, catalog))
  timeline
}
