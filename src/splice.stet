// Chooses the segments that make up the recording.
//
// The boundaries that the servers agree on divide the broadcast into stretches. The recording can't
// change server inside a stretch, and can at either end, so each stretch is decided by itself.
import ./catalog { Catalog, Segment, Source }
import ./spans { Cover, Millis, Span }

pub data Pick { source: Source, span: Span }

// Returns the recording's segments, in order. Each stretch comes from the server that has more of
// its play saved, and from the main one if they're level.
pub fn choose(catalog: Catalog, breaks: Cover) -> List<Pick> {
  var picks = List<Pick>()
  for stretch in stretches(catalog) {
    from_main = saved_play(catalog.main.overlapping(stretch), breaks)
    from_backup = saved_play(catalog.backup.overlapping(stretch), breaks)
    source: Source = if from_backup > from_main { :backup } else { :main }
    for segment in catalog.track(source).overlapping(stretch) {
      if segment.is_saved and not breaks.has_all(segment.span) {
        picks.push(Pick { source, span: segment.span })
      }
    }
  }

  picks
}

// Returns the stretches whose play has all been saved from the main server, where the backup's
// segments aren't needed.
pub fn complete_on_main(catalog: Catalog, breaks: Cover) -> Cover {
  Cover.of(stretches(catalog).filter(stretch => {
    saved_play(catalog.main.overlapping(stretch), breaks) == breaks.length_outside(stretch)
  }))
}

fn saved_play(segments: [Segment], breaks: Cover) -> Int {
  segments.sum(segment => if segment.is_saved { breaks.length_outside(segment.span) } else { 0 })
}

fn stretches(catalog: Catalog) -> List<Span> {
  boundaries = (catalog.main.boundaries() + catalog.backup.boundaries()).sorted()
  var found = List<Span>(), start: Millis? = none
  for boundary in boundaries {
    if catalog.main.is_mid_segment(boundary) or catalog.backup.is_mid_segment(boundary) { continue }
    if start is some(previous) and previous < boundary {
      found.push(Span { start: previous, end: boundary })
    }

    start = boundary
  }

  found
}
