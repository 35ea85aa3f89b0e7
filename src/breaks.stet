// Works out which moments are commercial breaks.
//
// A mark slides off a list long before its break is over, so a break carries on through unmarked
// segments. Omitting play is far worse than keeping a commercial, so the first sign that a break
// may be over ends it.
import ./catalog { Catalog, Segment }
import ./spans { Cover, Millis, Span }

// How long a break of unknown length may go on without another mark.
const max_unmarked_ms = 300_000

// A "30-second" break is often a few frames longer than it says.
const max_overrun_ms = 500

// Returns the moments that either server marks as a break.
pub fn find(catalog: Catalog) -> Cover {
  main = catalog.main.segments
  backup = catalog.backup.segments
  returns = (returns_to_play(main) + returns_to_play(backup)).sorted()
  Cover.of(marked_spans(main, returns) + marked_spans(backup, returns))
}

fn returns_to_play(segments: [Segment]) -> List<Millis> {
  segments.filter(segment => segment.cue is :back_to_play).map(segment => segment.span.start)
}

// A break that has reached `reached`, and can take in no segment that ends after `deadline`.
type OpenBreak { reached: Millis, deadline: Int }

fn marked_spans(segments: [Segment], returns: [Millis]) -> List<Span> {
  var marked = List<Span>(), open: OpenBreak? = none
  for segment in segments {
    open = break_at(segment, open, returns)
    if open is not none { marked.push(segment.span) }
  }

  marked
}

// Returns the break that this segment is part of, given that of the segment before it.
fn break_at(segment: Segment, before: OpenBreak?, returns: [Millis]) -> OpenBreak? {
  span = segment.span

  // A hole in the list may have hidden the return to play.
  if before is some(open) and open.reached == span.start and span.end <= open.deadline {
    if segment.cue is not :in_break(some(_)) { return OpenBreak { ..open, reached: span.end } }
  }

  :in_break(time_left) = segment.cue else return none
  allowed = if time_left is some(ms) { ms + max_overrun_ms } else { max_unmarked_ms }
  next_return = returns.get(returns.partition_point(moment => moment <= span.start))
  OpenBreak {
    reached: span.end,
    deadline: min(span.start + allowed, next_return else Int.max_value()),
  }
}
