// Works out which moments are commercial breaks.
//
// A mark slides off a list long before its break is over, so a break carries on through unmarked
// segments. Omitting play is far worse than keeping a commercial, so the first sign that a break
// may be over ends it.
import ./catalog { Catalog, Segment }
import ./spans { Cover, Millis, Span, covers }

// How long a break of unknown length may go on without another mark.
const max_unmarked_ms = 300_000

// A "30-second" break is often a few frames longer than it says.
const max_overrun_ms = 500

spec fn end_stated_by(segment: Segment) -> Int? {
  if segment.cue is :in_break(some(time_left)) { segment.span.start + time_left } else { none }
}

// No segment after `mark`, as far as `at`, ends its break, states another length or begins a new
// one.
spec fn is_same_break(segments: [Segment], mark: Int, at: Int, end: Int) -> Bool {
  every i, later in segments {
    if mark < i <= at {
      later.cue is :unmarked or (later.cue is :in_break(none) and later.span.start < end)
    }
  }
}

// The segment ends more than half a second after the end that its server has stated for its break.
spec fn overruns(segments: [Segment], at: Int, span: Span) -> Bool {
  any mark, marked in segments {
    mark <= at
      and end_stated_by(marked) is some(end)
      and is_same_break(segments, mark, at, end)
      and span.end > end + 500
  }
}

spec fn has_return_inside(catalog: Catalog, span: Span) -> Bool {
  any each in catalog.main.segments + catalog.backup.segments {
    each.cue is :back_to_play and span.start < each.span.start < span.end
  }
}

spec fn may_omit_from(segments: [Segment], catalog: Catalog, moment: Int) -> Bool {
  any at, segment in segments {
    segment.span.has(moment)
      and not overruns(segments, at, segment.span)
      and not has_return_inside(catalog, segment.span)
  }
}

// The moment is in a segment that neither overruns its break nor has a return to play inside it.
pub spec fn may_omit(catalog: Catalog, moment: Int) -> Bool {
  may_omit_from(catalog.main.segments, catalog, moment)
    or may_omit_from(catalog.backup.segments, catalog, moment)
}

// Returns the moments that either server marks as a break.
pub fn find(catalog: Catalog) -> Cover {
  claim every moment: Int {
    if covers(result.spans, moment) { may_omit(catalog, moment) }
  }

  main = catalog.main.segments
  backup = catalog.backup.segments
  returns = (returns_to_play(main) + returns_to_play(backup)).sorted()
  Cover.of(marked_spans(main, returns) + marked_spans(backup, returns))
}

fn returns_to_play(segments: [Segment]) -> List<Millis> {
  segments.filter(segment => segment.cue is :back_to_play).map(segment => segment.span.start)
}

// A break that has reached `reached`, and can take in no segment that ends after `deadline`.
type OpenBreak { reached: Millis, deadline: Int }

fn marked_spans(segments: [Segment], returns: [Millis]) -> List<Span> {
  var marked = List<Span>(), open: OpenBreak? = none
  for segment in segments {
    open = break_at(segment, open, returns)
    if open is not none { marked.push(segment.span) }
  }

  marked
}

// Returns the break that this segment is part of, given that of the segment before it.
fn break_at(segment: Segment, before: OpenBreak?, returns: [Millis]) -> OpenBreak? {
  span = segment.span

  // A hole in the list may have hidden the return to play.
  if before is some(open) and open.reached == span.start and span.end <= open.deadline {
    if segment.cue is not :in_break(some(_)) { return OpenBreak { ..open, reached: span.end } }
  }

  :in_break(time_left) = segment.cue else return none
  allowed = if time_left is some(ms) { ms + max_overrun_ms } else { max_unmarked_ms }
  next_return = returns.get(returns.partition_point(moment => moment <= span.start))
  OpenBreak {
    reached: span.end,
    deadline: min(span.start + allowed, next_return else Int.max_value()),
  }
}
