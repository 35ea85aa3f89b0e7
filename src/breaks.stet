// Works out which moments are commercial breaks.
//
// A mark slides off a list long before its break is over, so a break carries on through unmarked
// segments. Omitting play is far worse than keeping a commercial, so the first sign that a break
// may be over ends it.
import ./catalog { Catalog, Segment }
import ./spans { Cover, Millis, Span, covers }

// How long a break of unknown length may go on without another mark.
const max_unmarked_ms = 300_000

// A "30-second" break is often a few frames longer than it says.
const max_overrun_ms = 500

spec fn end_stated_by(segment: Segment) -> Int? {
  if segment.cue is :in_break(some(time_left)) { segment.span.start + time_left } else { none }
}

// No segment after `mark`, as far as `at`, ends its break, states another length or begins a new
// one.
spec fn is_same_break(segments: [Segment], mark: Int, at: Int, end: Int) -> Bool {
  every i, later in segments {
    if mark < i <= at {
      later.cue is :unmarked or (later.cue is :in_break(none) and later.span.start < end)
    }
  }
}

// The segment ends more than half a second after the end that its server has stated for its break.
spec fn overruns(segments: [Segment], at: Int, span: Span) -> Bool {
  any mark, marked in segments {
    mark <= at
      and end_stated_by(marked) is some(end)
      and is_same_break(segments, mark, at, end)
      and span.end > end + 500
  }
}

spec fn has_return_inside(catalog: Catalog, span: Span) -> Bool {
  any each in catalog.main.segments + catalog.backup.segments {
    each.cue is :back_to_play and span.start < each.span.start < span.end
  }
}

spec fn may_omit_from(segments: [Segment], catalog: Catalog, moment: Int) -> Bool {
  any at, segment in segments {
    segment.span.has(moment)
      and not overruns(segments, at, segment.span)
      and not has_return_inside(catalog, segment.span)
  }
}

// The moment is in a segment that neither overruns its break nor has a return to play inside it.
pub spec fn may_omit(catalog: Catalog, moment: Int) -> Bool {
  may_omit_from(catalog.main.segments, catalog, moment)
    or may_omit_from(catalog.backup.segments, catalog, moment)
}

// Returns the moments that either server marks as a break.
pub fn find(catalog: Catalog) -> Cover {
  claim every moment: Int {
    if covers(result.spans, moment) { may_omit(catalog, moment) }
  }

  main = catalog.main.segments
  backup = catalog.backup.segments
  cue_ins = (returns_to_play(main) + returns_to_play(backup)).sorted()
  prove every each in main {
    if each.cue is :back_to_play { cue_ins.has(each.span.start) }
  }

  prove every each in backup {
    if each.cue is :back_to_play { cue_ins.has(each.span.start) }
  }

  Cover.of(marked_spans(main, backup, cue_ins) + marked_spans(backup, main, cue_ins))
}

fn returns_to_play(segments: [Segment]) -> List<Millis> {
  claim every each in segments {
    if each.cue is :back_to_play { result.has(each.span.start) }
  }

  segments.filter(segment => segment.cue is :back_to_play).map(segment => segment.span.start)
}

// Returns, in order, the stated ends that no later length or return to play has overruled.
fn standing_ends(segments: [Segment], cue_ins: [Millis]) -> List<Int> {
  var ends = List<Int>()
  for segment in segments {
    :in_break(some(time_left)) = segment.cue else continue
    start = segment.span.start
    if ends.last() is some(earlier) and start < earlier { _ = ends.pop() }
    if start + time_left <= next_return(cue_ins, start) { ends.push(start + time_left) }
  }

  ends
}

fn next_return(cue_ins: [Millis], after: Millis) -> Int {
  cue_ins.get(cue_ins.partition_point(moment => moment <= after)) else Int.max_value()
}

// A break that has reached `reached`, and can take in no segment that ends after `deadline`.
type OpenBreak { reached: Millis, deadline: Int, stated_end: Int? }

// A hole in the list may have hidden the return to play, so only a mark takes a break past one.
fn OpenBreak.takes_in(self, span: Span) -> Bool { @reached == span.start and span.end <= @deadline }

fn marked_spans(segments: [Segment], other: [Segment], cue_ins: [Millis]) -> List<Span> {
  proved require cue_ins.is_sorted()
  claim every span in result {
    any at, segment in segments { segment.span == span and not overruns(segments, at, span) }
  }

  claim every span in result {
    every moment in cue_ins { not (span.start < moment < span.end) }
  }

  other_ends = standing_ends(other, cue_ins)
  var marked = List<Span>(), latest: OpenBreak? = none
  for at, segment in segments {
    invariant every mark in 0..at {
      if end_stated_by(segments[mark]) is some(end) and is_same_break(segments, mark, at - 1, end) {
        latest is some(running) and running.stated_end == end and running.deadline <= end + 500
      }
    }

    invariant if latest is some(running) {
      every moment in cue_ins { not (running.reached < moment < running.deadline) }
    }

    latest = break_at(segment, latest, cue_ins, other_ends)
    if edit latest is some(open) and open.takes_in(segment.span) {
      open.reached = segment.span.end
      marked.push(segment.span)
    }
  }

  marked
}

// Returns the break as this segment's mark leaves it. The segment may still not fit inside it.
fn break_at(
  segment: Segment,
  before: OpenBreak?,
  cue_ins: [Millis],
  other_ends: [Int],
) -> OpenBreak? {
  span = segment.span
  if segment.cue is :unmarked { return before }
  :in_break(time_left) = segment.cue else return none

  var stated_end: Int? = time_left.map(ms => span.start + ms)

  // A mark that states no length doesn't lengthen a running break.
  if time_left is none and before is some(running) {
    if running.stated_end is none and running.takes_in(span) { return before }
    if running.stated_end is some(end) and span.start < end { stated_end = end }
  }

  limit = if stated_end is some(end) {
    end + max_overrun_ms
  } else {
    unstated_limit(span, other_ends)
  }

  OpenBreak {
    reached: span.start,
    deadline: min(limit, next_return(cue_ins, span.start)),
    stated_end,
  }
}

// Returns how far a break that begins with `first` may go if its own server states no length.
fn unstated_limit(first: Span, other_ends: [Int]) -> Int {
  limit = max(first.start + max_unmarked_ms, first.end)
  other_end =
    other_ends.get(other_ends.partition_point(end => end <= first.start)) else return limit
  min(limit, other_end + max_overrun_ms)
}
