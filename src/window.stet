// The part of a broadcast that a run is asked to record: its dates, and whether that includes the
// commercials.
import time
import ./spans { Cover, Millis, Span, covers }

// It includes `from` and not `until`. An end that's none is open.
pub data Window { from: Millis? = none, until: Millis? = none, keeps_breaks: Bool = false }
  where is_ordered(from, until)

pub fn is_ordered(from: Millis?, until: Millis?) -> Bool {
  not (from is some(start) and until is some(end) and end <= start)
}

pub spec fn Window.has(self, moment: Int) -> Bool {
  (@from else time.min_millis) <= moment < (@until else time.max_millis)
}

// Says whether something that ends at this moment is over by the time that the window opens. If its
// end isn't known, it may be.
pub fn Window.opens_after(self, end: Millis?) -> Bool {
  @from is some(from) and (end else from) <= from
}

// Says whether the window has closed by this moment.
pub fn Window.closes_by(self, moment: Millis) -> Bool { @until is some(until) and until <= moment }

// Returns the part of the span that's in the window.
pub fn Window.clip(self, span: Span) -> Span? {
  claim every moment: Int {
    (result is some(kept) and kept.has(moment)) == (span.has(moment) and @has(moment))
  }

  Span.between(max(span.start, @from else span.start), min(span.end, @until else span.end))
}

// Returns the moments whose loss isn't a gap: the breaks, and all that's outside the window.
pub fn Window.non_play(self, breaks: Cover) -> Cover {
  claim every moment: Int {
    covers(result.spans, moment)
      == (covers(breaks.spans, moment)
        or (time.min_millis <= moment < time.max_millis and not @has(moment)))
  }

  var spans = copy breaks.spans
  if @from is some(from) and Span.between(time.min_millis, from) is some(before) {
    spans.push(before)
  }

  if @until is some(until) and Span.between(until, time.max_millis) is some(after) {
    spans.push(after)
  }

  Cover.of(spans)
}

// Returns the moments that aren't worth recording: all that's outside the window, and the breaks
// unless they're kept.
pub fn Window.unwanted(self, breaks: Cover) -> Cover {
  claim every moment: Int {
    covers(result.spans, moment)
      == ((covers(breaks.spans, moment) and not @keeps_breaks)
        or (time.min_millis <= moment < time.max_millis and not @has(moment)))
  }

  if @keeps_breaks { @non_play(Cover.of([])) } else { @non_play(breaks) }
}
