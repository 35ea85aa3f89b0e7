// Stretches of the broadcast's own time, in whole milliseconds.
import json { Json }
import time

// Milliseconds since 1970, by the dates in the servers' lists and never by this machine's clock.
pub type Millis = Int where time.min_millis <= it <= time.max_millis

// A server may date the same boundary this differently from one poll to the next.
pub const max_drift_ms = 100

// It includes `start` and not `end`, so two spans that meet share no moment.
pub data Span is Json { start: Millis, end: Millis } where start < end

pub fn Span.between(start: Millis, end: Millis) -> Span? {
  if start < end { Span { start, end } } else { none }
}

pub fn Span.length(self) -> Int { @end - @start }

// Returns the shortest span that takes in both.
pub fn Span.widened_to(self, other: Span?) -> Span {
  span = other else return self
  Span { start: min(@start, span.start), end: max(@end, span.end) }
}

pub spec fn Span.has(self, moment: Int) -> Bool { @start <= moment < @end }

pub spec fn covers(spans: [Span], moment: Int) -> Bool {
  any span in spans { span.has(moment) }
}

// How many of the milliseconds from `start` to `end` are in none of the spans.
pub spec fn uncovered_ms(spans: [Span], start: Int, end: Int) -> Int {
  range_list(start, end).count(moment => not covers(spans, moment))
}

pub fn nearest_ms(micros: Int) -> Millis? {
  rounding = if micros.floor_mod(1000) >= 500 { 1 } else { 0 }
  Millis.of(micros.floor_div(1000) + rounding)
}

pub fn date_text(moment: Millis) -> Text { time.format_ms(Moment.from_ms(moment)) }

// A set of moments. Its spans are in order, and don't touch.
pub type Cover { pub readonly spans: List<Span> }
  claim every j in 0..@spans.size {
    every i in 0..j { @spans[i].end < @spans[j].start }
  }

pub fn Cover.of(unsorted: [Span]) -> Cover {
  claim every moment: Int { covers(result.spans, moment) == covers(unsorted, moment) }

  var spans = List<Span>()
  sorted = unsorted.sorted_by(each => each.start)
  for at, span in sorted {
    invariant every moment: Int { covers(spans, moment) == covers(sorted[..at], moment) }
    invariant if spans.last() is some(last) { at > 0 and last.start <= sorted[at - 1].start }

    if spans.last() is some(last) and span.start <= last.end {
      spans[spans.size - 1] = Span { start: last.start, end: max(last.end, span.end) }
    } else {
      spans.push(span)
    }
  }

  Cover { spans }
}

pub fn Cover.has(self, moment: Millis) -> Bool {
  claim result == covers(@spans, moment)

  @first_ending_after(moment) is some(span) and span.start <= moment
}

pub fn Cover.has_all(self, wanted: Span) -> Bool {
  claim result == every moment in wanted.start..wanted.end { covers(@spans, moment) }

  @first_ending_after(wanted.start) is some(span)
    and span.start <= wanted.start
    and wanted.end <= span.end
}

// Returns the moments that are in both covers.
pub fn Cover.shared_with(self, other: Cover) -> Cover {
  claim every moment: Int {
    covers(result.spans, moment) == (covers(@spans, moment) and covers(other.spans, moment))
  }

  Cover.of(@spans.flat_map(span => other.parts_of(span)))
}

fn Cover.parts_of(self, whole: Span) -> List<Span> {
  claim every moment: Int {
    covers(result, moment) == (whole.has(moment) and covers(@spans, moment))
  }

  var parts = List<Span>(), start = whole.start
  while start < whole.end {
    end = @next_edge(start, whole.end)
    if @has(start) { parts.push(Span { start, end }) }
    start = end
  }

  parts
}

// Returns how many milliseconds of `whole` aren't in this cover.
pub fn Cover.length_outside(self, whole: Span) -> Int {
  claim result == uncovered_ms(@spans, whole.start, whole.end)

  var outside = 0, moment = whole.start
  while moment < whole.end {
    edge = @next_edge(moment, whole.end)
    if not @has(moment) { outside += edge - moment }
    moment = edge
  }

  outside
}

// Returns the first moment after this one at which `has` changes, or `limit` if that's sooner.
pub fn Cover.next_edge(self, moment: Millis, limit: Millis) -> Millis {
  claim result <= limit and (moment < result or limit <= moment)
  claim every later in moment..result { covers(@spans, later) == covers(@spans, moment) }

  span = @first_ending_after(moment) else return limit
  min(if span.start > moment { span.start } else { span.end }, limit)
}

fn Cover.first_ending_after(self, moment: Millis) -> Span? {
  @spans.get(@spans.partition_point(span => span.end <= moment))
}
