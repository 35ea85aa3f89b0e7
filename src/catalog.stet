// Every segment that each server has listed so far, placed on the broadcast's clock.
import json { Json }
import ./playlist { Cue, Item, Marks }
import ./spans { Millis, Span, covers, max_drift_ms }
import ./window { Window }

// Two servers that cut at the same frame may still round its time this differently.
const max_rounding_ms = 2

pub type Source = main | backup

pub Source is Json

pub fn Source.other(self) -> Source {
  if self is :main { :backup } else { :main }
}

pub data Segment is Json {
  span: Span,
  cue: Cue = :unmarked,
  is_saved: Bool = false,
  follows_discontinuity: Bool = false,
}

pub table Flaw | explanation: Str {
  overlaps     | "it overlaps another from the same server"
  too_long     | "it's listed as longer than 60 seconds"
}

pub Flaw is Json

// A segment that can't be used. Its time counts as broadcast, so that its loss shows as a gap, but
// it has no say in breaks or in where the recording may change server.
pub data Ignored is Json { span: Span, flaw: Flaw }

pub spec fn is_listed_at(segments: [Segment], moment: Int) -> Bool {
  any segment in segments { segment.span.has(moment) }
}

pub spec fn is_saved_at(segments: [Segment], moment: Int) -> Bool {
  any segment in segments { segment.is_saved and segment.span.has(moment) }
}

// One server's segments.
pub type Track {
  pub readonly segments: List<Segment> = [],
  pub readonly ignored: List<Ignored> = [],  // in the order in which they were first seen
}
  // The segments are in order, and none overlaps another.
  claim every i in 1..@segments.size { @segments[i - 1].span.end <= @segments[i].span.start }

  // A segment is never removed or moved, and its mark never changes to one that ends a break later.
  claim every method { keeps_segments(old @segments, @segments) }
  claim every method { keeps_ignored(old @ignored, @ignored) }

pub spec fn keeps_ignored(before: [Ignored], after: [Ignored]) -> Bool {
  before.size <= after.size and every i in 0..before.size { after[i] == before[i] }
}

// The listed time is known, to within drift, as a segment's or as an ignored one's.
pub spec fn Track.counts(self, listed: Span) -> Bool {
  @segments.any(each => is_near(each.span, listed))
    or @ignored.any(each => is_near(each.span, listed))
}

spec fn has_span(segments: [Segment], span: Span) -> Bool {
  any segment in segments { segment.span == span }
}

pub spec fn has_saved(segments: [Segment], span: Span) -> Bool {
  any segment in segments { segment.span == span and segment.is_saved }
}

// The span is noted with this mark, or with one that ends a break sooner.
spec fn has_marked(segments: [Segment], span: Span, cue: Cue) -> Bool {
  any segment in segments { segment.span == span and ends_no_later(segment.cue, cue) }
}

pub spec fn keeps_segments(before: [Segment], after: [Segment]) -> Bool {
  every segment in before { has_marked(after, segment.span, segment.cue) }
}

pub spec fn is_in_order(segments: [Segment]) -> Bool {
  every j in 0..segments.size {
    every i in 0..j { segments[i].span.end <= segments[j].span.start }
  }
}

// The track's claim is about neighbors, so that it's quick to test on a saved catalog.
proof fn all_in_order(segments: [Segment]) {
  require every i in 1..segments.size { segments[i - 1].span.end <= segments[i].span.start }
  claim is_in_order(segments)

  if segments.size > 1 { all_in_order(segments[..segments.size - 1]) }
}

pub Track is Json

pub data Catalog {
  main: Track = Track {},
  backup: Track = Track {},
  declared_end: Millis? = none,  // the latest moment at which a server has ended its list
}

pub Catalog is Json { is_saved = true }

pub fn Catalog.track(self, source: Source) -> edit Track {
  if source is :main { @main } else { @backup }
}

spec fn Track.lists(self, moment: Int) -> Bool {
  is_listed_at(@segments, moment) or @ignored.any(each => each.span.has(moment))
}

// The moment is in the window, and in a segment that either server has listed, even an ignored one.
pub spec fn Catalog.lists(self, window: Window, moment: Int) -> Bool {
  window.has(moment) and (@main.lists(moment) or @backup.lists(moment))
}

pub spec fn Catalog.has_no_broadcast(self, window: Window, is_final: Bool) -> Bool {
  not (is_final and window.from is not none and window.until is not none)
    and every moment: Int { not @lists(window, moment) }
}

// The span has all that's listed in the window. Each of its ends is the window's if that's given,
// and otherwise a listed one. But only final reports go on to `until`.
spec fn Catalog.is_broadcast(self, window: Window, is_final: Bool, span: Span) -> Bool {
  until = if is_final { window.until } else { none }
  (every moment: Int { not @lists(window, moment) or span.has(moment) })
    and (span.start == window.from or (window.from is none and @lists(window, span.start)))
    and (span.end == until or (until is none and @lists(window, span.end - 1)))
}

// Returns the time that the reports account for. They're final once the run has ended by itself,
// and before that the rest of the window may yet be listed.
pub fn Catalog.broadcast(self, window: Window, is_final: Bool) -> Span? {
  claim (result is none) == @has_no_broadcast(window, is_final)
  claim if result is some(whole) { @is_broadcast(window, is_final, whole) }

  listed = @extent(window)
  until = if is_final { window.until } else { none }
  Span { start: try (window.from else listed?.start), end: try (until else listed?.end) }
}

// Returns the time from the first moment that either server has listed in the window to the last.
pub fn Catalog.extent(self, window: Window = Window {}) -> Span? {
  claim every moment: Int {
    if @lists(window, moment) { result is some(whole) and whole.has(moment) }
  }

  claim if result is some(whole) {
    @lists(window, whole.start) and @lists(window, whole.end - 1)
  }

  main = @main.extent(window) else return @backup.extent(window)
  main.widened_to(@backup.extent(window))
}

pub fn Catalog.note_list_ended(edit self, source: Source) {
  claim @main == old @main and @backup == old @backup

  end = @track(source).extent()?.end else return
  @declared_end = max(end, @declared_end else end)
}

// Says whether a server has reached the window's end, or else a list has ended and nothing later
// has been listed. A list that ended before the window opened may be an earlier game's.
pub fn Catalog.reaches_the_end(self, window: Window) -> Bool {
  Source.all.any(source => @track(source).last_end() is some(end) and window.closes_by(end))
    or (@declared_end is some(end) and @extent()?.end == end and not window.opens_after(end))
}

pub spec fn is_near(noted: Span, listed: Span) -> Bool {
  -100 <= noted.start - listed.start <= 100 and -100 <= noted.end - listed.end <= 100
}

spec fn ends_no_later(cue: Cue, other: Cue) -> Bool {
  match other {
    :unmarked => true
    :in_break(none) => cue is not :unmarked
    :in_break(some(limit)) => cue is :back_to_play or (cue is :in_break(some(ms)) and ms <= limit)
    :back_to_play => cue is :back_to_play
  }
}

// The only change is a new, unsaved segment.
spec fn is_added(before: [Segment], after: [Segment], span: Span, item: Item) -> Bool {
  added = Segment {
    span,
    cue: item.cue,
    is_saved: false,
    follows_discontinuity: item.follows_discontinuity,
  }

  any at in 0..=before.size { after == before[..at] + [added] + before[at..] }
}

// The only change is that a known segment has whichever of its two marks ends a break sooner.
spec fn is_marked_again(before: [Segment], after: [Segment], span: Span, cue: Cue) -> Bool {
  any at, known in before {
    known.span == span and any standing in [known.cue, cue] {
      ends_no_later(standing, known.cue)
        and ends_no_later(standing, cue)
        and after == before.with_item_at(at, Segment { ..known, cue: standing })
    }
  }
}

// A listed segment may be ignored if it's too long, if a different one overlaps it by more than
// drift, or if it's so short that drift could hide it.
pub spec fn may_ignore(segments: [Segment], item: Item) -> Bool {
  listed = item.span
  item.is_too_long or listed.end - listed.start <= 200 or any known in segments {
    not is_near(known.span, listed)
      and listed.start + 100 < known.span.end
      and known.span.start < listed.end - 100
  }
}

// An item that wasn't placed is added to those that are ignored, unless it's one of them already.
spec fn ignores_only(before: [Ignored], after: [Ignored], item: Item, placed: Span?) -> Bool {
  flaw: Flaw = if item.is_too_long { :too_long } else { :overlaps }
  if placed is none and not before.any(each => is_near(each.span, item.span)) {
    after == before + [Ignored { span: item.span, flaw }]
  } else {
    after == before
  }
}

// Notes a listed segment, and returns the span that it's known by from now on. Returns none, and
// keeps it as ignored, if it's too long or it contradicts what this server listed before.
pub fn Catalog.add(edit self, source: Source, item: Item) -> Span? {
  spec before = (old self).track(source).segments
  claim @track(source.other()) == (old self).track(source.other())
    and @declared_end == old @declared_end
  claim if result is some(span) {
    is_near(span, item.span)
      and (is_added(before, @track(source).segments, span, item)
        or is_marked_again(before, @track(source).segments, span, item.cue))
  } else {
    @track(source).segments == before and may_ignore(before, item)
  }

  claim if item.is_too_long { result is none }
  claim @track(source).counts(item.span)
  claim ignores_only((old self).track(source).ignored, @track(source).ignored, item, result)

  // A segment that's listed again is known by the same span.
  claim every known in before {
    if not item.is_too_long and item.span.length() > 200 and is_near(known.span, item.span) {
      result == known.span
    }
  }

  proof all_in_order(before)

  if item.is_too_long {
    @track(source).ignore(item.span, :too_long)
    return none
  }

  placed = if source is :main { @main.add(item, @backup) } else { @backup.add(item, @main) }
  if placed is none { @track(source).ignore(item.span, :overlaps) }
  placed
}

// Nothing is saved that wasn't before.
pub spec fn saves_nothing(before: [Segment], after: [Segment]) -> Bool {
  every segment in after { not segment.is_saved or has_saved(before, segment.span) }
}

// The segment's span and any break mark are as they were before, or come from one of the items.
spec fn is_accounted_for(segment: Segment, before: [Segment], items: [Item]) -> Bool {
  (has_span(before, segment.span) or items.any(item => is_near(segment.span, item.span)))
    and (segment.cue is not :in_break(_)
      or before.any(known => known.span == segment.span and known.cue == segment.cue)
      or items.any(item => is_near(segment.span, item.span) and item.cue == segment.cue))
}

// Notes a list's segments, which come in order, and returns what `add` does for each.
pub fn Catalog.add_all(edit self, source: Source, items: [Item]) -> List<Span?> {
  spec before = (old self).track(source).segments
  claim @track(source.other()) == (old self).track(source.other())
  claim keeps_segments(before, @track(source).segments)
    and saves_nothing(before, @track(source).segments)
  claim every segment in @track(source).segments { is_accounted_for(segment, before, items) }
  claim saves_nothing(@track(source).segments, before)
  claim keeps_ignored((old self).track(source).ignored, @track(source).ignored)
  claim every item in items { @track(source).counts(item.span) }
  claim result.size == items.size
  claim every at, item in items {
    if result[at] is some(span) {
      is_near(span, item.span)
        and has_marked(@track(source).segments, span, item.cue)
        and not item.is_too_long
    } else {
      may_ignore(@track(source).segments, item)
    }
  }

  var placed = List<Span?>(), marks = Marks {}
  for at, item in items {
    invariant @track(source.other()) == (old self).track(source.other())
    invariant placed.size == at

    marks.add(item.cue, item.follows_discontinuity)
    span = @add(source, item.with_marks(marks))
    placed.push(span)
    if span is not none { marks = Marks {} }
  }

  placed
}

fn Track.add(edit self, item: Item, other: Track) -> Span? {
  middle = item.span.start + item.span.length() / 2
  at = @count_started_by(middle)
  if at > 0 and middle < @segments[at - 1].span.end { return @list_again(at - 1, item) }

  // Drift is measured from the listed dates, as it will be when the segment is listed again.
  var start = other.rounded(item.span.start), end = other.rounded(item.span.end)
  if at > 0 {
    previous_end = @segments[at - 1].span.end
    may_be_hole = item.follows_discontinuity and start > previous_end + max_rounding_ms
    if is_drift(item.span.start, previous_end) and not may_be_hole { start = previous_end }
    if start < previous_end { return none }
  }

  if @segments.get(at) is some(next) {
    if is_drift(item.span.end, next.span.start) { end = next.span.start }
    if end > next.span.start { return none }
  }

  span = try Span.between(start, end)
  @segments.insert(at, Segment {
    span,
    cue: item.cue,
    follows_discontinuity: item.follows_discontinuity,
  })

  span
}

fn Track.list_again(edit self, at: Int, item: Item) -> Span? {
  known = @segments[at].span
  if not is_same_segment(item.span, known) { return none }

  if replaces(item.cue, @segments[at].cue) { @segments[at].cue = item.cue }
  known
}

fn Track.ignore(edit self, span: Span, flaw: Flaw) {
  if @ignored.any(known => is_same_segment(span, known.span)) { return }
  @ignored.push(Ignored { span, flaw })
}

// A mark may come late. After that, it gives way only to one that ends the break sooner.
fn replaces(later: Cue, earlier: Cue) -> Bool {
  match (later, earlier) {
    (_, :unmarked) | (:back_to_play, _) | (:in_break(some(_)), :in_break(none)) => true
    (:in_break(some(new_ms)), :in_break(some(old_ms))) => new_ms < old_ms
    else => false
  }
}

fn is_drift(a: Millis, b: Millis) -> Bool { (a - b).abs() <= max_drift_ms }

pub fn is_same_segment(a: Span, b: Span) -> Bool {
  is_drift(a.start, b.start) and is_drift(a.end, b.end)
}

// Returns this track's boundary if only rounding sets it apart from `moment`, or else `moment`.
fn Track.rounded(self, moment: Millis) -> Millis {
  near = @segments[..@count_started_by(moment + max_rounding_ms)].last() else return moment
  if (near.span.start - moment).abs() <= max_rounding_ms { return near.span.start }
  if (near.span.end - moment).abs() <= max_rounding_ms { return near.span.end }
  moment
}

fn Track.count_started_by(self, moment: Int) -> Int {
  @segments.partition_point(segment => segment.span.start <= moment)
}

fn Track.extent(self, window: Window = Window {}) -> Span? {
  claim every moment: Int {
    if window.has(moment) and @lists(moment) { result is some(whole) and whole.has(moment) }
  }

  claim if result is some(whole) {
    window.has(whole.start)
      and @lists(whole.start)
      and window.has(whole.end - 1)
      and @lists(whole.end - 1)
  }

  var whole: Span? = none
  listed = @segments.map(each => each.span) + @ignored.map(each => each.span)
  for at, span in listed {
    invariant every moment: Int {
      if window.has(moment) and covers(listed[..at], moment) {
        whole is some(so_far) and so_far.has(moment)
      }
    }

    if window.clip(span) is some(kept) { whole = kept.widened_to(whole) }
  }

  whole
}

// Returns the end of the last segment that isn't ignored.
pub fn Track.last_end(self) -> Millis? { @segments.last()?.span.end }

// Counts the segments, ignored or not, that start before the window closes.
pub fn Track.count_before_close(self, window: Window) -> Int {
  @segments.count(each => not window.closes_by(each.span.start))
    + @ignored.count(each => not window.closes_by(each.span.start))
}

pub fn Track.boundaries(self) -> List<Millis> {
  claim every segment in @segments {
    result.has(segment.span.start) and result.has(segment.span.end)
  }

  @segments.map(segment => segment.span.start) + @segments.map(segment => segment.span.end)
}

// Says whether a cut at this moment would divide a segment.
pub fn Track.is_mid_segment(self, moment: Millis) -> Bool {
  claim result == @segments.any(segment => segment.span.start < moment < segment.span.end)

  @segments[..@count_started_by(moment - 1)].last() is some(segment) and moment < segment.span.end
}

// Returns the segments that share a moment with `span`.
pub fn Track.overlapping(self, span: Span) -> [Segment] {
  claim every segment in result {
    @segments.has(segment) and segment.span.start < span.end and span.start < segment.span.end
  }

  claim every segment in @segments {
    if segment.span.start < span.end and span.start < segment.span.end { result.has(segment) }
  }

  claim is_in_order(result)

  proof all_in_order(@segments)

  first = @segments.partition_point(segment => segment.span.end <= span.start)
  @segments[first..@count_started_by(span.end - 1)]
}

// `span` is one that `Catalog.add` returned for this track.
pub fn Track.set_saved(edit self, span: Span, is_saved: Bool) {
  claim @segments.size == (old @segments).size and @ignored == old @ignored
  claim every at, was in old @segments {
    @segments[at] == if was.span == span { Segment { ..was, is_saved } } else { was }
  }

  @segments[@position_of(span)].is_saved = is_saved
}

pub fn Track.is_saved(self, span: Span) -> Bool {
  claim result == has_saved(@segments, span)

  @segments[@position_of(span)].is_saved
}

pub fn Track.follows_discontinuity(self, span: Span) -> Bool {
  @segments[@position_of(span)].follows_discontinuity
}

fn Track.position_of(self, span: Span) -> Int {
  at = @count_started_by(span.start) - 1
  if at < 0 or @segments[at].span != span { panic("a segment never leaves the catalog") }
  at
}
