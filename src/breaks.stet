// Works out which moments are commercial breaks.
//
// A mark slides off a list long before its break is over, so a break carries on through unmarked
// segments, provided that its server gives it an end. Omitting play is far worse than keeping a
// commercial, so the first sign that a break may be over ends it.
import ./catalog { Catalog, Segment, is_in_order }
import ./playlist { max_break_ms }
import ./spans { Cover, Millis, Span, covers }

part proofs/breaks

// How long a break of unknown length may go on without another mark.
const max_unmarked_ms = 300_000

// A "30-second" break is often a few frames longer than it says.
const max_overrun_ms = 500

spec fn end_stated_by(segment: Segment) -> Int? {
  if segment.cue is :in_break(some(time_left)) { segment.span.start + time_left } else { none }
}

// No segment after `mark`, as far as `at`, ends its break, states another length or begins a new
// one.
spec fn is_same_break(segments: [Segment], mark: Int, at: Int, end: Int) -> Bool {
  every i, later in segments {
    if mark < i <= at {
      later.cue is :unmarked or (later.cue is :in_break(none) and later.span.start < end)
    }
  }
}

// The segment ends more than half a second after the end that its server has stated for its break.
spec fn overruns(segments: [Segment], at: Int, span: Span) -> Bool {
  any mark, marked in segments {
    mark <= at
      and end_stated_by(marked) is some(end)
      and is_same_break(segments, mark, at, end)
      and span.end > end + 500
  }
}

// The segment's own server has stated an end for its break.
spec fn has_stated_end(segments: [Segment], at: Int) -> Bool {
  any mark, marked in segments {
    mark <= at and end_stated_by(marked) is some(end) and is_same_break(segments, mark, at, end)
  }
}

// `mark` is marked as a break, and unmarked segments lead from it to `at` with no hole.
spec fn leads_to(segments: [Segment], mark: Int, at: Int) -> Bool {
  0 <= mark <= at < segments.size
    and segments[mark].cue is :in_break(_)
    and every i in mark + 1..=at {
      segments[i].cue is :unmarked and segments[i - 1].span.end == segments[i].span.start
    }
}

spec fn returns_between(segments: [Segment], start: Int, end: Int) -> Bool {
  any each in segments { each.cue is :back_to_play and start < each.span.start < end }
}

// The next mark after this one is a return to play, within five minutes and with no hole before it.
spec fn is_closed(segments: [Segment], mark: Int) -> Bool {
  any back in mark + 1..segments.size {
    leads_to(segments, mark, back - 1)
      and segments[back].cue is :back_to_play
      and segments[back - 1].span.end == segments[back].span.start
      and segments[back].span.start <= segments[mark].span.start + 300_000
  }
}

// The segment at `mark` states an end, and neither a return to play nor a new length comes first.
spec fn is_standing_end(own: [Segment], other: [Segment], mark: Int, end: Int) -> Bool {
  0 <= mark < own.size
    and end_stated_by(own[mark]) == end
    and not returns_between(own, own[mark].span.start, end)
    and not returns_between(other, own[mark].span.start, end)
    and every i in mark + 1..own.size { end_stated_by(own[i]) is none or end <= own[i].span.start }
}

// The span ends more than half a second after an end that the other server states, for a break
// that was still running at `marked`.
spec fn overruns_other(own: [Segment], other: [Segment], marked: Span, span: Span) -> Bool {
  any mark, stating in other {
    end_stated_by(stating) is some(end)
      and is_standing_end(other, own, mark, end)
      and marked.start < end
      and span.end > end + 500
  }
}

// The segment at `at` is part of the break that `mark` marks, and neither server has returned to
// play since.
spec fn is_in_break(own: [Segment], other: [Segment], mark: Int, at: Int) -> Bool {
  leads_to(own, mark, at)
    and not returns_between(own, own[mark].span.start, own[at].span.end)
    and not returns_between(other, own[mark].span.start, own[at].span.end)
    and not overruns(own, at, own[at].span)
    and not overruns_other(own, other, own[mark].span, own[at].span)
    and (mark == at or has_stated_end(own, at) or is_closed(own, mark))
    and (has_stated_end(own, at) or own[at].span.end <= own[mark].span.start + 600_500)
}

spec fn may_omit_from(own: [Segment], other: [Segment], moment: Int) -> Bool {
  any at, segment in own {
    segment.span.has(moment) and any mark in 0..=at { is_in_break(own, other, mark, at) }
  }
}

// The moment is in a segment that one server's marks put wholly inside a break.
spec fn may_omit_from_either(main: [Segment], backup: [Segment], moment: Int) -> Bool {
  may_omit_from(main, backup, moment) or may_omit_from(backup, main, moment)
}

// The segments, if each mark that leaves more than ten minutes stated no length.
spec fn doubted(segments: [Segment]) -> [Segment] {
  segments.map(each => if each.cue is :in_break(some(ms)) and ms > 600_000 {
    Segment { ..each, cue: :in_break(none) }
  } else {
    each
  })
}

// That holds whether or not such lengths are believed.
pub spec fn may_omit(catalog: Catalog, moment: Int) -> Bool {
  may_omit_from_either(catalog.main.segments, catalog.backup.segments, moment)
    and may_omit_from_either(
      doubted(catalog.main.segments),
      doubted(catalog.backup.segments),
      moment,
    )
}

// This leaves out only the unmarked segments of a break that states no length.
spec fn must_omit_from(own: [Segment], other: [Segment], moment: Int) -> Bool {
  any at, segment in own {
    segment.span.has(moment) and any mark in 0..=at {
      is_in_break(own, other, mark, at) and (mark == at or has_stated_end(own, at))
    }
  }
}

spec fn must_omit_from_either(main: [Segment], backup: [Segment], moment: Int) -> Bool {
  must_omit_from(main, backup, moment) or must_omit_from(backup, main, moment)
}

pub spec fn must_omit(catalog: Catalog, moment: Int) -> Bool {
  must_omit_from_either(catalog.main.segments, catalog.backup.segments, moment)
    and must_omit_from_either(
      doubted(catalog.main.segments),
      doubted(catalog.backup.segments),
      moment,
    )
}

// This server marks the moment's own segment, or has said when play is back: by an earlier length
// that reaches it, or by a return to play within five minutes.
spec fn is_marked_or_bounded(segments: [Segment], moment: Int) -> Bool {
  any each in segments {
    (each.cue is :in_break(_) and each.span.has(moment))
      or (end_stated_by(each) is some(end) and each.span.start <= moment < end + 500)
      or (each.cue is :back_to_play and moment < each.span.start <= moment + 300_000)
  }
}

spec fn is_marked_recently(segments: [Segment], moment: Int) -> Bool {
  any each in segments {
    each.cue is :in_break(_) and each.span.start <= moment < each.span.start + 600_500
  }
}

// Returns the moments that either server marks as a break.
pub fn find(catalog: Catalog) -> Cover {
  // Whatever it says, no one mark omits more than ten minutes and half a second.
  claim every moment: Int {
    if covers(result.spans, moment) {
      is_marked_recently(catalog.main.segments, moment)
        or is_marked_recently(catalog.backup.segments, moment)
    }
  }

  // Unmarked time is never omitted unless its server has given the break an end.
  claim every moment: Int {
    if covers(result.spans, moment) {
      is_marked_or_bounded(catalog.main.segments, moment)
        or is_marked_or_bounded(catalog.backup.segments, moment)
    }
  }

  claim every moment: Int {
    if covers(result.spans, moment) { may_omit(catalog, moment) }
  }

  claim every moment: Int {
    if must_omit(catalog, moment) { covers(result.spans, moment) }
  }

  main = catalog.main.segments
  backup = catalog.backup.segments

  // A doubted length can't make a break any longer than no length would, but may still end it.
  as_stated = find_in(main, backup)
  as_stated.shared_with(find_in(without_doubted_lengths(main), without_doubted_lengths(backup)))
}

fn without_doubted_lengths(segments: [Segment]) -> List<Segment> {
  claim result == doubted(segments)

  segments.map(each => Segment {
    ..each,
    cue: if each.cue.is_doubted() { :in_break(none) } else { each.cue },
  })
}

// Believes every length.
fn find_in(main: [Segment], backup: [Segment]) -> Cover {
  proved require is_in_order(main) and is_in_order(backup)
  claim every moment: Int {
    if covers(result.spans, moment) { may_omit_from_either(main, backup, moment) }
  }

  claim every moment: Int {
    if must_omit_from_either(main, backup, moment) { covers(result.spans, moment) }
  }

  cue_ins = (returns_to_play(main) + returns_to_play(backup)).sorted()

  Cover.of(marked_spans(main, backup, cue_ins) + marked_spans(backup, main, cue_ins))
}

fn returns_to_play(segments: [Segment]) -> List<Millis> {
  claim every moment: Millis { result.has(moment) == returns_at(segments, moment) }

  segments.filter(segment => segment.cue is :back_to_play).map(segment => segment.span.start)
}

// Returns, in order, the stated ends that no later length or return to play has overruled.
fn standing_ends(segments: [Segment], cue_ins: [Millis]) -> List<Int> {
  proved require cue_ins.is_sorted() and is_in_order(segments)
  claim result.is_sorted()
  claim every end in result {
    any mark in 0..segments.size {
      end_stated_by(segments[mark]) == end and stands(segments, cue_ins, mark, end)
    }
  }

  claim every mark in 0..segments.size {
    if end_stated_by(segments[mark]) is some(end) and stands(segments, cue_ins, mark, end) {
      result.has(end)
    }
  }

  var ends = List<Int>()
  for at, segment in segments {
    invariant every end in ends {
      any mark in 0..at {
        end_stated_by(segments[mark]) == end and stands(segments[..at], cue_ins, mark, end)
      }
    }

    invariant every i in 0..ends.size - 1 { at > 0 and ends[i] <= segments[at - 1].span.start }

    :in_break(some(time_left)) = segment.cue else continue
    start = segment.span.start
    if ends.last() is some(earlier) and start < earlier { _ = ends.pop() }
    if start + time_left <= next_return(cue_ins, start) { ends.push(start + time_left) }
  }

  ends
}

fn next_return(cue_ins: [Millis], after: Millis) -> Int {
  cue_ins.get(cue_ins.partition_point(moment => moment <= after)) else Int.max_value()
}

// A break that has reached `reached`, and can take in no segment that ends after `deadline`.
type OpenBreak { reached: Millis, deadline: Int, stated_end: Int? }

// A hole in the list may have hidden the return to play, so only a mark takes a break past one.
fn OpenBreak.takes_in(self, span: Span) -> Bool { @reached == span.start and span.end <= @deadline }

fn marked_spans(segments: [Segment], other: [Segment], cue_ins: [Millis]) -> List<Span> {
  proved require are_the_returns(cue_ins, segments, other)
  proved require is_in_order(segments) and is_in_order(other)
  claim every moment: Int {
    if covers(result, moment) { may_omit_from(segments, other, moment) }
  }

  claim every moment: Int {
    if must_omit_from(segments, other, moment) { covers(result, moment) }
  }

  other_ends = standing_ends(other, cue_ins)
  var marked = List<Span>(), latest: OpenBreak? = none, has_cue_in = false
  spec var mark = 0  // the latest segment that has a mark
  for at, segment in segments {
    // A stated end is remembered for as long as its break lasts.
    invariant every k in 0..at {
      if end_stated_by(segments[k]) is some(end) and is_same_break(segments, k, at - 1, end) {
        latest is some(running) and running.stated_end == end and running.deadline <= end + 500
      }
    }

    // An open break began at a mark, and can't pass a return to play.
    invariant if latest is some(running) {
      0 <= mark < at
        and segments[mark].cue is :in_break(_)
        and (every i in mark + 1..at { segments[i].cue is :unmarked })
        and (every moment in cue_ins {
          not (segments[mark].span.start < moment < running.deadline)
        })
    }

    invariant if latest is not none and has_cue_in { is_closed(segments, mark) }
    invariant if latest is some(running) and running.stated_end is none {
      running.deadline <= segments[mark].span.start + 600_500
    }

    // Once it has fallen behind, only another mark revives it.
    invariant if latest is some(running) {
      running.reached < segments[at - 1].span.end
        or (running.reached == segments[at - 1].span.end and leads_to(segments, mark, at - 1))
    }

    // It's held to the other server's end, and any end of its own is one that was stated.
    invariant if latest is some(running) {
      every end in other_ends {
        end <= segments[mark].span.start or running.deadline <= end + 500
      }
    }

    invariant if latest is some(running) and running.stated_end is some(end) {
      any k in 0..at {
        end_stated_by(segments[k]) == end and is_same_break(segments, k, at - 1, end)
      }
    }

    // A break with a stated end stops no sooner than it has to.
    invariant if latest is some(running) and running.stated_end is some(end) {
      running.deadline
          == min(end + 500, outer_limit(segments[mark].span.start, cue_ins, other_ends))
        and (not leads_to(segments, mark, at - 1)
          or running.deadline < segments[at - 1].span.end
          or running.reached == segments[at - 1].span.end)
    }

    invariant every done in 0..at {
      every from in 0..=done {
        if is_in_break(segments, other, from, done)
            and (from == done or has_stated_end(segments, done)) {
          marked.has(segments[done].span)
        }
      }
    }

    spec mark = if segment.cue is :unmarked { mark } else { at }

    is_marked = segment.cue is :in_break(_)
    if is_marked { has_cue_in = runs_to_cue_in(segments, at) }
    latest = break_at(segment, latest, cue_ins, other_ends)
    prove if is_in_break(segments, other, at, at) and not has_stated_end(segments, at) {
      latest is some(open) and open.takes_in(segment.span)
    }

    if edit latest is some(open) and open.takes_in(segment.span) {
      // It moves on even past a segment that's kept, or the next mark would renew its five minutes.
      open.reached = segment.span.end
      if is_marked or has_cue_in or open.stated_end is not none {
        prove leads_to(segments, mark, at)
        prove not overruns(segments, at, segment.span)
        prove is_in_break(segments, other, mark, at)
        marked.push(segment.span)
      }
    }
  }

  marked
}

// Only a return to play shows that the unmarked segments after a mark with no length weren't play.
fn runs_to_cue_in(segments: [Segment], mark: Int) -> Bool {
  proved require 0 <= mark < segments.size and segments[mark].cue is :in_break(_)
  claim result == is_closed(segments, mark)

  for at in mark + 1..segments.size {
    invariant leads_to(segments, mark, at - 1)

    next = segments[at]
    if next.span.start != segments[at - 1].span.end { return false }
    if next.cue is :unmarked { continue }
    return next.cue is :back_to_play
      and next.span.start - segments[mark].span.start <= max_unmarked_ms
  }

  false
}

// Returns the break as this segment's mark leaves it. The segment may still not fit inside it.
fn break_at(
  segment: Segment,
  before: OpenBreak?,
  cue_ins: [Millis],
  other_ends: [Int],
) -> OpenBreak? {
  span = segment.span
  if segment.cue is :unmarked { return before }
  :in_break(time_left) = segment.cue else return none

  var stated_end: Int? = time_left.map(ms => span.start + ms)

  // A mark that states no length doesn't lengthen a running break.
  if time_left is none and before is some(running) {
    if running.stated_end is none and running.takes_in(span) { return before }
    if running.stated_end is some(end) and span.start < end { stated_end = end }
  }

  limit = if stated_end is some(end) {
    end + max_overrun_ms
  } else {
    // Only an old folder can have a segment that's longer than any break.
    span.start + span.length().clamp(max_unmarked_ms, max_break_ms + max_overrun_ms)
  }

  OpenBreak {
    reached: span.start,
    deadline: min(limit, outer_limit(span.start, cue_ins, other_ends)),
    stated_end,
  }
}

// Returns how far a break that's marked at this moment may go, whatever length it states.
fn outer_limit(marked: Millis, cue_ins: [Millis], other_ends: [Int]) -> Int {
  limit = next_return(cue_ins, marked)
  other_end = other_ends.get(other_ends.partition_point(end => end <= marked)) else return limit
  min(limit, other_end + max_overrun_ms)
}
