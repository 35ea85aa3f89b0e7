// Chooses the segments that make up the recording.
//
// The boundaries that the servers agree on divide the broadcast into stretches. The recording can't
// change server inside a stretch, and can at either end, so each stretch is decided by itself.
//
// `non_play` is the breaks and all that's outside the window. `unwanted` is the time that isn't to
// be recorded, which leaves out any commercials that are kept. A helper that works for either calls
// it `excused`, and counts only the time outside it.
import time
import ./catalog { Catalog, Segment, Source, Track, is_in_order, is_listed_at, is_saved_at }
import ./spans { Cover, Millis, Span, covers, uncovered_ms }

part proofs/splice

pub data Pick { source: Source, span: Span }

// Neither server has listed a segment that runs across this moment.
pub spec fn is_agreed(catalog: Catalog, moment: Int) -> Bool {
  catalog.main.segments.all(segment => not (segment.span.start < moment < segment.span.end))
    and catalog.backup.segments.all(segment => not (segment.span.start < moment < segment.span.end))
}

// One segment is over before the next begins, and any switch of server has an agreed moment.
pub spec fn may_join(catalog: Catalog, earlier: Pick, later: Pick) -> Bool {
  earlier.span.end <= later.span.start
    and (earlier.source == later.source
      or any moment in earlier.span.end..=later.span.start { is_agreed(catalog, moment) })
}

pub spec fn is_saved_segment(catalog: Catalog, pick: Pick) -> Bool {
  match pick.source {
    :main => catalog.main.segments.any(each => each.is_saved and each.span == pick.span)
    :backup => catalog.backup.segments.any(each => each.is_saved and each.span == pick.span)
  }
}

pub spec fn is_sound_recording(catalog: Catalog, picks: [Pick]) -> Bool {
  picks.all(pick => is_saved_segment(catalog, pick))
    and every i in 1..picks.size { may_join(catalog, picks[i - 1], picks[i]) }
}

pub spec fn has_time_outside(span: Span, excused: [Span]) -> Bool {
  any moment in span.start..span.end { not covers(excused, moment) }
}

// No agreed moment lies strictly between `start` and `end`.
spec fn is_undivided(catalog: Catalog, start: Int, end: Int) -> Bool {
  every moment in start + 1..end { not is_agreed(catalog, moment) }
}

spec fn is_stretch(catalog: Catalog, start: Int, end: Int) -> Bool {
  start < end
    and is_agreed(catalog, start)
    and is_agreed(catalog, end)
    and is_undivided(catalog, start, end)
    and (is_listed_at(catalog.main.segments, start) or is_listed_at(catalog.backup.segments, start))
}

pub spec fn is_picked(picks: [Pick], moment: Int) -> Bool {
  any pick in picks { pick.span.has(moment) }
}

// How much time, from `start` to `end`, a recording leaves out.
pub spec fn lost_ms(picks: [Pick], excused: [Span], start: Int, end: Int) -> Int {
  range_list(start, end)
    .count(moment => not is_picked(picks, moment) and not covers(excused, moment))
}

// How much time, from `start` to `end`, one server hasn't got saved.
pub spec fn unsaved_ms(segments: [Segment], excused: [Span], start: Int, end: Int) -> Int {
  range_list(start, end)
    .count(moment => not is_saved_at(segments, moment) and not covers(excused, moment))
}

spec fn has_all_saved(segments: [Segment], excused: [Span], start: Int, end: Int) -> Bool {
  every moment in start..end { is_saved_at(segments, moment) or covers(excused, moment) }
}

// The recording may switch at `start` and at `end`, and one server has all the play between saved.
pub spec fn one_server_supplies(catalog: Catalog, non_play: [Span], start: Int, end: Int) -> Bool {
  is_agreed(catalog, start)
    and is_agreed(catalog, end)
    and (has_all_saved(catalog.main.segments, non_play, start, end)
      or has_all_saved(catalog.backup.segments, non_play, start, end))
}

// How much play is missing, and how much of all that's wanted, which may include commercials.
pub spec data Loss { play_ms: Int, wanted_ms: Int }

// Play comes first, so no number of commercials makes up for a moment of it.
pub spec fn Loss.is_at_most(self, other: Loss) -> Bool {
  @play_ms < other.play_ms or (@play_ms == other.play_ms and @wanted_ms <= other.wanted_ms)
}

pub spec fn loss_of(
  picks: [Pick],
  non_play: [Span],
  unwanted: [Span],
  start: Int,
  end: Int,
) -> Loss {
  Loss {
    play_ms: lost_ms(picks, non_play, start, end),
    wanted_ms: lost_ms(picks, unwanted, start, end),
  }
}

spec fn loss_at(
  segments: [Segment],
  non_play: [Span],
  unwanted: [Span],
  start: Int,
  end: Int,
) -> Loss {
  Loss {
    play_ms: unsaved_ms(segments, non_play, start, end),
    wanted_ms: unsaved_ms(segments, unwanted, start, end),
  }
}

// All play is wanted.
pub spec fn wants_play(non_play: [Span], unwanted: [Span]) -> Bool {
  every moment: Int { covers(non_play, moment) or not covers(unwanted, moment) }
}

// From `start` to `end`, the recording loses no more than either server would by itself.
pub spec fn matches_both(
  catalog: Catalog,
  non_play: [Span],
  unwanted: [Span],
  picks: [Pick],
  start: Int,
  end: Int,
) -> Bool {
  loss = loss_of(picks, non_play, unwanted, start, end)
  loss.is_at_most(loss_at(catalog.main.segments, non_play, unwanted, start, end))
    and loss.is_at_most(loss_at(catalog.backup.segments, non_play, unwanted, start, end))
}

// Returns the recording's segments, in order. Each stretch comes from the server that has more of
// its play saved, or else more of its wanted commercials, and from the main one if they're level.
pub fn choose(catalog: Catalog, non_play: Cover, unwanted: Cover) -> List<Pick> {
  proved require wants_play(non_play.spans, unwanted.spans)
  claim every pick in result {
    is_saved_segment(catalog, pick) and has_time_outside(pick.span, unwanted.spans)
  }

  claim every i in 1..result.size { may_join(catalog, result[i - 1], result[i]) }
  claim every start: Int, end: Int {
    if is_agreed(catalog, start) and is_agreed(catalog, end) {
      matches_both(catalog, non_play.spans, unwanted.spans, result, start, end)
    }
  } by {
    stretches_add_up(catalog, non_play.spans, unwanted.spans, result, start, end)
  }

  var picks = List<Pick>()
  all_stretches = stretches(catalog)
  for at, stretch in all_stretches {
    invariant if picks.last() is some(last) {
      at > 0 and last.span.end <= all_stretches[at - 1].end
    }

    invariant every done in all_stretches[..at] {
      has_the_better(catalog, non_play.spans, unwanted.spans, picks, done.start, done.end)
    }

    picks.append(choose_in(stretch, catalog, non_play, unwanted))
  }

  picks
}

fn choose_in(stretch: Span, catalog: Catalog, non_play: Cover, unwanted: Cover) -> List<Pick> {
  proved require is_agreed(catalog, stretch.start) and is_agreed(catalog, stretch.end)
  claim every pick in result {
    is_saved_segment(catalog, pick) and has_time_outside(pick.span, unwanted.spans)
  }

  claim every pick in result {
    stretch.start <= pick.span.start and pick.span.end <= stretch.end
  }

  claim every i in 1..result.size {
    result[i - 1].source == result[i].source and result[i - 1].span.end <= result[i].span.start
  }

  claim has_the_better(catalog, non_play.spans, unwanted.spans, result, stretch.start, stretch.end)

  from_main = saved_ms(catalog.main, stretch, non_play)
  from_backup = saved_ms(catalog.backup, stretch, non_play)
  prefers_backup = if from_backup == from_main {
    saved_ms(catalog.backup, stretch, unwanted) > saved_ms(catalog.main, stretch, unwanted)
  } else {
    from_backup > from_main
  }

  source: Source = if prefers_backup { :backup } else { :main }
  segments = catalog.track(source).overlapping(stretch)
  var picks = List<Pick>()
  for at, segment in segments {
    invariant every done in segments[..at] {
      every moment in done.span.start..done.span.end {
        not done.is_saved or covers(unwanted.spans, moment) or is_picked(picks, moment)
      }
    }

    if segment.is_saved and not unwanted.has_all(segment.span) {
      picks.push(Pick { source, span: segment.span })
    }
  }

  picks
}

spec fn is_listed_up_to(segments: [Segment], moment: Int) -> Bool {
  any segment in segments { moment <= segment.span.end }
}

// Both servers have listed as far as this agreed moment, so no later segment can run across it.
spec fn is_settled(catalog: Catalog, moment: Int) -> Bool {
  is_agreed(catalog, moment)
    and is_listed_up_to(catalog.main.segments, moment)
    and is_listed_up_to(catalog.backup.segments, moment)
}

// Returns the stretches whose wanted time has all been saved from the main server, where the
// backup's segments aren't needed. A stretch that either server hasn't listed to its end may yet
// grow to take in a hole, so it doesn't count.
pub fn complete_on_main(catalog: Catalog, unwanted: Cover) -> Cover {
  claim every moment: Int {
    if covers(result.spans, moment) {
      is_saved_at(catalog.main.segments, moment) or covers(unwanted.spans, moment)
    }
  }

  // Whatever the main server loses later, the recording can change to the backup in between.
  claim every moment: Int {
    if covers(result.spans, moment) {
      any span: Span {
        span.has(moment)
          and is_settled(catalog, span.end)
          and has_all_saved(catalog.main.segments, unwanted.spans, span.start, span.end)
      }
    }
  }

  main_end = catalog.main.last_end() else return Cover.of([])
  backup_end = catalog.backup.last_end() else return Cover.of([])
  complete = stretches(catalog).filter(stretch => {
    stretch.end <= min(main_end, backup_end)
      and saved_ms(catalog.main, stretch, unwanted) == unwanted.length_outside(stretch)
  })

  prove every stretch in complete {
    has_all_saved(catalog.main.segments, unwanted.spans, stretch.start, stretch.end)
  } by {
    nothing_unsaved(catalog.main.segments, unwanted.spans, stretch.start, stretch.end)
  }

  Cover.of(complete)
}

fn saved_ms(track: Track, stretch: Span, excused: Cover) -> Int {
  proved require track.segments.all(
    segment => not (segment.span.start < stretch.start < segment.span.end)
  )
  proved require track.segments.all(
    segment => not (segment.span.start < stretch.end < segment.span.end)
  )
  claim result
    == uncovered_ms(excused.spans, stretch.start, stretch.end)
      - unsaved_ms(track.segments, excused.spans, stretch.start, stretch.end)

  segments = track.overlapping(stretch)
  proof saved_time_adds_up(segments, excused.spans, stretch.start, stretch.end)
  prove every moment in stretch.start..stretch.end {
    is_saved_at(segments, moment) == is_saved_at(track.segments, moment)
  }

  segments.sum(segment => if segment.is_saved { excused.length_outside(segment.span) } else { 0 })
}

fn stretches(catalog: Catalog) -> List<Span> {
  claim every span in result {
    is_agreed(catalog, span.start) and is_agreed(catalog, span.end)
  }

  claim every i in 1..result.size { result[i - 1].end == result[i].start }
  claim every from: Int, to: Int {
    if is_stretch(catalog, from, to) {
      any span in result { span.start == from and span.end == to }
    }
  }

  boundaries = (catalog.main.boundaries() + catalog.backup.boundaries()).sorted()
  var found = List<Span>(), start: Millis? = none
  prove every from: Int, to: Int {
    if is_stretch(catalog, from, to) {
      boundaries.any(each => each == from) and boundaries.any(each => each == to)
    }
  } by {
    stretch_ends_are_boundaries(catalog, from, to)
  }

  for at, boundary in boundaries {
    invariant every done in boundaries[..at] {
      if is_agreed(catalog, done) { start is some(moment) and done <= moment }
    }

    invariant every from: Int, to: Int {
      if is_stretch(catalog, from, to) and start is some(moment) and to <= moment {
        any span in found { span.start == from and span.end == to }
      }
    }

    invariant if start is some(moment) { is_agreed(catalog, moment) }
    invariant if found.last() is some(last) { start == last.end }

    if catalog.main.is_mid_segment(boundary) or catalog.backup.is_mid_segment(boundary) { continue }
    if start is some(previous) { found.push(Span.between(previous, boundary) else continue) }

    start = boundary
  }

  found
}
