// Why choosing each stretch by itself loses the least play.
part of splice

// Adding up the time in each saved segment counts each of its moments once.
proof fn saved_time_adds_up(segments: [Segment], excused: [Span], start: Int, end: Int) {
  require start <= end, is_in_order(segments)
  require every segment in segments { start <= segment.span.start and segment.span.end <= end }
  claim segments.sum(segment => if segment.is_saved {
    uncovered_ms(excused, segment.span.start, segment.span.end)
  } else {
    0
  }) == uncovered_ms(excused, start, end) - unsaved_ms(segments, excused, start, end)

  if segments.last() is some(last) {
    earlier = segments[..segments.size - 1]
    saved_time_adds_up(earlier, excused, start, last.span.start)

    prove every moment in last.span.start..last.span.end {
      is_saved_at(segments, moment) == last.is_saved
    }

    prove every moment in last.span.end..end { not is_saved_at(segments, moment) }
    prove unsaved_ms(segments, excused, start, last.span.start)
      == unsaved_ms(earlier, excused, start, last.span.start)
    prove unsaved_ms(segments, excused, last.span.start, last.span.end)
      == if last.is_saved { 0 } else { uncovered_ms(excused, last.span.start, last.span.end) }
    prove unsaved_ms(segments, excused, last.span.end, end)
      == uncovered_ms(excused, last.span.end, end)
  }
}

proof fn nothing_unsaved(segments: [Segment], excused: [Span], start: Int, end: Int) {
  decreases end - start
  claim (unsaved_ms(segments, excused, start, end) == 0)
    == has_all_saved(segments, excused, start, end)

  if start < end { nothing_unsaved(segments, excused, start, end - 1) }
}

spec fn has_saved_time_of(
  segments: [Segment],
  excused: [Span],
  picks: [Pick],
  start: Int,
  end: Int,
) -> Bool {
  every moment in start..end {
    if is_saved_at(segments, moment) { is_picked(picks, moment) or covers(excused, moment) }
  }
}

// The picks have all that's wanted of what the better server has saved. More picks can't make this
// false.
spec fn has_the_better(
  catalog: Catalog,
  non_play: [Span],
  unwanted: [Span],
  picks: [Pick],
  start: Int,
  end: Int,
) -> Bool {
  main = catalog.main.segments
  backup = catalog.backup.segments
  main_loss = loss_at(main, non_play, unwanted, start, end)
  if main_loss.is_at_most(loss_at(backup, non_play, unwanted, start, end)) {
    has_saved_time_of(main, unwanted, picks, start, end)
  } else {
    has_saved_time_of(backup, unwanted, picks, start, end)
  }
}

spec fn is_boundary(segments: [Segment], moment: Int) -> Bool {
  any segment in segments { segment.span.start == moment or segment.span.end == moment }
}

proof fn stretch_ends_are_boundaries(catalog: Catalog, start: Int, end: Int) {
  require is_stretch(catalog, start, end)
  claim is_boundary(catalog.main.segments, start) or is_boundary(catalog.backup.segments, start)
  claim is_boundary(catalog.main.segments, end) or is_boundary(catalog.backup.segments, end)
}

// The first agreed moment after `start`, or `end` if that's sooner.
spec fn next_agreed(catalog: Catalog, start: Int, end: Int) -> Int {
  decreases end - start
  claim result == end or (start < result < end and is_agreed(catalog, result))
  claim is_undivided(catalog, start, result)

  if end <= start + 1 { return end }
  if is_agreed(catalog, start + 1) { start + 1 } else { next_agreed(catalog, start + 1, end) }
}

// Picks that have all that's wanted of a server's saved time have all of its saved play too.
proof fn loses_no_more(
  segments: [Segment],
  non_play: [Span],
  unwanted: [Span],
  picks: [Pick],
  start: Int,
  end: Int,
) {
  decreases end - start
  require wants_play(non_play, unwanted)
  claim if has_saved_time_of(segments, unwanted, picks, start, end) {
    lost_ms(picks, non_play, start, end) <= unsaved_ms(segments, non_play, start, end)
      and lost_ms(picks, unwanted, start, end) <= unsaved_ms(segments, unwanted, start, end)
  }

  if start < end {
    loses_no_more(segments, non_play, unwanted, picks, start, end - 1)
  }
}

// The time between two agreed moments is made of stretches, and of time that nobody listed.
proof fn stretches_add_up(
  catalog: Catalog,
  non_play: [Span],
  unwanted: [Span],
  picks: [Pick],
  start: Int,
  end: Int,
) {
  decreases end - start
  require is_agreed(catalog, start), is_agreed(catalog, end), wants_play(non_play, unwanted)
  require every from: Int, to: Int {
    if is_stretch(catalog, from, to) {
      has_the_better(catalog, non_play, unwanted, picks, from, to)
    }
  }

  claim matches_both(catalog, non_play, unwanted, picks, start, end)

  middle = next_agreed(catalog, start, end)
  if middle < end {
    stretches_add_up(catalog, non_play, unwanted, picks, start, middle)
    stretches_add_up(catalog, non_play, unwanted, picks, middle, end)
  } else if start < end {
    prove is_undivided(catalog, start, end)
    prove is_stretch(catalog, start, end) or end == start + 1 by {
      prove end == start + 1 or not is_agreed(catalog, start + 1)
    }

    // The picks lose no more than the better server, which loses no more than the other.
    prove has_the_better(catalog, non_play, unwanted, picks, start, end)
    loses_no_more(catalog.main.segments, non_play, unwanted, picks, start, end)
    loses_no_more(catalog.backup.segments, non_play, unwanted, picks, start, end)
  }
}

proof fn nothing_lost(picks: [Pick], excused: [Span], start: Int, end: Int) {
  decreases end - start
  claim lost_ms(picks, excused, start, end) > 0
    or every moment in start..end { is_picked(picks, moment) or covers(excused, moment) }

  if start < end { nothing_lost(picks, excused, start, end - 1) }
}

pub proof fn supplied_play_is_kept(
  catalog: Catalog,
  non_play: [Span],
  unwanted: [Span],
  picks: [Pick],
  start: Int,
  end: Int,
) {
  require one_server_supplies(catalog, non_play, start, end)
  require matches_both(catalog, non_play, unwanted, picks, start, end)
  claim every moment in start..end { is_picked(picks, moment) or covers(non_play, moment) }

  nothing_unsaved(catalog.main.segments, non_play, start, end)
  nothing_unsaved(catalog.backup.segments, non_play, start, end)
  nothing_lost(picks, non_play, start, end)
}

// What holds of neighbors in a recording holds of any two of its segments.
proof fn any_two_may_join(catalog: Catalog, picks: [Pick], i: Int, j: Int) {
  decreases j - i
  require is_sound_recording(catalog, picks), 0 <= i < j < picks.size
  claim may_join(catalog, picks[i], picks[j])

  if i + 1 < j { any_two_may_join(catalog, picks, i, j - 1) }
}

spec fn takes_only_from(segments: [Segment], picks: [Pick], start: Int, end: Int) -> Bool {
  every moment in start..end {
    not is_picked(picks, moment) or is_saved_at(segments, moment)
  }
}

proof fn loses_no_less(segments: [Segment], excused: [Span], picks: [Pick], start: Int, end: Int) {
  decreases end - start
  claim if takes_only_from(segments, picks, start, end) {
    unsaved_ms(segments, excused, start, end) <= lost_ms(picks, excused, start, end)
  }

  if start < end { loses_no_less(segments, excused, picks, start, end - 1) }
}

proof fn no_switch_inside(catalog: Catalog, picks: [Pick], start: Int, end: Int) {
  require is_sound_recording(catalog, picks), is_undivided(catalog, start, end)
  claim takes_only_from(catalog.main.segments, picks, start, end)
    or takes_only_from(catalog.backup.segments, picks, start, end)

  prove every j in 0..picks.size {
    every i in 0..j {
      if start < picks[i].span.end and picks[j].span.start < end {
        picks[i].source == picks[j].source
      }
    }
  } by {
    any_two_may_join(catalog, picks, i, j)
  }
}

// Between neighboring agreed moments, `other` has to keep to one server, and `picks` matches both.
proof fn none_loses_less(
  catalog: Catalog,
  non_play: [Span],
  unwanted: [Span],
  picks: [Pick],
  other: [Pick],
  start: Int,
  end: Int,
) {
  decreases end - start
  require is_sound_recording(catalog, other), is_agreed(catalog, start), is_agreed(catalog, end)
  require every from in start..=end {
    every to in start..=end {
      if is_agreed(catalog, from) and is_agreed(catalog, to) {
        matches_both(catalog, non_play, unwanted, picks, from, to)
      }
    }
  }

  claim loss_of(picks, non_play, unwanted, start, end)
    .is_at_most(loss_of(other, non_play, unwanted, start, end))

  middle = next_agreed(catalog, start, end)
  if middle < end {
    none_loses_less(catalog, non_play, unwanted, picks, other, start, middle)
    none_loses_less(catalog, non_play, unwanted, picks, other, middle, end)
  } else if start < end {
    no_switch_inside(catalog, other, start, end)

    // Whichever server `other` keeps to, it loses all that that one hasn't saved.
    loses_no_less(catalog.main.segments, non_play, other, start, end)
    loses_no_less(catalog.backup.segments, non_play, other, start, end)
  }
}

// Where `picks` has nothing, no recording loses more.
proof fn none_loses_more(picks: [Pick], other: [Pick], excused: [Span], start: Int, end: Int) {
  decreases end - start
  require every moment in start..end { not is_picked(picks, moment) }
  claim lost_ms(other, excused, start, end) <= lost_ms(picks, excused, start, end)

  if start < end { none_loses_more(picks, other, excused, start, end - 1) }
}

// A window's edges needn't be agreed, but the first and last dates are. `picks` loses no more than
// `other` between those, and has nothing outside `start` and `end`.
pub proof fn none_loses_less_within(
  catalog: Catalog,
  non_play: [Span],
  unwanted: [Span],
  picks: [Pick],
  other: [Pick],
  start: Int,
  end: Int,
) {
  require is_sound_recording(catalog, other), time.min_millis <= start <= end <= time.max_millis
  require every from: Int, to: Int {
    if is_agreed(catalog, from) and is_agreed(catalog, to) {
      matches_both(catalog, non_play, unwanted, picks, from, to)
    }
  }

  require every moment: Int {
    if is_picked(picks, moment) { start <= moment < end }
  }

  claim loss_of(picks, non_play, unwanted, start, end)
    .is_at_most(loss_of(other, non_play, unwanted, start, end))

  none_loses_less(catalog, non_play, unwanted, picks, other, time.min_millis, time.max_millis)
  none_loses_more(picks, other, non_play, time.min_millis, start)
  none_loses_more(picks, other, non_play, end, time.max_millis)
  none_loses_more(picks, other, unwanted, time.min_millis, start)
  none_loses_more(picks, other, unwanted, end, time.max_millis)
}
