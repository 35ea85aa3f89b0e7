// Why choosing each stretch by itself loses the least play.
part of splice

// Adding up the play in each saved segment counts each of its moments once.
proof fn play_adds_up(segments: [Segment], commercials: [Span], start: Int, end: Int) {
  require start <= end, is_in_order(segments)
  require every segment in segments { start <= segment.span.start and segment.span.end <= end }
  claim segments.sum(segment => if segment.is_saved {
    uncovered_ms(commercials, segment.span.start, segment.span.end)
  } else {
    0
  }) == uncovered_ms(commercials, start, end) - unsaved_ms(segments, commercials, start, end)

  if segments.last() is some(last) {
    earlier = segments[..segments.size - 1]
    play_adds_up(earlier, commercials, start, last.span.start)
    prove every moment in start..last.span.start {
      is_saved_at(segments, moment) == is_saved_at(earlier, moment)
    }

    prove every moment in last.span.start..last.span.end {
      is_saved_at(segments, moment) == last.is_saved
    }

    prove every moment in last.span.end..end { not is_saved_at(segments, moment) }
    prove unsaved_ms(segments, commercials, start, last.span.start)
      == unsaved_ms(earlier, commercials, start, last.span.start)
    prove unsaved_ms(segments, commercials, last.span.start, last.span.end)
      == if last.is_saved { 0 } else { uncovered_ms(commercials, last.span.start, last.span.end) }
    prove unsaved_ms(segments, commercials, last.span.end, end)
      == uncovered_ms(commercials, last.span.end, end)
  }
}

proof fn nothing_unsaved(segments: [Segment], commercials: [Span], start: Int, end: Int) {
  decreases end - start
  claim (unsaved_ms(segments, commercials, start, end) == 0)
    == has_all_play(segments, commercials, start, end)

  if start < end { nothing_unsaved(segments, commercials, start, end - 1) }
}
