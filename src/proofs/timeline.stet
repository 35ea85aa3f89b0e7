// Why a timeline's gaps are just the play that it doesn't record.
part of timeline

spec fn is_lost(entries: [Entry], non_play: [Span], moment: Int) -> Bool {
  not is_picked(recorded(entries), moment) and not covers(non_play, moment)
}

proof fn gaps_are_lost_play(entries: [Entry], evidence: Evidence, start: Int, end: Int) {
  require evidence.explains(entries)
  require if entries.is_empty() {
    start == end
  } else {
    entries[0].span.start == start and entries[entries.size - 1].span.end == end
  }

  require every i in 1..entries.size { entries[i - 1].span.end == entries[i].span.start }
  claim start <= end
  claim every entry in entries { start <= entry.span.start and entry.span.end <= end }
  claim every moment in start..end {
    is_gap(entries, moment) == is_lost(entries, evidence.non_play.spans, moment)
  }

  claim entries.sum(entry => entry.gap_ms())
    == lost_ms(recorded(entries), evidence.non_play.spans, start, end)

  if entries.last() is some(last) {
    earlier = entries[..entries.size - 1]
    non_play = evidence.non_play.spans
    gaps_are_lost_play(earlier, evidence, start, last.span.start)
    prove every moment in start..end {
      is_picked(recorded(entries), moment)
        == (is_picked(recorded(earlier), moment)
          or (last.fate is :recorded(_) and last.span.has(moment)))
    }

    prove every moment in last.span.start..end {
      is_lost(entries, non_play, moment) == (last.fate is :gap(_))
    }

    prove lost_ms(recorded(entries), non_play, start, last.span.start)
      == lost_ms(recorded(earlier), non_play, start, last.span.start)
    prove lost_ms(recorded(entries), non_play, last.span.start, end) == last.gap_ms()
  }
}
