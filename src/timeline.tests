import ./samples { Strokes, drawn, drawn_by, seconds }

fn timeline_of(main: Str, backup: Str) -> Timeline {
  Timeline.of(drawn(main, backup)) else panic("something is listed")
}

test "each moment is recorded, omitted or in a gap" {
  timeline = timeline_of("x-S-o-S-i-  x-x-S-", "            S-")
  expect timeline.entries == [
    Entry { span: seconds(0, 2), fate: :gap(:not_fetched) },
    Entry { span: seconds(2, 4), fate: :recorded(:main) },
    Entry { span: seconds(4, 8), fate: :omitted },
    Entry { span: seconds(8, 10), fate: :recorded(:main) },
    Entry { span: seconds(10, 12), fate: :gap(:not_listed) },
    Entry { span: seconds(12, 14), fate: :recorded(:backup) },
    Entry { span: seconds(14, 16), fate: :gap(:not_fetched) },
    Entry { span: seconds(16, 18), fate: :recorded(:main) },
  ]
  expect timeline.totals()
    == Totals { broadcast_ms: 18_000, recorded_ms: 8000, omitted_ms: 4000, gap_ms: 6000 }
}

test "a gap says when a copy exists that couldn't be joined" {
  expect timeline_of("S-S-x-S-S-", " x-S-S-x-").entries[2]
    == Entry { span: seconds(4, 6), fate: :gap(:boundaries_differ) }
}

test "there's no timeline until something is listed" { expect Timeline.of(Catalog {}) is none }

test "time that isn't recorded is omitted just when it's a break, and else has the true cause" (
  main: Strokes,
  backup: Strokes,
) {
  known = drawn_by(main, backup)
  timeline = Timeline.of(known) else return
  marked = breaks.find(known).spans
  for entry in timeline.entries {
    if entry.fate is :recorded(_) { continue }
    for moment in entry.span.start..entry.span.end by 500 {
      copies = (known.main.segments + known.backup.segments).filter(
        segment => segment.span.start <= moment < segment.span.end
      )
      expect (entry.fate is :omitted) == marked.any(span => span.start <= moment < span.end)
      if entry.fate is :gap(cause) {
        expect (cause is :not_listed) == copies.is_empty()
        expect (cause is :boundaries_differ) == copies.any(segment => segment.is_saved)
      }
    }
  }
}
