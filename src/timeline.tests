import ./samples { Edges, Strokes, drawn, drawn_by, keeping_breaks, seconds, window_of }

fn timeline_of(main: Str, backup: Str) -> Timeline {
  Timeline.of(drawn(main, backup), Window {}, is_final: true) else panic("something is listed")
}

test "each moment is recorded, omitted or in a gap" {
  timeline = timeline_of("x-S-o-S-i-  x-x-S-", "            S-")
  expect timeline.entries == [
    Entry { span: seconds(0, 2), fate: :gap(:not_fetched) },
    Entry { span: seconds(2, 4), fate: :recorded(:main) },
    Entry { span: seconds(4, 8), fate: :omitted },
    Entry { span: seconds(8, 10), fate: :recorded(:main) },
    Entry { span: seconds(10, 12), fate: :gap(:not_listed) },
    Entry { span: seconds(12, 14), fate: :recorded(:backup) },
    Entry { span: seconds(14, 16), fate: :gap(:not_fetched) },
    Entry { span: seconds(16, 18), fate: :recorded(:main) },
  ]
  expect timeline.totals()
    == Totals { broadcast_ms: 18_000, recorded_ms: 8000, omitted_ms: 4000, gap_ms: 6000 }
}

test "a gap says when a copy exists that couldn't be joined" {
  expect timeline_of("S-S-x-S-S-", " x-S-S-x-").entries[2]
    == Entry { span: seconds(4, 6), fate: :gap(:boundaries_differ) }
}

test "there's no timeline until something is listed" {
  expect Timeline.of(Catalog {}, Window {}, each(true, false)) is none
}

test "time that isn't recorded is omitted just when it's a break, and else has the true cause" (
  main: Strokes,
  backup: Strokes,
  edges: Edges,
  is_final: Bool,
) {
  known = drawn_by(main, backup)
  window = Window { ..each(Window {}, edges.window()), keeps_breaks: each(false, true) }
  timeline = Timeline.of(known, window, is_final) else return
  marked = breaks.find(known).spans
  for entry in timeline.entries {
    if entry.fate is :recorded(_) { continue }
    for moment in entry.span.start..entry.span.end by 500 {
      copies = (known.main.segments + known.backup.segments).filter(
        segment => segment.span.start <= moment < segment.span.end
      )
      expect (entry.fate is :omitted) == marked.any(span => span.start <= moment < span.end)
      if entry.fate is :gap(cause) {
        expect (cause is :not_listed) == copies.is_empty()
        expect (cause is :boundaries_differ) == copies.any(segment => segment.is_saved)
      }
    }
  }
}

// ## A window

// Describes each entry, as in "main 2-4, break 4-8".
fn account(known: Catalog, window: Window, is_final: Bool = true) -> Text {
  timeline = Timeline.of(known, window, is_final) else return "empty"
  lines = timeline.entries.map(entry => {
    label = match entry.fate {
      :recorded(source) => source.name
      :omitted => "break"
      :gap(cause) => cause.name
    }

    "{label} {entry.span.start / 1000}-{entry.span.end / 1000}"
  })

  lines.join(", ")
}

test "a recorded segment that crosses an edge is kept whole, and breaks and gaps are cut" {
  expect account(drawn("S-S-S-S-", ""), window_of(3, 5)) == "main 2-4, main 4-6"
  expect account(drawn("S-S-S-S-", ""), window_of(2, 4)) == "main 2-4"
  expect account(drawn("S-----", ""), window_of(2, 4)) == "main 0-6"
  expect account(drawn("4-S-S-x-", ""), window_of(3, 7)) == "break 3-4, main 4-6, not_fetched 6-7"
}

test "a segment whose only play is outside the window isn't recorded" {
  expect account(drawn("S---S-", "x-2-"), window_of(2, none)) == "break 2-4, main 4-6"
}

test "only play in the window counts in choosing a server" {
  known = drawn("x-x-S-S-", " S-S-x-S-")
  expect account(known, Window {}).starts_with("not_fetched 0-1, backup 1-3")
  expect account(known, window_of(4, 8)) == "main 4-6, main 6-8"
}

test "time in the window that nobody listed is a gap, but at its end only in final reports" {
  known = drawn("  S-      S-", "")
  expect account(known, window_of(1, 8)) == "not_listed 1-2, main 2-4, not_listed 4-8"
  expect account(known, window_of(1, 8), is_final: false) == "not_listed 1-2, main 2-4"
  expect account(known, window_of(5, 8)) == "not_listed 5-8"
  expect account(known, window_of(5, 8), is_final: false) == "empty"
}

test "a window with an open end is empty if nothing in it is listed" {
  known = each(drawn("  S-", ""), Catalog {})
  expect account(known, each(window_of(none, 2), window_of(4, none))) == "empty"
}

// ## Kept breaks

test "a saved commercial is recorded, and a missing one is a break" {
  known = drawn("S-6-x-S-ix-", "")
  expect account(known, keeping_breaks())
    == "main 0-2, main 2-4, break 4-6, main 6-8, main 8-9, not_fetched 9-11"
  expect account(known, Window {}) == "main 0-2, break 2-8, main 8-9, not_fetched 9-11"
}

test "a recorded commercial that crosses an edge is kept whole, and a missing one is cut" {
  known = drawn("8-S-S-x-i-", "")
  expect account(known, keeping_breaks(window_of(3, 7))) == "main 2-4, main 4-6, break 6-7"
  expect account(known, keeping_breaks(window_of(2, 4))) == "main 2-4"
}

test "a hole in the list still ends a break that's kept" {
  expect account(drawn("8-  S-x-i-", ""), keeping_breaks())
    == "main 0-2, not_listed 2-4, main 4-6, not_fetched 6-8, main 8-10"
}

test "keeping the breaks never changes how much is a gap" (
  main: Strokes,
  backup: Strokes,
  edges: Edges,
  is_final: Bool,
) {
  known = drawn_by(main, backup)
  window = each(Window {}, edges.window())
  expect Timeline.of(known, keeping_breaks(window), is_final)?.totals().gap_ms
    == Timeline.of(known, window, is_final)?.totals().gap_ms
}
