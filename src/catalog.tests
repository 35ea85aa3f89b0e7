fn item(start: Millis, end: Millis) -> Item { Item { span: Span { start, end }, address: "a.ts" } }

fn Catalog.times(self, source: Source) -> List<(Int, Int)> {
  @track(source).segments.map(segment => (Int(segment.span.start), Int(segment.span.end)))
}

test "a segment that's listed again is the same segment, even if its date has drifted" {
  var catalog = Catalog {}
  span = catalog.add(:main, item(6000, 12_000)) else panic("it's new")
  catalog.main.set_saved(span, true)
  drift = each(-100, -1, 0, 1, 100)
  expect catalog.add(:main, item(6000 + drift, 12_000 + drift)) == span
  expect catalog.main.segments == [Segment { span, is_saved: true }]
}

test "drift leaves no hole or overlap between neighbors" {
  var catalog = Catalog {}
  for listed in [item(6000, 12_000), item(12_040, 18_040), item(17_990, 23_990), item(30, 6030)] {
    _ = catalog.add(:main, listed)
  }

  expect catalog.times(:main) == [(30, 6000), (6000, 12_000), (12_000, 18_040), (18_040, 23_990)]
}

test "rounding to the other server's boundary neither adds to the drift allowed nor uses it up" {
  var catalog = Catalog {}
  (listed, rounded, noted) = each(
    (item(6102, 12_000), item(6100, 12_000), Span { start: 6100, end: 12_000 }),
    (item(5900, 12_000), item(5898, 12_000), Span { start: 6000, end: 12_000 }),
    (item(6000, 11_898), item(6000, 11_900), Span { start: 6000, end: 11_900 }),
    (item(6000, 12_100), item(6000, 12_102), Span { start: 6000, end: 12_000 }),
  )
  for neighbor in [item(0, 6000), item(12_000, 18_000)] { _ = catalog.add(:main, neighbor) }
  _ = catalog.add(:backup, rounded)
  for _ in 0..2 { expect catalog.add(:main, listed) == noted }
}

test "drift leaves no hole before a later neighbor" {
  var catalog = Catalog {}
  for listed in [item(6000, 12_000), item(0, 5950)] { _ = catalog.add(:main, listed) }
  expect catalog.times(:main) == [(0, 6000), (6000, 12_000)]
}

test "a short hole at a discontinuity is a real one" {
  var catalog = Catalog {}
  _ = catalog.add(:main, item(0, 6000))
  _ = catalog.add(:main, Item { ..item(6040, 12_040), follows_discontinuity: true })
  expect catalog.times(:main) == [(0, 6000), (6040, 12_040)]
}

test "servers agree despite rounding, but not if they're a frame apart" {
  var catalog = Catalog {}
  _ = catalog.add(:main, item(1000, 7000))
  _ = catalog.add(:main, item(7000, 13_000))
  _ = catalog.add(:backup, item(999, 7002))
  _ = catalog.add(:backup, item(7002, 13_008))
  expect catalog.times(:backup) == [(1000, 7000), (7000, 13_008)]
  expect catalog.extent() == Span { start: 1000, end: 13_008 }
}

test "boundaries that are 3 ms apart don't agree" {
  var catalog = Catalog {}
  _ = catalog.add(:main, item(1000, 7000))
  listed = each(item(997, 7003), item(1003, 6997))
  expect catalog.add(:backup, listed) == listed.span
}

test "the broadcast ends with the list that ends latest, whichever is seen last" {
  var catalog = Catalog {}
  catalog.note_list_ended(:main)
  expect not catalog.reaches_the_end(Window {})

  _ = catalog.add(:main, item(0, 6000))
  _ = catalog.add(:backup, item(0, 4000))
  for source in each([Source.main, :backup], [Source.backup, :main]) {
    catalog.note_list_ended(source)
  }

  expect catalog.reaches_the_end(Window {})
}

test "a restarted server's segment is ignored if it overlaps an earlier one" {
  var catalog = Catalog {}
  _ = catalog.add(:main, item(6000, 12_000))
  overlapping = each(item(8000, 14_000), item(11_000, 17_000), item(1000, 7000))
  expect catalog.add(:main, overlapping) is none
  expect catalog.times(:main) == [(6000, 12_000)]
}

test "a mark may come late, and isn't lost when it slides off the list" {
  var catalog = Catalog {}
  for cue in [Cue.unmarked, :in_break(30_000), :unmarked] {
    _ = catalog.add(:main, Item { ..item(0, 6000), cue })
  }

  expect catalog.main.segments[0].cue == :in_break(30_000)
}

test "a break's length or its end may come late, on a segment that's already marked" {
  var catalog = Catalog {}
  late = each(Cue.in_break(20_000), :back_to_play)
  for cue in [Cue.in_break(none), late] { _ = catalog.add(:main, Item { ..item(0, 6000), cue }) }
  expect catalog.main.segments[0].cue == late
}

test "any segments may be listed, in any order" (listed: List<(Source, u8, u8)>) {
  var catalog = Catalog {}
  for (source, start, length) in listed {
    span = catalog.add(source, item(Int(start) * 37, (Int(start) + length) * 37 + 1)) else continue
    catalog.track(source).set_saved(span, true)
    expect catalog.track(source).is_saved(span)
  }

  expect json.decode<Catalog>(json.encode(catalog)) == catalog
}
