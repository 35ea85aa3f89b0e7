import ./samples { keeping_breaks, seconds, window_of }

// A list of six-second segments, whose addresses count up from `first_number`.
fn listing(start: Int, end: Int, first_number: Int = 0) -> Playlist {
  Playlist {
    items: List.filled_by((end - start) / 6, i => Item {
      span: seconds(start + 6 * i, start + 6 * i + 6),
      address: "{first_number + i}.ts",
    }),
  }
}

fn ended(list: Playlist) -> Playlist { Playlist { ..list, ending: :ended } }

fn Schedule.poll(edit self, source: Source, list: Playlist, now: Duration) {
  _ = @note_list(source, list, now, now)
}

// Saves all that's wanted from a server now, and returns the second at which each one starts.
fn Schedule.drain(edit self, source: Source, now: Duration) -> List<Int> {
  var starts = List<Int>()
  while @start_job(source, now) is some(job) {
    @note_saved(job, now)
    starts.push(job.span.start / 1000)
  }

  starts
}

fn Schedule.must_start(edit self, source: Source, now: Duration) -> Job {
  @start_job(source, now) else panic("there should be a job")
}

test "segments are fetched nearest expiry first, each once, and not after they've gone" {
  var schedule = Schedule(Catalog {})
  schedule.poll(:main, Playlist { items: listing(0, 24).items.reversed() }, 0s)
  expect schedule.must_start(:main, 0s).span == seconds(0, 6)
  expect schedule.must_start(:main, 0s).span == seconds(6, 12)
  schedule.poll(:main, listing(18, 36, 3), 12s)
  expect schedule.drain(:main, 12s) == [18, 24, 30]
}

test "a segment that fails is tried again, and doesn't hold up the rest" {
  var schedule = Schedule(Catalog {})
  schedule.poll(:main, listing(0, 18), 0s)
  expect schedule.note_job_failed(schedule.must_start(:main, 0s), 0s)
  schedule.poll(:main, listing(0, 18), 1s)
  expect schedule.drain(:main, 1s) == [6, 12]
  expect not schedule.note_job_failed(schedule.must_start(:main, 2s), 2s)
  expect schedule.drain(:main, 4s) == [0]
}

test "segments take turns while downloads fail, and go by expiry again once one is saved" {
  var schedule = Schedule(Catalog {})
  schedule.poll(:main, listing(0, 24), 0s)
  for turn, start in [0, 6, 12, 18, 0, 6] {
    job = schedule.must_start(:main, 5s * turn)
    expect job.span == seconds(start, start + 6)
    _ = schedule.note_job_failed(job, 5s * (turn + 1))
  }

  expect schedule.drain(:main, 1m) == [12, 0, 6, 18]
}

test "a break isn't fetched, whichever server marks it" {
  var schedule = Schedule(Catalog {}), marked = listing(0, 24)
  marked.items[1].cue = :in_break(12_000)
  schedule.poll(:main, listing(0, 24), 0s)
  schedule.poll(each(Source.all), marked, 0s)
  expect schedule.drain(:main, 0s) == [0, 18]
}

test "a return to play isn't lost with a segment that can't be noted" {
  var schedule = Schedule(Catalog {}), marked = listing(0, 6)
  marked.items[0].cue = :in_break(60_000)
  schedule.poll(:main, marked, 0s)

  // One is a frame that drift has moved into its neighbor, and the other is from a restart.
  refused = each(Span { start: 5970, end: 6003 }, seconds(3, 6))
  returning = Item { span: refused, address: "in.ts", cue: :back_to_play }
  schedule.poll(:main, Playlist { items: listing(6, 18, 1).items + [returning] }, 1s)
  expect schedule.drain(:main, 1s) == [6, 12]
}

test "the backup waits for the main server, and then fetches only its holes" {
  var schedule = Schedule(Catalog {}), with_hole = listing(0, 60)
  with_hole.items[9].address = none
  schedule.poll(:main, with_hole, 0s)
  schedule.poll(:backup, listing(0, 60), 0s)
  expect schedule.drain(:backup, 0s) == [0]  // It may be about to slide off.

  _ = schedule.drain(:main, 0s)
  schedule.poll(:backup, listing(0, 60), 1s)
  expect schedule.drain(:backup, 12s).is_empty()
  expect schedule.drain(:backup, 13s) == [54]
}

test "a backup segment that's about to expire isn't held for long" {
  var schedule = Schedule(Catalog {})
  schedule.poll(:backup, listing(0, 60), 0s)
  expect schedule.drain(:backup, 0s) == [0]
  expect schedule.drain(:backup, 2s) == [6]
}

type Seconds = Int where 1 <= it <= 10
type Pause = Int where 0 <= it <= 60  // seconds
type Steps = List<(Pause, Seconds)> where it.size <= 8

// Each step is a hole and the segment after it. The list's first segment may slide off at any
// moment, and each of the others once those before it have had their time.
test "a backup segment is never held so long that there's no time left to fetch it" (
  steps: Steps,
  list_delay: Pause,
) {
  var items = List<Item>(), reached = 0
  for at, (hole, length) in steps {
    items.push(Item { span: seconds(reached + hole, reached + hole + length), address: "{at}.ts" })
    reached += hole + length
  }

  var schedule = Schedule(Catalog {}), may_expire_at = 0s
  _ = schedule.note_list(:backup, Playlist { items }, 0s, 1s * list_delay)
  for item in items {
    // An idle task may take a second to wake, and the download another.
    _ = schedule.drain(:backup, max(may_expire_at - 2s, 1s * list_delay))
    expect schedule.catalog.backup.is_saved(item.span)
    may_expire_at += Duration.from_ms(item.span.length())
  }
}

test "a segment that's too long gives those after it no time to spare" {
  var schedule = Schedule(Catalog {}), list = listing(0, 12)
  list.items[0] = Item { span: seconds(0, 60), address: "0.ts", is_too_long: true }
  schedule.poll(:backup, list, 0s)
  expect schedule.drain(:backup, 0s) == [6]
}

test "a return to play isn't lost with a segment that's too long" {
  var schedule = Schedule(Catalog {}), list = listing(0, 24)
  list.items[0].cue = :in_break(60_000)
  list.items[1] = Item {
    span: seconds(6, 66),
    address: "1.ts",
    cue: :back_to_play,
    is_too_long: true,
  }

  schedule.poll(:main, list, 0s)
  expect schedule.catalog.main.segments[1].cue == :back_to_play
}

test "a backup segment is held for at most 15 s, however long its list" {
  var schedule = Schedule(Catalog {})
  schedule.poll(:backup, listing(0, 600), 0s)
  expect schedule.drain(:backup, 15s).size == 100
}

test "a server is used again once its list is back" {
  var schedule = Schedule(Catalog {})
  source = each(Source.all)
  schedule.note_poll_failed(source, 0s)
  schedule.poll(source, listing(0, 12), 0s)
  expect schedule.drain(source, 15s) == [0, 6]
}

test "a list that has ended may begin again" {
  var schedule = Schedule(Catalog {})
  schedule.poll(:main, ended(listing(0, 12)), 0s)
  schedule.poll(:main, listing(12, 18, 2), 6s)
  schedule.poll(:backup, ended(listing(0, 12)), 6s)
  expect schedule.status(2m, 10m) == :recording
}

test "the last minute starts again with each segment that's saved" {
  var schedule = Schedule(Catalog {})
  for source in Source.all { schedule.poll(source, ended(listing(0, 12)), 0s) }
  schedule.note_saved(schedule.must_start(:main, 0s), 50s)
  expect schedule.status(109s, 10m) == :recording
  expect schedule.status(110s, 10m) == :ended
}

test "while the main list can't be read, it isn't used and the backup doesn't wait" {
  var schedule = Schedule(Catalog {})
  for source in Source.all { schedule.poll(source, listing(0, 12), 0s) }
  schedule.note_poll_failed(:main, 0s)
  expect schedule.drain(:main, 0s).is_empty()
  expect schedule.drain(:backup, 0s) == [0, 6]
}

test "the recording ends once both lists have, and nothing is left to fetch" {
  var schedule = Schedule(Catalog {})
  for source in Source.all { schedule.poll(source, ended(listing(0, 12)), 0s) }
  expect schedule.status(59s, 10m) == :recording
  expect schedule.status(1m, 10m) == :ended

  _ = schedule.drain(:main, 0s)
  schedule.poll(:main, ended(listing(0, 12)), 1s)
  expect schedule.status(1s, 10m) == :ended
}

test "one list's end counts only after a silence, and if the other didn't go on" {
  var schedule = Schedule(Catalog {})
  schedule.poll(:main, ended(listing(0, 12)), 0s)
  expect schedule.status(9m, 10m) == :recording
  expect schedule.status(10m, 10m) == :ended

  for now in [1m, 2m] { schedule.poll(:backup, listing(0, 18), now) }
  expect schedule.status(10m, 10m) == :recording
  expect schedule.status(11m, 10m) == :went_silent
}

test "an ignored segment is news only once, even if its date drifts" {
  var schedule = Schedule(Catalog {})
  schedule.poll(:main, listing(0, 12), 0s)
  span = seconds(10, 16)
  first = Playlist { items: [Item { span, address: "2.ts" }] }
  expect schedule.note_list(:main, first, 1m, 1m) == [Ignored { span, flaw: :overlaps }]

  drifted = Playlist {
    items: [Item { span: Span { start: 10_100, end: 16_100 }, address: "2.ts" }],
  }

  expect schedule.note_list(:main, drifted, 2m, 2m).is_empty()
  expect schedule.snapshot().extent() == seconds(0, 16)
  expect schedule.status(10m, 10m) == :recording
  expect schedule.status(11m, 10m) == :went_silent
}

test "a download is taken back if a restarted server has given its address to another moment" {
  var schedule = Schedule(Catalog {})
  schedule.poll(:main, listing(0, 6), 0s)
  job = schedule.must_start(:main, 0s)
  is_still_downloading = each(true, false)
  if not is_still_downloading { schedule.note_saved(job, 1s) }

  // A list that was asked for before the download ended can't vouch for it.
  _ = schedule.note_list(:main, listing(0, 6), each(500ms, 1s), 2s)
  schedule.poll(:main, each(listing(6, 12), listing(3, 9)), 3s)
  if is_still_downloading { schedule.note_saved(job, 4s) }
  expect not schedule.catalog.main.is_saved(job.span)
}

test "an address that one list gives to two moments stands only for the later" {
  var schedule = Schedule(Catalog {})
  schedule.poll(:main, listing(0, 12), 0s)
  if each(true, false) { _ = schedule.drain(:main, 0s) }

  // The server restarts its numbering while its older segments are still listed.
  schedule.poll(:main, Playlist { items: listing(0, 12).items + listing(12, 18).items }, 1s)
  expect schedule.drain(:main, 1s).last() == 12
  expect schedule.catalog.main.segments.map(segment => segment.is_saved) == [false, true, true]
}

test "a download stands if its own segment is then listed as missing, but not if another is" {
  var schedule = Schedule(Catalog {})
  schedule.poll(:main, listing(0, 6), 0s)
  _ = schedule.drain(:main, 0s)

  (start, stands) = each((0, true), (6, false))
  span = seconds(start, start + 6)
  var missing = Playlist { items: [Item { span, address: none }] }
  missing.unusable["0.ts"] = span
  schedule.poll(:main, missing, 1s)
  expect schedule.snapshot().main.is_saved(seconds(0, 6)) == stands
}

// That takes two spellings, since reading a list keeps only the last use of each.
test "a download is taken back if its own segment is missing, and a later one has its address" {
  var schedule = Schedule(Catalog {}), list = listing(6, 12)
  schedule.poll(:main, listing(0, 6), 0s)
  _ = schedule.drain(:main, 0s)
  list.unusable["0.ts"] = seconds(0, 6)
  schedule.poll(:main, list, 1s)
  expect not schedule.catalog.main.is_saved(seconds(0, 6))
}

test "a download is reported once its server's next list has come, or has failed" {
  var schedule = Schedule(Catalog {})
  schedule.poll(:main, listing(0, 6), 0s)
  _ = schedule.drain(:main, 0s)
  expect not schedule.snapshot().main.is_saved(seconds(0, 6))

  if each(true, false) {
    schedule.poll(:main, listing(0, 6), 1s)
  } else {
    schedule.note_poll_failed(:main, 1s)
  }

  expect schedule.snapshot().main.is_saved(seconds(0, 6))
}

test "a download stands once a later list has vouched for it" {
  var schedule = Schedule(Catalog {})
  schedule.poll(:main, listing(0, 6), 0s)
  _ = schedule.drain(:main, 0s)
  schedule.poll(:main, each(listing(0, 6), listing(6, 12, 1)), 1s)
  schedule.poll(:main, listing(12, 18), 2s)
  expect schedule.catalog.main.is_saved(seconds(0, 6))
  expect schedule.drain(:main, 2s) == [12]
}

// ## A window

test "only segments with play in the window are fetched" {
  (from, until, starts) =
    each((15, 45, [12, 18, 24, 30, 36, 42]), (12, 48, [12, 18, 24, 30, 36, 42]))
  var schedule = Schedule(Catalog {}, window_of(from, until))
  source = each(Source.all)
  schedule.poll(source, listing(0, 60), 0s)
  expect schedule.drain(source, 15s) == starts
}

test "a segment isn't fetched for play that's outside the window, though the rest is a break" {
  var schedule = Schedule(Catalog {}, window_of(4, none))
  marked = Item { span: seconds(3, 12), address: "0.ts", cue: :in_break(9000) }
  schedule.poll(:backup, Playlist { items: [marked] }, 0s)
  schedule.poll(:main, listing(0, 18), 0s)
  expect schedule.drain(:main, 0s) == [12]
}

test "the backup isn't fetched for a hole that's outside the window" {
  var schedule = Schedule(Catalog {}, window_of(6, none))
  long = Playlist { items: [Item { span: seconds(0, 12), address: "0.ts" }] }
  schedule.poll(:main, listing(0, 12), 0s)
  expect schedule.drain(:main, 0s) == [6]
  schedule.poll(:backup, long, 1s)
  expect schedule.drain(:backup, 1m).is_empty()
}

test "the recording ends once both latest lists reach the window's end, and nothing is left" {
  var schedule = Schedule(Catalog {}, window_of(none, 12))
  schedule.poll(:main, listing(0, 12), 0s)
  _ = schedule.drain(:main, 0s)
  schedule.poll(:main, listing(0, 12), 1s)
  schedule.poll(:backup, each(listing(0, 6), ended(listing(0, 6))), 1s)
  expect schedule.status(2m, 10m) == :recording

  schedule.poll(:backup, each(listing(0, 12), listing(18, 24)), 2m)
  expect schedule.status(2m, 10m) == :ended
  schedule.poll(:backup, listing(0, 0), 2m)
  expect schedule.status(2m, 10m) == :recording
}

test "a failing segment has its last minute, however much is listed after the window" {
  var schedule = Schedule(Catalog {}, window_of(none, 12))
  for source in Source.all { schedule.poll(source, listing(0, 12), 0s) }
  _ = schedule.note_job_failed(schedule.must_start(:main, 0s), 0s)

  var later = listing(0, 60)
  later.items.push(Item { span: seconds(12, 20), address: "overlapping.ts" })
  for source in Source.all { schedule.poll(source, later, 50s) }
  expect schedule.status(59s, 1s) == :recording
  expect schedule.status(1m, 10m) == :ended
}

test "an ignored segment doesn't reach the window's end" {
  var schedule = Schedule(Catalog {}, window_of(none, 15)), list = listing(0, 12)
  list.items.push(
    each(
      Item { span: seconds(10, 16), address: "2.ts" },
      Item { span: seconds(12, 72), address: "2.ts", is_too_long: true },
    )
  )
  for source in Source.all { schedule.poll(source, list, 0s) }
  expect schedule.status(9m, 10m) == :recording
  expect schedule.status(10m, 10m) == :went_silent
}

test "a segment whose date has drifted reaches the window's end only as it was noted" {
  var schedule = Schedule(Catalog {}, Window { until: 6050 })
  drifted = Playlist { items: [Item { span: Span { start: 80, end: 6080 }, address: "0.ts" }] }
  for source in Source.all {
    for list in [listing(0, 6), drifted] { schedule.poll(source, list, 0s) }
  }

  expect schedule.status(9m, 10m) == :recording
}

test "patience doesn't run until the window opens, but finished lists needn't wait for it" {
  var schedule = Schedule(Catalog {}, window_of(6, 12), is_open: false)
  expect schedule.status(5h, 10m) == :recording

  var opened = copy schedule
  for now in [5h, 5h + 1m] { opened.note_window_open(now) }
  expect opened.status(5h + 9m, 10m) == :recording
  expect opened.status(5h + 10m, 10m) == :went_silent

  for source in Source.all { schedule.poll(source, listing(12, 18), 0s) }
  expect schedule.status(1s, 10m) == :ended
}

test "a pause doesn't count toward the patience that began when the window opened" {
  var schedule = Schedule(Catalog {}, window_of(6, 12), is_open: false)
  schedule.note_window_open(5h)
  schedule.note_pause(3m, 5h + 4m)
  expect schedule.status(5h + 12m, 10m) == :recording
  expect schedule.status(5h + 13m, 10m) == :went_silent
}

test "a list that ends by the time the window opens isn't the end, except of a wider window" {
  var schedule = Schedule(Catalog {}, window_of(12, none))
  list = ended(each(listing(0, 12), listing(0, 0)))
  for source in Source.all { schedule.poll(source, list, 0s) }
  expect schedule.status(9m, 10m) == :recording
  expect schedule.status(10m, 10m) == :went_silent
  expect schedule.snapshot().reaches_the_end(Window {}) == not list.items.is_empty()
}

test "an earlier game's list doesn't end this game by coming back" {
  var schedule = Schedule(Catalog {}, window_of(12, none))
  for source in Source.all {
    for list in [listing(12, 24), ended(listing(0, 12))] { schedule.poll(source, list, 0s) }
  }

  expect schedule.status(9m, 10m) == :recording
  expect schedule.status(10m, 10m) == :went_silent
}

test "a list that's emptied as it ends is the end, if its server got into the window" {
  var schedule = Schedule(Catalog {}, window_of(12, none))
  for source in Source.all {
    for list in [listing(12, 24), ended(listing(0, 0))] { schedule.poll(source, list, 0s) }
  }

  expect schedule.status(1s, 10m) == :ended
}

// ## Kept breaks

// Marks an 18-second break at 12.
fn listing_with_break(end: Int) -> Playlist {
  var list = listing(0, end)
  list.items[2].cue = :in_break(18_000)
  list
}

test "a kept commercial is fetched after the play, unless it's wholly outside the window" {
  (window, first, last) = each((Window {}, 0, 30), (window_of(18, 25), 18, 24))
  var schedule = Schedule(Catalog {}, keeping_breaks(window))
  source = each(Source.all)
  schedule.poll(source, listing_with_break(36), 0s)
  expect schedule.drain(source, 15s) == [0, 6, 30, 12, 18, 24].filter(at => first <= at <= last)
}

test "the commercial that expires last gives its place to play, and is then fetched again" {
  var schedule = Schedule(Catalog {}, keeping_breaks()), list = listing(0, 24)
  list.items[0].cue = :in_break(24_000)
  schedule.poll(:main, list, 0s)
  commercials = List.filled_by(4, _ => schedule.must_start(:main, 0s))
  expect schedule.job_to_drop(:main, 0s) is none

  schedule.poll(:main, listing(0, 30), 1s)
  expect schedule.job_to_drop(:main, 1s) == commercials[3]
  schedule.note_job_dropped(commercials[3])
  expect schedule.job_to_drop(:main, 1s) is none
  expect schedule.drain(:main, 1s) == [24, 18]
}

test "the backup is fetched for just the commercials that the main server lacks" {
  var schedule = Schedule(Catalog {}, keeping_breaks()), with_hole = listing_with_break(36)
  with_hole.items[3].address = none
  schedule.poll(:main, with_hole, 0s)
  _ = schedule.drain(:main, 0s)
  schedule.poll(:backup, listing_with_break(36), 1s)
  expect schedule.drain(:backup, 1m) == [18]
}

test "a commercial that fails is tried again, and has its last minute" {
  var schedule = Schedule(Catalog {}, keeping_breaks(window_of(12, 18)))
  for source in Source.all { schedule.poll(source, listing_with_break(36), 0s) }
  for now in [0s, 2s] {
    _ = schedule.note_job_failed(schedule.must_start(:main, now), now)
  }

  expect schedule.start_job(:main, 3s) is none
  expect schedule.status(59s, 1s) == :recording
  expect schedule.status(1m, 10m) == :ended
}
