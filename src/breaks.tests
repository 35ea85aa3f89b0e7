import ./playlist
import ./samples { add_segment, drawn, seconds }

fn found(main: Str, backup: Str = "") -> List<Span> { find(drawn(main, backup)).spans }

test "a break runs from its mark to the return to play" {
  expect found("S-S-S-").is_empty()
  expect found("S-o-S-S-i-S-") == [seconds(2, 8)]
  expect found("o-o-i-S-o-i-") == [seconds(0, 4), seconds(8, 10)]
  expect found("S-S-i-").is_empty()
}

test "a break ends when its stated time is up, or at an earlier return" {
  expect found("S-4-S-S-S-") == [seconds(2, 6)]
  expect found("S-8-S-i-S-") == [seconds(2, 6)]
  expect found("S-6-o-S-S-S-") == [seconds(2, 8)]
  expect found("S-4-6-S-S-S-") == [seconds(2, 10)]
}

test "an unmarked segment that has some play in it isn't part of a break" {
  expect found("S-5-S-S-S-") == [seconds(2, 6)]
}

test "a break may run a few frames over" {
  var known = Catalog {}
  for i in 0..7 {
    cue = if i == 0 { playlist.Cue.in_break(30_000) } else { :unmarked }
    add_segment(edit known, :main, Span { start: i * 6006, end: (i + 1) * 6006 }, cue, false)
  }

  expect find(known).spans == [Span { start: 0, end: 30_030 }]
}

test "either server can mark a break, and either can end it" {
  expect found("S-S-S-S-", "S-o-i-S-") == [seconds(2, 4)]
  expect found(each("S-o-S-S-S-", "S-o-S-S-i-"), "S-o-S-i-S-") == [seconds(2, 6)]
}

test "a return to play that was missed costs no play" {
  expect found("o-S-  S-S-") == [seconds(0, 2)]
  expect found("o-S-  o-S-") == [seconds(0, 2), seconds(6, 8)]
  expect found("o-{"S-".repeat(200)}") == [seconds(0, 2)]
  expect found("o-".repeat(200)) == [seconds(0, 400)]
}

test "a break with a length stops at a hole, which may hide the return to play" {
  expect found("9-S- S-S-") == [seconds(0, 4)]
}

test "a break with no length needs its own server's return to play next, with no hole" {
  expect found(each("o-S-  S-i-", "o-S-  i-")) == [seconds(0, 2)]
  expect found("o-S-S-S-", each("S-S-S-i-", "      i-")) == [seconds(0, 2)]
  expect found("o-S-o-S-i-") == [seconds(0, 2), seconds(4, 8)]
  expect found("o-S-4-S-S-") == [seconds(0, 2), seconds(4, 8)]
  expect found("4-S-o-S-S-") == [seconds(0, 6)]
  expect found("o-{"S-".repeat(149)}i-") == [seconds(0, 300)]
  expect found("o-{"S-".repeat(149)}Si-") == [seconds(0, 2)]
}

test "a marked segment that has some play in it isn't part of a break" {
  expect found("S-5-3-1-S-") == [seconds(2, 6)]
  expect found("S-5-o-o-S-") == [seconds(2, 6)]
  expect found("S-1-S-").is_empty()
  expect found("S-o-o-S-", "SSSSSiSS") == [seconds(2, 4)]
  expect found("SSSSSiSS", "S-8-6-S-") == [seconds(2, 4)]
}

test "a mark with no length doesn't lengthen a break, even after a hole or the other's return" {
  expect found("7-  o-S-S-S-") == [seconds(0, 2), seconds(4, 6)]
  expect found("7-o-o-o-S-S-", "S-S-i-") == [seconds(0, 6)]
}

test "a mark with no length begins a new break once the last is over" {
  expect found("4-S-o-S-S-i-") == [seconds(0, 10)]
  expect found("8-i-o-S-S-S-i-", each("", "8-", "8-i-")) == [seconds(0, 2), seconds(4, 12)]
  expect found("S-S-o-S-S-i-", "4-S-S-") == [seconds(0, 10)]
}

test "a break with no length of its own ends where the other server says" {
  expect found("S-o-o-o-S-S-", "S-5-S-S-S-S-") == [seconds(2, 6)]
  expect found("S-5-S-S-S-S-", "SoSSSSSSSSSi") == [seconds(1, 7)]
  expect found("o-S-S-S-S-i-", "4-6-") == [seconds(0, 8)]
  expect found("o-S-S-S-S-i-", "8-2-") == [seconds(0, 4)]
}

test "a break with a length of its own ends where the other server says, if that's sooner" {
  expect found("8-o-o-S-S-", "4-S-S-S-S-") == [seconds(0, 8)]  // It's marked again at 4.
  expect found("8-o-S-S-S-", "4-S-S-S-S-") == [seconds(0, 4)]
  expect found("8-6-S-2-S-", "4-S-S-S-S-") == [seconds(0, 4), seconds(6, 8)]
  expect found("8-o-o-S-S-", "3") == [seconds(0, 2), seconds(4, 8)]
}

test "an end that's overruled doesn't hold for the other server" {
  expect found("8-S-S-S-S-", "4-6-") == [seconds(0, 8)]
  expect found("S-S-6-S-S-S-", "8-i-") == [seconds(0, 2), seconds(4, 10)]
}

test "a break of unknown length is renewed only by a mark that's past its five minutes" {
  expect found("o-o-o-{"S-".repeat(149)}i-") == [seconds(0, 300)]
  expect found("o-S-o-{"S-".repeat(149)}i-") == [seconds(0, 2), seconds(4, 300)]
  expect found("o-{"S-".repeat(149)}o-S-i-") == [seconds(0, 2), seconds(300, 304)]
  expect found("o{"-".repeat(300)}S-") == [seconds(0, 301)]
}

// ## One break, however the two servers cut it and mark it

type Quarters = Int where 1 <= it <= 24  // quarters of a second
type Listing = plain | bare_mark | mark_with_length | missed
type Cuts = List<(Quarters, Listing)> where it.size <= 12
data Packager { cuts: Cuts, marks_return: Bool, overstates_by: Quarters? }

// The marks state `planned_end` or later, though play may come back before that.
data Commercial { start: Int, end: Int, planned_end: Int }

fn Packager.publish(self, truth: Commercial, source: catalog.Source, edit known: Catalog) {
  stated_end = truth.planned_end + (@overstates_by.map(n => n * 250) else 0)
  var reached = 0, has_returned = false
  for (quarters, listing) in @cuts {
    span = Span { start: reached, end: reached + quarters * 250 }
    reached = span.end
    var cue = playlist.Cue.unmarked
    if span.start >= truth.end {
      if @marks_return and not has_returned { cue = :back_to_play }
      has_returned = true
    } else if span.start >= truth.start {
      if listing is :bare_mark { cue = :in_break(none) }
      if listing is :mark_with_length { cue = :in_break(stated_end - span.start) }
    }

    if listing is not :missed { add_segment(edit known, source, span, cue, false) }
  }
}

// Says whether the server gives an end to the break that this segment would be part of.
fn is_given_an_end(segments: [Segment], at: Int) -> Bool {
  if segments[..at].any(each => each.cue is :in_break(some(_))) { return true }
  next = at + (segments[at..].find_where(each => each.cue is not :unmarked) else return false)
  segments[next].cue is :back_to_play
    and segments[at..next].sum(each => each.span.length())
      == segments[next].span.start - segments[at].span.start
}

test "a break is omitted from its marks up to the first end that either server gives, and no further" (
  main: Packager,
  backup: Packager,
  lead: Quarters,
  length: Quarters,
  cut_short_by: Quarters?,
) {
  start = (lead - 1) * 250
  end = start + length * 250
  truth = Commercial { start, end, planned_end: end + (cut_short_by.map(n => n * 250) else 0) }
  var known = Catalog {}
  main.publish(truth, :main, edit known)
  backup.publish(truth, :backup, edit known)

  var limit = Int.max_value()
  for segment in known.main.segments + known.backup.segments {
    if segment.cue is :back_to_play { limit = min(limit, segment.span.start) }
    if segment.cue is :in_break(some(ms)) { limit = min(limit, segment.span.start + ms + 500) }
  }

  var expected = List<Span>()
  for source in catalog.Source.all {
    var reached: Millis? = none
    segments = known.track(source).segments
    for at, segment in segments {
      carries_on = reached == segment.span.start and is_given_an_end(segments, at)
      if segment.span.end <= limit and (segment.cue is :in_break(_) or carries_on) {
        expected.push(segment.span)
        reached = segment.span.end
      }
    }
  }

  expect find(known).spans == Cover.of(expected).spans
}

// ## Several marks on one segment

type Seconds = Int where 1 <= it <= 12

// Each poll marks the first of 20 one-second segments, and may add a bare mark after that one. Play
// is back after the last.
test "a break ends by the soonest end that any poll gave" (polls: List<(Seconds?, Bool)>) {
  var known = Catalog {}, end = 20
  for (length, adds_bare_mark) in polls {
    var text = "#EXTM3U\n#EXT-X-PROGRAM-DATE-TIME:2000-01-01T00:00:00Z\n#EXT-X-CUE-OUT"
    if length is some(stated) {
      text.add(":{stated}")
      end = min(end, stated)
    }

    if adds_bare_mark { text.add("\n#EXT-X-CUE-OUT-CONT") }
    text.add("\n#EXTINF:1,\na.ts".repeat(20))
    text.add("\n#EXT-X-CUE-IN\n#EXTINF:1,\na.ts")
    for item in playlist.parse(text).items { _ = known.add(:main, item) }
    expect find(known).spans == [seconds(946_684_800, 946_684_800 + end)]
  }
}

// ## Lengths that are doubted

table Tag  | line: Str                      | without_doubted_length: Str {
  bare     | "#EXT-X-CUE-OUT-CONT"          | "#EXT-X-CUE-OUT-CONT"
  short    | "#EXT-X-CUE-OUT:120"           | "#EXT-X-CUE-OUT:120"
  longest  | "#EXT-X-CUE-OUT-CONT:60/660"   | "#EXT-X-CUE-OUT-CONT:60/660"
  too_long | "#EXT-X-CUE-OUT:600.001"       | "#EXT-X-CUE-OUT"
  absurd   | "#EXT-X-CUE-OUT-CONT:6/270000" | "#EXT-X-CUE-OUT-CONT"
  back     | "#EXT-X-CUE-IN"                | "#EXT-X-CUE-IN"
}

type Minute = Int where 0 <= it <= 4
type Tags = List<(catalog.Source, Minute, Tag)> where it.size <= 6

// Each server lists 20 segments of a minute, and one segment may have several tags.
fn found_with(tags: Tags, line_of: fn(Tag) -> Text) -> Cover {
  var known = Catalog {}
  for source in catalog.Source.all {
    var text = "#EXTM3U\n#EXT-X-PROGRAM-DATE-TIME:2027-01-08T00:00:00Z\n"
    for minute in 0..20 {
      for (server, at, tag) in tags {
        if server == source and at == minute { text.add("{line_of(tag)}\n") }
      }

      text.add("#EXTINF:60,\n{minute}.ts\n")
    }

    _ = known.add_all(source, playlist.parse(text).items)
  }

  find(known)
}

test "a length of more than ten minutes omits nothing that a mark with no length wouldn't" (
  tags: Tags,
) {
  allowed = found_with(tags, tag => tag.without_doubted_length)
  expect found_with(tags, tag => tag.line).spans.all(span => allowed.has_all(span))
}

test "a length of more than ten minutes doesn't hide a shorter one on the same segment" {
  tags: Tags = [(:main, 0, :short), (:main, 0, :absurd), (:main, 4, :back)]
  expect found_with(tags, tag => tag.line).spans.map(span => span.length()) == [120_000]
}

test "a mark doesn't omit an old folder's segment of more than ten minutes and half a second" {
  var known = Catalog {}
  (length, is_omitted) = each((600_500, true), (600_501, false))
  add_segment(edit known, :main, Span { start: 0, end: length }, :in_break(none), false)
  expect find(known).has(0) == is_omitted
}
