const epoch = "#EXT-X-PROGRAM-DATE-TIME:2000-01-01T00:00:00Z"
const epoch_ms = 946_684_800_000

fn span_of(start: Int, end: Int) -> Span { Span { start: epoch_ms + start, end: epoch_ms + end } }

fn parse_lines(lines: [Str]) -> Playlist { parse("#EXTM3U\n{lines.join("\n")}\n") }

fn times(lines: [Str]) -> List<(Int, Int)> {
  parse_lines(lines).items.map(item => (item.span.start - epoch_ms, item.span.end - epoch_ms))
}

fn cue_of(tags: Str) -> Cue {
  parse_lines([epoch, tags, "#EXTINF:6,", "a.ts"]).items[0].cue
}

test "a list gives each segment's time and address" {
  text = "\u{feff}#EXTM3U\r\n#EXT-X-MEDIA-SEQUENCE:71\r\n{epoch}\r\n#EXTINF:6.006,Tip-off\r\n"
    + "a.ts?t=1\r\n\r\n#EXT-X-GAP\r\n#EXTINF:4\r\nb.ts\r\n#EXT-X-ENDLIST"
  expect parse(text) == Playlist {
    items: [
      Item { span: span_of(0, 6006), address: "a.ts?t=1" },
      Item { span: span_of(6006, 10_006), address: none },
    ],
    ending: :ended,
    unusable: Map.of_pairs([("b.ts", some(span_of(6006, 10_006)))]),
  }

  expect parse("#EXTM3U\n") == Playlist { items: [] }
}

test "rounding doesn't add up" {
  third = "#EXTINF:0.333333,\na.ts"
  expect times([epoch, third, third, third]) == [(0, 333), (333, 667), (667, 1000)]
  expect times([epoch, "#EXTINF:0,\nempty.ts", third]) == [(0, 333)]
}

test "a date is carried both ways, but not across a discontinuity" {
  segment = "#EXTINF:2,\na.ts"
  dated = "#EXT-X-PROGRAM-DATE-TIME:2000-01-01T01:00:10.000+0100"
  cut = "#EXT-X-DISCONTINUITY"
  expect times([segment, dated, segment, segment])
    == [(8000, 10_000), (10_000, 12_000), (12_000, 14_000)]
  expect times([segment, cut, dated, segment, cut, segment]) == [(10_000, 12_000)]
  expect parse_lines([cut, dated, segment]).items[0].follows_discontinuity
}

test "a segment of more than 60 seconds is too long, and keeps only its first 60" {
  (length, is_too_long) =
    each(("60", false), ("60.0004", true), ("95443.717", true), ("1e30", true))
  expect parse_lines([epoch, "#EXTINF:{length},", "a.ts"]).items
    == [Item { span: span_of(0, 60_000), address: "a.ts", is_too_long }]
}

test "a date is carried up to a segment that's too long, but not across it" {
  segment = "#EXTINF:2,\na.ts"
  absurd = "#EXTINF:61,\nb.ts"
  dated = "#EXT-X-PROGRAM-DATE-TIME:2000-01-01T00:00:10Z"
  expect times([dated, segment, absurd, segment]) == [(10_000, 12_000), (12_000, 72_000)]
  expect times([segment, dated, absurd, segment]) == [(8000, 10_000), (10_000, 70_000)]
  expect times([segment, absurd, dated, segment]) == [(10_000, 12_000)]
}

test "an end that has no date doesn't count, so the play before it isn't lost in silence" {
  segment = "#EXTINF:2,\na.ts"
  list = parse_lines([epoch, segment, "#EXT-X-DISCONTINUITY", segment, "#EXT-X-ENDLIST"])
  expect list.ending is :open
}

test "a list that may be cut short in an address hasn't ended, and that address isn't used" {
  text = "#EXTM3U\n#EXT-X-ENDLIST\n{epoch}\n#EXTINF:2,\na.ts"
  list = parse(text, may_be_cut_short: true)
  expect list.ending == :cut_off(span_of(0, 2000)) and list.items[0].address is none
  expect parse(text).ending is :ended and parse("{text}\n", may_be_cut_short: true) == parse(text)
}

test "an address is unusable only if its last segment is" {
  (dated, undated) = ("{epoch}\n#EXTINF:2,\na.ts", "#EXTINF:2,\na.ts")
  cut = "#EXT-X-DISCONTINUITY"
  expect parse_lines([dated, cut, undated]).unusable.keys() == ["a.ts"]
  expect parse_lines([undated, cut, dated]).unusable.is_empty()
}

test "an address is its last segment's, by the list's order" {
  later = "#EXT-X-PROGRAM-DATE-TIME:2000-01-01T00:01:00Z"
  (segment, missing) = ("#EXTINF:2,\na.ts", "#EXT-X-GAP\n#EXTINF:2,\na.ts")
  (lines, expected) = each(
    ([later, segment, epoch, segment], LastUse.fetchable(span_of(0, 2000))),
    ([later, missing, epoch, missing], LastUse.unfetchable(span_of(0, 2000))),
    ([later, segment, epoch, missing], LastUse.unknown),
    ([later, missing, "#EXT-X-DISCONTINUITY", segment], LastUse.unknown),
  )
  expect parse_lines(lines).last_uses().get("a.ts") == expected
}

table Date   | text: Str                   | is_wild: Bool {
  first      | "2000-01-01T00:00:00Z"      | false
  last       | "2091-01-01T00:59:59+01:00" | false
  usual      | "2027-01-08T00:00:00Z"      | false
  just_early | "2000-01-01T00:59:59+01:00" | true
  just_late  | "2091-01-01T00:00:00Z"      | true
  unix_zero  | "1970-01-01T00:00:00Z"      | true
  year_one   | "0001-01-01T00:00:00Z"      | true
  final      | "9999-12-31T23:59:59.9999Z" | true
  beyond     | "9999-12-31T23:59:59-05:00" | true
}

// Each segment may have a date, and a discontinuity before it.
test "a date outside the years 2000 to 2090 is read as if it weren't there" (
  segments: List<(Date?, Bool)>,
) {
  var written = "#EXTM3U\n", without = "#EXTM3U\n"
  for at, (date, follows_discontinuity) in segments {
    rest =
      "{if follows_discontinuity { "#EXT-X-DISCONTINUITY\n" } else { "" }}#EXTINF:6,\n{at}.ts\n"
    tag = if date is some(given) { "#EXT-X-PROGRAM-DATE-TIME:{given.text}\n" } else { "" }
    written.add("{tag}{rest}")
    without.add("{if date?.is_wild == true { "" } else { tag }}{rest}")
  }

  if segments.all(segment => segment.0 is none) { return }
  expected = parse(without) catch :undated { Playlist { items: [] } }
  expect parse(written).items == expected.items
}

test "the years 2000 to 2090 go by a segment's start, even one that's carried from a neighbor" {
  segment = "#EXTINF:2,\na.ts"
  expect times([segment, epoch, segment]) == [(0, 2000)]

  last = "#EXT-X-PROGRAM-DATE-TIME:2090-12-31T23:59:59.999Z"
  list = parse_lines([last, segment, segment, "#EXT-X-ENDLIST"])
  expect list.items.size == 1 and list.ending is :open
}

test "the usual ways to mark a break are read" {
  expect cue_of("# a comment") == :unmarked
  expect cue_of("#EXT-X-CUE-OUT") == :in_break(none)
  expect cue_of("#EXT-X-CUE-OUT:0") == :in_break(none)
  expect cue_of("#EXT-X-CUE-OUT:30.5") == :in_break(30_500)
  expect cue_of(`#EXT-X-CUE-OUT:ID=4,DURATION="30"`) == :in_break(30_000)
  expect cue_of("#EXT-X-CUE-OUT-CONT") == :in_break(none)
  expect cue_of("#EXT-X-CUE-OUT-CONT:8/30") == :in_break(22_000)
  expect cue_of("#EXT-X-CUE-OUT-CONT:36/30") == :in_break(0)
  expect cue_of("#EXT-X-CUE-OUT-CONT:ElapsedTime=8,Duration=30,SCTE35=/DA=") == :in_break(22_000)
  expect cue_of("#EXT-X-CUE-IN") == :back_to_play
  expect cue_of("#EXT-X-CUE-OUT-CONT:24/30\n#EXT-X-CUE-IN") == :back_to_play
  expect cue_of("#EXT-X-CUE-IN\n#EXT-X-CUE-OUT:15") == :in_break(15_000)
}

test "a mark with no length doesn't hide the length that the same segment states" {
  expect cue_of("#EXT-X-CUE-OUT:20\n#EXT-X-CUE-OUT-CONT") == :in_break(20_000)
  expect cue_of("#EXT-X-CUE-OUT-CONT:20/20\n#EXT-X-CUE-OUT") == :in_break(none)
}

test "a return to play isn't lost with a segment that has no length" {
  expect cue_of("#EXT-X-CUE-IN\n#EXTINF:0,\nempty.ts") == :back_to_play
  expect cue_of("#EXT-X-CUE-IN\n#EXTINF:0,\nempty.ts\n#EXT-X-CUE-OUT:15") == :in_break(15_000)
}

test "a break mark doesn't pass to a segment that starts later" {
  restart = "#EXT-X-DISCONTINUITY\n#EXT-X-PROGRAM-DATE-TIME:2000-01-01T00:01:00Z"
  expect cue_of("#EXT-X-CUE-OUT:30\n#EXTINF:0,\nempty.ts\n{restart}") == :unmarked
  expect cue_of("#EXT-X-CUE-IN\n#EXTINF:0,\nempty.ts\n{restart}") == :back_to_play
}

table Tag      | line: Str {
  out          | "#EXT-X-CUE-OUT"
  out_for      | "#EXT-X-CUE-OUT:12"
  going_on     | "#EXT-X-CUE-OUT-CONT"
  going_on_for | "#EXT-X-CUE-OUT-CONT:6/12"
  run_out      | "#EXT-X-CUE-OUT-CONT:12/12"
  back         | "#EXT-X-CUE-IN"
}

test "a segment with no length changes nothing that the marks around it say" (
  before: List<Tag>,
  after: List<Tag>,
) {
  earlier = before.map(tag => tag.line).join("\n")
  later = after.map(tag => tag.line).join("\n")
  length = each("0", "0.0004")
  expect cue_of("{earlier}\n#EXTINF:{length},\nempty.ts\n{later}") == cue_of("{earlier}\n{later}")
}

test "a list that can't be recorded is refused" {
  expect parse("<html>") fails :not_a_playlist
  expect parse("") fails :not_a_playlist
  expect parse_lines(["#EXT-X-STREAM-INF:BANDWIDTH=1", "low.m3u8"]) fails :lists_variants
  expect parse_lines([
    each("#EXT-X-KEY:METHOD=AES-128", "#EXT-X-MAP:URI=i", "#EXT-X-BYTERANGE:9"),
  ]) fails :unsupported
  expect parse_lines(["#EXT-X-KEY:METHOD=NONE"]).items.is_empty()
  expect parse_lines(["#EXTINF:6,", "a.ts"]) fails :undated
  expect parse_lines(["#EXT-X-PROGRAM-DATE-TIME:noon"]) fails :bad_date
}

test "a duration has to be a number that the calendar has room for" {
  expect parse_lines([epoch, each("", "#EXTINF:-1,", "#EXTINF:nan,"), "a.ts"]) fails :bad_duration
  expect times(["#EXT-X-PROGRAM-DATE-TIME:9999-12-31T23:59:59Z", "#EXTINF:6,", "a.ts"]).is_empty()
}

test "a damaged list never causes a panic" (position: u16, new_text: Text?) {
  whole = "#EXTM3U\n{epoch}\n#EXT-X-CUE-OUT-CONT:8/30\n#EXTINF:6.006,\na.ts\n#EXTINF:4,\nb.ts\n"
  at = Int(position) % whole.size
  damaged = if new_text is some(text) {
    "{whole[..at]}{text}{whole[at + 1..]}"
  } else {
    copy whole[..at]
  }

  _ = parse(damaged) catch _ { return }
}
