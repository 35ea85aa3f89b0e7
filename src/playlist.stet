// Reads a server's list of segments, which is an HLS media playlist (RFC 8216).
//
// Sequence numbers are ignored, because they differ between servers and may restart. A segment is
// known by the time that it covers.
import json { Json }
import time
import ./spans { Millis, Span, date_text, max_drift_ms }

// A longer segment's length isn't believed, since it would hide all the play that it overlaps.
const max_segment_seconds = 60

// A date before the year 2000, or after 2090, is wild. It comes from a clock that isn't set.
const first_believed_ms = 946_684_800_000
const last_believed_ms = 3_818_447_999_999

// A mark that leaves more of its break than this is doubted, since it may be in the wrong unit.
pub const max_break_ms = 600_000

// What a list says about commercials at the start of a segment. A break may say how many of its
// milliseconds are left.
pub type Cue = unmarked | in_break(Size?) | back_to_play

pub Cue is Json

pub fn Cue.is_doubted(self) -> Bool { self is :in_break(some(ms)) and ms > max_break_ms }

pub data Item {
  span: Span,
  address: Text?,  // This is none if it may be cut off, or the server says that it has no file.
  cue: Cue = :unmarked,
  follows_discontinuity: Bool = false,
  is_too_long: Bool = false,  // If so, `span` is only its first minute.
}

// What a list has said since the last segment that was kept. The next one that's kept takes it on.
pub data Marks { cue: Cue = :unmarked, follows_discontinuity: Bool = false }

// Adds the next segment's own marks. A discontinuity is passed on, and so is a return to play,
// since losing it would omit the play after it.
pub fn Marks.add(edit self, cue: Cue, follows_discontinuity: Bool) {
  if not (cue is :unmarked and @cue is :back_to_play) { @cue = cue }
  @follows_discontinuity = @follows_discontinuity or follows_discontinuity
}

pub fn Item.with_marks(self, marks: Marks) -> Item {
  Item { ..self, cue: marks.cue, follows_discontinuity: marks.follows_discontinuity }
}

pub type Ending =
  | open  // More may be listed.
  | ended
  | cut_off(Span)  // The list may have broken off in this last segment's address.

pub data Playlist {
  items: List<Item>,
  ending: Ending = :open,
  // Each address that's given last to a segment that can't be fetched, with any time that it has.
  unusable: Map<Text, Span?> = Map(),
  wild_date: Text? = none,  // the first, if it has any
}

// Whose footage is at an address. A server that restarts its numbering writes over an earlier
// segment, which it may still list. It may have set its clock back too, so the last segment to be
// given an address is found by the list's order.
pub type LastUse =
  | fetchable(Span)
  | unfetchable(Span)  // It has no file, or its address may be cut off.
  | unknown            // It has no time, or segments of both those kinds share the address.

pub spec fn is_last_use(items: [Item], at: Int, address: Text) -> Bool {
  0 <= at < items.size
    and items[at].address == address
    and every later in at + 1..items.size { items[later].address != address }
}

// Call this only once the addresses are absolute, since one may be spelled in several ways.
pub fn Playlist.last_uses(self) -> Map<Text, LastUse> {
  claim every item in @items {
    if item.address is some(address) and not @unusable.has(address) {
      result.get(address) is some(:fetchable(_))
    }
  }

  claim every address, last_use in result {
    if last_use is :fetchable(span) {
      not @unusable.has(address)
        and any at, item in @items { is_last_use(@items, at, address) and item.span == span }
    }
  }

  var last_uses = Map<Text, LastUse>()
  for address, span in @unusable {
    last_uses[address] = if span is some(known) { :unfetchable(known) } else { :unknown }
  }

  for item in @items {
    address = item.address else continue
    last_uses[address] = if @unusable.has(address) { :unknown } else { :fetchable(item.span) }
  }

  last_uses
}

pub table Problem | message: Str {
  not_a_playlist  | "it isn't an HLS playlist"
  lists_variants  | "it lists other playlists, so give the address of one of those"
  unsupported     | "it uses encryption, byte ranges or an initialization section"
  bad_duration    | "a segment has no valid duration"
  bad_date        | "a segment has an invalid date"
  undated         | "its segments have no EXT-X-PROGRAM-DATE-TIME"
}

type Length = Int where 0 <= it <= max_segment_seconds * 1_000_000

// A segment as its tags describe it. Times are in microseconds, so that rounding doesn't add up.
type Draft {
  address: Text = "",
  start: Int? = none,
  wild_date: Text? = none,
  duration: Length? = none,
  is_too_long: Bool = false,
  cues: List<Cue> = [],
  follows_discontinuity: Bool = false,
  is_missing: Bool = false,  // It has EXT-X-GAP.
  is_cut_off: Bool = false,  // What's left of its address may be that of some other page.
}

// `may_be_cut_short` says that nothing but the text itself can show where it should have ended.
pub fn parse(text: Str, may_be_cut_short: Bool = false) -> Playlist {
  // Whatever a list says, no one segment can stand for more than a minute.
  claim if succeeds {
    every item in result.items { item.span.length() <= 60_000 }
  }

  // Nor can one start before the year 2000, or after 2090.
  claim if succeeds {
    every item in result.items { 946_684_800_000 <= item.span.start < 3_818_448_000_000 }
  }

  lines = text.trim_prefix("\u{feff}").lines().map(line => line.trim())
  if lines.first() != "#EXTM3U" { fail Problem.not_a_playlist }

  var drafts = read_drafts(lines)
  if may_be_cut_short and stops_in_address(text) { drafts[drafts.size - 1].is_cut_off = true }
  date_all(edit drafts)

  Playlist {
    items: items_of(drafts),
    ending: ending_of(drafts, has_end_tag: lines.has("#EXT-X-ENDLIST")),
    unusable: unusable_addresses(drafts),
    wild_date: drafts.filter_map(draft => draft.wild_date).first(),
  }
}

fn read_drafts(lines: [Str]) -> List<Draft> {
  var drafts = List<Draft>(), next = Draft {}
  for line in lines {
    if line.starts_with("#") {
      next.read_tag(line)
    } else if not line.is_empty() {
      next.address = line
      drafts.push(replace(edit next, Draft {}))
    }
  }

  drafts
}

// Says whether the text's last line is an address with no line ending.
fn stops_in_address(text: Str) -> Bool {
  last_line = text.cut_last('\n').1?.trim() else ""
  not last_line.is_empty() and not last_line.starts_with("#")
}

fn ending_of(drafts: [Draft], has_end_tag: Bool) -> Ending {
  if drafts.last() is some(last) {
    // If the last segments have no date, the list doesn't say when the broadcast ended.
    if last.start is none { return :open }
    if last.is_cut_off { return :cut_off(last.span() else return :open) }
  }

  if has_end_tag { :ended } else { :open }
}

// Leaves out the segments that have no time, and passes their marks on.
fn items_of(drafts: [Draft]) -> List<Item> {
  var items = List<Item>(), marks = Marks {}
  for at, draft in drafts {
    // Any mark on a segment with no length is also the mark of the one that starts with it.
    shares_start = at > 0 and drafts[at - 1].shares_start_with(draft)
    cue = draft.cue(earlier: if shares_start { marks.cue } else { :unmarked })
    marks.add(cue, draft.follows_discontinuity)

    item = draft.item() else continue
    items.push(item.with_marks(marks))
    marks = Marks {}
  }

  items
}

fn unusable_addresses(drafts: [Draft]) -> Map<Text, Span?> {
  var unusable = Map<Text, Span?>()
  for draft in drafts {
    span = draft.span()
    if span is none or not draft.has_usable_address() {
      unusable[draft.address] = span
    } else {
      _ = unusable.swap_remove(draft.address)
    }
  }

  unusable
}

fn Draft.read_tag(edit self, line: Str) {
  (name, rest) = line.cut(':')
  value = rest else ""
  match name {
    "#EXTINF" => @read_duration(value.cut(',').0)
    "#EXT-X-PROGRAM-DATE-TIME" => @read_date(value)
    "#EXT-X-DISCONTINUITY" => @follows_discontinuity = true
    "#EXT-X-GAP" => @is_missing = true
    "#EXT-X-CUE-OUT" | "#EXT-X-CUE-OUT-CONT" => @cues.push(:in_break(break_time_left(name, value)))
    "#EXT-X-CUE-IN" => @cues.push(:back_to_play)
    "#EXT-X-STREAM-INF" => fail Problem.lists_variants
    // The saved segments would be useless without what these tags refer to.
    "#EXT-X-MAP" | "#EXT-X-BYTERANGE" => fail Problem.unsupported
    "#EXT-X-KEY" if attribute(value, "METHOD") != "NONE" => fail Problem.unsupported
    else => {}
  }
}

fn Draft.read_date(edit self, text: Str) {
  @start = parse_date(text)?.micros()
  if @start is not none { return }

  // Its zone may take a valid date past the end of the calendar.
  _ = time.Timestamp.parse(text) catch problem {
    if problem is not :too_large { fail Problem.bad_date }
  }

  @wild_date = text
}

fn Draft.read_duration(edit self, text: Str) {
  // This comes first, because an absurd length may not fit in an integer.
  @is_too_long = text.trim().to_float() is some(seconds) and seconds > F64(max_segment_seconds)
  @duration = if @is_too_long {
    max_segment_seconds * 1_000_000
  } else {
    parse_seconds(text) else fail Problem.bad_duration
  }
}

// The last mark counts, but one with no length doesn't hide the length of a running break, and nor
// does a doubted length hide one that's believed.
fn Draft.cue(self, earlier: Cue) -> Cue {
  var cue = earlier
  for mark in @cues {
    is_running = cue is :in_break(some(ms)) and ms > 0
    says_less = mark is :in_break(none) or (mark.is_doubted() and not cue.is_doubted())
    if not (is_running and says_less) { cue = mark }
  }

  cue
}

fn Draft.shares_start_with(self, next: Draft) -> Bool {
  drift = max_drift_ms * 1000
  @start is some(own) and next.start is some(other) and own - drift <= other <= own + drift
}

fn date_all(edit drafts: [Draft]) {
  // A wild date isn't carried to a neighbor, and a date may become wild by being carried.
  forget_wild_starts(edit drafts)
  fill_in_starts(edit drafts)
  forget_wild_starts(edit drafts)
  if not drafts.is_empty()
      and drafts.all(draft => draft.start is none and draft.wild_date is none) {
    fail Problem.undated
  }
}

fn forget_wild_starts(edit drafts: [Draft]) {
  for edit draft in drafts {
    start = draft.start else continue
    ms = spans.nearest_ms(start) else if start < 0 { time.min_millis } else { time.max_millis }
    if first_believed_ms <= ms <= last_believed_ms { continue }
    draft.start = none
    draft.wild_date = draft.wild_date else date_text(ms)
  }
}

// Dates each segment from its neighbors.
fn fill_in_starts(edit drafts: [Draft]) {
  for i in 1..drafts.size {
    if drafts[i].start is none and drafts[i - 1].runs_into(drafts[i]) {
      drafts[i].start = drafts[i - 1].shift(drafts[i - 1].start, 1)
    }
  }

  for i in reverse 1..drafts.size {
    if drafts[i - 1].start is none and drafts[i - 1].runs_into(drafts[i]) {
      drafts[i - 1].start = drafts[i - 1].shift(drafts[i].start, -1)
    }
  }
}

// Any amount of time may have passed at a discontinuity, or in a segment that's too long.
fn Draft.runs_into(self, next: Draft) -> Bool {
  not @is_too_long and not next.follows_discontinuity
}

// Moves a time forward (1) or back (-1) by this segment's duration.
fn Draft.shift(self, from: Int?, direction: Int) -> Int? {
  duration = @duration else fail Problem.bad_duration
  moved = (try from).checked_add(direction * duration) else fail Problem.bad_date
  moved
}

// Returns none for a segment that has no date yet, or that rounds to no time at all.
fn Draft.span(self) -> Span? {
  end = try @shift(@start, 1)
  Span.between(nearest_ms(try @start), nearest_ms(end))
}

fn Draft.has_usable_address(self) -> Bool { not @is_missing and not @is_cut_off }

fn Draft.item(self) -> Item? {
  Item {
    span: try @span(),
    address: if @has_usable_address() { @address } else { none },
    is_too_long: @is_too_long,
  }
}

fn nearest_ms(micros: Int) -> Millis { spans.nearest_ms(micros) else fail Problem.bad_date }

// Reads a number of seconds such as 6.006, as microseconds.
fn parse_seconds(text: Str) -> Size? {
  seconds = try text.trim().to_float()
  Size.of(try (seconds * 1_000_000.0).round().to_int())
}

// Some packagers, such as ffmpeg, write the zone as +0100, where RFC 3339 has +01:00.
fn parse_date(text: Str) -> Moment? {
  if text.bytes.last_items(5) is ['+' | '-', _, _, _, _] {
    minutes_at = text.size - 2
    return time.parse(concat([text.bytes[..minutes_at], ":", text.bytes[minutes_at..]]))
  }

  time.parse(text)
}

// Reads the forms CUE-OUT:30, CUE-OUT:DURATION=30, CUE-OUT-CONT:8/30 and
// CUE-OUT-CONT:ElapsedTime=8,Duration=30. A total of 0 is how packagers say that it isn't known.
fn break_time_left(tag: Str, value: Str) -> Size? {
  (elapsed_text, total_text) = if tag == "#EXT-X-CUE-OUT" {
    ("0", attribute(value, "DURATION") else value.cut(',').0)
  } else if attribute(value, "ElapsedTime") is some(given) {
    (given, try attribute(value, "Duration"))
  } else {
    (before, after) = value.cut(',').0.cut('/')
    (before, try after)
  }

  total = try parse_seconds(total_text)
  if total == 0 { return none }
  max(total - try parse_seconds(elapsed_text), 0) / 1000
}

fn attribute(attributes: Str, name: Str) -> Str? {
  for pair in attributes.split(',') {
    (key, value) = pair.cut('=')
    if key.trim().equals_no_case_ascii(name) { return (try value).trim_chars("\"") }
  }

  none
}
