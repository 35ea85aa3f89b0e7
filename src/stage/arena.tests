// Two fake servers that publish the same game, for tests of the whole command.
import time
import server/scenarios { FakeResponse, PeerRequest, Peers }
import ../catalog { Catalog, Source }
import ../playlist
import ../timeline { Timeline }
import ../window { Window }

// A test's clock starts at this time, and so does the game. Times below are seconds into the game.
pub const tip_off = time.parse("2027-03-01T09:00:00Z") else panic("it's a date")

pub data Encoder {
  segment_length: Int = 6,
  first_start: Int = 0,
  shift_ms: Int = 0,  // how much later than those whole seconds its boundaries really are
  lead: Int = 0,      // how many seconds sooner it publishes
  window: Int = 60,
  first_number: Int = 0,
  broken: List<Int> = [],  // the starts of segments that are listed but can't be fetched
  not_found: List<Int> = [],  // the starts of segments that are listed but answer 404
  silent: List<Int> = [],  // the starts of segments whose downloads get no answer
  list_delay: Duration = 0s,  // how long a list takes to arrive, once it has been written
  marks: List<(Int, Text)> = [],  // tags such as CUE-OUT:20, by the start of their segment
  unlisted: List<Int> = [],  // the starts of segments that are left out of the list
  dates_each: Bool = false,  // whether every segment has a date, or only the first
  wrong_lengths: List<(Int, Text)> = [],  // what EXTINF says instead, by the start of its segment
  wrong_dates: List<(Int, Text)> = [],  // such a segment has a discontinuity before and after it
  is_down: Bool = false,  // whether it answers everything with 503

  // These three only work over a wire.
  dripping: List<Int> = [],  // the starts of segments that come a byte a second, and never finish
  download_time: Duration = 0s,  // how long a segment takes, if it has the link to itself
  shares_link: Bool = false,  // whether downloads slow each other down
}

pub shared type Arena {
  pub length: Int = 96,
  pub main: Encoder = Encoder { first_number: 7000 },
  pub backup: Encoder = Encoder { segment_length: 4 },

  // The main server is replaced by this one just before it answers its next request for a segment.
  pub restart: Encoder? = none,

  // What a server answers in place of its encoder, by a name such as "main/live/0.ts".
  pub pages: Map<Text, Text> = Map(),

  // Over a wire, each of these servers gives its list no length, and hangs up after so many bytes.
  pub list_cuts: Map<Text, Size> = Map(),

  pub fetched: List<(Text, Int)> = [],       // each request for a segment, by its server and start
  pub shown: List<(Moment, Int, Int)> = [],  // when each list arrives, with its start and end
}

pub data Reply {
  status: Int = 200,
  body: Text = "",
  delay: Duration = 0s,  // how long it takes to arrive, except over a wire

  // Only a wire heeds these three.
  has_length: Bool = true,
  send_time: Duration = 0s,
  shares_link: Bool = false,
}

// How a wire calls the arena. `route` is the method, and then each part of the path.
pub port Servers {
  reply(server: Str, route: [Text], at: Moment) -> Reply
}

pub Arena is Peers {
  fn respond(edit self, request: PeerRequest) -> FakeResponse {
    reply = @reply(request.peer, request.route, request.at)
    FakeResponse { status: reply.status, body: reply.body, delay_ms: reply.delay.ms() }
  }
}

pub Arena is Servers {
  fn reply(edit self, server: Str, route: [Text], at: Moment) -> Reply {
    whole = @whole_reply(server, route, at)
    size = @list_cuts.get(server) else return whole
    if route.last() != "list.m3u8" { return whole }
    Reply { body: whole.body.first_bytes(size), has_length: false }
  }
}

fn Arena.whole_reply(edit self, server: Str, route: [Text], at: Moment) -> Reply {
  if @pages.get("{server}/{route[1..].join("/")}") is some(body) { return Reply { body } }
  if server == "main" and route.last() != "list.m3u8" { @main = @restart.take() else @main }

  encoder = if server == "main" { @main } else { @backup }
  if encoder.is_down { return Reply { status: 503 } }

  now = (at - tip_off).seconds() + encoder.lead
  starts = encoder.listed(min(now, @length))
  match route {
    ["GET", "live", "list.m3u8"] => {
      if starts.last() is some(last) {
        @shown.push((at + encoder.list_delay, starts[0], last + encoder.segment_length))
      }

      Reply { body: @list_text(encoder, starts, now), delay: encoder.list_delay }
    }
    ["GET", "live", name] => {
      start = starts.first_where(each => encoder.name(each) == name)
        else return Reply { status: 404 }
      @fetched.push((server, start))
      encoder.segment(server, start)
    }
    else => Reply { status: 404 }
  }
}

fn Encoder.segment(self, server: Str, start: Int) -> Reply {
  if @broken.has(start) { return Reply { status: 500 } }
  if @not_found.has(start) { return Reply { status: 404 } }
  if @silent.has(start) { return Reply { body: "?", delay: 1h } }
  if @dripping.has(start) { return Reply { body: "?".repeat(1000), send_time: 1000s } }
  Reply {
    body: footage(server, start * 1000 + @shift_ms, @segment_length * 1000),
    send_time: @download_time,
    shares_link: @shares_link,
  }
}

pub fn footage(source: Str, start_ms: Int, length_ms: Int) -> Text {
  "{length_ms} ms from {start_ms}, by {source}"
}

pub fn Arena.fetched_from(self, name: Str) -> List<Int> {
  @fetched.filter(request => request.0 == name).map(request => request.1)
}

// A segment's lines, for a list that's written by hand.
pub fn dated_segment(start: Int, length: Int, address: Str) -> Text {
  "#EXT-X-PROGRAM-DATE-TIME:{tip_off + 1s * start}\n#EXTINF:{length},\n{address}\n"
}

// The starts of the six-second segments from `start` to `end`.
pub fn sixes(start: Int, end: Int) -> List<Int> {
  List.filled_by((end - start) / 6, i => start + 6 * i)
}

fn Encoder.listed(self, now: Int) -> List<Int> {
  var starts = List<Int>()
  for index in 0..(now - @first_start) / @segment_length {
    start = @first_start + index * @segment_length
    if start + @segment_length > now - @window and not @unlisted.has(start) { starts.push(start) }
  }

  starts
}

fn Encoder.name(self, start: Int) -> Text {
  "{@first_number + (start - @first_start) / @segment_length}.ts"
}

fn Arena.list_text(self, encoder: Encoder, starts: [Int], now: Int) -> Text {
  var text = "#EXTM3U\n"
  for start in starts {
    wrong_date = encoder.wrong_dates.first_where(((at, _)) => at == start)
    follows_wrong_date = encoder.wrong_dates.any(((at, _)) => at + encoder.segment_length == start)
    if wrong_date is not none or follows_wrong_date { text.add("#EXT-X-DISCONTINUITY\n") }
    if wrong_date is some((_, date)) {
      text.add("#EXT-X-PROGRAM-DATE-TIME:{date}\n")
    } else if encoder.dates_each or start == starts[0] or follows_wrong_date {
      text.add("#EXT-X-PROGRAM-DATE-TIME:{tip_off + 1s * start + 1ms * encoder.shift_ms}\n")
    }

    for (at, tag) in encoder.marks {
      if at == start { text.add("#EXT-X-{tag}\n") }
    }

    wrong = encoder.wrong_lengths.first_where(((at, _)) => at == start)
    length = if wrong is some((_, stated)) { copy stated } else { "{encoder.segment_length}" }
    text.add("#EXTINF:{length},\n{encoder.name(start)}\n")
  }

  if now >= @length { text.add("#EXT-X-ENDLIST\n") }
  text
}

// The timeline of a recorder that has fetched every segment that can be fetched.
pub fn Arena.best_timeline(self, window: Window = Window {}) -> Timeline {
  var known = Catalog {}
  for (source, encoder) in [(Source.main, @main), (Source.backup, @backup)] {
    starts = Encoder { ..encoder, window: @length }.listed(@length)
    list = playlist.parse(@list_text(encoder, starts, @length)) catch _ { panic("it's a list") }
    for at, item in list.items {
      span = known.add(source, item) else panic("it's a new segment")
      is_lost = encoder.broken.has(starts[at]) or encoder.not_found.has(starts[at])
      known.track(source).set_saved(span, not is_lost)
    }
  }

  Timeline.of(known, window, is_final: true) else panic("something is listed")
}
