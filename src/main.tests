// These tests run the real main against two fake servers, on a simulated disk, network and clock.
import server/scenarios {
  Behavior, CommandResult, Peers, read_file, run_command, set_peer, set_peer_behavior,
  start_command, wait, write_file,
}
import ./stage/arena { Arena, Encoder, footage, tip_off }
import ./stage/commands { arguments }
import ./stage/quirks { ListDelay, Offset, Position, Tenths }
import ./stage/results { audit, played }
import ./stage/wire { wired_arguments }

with scenarios
with Peers = Arena {}

pub fn at_the_game(story: fn()) { scenarios.run(main, autostart: false, story) }

pub fn over_a_wire(story: fn()) {
  scenarios.run(main, autostart: false, beside: wire.serve, story)
}

test "a command that can't record says why" {
  at_the_game(() => {
    expect run_command("--main ftp://a/b --backup http://a/b --out game")
      == CommandResult { exit_code: 2, stderr: "unbroken: --main isn't an http or https URL\n" }

    run = run_command(arguments().replace("list.m3u8", "missing.m3u8"))
    expect run.exit_code == 1 and run.stderr.ends_with("neither server listed a segment\n")
  })
}

test "a refused URL is named by its own option" {
  at_the_game(() => {
    lists = "--main http://127.0.0.1:1/live.m3u8 --backup ftp://127.0.0.1:2/live.m3u8"
    expect run_command("{lists} --out game --patience 1s")
      == CommandResult { exit_code: 2, stderr: "unbroken: --backup isn't an http or https URL\n" }
  })
}

// ## A window, with the servers gone

test "a window that makes no sense is refused before the folder is made" {
  at_the_game(() => {
    invalid = "isn't a time with a zone, such as 2026-05-01T20:00:00-04:00"
    backward = "--until isn't later than --from"
    (options, message) = each(
      ("--from 2026-05-01T20:00:00", "--from {invalid}"),
      ("--until 2026-02-30T20:00:00Z", "--until {invalid}"),
      ("--until 9999-12-31T23:59:59.9999Z", "--until {invalid}"),
      ("--from 2026-05-02T00:00:00Z --until 2026-05-01T20:00:00-04:00", "{backward}"),
      ("--from 2026-05-02T00:00:00.250Z --until 2026-05-02T00:00:00Z", "{backward}"),
    )
    write_file("game", "Any use of the folder would fail with another message.")
    expect run_command(arguments(options))
      == CommandResult { exit_code: 2, stderr: "unbroken: {message}\n" }
  })
}

// ## Restarts

test "a server's numbering may restart, even after it has ended its list" {
  at_the_game(() => {
    process = start_command(arguments())
    set_peer("backup", :down)
    Peers.main.first_number = 0
    wait(39s)
    set_peer_behavior("main", Behavior { body: "#EXTM3U\n#EXT-X-ENDLIST\n" })
    wait(9s)
    Peers.main = Encoder { first_start: 48 }
    set_peer("main", :ok)
    expect process.wait_for_exit(5m) == 1
    expect audit() == "main 0-36, not_listed 36-48, main 48-96"
  })
}

test "an address that's reused between a poll and its download doesn't put play out of order" {
  at_the_game(() => {
    Peers.main.first_number = 0
    wait(20s)
    Peers.restart = Encoder { first_start: 12 }  // Its 0.ts starts at 12, and no longer at 0.
    expect run_command(arguments()).exit_code == 0
    expect audit() == "backup 0-12, main 12-96"
  })
}

test "a slow list that was written before a restart doesn't vouch for a download after it" {
  at_the_game(() => {
    Peers.length = 36
    Peers.main = Encoder { broken: [0], list_delay: 3s }
    wait(12s)
    process = start_command(arguments())

    // The second list is written at 16 and arrives at 19, and 0.ts is tried again in between.
    wait(4.5s)
    Peers.restart = Encoder { first_start: 6, list_delay: 3s }
    expect process.wait_for_exit(5m) == 0
    expect audit() == "backup 0-12, main 12-36"
  })
}

test "a run that's stopped just after such a download doesn't count it, and nor does the next" {
  at_the_game(() => {
    Peers.length = 36
    Peers.main.first_number = 0
    wait(20s)
    Peers.restart = Encoder { first_start: 12 }
    process = start_command(arguments())
    wait(500ms)
    expect Peers.fetched_from("main") == [12]
    process.signal(:int)
    expect process.wait_for_exit(1s) == 130
    expect audit() == "not_fetched 0-20"

    expect run_command(arguments()).exit_code == 0
    expect audit() == "backup 0-12, main 12-36"
  })
}

test "a list that Ctrl-C cuts off doesn't vouch for the download before it" {
  at_the_game(() => {
    Peers.main = Encoder { list_delay: 3s }
    wait(20s)
    Peers.restart = Encoder { first_start: 12, list_delay: 3s }
    process = start_command(arguments())
    set_peer("backup", :down)

    // The first list arrives at 23, and the second is on its way from 24 to 27.
    wait(5s)
    expect Peers.fetched_from("main") == [12]
    process.signal(:int)
    expect process.wait_for_exit(1s) == 130
    expect audit() == "not_fetched 0-18"
  })
}

test "an address that's given again to a segment with no date isn't fetched for the earlier one" {
  at_the_game(() => {
    Peers.length = 24
    Peers.backup = Encoder {}
    Peers.pages["main/live/list.m3u8"] = "#EXTM3U\n#EXT-X-PROGRAM-DATE-TIME:{tip_off}\n"
      + "#EXTINF:6,\n0.ts\n#EXTINF:6,\n1.ts\n#EXTINF:6,\n2.ts\n"
      + "#EXT-X-DISCONTINUITY\n#EXTINF:6,\n0.ts\n"
    for number, start in [18, 6, 12] {
      Peers.pages["main/live/{number}.ts"] = footage("main", start * 1000, 6000)
    }

    wait(24s)
    expect run_command(arguments(patience: "3s")).exit_code == 0
    expect audit() == "backup 0-6, main 6-18, backup 18-24"
  })
}

// ## A list that's cut off

// Has the main server list 0 to 30 at these addresses, and returns that list without its end. It
// answers any other address that begins one of them with a page.
fn serve_main_at(addresses: [Str]) -> Text {
  var list = "#EXTM3U\n#EXT-X-PROGRAM-DATE-TIME:{tip_off}"
  for at, address in addresses {
    list.add("\n#EXTINF:6,\n{address}")
    for size in 1..address.size {
      Peers.pages[page_name(address[..size])] = "<html>Welcome</html>"
    }

    Peers.pages[page_name(address)] = footage("main", at * 6000, 6000)
  }

  Peers.pages["main/live/list.m3u8"] = "{list}\n#EXT-X-ENDLIST\n"
  Peers.length = 30
  Peers.backup = Encoder {}
  wait(30s)
  list
}

fn page_name(address: Str) -> Text {
  if address.starts_with("/") { "main/{address.trim_chars("/")}" } else { "main/live/{address}" }
}

const paths: [Str] = ["/live/0.ts", "/live/6.ts", "/live/12.ts", "/live/18.ts", "/live/24.ts"]
const queries: [Str] = ["seg?n=127", "seg?n=128", "seg?n=129", "seg?n=130", "seg?n=131"]

test "an address that's cut off isn't fetched" {
  over_a_wire(() => {
    (addresses, cut_off) = each((paths, "live/24.ts"), (queries, "1"))
    Peers.list_cuts["main"] = serve_main_at(addresses).size - cut_off.size
    process = start_command(wired_arguments())
    wait(1.5s)
    Peers.list_cuts = Map()
    expect process.wait_for_exit(1m) == 0
    expect audit() == "main 0-30"
  })
}

// The backup reaches --until at once, and has none of the window.
test "wherever a list is cut off for a while, each moment gets its own footage" {
  set_time_limit(120s)
  over_a_wire(() => {
    list = serve_main_at(paths)
    Peers.length = 36
    Peers.backup.first_start = 30
    wait(6s)
    Peers.list_cuts["main"] = each(0..=list.size + 15)
    process = start_command("{wired_arguments()} --until {tip_off + 30s}")
    wait(2.5s)
    Peers.list_cuts = Map()
    expect process.wait_for_exit(1m) == 0
    expect audit() == "main 0-30"
  })
}

test "a segment whose address never comes whole is a gap" {
  over_a_wire(() => {
    Peers.list_cuts["main"] = serve_main_at(paths).size - 3
    Peers.backup.unlisted = [24]
    expect run_command(wired_arguments()).exit_code == 1
    expect audit() == "main 0-24, not_fetched 24-30"
  })
}

test "a list that never has a length or a last line ending is recorded to --until" {
  over_a_wire(() => {
    Peers.list_cuts["main"] = serve_main_at(paths).size
    process = start_command("{wired_arguments()} --until {tip_off + 24s}")
    expect process.wait_for_exit(5s) == 0
    expect audit() == "main 0-24"
  })
}

test "a whole list needs no line ending after its last line" {
  over_a_wire(() => {
    list = serve_main_at(paths)
    has_length = each(true, false)
    Peers.pages["main/live/list.m3u8"] = if has_length { list } else { "{list}\n#EXT-X-ENDLIST" }
    if not has_length { Peers.list_cuts["main"] = 1000 }
    expect run_command(wired_arguments()).exit_code == 0
    expect audit() == "main 0-30"
  })
}

// ## Generated games

type Stop = interrupt | kill

test "however numbering restarts and a run stops, the timeline has each moment's own footage" (
  new_start: Position,
  new_number: Offset,
  stop_after: Tenths,
  stop: Stop,
  delay: ListDelay,
) {
  set_time_limit(120s)
  at_the_game(() => {
    Peers.length = 36
    list_delay = 1s * delay
    Peers.main = Encoder { list_delay }
    Peers.backup.list_delay = list_delay
    wait(20s)
    Peers.restart = Encoder { first_start: 2 * new_start, first_number: new_number, list_delay }
    process = start_command(arguments())
    wait(list_delay + 100ms * (stop_after + 1))
    process.signal(if stop is :kill { :kill } else { :int })
    _ = process.wait_for_exit(1s)
    if read_file("game/timeline.json") is not none { _ = audit() }

    _ = run_command(arguments())
    expect audit().ends_with("-36")
  })
}

table Form  | tags: Str {
  usable    | "#EXTINF:6,"
  undated   | "#EXTINF:6,"
  no_length | "#EXTINF:0,"
  missing   | "#EXT-X-GAP\n#EXTINF:6,"
}

type Uses = List<(Form, Offset, Bool)> where 1 <= it.size <= 5

// Each segment is written over any before it with the same number, which it may spell with "./".
// The first poll may get a list that's out of date, and has only the first `stale` segments.
test "however a list gives an address again, each moment has its own footage" (
  uses: Uses,
  dates_run_back: Bool,
  stale: Offset?,
) {
  set_time_limit(120s)
  at_the_game(() => {
    var entries = List<Text>(), from_main = List<Text>()
    for at, (form, number, has_dot) in uses {
      start = 6 * if dates_run_back { uses.size - 1 - at } else { at }
      date = "#EXT-X-PROGRAM-DATE-TIME:{tip_off + 1s * start}\n"
      address = "{if has_dot { "./" } else { "" }}{number}.ts"
      entries.push(
        "#EXT-X-DISCONTINUITY\n{if form is :undated { "" } else { date }}{form.tags}\n{address}\n"
      )
      contents = footage("main", start * 1000, 6000)
      Peers.pages["main/live/{number}.ts"] = contents
      if form is :usable and uses.count(each => each.1 == number) == 1 { from_main.push(contents) }
    }

    Peers.length = 6 * uses.size
    Peers.backup = Encoder {}
    wait(1s * Peers.length)
    Peers.pages["main/live/list.m3u8"] = "#EXTM3U\n{entries.first_items(stale else 5).join("")}"
    process = start_command(arguments(patience: "3s"))
    wait(500ms)
    Peers.pages["main/live/list.m3u8"] = "#EXTM3U\n{entries.join("")}"
    expect process.wait_for_exit(1m) == 0
    _ = audit()
    expect from_main.all(contents => played().has(contents))
  })
}
