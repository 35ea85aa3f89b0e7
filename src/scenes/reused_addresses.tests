// A server that restarts its numbering, and so gives an address to other footage.
import server/scenarios {
  Behavior, Peers, read_file, run_command, set_peer, set_peer_behavior, start_command, wait,
}
import ../main { at_the_game }
import ../stage/arena { Arena, Encoder, footage, tip_off }
import ../stage/commands { arguments }
import ../stage/quirks { ListDelay, Offset, Position, Tenths }
import ../stage/results { audit, played }

with scenarios
with Peers = Arena {}

test "a server's numbering may restart, even after it has ended its list" {
  at_the_game(() => {
    process = start_command(arguments())
    set_peer("backup", :down)
    Peers.main.first_number = 0
    wait(39s)
    set_peer_behavior("main", Behavior { body: "#EXTM3U\n#EXT-X-ENDLIST\n" })
    wait(9s)
    Peers.main = Encoder { first_start: 48 }
    set_peer("main", :ok)
    expect process.wait_for_exit(5m) == 1
    expect audit() == "main 0-36, not_listed 36-48, main 48-96"
  })
}

test "an address that's reused between a poll and its download doesn't put play out of order" {
  at_the_game(() => {
    Peers.main.first_number = 0
    wait(20s)
    Peers.restart = Encoder { first_start: 12 }  // Its 0.ts starts at 12, and no longer at 0.
    expect run_command(arguments()).exit_code == 0
    expect audit() == "backup 0-12, main 12-96"
  })
}

test "a slow list that was written before a restart doesn't vouch for a download after it" {
  at_the_game(() => {
    Peers.length = 36
    Peers.main = Encoder { broken: [0], list_delay: 3s }
    wait(12s)
    process = start_command(arguments())

    // The second list is written at 16 and arrives at 19, and 0.ts is tried again in between.
    wait(4.5s)
    Peers.restart = Encoder { first_start: 6, list_delay: 3s }
    expect process.wait_for_exit(5m) == 0
    expect audit() == "backup 0-12, main 12-36"
  })
}

test "a run that's stopped just after such a download doesn't count it, and nor does the next" {
  at_the_game(() => {
    Peers.length = 36
    Peers.main.first_number = 0
    wait(20s)
    Peers.restart = Encoder { first_start: 12 }
    process = start_command(arguments())
    wait(500ms)
    expect Peers.fetched_from("main") == [12]
    process.signal(:int)
    expect process.wait_for_exit(1s) == 130
    expect audit() == "not_fetched 0-20"

    expect run_command(arguments()).exit_code == 0
    expect audit() == "backup 0-12, main 12-36"
  })
}

test "a list that Ctrl-C cuts off doesn't vouch for the download before it" {
  at_the_game(() => {
    Peers.main = Encoder { list_delay: 3s }
    wait(20s)
    Peers.restart = Encoder { first_start: 12, list_delay: 3s }
    process = start_command(arguments())
    set_peer("backup", :down)

    // The first list arrives at 23, and the second is on its way from 24 to 27.
    wait(5s)
    expect Peers.fetched_from("main") == [12]
    process.signal(:int)
    expect process.wait_for_exit(1s) == 130
    expect audit() == "not_fetched 0-18"
  })
}

test "an address that's given again to a segment with no date isn't fetched for the earlier one" {
  at_the_game(() => {
    Peers.length = 24
    Peers.backup = Encoder {}
    Peers.pages["main/live/list.m3u8"] = "#EXTM3U\n#EXT-X-PROGRAM-DATE-TIME:{tip_off}\n"
      + "#EXTINF:6,\n0.ts\n#EXTINF:6,\n1.ts\n#EXTINF:6,\n2.ts\n"
      + "#EXT-X-DISCONTINUITY\n#EXTINF:6,\n0.ts\n"
    for number, start in [18, 6, 12] {
      Peers.pages["main/live/{number}.ts"] = footage("main", start * 1000, 6000)
    }

    wait(24s)
    expect run_command(arguments(patience: "3s")).exit_code == 0
    expect audit() == "backup 0-6, main 6-18, backup 18-24"
  })
}

type Stop = interrupt | kill

test "however numbering restarts and a run stops, the timeline has each moment's own footage" (
  new_start: Position,
  new_number: Offset,
  stop_after: Tenths,
  stop: Stop,
  delay: ListDelay,
) {
  set_time_limit(120s)
  at_the_game(() => {
    Peers.length = 36
    list_delay = 1s * delay
    Peers.main = Encoder { list_delay }
    Peers.backup.list_delay = list_delay
    wait(20s)
    Peers.restart = Encoder { first_start: 2 * new_start, first_number: new_number, list_delay }
    process = start_command(arguments())
    wait(list_delay + 100ms * (stop_after + 1))
    process.signal(if stop is :kill { :kill } else { :int })
    _ = process.wait_for_exit(1s)
    if read_file("game/timeline.json") is not none { _ = audit() }

    _ = run_command(arguments())
    expect audit().ends_with("-36")
  })
}

table Form  | tags: Str {
  usable    | "#EXTINF:6,"
  undated   | "#EXTINF:6,"
  no_length | "#EXTINF:0,"
  missing   | "#EXT-X-GAP\n#EXTINF:6,"
}

type Uses = List<(Form, Offset, Bool)> where 1 <= it.size <= 5

// Each segment is written over any before it with the same number, which it may spell with "./".
// The first poll may get a list that's out of date, and has only the first `stale` segments.
test "however a list gives an address again, each moment has its own footage" (
  uses: Uses,
  dates_run_back: Bool,
  stale: Offset?,
) {
  set_time_limit(120s)
  at_the_game(() => {
    var entries = List<Text>(), from_main = List<Text>()
    for at, (form, number, has_dot) in uses {
      start = 6 * if dates_run_back { uses.size - 1 - at } else { at }
      date = "#EXT-X-PROGRAM-DATE-TIME:{tip_off + 1s * start}\n"
      address = "{if has_dot { "./" } else { "" }}{number}.ts"
      entries.push(
        "#EXT-X-DISCONTINUITY\n{if form is :undated { "" } else { date }}{form.tags}\n{address}\n"
      )
      contents = footage("main", start * 1000, 6000)
      Peers.pages["main/live/{number}.ts"] = contents
      if form is :usable and uses.count(each => each.1 == number) == 1 { from_main.push(contents) }
    }

    Peers.length = 6 * uses.size
    Peers.backup = Encoder {}
    wait(1s * Peers.length)
    Peers.pages["main/live/list.m3u8"] = "#EXTM3U\n{entries.first_items(stale else 5).join("")}"
    process = start_command(arguments(patience: "3s"))
    wait(500ms)
    Peers.pages["main/live/list.m3u8"] = "#EXTM3U\n{entries.join("")}"
    expect process.wait_for_exit(1m) == 0
    _ = audit()
    expect from_main.all(contents => played().has(contents))
  })
}
