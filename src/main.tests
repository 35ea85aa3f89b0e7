// These tests run the real main against two fake servers, on a simulated disk, network and clock.
import time
import server/scenarios {
  Behavior, CommandResult, Peers, read_file, run_command, set_peer, set_peer_behavior,
  start_command, wait, write_file,
}
import ./samples { keeping_breaks }
import ./spans { date_text }
import ./stage/arena { Arena, Encoder, dated_segment, footage, sixes, tip_off }
import ./stage/commands {
  arguments, run_without_servers, scheduled, set_both_servers, take_servers_down,
}
import ./stage/folders { Drawing, expect_ended, leave_game, leave_tracks, may_first }
import ./stage/quirks { Lasting, ListDelay, Offset, Opening, Position, Quirks, Tenths }
import ./stage/results {
  audit, audit_reports, played, played_discontinuities, saved_files, saved_timeline,
}
import ./stage/wire { wired_arguments }
import ./window { Window }

with scenarios
with Peers = Arena {}

pub fn at_the_game(story: fn()) { scenarios.run(main, autostart: false, story) }

pub fn over_a_wire(story: fn()) {
  scenarios.run(main, autostart: false, beside: wire.serve, story)
}

test "a command that can't record says why" {
  at_the_game(() => {
    expect run_command("--main ftp://a/b --backup http://a/b --out game")
      == CommandResult { exit_code: 2, stderr: "unbroken: --main isn't an http or https URL\n" }

    run = run_command(arguments().replace("list.m3u8", "missing.m3u8"))
    expect run.exit_code == 1 and run.stderr.ends_with("neither server listed a segment\n")
  })
}

test "a refused URL is named by its own option" {
  at_the_game(() => {
    lists = "--main http://127.0.0.1:1/live.m3u8 --backup ftp://127.0.0.1:2/live.m3u8"
    expect run_command("{lists} --out game --patience 1s")
      == CommandResult { exit_code: 2, stderr: "unbroken: --backup isn't an http or https URL\n" }
  })
}

// ## A window, with the servers gone

test "time between --from and the first listed segment is a gap" {
  at_the_game(() => {
    leave_game("skip/24000 {"- ".repeat(6)}", sixes(24, 60))
    run = run_without_servers("--from 2026-05-01T23:59:40.000Z")
    expect run.exit_code == 1
      and run.stdout.lines() == [
        "Broadcast 0:01:00.000  from 2026-05-01T23:59:40.000Z to 2026-05-02T00:00:40.000Z",
        "Recorded  0:00:36.000",
        "Breaks    0:00:00.000",
        "Gaps      0:00:24.000",
        "The broadcast ended.",
      ]
    expect audit_reports(run, may_first) == "not_listed 0-24, main 24-60"
  })
}

test "a recording is trimmed to whole segments, and is all there again without the window" {
  at_the_game(() => {
    cues = "{"- ".repeat(8)} 24000 - - - in {"- ".repeat(7)}"
    leave_game(cues, sixes(0, 48) + sixes(72, 120), has_ended: false)
    trim = run_without_servers("--from 2026-05-01T19:59:55-04:00 --until 2026-05-01T20:01:19-04:00")
    expect trim.exit_code == 0
      and trim.stdout.lines() == [
        "Broadcast 0:01:30.000  from 2026-05-01T23:59:52.000Z to 2026-05-02T00:01:22.000Z",
        "Recorded  0:01:06.000",
        "Breaks    0:00:24.000",
        "Gaps      0:00:00.000",
        "The broadcast ended.",
      ]
    expect audit_reports(trim, may_first) == "main 12-48, break 48-72, main 72-102"
    expect played().size == 11

    whole = run_without_servers()
    expect whole.exit_code == 1
      and whole.stdout.lines() == [
        "Broadcast 0:02:00.000  from 2026-05-01T23:59:40.000Z to 2026-05-02T00:01:40.000Z",
        "Recorded  0:01:36.000",
        "Breaks    0:00:24.000",
        "Gaps      0:00:00.000",
        "The servers went silent without ending the broadcast. Anything later is lost.",
      ]
    expect audit_reports(whole, may_first) == "main 0-48, break 48-72, main 72-120"
  })
}

test "a window may open during a break, and close during a gap" {
  at_the_game(() => {
    leave_game("- 30000 {"- ".repeat(10)}", [0, 36, 42, 48, 60, 66])
    run = run_without_servers("--from 2026-05-02T00:00:00.000Z --until 2026-05-02T00:00:37.500Z")
    expect run.exit_code == 1
      and run.stdout.lines() == [
        "Broadcast 0:00:37.500  from 2026-05-02T00:00:00.000Z to 2026-05-02T00:00:37.500Z",
        "Recorded  0:00:18.000",
        "Breaks    0:00:16.000",
        "Gaps      0:00:03.500",
        "The broadcast ended.",
      ]
    expect audit_reports(run, may_first) == "break 20-36, main 36-54, not_fetched 54-57"
  })
}

test "a window's ends are rounded to the nearest millisecond" {
  at_the_game(() => {
    leave_game("- - - - -", sixes(0, 30))
    run = run_without_servers("--from 2026-05-01T23:59:39.9995Z --until 2026-05-02T00:00:10.0005Z")
    expect run.exit_code == 1
      and run.stdout.lines() == [
        "Broadcast 0:00:30.001  from 2026-05-01T23:59:40.000Z to 2026-05-02T00:00:10.001Z",
        "Recorded  0:00:30.000",
        "Breaks    0:00:00.000",
        "Gaps      0:00:00.001",
        "The broadcast ended.",
      ]
  })
}

test "the server with more of the window's play is used, though the other has more in all" {
  at_the_game(() => {
    cues = "- ".repeat(10)
    leave_tracks(
      Drawing { cues, saved: sixes(18, 60) },
      Drawing { cues: "skip/2000 {cues}", saved: sixes(2, 32) + sixes(38, 62) },
    )
    run = run_without_servers("--from 2026-05-01T23:59:58.000Z --until 2026-05-02T00:00:34.000Z")
    expect run.exit_code == 0
      and run.stdout.lines() == [
        "Broadcast 0:00:36.000  from 2026-05-01T23:59:58.000Z to 2026-05-02T00:00:34.000Z",
        "Recorded  0:00:36.000",
        "Breaks    0:00:00.000",
        "Gaps      0:00:00.000",
        "The broadcast ended.",
      ]
    expect audit_reports(run, may_first) == "main 18-54"
  })
}

test "time between the end of the lists and --until is a gap" {
  at_the_game(() => {
    leave_game("- ".repeat(10), sixes(0, 60))
    run = run_without_servers("--until 2026-05-02T00:01:10.000Z")
    expect run.exit_code == 1
      and run.stdout.lines() == [
        "Broadcast 0:01:30.000  from 2026-05-01T23:59:40.000Z to 2026-05-02T00:01:10.000Z",
        "Recorded  0:01:00.000",
        "Breaks    0:00:00.000",
        "Gaps      0:00:30.000",
        "The broadcast ended.",
      ]
    expect audit_reports(run, may_first) == "main 0-60, not_listed 60-90"
  })
}

test "a window with nothing listed in it is one gap, and an earlier game's end isn't its own" {
  at_the_game(() => {
    if each(false, true) { leave_game("-/20000", [0]) }
    run = run_without_servers("--from 2026-05-02T00:00:00.000Z --until 2026-05-02T03:00:00.000Z")
    expect run.exit_code == 1
      and run.stdout.lines() == [
        "Broadcast 3:00:00.000  from 2026-05-02T00:00:00.000Z to 2026-05-02T03:00:00.000Z",
        "Recorded  0:00:00.000",
        "Breaks    0:00:00.000",
        "Gaps      3:00:00.000",
        "The servers went silent without ending the broadcast. Anything later is lost.",
      ]
    expect audit_reports(run, may_first) == "not_listed 20-10820"
  })
}

test "an empty broadcast is as when neither server lists a segment" {
  at_the_game(() => {
    leave_game("- -", [0, 6])
    run = run_without_servers(each("--from 2026-05-01T23:59:52Z", "--until 2026-05-01T23:59:40Z"))
    expect run.exit_code == 1 and run.stdout == ""
    expect run.stderr.ends_with("neither server listed a segment\n")
    expect read_file("game/timeline.json") is none
    expect audit_reports(run_without_servers(), may_first) == "main 0-12"
  })
}

test "a window that opens just as the game ends is empty" {
  at_the_game(() => {
    leave_game("- - - - -", sixes(0, 30))
    run = run_without_servers("--from 2026-05-02T00:00:10.000Z")
    expect run.exit_code == 1 and run.stdout == ""
    expect run.stderr.ends_with("neither server listed a segment\n")
  })
}

test "an empty broadcast leaves an earlier run's reports as they are" {
  at_the_game(() => {
    leave_game("- -", [0, 6])
    expect run_without_servers().exit_code == 0
    before = saved_files()
    expect run_without_servers("--from 2026-05-01T23:59:52Z").exit_code == 1
    expect saved_files() == before
  })
}

test "a window that makes no sense is refused before the folder is made" {
  at_the_game(() => {
    invalid = "isn't a time with a zone, such as 2026-05-01T20:00:00-04:00"
    backward = "--until isn't later than --from"
    (options, message) = each(
      ("--from 2026-05-01T20:00:00", "--from {invalid}"),
      ("--until 2026-02-30T20:00:00Z", "--until {invalid}"),
      ("--until 9999-12-31T23:59:59.9999Z", "--until {invalid}"),
      ("--from 2026-05-02T00:00:00Z --until 2026-05-01T20:00:00-04:00", "{backward}"),
      ("--from 2026-05-02T00:00:00.250Z --until 2026-05-02T00:00:00Z", "{backward}"),
    )
    write_file("game", "Any use of the folder would fail with another message.")
    expect run_command(arguments(options))
      == CommandResult { exit_code: 2, stderr: "unbroken: {message}\n" }
  })
}

// ## A window, with servers

test "a run that starts late reports the play that it missed" {
  at_the_game(() => {
    Peers.length = 132
    Peers.backup = Encoder {}
    wait(86s)
    run = run_command(scheduled(0, none))
    expect run.exit_code == 1 and audit_reports(run) == "not_listed 0-24, main 24-132"
  })
}

test "a mark before the window counts, though the run that saw it had nothing to report" {
  at_the_game(() => {
    Peers.length = 132
    Peers.main.marks = [(6, "CUE-OUT:102")]
    first = start_command(scheduled(90, none))
    wait(30s)
    first.signal(each(:int, :kill))
    _ = first.wait_for_exit(1s)
    expect read_file("game/timeline.json") is none

    wait(48s)  // The mark slides off.
    run = run_command(scheduled(90, none))
    expect run.exit_code == 0 and audit_reports(run) == "break 90-108, main 108-132"
    expect Peers.fetched.all(request => request.1 >= 108)
  })
}

test "Ctrl-C doesn't make the rest of the window a gap, and the same command carries on" {
  set_time_limit(120s)
  at_the_game(() => {
    Peers.length = 600
    Peers.backup = Encoder {}
    first = start_command(scheduled(0, 600))
    wait(34s)
    expect audit().ends_with("-30")  // These are the reports that are saved on the way.
    first.signal(:int)
    expect first.wait_for_exit(1s) == 130 and first.stdout().contains("interrupted")
    expect audit() == "main 0-30"

    second = start_command(scheduled(0, 600))
    expect second.wait_for_exit(10m) == 0 and audit() == "main 0-600"
  })
}

fn endless_game() {
  Peers.length = 100_000
  Peers.backup = Encoder {}
}

test "a channel that never ends is recorded for its window, and then left" {
  at_the_game(() => {
    endless_game()
    process = start_command(scheduled(15, 45))
    wait(48s)
    expect process.wait_for_exit(3s) == 0 and process.stdout().ends_with("The broadcast ended.\n")
    expect audit() == "main 12-48"
    expect Peers.fetched.all(request => 12 <= request.1 < 48)
  })
}

test "one dead server keeps the run going past its window only until --patience runs out" {
  at_the_game(() => {
    endless_game()
    process = start_command(scheduled(15, 45, patience: "30s"))
    set_peer("backup", each(scenarios.PeerResponse.down, :stall))
    wait(77s)
    expect process.stdout() == ""
    expect process.wait_for_exit(3s) == 0 and process.stdout().ends_with("The broadcast ended.\n")
    expect audit() == "main 12-48" and Peers.fetched_from("main") == sixes(12, 48)
  })
}

test "lists that end before --until may begin again" {
  at_the_game(() => {
    Peers.length = 30
    Peers.backup = Encoder {}
    process = start_command(scheduled(none, 90))
    wait(41.5s)
    Peers.length = 100_000
    Peers.main = Encoder { first_start: 36 }
    Peers.backup = Peers.main
    expect process.wait_for_exit(1m) == 1
    expect audit() == "main 0-30, not_listed 30-36, main 36-90"
  })
}

test "a window is extended by running again" {
  at_the_game(() => {
    endless_game()
    wait(48s)
    expect run_command(scheduled(none, 30)).exit_code == 0 and audit() == "main 0-30"
    expect run_command(scheduled(none, 90)).exit_code == 0 and audit() == "main 0-90"
    expect Peers.fetched_from("main").sorted() == sixes(0, 90)
  })
}

fn waiting_lines(stderr: Str) -> List<Text> {
  stderr.lines().filter(line => line.contains("waiting")).map(line => "{line}")
}

test "a run that starts early says so once, and waits for its servers" {
  at_the_game(() => {
    Peers.length = 100_000
    Peers.main = Encoder { first_start: 30 }
    Peers.backup = Peers.main
    process = start_command(scheduled(30, 60, patience: "10s"))
    set_both_servers(:status(404))
    wait(36s)
    set_both_servers(:ok)
    expect process.wait_for_exit(1m) == 0 and audit() == "main 30-60"
    expect waiting_lines(process.stderr())
      == ["unbroken: waiting for --from, which is 2027-03-01T09:00:30.000Z"]
  })
}

test "--patience runs from --from, or from the start if that's later" {
  at_the_game(() => {
    (from, gives_up_at) = each((30, 40s), (0, 10s), (-30, 10s))
    process = start_command(scheduled(from, 60, patience: "10s"))
    take_servers_down()
    wait(gives_up_at - 100ms)
    expect process.stdout() == ""
    expect process.wait_for_exit(3s) == 1 and audit() == "not_listed {from}-60"
    expect waiting_lines(process.stderr()).size == if from > 0 { 1 } else { 0 }
  })
}

test "an earlier game that has ended is neither recorded nor taken for this one's end" {
  at_the_game(() => {
    Peers.length = 60
    Peers.main = Encoder { first_start: 30 }
    Peers.backup = Peers.main
    process = start_command(scheduled(30, none, patience: "10s"))
    earlier = dated_segment(each(-86_400, 24), 6, "0.ts")
    for name in ["main", "backup"] {
      set_peer_behavior(name, Behavior {
        response: :status(200),
        body: "#EXTM3U\n{earlier}#EXT-X-ENDLIST\n",
      })
    }

    wait(36s)
    set_both_servers(:ok)
    expect process.wait_for_exit(28s) == 0 and audit() == "main 30-60"
  })
}

// ## Kept breaks, with the servers gone

// A minute with an 18-second break at 12.
const minute_with_break = "- - 18000 - - in - - - -"

test "one folder gives the game with its commercials, without them, and with them again" {
  at_the_game(() => {
    leave_game(minute_with_break, sixes(0, 60))
    for keeps_breaks in [true, false, true] {
      run = run_without_servers(if keeps_breaks { "--keep-breaks" } else { "" })
      if keeps_breaks {
        expect_ended(run, 0, (60, 0, 0))
        expect audit_reports(run, may_first) == "main 0-60"
        expect played_discontinuities() == List.filled(10, false)
      } else {
        expect_ended(run, 0, (42, 18, 0))
        expect audit_reports(run, may_first) == "main 0-12, break 12-30, main 30-60"
      }
    }

    trim = run_without_servers(
      "--from 2026-05-01T23:59:54.000Z --until 2026-05-02T00:00:02.000Z --keep-breaks"
    )
    expect_ended(trim, 12, (12, 0, 0))
    expect audit_reports(trim, may_first) == "main 12-24"
  })
}

test "commercials that were never fetched are still a break, which is cut at the window's edge" {
  at_the_game(() => {
    leave_game(minute_with_break, sixes(0, 12) + sixes(30, 60))
    run = run_without_servers("--keep-breaks")
    expect_ended(run, 0, (42, 18, 0))
    expect audit_reports(run, may_first) == "main 0-12, break 12-30, main 30-60"

    trim = run_without_servers(
      "--from 2026-05-01T23:59:55.000Z --until 2026-05-02T00:00:25.000Z --keep-breaks"
    )
    expect_ended(trim, 15, (18, 15, 0))
    expect audit_reports(trim, may_first) == "break 15-30, main 30-48"
  })
}

test "the backup's saved commercial fills its place" {
  at_the_game(() => {
    leave_tracks(
      Drawing { cues: minute_with_break, saved: sixes(0, 18) + sixes(30, 60) },
      Drawing { cues: minute_with_break, saved: [18] },
    )
    run = run_without_servers("--keep-breaks")
    expect_ended(run, 0, (54, 6, 0))
    expect audit_reports(run, may_first) == "main 0-18, backup 18-24, break 24-30, main 30-60"
  })
}

test "the server with all the play is used, though the other has all the commercials" {
  at_the_game(() => {
    leave_tracks(
      Drawing { cues: "- - 18000 - - - - - - -", saved: sixes(0, 48) + [54] },
      Drawing { cues: "-/8000 {"- ".repeat(8)} -/4000", saved: [0, 8] + sixes(26, 62) },
    )
    run = run_without_servers("--keep-breaks")
    expect_ended(run, 0, (48, 12, 0))
    expect audit_reports(run, may_first) == "backup 0-14, break 14-26, backup 26-60"
  })
}

test "lost play beside a missing commercial is a gap, and the commercial isn't" {
  at_the_game(() => {
    leave_game(minute_with_break, sixes(0, 24) + sixes(36, 60))
    run = run_without_servers("--keep-breaks")
    expect_ended(run, 0, (48, 6, 6))
    expect audit_reports(run, may_first) == "main 0-24, break 24-30, not_fetched 30-36, main 36-60"
  })
}

test "time that neither server listed is a gap, even within a break's stated length" {
  at_the_game(() => {
    leave_game("- - 30000 24000 skip 12000 6000 in - -", sixes(0, 24) + sixes(30, 60))
    run = run_without_servers("--keep-breaks")
    expect_ended(run, 0, (54, 0, 6))
    expect audit_reports(run, may_first) == "main 0-24, not_listed 24-30, main 30-60"
  })
}

// ## Kept breaks, with servers

fn game_with_break() {
  Peers.length = 90
  Peers.main = Encoder { marks: [(12, "CUE-OUT:18"), (30, "CUE-IN")] }
  Peers.backup = Peers.main
}

test "a game is recorded as it aired, even if the first run didn't keep its breaks" {
  at_the_game(() => {
    game_with_break()
    if each(false, true) {
      first = start_command(arguments())
      wait(43.5s)
      first.signal(:int)
      expect first.wait_for_exit(1s) == 130
      expect audit().starts_with("main 0-12, break 12-30,") and audit().ends_with("-42")
    }

    run = run_command(arguments("--keep-breaks"))
    expect run.exit_code == 0 and audit_reports(run) == "main 0-90"
    expect played_discontinuities() == List.filled(15, false)
    expect Peers.fetched_from("main").sorted() == sixes(0, 90)
  })
}

test "the backup supplies a commercial, and one that neither server does is a break" {
  at_the_game(() => {
    game_with_break()
    Peers.main.not_found = [18, 24]
    Peers.backup.not_found = [24]
    run = run_command(arguments("--keep-breaks"))
    expect run.exit_code == 0
    expect audit_reports(run) == "main 0-18, backup 18-24, break 24-30, main 30-90"
    for name in ["main", "backup"] {
      expect Peers.fetched_from(name).count(start => start == 24) > 1
    }
  })
}

test "a server's own discontinuity at a kept commercial is passed on" {
  at_the_game(() => {
    game_with_break()
    Peers.main.dates_each = true
    Peers.main.marks.push((12, "DISCONTINUITY"))
    expect run_command(arguments("--keep-breaks")).exit_code == 0
    expect played_discontinuities() == List.filled_by(15, at => at == 2)
  })
}

// Returns the seconds of gap. The reports are checked too.
fn gap_over_a_wire(options: Str) -> Int {
  process = start_command("{wired_arguments()} {options}".trim())
  exit_code = process.wait_for_exit(10m)
  _ = audit()
  saved = saved_timeline()
  expect exit_code == if saved.gap_ms == 0 { 0 } else { 1 }
  saved.gap_ms / 1000
}

test "on a slow link, play comes before a commercial that expires sooner" {
  set_time_limit(120s)
  over_a_wire(() => {
    Peers.length = 180
    Peers.main = Encoder { marks: [(0, "CUE-OUT:54")], download_time: 6.6s, shares_link: true }
    Peers.backup.is_down = true
    wait(60s)
    expect gap_over_a_wire(each("", "--keep-breaks")) == 0
    expect audit().ends_with("main 54-180")
  })
}

test "commercials that come a byte a second cost no play" {
  set_time_limit(120s)
  over_a_wire(() => {
    Peers.length = 150
    Peers.main = Encoder {
      segment_length: 2,
      window: 30,
      marks: [(12, "CUE-OUT:40")],
      dripping: List.filled_by(20, i => 12 + 2 * i),
    }

    Peers.backup = Peers.main
    wait(each(0s, 12s, 30s))
    expect gap_over_a_wire("--keep-breaks") == 0
    expect audit().contains("-12, break 12-52, ") and audit().ends_with("-150")
  })
}

// In turn, these have room to spare, only just keep up, fall behind but not for long enough to lose
// anything, and need all four downloads to keep up.
const slow_servers: List<Encoder> = [
  Encoder { download_time: 2s, shares_link: true },
  Encoder { download_time: 5.8s, shares_link: true },
  Encoder { download_time: 7s, shares_link: true, window: 30 },
  Encoder { download_time: 7.5s, segment_length: 2, window: 12 },
]

test "however slow a server or its commercials are, keeping them costs no play" {
  set_time_limit(120s)
  over_a_wire(() => {
    var encoder = slow_servers[each(0..slow_servers.size)]
    start = each(0, 24)
    encoder.marks = [(start, "CUE-OUT:48")]
    if each(false, true) { encoder.dripping = List.filled_by(48, i => start + i) }

    Peers.length = 150
    Peers.main = encoder
    Peers.backup.is_down = true
    wait(each(0s, 1s * (encoder.window - 6)))
    expect gap_over_a_wire(each("", "--keep-breaks")) == 0
  })
}

test "a link with room to spare gets every commercial, even if it starts well behind" {
  set_time_limit(120s)
  over_a_wire(() => {
    Peers.length = 120
    Peers.main = Encoder { ..slow_servers[0], marks: [(12, "CUE-OUT:42")] }
    Peers.backup.is_down = true
    wait(each(0s, 54s))
    expect gap_over_a_wire("--keep-breaks") == 0
    expect audit() == "main 0-120"
  })
}

// ## Restarts

test "a server's numbering may restart, even after it has ended its list" {
  at_the_game(() => {
    process = start_command(arguments())
    set_peer("backup", :down)
    Peers.main.first_number = 0
    wait(39s)
    set_peer_behavior("main", Behavior { body: "#EXTM3U\n#EXT-X-ENDLIST\n" })
    wait(9s)
    Peers.main = Encoder { first_start: 48 }
    set_peer("main", :ok)
    expect process.wait_for_exit(5m) == 1
    expect audit() == "main 0-36, not_listed 36-48, main 48-96"
  })
}

test "an address that's reused between a poll and its download doesn't put play out of order" {
  at_the_game(() => {
    Peers.main.first_number = 0
    wait(20s)
    Peers.restart = Encoder { first_start: 12 }  // Its 0.ts starts at 12, and no longer at 0.
    expect run_command(arguments()).exit_code == 0
    expect audit() == "backup 0-12, main 12-96"
  })
}

test "a slow list that was written before a restart doesn't vouch for a download after it" {
  at_the_game(() => {
    Peers.length = 36
    Peers.main = Encoder { broken: [0], list_delay: 3s }
    wait(12s)
    process = start_command(arguments())

    // The second list is written at 16 and arrives at 19, and 0.ts is tried again in between.
    wait(4.5s)
    Peers.restart = Encoder { first_start: 6, list_delay: 3s }
    expect process.wait_for_exit(5m) == 0
    expect audit() == "backup 0-12, main 12-36"
  })
}

test "a run that's stopped just after such a download doesn't count it, and nor does the next" {
  at_the_game(() => {
    Peers.length = 36
    Peers.main.first_number = 0
    wait(20s)
    Peers.restart = Encoder { first_start: 12 }
    process = start_command(arguments())
    wait(500ms)
    expect Peers.fetched_from("main") == [12]
    process.signal(:int)
    expect process.wait_for_exit(1s) == 130
    expect audit() == "not_fetched 0-20"

    expect run_command(arguments()).exit_code == 0
    expect audit() == "backup 0-12, main 12-36"
  })
}

test "a list that Ctrl-C cuts off doesn't vouch for the download before it" {
  at_the_game(() => {
    Peers.main = Encoder { list_delay: 3s }
    wait(20s)
    Peers.restart = Encoder { first_start: 12, list_delay: 3s }
    process = start_command(arguments())
    set_peer("backup", :down)

    // The first list arrives at 23, and the second is on its way from 24 to 27.
    wait(5s)
    expect Peers.fetched_from("main") == [12]
    process.signal(:int)
    expect process.wait_for_exit(1s) == 130
    expect audit() == "not_fetched 0-18"
  })
}

test "an address that's given again to a segment with no date isn't fetched for the earlier one" {
  at_the_game(() => {
    Peers.length = 24
    Peers.backup = Encoder {}
    Peers.pages["main/live/list.m3u8"] = "#EXTM3U\n#EXT-X-PROGRAM-DATE-TIME:{tip_off}\n"
      + "#EXTINF:6,\n0.ts\n#EXTINF:6,\n1.ts\n#EXTINF:6,\n2.ts\n"
      + "#EXT-X-DISCONTINUITY\n#EXTINF:6,\n0.ts\n"
    for number, start in [18, 6, 12] {
      Peers.pages["main/live/{number}.ts"] = footage("main", start * 1000, 6000)
    }

    wait(24s)
    expect run_command(arguments(patience: "3s")).exit_code == 0
    expect audit() == "backup 0-6, main 6-18, backup 18-24"
  })
}

// ## A list that's cut off

// Has the main server list 0 to 30 at these addresses, and returns that list without its end. It
// answers any other address that begins one of them with a page.
fn serve_main_at(addresses: [Str]) -> Text {
  var list = "#EXTM3U\n#EXT-X-PROGRAM-DATE-TIME:{tip_off}"
  for at, address in addresses {
    list.add("\n#EXTINF:6,\n{address}")
    for size in 1..address.size {
      Peers.pages[page_name(address[..size])] = "<html>Welcome</html>"
    }

    Peers.pages[page_name(address)] = footage("main", at * 6000, 6000)
  }

  Peers.pages["main/live/list.m3u8"] = "{list}\n#EXT-X-ENDLIST\n"
  Peers.length = 30
  Peers.backup = Encoder {}
  wait(30s)
  list
}

fn page_name(address: Str) -> Text {
  if address.starts_with("/") { "main/{address.trim_chars("/")}" } else { "main/live/{address}" }
}

const paths: [Str] = ["/live/0.ts", "/live/6.ts", "/live/12.ts", "/live/18.ts", "/live/24.ts"]
const queries: [Str] = ["seg?n=127", "seg?n=128", "seg?n=129", "seg?n=130", "seg?n=131"]

test "an address that's cut off isn't fetched" {
  over_a_wire(() => {
    (addresses, cut_off) = each((paths, "live/24.ts"), (queries, "1"))
    Peers.list_cuts["main"] = serve_main_at(addresses).size - cut_off.size
    process = start_command(wired_arguments())
    wait(1.5s)
    Peers.list_cuts = Map()
    expect process.wait_for_exit(1m) == 0
    expect audit() == "main 0-30"
  })
}

// The backup reaches --until at once, and has none of the window.
test "wherever a list is cut off for a while, each moment gets its own footage" {
  set_time_limit(120s)
  over_a_wire(() => {
    list = serve_main_at(paths)
    Peers.length = 36
    Peers.backup.first_start = 30
    wait(6s)
    Peers.list_cuts["main"] = each(0..=list.size + 15)
    process = start_command("{wired_arguments()} --until {tip_off + 30s}")
    wait(2.5s)
    Peers.list_cuts = Map()
    expect process.wait_for_exit(1m) == 0
    expect audit() == "main 0-30"
  })
}

test "a segment whose address never comes whole is a gap" {
  over_a_wire(() => {
    Peers.list_cuts["main"] = serve_main_at(paths).size - 3
    Peers.backup.unlisted = [24]
    expect run_command(wired_arguments()).exit_code == 1
    expect audit() == "main 0-24, not_fetched 24-30"
  })
}

test "a list that never has a length or a last line ending is recorded to --until" {
  over_a_wire(() => {
    Peers.list_cuts["main"] = serve_main_at(paths).size
    process = start_command("{wired_arguments()} --until {tip_off + 24s}")
    expect process.wait_for_exit(5s) == 0
    expect audit() == "main 0-24"
  })
}

test "a whole list needs no line ending after its last line" {
  over_a_wire(() => {
    list = serve_main_at(paths)
    has_length = each(true, false)
    Peers.pages["main/live/list.m3u8"] = if has_length { list } else { "{list}\n#EXT-X-ENDLIST" }
    if not has_length { Peers.list_cuts["main"] = 1000 }
    expect run_command(wired_arguments()).exit_code == 0
    expect audit() == "main 0-30"
  })
}

// ## Generated games

test "whatever the window, it's all accounted for, with no more gap than fetching everything" (
  first: Quirks,
  second: Quirks,
  from: Opening,
  lasting: Lasting,
) {
  set_time_limit(120s)
  at_the_game(() => {
    Peers.length = 40
    Peers.main = first.encoder()
    Peers.backup = second.encoder()
    until = from + lasting
    run = run_command(scheduled(from, until, patience: "10s"))
    _ = audit_reports(run)

    origin = tip_off.ms()
    (start, end) = (origin + from * 1000, origin + until * 1000)
    saved = saved_timeline()
    expect saved.start <= date_text(start) and date_text(end) <= saved.end
    for row in saved.entries {
      row_start = (time.parse(row.start) else panic("it's a date")).ms()
      row_end = row_start + row.duration_ms
      expect row_start < end and start < row_end
      expect row.kind == "recorded" or (start <= row_start and row_end <= end)
    }

    for (name, at) in Peers.fetched {
      expect at < until and from < at + (if name == "main" { first } else { second }).segment_length
    }

    least = Peers.best_timeline(Window { from: start, until: end }).totals().gap_ms
    expect saved.gap_ms == least and run.exit_code == if least == 0 { 0 } else { 1 }
  })
}

test "narrowing the window and widening it again loses nothing, with or without the servers" (
  first: Quirks,
  second: Quirks,
  from: Opening?,
  lasting: Lasting?,
  has_servers: Bool,
) {
  set_time_limit(120s)
  at_the_game(() => {
    Peers.length = 40
    Peers.main = first.encoder()
    Peers.backup = second.encoder()
    whole = run_command(arguments())
    before = saved_files()

    if not has_servers { take_servers_down() }
    _ = run_command(scheduled(from, lasting.map(length => (from else 0) + length), patience: "1s"))
    again = run_without_servers()
    expect again.stdout == whole.stdout and again.exit_code == whole.exit_code
    expect saved_files() == before
    _ = audit()
  })
}

test "kept breaks miss no more than fetching everything would, and add nothing to the gaps" (
  first: Quirks,
  second: Quirks,
  from: Opening?,
  lasting: Lasting?,
) {
  set_time_limit(120s)
  at_the_game(() => {
    Peers.length = 40
    Peers.main = first.encoder_with_break()
    Peers.backup = second.encoder()
    until = lasting.map(length => (from else 0) + length + 3)  // By then, something is listed.
    run = run_command("{scheduled(from, until, patience: "10s")} --keep-breaks")
    _ = audit_reports(run)

    for (name, at) in Peers.fetched {
      end = at + (if name == "main" { first } else { second }).segment_length
      expect at < (until else 40) and (from else 0) < end
    }

    origin = tip_off.ms()
    window = Window {
      from: from.map(start => origin + start * 1000),
      until: until.map(end => origin + end * 1000),
    }

    saved = saved_timeline()
    expect saved.gap_ms == Peers.best_timeline(window).totals().gap_ms
    expect saved.omitted_ms == Peers.best_timeline(keeping_breaks(window)).totals().omitted_ms
    expect run.exit_code == if saved.gap_ms == 0 { 0 } else { 1 }
  })
}

test "running without --keep-breaks and with it again loses nothing, with or without the servers" (
  first: Quirks,
  second: Quirks,
  has_servers: Bool,
) {
  set_time_limit(120s)
  at_the_game(() => {
    Peers.length = 40
    Peers.main = first.encoder_with_break()
    Peers.backup = second.encoder()
    as_aired = run_command(arguments("--keep-breaks"))
    before = saved_files()

    if not has_servers { take_servers_down() }
    without = run_command(arguments(patience: "1s"))
    expect without.stdout == reports.summary(Peers.best_timeline(), :ended)
    expect without.exit_code == as_aired.exit_code

    again = run_without_servers("--keep-breaks")
    expect again.stdout == as_aired.stdout and again.exit_code == as_aired.exit_code
    expect saved_files() == before
    _ = audit_reports(again)
  })
}

type Stop = interrupt | kill

test "however numbering restarts and a run stops, the timeline has each moment's own footage" (
  new_start: Position,
  new_number: Offset,
  stop_after: Tenths,
  stop: Stop,
  delay: ListDelay,
) {
  set_time_limit(120s)
  at_the_game(() => {
    Peers.length = 36
    list_delay = 1s * delay
    Peers.main = Encoder { list_delay }
    Peers.backup.list_delay = list_delay
    wait(20s)
    Peers.restart = Encoder { first_start: 2 * new_start, first_number: new_number, list_delay }
    process = start_command(arguments())
    wait(list_delay + 100ms * (stop_after + 1))
    process.signal(if stop is :kill { :kill } else { :int })
    _ = process.wait_for_exit(1s)
    if read_file("game/timeline.json") is not none { _ = audit() }

    _ = run_command(arguments())
    expect audit().ends_with("-36")
  })
}

table Form  | tags: Str {
  usable    | "#EXTINF:6,"
  undated   | "#EXTINF:6,"
  no_length | "#EXTINF:0,"
  missing   | "#EXT-X-GAP\n#EXTINF:6,"
}

type Uses = List<(Form, Offset, Bool)> where 1 <= it.size <= 5

// Each segment is written over any before it with the same number, which it may spell with "./".
// The first poll may get a list that's out of date, and has only the first `stale` segments.
test "however a list gives an address again, each moment has its own footage" (
  uses: Uses,
  dates_run_back: Bool,
  stale: Offset?,
) {
  set_time_limit(120s)
  at_the_game(() => {
    var entries = List<Text>(), from_main = List<Text>()
    for at, (form, number, has_dot) in uses {
      start = 6 * if dates_run_back { uses.size - 1 - at } else { at }
      date = "#EXT-X-PROGRAM-DATE-TIME:{tip_off + 1s * start}\n"
      address = "{if has_dot { "./" } else { "" }}{number}.ts"
      entries.push(
        "#EXT-X-DISCONTINUITY\n{if form is :undated { "" } else { date }}{form.tags}\n{address}\n"
      )
      contents = footage("main", start * 1000, 6000)
      Peers.pages["main/live/{number}.ts"] = contents
      if form is :usable and uses.count(each => each.1 == number) == 1 { from_main.push(contents) }
    }

    Peers.length = 6 * uses.size
    Peers.backup = Encoder {}
    wait(1s * Peers.length)
    Peers.pages["main/live/list.m3u8"] = "#EXTM3U\n{entries.first_items(stale else 5).join("")}"
    process = start_command(arguments(patience: "3s"))
    wait(500ms)
    Peers.pages["main/live/list.m3u8"] = "#EXTM3U\n{entries.join("")}"
    expect process.wait_for_exit(1m) == 0
    _ = audit()
    expect from_main.all(contents => played().has(contents))
  })
}
