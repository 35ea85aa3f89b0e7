// Recording or trimming to --from and --until.
import time
import server/scenarios {
  Behavior, Peers, read_file, run_command, set_peer, set_peer_behavior, start_command, wait,
}
import ../main { at_the_game }
import ../spans { date_text }
import ../stage/arena { Arena, Encoder, dated_segment, sixes, tip_off }
import ../stage/commands {
  arguments, run_without_servers, scheduled, set_both_servers, take_servers_down,
}
import ../stage/folders { Drawing, leave_game, leave_tracks, may_first }
import ../stage/quirks { Lasting, Opening, Quirks }
import ../stage/results { audit, audit_reports, played, saved_files, saved_timeline }
import ../window { Window }

with scenarios
with Peers = Arena {}

fn endless_game() {
  Peers.length = 100_000
  Peers.backup = Encoder {}
}

fn waiting_lines(stderr: Str) -> List<Text> {
  stderr.lines().filter(line => line.contains("waiting")).map(line => "{line}")
}

// ## With the servers gone

test "time between --from and the first listed segment is a gap" {
  at_the_game(() => {
    leave_game("skip/24000 {"- ".repeat(6)}", sixes(24, 60))
    run = run_without_servers("--from 2026-05-01T23:59:40.000Z")
    expect run.exit_code == 1
      and run.stdout.lines() == [
        "Broadcast 0:01:00.000  from 2026-05-01T23:59:40.000Z to 2026-05-02T00:00:40.000Z",
        "Recorded  0:00:36.000",
        "Breaks    0:00:00.000",
        "Gaps      0:00:24.000",
        "The broadcast ended.",
      ]
    expect audit_reports(run, may_first) == "not_listed 0-24, main 24-60"
  })
}

test "a recording is trimmed to whole segments, and is all there again without the window" {
  at_the_game(() => {
    cues = "{"- ".repeat(8)} 24000 - - - in {"- ".repeat(7)}"
    leave_game(cues, sixes(0, 48) + sixes(72, 120), has_ended: false)
    trim = run_without_servers("--from 2026-05-01T19:59:55-04:00 --until 2026-05-01T20:01:19-04:00")
    expect trim.exit_code == 0
      and trim.stdout.lines() == [
        "Broadcast 0:01:30.000  from 2026-05-01T23:59:52.000Z to 2026-05-02T00:01:22.000Z",
        "Recorded  0:01:06.000",
        "Breaks    0:00:24.000",
        "Gaps      0:00:00.000",
        "The broadcast ended.",
      ]
    expect audit_reports(trim, may_first) == "main 12-48, break 48-72, main 72-102"
    expect played().size == 11

    whole = run_without_servers()
    expect whole.exit_code == 1
      and whole.stdout.lines() == [
        "Broadcast 0:02:00.000  from 2026-05-01T23:59:40.000Z to 2026-05-02T00:01:40.000Z",
        "Recorded  0:01:36.000",
        "Breaks    0:00:24.000",
        "Gaps      0:00:00.000",
        "The servers went silent without ending the broadcast. Anything later is lost.",
      ]
    expect audit_reports(whole, may_first) == "main 0-48, break 48-72, main 72-120"
  })
}

test "a window may open during a break, and close during a gap" {
  at_the_game(() => {
    leave_game("- 30000 {"- ".repeat(10)}", [0, 36, 42, 48, 60, 66])
    run = run_without_servers("--from 2026-05-02T00:00:00.000Z --until 2026-05-02T00:00:37.500Z")
    expect run.exit_code == 1
      and run.stdout.lines() == [
        "Broadcast 0:00:37.500  from 2026-05-02T00:00:00.000Z to 2026-05-02T00:00:37.500Z",
        "Recorded  0:00:18.000",
        "Breaks    0:00:16.000",
        "Gaps      0:00:03.500",
        "The broadcast ended.",
      ]
    expect audit_reports(run, may_first) == "break 20-36, main 36-54, not_fetched 54-57"
  })
}

test "a window's ends are rounded to the nearest millisecond" {
  at_the_game(() => {
    leave_game("- - - - -", sixes(0, 30))
    run = run_without_servers("--from 2026-05-01T23:59:39.9995Z --until 2026-05-02T00:00:10.0005Z")
    expect run.exit_code == 1
      and run.stdout.lines() == [
        "Broadcast 0:00:30.001  from 2026-05-01T23:59:40.000Z to 2026-05-02T00:00:10.001Z",
        "Recorded  0:00:30.000",
        "Breaks    0:00:00.000",
        "Gaps      0:00:00.001",
        "The broadcast ended.",
      ]
  })
}

test "the server with more of the window's play is used, though the other has more in all" {
  at_the_game(() => {
    cues = "- ".repeat(10)
    leave_tracks(
      Drawing { cues, saved: sixes(18, 60) },
      Drawing { cues: "skip/2000 {cues}", saved: sixes(2, 32) + sixes(38, 62) },
    )
    run = run_without_servers("--from 2026-05-01T23:59:58.000Z --until 2026-05-02T00:00:34.000Z")
    expect run.exit_code == 0
      and run.stdout.lines() == [
        "Broadcast 0:00:36.000  from 2026-05-01T23:59:58.000Z to 2026-05-02T00:00:34.000Z",
        "Recorded  0:00:36.000",
        "Breaks    0:00:00.000",
        "Gaps      0:00:00.000",
        "The broadcast ended.",
      ]
    expect audit_reports(run, may_first) == "main 18-54"
  })
}

test "time between the end of the lists and --until is a gap" {
  at_the_game(() => {
    leave_game("- ".repeat(10), sixes(0, 60))
    run = run_without_servers("--until 2026-05-02T00:01:10.000Z")
    expect run.exit_code == 1
      and run.stdout.lines() == [
        "Broadcast 0:01:30.000  from 2026-05-01T23:59:40.000Z to 2026-05-02T00:01:10.000Z",
        "Recorded  0:01:00.000",
        "Breaks    0:00:00.000",
        "Gaps      0:00:30.000",
        "The broadcast ended.",
      ]
    expect audit_reports(run, may_first) == "main 0-60, not_listed 60-90"
  })
}

test "a window with nothing listed in it is one gap, and an earlier game's end isn't its own" {
  at_the_game(() => {
    if each(false, true) { leave_game("-/20000", [0]) }
    run = run_without_servers("--from 2026-05-02T00:00:00.000Z --until 2026-05-02T03:00:00.000Z")
    expect run.exit_code == 1
      and run.stdout.lines() == [
        "Broadcast 3:00:00.000  from 2026-05-02T00:00:00.000Z to 2026-05-02T03:00:00.000Z",
        "Recorded  0:00:00.000",
        "Breaks    0:00:00.000",
        "Gaps      3:00:00.000",
        "The servers went silent without ending the broadcast. Anything later is lost.",
      ]
    expect audit_reports(run, may_first) == "not_listed 20-10820"
  })
}

test "an empty broadcast is as when neither server lists a segment" {
  at_the_game(() => {
    leave_game("- -", [0, 6])
    run = run_without_servers(each("--from 2026-05-01T23:59:52Z", "--until 2026-05-01T23:59:40Z"))
    expect run.exit_code == 1 and run.stdout == ""
    expect run.stderr.ends_with("neither server listed a segment\n")
    expect read_file("game/timeline.json") is none
    expect audit_reports(run_without_servers(), may_first) == "main 0-12"
  })
}

test "a window that opens just as the game ends is empty" {
  at_the_game(() => {
    leave_game("- - - - -", sixes(0, 30))
    run = run_without_servers("--from 2026-05-02T00:00:10.000Z")
    expect run.exit_code == 1 and run.stdout == ""
    expect run.stderr.ends_with("neither server listed a segment\n")
  })
}

test "an empty broadcast leaves an earlier run's reports as they are" {
  at_the_game(() => {
    leave_game("- -", [0, 6])
    expect run_without_servers().exit_code == 0
    before = saved_files()
    expect run_without_servers("--from 2026-05-01T23:59:52Z").exit_code == 1
    expect saved_files() == before
  })
}

// ## With servers

test "a run that starts late reports the play that it missed" {
  at_the_game(() => {
    Peers.length = 132
    Peers.backup = Encoder {}
    wait(86s)
    run = run_command(scheduled(0, none))
    expect run.exit_code == 1 and audit_reports(run) == "not_listed 0-24, main 24-132"
  })
}

test "a mark before the window counts, though the run that saw it had nothing to report" {
  at_the_game(() => {
    Peers.length = 132
    Peers.main.marks = [(6, "CUE-OUT:102")]
    first = start_command(scheduled(90, none))
    wait(30s)
    first.signal(each(:int, :kill))
    _ = first.wait_for_exit(1s)
    expect read_file("game/timeline.json") is none

    wait(48s)  // The mark slides off.
    run = run_command(scheduled(90, none))
    expect run.exit_code == 0 and audit_reports(run) == "break 90-108, main 108-132"
    expect Peers.fetched.all(request => request.1 >= 108)
  })
}

test "Ctrl-C doesn't make the rest of the window a gap, and the same command carries on" {
  set_time_limit(120s)
  at_the_game(() => {
    Peers.length = 600
    Peers.backup = Encoder {}
    first = start_command(scheduled(0, 600))
    wait(34s)
    expect audit().ends_with("-30")  // These are the reports that are saved on the way.
    first.signal(:int)
    expect first.wait_for_exit(1s) == 130 and first.stdout().contains("interrupted")
    expect audit() == "main 0-30"

    second = start_command(scheduled(0, 600))
    expect second.wait_for_exit(10m) == 0 and audit() == "main 0-600"
  })
}

test "a channel that never ends is recorded for its window, and then left" {
  at_the_game(() => {
    endless_game()
    process = start_command(scheduled(15, 45))
    wait(48s)
    expect process.wait_for_exit(3s) == 0 and process.stdout().ends_with("The broadcast ended.\n")
    expect audit() == "main 12-48"
    expect Peers.fetched.all(request => 12 <= request.1 < 48)
  })
}

test "one dead server keeps the run going past its window only until --patience runs out" {
  at_the_game(() => {
    endless_game()
    process = start_command(scheduled(15, 45, patience: "30s"))
    set_peer("backup", each(scenarios.PeerResponse.down, :stall))
    wait(77s)
    expect process.stdout() == ""
    expect process.wait_for_exit(3s) == 0 and process.stdout().ends_with("The broadcast ended.\n")
    expect audit() == "main 12-48" and Peers.fetched_from("main") == sixes(12, 48)
  })
}

test "lists that end before --until may begin again" {
  at_the_game(() => {
    Peers.length = 30
    Peers.backup = Encoder {}
    process = start_command(scheduled(none, 90))
    wait(41.5s)
    Peers.length = 100_000
    Peers.main = Encoder { first_start: 36 }
    Peers.backup = Peers.main
    expect process.wait_for_exit(1m) == 1
    expect audit() == "main 0-30, not_listed 30-36, main 36-90"
  })
}

test "a window is extended by running again" {
  at_the_game(() => {
    endless_game()
    wait(48s)
    expect run_command(scheduled(none, 30)).exit_code == 0 and audit() == "main 0-30"
    expect run_command(scheduled(none, 90)).exit_code == 0 and audit() == "main 0-90"
    expect Peers.fetched_from("main").sorted() == sixes(0, 90)
  })
}

test "a run that starts early says so once, and waits for its servers" {
  at_the_game(() => {
    Peers.length = 100_000
    Peers.main = Encoder { first_start: 30 }
    Peers.backup = Peers.main
    process = start_command(scheduled(30, 60, patience: "10s"))
    set_both_servers(:status(404))
    wait(36s)
    set_both_servers(:ok)
    expect process.wait_for_exit(1m) == 0 and audit() == "main 30-60"
    expect waiting_lines(process.stderr())
      == ["unbroken: waiting for --from, which is 2027-03-01T09:00:30.000Z"]
  })
}

test "--patience runs from --from, or from the start if that's later" {
  at_the_game(() => {
    (from, gives_up_at) = each((30, 40s), (0, 10s), (-30, 10s))
    process = start_command(scheduled(from, 60, patience: "10s"))
    take_servers_down()
    wait(gives_up_at - 100ms)
    expect process.stdout() == ""
    expect process.wait_for_exit(3s) == 1 and audit() == "not_listed {from}-60"
    expect waiting_lines(process.stderr()).size == if from > 0 { 1 } else { 0 }
  })
}

test "an earlier game that has ended is neither recorded nor taken for this one's end" {
  at_the_game(() => {
    Peers.length = 60
    Peers.main = Encoder { first_start: 30 }
    Peers.backup = Peers.main
    process = start_command(scheduled(30, none, patience: "10s"))
    earlier = dated_segment(each(-86_400, 24), 6, "0.ts")
    for name in ["main", "backup"] {
      set_peer_behavior(name, Behavior {
        response: :status(200),
        body: "#EXTM3U\n{earlier}#EXT-X-ENDLIST\n",
      })
    }

    wait(36s)
    set_both_servers(:ok)
    expect process.wait_for_exit(28s) == 0 and audit() == "main 30-60"
  })
}

// ## Generated games

test "whatever the window, it's all accounted for, with no more gap than fetching everything" (
  first: Quirks,
  second: Quirks,
  from: Opening,
  lasting: Lasting,
) {
  set_time_limit(120s)
  at_the_game(() => {
    Peers.length = 40
    Peers.main = first.encoder()
    Peers.backup = second.encoder()
    until = from + lasting
    run = run_command(scheduled(from, until, patience: "10s"))
    _ = audit_reports(run)

    origin = tip_off.ms()
    (start, end) = (origin + from * 1000, origin + until * 1000)
    saved = saved_timeline()
    expect saved.start <= date_text(start) and date_text(end) <= saved.end
    for row in saved.entries {
      row_start = (time.parse(row.start) else panic("it's a date")).ms()
      row_end = row_start + row.duration_ms
      expect row_start < end and start < row_end
      expect row.kind == "recorded" or (start <= row_start and row_end <= end)
    }

    for (name, at) in Peers.fetched {
      expect at < until and from < at + (if name == "main" { first } else { second }).segment_length
    }

    least = Peers.best_timeline(Window { from: start, until: end }).totals().gap_ms
    expect saved.gap_ms == least and run.exit_code == if least == 0 { 0 } else { 1 }
  })
}

test "narrowing the window and widening it again loses nothing, with or without the servers" (
  first: Quirks,
  second: Quirks,
  from: Opening?,
  lasting: Lasting?,
  has_servers: Bool,
) {
  set_time_limit(120s)
  at_the_game(() => {
    Peers.length = 40
    Peers.main = first.encoder()
    Peers.backup = second.encoder()
    whole = run_command(arguments())
    before = saved_files()

    if not has_servers { take_servers_down() }
    _ = run_command(scheduled(from, lasting.map(length => (from else 0) + length), patience: "1s"))
    again = run_without_servers()
    expect again.stdout == whole.stdout and again.exit_code == whole.exit_code
    expect saved_files() == before
    _ = audit()
  })
}
