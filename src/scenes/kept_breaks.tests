// Recording the commercials too, with --keep-breaks.
import server/scenarios { Peers, run_command, start_command, wait }
import ../main { at_the_game, over_a_wire }
import ../reports
import ../samples { keeping_breaks }
import ../stage/arena { Arena, Encoder, Servers, sixes, tip_off }
import ../stage/commands { arguments, run_without_servers, scheduled, take_servers_down }
import ../stage/folders { Drawing, expect_ended, leave_game, leave_tracks, may_first }
import ../stage/quirks { Lasting, Opening, Quirks }
import ../stage/results {
  audit, audit_reports, played_discontinuities, saved_files, saved_timeline,
}
import ../window { Window }

with scenarios
with Peers, Servers = Arena {}

// A minute with an 18-second break at 12.
const minute_with_break = "- - 18000 - - in - - - -"

// In turn, these have room to spare, only just keep up, fall behind but not for long enough to lose
// anything, and need all four downloads to keep up.
const slow_servers: List<Encoder> = [
  Encoder { download_time: 2s, shares_link: true },
  Encoder { download_time: 5.8s, shares_link: true },
  Encoder { download_time: 7s, shares_link: true, window: 30 },
  Encoder { download_time: 7.5s, segment_length: 2, window: 12 },
]

fn game_with_break() {
  Peers.length = 90
  Peers.main = Encoder { marks: [(12, "CUE-OUT:18"), (30, "CUE-IN")] }
  Peers.backup = Peers.main
}

// Returns the seconds of gap. The reports are checked too.
fn gap_over_a_wire(options: Str) -> Int {
  process = start_command(arguments(options, is_wired: true))
  exit_code = process.wait_for_exit(10m)
  _ = audit()
  saved = saved_timeline()
  expect exit_code == if saved.gap_ms == 0 { 0 } else { 1 }
  saved.gap_ms / 1000
}

// ## With the servers gone

test "one folder gives the game with its commercials, without them, and with them again" {
  at_the_game(() => {
    leave_game(minute_with_break, sixes(0, 60))
    for keeps_breaks in [true, false, true] {
      run = run_without_servers(if keeps_breaks { "--keep-breaks" } else { "" })
      if keeps_breaks {
        expect_ended(run, 0, (60, 0, 0))
        expect audit_reports(run, may_first) == "main 0-60"
        expect played_discontinuities() == List.filled(10, false)
      } else {
        expect_ended(run, 0, (42, 18, 0))
        expect audit_reports(run, may_first) == "main 0-12, break 12-30, main 30-60"
      }
    }

    trim = run_without_servers(
      "--from 2026-05-01T23:59:54.000Z --until 2026-05-02T00:00:02.000Z --keep-breaks"
    )
    expect_ended(trim, 12, (12, 0, 0))
    expect audit_reports(trim, may_first) == "main 12-24"
  })
}

test "commercials that were never fetched are still a break, which is cut at the window's edge" {
  at_the_game(() => {
    leave_game(minute_with_break, sixes(0, 12) + sixes(30, 60))
    run = run_without_servers("--keep-breaks")
    expect_ended(run, 0, (42, 18, 0))
    expect audit_reports(run, may_first) == "main 0-12, break 12-30, main 30-60"

    trim = run_without_servers(
      "--from 2026-05-01T23:59:55.000Z --until 2026-05-02T00:00:25.000Z --keep-breaks"
    )
    expect_ended(trim, 15, (18, 15, 0))
    expect audit_reports(trim, may_first) == "break 15-30, main 30-48"
  })
}

test "the backup's saved commercial fills its place" {
  at_the_game(() => {
    leave_tracks(
      Drawing { cues: minute_with_break, saved: sixes(0, 18) + sixes(30, 60) },
      Drawing { cues: minute_with_break, saved: [18] },
    )
    run = run_without_servers("--keep-breaks")
    expect_ended(run, 0, (54, 6, 0))
    expect audit_reports(run, may_first) == "main 0-18, backup 18-24, break 24-30, main 30-60"
  })
}

test "the server with all the play is used, though the other has all the commercials" {
  at_the_game(() => {
    leave_tracks(
      Drawing { cues: "- - 18000 - - - - - - -", saved: sixes(0, 48) + [54] },
      Drawing { cues: "-/8000 {"- ".repeat(8)} -/4000", saved: [0, 8] + sixes(26, 62) },
    )
    run = run_without_servers("--keep-breaks")
    expect_ended(run, 0, (48, 12, 0))
    expect audit_reports(run, may_first) == "backup 0-14, break 14-26, backup 26-60"
  })
}

test "lost play beside a missing commercial is a gap, and the commercial isn't" {
  at_the_game(() => {
    leave_game(minute_with_break, sixes(0, 24) + sixes(36, 60))
    run = run_without_servers("--keep-breaks")
    expect_ended(run, 0, (48, 6, 6))
    expect audit_reports(run, may_first) == "main 0-24, break 24-30, not_fetched 30-36, main 36-60"
  })
}

test "time that neither server listed is a gap, even within a break's stated length" {
  at_the_game(() => {
    leave_game("- - 30000 24000 skip 12000 6000 in - -", sixes(0, 24) + sixes(30, 60))
    run = run_without_servers("--keep-breaks")
    expect_ended(run, 0, (54, 0, 6))
    expect audit_reports(run, may_first) == "main 0-24, not_listed 24-30, main 30-60"
  })
}

// ## With servers

test "a game is recorded as it aired, even if the first run didn't keep its breaks" {
  at_the_game(() => {
    game_with_break()
    if each(false, true) {
      first = start_command(arguments())
      wait(43.5s)
      first.signal(:int)
      expect first.wait_for_exit(1s) == 130
      expect audit().starts_with("main 0-12, break 12-30,") and audit().ends_with("-42")
    }

    run = run_command(arguments("--keep-breaks"))
    expect run.exit_code == 0 and audit_reports(run) == "main 0-90"
    expect played_discontinuities() == List.filled(15, false)
    expect Peers.fetched_from("main").sorted() == sixes(0, 90)
  })
}

test "the backup supplies a commercial, and one that neither server does is a break" {
  at_the_game(() => {
    game_with_break()
    Peers.main.not_found = [18, 24]
    Peers.backup.not_found = [24]
    run = run_command(arguments("--keep-breaks"))
    expect run.exit_code == 0
    expect audit_reports(run) == "main 0-18, backup 18-24, break 24-30, main 30-90"
    for name in ["main", "backup"] {
      expect Peers.fetched_from(name).count(start => start == 24) > 1
    }
  })
}

test "a server's own discontinuity at a kept commercial is passed on" {
  at_the_game(() => {
    game_with_break()
    Peers.main.dates_each = true
    Peers.main.marks.push((12, "DISCONTINUITY"))
    expect run_command(arguments("--keep-breaks")).exit_code == 0
    expect played_discontinuities() == List.filled_by(15, at => at == 2)
  })
}

// ## Slow links

test "on a slow link, play comes before a commercial that expires sooner" {
  set_time_limit(120s)
  over_a_wire(() => {
    Peers.length = 180
    Peers.main = Encoder { marks: [(0, "CUE-OUT:54")], download_time: 6.6s, shares_link: true }
    Peers.backup.is_down = true
    wait(60s)
    expect gap_over_a_wire(each("", "--keep-breaks")) == 0
    expect audit().ends_with("main 54-180")
  })
}

test "commercials that come a byte a second cost no play" {
  set_time_limit(120s)
  over_a_wire(() => {
    Peers.length = 150
    Peers.main = Encoder {
      segment_length: 2,
      window: 30,
      marks: [(12, "CUE-OUT:40")],
      dripping: List.filled_by(20, i => 12 + 2 * i),
    }

    Peers.backup = Peers.main
    wait(each(0s, 12s, 30s))
    expect gap_over_a_wire("--keep-breaks") == 0
    expect audit().contains("-12, break 12-52, ") and audit().ends_with("-150")
  })
}

test "however slow a server or its commercials are, keeping them costs no play" {
  set_time_limit(120s)
  over_a_wire(() => {
    var encoder = slow_servers[each(0..slow_servers.size)]
    start = each(0, 24)
    encoder.marks = [(start, "CUE-OUT:48")]
    if each(false, true) { encoder.dripping = List.filled_by(48, i => start + i) }

    Peers.length = 150
    Peers.main = encoder
    Peers.backup.is_down = true
    wait(each(0s, 1s * (encoder.window - 6)))
    expect gap_over_a_wire(each("", "--keep-breaks")) == 0
  })
}

test "a link with room to spare gets every commercial, even if it starts well behind" {
  set_time_limit(120s)
  over_a_wire(() => {
    Peers.length = 120
    Peers.main = Encoder { ..slow_servers[0], marks: [(12, "CUE-OUT:42")] }
    Peers.backup.is_down = true
    wait(each(0s, 54s))
    expect gap_over_a_wire("--keep-breaks") == 0
    expect audit() == "main 0-120"
  })
}

// ## Generated games

test "kept breaks miss no more than fetching everything would, and add nothing to the gaps" (
  first: Quirks,
  second: Quirks,
  from: Opening?,
  lasting: Lasting?,
) {
  set_time_limit(120s)
  at_the_game(() => {
    Peers.length = 40
    Peers.main = first.encoder_with_break()
    Peers.backup = second.encoder()
    until = lasting.map(length => (from else 0) + length + 3)  // By then, something is listed.
    run = run_command("{scheduled(from, until, patience: "10s")} --keep-breaks")
    _ = audit_reports(run)

    for (name, at) in Peers.fetched {
      end = at + (if name == "main" { first } else { second }).segment_length
      expect at < (until else 40) and (from else 0) < end
    }

    origin = tip_off.ms()
    window = Window {
      from: from.map(start => origin + start * 1000),
      until: until.map(end => origin + end * 1000),
    }

    saved = saved_timeline()
    expect saved.gap_ms == Peers.best_timeline(window).totals().gap_ms
    expect saved.omitted_ms == Peers.best_timeline(keeping_breaks(window)).totals().omitted_ms
    expect run.exit_code == if saved.gap_ms == 0 { 0 } else { 1 }
  })
}

test "running without --keep-breaks and with it again loses nothing, with or without the servers" (
  first: Quirks,
  second: Quirks,
  has_servers: Bool,
) {
  set_time_limit(120s)
  at_the_game(() => {
    Peers.length = 40
    Peers.main = first.encoder_with_break()
    Peers.backup = second.encoder()
    as_aired = run_command(arguments("--keep-breaks"))
    before = saved_files()

    if not has_servers { take_servers_down() }
    without = run_command(arguments(patience: "1s"))
    expect without.stdout == reports.summary(Peers.best_timeline(), :ended)
    expect without.exit_code == as_aired.exit_code

    again = run_without_servers("--keep-breaks")
    expect again.stdout == as_aired.stdout and again.exit_code == as_aired.exit_code
    expect saved_files() == before
    _ = audit_reports(again)
  })
}
