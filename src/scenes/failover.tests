// Making one recording from two servers, either of which may fail.
import server/scenarios {
  Behavior, CommandResult, Peers, read_file, run_command, set_peer, set_peer_behavior,
  start_command, wait,
}
import ../main { at_the_game }
import ../stage/arena { Arena, Encoder, footage }
import ../stage/commands {
  arguments, run_without_servers, scheduled, set_both_servers, take_servers_down,
}
import ../stage/folders { Drawing, expect_ended, leave_tracks, may_first }
import ../stage/quirks { Quirks }
import ../stage/results { audit, audit_reports, clock, played, saved_text }

with scenarios
with Peers = Arena {}

test "a healthy main server supplies all the play, and no commercial is fetched" {
  at_the_game(() => {
    Peers.length = 132

    // It outlasts the list, so its first mark slides off.
    Peers.main.marks = [(24, "CUE-OUT:84"), (108, "CUE-IN")]
    Peers.backup.marks = Peers.main.marks
    summary = """
      Broadcast 0:02:12.000  from 2027-03-01T09:00:00.000Z to 2027-03-01T09:02:12.000Z
      Recorded  0:00:48.000
      Breaks    0:01:24.000
      Gaps      0:00:00.000
      The broadcast ended.

      """
    expect run_command(arguments()) == CommandResult { stdout: summary }
    expect read_file("game/gaps.txt") == summary
    expect audit() == "main 0-24, break 24-108, main 108-132"
    expect Peers.fetched_from("main") == [0, 6, 12, 18, 108, 114, 120, 126]
    expect played()
      == [0, 6, 12, 18, 108, 114, 120, 126].map(start => footage("main", start * 1000, 6000))

    // The backup is hardly held back at first, while its list is short.
    expect Peers.fetched_from("backup").all(start => start < 24)
  })
}

test "a hole is filled from the backup, between boundaries that agree" {
  at_the_game(() => {
    Peers.main.broken = [42]
    run = run_command(arguments())
    expect run.exit_code == 0
    expect run.stderr.lines().size == 1 and run.stderr.contains("segment of 2027-03-01T09:00:42")
    expect audit() == "main 0-36, backup 36-48, main 48-96"
  })
}

test "a hole that can't be joined is reported, and its footage is kept" {
  at_the_game(() => {
    Peers.main.broken = [42]
    Peers.backup = Encoder { segment_length: 4, first_start: 1, broken: [77] }
    expect run_command(arguments()).exit_code == 1
    expect audit() == "main 0-42, boundaries_differ 42-48, main 48-96"
    expect saved_text("gaps.txt").contains("segments/20270301T090041.000Z-backup.ts")
  })
}

test "segments of two lengths are joined where they agree, and the smaller hole is left" {
  at_the_game(() => {
    leave_tracks(
      Drawing { cues: "- ".repeat(8), saved: [0, 6, 12, 24, 30, 42] },
      Drawing { cues: "-/4000 ".repeat(12), saved: [12, 16, 20, 36, 40] },
    )
    run = run_without_servers()
    expect_ended(run, 0, (44, 0, 4))
    expect audit_reports(run, may_first)
      == "main 0-12, backup 12-24, main 24-36, backup 36-44, boundaries_differ 44-48"
  })
}

test "the backup's play before a long break is there to fill a hole after it" {
  set_time_limit(120s)
  at_the_game(() => {
    marks: List<(Int, Text)> = [(90, "CUE-OUT:90"), (180, "CUE-IN")]
    Peers.length = 210
    Peers.main = Encoder { marks, not_found: [186] }
    Peers.backup = Encoder { marks, shift_ms: 20, lead: each(2, 1, 0) }
    wait(63s)
    process = start_command(scheduled(66, 204))
    expect process.wait_for_exit(5m) == 0
    expect audit() == "backup 60-90, break 90-174, backup 174-204"
    expect process.stdout().contains("from 2027-03-01T09:01:00.020Z to 2027-03-01T09:03:24.020Z")
  })
}

test "the backup's oldest segment is fetched before it slides off" {
  at_the_game(() => {
    Peers.length = 72
    Peers.main.broken = [0]
    Peers.backup = Encoder {}
    wait(65s)  // The first segment has a second left.
    expect run_command(arguments()).exit_code == 0
    expect audit() == "backup 0-6, main 6-72"
  })
}

// The break outlasts the lists, so what's passed over before it can't be fetched after it.
test "whichever server is ahead, a hole on one costs no play that the other serves" {
  set_time_limit(120s)
  at_the_game(() => {
    marks: List<(Int, Text)> = [(42, "CUE-OUT:66"), (108, "CUE-IN")]
    Peers.length = 126
    Peers.main = Encoder { marks }
    Peers.backup = Encoder { marks, shift_ms: each(0, 20, -20, 3000), lead: each(-2, 0, 2, 5) }
    lost: List<Int> = [each(36, 114)]
    if each(true, false) { Peers.main.not_found = lost } else { Peers.backup.not_found = lost }
    process = start_command(scheduled(3, 123))
    expect process.wait_for_exit(5m) == 0
    _ = audit()
  })
}

test "whatever each server loses or marks, fetching everything would leave no less gap" (
  first: Quirks,
  second: Quirks,
) {
  set_time_limit(120s)
  at_the_game(() => {
    Peers.length = 40
    Peers.main = first.encoder()
    Peers.backup = second.encoder()
    run = run_command(arguments())
    _ = audit()

    least = Peers.best_timeline().totals().gap_ms
    expect run.stdout.contains("Gaps      {clock(least / 1000)}")
    expect run.exit_code == if least == 0 { 0 } else { 1 }
  })
}

// ## Servers that fail

test "the backup carries on when the main server fails for good" {
  at_the_game(() => {
    process = start_command(arguments())
    wait(33s)
    set_peer("main", each(scenarios.PeerResponse.down, :stall, :status(503)))
    expect process.wait_for_exit(5m) == 0
    expect audit() == "main 0-24, backup 24-96"
  })
}

test "an outage of both servers loses only what expired meanwhile" {
  at_the_game(() => {
    Peers.length = 132
    process = start_command(arguments())
    wait(27s)
    take_servers_down()
    wait(82s)
    set_both_servers(:ok)
    expect process.wait_for_exit(5m) == 1
    expect audit() == "main 0-24, not_listed 24-48, main 48-132"
    expect process.stderr().contains("the main list is back")
  })
}

test "a broadcast that goes silent isn't called complete" {
  at_the_game(() => {
    process = start_command(arguments())
    wait(27s)
    take_servers_down()
    expect process.wait_for_exit(5m) == 1
    expect process.stdout().contains("went silent")
    expect audit() == "main 0-24"
  })
}

test "a short patience doesn't end the recording while the backup is held back" {
  at_the_game(() => {
    Peers.length = 72
    Peers.backup = Encoder {}
    process = start_command(arguments(patience: "10s"))
    wait(69s)
    set_peer_behavior("main", Behavior { body: "#EXTM3U\n" })
    exit_code = process.wait_for_exit(5m)
    expect audit() == "main 0-66, backup 66-72"
    expect exit_code == 0
  })
}

test "a server's last download counts though its list is never read again" {
  at_the_game(() => {
    process = start_command(arguments())
    set_peer("backup", :down)
    wait(24.5s)
    set_peer("main", :down)
    expect process.wait_for_exit(5m) == 1
    expect audit() == "main 0-24"
  })
}

test "downloads that hang don't hold up the server's other segments" {
  at_the_game(() => {
    Peers.length = 24
    Peers.main.silent = [0, 6, 12]
    wait(24s)
    process = start_command(arguments())
    wait(1s)
    expect Peers.fetched_from("main").sorted() == [0, 6, 12, 18]

    // They're given up after 5 s, and tried again 2 s later.
    Peers.main.silent = []
    expect process.wait_for_exit(10s) == 0
    expect audit() == "main 0-24"
  })
}

test "downloads that keep hanging don't cost the play after them" {
  at_the_game(() => {
    Peers.length = 40
    Peers.main = Encoder { segment_length: 2, silent: List.filled_by(10, i => 2 * i) }
    Peers.backup = Peers.main
    wait(40s)
    expect run_command(arguments()).exit_code == 1
    expect audit() == "not_fetched 0-20, main 20-40"
  })
}

type Answer = serves | hangs | refuses
type RunLength = Int where 1 <= it <= 10
type Runs = List<(RunLength, Answer)> where 1 <= it.size <= 4

test "whichever segments hang or are refused, all the others are recorded" (runs: Runs) {
  set_time_limit(120s)
  var encoder = Encoder { segment_length: 1 }, reached = 0
  for (count, answer) in runs {
    starts = List.filled_by(count, i => reached + i)
    if answer is :hangs { encoder.silent.extend(starts) }
    if answer is :refuses { encoder.broken.extend(starts) }
    reached += count
  }

  at_the_game(() => {
    Peers.length = reached
    Peers.main = encoder
    wait(1s * reached)
    process = start_command(arguments(patience: "1m"))
    set_peer("backup", :down)
    _ = process.wait_for_exit(5m)
    _ = audit()
    lost = encoder.silent.size + encoder.broken.size
    expect process.stdout().contains("Gaps      {clock(lost)}")
  })
}
