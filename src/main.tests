// These tests run the real main against two fake servers, on a simulated disk, network and clock.
import server/scenarios {
  Behavior, set_disk_fault, CommandResult, Peers, set_peer_behavior, read_file, run_command,
  set_peer, start_command, wait, write_file, power_loss,
}
import ./arena { Arena, Encoder, arguments, audit }

with scenarios
with Peers = Arena {}

fn at_the_game(story: fn()) { scenarios.run(main, autostart: false, story) }

fn fetched_from(name: Str) -> List<Int> {
  Peers.fetched.filter(request => request.0 == name).map(request => request.1)
}

test "a healthy main server supplies all the play, and no commercial is fetched" {
  at_the_game(() => {
    Peers.length = 132
    Peers.commercial = (24, 108)  // It outlasts the list, so its first mark slides off.
    summary = """
      Broadcast 0:02:12.000  from 2027-03-01T09:00:00.000Z to 2027-03-01T09:02:12.000Z
      Recorded  0:00:48.000
      Breaks    0:01:24.000
      Gaps      0:00:00.000
      The broadcast ended.

      """
    expect run_command(arguments()) == CommandResult { stdout: summary }
    expect read_file("game/gaps.txt") == summary
    expect audit() == "main 0-24, break 24-108, main 108-132"
    expect fetched_from("main") == [0, 6, 12, 18, 108, 114, 120, 126]

    // The backup is hardly held back at first, while its list is short.
    expect fetched_from("backup").all(start => start < 24)
  })
}

test "a hole is filled from the backup, between boundaries that agree" {
  at_the_game(() => {
    Peers.main.broken = [42]
    run = run_command(arguments())
    expect run.exit_code == 0
    expect run.stderr.lines().size == 1 and run.stderr.contains("segment of 2027-03-01T09:00:42")
    expect audit() == "main 0-36, backup 36-48, main 48-96"
  })
}

test "a hole that can't be joined is reported, and its footage is kept" {
  at_the_game(() => {
    Peers.main.broken = [42]
    Peers.backup = Encoder { segment_length: 4, first_start: 1, broken: [77] }
    expect run_command(arguments()).exit_code == 1
    expect audit() == "main 0-42, boundaries_differ 42-48, main 48-96"
    expect (read_file("game/gaps.txt") else "").contains("segments/20270301T090041.000Z-backup.ts")
  })
}

test "the backup carries on when the main server fails for good" {
  at_the_game(() => {
    process = start_command(arguments())
    wait(33s)
    set_peer("main", each(scenarios.PeerResponse.down, :stall, :status(503)))
    expect process.wait_for_exit(5m) == 0
    expect audit() == "main 0-24, backup 24-96"
  })
}

test "an outage of both servers loses only what expired meanwhile" {
  at_the_game(() => {
    Peers.length = 132
    process = start_command(arguments())
    wait(27s)
    for name in ["main", "backup"] { set_peer(name, :down) }
    wait(82s)
    for name in ["main", "backup"] { set_peer(name, :ok) }
    expect process.wait_for_exit(5m) == 1
    expect audit() == "main 0-24, not_listed 24-48, main 48-132"
    expect process.stderr().contains("the main list is back")
  })
}

test "a broadcast that goes silent isn't called complete" {
  at_the_game(() => {
    process = start_command(arguments())
    wait(27s)
    for name in ["main", "backup"] { set_peer(name, :down) }
    expect process.wait_for_exit(5m) == 1
    expect process.stdout().contains("went silent")
    expect audit() == "main 0-24"
  })
}

test "a command that can't record says why" {
  at_the_game(() => {
    expect run_command("--main ftp://a/b --backup http://a/b --out game")
      == CommandResult { exit_code: 2, stderr: "unbroken: --main isn't an http or https URL\n" }

    run = run_command(arguments().replace("list.m3u8", "missing.m3u8"))
    expect run.exit_code == 1 and run.stderr.ends_with("neither server listed a segment\n")
  })
}

// ## Stopping and carrying on

test "a run that was killed is carried on by the next, without fetching it all again" {
  at_the_game(() => {
    Peers.length = 132
    process = start_command(arguments())
    wait(89s)
    if each(true, false) { process.signal(:kill) } else { power_loss() }
    expect audit().starts_with("main 0-")

    wait(20s)
    expect run_command(arguments()).exit_code == 0
    expect audit() == "main 0-132"
    expect fetched_from("main").count(start => start == 60) == 1
  })
}

test "running again after the servers have gone leaves a finished recording as it was" {
  at_the_game(() => {
    first = run_command(arguments())
    for name in ["main", "backup"] { set_peer(name, :down) }
    second = run_command(arguments())
    expect second.exit_code == 0 and second.stdout == first.stdout
    expect audit() == "main 0-96"
  })
}

test "two runs can't record to one folder at once" {
  at_the_game(() => {
    first = start_command(arguments())
    wait(10s)
    expect run_command(arguments()) == CommandResult {
      exit_code: 2,
      stderr: "unbroken: another run is recording to this folder\n",
    }

    expect first.wait_for_exit(5m) == 0
  })
}

test "a damaged catalog is refused, and not written over" {
  at_the_game(() => {
    overlapping =
      `{"main":{"segments":[{"span":{"start":0,"end":9}},{"span":{"start":5,"end":7}}]}}`
    damaged = each(overlapping, overlapping[..20])
    write_file("game/catalog.json", damaged)
    run = run_command(arguments())
    expect run.exit_code == 2 and run.stderr.contains("catalog.json is damaged")
    expect read_file("game/catalog.json") == damaged
  })
}

test "Ctrl-C stops the recording with its reports up to date" {
  at_the_game(() => {
    process = start_command(arguments())
    wait(32s)
    process.signal(:int)
    expect process.wait_for_exit(1s) == 130
    expect process.stdout().contains("interrupted") and process.stderr() == ""
    expect audit() == "main 0-30"
  })
}

// ## Restarts

test "a server's numbering may restart, even after it has ended its list" {
  at_the_game(() => {
    process = start_command(arguments())
    set_peer("backup", :down)
    Peers.main.first_number = 0
    wait(39s)
    set_peer_behavior("main", Behavior { body: "#EXTM3U\n#EXT-X-ENDLIST\n" })
    wait(9s)
    Peers.main = Encoder { first_start: 48 }
    set_peer("main", :ok)
    expect process.wait_for_exit(5m) == 1
    expect audit() == "main 0-36, not_listed 36-48, main 48-96"
  })
}

test "an address that's reused between a poll and its download doesn't put play out of order" {
  at_the_game(() => {
    Peers.main.first_number = 0
    wait(20s)
    Peers.restart = Encoder { first_start: 12 }  // Its 0.ts starts at 12, and no longer at 0.
    expect run_command(arguments()).exit_code == 0
    expect audit() == "backup 0-12, main 12-96"
  })
}

// ## Faults

test "a full disk doesn't end the recording" {
  at_the_game(() => {
    process = start_command(arguments())
    wait(20s)
    set_disk_fault(:full)
    wait(30s)
    set_disk_fault(:ok)
    expect process.wait_for_exit(5m) == 0
    expect process.stderr().contains("can't save progress")
    expect audit() == "main 0-96"
  })
}

test "reports that can't be saved at the end have their own exit code" {
  at_the_game(() => {
    process = start_command(arguments())
    wait(90s)
    set_disk_fault(:full)
    expect process.wait_for_exit(5m) == 3
  })
}

test "two unreliable servers make one whole recording" {
  set_time_limit(120s)
  at_the_game(() => {
    Peers.length = 24
    Peers.main.window = 3600
    Peers.backup.window = 3600
    _ = arguments()  // This creates the servers.
    for name in ["main", "backup"] { set_peer(name, :flaky(20)) }
    expect simulate(only: [], () => run_command(arguments())).exit_code == 0
    expect audit().ends_with("-24")
  })
}

test "whatever fails, the timeline is true, and another run completes it" {
  set_time_limit(120s)
  at_the_game(() => {
    Peers.length = 24
    Peers.commercial = (12, 18)
    Peers.main.window = 3600
    Peers.backup = Encoder { segment_length: 3, window: 3600 }
    command = arguments()
    wait(17s)
    _ = simulate(() => run_command(command))
    if read_file("game/timeline.json") is not none { _ = audit() }

    expect run_command(command).exit_code == 0
    expect audit() == "main 0-12, break 12-18, main 18-24"
  })
}
