// Stopping a run, and carrying on in its folder.
import server/scenarios {
  CommandResult, Peers, power_loss, read_file, remove_file, run_command, start_command, wait,
  write_file,
}
import ../main { at_the_game }
import ../spans { date_text }
import ../stage/arena { Arena, Encoder, sixes, tip_off }
import ../stage/commands { arguments, run_without_servers, take_servers_down }
import ../stage/folders { Drawing, expect_ended, leave_game, leave_tracks, may_first }
import ../stage/quirks { ListDelay, Positions, Tenths }
import ../stage/results { audit, audit_reports, clock, saved_timeline }

with scenarios
with Peers = Arena {}

test "Ctrl-C stops the recording with its reports up to date" {
  at_the_game(() => {
    process = start_command(arguments())
    wait(32s)
    process.signal(:int)
    expect process.wait_for_exit(1s) == 130
    expect process.stdout().contains("interrupted") and process.stderr() == ""
    expect audit() == "main 0-30"
  })
}

test "a run that was killed is carried on by the next, without fetching it all again" {
  at_the_game(() => {
    Peers.length = 132
    process = start_command(arguments())
    wait(89s)
    if each(true, false) { process.signal(:kill) } else { power_loss() }
    expect audit().starts_with("main 0-")

    wait(20s)
    expect run_command(arguments()).exit_code == 0
    expect audit() == "main 0-132"
    expect Peers.fetched_from("main").count(start => start == 60) == 1
  })
}

test "an early kill doesn't hide the play that was listed" {
  at_the_game(() => {
    Peers.length = 132
    Peers.backup = Encoder {}
    wait(60s)
    process = start_command(arguments())
    wait(3s)
    process.signal(:kill)

    wait(54s)
    run = run_command(arguments())
    expect run.stdout.starts_with("Broadcast 0:02:12.000  from 2027-03-01T09:00:00.000Z")
    expect audit() == "main 0-132" and run.exit_code == 0
  })
}

// The backup's list may come later than the main one, and goes further back. The folder may hold
// an earlier run, which ended.
test "whenever a run is killed, the next accounts for all that it was shown" (
  kill_after: Tenths,
  delay: ListDelay,
  has_earlier_run: Bool,
  loses_power: Bool,
) {
  set_time_limit(120s)
  at_the_game(() => {
    if has_earlier_run { leave_game("- -", [0, 6], origin: tip_off) }
    Peers.main = Encoder { segment_length: 2, window: 10 }
    Peers.backup = Encoder { window: 20, list_delay: 1s * delay }
    wait(40s)
    process = start_command(arguments())
    wait(200ms * kill_after + 50ms)
    killed_at = Clock.now()
    if loses_power { power_loss() } else { process.signal(:kill) }

    _ = run_without_servers()
    saved = saved_timeline()
    origin = tip_off.ms()
    for (arrival, start, end) in Peers.shown {
      if arrival > killed_at { continue }
      expect saved.start <= date_text(origin + start * 1000)
      expect date_text(origin + end * 1000) <= saved.end
    }

    _ = audit()
  })
}

// ## The folder that a run finds

test "running again after the servers have gone leaves a finished recording as it was" {
  at_the_game(() => {
    first = run_command(arguments())
    take_servers_down()
    second = run_command(arguments())
    expect second.exit_code == 0 and second.stdout == first.stdout
    expect audit() == "main 0-96"
  })
}

test "a segment whose file has gone is fetched again" {
  at_the_game(() => {
    leave_game("- - -", [0, 6, 12], origin: tip_off)
    remove_file("game/segments/20270301T090006.000Z-main.ts")
    Peers.length = 18
    Peers.backup = Encoder {}
    wait(18s)
    expect run_command(arguments()).exit_code == 0
    expect audit() == "main 0-18"
  })
}

test "a segment whose file has gone is a gap once the servers have gone too" {
  at_the_game(() => {
    leave_game("- - - - -", sixes(0, 30))
    remove_file("game/segments/20260501T235952.000Z-main.ts")
    run = run_without_servers()
    expect_ended(run, 0, (24, 0, 6))
    expect run.stderr.contains("saved files that are missing from segments/: 1")
    expect audit_reports(run, may_first) == "main 0-12, not_fetched 12-18, main 18-30"
  })
}

test "whichever files have gone, just their time becomes a gap" (removed: Positions) {
  set_time_limit(120s)
  at_the_game(() => {
    Peers.length = 60
    Peers.main.broken = [0, 6, 12, 18, 24]
    Peers.backup = Encoder { broken: [30, 36, 42, 48, 54] }
    command = arguments(patience: "1s")
    wait(60s)
    expect run_command(command).exit_code == 0

    timeline = saved_timeline()
    for at in removed {
      file = timeline.entries[at].file else panic("it's recorded")
      remove_file("game/segments/{file.trim_prefix("segments/")}")
    }

    take_servers_down()
    run = run_command(command)
    _ = audit()
    expect run.stdout.contains("Gaps      {clock(6 * Set.of(removed).size)}")
    expect run.stderr.contains("missing from segments/") == not removed.is_empty()
  })
}

test "two runs can't record to one folder at once" {
  at_the_game(() => {
    first = start_command(arguments())
    wait(10s)
    expect run_command(arguments()) == CommandResult {
      exit_code: 2,
      stderr: "unbroken: another run is recording to this folder\n",
    }

    expect first.wait_for_exit(5m) == 0
  })
}

test "a damaged catalog is refused, and not written over" {
  at_the_game(() => {
    overlapping =
      `{"main":{"segments":[{"span":{"start":0,"end":9}},{"span":{"start":5,"end":7}}]}}`
    damaged = each(overlapping, overlapping[..20])
    write_file("game/catalog.json", damaged)
    run = run_command(arguments())
    expect run.exit_code == 2 and run.stderr.contains("catalog.json is damaged")
    expect read_file("game/catalog.json") == damaged
  })
}

test "a catalog is damaged if even its last segment overlaps another" {
  at_the_game(() => {
    leave_tracks(
      Drawing { cues: "- - - - - skip/-2000 -", saved: sixes(0, 30) },
      Drawing { cues: "- - - - -" },
    )
    run = run_command(arguments(patience: "1s"))
    expect run.exit_code == 2 and run.stdout == "" and run.stderr.contains("damaged")
  })
}

test "a catalog that can't be read isn't taken for a new recording" {
  at_the_game(() => {
    write_file("game/catalog.json/in-the-way", "")
    expect run_command(arguments()).exit_code == 2
    expect Peers.fetched.is_empty()
  })
}
