// Segments that are ignored, because they overlap another or are too long.
import server/scenarios { Behavior, CommandResult, Peers, run_command, set_peer_behavior }
import ../catalog { Source }
import ../main { at_the_game }
import ../spans { date_text }
import ../stage/arena { Arena, Encoder, dated_segment, sixes, tip_off }
import ../stage/commands { arguments, run_without_servers, take_servers_down }
import ../stage/folders { Drawing, expect_ended, leave_game, leave_tracks, may_first }
import ../stage/quirks { Length, Position }
import ../stage/results { audit, audit_reports, saved_timeline }

with scenarios
with Peers = Arena {}

fn ignored_warnings(run: CommandResult) -> List<Text> {
  run.stderr.lines().filter(line => line.contains("ignoring")).map(line => "{line}")
}

test "an ignored last segment leaves a gap and a warning, in this run and the next" {
  at_the_game(() => {
    Peers.length = 60
    Peers.main.marks = [(54, "PROGRAM-DATE-TIME:2027-03-01T09:00:52Z")]
    Peers.backup = Encoder { unlisted: [54] }
    for is_rerun in [false, true] {
      if is_rerun { take_servers_down() }
      run = run_command(arguments())
      expect audit() == "main 0-54, not_listed 54-58"
      expect run.exit_code == 1 and run.stdout.contains("The broadcast ended.")
      expect ignored_warnings(run) == [
        "unbroken: ignoring the main segment of 2027-03-01T09:00:52.000Z: "
          + "it overlaps another from the same server",
      ]
    }
  })
}

test "a segment that a saved folder has as ignored is a gap and a warning" {
  at_the_game(() => {
    leave_tracks(
      Drawing { cues: "- - - - - skip/-2000 ignored", saved: sixes(0, 30) },
      Drawing { cues: "- - - - -" },
    )
    run = run_without_servers()
    expect_ended(run, 0, (30, 0, 4))
    expect ignored_warnings(run).size == 1
    expect audit_reports(run, may_first) == "main 0-30, not_listed 30-34"
  })
}

test "the other server fills an ignored segment's time" {
  at_the_game(() => {
    Peers.length = 60
    Peers.main.marks = [(54, "PROGRAM-DATE-TIME:2027-03-01T09:00:52Z")]
    Peers.backup = Encoder {}
    run = run_command(arguments())
    expect audit() == "main 0-54, backup 54-60"
    expect run.exit_code == 0 and run.stderr.lines().size == 1
  })
}

test "one absurd length costs only its own segment, which the backup supplies if it can" {
  at_the_game(() => {
    (backup_lacks_it, middle, exit_code) = each((false, "backup", 0), (true, "not_listed", 1))
    Peers.length = 90
    Peers.main = Encoder { dates_each: true, wrong_lengths: [(24, "95443.717")] }
    Peers.backup = Encoder { dates_each: true, unlisted: if backup_lacks_it { [24] } else { [] } }
    run = run_command(arguments())
    expect run.exit_code == exit_code
    expect run.stderr
      == "unbroken: ignoring the main segment of 2027-03-01T09:00:24.000Z: "
        + "it's listed as longer than 60 seconds\n"
    expect audit() == "main 0-24, {middle} 24-30, main 30-90"
  })
}

test "a segment may last 60 seconds, and a longer one is a gap of 60" {
  at_the_game(() => {
    (length, expected, exit_code) = each(("60", "main 0-60", 0), ("60.001", "not_listed 0-60", 1))
    Peers.length = 60
    Peers.main = Encoder { segment_length: 60, wrong_lengths: [(0, length)] }
    Peers.backup = Encoder { segment_length: 60, unlisted: [0] }
    for is_rerun in [false, true] {
      if is_rerun { take_servers_down() }
      run = run_command(arguments())
      expect run.exit_code == exit_code
      expect run.stdout.starts_with("Broadcast 0:01:00.000") and run.stdout.contains("ended.")
      expect audit() == expected
    }
  })
}

test "a long segment that an earlier release recorded is kept" {
  at_the_game(() => {
    leave_game("- -/90000 -", [0, 6, 96])
    expect_ended(run_without_servers(), 0, (102, 0, 0))
  })
}

// A segment's start and length in seconds, whatever its neighbors say.
type Listed = List<(Position, Length)> where it.size <= 4

test "whatever is listed, all of its time is accounted for, and each run warns of what's ignored" (
  main_list: Listed,
  backup_list: Listed,
) {
  set_time_limit(120s)
  var listed = Set<Int>(), kept = Set<Int>(), warnings = List<Text>(), bodies = Map<Text, Text>()
  for (name, segments) in [("main", main_list), ("backup", backup_list)] {
    var body = "#EXTM3U\n", seen = Set<(Int, Int)>(), reached = 0
    for at, (start, length) in segments.sorted_by(segment => segment.0) {
      body.add(dated_segment(start, length, "{at}.ts"))
      if not seen.add((start, length)) { continue }

      seconds = List.filled_by(length, i => start + i)
      listed.extend(seconds)
      if start < reached {
        warnings.push("{name} segment of {date_text(tip_off.ms() + start * 1000)}")
      } else {
        kept.extend(seconds)
        reached = start + length
      }
    }

    bodies[name] = "{body}#EXT-X-ENDLIST\n"
  }

  first = listed.keys().min() else return
  end = (listed.keys().max() else return) + 1
  at_the_game(() => {
    command = arguments(patience: "1s")
    for name, body in bodies {
      set_peer_behavior(name, Behavior { response: :status(200), body })
    }

    for is_rerun in [false, true] {
      if is_rerun { take_servers_down() }
      run = run_command(command)
      saved = saved_timeline()
      expect saved.start == date_text(tip_off.ms() + first * 1000) and saved.status == "ended"
      expect saved.broadcast_ms == (end - first) * 1000
      expect saved.entries.sum(row => if row.cause == "not_listed" { row.duration_ms } else { 0 })
        == (end - first - kept.size) * 1000
      expect run.exit_code == if saved.gap_ms == 0 { 0 } else { 1 }

      expect ignored_warnings(run).size == warnings.size
      expect warnings.all(warning => run.stderr.contains(warning))
    }
  })
}

type Power = Int where 0 <= it <= 30

// If it's the backup that's wrong, its next segment is needed too.
test "however long one server says a segment is, and however it dates them, no play is lost" (
  liar: Source,
  position: Position,
  power: Power,
  dates_each: Bool,
) {
  set_time_limit(120s)
  at_the_game(() => {
    encoder = Encoder { dates_each, wrong_lengths: [(6 * position, "60.001e{power}")] }
    Peers.length = 126
    Peers.main = if liar is :main { encoder } else { Encoder { broken: [6 * position + 6] } }
    Peers.backup = if liar is :backup { encoder } else { Encoder {} }
    run = run_command(arguments())
    expect run.stdout.starts_with("Broadcast 0:02:06.000") and run.exit_code == 0
    expect audit().ends_with("-126") and ignored_warnings(run).size == 1
  })
}
