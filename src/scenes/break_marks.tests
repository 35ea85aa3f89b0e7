// Which time is omitted as a break, by the marks in the lists or in a saved folder.
import server/scenarios { Peers, run_command, start_command, wait }
import ../main { at_the_game }
import ../stage/arena { Arena, Encoder, footage, sixes, tip_off }
import ../stage/commands { arguments, run_without_servers }
import ../stage/folders { Drawing, expect_ended, leave_game, leave_tracks }
import ../stage/results { audit, played }

with scenarios
with Peers = Arena {}

// Marks a 20-second break at 12, so that play is back at 32, in the middle of a segment.
fn marking_20_seconds(restates_length: Bool) -> Encoder {
  var marks: List<(Int, Text)> = [(12, "CUE-OUT:20")]
  for start in [18, 24, 30] {
    marks.push(
      (start, if restates_length { "CUE-OUT-CONT:{start - 12}/20" } else { "CUE-OUT-CONT" })
    )
  }

  Encoder { marks }
}

// `totals` has the seconds that are recorded, in breaks and in gaps.
fn expect_without_servers(
  cues: Str,
  saved: [Int],
  totals: (Int, Int, Int),
  backup_cues: Str? = none,
) {
  at_the_game(() => {
    leave_tracks(Drawing { cues, saved }, Drawing { cues: backup_cues else cues })
    expect_ended(run_without_servers(), 0, totals)
  })
}

// ## The end of a break

test "the segment in which a break's time runs out is recorded, though it's marked" {
  set_time_limit(120s)
  at_the_game(() => {
    encoder = marking_20_seconds(restates_length: each(true, false))
    Peers.length = 420
    Peers.main = encoder
    Peers.backup = encoder
    process = start_command(arguments())
    expect process.wait_for_exit(10m) == 0
    expect audit() == "main 0-12, break 12-30, main 30-420"
  })
}

test "a marked segment is recorded if the other server returns to play inside it" {
  at_the_game(() => {
    Peers.length = 60
    Peers.main.marks = [(12, "CUE-OUT:30"), (18, "CUE-OUT-CONT:6/30"), (24, "CUE-IN")]
    Peers.backup = Encoder { segment_length: 2, marks: [(12, "CUE-OUT:30"), (20, "CUE-IN")] }
    expect run_command(arguments()).exit_code == 0
    expect audit() == "main 0-12, break 12-18, main 18-60"
  })
}

test "a break's length counts though it's stated on a segment that has none" {
  at_the_game(() => {
    Peers.length = 60
    Peers.main.marks = [(12, "CUE-OUT:18\n#EXTINF:0,\nempty.ts"), (18, "CUE-OUT-CONT")]
    expect run_command(arguments()).exit_code == 0
    expect audit() == "main 0-12, break 12-30, main 30-60"
  })
}

test "play that an earlier run omitted is a gap once the servers have gone" {
  expect_without_servers("- - 20000 14000 8000 2000 in - - -", [0, 6, 36, 42, 48, 54], (36, 18, 6))
  expect_without_servers("- - 20000 out out out - - - -", [0, 6], (12, 18, 30))
  expect_without_servers("- - 5499 - -", [0, 6, 18, 24], (24, 0, 6))
  expect_without_servers("- 12000 6000 0 - -", [0, 24, 30], (18, 12, 6))
}

test "a break that an earlier run was right to omit is still a break" {
  expect_without_servers("- - 5500 - -", [0, 6, 18, 24], (24, 6, 0))
  expect_without_servers("- 12000 - out - in", [0, 30], (12, 24, 0))
}

test "play that an earlier run omitted is fetched if it's still listed" {
  at_the_game(() => {
    leave_game("- - 20000 out out out - - - -", [0, 6], origin: tip_off)
    (window, exit_code, rest) =
      each((60, 0, "main 30-60"), (18, 1, "not_fetched 30-42, main 42-60"))
    encoder = Encoder { ..marking_20_seconds(restates_length: false), window }
    Peers.length = 60
    Peers.main = encoder
    Peers.backup = encoder
    wait(60s)
    run = run_command(arguments())
    expect audit() == "main 0-12, break 12-30, {rest}"
    expect run.exit_code == exit_code
  })
}

// ## A break with no length

test "a break with no length is fetched like play until its CUE-IN is seen, and is then omitted" {
  at_the_game(() => {
    Peers.length = 132

    // It outlasts the list, so its first mark slides off.
    Peers.main.marks = [(24, "CUE-OUT"), (108, "CUE-IN")]
    Peers.backup.marks = Peers.main.marks
    expect run_command(arguments()).exit_code == 0
    expect audit() == "main 0-24, break 24-108, main 108-132"
    expect Peers.fetched_from("main") == List.filled_by(22, i => 6 * i).filter(start => start != 24)
    expect played()
      == [0, 6, 12, 18, 108, 114, 120, 126].map(start => footage("main", start * 1000, 6000))
  })
}

test "a break with no length takes in unmarked segments only if a CUE-IN closes it" {
  set_time_limit(120s)
  at_the_game(() => {
    (has_cue_in, expected) = each(
      (false, "main 0-12, break 12-18, main 18-420"),
      (true, "main 0-12, break 12-132, main 132-420"),
    )
    var encoder = Encoder { marks: [(12, "CUE-OUT")] }
    if has_cue_in { encoder.marks.push((132, "CUE-IN")) }
    Peers.length = 420
    Peers.main = encoder
    Peers.backup = encoder
    process = start_command(arguments())
    expect process.wait_for_exit(10m) == 0
    expect audit() == expected
  })
}

test "the play after a mark that nothing closes is used if it's saved, and is otherwise a gap" {
  cues = "- - out - - - - - - -"
  unmarked = "- ".repeat(10)
  expect_without_servers(cues, [0, 6, 18, 24, 30, 36, 42, 48, 54], (54, 6, 0), unmarked)
  expect_without_servers(cues, [0, 6], (12, 6, 42), unmarked)
}

test "a CUE-IN closes only the mark before it" {
  expect_without_servers("- out - - - out - in", [0, 12, 18, 24, 36, 42], (30, 18, 0))
}

test "a CUE-IN closes a mark that's five minutes before it, and no more" {
  opening = "-/30000 out/30000 {"-/30000 ".repeat(8)}"
  saved = [0, 60, 90, 120, 150, 180, 210, 240, 270, 300, 330]
  expect_without_servers("{opening} -/30000 in/30000", saved, (60, 300, 0))
  expect_without_servers("{opening} -/30001 in/29999", saved, (330, 30, 0))
}

test "one bare mark too many costs only its own segment" {
  expect_without_servers(
    "- - 18000 out out out - - - -",
    [0, 6, 36, 42, 48, 54],
    (36, 24, 0),
    backup_cues: "- - 18000 - - in - - - -",
  )
}

// ## Lengths that differ

test "the shorter of two stated lengths is believed" {
  at_the_game(() => {
    (main_length, backup_length) = each((60, 30), (30, 60))
    Peers.main.marks = [(12, "CUE-OUT:{main_length}")]
    Peers.backup = Encoder { marks: [(12, "CUE-OUT:{backup_length}")] }
    expect run_command(arguments()).exit_code == 0
    expect audit() == "main 0-12, break 12-42, main 42-96"
  })
}

test "a server's longer break ends where the other says, until it marks the break again" {
  shorter = "- - 18000 - - - - - - -"
  saved = [0, 6, 18, 24, 30, 42, 48, 54]
  expect_without_servers("- - 36000 - - - - - - -", saved + [36], (42, 18, 0), shorter)
  expect_without_servers("- - 36000 - - - 12000 - - -", saved, (30, 30, 0), shorter)
}

// ## A length that's doubted

test "one absurd break length costs only its own segment" {
  set_time_limit(120s)
  at_the_game(() => {
    Peers.length = 600
    Peers.main = Encoder { marks: [(12, "CUE-OUT:2700000")] }
    Peers.backup = if each(false, true) { Peers.main } else { Encoder {} }
    process = start_command(arguments())
    expect process.wait_for_exit(11m) == 0
    expect audit() == "main 0-12, break 12-18, main 18-600"
  })
}

test "the play after an absurd length in an old folder is used if it's saved, and is otherwise a gap" {
  cues = "- - 2700000000 - - - - - - -"
  expect_without_servers(cues, sixes(0, 60), (54, 6, 0))
  expect_without_servers(cues, [0, 6], (12, 6, 42))
}

test "a break with an absurd length still runs to its CUE-IN, or through its marks" {
  expect_without_servers("- - 2700000000 - - - - in - -", sixes(0, 60), (30, 30, 0))
  expect_without_servers("- - 2700000000 out out - - - - -", sixes(0, 60), (42, 18, 0))
}

test "a length of ten minutes is believed, and no more" {
  expect_without_servers("- - 600000 - - - - - - -", sixes(0, 60), (12, 48, 0))
  expect_without_servers("- - 600001 - - - - - - -", sixes(0, 60), (54, 6, 0))
}

test "a length that's doubted still ends its break" {
  cues = "-/60000 630000/60000 {"out/60000 ".repeat(10)} -/60000"
  expect_without_servers(cues, List.filled_by(13, i => 60 * i), (180, 600, 0))
}
