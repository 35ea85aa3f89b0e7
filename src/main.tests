// Runs the real main against two fake servers, on a simulated disk, network and clock. This file
// tests only its command line. Each other subject has a file in scenes/, and their shared helpers
// are in stage/.
import server/scenarios { CommandResult, Peers, run_command, write_file }
import ./stage/arena { Arena }
import ./stage/commands { arguments }
import ./stage/wire

with scenarios
with Peers = Arena {}

pub fn at_the_game(story: fn()) { scenarios.run(main, autostart: false, story) }

pub fn over_a_wire(story: fn()) {
  scenarios.run(main, autostart: false, beside: wire.serve, story)
}

test "a command that can't record says why" {
  at_the_game(() => {
    expect run_command("--main ftp://a/b --backup http://a/b --out game")
      == CommandResult { exit_code: 2, stderr: "unbroken: --main isn't an http or https URL\n" }

    run = run_command(arguments().replace("list.m3u8", "missing.m3u8"))
    expect run.exit_code == 1 and run.stderr.ends_with("neither server listed a segment\n")
  })
}

test "a refused URL is named by its own option" {
  at_the_game(() => {
    lists = "--main http://127.0.0.1:1/live.m3u8 --backup ftp://127.0.0.1:2/live.m3u8"
    expect run_command("{lists} --out game --patience 1s")
      == CommandResult { exit_code: 2, stderr: "unbroken: --backup isn't an http or https URL\n" }
  })
}

test "a window that makes no sense is refused before the folder is made" {
  at_the_game(() => {
    invalid = "isn't a time with a zone, such as 2026-05-01T20:00:00-04:00"
    backward = "--until isn't later than --from"
    (options, message) = each(
      ("--from 2026-05-01T20:00:00", "--from {invalid}"),
      ("--until 2026-02-30T20:00:00Z", "--until {invalid}"),
      ("--until 9999-12-31T23:59:59.9999Z", "--until {invalid}"),
      ("--from 2026-05-02T00:00:00Z --until 2026-05-01T20:00:00-04:00", "{backward}"),
      ("--from 2026-05-02T00:00:00.250Z --until 2026-05-02T00:00:00Z", "{backward}"),
    )
    write_file("game", "Any use of the folder would fail with another message.")
    expect run_command(arguments(options))
      == CommandResult { exit_code: 2, stderr: "unbroken: {message}\n" }
  })
}
