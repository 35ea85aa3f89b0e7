// Dates outside the years 2000 to 2090.
import server/scenarios { Peers, run_command }
import ../catalog { Source }
import ../main { at_the_game }
import ../stage/arena { Arena, Encoder }
import ../stage/commands { arguments, run_without_servers, scheduled }
import ../stage/folders { leave_game }
import ../stage/results { audit }

with scenarios
with Peers = Arena {}

fn wild_date_warning(source: Source, date: Str) -> Text {
  "unbroken: the {source.name} list dates a segment {date}, which isn't in the years 2000 to 2090, "
    + "so that counts as no date"
}

test "a segment that's dated 1970 isn't recorded first" {
  at_the_game(() => {
    Peers.length = 60
    Peers.backup = Encoder { wrong_dates: [(24, "1970-01-01T00:00:00Z")] }
    run = run_command(arguments())
    expect run.exit_code == 0 and audit() == "main 0-60"
    expect run.stderr == "{wild_date_warning(:backup, "1970-01-01T00:00:00.000Z")}\n"
  })
}

test "a segment that's dated 2099 doesn't reach --until" {
  at_the_game(() => {
    Peers.length = 60
    Peers.main = Encoder { wrong_dates: [(36, "2099-01-01T00:00:00Z")] }
    Peers.backup = Peers.main
    run = run_command(scheduled(0, 60))
    expect run.exit_code == 1 and audit() == "main 0-36, not_listed 36-42, main 42-60"
    expect run.stderr.lines().size == 2
    expect Source.all.all(source => {
      run.stderr.contains(wild_date_warning(source, "2099-01-01T00:00:00.000Z"))
    })
  })
}

test "each run warns of a server's first wild date, even if its list has no other kind" {
  at_the_game(() => {
    Peers.length = 24
    Peers.main.wrong_dates = [(0, "1999-12-31T23:59:00Z"), (12, "2091-01-01T00:00:00Z")]
    Peers.backup = Encoder {}
    for _ in 0..2 {
      run = run_command(arguments())
      expect run.exit_code == 0 and audit() == "backup 0-6, main 6-12, backup 12-18, main 18-24"
      expect run.stderr == "{wild_date_warning(:main, "1999-12-31T23:59:00.000Z")}\n"
    }
  })
}

test "a folder keeps a segment with a wild date that it already has" {
  at_the_game(() => {
    leave_game("- -", [0, 6], origin: Moment.epoch())
    expect run_without_servers().exit_code == 0 and audit(Moment.epoch()) == "main 0-12"
  })
}
