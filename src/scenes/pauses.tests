// A run that's paused, as by Ctrl-Z.
import server/scenarios { Peers, start_command, wait }
import ../main { at_the_game }
import ../stage/arena { Arena, Encoder }
import ../stage/commands { arguments, scheduled, take_servers_down }
import ../stage/quirks { ListDelay, Opening }
import ../stage/results { audit, saved_timeline }

with scenarios
with Peers = Arena {}

fn pause(process: scenarios.HostProcess, length: Duration) {
  process.signal(:stop)
  wait(length)
  process.signal(:cont)
}

test "a run that's paused for longer than --patience carries on" {
  at_the_game(() => {
    Peers.length = 90
    Peers.backup = Encoder {}
    process = start_command(scheduled(none, each(none, 90), patience: "30s"))
    wait(20s)
    pause(process, 35s)
    expect process.wait_for_exit(1m) == 0 and audit().ends_with("-90")
    expect process.stdout().contains("Recorded  0:01:30.000")
  })
}

test "a run whose servers go while it's paused still ends by itself" {
  at_the_game(() => {
    process = start_command(arguments(patience: "30s"))
    wait(20s)
    take_servers_down()
    pause(process, 35s)
    expect process.wait_for_exit(32s) == 1 and process.stdout().contains("went silent")
  })
}

test "pauses, however many, don't keep a run from ending" {
  at_the_game(() => {
    process = start_command(arguments(patience: "10s"))
    take_servers_down()
    for _ in 0..50 {
      wait(1.5s)
      if process.exit_code() is none { pause(process, 15s) }
    }

    expect process.exit_code() == 1
  })
}

test "a pause doesn't use up the last minute for a segment that's failing" {
  at_the_game(() => {
    Peers.length = 12
    Peers.main.broken = [6]
    Peers.backup = Peers.main
    wait(12s)
    process = start_command(arguments())
    wait(2.5s)
    pause(process, 2m)
    wait(5s)
    Peers.main.broken = []
    expect process.wait_for_exit(5s) == 0 and audit() == "main 0-12"
  })
}

type PauseStart = Int where 1 <= it <= 300   // tenths of a second
type PauseLength = Int where 1 <= it <= 100  // seconds

// The patience is only just enough for lists this slow, which have a new segment every 6 s.
test "however a run is paused, it loses only what expired meanwhile" (
  start: PauseStart,
  length: PauseLength,
  delay: ListDelay,
  from: Opening?,
) {
  set_time_limit(120s)
  at_the_game(() => {
    Peers.length = 150
    Peers.main = Encoder { list_delay: 1s * delay }
    Peers.backup = Peers.main
    wait(6s)
    process = start_command(scheduled(from, none, patience: "{7 + delay}s"))
    wait(100ms * start)
    pause(process, 1s * length)
    exit_code = process.wait_for_exit(3m)
    expect process.stdout().ends_with("The broadcast ended.\n") and audit().ends_with("-150")

    saved = saved_timeline()
    expect saved.gap_ms <= max(length - 42, 0) * 1000
    expect exit_code == if saved.gap_ms == 0 { 0 } else { 1 }
  })
}
