// A full disk, and simulated faults of the disk and the network.
import server/scenarios { Peers, read_file, run_command, set_disk_fault, start_command, wait }
import ../main { at_the_game }
import ../stage/arena { Arena, Encoder }
import ../stage/commands { arguments, set_both_servers }
import ../stage/results { audit }

with scenarios
with Peers = Arena {}

test "a full disk doesn't end the recording" {
  at_the_game(() => {
    process = start_command(arguments())
    wait(20s)
    set_disk_fault(:full)
    wait(30s)
    set_disk_fault(:ok)
    expect process.wait_for_exit(5m) == 0
    expect process.stderr().contains("can't save progress")
    expect audit() == "main 0-96"
  })
}

test "reports that can't be saved at the end have their own exit code" {
  at_the_game(() => {
    process = start_command(arguments())
    wait(90s)
    set_disk_fault(:full)
    expect process.wait_for_exit(5m) == 3
  })
}

test "two unreliable servers make one whole recording" {
  set_time_limit(120s)
  at_the_game(() => {
    Peers.length = 24
    Peers.main.window = 3600
    Peers.backup.window = 3600
    _ = arguments()  // This creates the servers.
    set_both_servers(:flaky(20))
    expect simulate(only: [], () => run_command(arguments())).exit_code == 0
    expect audit().ends_with("-24")
  })
}

test "whatever fails, the timeline is true, and another run completes it" {
  set_time_limit(120s)
  at_the_game(() => {
    Peers.length = 24
    Peers.main.marks = [(12, "CUE-OUT"), (18, "CUE-IN")]
    Peers.main.window = 3600
    Peers.backup = Encoder { segment_length: 3, window: 3600, marks: Peers.main.marks }
    command = arguments()
    wait(17s)
    _ = simulate(() => run_command(command))
    if read_file("game/timeline.json") is not none { _ = audit() }

    expect run_command(command).exit_code == 0
    expect audit() == "main 0-12, break 12-18, main 18-24"
  })
}
