// Runs the command against the fake servers, or without them.
import server/scenarios { CommandResult, peer_address, run_command, set_peer }
import ./arena { tip_off }
import ./wire

// Unless they're on the wire, the first call creates the servers, so it has to come before any that
// sets how they respond.
pub fn arguments(options: Str = "", patience: Str = "2m", is_wired: Bool = false) -> Text {
  lists = ["main", "backup"].map(name => {
    address = if is_wired { wire.address(name) } else { peer_address(name) }
    "--{name} {address}/live/list.m3u8"
  })

  "{lists.join(" ")} --out game --patience {patience} {options}".trim()
}

// The arguments for a window, whose ends are in seconds into the game.
pub fn scheduled(from: Int?, until: Int?, patience: Str = "2m") -> Text {
  var command = arguments(patience: patience)
  if from is some(second) { command.add(" --from {tip_off + 1s * second}") }
  if until is some(second) { command.add(" --until {tip_off + 1s * second}") }
  command
}

pub fn set_both_servers(response: scenarios.PeerResponse) {
  for name in ["main", "backup"] { set_peer(name, response) }
}

pub fn take_servers_down() { set_both_servers(:down) }

pub fn run_without_servers(options: Str = "") -> CommandResult {
  command = arguments(options, patience: "1s")
  take_servers_down()
  run_command(command)
}
