// A list that has no stated length, and may be cut off.
import server/scenarios { Peers, run_command, start_command, wait }
import ../main { over_a_wire }
import ../stage/arena { Arena, Encoder, Servers, footage, tip_off }
import ../stage/commands { arguments }
import ../stage/results { audit }

with scenarios
with Peers, Servers = Arena {}

const paths: [Str] = ["/live/0.ts", "/live/6.ts", "/live/12.ts", "/live/18.ts", "/live/24.ts"]
const queries: [Str] = ["seg?n=127", "seg?n=128", "seg?n=129", "seg?n=130", "seg?n=131"]

// Has the main server list 0 to 30 at these addresses, and returns that list without its end. It
// answers any other address that begins one of them with a page.
fn serve_main_at(addresses: [Str]) -> Text {
  var list = "#EXTM3U\n#EXT-X-PROGRAM-DATE-TIME:{tip_off}"
  for at, address in addresses {
    list.add("\n#EXTINF:6,\n{address}")
    for size in 1..address.size {
      Peers.pages[page_name(address[..size])] = "<html>Welcome</html>"
    }

    Peers.pages[page_name(address)] = footage("main", at * 6000, 6000)
  }

  Peers.pages["main/live/list.m3u8"] = "{list}\n#EXT-X-ENDLIST\n"
  Peers.length = 30
  Peers.backup = Encoder {}
  wait(30s)
  list
}

fn page_name(address: Str) -> Text {
  if address.starts_with("/") { "main/{address.trim_chars("/")}" } else { "main/live/{address}" }
}

test "an address that's cut off isn't fetched" {
  over_a_wire(() => {
    (addresses, cut_off) = each((paths, "live/24.ts"), (queries, "1"))
    Peers.list_cuts["main"] = serve_main_at(addresses).size - cut_off.size
    process = start_command(arguments(is_wired: true))
    wait(1.5s)
    Peers.list_cuts = Map()
    expect process.wait_for_exit(1m) == 0
    expect audit() == "main 0-30"
  })
}

// The backup reaches --until at once, and has none of the window.
test "wherever a list is cut off for a while, each moment gets its own footage" {
  set_time_limit(120s)
  over_a_wire(() => {
    list = serve_main_at(paths)
    Peers.length = 36
    Peers.backup.first_start = 30
    wait(6s)
    Peers.list_cuts["main"] = each(0..=list.size + 15)
    process = start_command(arguments("--until {tip_off + 30s}", is_wired: true))
    wait(2.5s)
    Peers.list_cuts = Map()
    expect process.wait_for_exit(1m) == 0
    expect audit() == "main 0-30"
  })
}

test "a segment whose address never comes whole is a gap" {
  over_a_wire(() => {
    Peers.list_cuts["main"] = serve_main_at(paths).size - 3
    Peers.backup.unlisted = [24]
    expect run_command(arguments(is_wired: true)).exit_code == 1
    expect audit() == "main 0-24, not_fetched 24-30"
  })
}

test "a list that never has a length or a last line ending is recorded to --until" {
  over_a_wire(() => {
    Peers.list_cuts["main"] = serve_main_at(paths).size
    process = start_command(arguments("--until {tip_off + 24s}", is_wired: true))
    expect process.wait_for_exit(5s) == 0
    expect audit() == "main 0-24"
  })
}

test "a whole list needs no line ending after its last line" {
  over_a_wire(() => {
    list = serve_main_at(paths)
    has_length = each(true, false)
    Peers.pages["main/live/list.m3u8"] = if has_length { list } else { "{list}\n#EXT-X-ENDLIST" }
    if not has_length { Peers.list_cuts["main"] = 1000 }
    expect run_command(arguments(is_wired: true)).exit_code == 0
    expect audit() == "main 0-30"
  })
}
