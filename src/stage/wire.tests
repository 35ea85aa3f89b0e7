// Serves the arena over plain sockets, for what a fake peer can't do: a reply with no length, and
// a slow link.
import net
import tasks
import server/scenarios { FakeResponse, PeerRequest, Peers, request_on }

const ports: [(Str, net.Port)] = [("main", 7001), ("backup", 7002)]

// These headers tell the wire how to send a response, and aren't sent themselves.
pub fn without_length(body: Str) -> FakeResponse {
  FakeResponse { body, headers: [("Length", "none")] }
}

pub fn slowly(body: Str, time: Duration, shares_link: Bool) -> FakeResponse {
  FakeResponse { body, headers: [("Time", "{time.ms()}"), ("Shares", "{shares_link}")] }
}

// A server's link carries one byte at a time, for each download in turn.
type Turns { free_at: Moment }

shared port Link = Turns { take_turn }

// Returns how long it will be until the byte has been carried.
fn Turns.take_turn(edit self, now: Moment, length: Duration) -> Duration {
  @free_at = max(@free_at, now) + length
  @free_at - now
}

pub fn wired_arguments() -> Text {
  lists = ports.map(((name, port)) => "--{name} http://127.0.0.1:{port}/live/list.m3u8")
  "{lists.join(" ")} --out game --patience 2m"
}

// Pass this to `scenarios.run` as `beside`.
pub fn serve() {
  tasks.each_index(ports.size, at => {
    (name, port) = ports[at]
    listener = net.listen("127.0.0.1", port) catch _ { panic("the port is free") }
    with Link = Turns { free_at: Clock.now() } {
      tasks.workers(
        max_tasks: 20,
        () => listener.next_client(),
        client => {
          answer(name, client) catch _ {}  // The program has hung up.
        },
      )
    }
  })
}

fn answer(name: Str, client: net.Conn) {
  head = (request_on(client) else return).utf8_lossy()
  target = head.words().get(1) else panic("it's a request")
  response = Peers.respond(PeerRequest {
    peer: name,
    route: ["GET"] + target.split('/').filter(part => part != "").map(part => "{part}"),
    query: Map(),
    header_text: "",
    body: "",
    at: Clock.now(),
  })

  headers = Map.of_pairs(response.headers)
  client.add("HTTP/1.1 {response.status} OK\r\nConnection: close\r\n")
  if not headers.has("Length") { client.add("Content-Length: {response.body.size}\r\n") }

  client.add("\r\n")
  time = Duration.from_ms(headers.get("Time")?.to_int() else 0)
  if time == 0s { return client.add(response.body) }

  byte_time = time / response.body.size
  for byte in response.body.bytes {
    delay = if headers.get("Shares") == "true" {
      Link.take_turn(Clock.now(), byte_time)
    } else {
      byte_time
    }

    if tasks.sleep(delay) is not :woke { return }
    client.add([byte])
  }
}
