// Serves the arena over plain sockets, for what a fake peer can't do: a reply with no length, and
// a slow link.
import net
import tasks
import server/scenarios { request_on }
import ./arena { Servers }

const ports: [(Str, net.Port)] = [("main", 7001), ("backup", 7002)]

// A server's link carries one byte at a time, for each download in turn.
type Turns { free_at: Moment }

shared port Link = Turns { take_turn }

// Returns how long it will be until the byte has been carried.
fn Turns.take_turn(edit self, now: Moment, length: Duration) -> Duration {
  @free_at = max(@free_at, now) + length
  @free_at - now
}

pub fn address(server: Str) -> Text {
  (_, port) = ports.first_where(((name, _)) => name == server) else panic("it's one of the two")
  "http://127.0.0.1:{port}"
}

// Pass this to `scenarios.run` as `beside`, in a test whose arena provides `Servers`.
pub fn serve() {
  tasks.each_index(ports.size, at => {
    (name, port) = ports[at]
    listener = net.listen("127.0.0.1", port) catch _ { panic("the port is free") }
    with Link = Turns { free_at: Clock.now() } {
      tasks.workers(
        max_tasks: 20,
        () => listener.next_client(),
        client => {
          answer(name, client) catch _ {}  // The program has hung up.
        },
      )
    }
  })
}

fn answer(name: Str, client: net.Conn) {
  head = (request_on(client) else return).utf8_lossy()
  target = head.words().get(1) else panic("it's a request")
  route: List<Text> = ["GET"] + target.split('/').filter(part => part != "").map(part => "{part}")
  reply = Servers.reply(name, route, Clock.now())

  client.add("HTTP/1.1 {reply.status} OK\r\nConnection: close\r\n")
  if reply.has_length { client.add("Content-Length: {reply.body.size}\r\n") }

  client.add("\r\n")
  if reply.send_time == 0s { return client.add(reply.body) }

  byte_time = reply.send_time / reply.body.size
  for byte in reply.body.bytes {
    delay = if reply.shares_link { Link.take_turn(Clock.now(), byte_time) } else { byte_time }
    if tasks.sleep(delay) is not :woke { return }
    client.add([byte])
  }
}
