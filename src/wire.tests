// Serves the arena over plain sockets, for what a fake peer can't do: a reply with no length.
import net
import tasks
import server/scenarios { PeerRequest, Peers, request_on }

const ports: [(Str, net.Port)] = [("main", 7001), ("backup", 7002)]

pub fn wired_arguments() -> Text {
  lists = ports.map(((name, port)) => "--{name} http://127.0.0.1:{port}/live/list.m3u8")
  "{lists.join(" ")} --out game --patience 2m"
}

// Pass this to `scenarios.run` as `beside`.
pub fn serve() {
  tasks.each_index(ports.size, at => {
    (name, port) = ports[at]
    listener = net.listen("127.0.0.1", port) catch _ { panic("the port is free") }
    tasks.workers(
      max_tasks: 20,
      () => listener.next_client(),
      client => {
        answer(name, client) catch _ {}  // The program has hung up.
      },
    )
  })
}

fn answer(name: Str, client: net.Conn) {
  head = (request_on(client) else return).utf8_lossy()
  target = head.words().get(1) else panic("it's a request")
  response = Peers.respond(PeerRequest {
    peer: name,
    route: ["GET"] + target.split('/').filter(part => part != "").map(part => "{part}"),
    query: Map(),
    header_text: "",
    body: "",
    at: Clock.now(),
  })

  client.add("HTTP/1.1 {response.status} OK\r\nConnection: close\r\n")
  if not response.headers.has(("Length", "none")) {
    client.add("Content-Length: {response.body.size}\r\n")
  }

  client.add("\r\n{response.body}")
}
