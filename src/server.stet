// Calls to one of the two servers.
import url
import web
import ./playlist { Playlist }

// A slow download may go on for as long as a segment lives, but a silent one is soon given up.
const max_silence = 5s
const max_call_time = 1m

// This is only to keep a broken server from filling the memory.
const max_body_bytes = 256 << 20

pub type Server { api: web.Client, list_address: Text }
pub data Trouble { reason: Text }

pub fn at(list_url: Url) -> Server {
  _ = web.site(list_url)  // This refuses an address that no call could use.
  Server {
    api: web.Client { site: web.origin_site(list_url), timeout: max_silence },
    list_address: Str(list_url),
  }
}

// Returns the server's list, with each address made absolute.
pub fn Server.list(self) -> Playlist {
  reply = @get(@list_address)
  var list = playlist.parse(reply.body.utf8_lossy(), reply.may_be_cut_short) catch problem {
    fail Trouble { reason: problem.message }
  }

  for edit item in list.items {
    if item.address is some(relative) { item.address = absolute(reply.found_at, relative) }
  }

  list.unusable =
    Map.of_pairs(list.unusable.map((relative, span) => (absolute(reply.found_at, relative), span)))
  list
}

// Players take a name such as 01:00:00.ts for a path, though a URL would need "./" before it. What
// still can't be resolved is left as it is, so that its download fails with a warning.
fn absolute(list_address: Str, relative: Str) -> Text {
  url.resolve(list_address, relative) else url.resolve(list_address, "./{relative}") else relative
}

pub fn Server.segment(self, address: Str) -> List<u8> {
  reply = @get(address)
  if reply.body.is_empty() { fail Trouble { reason: "it's empty" } }

  // If the server gives no length, only a second copy can show that the first was cut short.
  if reply.may_be_cut_short and @get(address).body != reply.body {
    fail Trouble { reason: "two downloads of it differ" }
  }

  reply.body
}

// `found_at` is the address after any redirects.
type Reply { body: List<u8>, found_at: Text, may_be_cut_short: Bool }

fn Server.get(self, address: Str) -> Reply {
  path = @api.site.path_to(address) else fail Trouble { reason: "it isn't on this server" }
  request = web.Request { max_body: max_body_bytes, max_redirects: 5, decompress: true }
  read_reply(@api, path, request) catch result { fail Trouble { reason: result.describe() } }
}

// The body is read in pieces so that the client's timeout limits each silence, and not the whole.
fn read_reply(api: web.Client, path: Url, request: web.Request) -> Reply {
  var call = api.open(path, request, time_limit: max_call_time)
  if call.response.status != 200 { fail web.SendResult.response(call.response) }

  var body = List<u8>(), piece = List<u8>()
  while call.next(edit piece) { body.extend(piece) }
  Reply { body, found_at: call.response.url, may_be_cut_short: call.response.maybe_truncated }
}
