// Calls to one of the two servers.
import url
import web
import ./playlist { Playlist }

// A slow download may go on for as long as a segment lives, but a silent one is soon given up.
const max_silence = 5s
const max_call_time = 1m

// This is only to keep a broken server from filling the memory.
const max_body_bytes = 256 << 20

pub type Server { api: web.Client, list_address: Text }
pub data Trouble { reason: Text }

pub fn at(list_url: Url) -> Server {
  _ = web.site(list_url)  // This refuses an address that no call could use.
  Server {
    api: web.Client { site: web.origin_site(list_url), timeout: max_silence },
    list_address: Str(list_url),
  }
}

// Returns the server's list, with each address made absolute.
pub fn Server.list(self) -> Playlist {
  (body, found_at) = @get(@list_address, is_list: true)
  var list = playlist.parse(body.utf8_lossy()) catch problem {
    fail Trouble { reason: problem.message }
  }

  for edit item in list.items {
    if item.address is some(relative) { item.address = url.resolve(found_at, relative) }
  }

  list
}

pub fn Server.segment(self, address: Str) -> List<u8> {
  (body, _) = @get(address, is_list: false)
  if body.is_empty() { fail Trouble { reason: "it's empty" } }
  body
}

// Returns the whole body, and the address that it came from after any redirects.
fn Server.get(self, address: Str, is_list: Bool) -> (List<u8>, Text) {
  path = @api.site.path_to(address) else fail Trouble { reason: "it isn't on this server" }
  request = web.Request { max_body: max_body_bytes, max_redirects: 5, decompress: is_list }
  {
    var call = @api.open(path, request, time_limit: max_call_time)
    if call.response.status != 200 { fail web.SendResult.response(call.response) }

    var body = List<u8>(), piece = List<u8>()
    while call.next(edit piece) { body.extend(piece) }
    (body, call.response.url)
  } catch result {
    fail Trouble { reason: result.describe() }
  }
}
