const one_segment =
  "#EXTM3U\n#EXT-X-PROGRAM-DATE-TIME:2027-01-08T00:00:00Z\n#EXTINF:6,\n../a.ts?t=1\n"

fn example() -> Server { at("https://main.example/live/game/list.m3u8?key=k") }

test "a segment's address is relative to its list's" {
  var http = web.FakeHttp { replies: [web.reply(200, one_segment), web.reply(200, "bytes")] }
  with Http = edit http {
    address = example().list().items[0].address else panic("it has an address")
    expect example().segment(address) == "bytes".bytes
  }

  expect http.sent.map(request => request.url)
    == ["https://main.example/live/game/list.m3u8?key=k", "https://main.example/live/a.ts?t=1"]
}

test "a segment may be named by its time, colons and all" {
  list = one_segment.replace("../a.ts?t=1", "2027-01-08T00:00:00.ts")
  with Http = web.FakeHttp { replies: [web.reply(200, list)] } {
    expect example().list().items[0].address
      == "https://main.example/live/game/2027-01-08T00:00:00.ts"
  }
}

// If it can't be fetched, that's then a warning, and doesn't pass for a hole in the list.
test "however its address is spelled, a listed segment has one" (spelling: List<u8>) {
  characters = "a1:/?#[]@%. \\"
  var address = ""
  for pick in spelling { address.push(characters[Int(pick) % characters.size]) }

  list = one_segment.replace("../a.ts?t=1", "{address}.ts")
  with Http = web.FakeHttp { replies: [web.reply(200, list)] } {
    expect example().list().items.all(item => item.address is not none)
  }
}

test "a page that isn't a list is trouble, and not an empty list" {
  with Http = web.FakeHttp { replies: [web.reply(200, "<html>")] } {
    expect example().list() fails Trouble { reason: "it isn't an HLS playlist" }
  }
}

test "a list can't send the command to another host" {
  var http = web.FakeHttp { replies: [] }
  with Http = edit http {
    expect example().segment("https://elsewhere.example/a.ts") fails Trouble {
      reason: "it isn't on this server",
    }
  }

  expect http.sent.is_empty()
}

test "an error, a part or an empty body isn't a segment" {
  reply = each(web.reply(404, "gone"), web.reply(206, "part"), web.reply(200, ""))
  var http = web.FakeHttp { replies: [reply] }
  with Http = edit http {
    expect example().segment("https://main.example/a.ts") fails Trouble { .. }
  }
}

fn without_length(body: Str) -> web.SendResult {
  :response(web.Response { status: 200, body: copy body.bytes, maybe_truncated: true })
}

test "a segment with no stated length counts once two downloads agree" {
  var http = web.FakeHttp {
    replies: ["who", "whole", "whole", "whole"].map(body => without_length(body)),
  }

  with Http = edit http {
    expect example().segment("https://main.example/a.ts") fails Trouble { .. }
    expect example().segment("https://main.example/a.ts") == "whole".bytes
  }
}

test "an address may spell its host in capitals, or give the usual port" {
  var http = web.FakeHttp { replies: [web.reply(200, one_segment), web.reply(200, "bytes")] }
  with Http = edit http {
    server = at("https://Main.Example:443/live/list.m3u8")
    _ = server.list()
    expect server.segment("https://main.example/a%20b.ts") == "bytes".bytes
  }
}
