import ./samples { at, day }

fn wayback() -> Archive {
  Archive { server: remote.client("https://archive.example", 0s) }
}

const row = `["http://www.moth.example:80/","20030419120000","-","-"]`

test "a list is read to its last page" {
  var http = web.FakeHttp {
    replies: [
      web.reply(200, "[{row},[],[\"example%2Cmoth%29%2F+2003\"]]"),
      web.reply(200, "[{row}]"),
    ],
  }

  listed = Capture { url: "http://www.moth.example:80/", taken: day(0), status: none }
  with Http = edit http { expect wayback().list_site(at("/~ann/")) == [listed, listed] }

  expect http.sent[0].url.contains("url=moth.example%2F~ann&matchType=prefix")
  expect http.sent[1].url.ends_with("&resumeKey=example%2Cmoth%29%2F%202003")
}

test "a list that's damaged or endless isn't taken for a short one" {
  body = each("", "<html>", "[{row}", `[["a","2003","200","-"]]`, "[{row},[],[\"again\"]]")
  with Http = web.FakeHttp { replies: [web.reply(200, body), web.reply(200, body)] } {
    expect wayback().list_site(at("/")) fails Outage { .. }
  }
}

test "a refusal to list is only an empty list for a file on another site" {
  with Http = web.FakeHttp { replies: [web.reply(403), web.reply(403)] } {
    expect wayback().list_address(at("http://party.example/dust.zip")).is_empty()
    expect wayback().list_site(at("/")) fails Outage { .. }
  }
}

fn hello() -> Capture {
  Capture {
    url: "http://moth.example/a b?c=d",
    taken: day(0),
    sha1: Algorithm.sha1.digest("hello"),
  }
}

fn replayed(reply: web.SendResult) -> Replay {
  url = "https://archive.example/web/20030419120000id_/http://moth.example/a%20b?c=d"
  with Http = web.FakeHttp { by_url: Map.of_pairs([(url, reply)]) } { wayback().replay(hello()) }
}

const on_the_day: (Str, Str) = ("memento-datetime", "Sat, 19 Apr 2003 12:00:00 GMT")

test "a capture has to have the bytes that are listed" {
  expect replayed(web.reply(200, "hello", [on_the_day])) is :content(whole) and not whole.is_short()
  expect replayed(web.reply(200, "jello", [on_the_day])) == :flawed(:damaged)
}

test "the archive's signs of a cut are passed on" {
  header: (Str, Str) = each(
    ("x-archive-orig-content-length", "9"),
    ("x-archive-orig-x-crawler-content-length", "9"),
    ("warning", `299 wayback content truncated by "length"`),
  )
  expect replayed(web.reply(200, "hello", [header])) is :content(part) and part.is_short()
}

test "a capture of just a range of a file is cut off" {
  expect replayed(web.reply(206, "hello", [on_the_day])) == :flawed(:cut_off)
}

test "a capture from another date is never taken in its place" {
  later: (Str, Str) = ("memento-datetime", "Sun, 19 Apr 2009 12:00:00 GMT")
  expect replayed(web.reply(200, "hello", [later])) == :flawed(:withheld)

  elsewhere: (Str, Str) = ("location", "/web/20090419120000id_/http://moth.example/b")
  expect replayed(web.reply(302, "", [elsewhere])) == :flawed(:withheld)
  expect replayed(web.reply(302, "", [elsewhere, on_the_day])) == :redirect("http://moth.example/b")
}

test "a capture whose URL has dot segments is asked for without them" {
  with Http = web.FakeHttp { replies: [web.reply(200, "hello")] } {
    expect wayback().replay(Capture { ..hello(), url: "http://moth.example/../a" }) is :content(_)
  }
}

test "a site's own redirect is read whole" {
  expect replayed(web.reply(302, "", [("location", "/vid_/b"), on_the_day])) == :redirect("/vid_/b")
}

test "no address is an outage, and each is fetched unless it has an escape that can't be sent" (
  pieces: List<u8>,
) {
  parts = ["a", "/", "/../", "/./", "id_/", "?", " ", "[", "|", "ä", "%E4", "%00", "%C0"]
  url = "http://moth.example/" + pieces.map(piece => parts[Int(piece) % parts.size]).join("")
  location = url.percent_encode(keep: safe_in_url)
  prefix = each("", "/web/20030419120000id_/", "https://archive.example/web/20030419120000id_/")
  reply = web.reply(302, "", [("location", "{prefix}{location}"), on_the_day])

  with Http = web.FakeHttp { replies: [reply] } {
    answer = wayback().replay(Capture { ..hello(), url })
    expect answer == :redirect(location)
      or (answer == :flawed(:withheld) and (url.contains("%00") or url.contains("%C0")))
  }
}

test "the site's errors are told from the archive's" {
  expect replayed(web.reply(503, "", [on_the_day])) == :flawed(:error_status)
  expect replayed(web.reply(404)) == :flawed(:withheld)
  expect replayed(web.reply(each(429, 500, 503))) fails Outage { .. }
}
