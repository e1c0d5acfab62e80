// Captures that redirect or refresh to somewhere else.
import random
import server/scenarios { Peers, read_file_bytes }
import ../fakes { Internet, Record, page }
import ../samples { day, dot_gif, zip }
import ./command { rescue, with_archive }
import ./folder { links_in, reasons, saved, written, written_manifest }
import ./sites { dust_page, entrance, front, moved, refresh }

with scenarios
with Peers = Internet {}

test "a link to a redirect goes straight to where it led" {
  with_archive(
    [
      page("/", 0, "Moth <a href=get.php?id=1><a href=index.php>"),
      moved("/get.php?id=1", 0, "old.zip"),
      moved("/old.zip", 0, "/files/dust.zip"),
      moved("/index.php", 0, "/"),
      Record { url: "/files/dust.zip", day: 1, body: zip() },
    ],
    () => {
      expect rescue().exit_code == 0
      expect saved("index.html").contains("<a href=files/dust.zip><a href=index.html>")
    },
  )
}

test "a redirect that only means that the page is gone gives way to the page" {
  location = each(
    "/",
    "/404.html",
    "/nowhere",
    "http://host.example/oops",
    "/loop",
    "https://moth.example/a.html",
  )
  with_archive(
    [
      page("/", 0, "Moth <a href=a.html>"),
      moved("/a.html", 0, location),
      page("/a.html", -50, "real"),
      page("/404.html", 0, "<h1>Not Found</h1>"),
      moved("/loop", 0, "/a.html"),
    ],
    () => {
      expect rescue().exit_code == 0
      expect saved("a.html").contains("real")
    },
  )
}

fn loop_of_two(links: Str) -> List<Record> {
  [page("/", -9, "Moth {links}"), moved("/a", 0, "/b"), moved("/b", 7, "/a")]
}

test "a redirect that closed a loop works once its target is saved, in either order of links" {
  links = each("<a href=a><a href=b>", "<a href=b><a href=a>")
  with_archive(loop_of_two(links) + [page("/b", -49, "March")], () => {
    expect rescue().stdout.ends_with("2 files saved, and 0 gaps.\n")
    rescued = written_manifest()
    expect rescued.files[1].date == day(-49)
    expect rescued.redirects.map(redirect => (samples.at(redirect.url), redirect.path))
      == [(samples.at("/a"), rescued.files[1].path)]
    expect links_in(rescued.front_page) == [rescued.files[1].path, rescued.files[1].path]
  })
}

test "a loop with no way out is all gaps" {
  with_archive(loop_of_two(each("<a href=a><a href=b>", "<a href=b><a href=a>")), () => {
    expect rescue().stdout.ends_with("1 file saved, and 2 gaps.\n")
  })
}

table Knot | url: Str {
  a        | "/a"
  b        | "/b"
  c        | "/c"
  d        | "/d"
}

// Each knot has redirects on the days after the festival, and perhaps a sound page from before it.
test "however redirects are tangled and linked, only an address with no way to a page is a gap" (
  leads_to: [[Knot?; 2]; 4],
  sound: [Knot?; 2],
  seed: u64,
) {
  var order = copy Knot.all[..], rng = random.new(seed)
  rng.shuffle(edit order)

  var records: List<Record> = [
    page("/", -9, "Moth {order.map(knot => "<a href={knot.url}>").join("")}"),
  ]
  var has_way = Set.of(sound.filter_map(knot => knot))
  for knot in Knot.all {
    if has_way.has(knot) { records.push(page(knot.url, -49, "March")) }
    for offset, to in leads_to[Int(knot)] {
      if to is some(next) { records.push(moved(knot.url, offset, next.url)) }
    }
  }

  for _ in Knot.all {
    for knot in Knot.all {
      if leads_to[Int(knot)].any(to => to is some(next) and has_way.has(next)) { has_way.add(knot) }
    }
  }

  with_archive(records, () => {
    expect rescue().exit_code == 0
    rescued = written_manifest()
    expect rescued.files.size + rescued.redirects.size + rescued.gaps.size == 5

    paths = links_in(rescued.front_page)
    for index, knot in order {
      expect written(paths[index]).contains(if has_way.has(knot) { "March" } else { "Gap" })
    }

    // Each redirect on record ends where the address that it names does.
    for redirect in rescued.redirects {
      from = order.find_where(knot => redirect.url.ends_with(knot.url)) else panic("it's a knot")
      to = leads_to[Int(order[from])][if redirect.date == day(0) { 0 } else { 1 }]
      next = order.find_where(knot => knot == to) else panic("it was captured as a redirect")
      expect redirect.path == paths[from] and redirect.path == paths[next]
    }
  })
}

test "a redirect to where the front page leads gives way to the page too" {
  with_archive(
    [
      moved("/", 0, "/main.php"),
      page("/main.php", 0, "<h1>Moth</h1><a href=gone.html>"),
      moved("/gone.html", 0, "/main.php"),
      page("/gone.html", -108, "January"),
    ],
    () => {
      expect rescue(each("", "--owned-until 2004-01-01")).exit_code == 0
      expect written_manifest().front_page == "site/moth.example/main.php.html"
      expect saved("main.php.html").contains("<a href=gone.html>")
      expect saved("gone.html").contains("January")
    },
  )
}

test "by no way does an inner page lead to the front page, though its other names do" {
  steps = each(0..3)
  front = entrance("/", 0, steps, "Moth <a href=/a.html><a href=/index.php><a href=/0/>")
  way_in = each(front.map(record => record.url) + ["/index.php"])
  inner: List<Record> = each(
    [moved("/a.html", 0, way_in)],
    [moved("/a.html", 0, "/b.html"), moved("/b.html", 0, way_in)],
  )

  // Once the front page leads into /0/, that folder is one of its names.
  other_names = [moved("/index.php", 0, front[steps].url), moved("/0/", 0, front[steps].url)]
  with_archive(front + inner + other_names + [page("/a.html", -108, "January")], () => {
    expect rescue().exit_code == 0 and saved("a.html").contains("January")

    rescued = written_manifest()
    to_front = rescued.redirects.filter(redirect => redirect.path == rescued.front_page)
    expect to_front.any(redirect => redirect.url.ends_with("/index.php"))
    expect to_front.any(redirect => redirect.url.ends_with("/0/")) == (steps > 0)
  })
}

test "a release isn't replaced by the page that it redirects to" {
  with_archive(
    [
      page("/", 0, "Moth <a href=dust.zip>"),
      moved("/dust.zip", 0, each("/sorry.html", "/lost.zip")),
      page("/sorry.html", 0, "No leeching"),
      Record { url: "/dust.zip", day: 30, body: zip() },
    ],
    () => {
      expect rescue().exit_code == 0
      expect saved("index.html").contains("<a href=dust.zip>")
    },
  )
}

test "index.php with a query is an inner page, and a release isn't replaced by a picture" {
  (real, location): (Record, Str) = each(
    (page("/index.php?page=news", -108, "January"), "/"),
    (Record { url: "/dust.zip", day: -108, body: zip() }, "/no-leeching.gif"),
  )
  picture = Record { url: "/no-leeching.gif", day: 0, body: dot_gif }
  with_archive(
    [page("/", 0, "Moth <a href={real.url}>"), moved(real.url, 0, location), real, picture],
    () => {
      expect rescue().exit_code == 0
      expect written_manifest().files.any(file => file.date == day(-108))
    },
  )
}

test "of all that redirects to the front page, only its own host, folder and query are names for it" {
  host = each("moth.example", "forum.moth.example")
  folder = each("/", "/old/")
  name = each("index.php", "default.asp", "news.php")
  query = each("", "?page=home", "?page=news")
  url = "http://{host}{folder}{name}{query}"
  home = "http://moth.example/main.php?page=home"
  records = [
    moved("/", 0, home),
    page(home, 0, "Moth <a href={url}>"),
    moved(url, 0, home),
    page(url, -108, "January"),
  ]

  is_name =
    host == "moth.example" and folder == "/" and name != "news.php" and query != "?page=news"
  with_archive(records, () => {
    expect rescue().exit_code == 0
    expect written_manifest().files.map(file => file.date).has(day(-108)) == not is_name
  })
}

test "wherever a release redirects, its link leads to a release" {
  (url, body): (Str, List<u8>) = each(
    ("/no.gif", copy dot_gif),
    ("/no.php", copy dot_gif),
    ("/no.swf", concat(["FWS", [5]])),
    ("/rules.txt", concat(["No leeching"])),
    ("/a.css", concat(["p \{}"])),
    ("/new/dust.zip", zip()),
    ("/get.php?id=1", zip()),
  )
  records = [
    dust_page(),
    moved("/dust.zip", 0, each(url, "/step")),
    moved("/step", 0, url),
    Record { url, day: 0, body },
    Record { url: "/dust.zip", day: -108, body: zip("party") },
  ]
  with_archive(records, () => {
    expect rescue().exit_code == 0
    expect read_file_bytes("out/{links_in("site/moth.example/index.html")[0]}")
      == if body == zip() { zip() } else { zip("party") }
  })
}

test "a front page that only refreshes to www. gives way to the real one" {
  body = concat([`<meta http-equiv=refresh content="0;url=http://www.moth.example/">`])
  records = [
    front("<a href=news.html>"),
    Record { url: "http://moth.example/", day: -1, body },
    page("/news.html", -9, "We won"),
  ]
  with_archive(records, () => {
    expect rescue().stdout.ends_with("2 files saved, and 0 gaps.\n")
    expect reasons(written_manifest().files[0].passed_over) == [:dead_redirect]
  })
}

test "a page that just reloads itself is saved" {
  cam = refresh("/cam.html", 0, each("cam.html", "http://www.moth.example/cam.html"))
  with_archive([front("<a href=cam.html>"), cam], () => {
    expect rescue().stdout.ends_with("2 files saved, and 0 gaps.\n")
    expect saved("cam.html").contains("url=cam.html")
  })
}

test "a refresh to www. gives way too where its capture stands in for another letter case" {
  records = [
    front("<a href=News.html>"),
    refresh("http://moth.example/news.html", 0, "//www.moth.example/{each("news", "News")}.html"),
    page("/news.html", -9, "We won"),
  ]
  with_archive(records, () => {
    expect rescue().stdout.ends_with("2 files saved, and 0 gaps.\n")
    expect saved("News.html").contains("We won")
  })
}

// A way to write one address. A server can't tell whether the usual port was written.
data Spelling { is_https: Bool, has_www: Bool, has_index: Bool, has_port: Bool }

fn Spelling.url(self) -> Text {
  (scheme, port) = if @is_https { ("https", ":443") } else { ("http", ":80") }
  host = "{if @has_www { "www." } else { "" }}moth.example{if @has_port { port } else { "" }}"
  "{scheme}://{host}/news/{if @has_index { "index.html" } else { "" }}"
}

test "a page gives way just if it says little, and sends its visitors to another spelling" (
  captured: Spelling,
  other: Spelling,
) {
  to = each(
    other,
    Spelling { ..captured, is_https: not captured.is_https },
    Spelling { ..captured, has_www: not captured.has_www },
    Spelling { ..captured, has_index: not captured.has_index },
    Spelling { ..captured, has_port: not captured.has_port },
  )
  word_count = each(0, 19, 20)
  records = [
    front("<a href=news/>"),
    refresh(captured.url(), 0, to.url(), "Moth ".repeat(word_count)),
    page(to.url(), -9, "We won"),
  ]

  gives_way = word_count < 20 and Spelling { ..to, has_port: captured.has_port } != captured
  with_archive(records, () => {
    expect rescue().stdout.ends_with("2 files saved, and 0 gaps.\n")
    expect saved("news/index.html").contains("We won") == gives_way
  })
}
