// Which capture each address gets, and what goes on record about it.
import server/scenarios { Peers, peer_address, read_file_bytes }
import ../fakes { Internet, Record, page }
import ../manifest
import ../samples { day, dot_gif, hex_sha256, zip }
import ./command { rescue, with_archive }
import ./folder { links_in, reasons, saved, written, written_manifest }
import ./sites { filler, for_sale, moved }

with scenarios
with Peers = Internet {}

// ## Choosing and following

test "each address gets its own closest sound capture" {
  with_archive(
    [
      page("/", -200, "Moth <a href=a.html></a><a href='b.php?id=1'></a><a href=dust.zip></a>"),
      page("/a.html", -200, "with the front page"),
      page("/a.html", 5, "later"),
      page("/a.html", -5, "earlier"),
      page("/b.php?id=1", 0, "<h1>Not Found</h1>"),
      Record { url: "/b.php?id=1", day: 1, status: 500 },
      page("/b.php?id=1", 90, "sound"),
      Record { url: "/dust.zip", day: 0, body: copy zip()[..2000] },
      Record { url: "/dust.zip", day: 400, body: zip() },
    ],
    () => {
      expect rescue().stdout.ends_with("4 files saved, and 0 gaps.\n")
      expect saved("a.html").contains("earlier") and saved("b_id_1.php.html").contains("sound")
      expect saved("index.html").contains("<a href='b_id_1.php.html'>")
      expect read_file_bytes("out/site/moth.example/dust.zip") == zip()
    },
  )
}

test "a plain error page gives way, and a long page that looks a little like one doesn't" {
  warning = "Warning: mysql_connect(): Access denied for user: 'moth@localhost' in /home/moth/db.php on line 3"
  april: List<Text> = [
    "<title>Error 404</title><h1>Error 404</h1>{filler(80)}",
    "<title>moth :: 404</title>404 oops, nothing here. go back.",
    warning,
    "<h1>404</h1>{filler(80)}",
    "{warning}{filler(80)}",
  ]

  var records = List<Record>(), links = ""
  for number, markup in april {
    records.append([page("/{number}.html", -108, "January"), page("/{number}.html", 0, markup)])
    links.add("<a href={number}.html>")
  }

  with_archive([page("/", 0, "Moth {links}")] + records, () => {
    expect rescue().exit_code == 0
    files = written_manifest().files[1..]
    expect files.map(file => file.date) == [day(-108), day(-108), day(-108), day(0), day(0)]
    for file in files[..3] { expect reasons(file.passed_over) == [:error_page] }
  })
}

test "what can't be rescued gets a label that says why" {
  with_archive(
    [
      page(
        "/",
        0,
        "Moth <img src=logo.gif><a href=a.html><a href=http://friend.example/><a href=c:/b>",
      ),
      page("/a.html", 3, for_sale),
    ],
    () => {
      expect rescue().stdout.ends_with("1 file saved, and 4 gaps.\n")
      expect saved("index.html").contains("<img src=../../gaps/1.svg><a href=../../gaps/2.html>")
      expect written("gaps/1.svg").contains("logo.gif")
      expect written("gaps/2.html").contains("2003-04-22</a>: a parked-domain page")
      expect written("gaps/3.html").contains("on another site")
      expect written("gaps/4.html").contains("already broken")
    },
  )
}

test "a gap offers its live address" {
  url = "{each("http", "https", "ftp")}://party.example/results.txt"
  with_archive([page("/", 0, "Moth <a href={url}>")], () => {
    expect rescue().exit_code == 0 and written("gaps/1.html").contains("<a href=\"{url}\">")
  })
}

test "a site's folder may be typed in another letter case" {
  with_archive(
    [page("/~Moth/", 0, "Moth <a href=a.html>"), page("/~Moth/a.html", 0, "News")],
    () => {
      expect rescue(site: "moth.example/~moth/").stdout.ends_with("2 files saved, and 0 gaps.\n")
    },
  )
}

test "however a site's folder is spelled in each place, the same pages are rescued" {
  spellings = ["/~moth/", "/~Moth/"]
  (typed, captured, linked, sent_to) =
    (each(spellings), each(spellings), each(spellings), each(spellings))
  records = [
    page(captured, 0, "Moth <a href={linked}a.html><a href={linked}index.php><a href=/~moths/>"),
    moved("{captured}index.php", 0, sent_to),
    moved("{captured}a.html", 0, sent_to),
    page("{captured}a.html", -108, "January"),
    page("/~moths/", 0, "Someone else"),
  ]
  with_archive(records, () => {
    expect rescue(site: "moth.example{typed}").exit_code == 0
    rescued = written_manifest()
    expect written(links_in(rescued.front_page)[0]).contains("January")
    expect rescued.gaps.map(gap => gap.url) == ["http://www.moth.example:80/~moths/"]
  })
}

test "a later owner's 404 doesn't hide another letter case, though the group's own does" {
  (offset, is_saved) = each((988, true), (12, false))
  records = [
    page("/", -9, "Moth <img src=Logo.gif>"),
    page("/", 654, filler(20)),
    Record { url: "/logo.gif", day: -9, body: dot_gif },
    Record { url: "/Logo.gif", day: offset, status: 404 },
  ]
  with_archive(records, () => {
    expect rescue().exit_code == 0
    expect written_manifest().files[1..].map(file => file.url)
      == if is_saved { ["http://www.moth.example:80/logo.gif"] } else { [] }
  })
}

test "just the captures from the group's years decide which letter case is used" {
  host = each("http://www.moth.example:80", "http://ftp.party.example")
  (offset, status) = (each(-21, -20, -19, 19, 20, 21), each(200, 302, 404))
  records = [
    page("/", -20, filler(20)),
    page("/", 0, "Moth <a href={host}/Dust.zip>"),
    page("/", 20, filler(20)),
    Record { url: "{host}/dust.zip", day: 0, body: zip() },
    Record { url: "{host}/Dust.zip", day: offset, status, body: zip("exact") },
  ]

  expected: List<Moment> = if offset.abs() >= 20 {
    [day(0)]
  } else if status == 200 {
    [day(offset)]
  } else {
    []
  }

  with_archive(records, () => {
    expect rescue().exit_code == 0
    expect written_manifest().files[1..].map(file => file.date) == expected
  })
}

test "nor does a capture from after --owned-until decide the front page's letter case" {
  records = [
    page("/~moth/", -838, filler(20)),
    page("/~moth/", -9, "Moth"),
    Record { url: "/~Moth/", day: 988, status: 404 },
  ]
  with_archive(records, () => {
    finished = rescue("--owned-until 2005-01-01", site: "moth.example/~Moth/")
    expect finished.exit_code == 0 and finished.stdout.contains("up to 2001-01-01")
  })
}

test "a release on another server is rescued too" {
  release = Record { url: "http://ftp.party.example/dust.zip", day: 9, body: zip() }
  with_archive([page("/", 0, "Moth <a href={release.url}>"), release], () => {
    expect rescue().exit_code == 0
    expect saved("index.html").contains("<a href=../ftp.party.example/dust.zip>")
  })
}

test "files that only a script names are saved on request" {
  with_archive(
    [
      page("/", 0, "Moth <a href=\"javascript:open('shots.html')\">"),
      page("/shots.html", 1, "Pictures"),
      page("/", 5, for_sale),
      page("/pills.html", 6, "Cheap pills"),
    ],
    () => {
      expect rescue("--unlinked").stdout == """
        Captures from 2003-04-24 on are a later owner's.
        2003-04-19 moth.example/
        2003-04-20 moth.example/shots.html
        2 files saved, and 0 gaps.

        """
    },
  )
}

// ## Sources and dates

test "every file's source and date are on record, with what was passed over" {
  with_archive(
    [
      moved("/", 0, "/main.html"),
      page("/main.html", 0, "<a href=dust.zip>"),
      page("/", -9, "Moth"),
      page("/dust.zip", 1, "Sorry"),
      Record { url: "/dust.zip", day: 400, body: zip() },
    ],
    () => {
      expect rescue().exit_code == 0
      rescued = written_manifest()
      expect rescued.front_page == "site/moth.example/main.html"
        and rescued.redirects[0].date == day(0)

      original = "http://www.moth.example:80/dust.zip"
      source = "{peer_address("archive")}/web/20040523120000id_/{original}"
      expect rescued.files[1] == manifest.FileRecord {
        path: "site/moth.example/dust.zip",
        url: original,
        source,
        date: day(400),
        size: zip().size,
        sha256: hex_sha256(zip()),
        cautions: [
          "Over a year from the target date.",
          "Taken after the front page was last seen as the group's.",
        ],
        passed_over: [
          manifest.Rejection {
            source: source.replace("20040523", "20030420"),
            date: day(1),
            reason: :error_page,
          },
        ],
      }

      expect written("index.html").contains("<a href=\"{source}\">2004-05-23</a>")
    },
  )
}

test "a file from between the group's last front page and the loss has a caution" {
  lost_on = each(-100, 100)
  history = [
    page("/", -300, "Moth <a href=news.html>"),
    page("/news.html", -101, "Cheap pills"),
    page("/", lost_on, filler(20)),
  ]
  with_archive(history, () => {
    expect rescue().exit_code == 0
    expect written_manifest().files.map(file => file.cautions)
      == [[], ["Taken after the front page was last seen as the group's."]]
  })
}

test "if the domain was never seen to be lost, that caution starts after the festival" {
  offset = each(-1, 0, 1)
  with_archive(
    [page("/", -300, "Moth <a href=news.html>"), page("/news.html", offset, "We won")],
    () => {
      expect rescue().exit_code == 0
      expect written_manifest().files[1].cautions.is_empty() == (offset <= 0)
    },
  )
}
