// What --skip leaves out.
import server/scenarios { Peers, checkpoint, read_file, read_file_bytes, write_file }
import ../fakes { Internet, Record, page }
import ../ledger
import ../samples { day, described, dot_gif, hex_md5, zip }
import ./command { identify_from, manifest_of, rescue, with_archive }
import ./folder {
  expect_no_dead_links, front_links, links_in, namesake_caution, saved, saved_dust, written,
  written_gaps, written_manifest,
}
import ./sites { filler, for_sale, front, lamp, moved, own_script }

with scenarios
with Peers = Internet {}

fn linking_to(links: [Str]) -> Text { links.map(url => "<p><a href='{url}'></a>").join("") }

fn sound_pages(links: [Str]) -> List<Record> { links.map(url => page(url, -9, "Hello")) }

fn site_with_forum() -> List<Record> {
  links = ["/news.html", "/forums.html", "/forum/", "/forum/t.php?id=1", "/Forum/old.html"]
  smile = Record { url: "/forum/smile.gif", day: -9, body: dot_gif }
  sound_pages(links) + [smile, front("{linking_to(links)}<img src=/forum/smile.gif>")]
}

test "a skipped address is a labeled gap, and none of its captures is asked for" {
  with_archive(site_with_forum() + [Record { url: "/forum/", day: 0, status: 404 }], () => {
    since = checkpoint()
    expect rescue("--skip /forum/").stdout.ends_with("\n3 files saved, and 4 gaps.\n")
    calls = since.outgoing_calls("GET")
    expect calls.any(call => call.contains("/forums.html"))
    expect not calls.any(call => call.contains("/forum/") or call.contains("/Forum/"))

    for gap in written_manifest().gaps {
      expect gap.reason == :skipped and gap.passed_over.is_empty()
      expect written(gap.path).contains("It was left out with --skip.")
    }

    expect written("manifest.json").count(`"reason": "skipped"`) == 4
    var visited = Set<Text>()
    expect_no_dead_links("site/moth.example/index.html", edit visited)
  })
}

test "a skipped path may end in the middle of a name" {
  with_archive(site_with_forum(), () => {
    expect rescue("--skip /forum").stdout.ends_with("\n2 files saved, and 5 gaps.\n")
  })
}

test "a path that matches nothing changes nothing" {
  with_archive(site_with_forum(), () => {
    plain = rescue(out: "plain")
    expect plain.stdout.ends_with("\n7 files saved, and 0 gaps.\n")
    expect rescue("--skip /wiki/") == plain
    for path in written_manifest().files.map(file => file.path) + ["index.html", "manifest.json"] {
      expect read_file_bytes("out/{path}") == read_file_bytes("plain/{path}")
    }
  })
}

test "several paths may be skipped, with queries and spaces" {
  links = [
    "/index.php?page=news",
    "/index.php?page=guestbook",
    "/index.php?page=guestbook&start=20",
    "/old%20board/a.html",
  ]
  with_archive(sound_pages(links) + [front(linking_to(links))], () => {
    expect rescue(`--skip "/index.php?page=guestbook" --skip "/old board/"`).exit_code == 0
    expect saved("index_page_news.php.html").contains("Hello")
    expect written_gaps() == links[1..].map(url => (Text(url), ledger.Gap.skipped))
  })
}

test "a path is skipped on the site's subdomains, and not on other sites" {
  links = ["http://old.moth.example/forum/", "http://friend.example/forum/"]
  with_archive(sound_pages(links) + [front(linking_to(links))], () => {
    expect rescue("--skip /forum/").exit_code == 0
    expect written_manifest().gaps.map(gap => gap.reason) == [:skipped, :off_site]
  })
}

test "a skipped page's links aren't followed, and --unlinked adds no skipped address" {
  (option, count) = each(("", "1 file"), ("--unlinked", "2 files"))
  links = ["/forum/t.php?id=1", "/rules.html"]
  forum = page("/forum/", -9, linking_to(links))
  with_archive(sound_pages(links) + [forum, front("<a href=/forum/>")], () => {
    expect rescue("--skip /forum/ {option}").stdout.ends_with("\n{count} saved, and 1 gap.\n")
    expect written_gaps() == [("/forum/", :skipped)]
    expect (read_file("out/site/moth.example/rules.html") is none) == option.is_empty()
  })
}

test "an unlinked page's link to a skipped address leads to a gap" {
  rules = page("/rules.html", -9, "<a href=/forum/>")
  with_archive(sound_pages(["/forum/"]) + [rules, front("")], () => {
    expect rescue("--skip /forum/ --unlinked").exit_code == 0
    expect written_gaps() == [("/forum/", :skipped)]
    expect links_in("site/moth.example/rules.html") == [written_manifest().gaps[0].path]
  })
}

test "a redirect to a skipped page gives way to the page that was there before" {
  talk = [moved("/talk.html", 0, "/forum/"), page("/talk.html", -108, "Talk to us")]
  with_archive(sound_pages(["/forum/"]) + talk + [front("<a href=/talk.html>")], () => {
    expect rescue("--skip /forum/").exit_code == 0
    expect saved("talk.html").contains("Talk to us") and written_gaps() == [("/forum/", :skipped)]
    expect written_manifest().files[1].passed_over.map(other => (other.date, other.reason))
      == [(day(0), :dead_redirect)]
  })
}

test "a wrong --skip is refused before a folder that's there" {
  (site, options, message) = each(
    ("moth.example", "--skip forum/", "--skip"),
    ("moth.example", "--skip ''", "--skip"),
    ("moth.example", "--skip /forum/ --skip /", "--skip"),
    ("moth.example", "--skip /index.html", "--skip"),
    ("moth.example", "--skip /forum/ --skip '/index.php?page=guestbook'", "exists"),
    ("moth.example/main.php", "--skip /MAIN", "--skip"),
    ("uni.example/~moth/", "--skip /%7Emoth/", "--skip"),
    ("uni.example/~moth", "--skip /~moth/", "--skip"),
    ("uni.example/~moth/", "--skip /~moth/forum/", "exists"),
    ("moth.example/prods/dust.html", "--skip /prods/index.html", "--skip"),
    ("moth.example/forum/index.html", "--skip /forum/index", "exists"),
    ("moth.example/index.php", "--skip '/index.php?'", "exists"),
    ("'moth.example/index.php?page=news'", "--skip '/index.php?'", "--skip"),
  )
  with_archive([], () => {
    if message == "exists" or each(false, true) { write_file("out/keep.txt", "ours\n") }
    refused = rescue(options, site)
    expect refused.exit_code == 2 and refused.stdout == "" and refused.stderr.contains(message)
  })
}

test "a skipped release isn't looked for on the mirror, though one on another site is" {
  option = each("", "--identify")
  (dust, other) = (described(), described("Lamp by Moth"))
  links = """
    <p><a href=/big/dust.zip></a> {each(hex_md5(dust), "")}
    <p><a href=ftp://ftp.scene.example/big/lamp.zip></a> {hex_md5(other)}
    """
  with_archive([front(links)], () => {
    since = checkpoint()
    rescued = manifest_of(rescue("--skip /big/ {option}", mirrored: [
      ("dust.zip", dust),
      ("lamp.zip", other),
    ]))
    expect read_file_bytes("out/site/ftp.scene.example/big/lamp.zip") == other
    expect rescued.files.size == 2 and written_gaps() == [("/big/dust.zip", :skipped)]
    expect not since.outgoing_calls("GET").any(call => call.contains("dust.zip"))
  })
}

test "nor is a skipped script's release" {
  with_archive([front("<a href={own_script}></a> {each(hex_md5(described()), "")}")], () => {
    since = checkpoint()
    _ = identify_from(lamp(), count: 0, "--skip /dl.php")
    expect written_gaps() == [(own_script, :skipped)]
    expect not since.outgoing_calls("GET").any(call => call.contains("lamp.zip"))
  })
}

test "a script that redirects to a skipped release leads to its gap" {
  script = each(own_script, "http://scene.example/get.php?file=lamp.zip")
  redirect = moved(script, 0, "http://moth.example/big/lamp.zip")
  with_archive([front("<a href={script}></a> {hex_md5(described())}"), redirect], () => {
    rescued = identify_from(lamp(), count: 0, "--skip /big/")
    expect written_gaps() == [("/big/lamp.zip", :skipped)]
    expect front_links() == [rescued.gaps[0].path]
  })
}

test "a skipped release's checksum doesn't pass for its namesake's" {
  is_linked = each(false, true)
  links = "<p>dust.zip {hex_md5(zip())}<p><a href=/dust.zip></a>"
  home = front("{links}{if is_linked { "<a href=/big/dust.zip>" } else { "" }}")
  options = "--skip /big/ {each("", "--unlinked")}"
  with_archive([home, Record { url: "/big/dust.zip", day: 0, body: zip() }], () => {
    rescued = manifest_of(rescue(options, mirrored: [("dust.zip", zip())]))
    if is_linked {
      expect saved_dust() is none
    } else {
      expect rescued.files[1].cautions == [namesake_caution("/big/dust.zip")]
    }
  })
}

test "the label in a skipped picture's place says why it's missing" {
  with_archive([front("<img src=/forum/smile.gif><img src=/logo.gif>")], () => {
    expect rescue("--skip /forum/").exit_code == 0
    expect written("gaps/1.svg").contains("It was left out with --skip.")
    expect written("gaps/1.svg").contains("smile.gif")
    expect not written("gaps/2.svg").contains("--skip")
  })
}

test "a later owner is noticed, even if its front page led to a skipped one" {
  theirs = [moved("/", 20, "/forum/"), page("/forum/", 20, each(filler(20), for_sale))]
  news = [page("/news.html", -300, "We won"), page("/news.html", 21, "Cheap pills")]
  forum = [page("/forum/", -1, "Spam"), page("/forum/", 0, "More spam")]
  with_archive([front("<a href=/news.html><a href=/forum/>")] + forum[..] + theirs + news, () => {
    since = checkpoint()
    expect rescue("--skip /forum/").stdout.starts_with("Captures from 2003-05-09 on")
    expect saved("news.html").contains("We won") and written_gaps() == [("/forum/", :skipped)]

    // Day 0's capture is the nearest for a part of the time that the front page led there.
    expect since.outgoing_calls("GET").count(call => call.contains("/forum/")) == 2
    expect since.outgoing_calls("GET /web/20030418120000id_").is_empty()
  })
}

test "a skipped page that the front page led to isn't saved, nor read if the years are given" {
  options = each("", "--owned-from 2001-01-01 --owned-until 2005-01-01")
  with_archive([front(""), moved("/", 0, "/forum/"), page("/forum/", 0, "Moth")], () => {
    since = checkpoint()
    expect rescue("--skip /forum/ {options}").stdout.ends_with("\n1 file saved, and 1 gap.\n")
    expect written_manifest().files[0].date == day(-9)
    expect since.outgoing_calls("GET").any(call => call.contains("/forum/")) == options.is_empty()
  })
}
