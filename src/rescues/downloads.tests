// Downloads that aren't the file itself: pictures, halves and compressed transfers.
import gzip
import server/scenarios { Peers, read_file_bytes }
import ../fakes { Internet, Record, page }
import ../samples { Packed, day, described, dot_gif, hex_md5, packed, zip, zip_of }
import ./command { identify_from, rescue, with_archive }
import ./folder { reasons, saved, saved_dust, written_file, written_manifest }
import ./sites { compressed, filler, front, scene_download }

with scenarios
with Peers = Internet {}

// ## Pictures and halves in a release's place

fn no_hotlinking() -> Record { Record { url: "/dust.zip", day: 0, body: dot_gif } }

test "a picture at a release's address gives way to the release" {
  real = Record { url: "/dust.zip", day: -18, body: zip() }
  with_archive([front("<a href=dust.zip>"), no_hotlinking(), real], () => {
    expect rescue().exit_code == 0
    expect reasons(written_file("dust.zip").passed_over) == [:error_page] and saved_dust() == zip()
  })
}

test "if the picture is the only capture, the release is a gap that --identify fills" {
  with_archive([front("<a href=dust.zip>"), no_hotlinking()], () => {
    if each(false, true) {
      expect identify_from([("dust.zip", described())], 1).gaps.is_empty()
      expect saved_dust() == described()
    } else {
      expect rescue().stdout.ends_with("1 file saved, and 1 gap.\n")
    }
  })
}

const dot_png: [u8] = embed "../golden/dot.png"
const thumbnail: [u8] = embed "../golden/thumbnail.jpg"

test "no picture is saved as a release, however it was sent and whatever vouches for it" {
  body = each(dot_gif, dot_png, thumbnail, dot_png[..40])
  (url, name) = each(
    ("/dust.exe", "dust.exe"),
    ("/DUST.TGZ", "dust.tgz"),
    ("http://ftp.scene.example/dust.avi", "dust.avi"),
    (scene_download, "lamp.zip"),
  )

  picture = Record { url, day: 0, body }
  sent = each(picture, Record { ..picture, content_type: "application/zip" }, compressed(picture))
  with_archive([front("<a href={url}>Get it</a> {hex_md5(body)}"), sent], () => {
    rescued = identify_from([(name, body)], 0)
    expect rescued.files.size == 1
    expect reasons(rescued.gaps[0].passed_over) == [:error_page]
  })
}

test "half of a RAR 5, a marked ZIP or a ZIP's comment gives way, though no size was stated" {
  demo = Packed { ..packed("dust.exe", "demo".repeat(2200)), method: 0 }
  commented = zip_of([demo], zip_of([demo]).size + 100)
  (name, whole, kept) = each(
    ("a.rar", samples.rar_of([demo.contents]), 4000),
    ("b.zip", concat(["PK00", zip_of([demo])]), 4000),
    ("c.zip", commented, commented.size - 10),
  )

  body = whole + List.filled(each(0, 50), u8(0))
  records = [
    front("<a href={name}>"),
    Record { url: "/{name}", day: -18, body },
    Record { url: "/{name}", day: 0, body: whole[..kept] },
  ]
  with_archive(records, () => {
    expect rescue().exit_code == 0
    expect reasons(written_file(name).passed_over) == [:cut_off]
    expect read_file_bytes("out/site/moth.example/{name}") == body
  })
}

// ## Compressed captures

test "a compressed error page, or half of a compressed page, gives way" {
  whole = compressed(page("/a.html", 0, "April"))
  closest = each(compressed(page("/a.html", 0, "<h1>Not Found</h1>"), "x-gzip"), Record {
    ..whole,
    body: copy whole.body[..20],
  })

  with_archive(
    [page("/", 0, "Moth <a href=a.html>"), closest, page("/a.html", -108, "January")],
    () => {
      expect rescue().exit_code == 0
      expect written_manifest().files[1].date == day(-108)
    },
  )
}

test "a release that's a gzip stays one, though it was served as compressed" {
  name = each("dust.tar.gz", "DUST.TGZ")
  release = compressed(Record { url: "/{name}", day: 0, body: concat(["dust", [0; 508]]) })
  with_archive([page("/", 0, "Moth <a href={name}>"), each(release, compressed(release))], () => {
    expect rescue().exit_code == 0
    expect read_file_bytes("out/site/moth.example/{name}") == release.body
  })
}

test "a compressed error page isn't taken for a release that's a gzip" {
  body = concat([each("<p>Sorry{filler(200)}", "Quota exceeded")])
  stand_in = compressed(Record { url: "/dust.tgz", day: 0, body })
  with_archive([page("/", 0, "Moth <a href=dust.tgz>"), stand_in], () => {
    expect rescue().stdout.ends_with("1 file saved, and 1 gap.\n")
  })
}

table Compression | encoding: Str | format: gzip.Format {
  usual           | "gzip"        | :gzip
  early           | "x-gzip"      | :gzip
  capitals        | "GZIP"        | :gzip
  deflate         | "deflate"     | :zlib
  bare            | "Deflate"     | :raw
  unknown         | "br"          | :raw
}

test "however a page was compressed, it's saved as it was written or is passed over" (
  method: Compression,
  cut_at: u8?,
  is_error: Bool,
) {
  plain = page("/a.html", 0, if is_error { "<h1>Not Found</h1>" } else { "April" })
  var closest = compressed(plain, method.encoding, method.format)
  if cut_at is some(size) { closest.body.truncate(Int(size) % closest.body.size) }

  fallback = page("/a.html", -108, "January")
  is_sound = cut_at is none and not is_error and method != :unknown
  with_archive([page("/", 0, "Moth <a href=a.html>"), closest, fallback], () => {
    expect rescue().exit_code == 0
    expect read_file_bytes("out/site/moth.example/a.html")
      == if is_sound { plain.body } else { fallback.body }
  })
}

test "a page that only claims to be compressed is saved as it is" {
  with_archive([Record { ..page("/", 0, "Moth"), encoding: each("gzip", "UTF-8") }], () => {
    expect rescue().exit_code == 0 and saved("index.html").contains("Moth")
  })
}
