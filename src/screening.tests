import ./samples { Packed, at, packed, rar_of, zip, zip_of }

fn served_as_html(path: Str, body: Str) -> Flaw? {
  flaw_in(at(path), Download { body: copy body.bytes, content_type: "text/html" })
}

test served_as_html {
  "/", "<html><body>Moth</body></html>"         => none
  "/", "<html><body>Nobody closed these tags\n" => none
  "/", "<html><body>We won the comp"            => :cut_off
  "/", "<p>Get it <a href=\"du"                 => :cut_off
  "/", ""                                       => :cut_off
  "/", "<title>404 Not Found</title>"           => :error_page
  "/", "<h1>This domain is for sale</h1>"       => :parked
  "/", "<frameset><frame src='http://www.sedoparking.com/moth'></frameset>" => :parked
  "/", "<a href='http://jordan.com/'>A friend</a>" => none
  "/dust.zip", "<html>Welcome to Moth</html>"   => :error_page
  "/logo.gif", "No hotlinking"                  => :error_page
  "/a.css", "<html>Welcome to Moth</html>"      => :error_page
  "/a.css", `p { color: red }`                  => none
  "/a.js", "alert('fatal error: no WebGL')"     => none
  "/dust.nfo", "<<< MOTH presents <<<"          => none
  "/dust.nfo", "File not found."                => :error_page
}

test "a stand-in isn't taken for a script, a style sheet or a release" {
  filler = "<p>word".repeat(80) + " word".repeat(80)
  (path, body, flaw): (Str, Text, Flaw) = each(
    ("/a.js", "<center><h1>404 Not Found</h1></center>", :error_page),
    ("/a.css", "<!-- lander --><html><title>Buy this domain</title>{filler}</html>", :parked),
    (
      "/a.txt",
      "<?xml version='1.0'?><html><title>Object not found!</title>{filler}</html>",
      :error_page,
    ),
    ("/dust.zip", "Zu viele Downloads, bitte später", :error_page),
  )
  expect flaw_in(at(path), Download { body: body.into_bytes() }) == flaw
}

fn utf16(text: Str, is_big_endian: Bool) -> List<u8> {
  "\u{feff}{text}".char_list().flat_map(c => {
    unit = u16(Int(c))
    if is_big_endian { copy unit.be_bytes()[..] } else { copy unit.le_bytes()[..] }
  })
}

test "what's a stand-in as a page is one at any address, however it begins or is served" {
  markup = each("", "<!-- a -->\n", "<?xml version='1.0'?>", "\u{feff} ")
    + each("<html>", "<!DOCTYPE html>", "<center>", "<br />")
    + each(
      "<h1>Not Found</h1>{" word".repeat(80)}",
      "<h2>Buy this domain</h2>{" word".repeat(80)}",
      "<b>Warning</b>: no such file on line <b>3</b>",
    )

  download = Download {
    body: each(copy markup.bytes, utf16(markup, true), utf16(markup, false)),
    content_type: each("text/html", "text/css", ""),
  }

  path = each("/", "/a.php", "/a.js", "/a.css", "/a.nfo", "/a.gif", "/a.zip")
  expect flaw_in(at(path), download) is some(:parked | :error_page)
}

test "the group's own files may begin like markup, or have no control bytes" {
  (path, body, kind): (Str, List<u8>, Kind) = each(
    ("/a.js", concat(["<!--\nalert('fatal error: no Flash')\n//-->"]), :text),
    ("/a.css", concat(["<style>p \{ color: red }</style>"]), :style_sheet),
    ("/news.txt", concat(["<p>We won"]), :text),
    ("/news.xml", concat(["<?xml version='1.0'?><headlines>We won</headlines>"]), :text),
    ("/tiny.com", concat([[0xb0, 0xdb, 0xcd, 0x29, 0xcd, 0x20]]), :text),
  )
  expect kind_of(at(path), Download { body }) == kind
    and flaw_in(at(path), Download { body }) is none
}

test "a feed's titles may be anything" {
  body = copy "<rss><item><title>Forbidden</title>{" word".repeat(80)}</item></rss>".bytes
  expect flaw_in(at("/news.xml"), Download { body, content_type: "text/xml" }) is none
}

test "the size that the site gave settles whether a page is whole" {
  body = copy "<html>Bye".bytes
  expect flaw_in(at("/"), Download { body, full_size: 9 }) is none
  expect flaw_in(at("/"), Download { body, full_size: 10 }) == :cut_off
}

test "an empty file is whole only if it's a text that the site said was empty" {
  expect flaw_in(at("/a.css"), Download { body: [], full_size: 0 }) is none
  expect flaw_in(at("/a.css"), Download { body: [] }) == :cut_off
  expect flaw_in(at(each("/", "/dust.zip")), Download { body: [], full_size: 0 }) == :cut_off
}

test "half a zip is cut off, even if that's the size that was given" {
  expect flaw_in(at("/dust.zip"), Download { body: zip(), content_type: "text/html" }) is none
  expect flaw_in(at("/get.php"), Download { body: copy zip()[..2000], full_size: 2000 }) == :cut_off
}

const wide_zip: [u8] = embed "golden/wide.zip"

// What an archive holds, or has after its end. Another archive's end mustn't be taken for its own.
type Stuffing = bytes(List<u8>) | zeros(u8) | zip | zip64 | rar

fn Stuffing.contents(self) -> List<u8> {
  match self {
    :bytes(drawn) => drawn
    :zeros(count) => List.filled(count, u8(0))
    :zip => zip_of([packed("a")])
    :zip64 => wide_zip
    :rar => rar_of([[1]])
  }
}

test "a ZIP or a RAR 5 passes just if it reaches the end of its closing record" (
  held: [Stuffing; 2],
  comment_size: u8,
  junk: Stuffing,
) {
  contents = held.map(stuffing => stuffing.contents())
  files = contents.map(bytes => Packed { ..packed("a", bytes), method: 0 })
  commented = zip_of(files, zip_of(files).size + comment_size)
  whole = each(
    rar_of(contents),
    zip_of(files, marker: "PK00"),
    concat([each("", "PK00"), each(commented, wide_zip)]),
  )

  release = at("/dust.zip")
  expect flaw_in(release, Download { body: whole }) is none
  expect flaw_in(release, Download { body: whole + junk.contents() }) is none
  for size in 0..whole.size {
    // The first few bytes alone look like a message.
    flaw = flaw_in(release, Download { body: whole[..size] })
    expect flaw == :cut_off or (size < 6 and flaw == :error_page)
  }
}

expect flaw_in(at("/dust.zip"), Download { body: copy "Quota exceeded".bytes }) == :error_page
expect Download { body: [], content_type: `text/html; charset="koi8-r"; a=b` }.charset() == "koi8-r"
