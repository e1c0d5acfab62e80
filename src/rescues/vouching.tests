// The --checksums file, by which a member vouches for releases.
import server/scenarios { Peers, checkpoint, read_file_bytes, write_file }
import ../fakes { Internet, Record, page }
import ../samples { hex_md5, hex_sha256, zip }
import ./command { Mirrored, manifest_of, rescue, with_archive }
import ./folder { saved_dust, written_file, written_manifest }
import ./sites { dust_page, front, two_dusts }

with scenarios
with Peers = Internet {}

test "a member can vouch for a file by its checksum" {
  with_archive([dust_page()], () => {
    expect rescue("--checksums sums", mirrored: two_dusts()).exit_code == 2
    write_file("sums", "{hex_sha256(zip())}  dust.zip\n")
    expect rescue("--checksums sums", mirrored: two_dusts()).exit_code == 0
      and saved_dust() == zip()
  })
}

test "if the site gives the same checksum, the evidence names the member's file" {
  line = "{hex_md5(zip())}  dust.zip\n"
  published = Record { url: "/dust.zip.md5", day: -9, body: concat([line]) }
  with_archive([front("<a href=dust.zip></a><a href=dust.zip.md5></a>"), published], () => {
    write_file("sums", line)
    expect manifest_of(rescue("--checksums sums", mirrored: [("dust.zip", zip())])).files.size == 3
    expect written_file("dust.zip").mirror?.evidence
      == "It has the MD5 that's given in the --checksums file."
  })
}

test "a line as sha256sum prints it may have folders and spaces in its name" {
  links = ["/files/e.zip", "/files/f.zip", "/c%20d.zip", "/party/g.zip", "/final/g.zip"]
  with_archive([page("/", 0, "Moth {links.map(link => "<a href={link}>").join("")}")], () => {
    var sums = "", mirrored = Mirrored()
    for path in ["downloads/e.zip", "./f.zip", "c d.zip", "downloads/g.zip"] {
      name = path.cut_last('/').1 else path
      mirrored.push((name, zip(name)))
      sums.add("{hex_sha256(zip(name))}  {path}\n")
    }

    write_file("sums", sums)
    expect rescue("--checksums sums", mirrored: mirrored).exit_code == 0
    rescued = written_manifest()
    expect rescued.files[1..].map(file => read_file_bytes("out/{file.path}") else [])
      == [zip("e.zip"), zip("f.zip"), zip("c d.zip")]
    expect rescued.gaps.map(gap => gap.url)
      == links[3..].map(link => "http://www.moth.example:80{link}")
  })
}

test "a size may come before the name, unless a release has both as its name" {
  has_rival = each(false, true)
  with_archive([dust_page(if has_rival { "<a href='/4120 dust.zip'>" } else { "" })], () => {
    write_file("sums", "{hex_sha256(zip())}  4120 dust.zip\n")
    rescued = manifest_of(rescue("--checksums sums", mirrored: [
      ("dust.zip", zip()),
      ("4120 dust.zip", zip()),
    ]))
    expect rescued.files[1..].map(file => file.path)
      == ["site/moth.example/{if has_rival { "4120_" } else { "" }}dust.zip"]
  })
}

table Folder | typed: Str    | is_own: Bool {
  bare       | ""            | false
  here       | "./"          | false
  download   | "my demos/"   | false
  absolute   | "/home/ann/"  | false
  above      | "../a.zip b/" | false
  windows    | `C:\demos\`   | false
  own        | "files/"      | true
  own_dotted | "./Files/"    | true
  own_rooted | "/files/"     | true
}

table Mark | typed: Str {
  space    | " "
  star     | "*"
  percent  | "%"
  hash     | "#"
  question | "?"
  colon    | ":"
  plus     | "+"
  quote    | "'"
  bracket  | "("
  umlaut   | "ä"
  letter   | "C"
}

test "whatever a file is called, its line vouches for it and for nothing else" (
  folder: Folder,
  marks: [Mark; 3],
  is_binary: Bool,
  size: u16?,
  has_namesake: Bool,
) {
  name = "a{marks.map(mark => mark.typed).join("")}d.zip"
  var links = "<a href=/files/{name.percent_encode()}><a href=/d.zip>"
  if has_namesake { links.add("<a href=/party/{name.percent_encode()}>") }

  with_archive([page("/", 0, "Moth {links}")], () => {
    // Two of these fit a checksum that's given for some other name.
    mirrored: Mirrored = [(name, zip("notes")), ("2003/{name}", zip()), ("d.zip", zip())]
    var gap: Text = if is_binary { " *" } else { "  " }
    if size is some(bytes) { gap.add("{bytes}".pad_end(6)) }

    write_file(
      "sums",
      """
        {hex_sha256(zip())}{gap}{folder.typed}{name}
        {hex_sha256(zip("notes"))}{gap}notes.txt
        """,
    )

    expect rescue("--checksums sums", mirrored: mirrored).exit_code == 0
    recovered = written_manifest().files[1..]
    expect recovered.size == if folder.is_own or not has_namesake { 1 } else { 0 }
    for file in recovered {
      expect file.url.contains("/files/") and read_file_bytes("out/{file.path}") == zip()
    }
  })
}

test "a name that begins with a number is read whole just when it's a reached release's" {
  (path, whole, rest): (Str, Str, Str) = each(
    ("64 kb.zip", "/files/64%20KB.zip", "/files/kb.zip"),
    ("64 64 kb.zip", "/64%2064%20kb.zip", "/64%20kb.zip"),
    ("2003 demos/kb.zip", "/2003%20demos/kb.zip", "/demos/kb.zip"),
  )
  (is_linked, is_captured) = (each(false, true), each(false, true))

  // The last is there so that a path's folders can't be ignored.
  var links = "<a href={rest}>"
  if is_linked { links.add("<a href={whole}>") }
  if path.has('/') { links.add("<a href=/party/kb.zip>") }

  var records: List<Record> = [page("/", 0, "Moth {links}")]
  if is_captured { records.push(Record { url: whole, day: 0, status: 404 }) }
  with_archive(records, () => {
    write_file("sums", "{hex_sha256(zip())}  {path}\n")
    mirrored: Mirrored = [("kb.zip", zip()), ("64 kb.zip", zip()), ("64 64 kb.zip", zip())]
    expect manifest_of(rescue("--checksums sums", mirrored: mirrored)).files[1..]
        .map(file => samples.at(file.url))
      == [samples.at(if is_linked { whole } else { rest })]
  })
}

test "a file that gives no release's checksum is refused first of all" {
  sum = "abb32701117d50a93f8ffb60e801097d8a18d0a75ba7f7a327d50103cb50278e"
  (sums, has_folder, complaint): (Text, Bool, Text) = each(
    ("{sum[..63]}  dust.zip\n", false, "checksum"),
    ("{sum}  -\n", true, "checksum"),
    ("{sum}  readme.txt\n", true, "checksum"),
    ("", true, "checksum"),
    ("{sum} *my demos/c d.zip\n\n{sum}  ./f.zip\n", true, "exists"),
    ("{sum}  4120 dust.zip\n", true, "exists"),
    ("{sum}  4120   my demos/c d.zip\n", true, "exists"),
    ("{sum}  4120 readme.txt\n", true, "checksum"),
    ("{sum}  4120\n", true, "checksum"),
    ("MD5 (dust.zip) = 63712a25d63eb8793112cc6dc2641526\n", true, "exists"),
  )
  with_archive([dust_page()], () => {
    write_file("sums", sums)
    if has_folder { write_file("out/keep.txt", "ours\n") }

    since = checkpoint()
    refused = rescue("--checksums sums", mirrored: two_dusts())
    expect refused.exit_code == 2 and refused.stdout == "" and refused.stderr.contains(complaint)
    expect since.outgoing_calls("").is_empty()
  })
}
