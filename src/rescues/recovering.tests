// Lost releases that a checksum or a capture finds on the mirror.
import server/scenarios { Peers, read_file_bytes, write_file }
import ../fakes { Internet, Record, page }
import ../samples { disk_image, hex_md5, hex_sha256, zip }
import ./command { Mirrored, manifest_of, mirror_url, rescue, with_archive }
import ./folder { namesake_caution, saved, saved_dust, written, written_file, written_manifest }
import ./sites { dust_page, for_sale, front, two_dusts, withheld_zip }

with scenarios
with Peers = Internet {}

test "each kind of clue picks the right one of two files with its name" {
  cut = Record { url: "/dust.zip", day: 0, body: copy zip()[..2000], full_size: zip().size }
  withheld = Record { url: "/dust.zip", day: 0, body: zip(), archive_status: 404 }
  md5 = hex_md5(zip())
  (records, evidence): (List<Record>, Str) = each(
    (
      [dust_page(), cut],
      "2,000 bytes of the cut-off capture of 2003-04-19. <strong>Only its start",
    ),
    ([dust_page(), withheld], "the SHA-1 that the archive lists"),
    ([dust_page("MD5: {md5}")], "It has the MD5"),
  )
  with_archive(records, () => {
    expect rescue(mirrored: two_dusts()).stdout.ends_with("2 files saved, and 0 gaps.\n")
    expect saved_dust() == zip() and saved("index.html").contains("<a href=dust.zip>")
    expect written_manifest().files[1].source == mirror_url("2003/DUST.ZIP")
    expect written("index.html").contains(evidence)
  })
}

fn two_withheld_versions() -> List<Record> {
  [
    page("/", -9, "Moth <a href=dust.zip>"),
    withheld_zip("/dust.zip", -10, "party"),
    withheld_zip("/dust.zip", 927),
  ]
}

test "the mirror's folder names don't decide which version is saved" {
  folder = each("final", "z")
  with_archive(two_withheld_versions(), () => {
    rescued = manifest_of(rescue(mirrored: [
      ("party/dust.zip", zip("party")),
      ("{folder}/dust.zip", zip()),
    ]))
    expect saved_dust() == zip("party") and rescued.files[1].cautions.is_empty()
  })
}

test "a mirror file that fits only a late capture has that capture's cautions" {
  with_archive(two_withheld_versions(), () => {
    expect manifest_of(rescue(mirrored: [("final/dust.zip", zip())])).files[1].cautions == [
      "Over a year from the target date.",
      "Taken after the front page was last seen as the group's.",
    ]
    expect saved_dust() == zip()
  })
}

test "a release has the same cautions whether a capture gave its bytes or only its SHA-1" {
  offset = each(-366, -365, 0, 1, 365, 366)
  host = each("http://www.moth.example:80", "http://ftp.party.example")
  records = [
    page("/", -9, "Moth <a href={host}/ash.zip><a href={host}/dust.zip>"),
    Record { url: "{host}/ash.zip", day: offset, body: zip("ash") },
    withheld_zip("{host}/dust.zip", offset),
  ]
  with_archive(records, () => {
    files = manifest_of(rescue(mirrored: [("dust.zip", zip())])).files
    expect files[2].cautions == files[1].cautions
  })
}

test "a checksum that may be an unlinked release's fills the gap, with a caution" {
  (name, is_captured, has_caution) =
    each(("dust.zip", true, true), ("/final/dust.zip", true, false), ("dust.zip", false, false))
  var records: List<Record> = [
    page("/", -9, "Moth <a href=final/dust.zip><a href=md5.txt>"),
    Record { url: "/md5.txt", day: 0, body: concat(["{hex_md5(zip("party"))}  {name}\n"]) },
  ]
  if is_captured {
    records.push(Record { url: "/party/dust.zip", day: 0, body: zip("party") })
  }

  with_archive(records, () => {
    file = manifest_of(rescue(mirrored: [("dust.zip", zip("party"))])).files[1]
    caution = namesake_caution("/party/dust.zip")
    expect read_file_bytes("out/site/moth.example/final/dust.zip") == zip("party")
    expect file.cautions == if has_caution { [caution] } else { [] }
    expect written("index.html").contains(caution) == has_caution
  })
}

test "a checksum for another letter case fills the gap, with a caution" {
  links = "<a href=Dust.zip>Dust</a> {hex_md5(zip())}<br><a href=dust.zip>Dust</a>"
  with_archive([page("/", -9, "Moth {links}")], () => {
    expect manifest_of(rescue(mirrored: [("dust.zip", zip())])).files[1..]
        .map(file => file.cautions)
      == [[], [namesake_caution("/Dust.zip")]]
  })
}

// How the checksum of /Final/Dust.zip is given, on the front page or in --checksums. # is the MD5.
table Voucher | on_page: Str                           | in_file: Str         | is_exact: Bool | is_by_name: Bool {
  name        | "# Dust.zip"                           | ""                   | false          | true
  path        | "# Final/Dust.zip"                     | ""                   | true           | false
  lower_path  | "# final/dust.zip"                     | ""                   | false          | false
  link        | "<a href=Final/Dust.zip>Dust</a><br>#" | ""                   | true           | false
  both_cases  | "# Final/Dust.zip final/dust.zip"      | ""                   | false          | false
  twice       | "# final/dust.zip<br># Final/Dust.zip" | ""                   | true           | false
  wrong_sum   | "# final/dust.zip<br>? Final/Dust.zip" | ""                   | false          | false
  own_name    | ""                                     | "#  Dust.zip"        | false          | true
  own_path    | ""                                     | "#  Final/Dust.zip"  | true           | false
  own_lower   | ""                                     | "#  final/dust.zip"  | false          | false
  own_folder  | ""                                     | "#  demos/Dust.zip"  | false          | true
  own_remark  | ""                                     | "Final/Dust.zip = #" | true           | false
}

// What's known of /party/DUST.zip.
table Rival | status: Int | offset: Int | is_linked: Bool | counts: Bool {
  sound     | 200         | 0           | false           | true
  partial   | 206         | 0           | false           | true
  moved     | 302         | 0           | false           | true
  error     | 404         | 0           | false           | false
  theirs    | 200         | 20          | false           | false
  linked    | 404         | 0           | true            | true
}

test "however a checksum is given, there's a caution just when it may be a namesake's" {
  (voucher, rival) = (each(Voucher.all), each(Rival.all))
  rival_link = if rival.is_linked { "<p><a href=party/DUST.zip>" } else { "" }
  line = voucher.on_page.replace("#", hex_md5(zip())).replace("?", hex_md5(zip("party")))
  records = [
    page("/", -9, "Moth <a href=Final/Dust.zip>{rival_link}<p>Checksums<p>{line}"),
    page("/", 10, for_sale),
    Record { url: "/party/DUST.zip", day: rival.offset, status: rival.status },
  ]
  with_archive(records, () => {
    write_file("sums", voucher.in_file.replace("#", hex_md5(zip())))
    options = if voucher.in_file.is_empty() { "" } else { "--checksums sums" }
    cautions = manifest_of(rescue(options, mirrored: [("dust.zip", zip())])).files[1..]
      .map(file => file.cautions)
    if voucher.is_by_name and rival.is_linked {
      expect cautions.is_empty()
    } else if rival.counts and not voucher.is_exact {
      expect cautions == [[namesake_caution("/party/DUST.zip")]]
    } else {
      expect cautions == [[]]
    }
  })
}

test "a capture only clears a file of being a namesake if it's of the exact address" {
  host = each("http://www.moth.example:80", "http://ftp.party.example")
  (captured, is_cut, has_checksum) =
    (each("/dust.zip", "/DUST.zip"), each(false, true), each(false, true))
  url = "{host}{captured}"
  records = [
    page(
      "/",
      0,
      "Moth <a href={host}/dust.zip><p>{if has_checksum { "dust.zip {hex_md5(zip())}" } else { "" }}",
    ),
    if is_cut {
      Record { url, day: 0, body: copy zip()[..2000], full_size: zip().size }
    } else {
      withheld_zip(url, 0)
    },
    // A capture in another letter case is a namesake by itself.
    Record { url: if captured == "/dust.zip" { "/party/dust.zip" } else { "/ash.zip" }, day: 0 },
  ]

  // The start of a file isn't enough to tell which release a bare name meant.
  is_cleared = captured == "/dust.zip" and not (is_cut and has_checksum)
  with_archive(records, () => {
    cautions = manifest_of(rescue(mirrored: [("dust.zip", zip())])).files[1].cautions
    expect cautions.any(caution => caution.contains("the same name")) == not is_cleared
  })
}

// Rescues a front page with this table, in which A and B stand for the MD5s of two versions.
fn with_table(rows: Str, story: fn()) {
  (party, final) = (zip("party"), zip())
  markup = rows.replace("A", hex_md5(party)).replace("B", hex_md5(final))
  with_archive([front("<table>{markup}</table>")], () => {
    _ = manifest_of(rescue(mirrored: [("party/dust.zip", party), ("final/dust.zip", final)]))
    story()
  })
}

test "releases side by side in a table each get their own checksum" {
  row = "<tr><td><a href=party/dust.zip>party</a><br>MD5: A<td><a href=final/dust.zip>final</a><br>MD5: B"
  with_table(row, () => {
    expect written_file("final/dust.zip").source == mirror_url("final/dust.zip")
    expect written_file("party/dust.zip").source == mirror_url("party/dust.zip")
  })
}

test "checksums in the row below two releases are for neither" {
  links = "<tr><td><a href=party/dust.zip>party</a><td><a href=final/dust.zip>final</a>"
  with_table("{links}<tr><td>MD5: A<td>MD5: B", () => { expect written_manifest().gaps.size == 2 })
}

test "a row that links to one release twice is still read as one line" {
  with_table("<tr><td><a href=dust.zip>Dust</a><td><a href=dust.zip>get</a><td>MD5: A", () => {
    expect saved_dust() == zip("party")
  })
}

test "a name alone leaves a gap, which shows what the mirror has" {
  with_archive([dust_page()], () => {
    expect rescue(mirrored: two_dusts()).stdout.ends_with("1 file saved, and 1 gap.\n")
    expect saved_dust() is none
    expect written("gaps/1.html").contains(hex_sha256(zip()))
    expect written("manifest.json").contains(`"namesakes": [`)
  })
}

test "another group's disk isn't taken for ours because both begin blank" {
  ours = disk_image(174_848, 91_536, "MOTH")
  cut = Record { url: "/dust.d64", day: 0, body: copy ours[..65_536], full_size: ours.size }
  with_archive([page("/", 0, "Moth <a href=dust.d64>"), cut], () => {
    mirrored: Mirrored = [("dust.d64", disk_image(174_848, 91_536, "WASP"))]
    expect rescue(mirrored: mirrored).stdout.ends_with("1 file saved, and 1 gap.\n")
  })
}

test "wherever a disk image is cut, only our own is taken, and it is once its directory survives" {
  (name, size, title_at): (Str, Size, Size) =
    each(("a.d64", 174_848, 91_536), ("A.ADF", 901_120, 450_993), ("a.iso", 65_536, 32_808))
  cut_at = each(1024, title_at / 2, title_at, title_at + 1024)

  ours = disk_image(size, title_at, "MOTH")
  cut = Record { url: "/{name}", day: 0, body: copy ours[..cut_at], full_size: size }
  with_archive([page("/", 0, "Moth <a href={name}>"), cut], () => {
    mirrored: Mirrored = [(name, disk_image(size, title_at, "WASP")), ("moth/{name}", ours)]
    expect rescue(mirrored: mirrored).exit_code == 0
    expected: List<Text> = if cut_at > title_at { [hex_sha256(ours)] } else { [] }
    expect written_manifest().files[1..].map(file => file.sha256) == expected
  })
}

test "a later owner's capture vouches for nothing" {
  theirs = Record { url: "/dust.zip", day: 9, body: zip(), archive_status: 404 }
  with_archive([dust_page(), page("/", 5, for_sale), theirs], () => {
    expect rescue(mirrored: two_dusts()).exit_code == 0 and saved_dust() is none
  })
}

test "an error page or half a file isn't taken from the mirror, even with the listed SHA-1" {
  body = each(page("/", 0, "<h1>Not Found</h1>").body, copy zip()[..2000])
  with_archive(
    [dust_page(), Record { url: "/dust.zip", day: 0, body, archive_status: 404 }],
    () => {
      expect rescue(mirrored: [("dust.zip", body)]).exit_code == 0 and saved_dust() is none
      expect written_manifest().gaps[0].refused_files.size == 1
    },
  )
}
