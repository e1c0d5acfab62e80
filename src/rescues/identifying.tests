// Releases that never had a checksum, which --identify finds by a sign.
import server/scenarios { Peers, checkpoint, write_file }
import ../fakes { Internet, Record, page }
import ../samples { Packed, day, described, hex_md5, hex_sha256, packed, zip, zip_of }
import ./command { Mirrored, identify_from, manifest_of, mirror_url, rescue, with_archive }
import ./folder { namesake_caution, saved, saved_dust, unconfirmed, written }
import ./sites { filler, front, moved, withheld_zip }

with scenarios
with Peers = Internet {}

test "--identify needs a mirror, which is checked before a folder that's there" {
  (options, checksums, message) = each(
    ("", "", "--mirror"),
    ("--mirror ftp://mirror.example/pub/", "", "--mirror"),
    ("--mirror https://mirror.example/pub/", "", "exists"),
    ("--mirror https://mirror.example/pub/", "{hex_sha256(zip())}  lamp.zip\n", "exists"),
    ("--mirror https://mirror.example/pub/", "dust.zip 4,241 bytes\n", "checksum"),
  )
  with_archive([], () => {
    if message != "--mirror" or each(false, true) { write_file("out/keep.txt", "ours\n") }
    write_file("sums", checksums)
    refused =
      rescue("--identify {options} {if checksums.is_empty() { "" } else { "--checksums sums" }}")
    expect refused.exit_code == 2 and refused.stdout == "" and refused.stderr.contains(message)
  })
}

fn by_mothership(nfo: Str = "readme.nfo") -> List<u8> {
  zip_of([packed("file_id.diz", "Dust by Mothership"), packed(nfo, "greets to Moth")])
}

test "a ZIP that names the group is identified, but only on request" {
  ours = zip_of([packed("Dust/FILE_ID.DIZ", [0xdb, 0x4d, 0x4f, 0x54, 0x48, 0xdb])])
  mirrored: Mirrored = [("a/dust.zip", by_mothership()), ("b/dust.zip", ours)]
  with_archive([front("<a href=/dust.zip>")], () => {
    if each(false, true) {
      expect manifest_of(rescue(mirrored: mirrored)).gaps.size == 1
      expect not written("manifest.json").contains("sign")
      return
    }

    since = checkpoint()
    file = identify_from(mirrored, count: 1).files[1]
    expect saved_dust() == ours and saved("index.html").contains("<a href=dust.zip>")
    expect file.source == mirror_url("b/dust.zip") and file.cautions == [unconfirmed]
    expect Clock.now() - 10s <= file.date <= Clock.now()
    expect file.mirror?.modified == day(fakes.mirrored_on)

    evidence = "It names the group in Dust/FILE_ID.DIZ."
    expect file.mirror?.evidence == evidence
    expect written("index.html").contains("{evidence} <strong>{unconfirmed}")
    expect since.outgoing_calls("GET /b/").size == 2  // The listing and the file, once each.
  })
}

test "an .nfo's name counts, and its greetings don't" {
  (nfo, count) = each(("readme.nfo", 0), ("moth-dust.nfo", 1))
  with_archive([front("<a href=/dust.zip>")], () => {
    expect identify_from([("a/dust.zip", by_mothership(nfo))], count).gaps.size == 1 - count
  })
}

test "the group's name may be in code page 437" {
  with_archive([page("/", -9, "Mölkky <a href=/dust.zip>")], () => {
    body = described([0x4d, 0x94, 0x6c, 0x6b, 0x6b, 0x79])
    finished = rescue("--identify", group: "Mölkky", mirrored: [("dust.zip", body)])
    expect finished.stdout.ends_with("checksum: 1\n")
  })
}

fn two_described(first_size: Int, second_size: Int) -> Mirrored {
  [("dust.zip", described(size: first_size)), ("b/dust.zip", described(size: second_size))]
}

test "different files that both name the group leave a gap, which shows their signs" {
  with_archive([front("<a href=/dust.zip>")], () => {
    gap = identify_from(two_described(4241, 4300) + [("b/c/dust.zip", zip())], count: 0).gaps[0]
    sign = "It names the group in file_id.diz."
    expect gap.refused_files.map(file => file.sign) == [sign, sign, none]
    expect written(gap.path).count(sign) == 2
  })
}

test "of two copies of one file, the first is saved" {
  with_archive([front("<a href=/dust.zip>")], () => {
    expect identify_from(two_described(4241, 4241), count: 1).files[1].source
      == mirror_url("dust.zip")
  })
}

fn tune(size: Size) -> List<u8> { List.filled(size, u8(1)) }

test "a file is identified by the size on its link's line" {
  with_archive([front("<a href=tune.xm>Tune</a> 41.203 Bytes")], () => {
    file = identify_from([("tune.xm", tune(41_203))], count: 1).files[1]
    evidence = "It has the size of 41,203 bytes that's given in http://www.moth.example:80/."
    expect file.mirror?.evidence == evidence and written("index.html").contains("41,203 bytes")
    expect file.cautions == [unconfirmed]
  })
}

test "a size is for each link of one name, and each file's caution names the other" {
  links = "<a href=tune.xm>Tune</a> <a href=ftp://ftp.scene.example/tune.xm>FTP</a> 41.203 Bytes"
  with_archive([front(links)], () => {
    files = identify_from([("tune.xm", tune(41_203))], count: 2).files[1..]
    expect files.map(file => file.cautions) == [
      [unconfirmed, "It may be ftp.scene.example/tune.xm, which has the same name."],
      [unconfirmed, namesake_caution("/tune.xm")],
    ]
  })
}

test "a size that's rough, shared, round or small identifies nothing" {
  (beside, size): (Str, Size) = each(
    ("40 kB", 41_203),
    ("<a href=other.xm>Other</a> 41.203 Bytes", 41_203),
    ("65,536 bytes", 65_536),
    ("1,023 bytes", 1023),
  )
  with_archive([front("<a href=tune.xm>Tune</a> {beside}")], () => {
    expect identify_from([("tune.xm", tune(size))], count: 0).files.size == 1
  })
}

test "a size comes before the group's name, and rules nothing out if it doesn't match" {
  both = two_described(4241, 4300)
  (size, mirrored, source): (Str, Mirrored, Str) = each(
    ("4,300", both, "b/dust.zip"),
    ("4,241", both, "dust.zip"),
    ("4,001", [both[0]], "dust.zip"),
    ("4,001", both + [("b/c/dust.zip", described("Dust", 4001))], "b/c/dust.zip"),
  )
  with_archive([front("<a href=/dust.zip>Dust</a> {size} bytes")], () => {
    expect identify_from(mirrored, count: 1).files[1].source == mirror_url(source)
  })
}

test "two files with the size leave a gap, even if just one names the group" {
  with_archive([front("<a href=/dust.zip>Dust</a> 4,300 bytes")], () => {
    mirrored = two_described(4241, 4300) + [("b/c/dust.zip", described("Dust", 4300))]
    gap = identify_from(mirrored, count: 0).gaps[0]
    expect gap.refused_files.map(file => file.sign?.contains("4,300 bytes")) == [false, true, true]
  })
}

test "a ZIP that begins with PK00 is identified by its size, and not by the name in it" {
  marked = zip_of([packed("file_id.diz", "Dust by Moth")], size: 4223, marker: "PK00")
  (beside, count) = each(("", 0), ("4223 bytes", 1))
  with_archive([front("<a href=/dust.zip>Dust</a> {beside}")], () => {
    expect identify_from([("dust.zip", marked)], count).gaps.size == 1 - count
    expect saved_dust() == if count == 1 { marked } else { none }
  })
}

test "an error page or half a file isn't identified by its size" {
  body = each(page("/", 0, "<h1>Not Found</h1>{filler(300)}").body, copy zip()[..2000])
  with_archive([front("<a href=/dust.zip>Dust</a> {body.size} bytes")], () => {
    expect identify_from([("dust.zip", body)], count: 0).gaps[0].refused_files[0].sign is none
  })
}

test "a sign doesn't count where a checksum or a capture could decide" {
  shop = [page("/", 654, filler(20)), withheld_zip("/dust.zip", 988)]
  (beside, more, count, cautions): (Text, List<Record>, Int, List<List<Text>>) = each(
    (hex_md5(zip()), [], 0, []),
    ("", [withheld_zip("/dust.zip", -10)], 0, []),
    ("", shop, 1, [[unconfirmed]]),
    (hex_md5(described()), [], 0, [[]]),
  )
  with_archive([front("<a href=/dust.zip>Dust</a> {beside}")] + more, () => {
    rescued = identify_from([("dust.zip", described())], count)
    expect rescued.files[1..].map(file => file.cautions) == cautions
    expect rescued.gaps.all(gap => gap.refused_files.map(file => file.sign) == [none])
  })
}

test "the SHA-1 of an error or a redirect doesn't keep a sign from counting" {
  (captured, is_telling) = each(
    (Record { ..page("/dust.zip", -10, "Gone"), status: 404, is_repeat: true }, false),
    (Record { ..moved("/dust.zip", -10, "/new/dust.zip"), archive_status: 403 }, false),
    (Record { ..withheld_zip("/dust.zip", -10), is_repeat: true }, true),
  )
  with_archive([front("<a href=/dust.zip>"), captured], () => {
    if each(false, true) {
      _ = identify_from([("dust.zip", described())], count: if is_telling { 0 } else { 1 })
    } else {
      gap = identify_from(two_described(300, 400), count: 0).gaps[0]
      expect gap.refused_files.map(file => file.sign is none) == [is_telling, is_telling]
    }
  })
}

test "a damaged ZIP leaves a gap, and doesn't stop the run" {
  long = packed("file_id.diz", "Moth ".pad_end(100_000))
  body = each(
    zip_of([long]),
    zip_of([Packed { ..long, stated_size: 5 }]),
    zip_of([Packed { ..packed("file_id.diz", "Moth "), stated_crc: 1 }]),
    copy described("Moth ")[..described("Moth ").size - 10],
  )
  with_archive([front("<a href=/dust.zip>")], () => {
    expect identify_from([("dust.zip", body)], count: 0).gaps.size == 1
  })
}

test "whatever fails, a file isn't identified for want of its rival" {
  with_archive([front("<a href=/dust.zip>")], () => {
    _ = simulate(() => rescue("--identify", mirrored: two_described(300, 400)))
    expect saved_dust() is none
  })
}
